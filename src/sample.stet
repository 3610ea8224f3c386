// Reads the timers of running processes from /proc. This is the only module that uses files.
import io
import system { FsError }
import tasks
import unix { Process }
import ./fdinfo { Descriptor }
import ./links { Links }
import ./nanos { Nanos, Span }
import ./posix_timers
import ./timer { Timer }

pub type Pid = Int where it >= 1, "has to be a process id, which is 1 or more"

// `uncertainty` is how long the reading took. The timer is due by `timer.due`, and at most that
// much earlier.
pub data Pending { fd: Int, timer: Timer, uncertainty: Span }

// Why a process's descriptors couldn't be listed.
pub type ListingFailure =
  | fdinfo(FsError)  // There's no list of their numbers.
  | links            // There is, but nothing tells which of them are safe to read.

pub data ProcessSample {
  pid: Pid,
  name: Text? = none,
  failure: ListingFailure? = none,
  pending: List<Pending> = [],
  unread: List<Int> = [],  // Repeating timers that have no next time.
  unreadable: List<Int> = [],  // Descriptors that may be timers, and couldn't be read or parsed.
  posix_timers: Size = 0,  // How many it has, apart from those on CPU time.
  is_protected: Bool = false,  // With all of its descriptors.
  protected_fds: Set<Int> = Set(),  // Those that are protected by their numbers.
}

// The two marks above are the only record of what is protected. `protect.mark` sets them.
pub fn ProcessSample.protects(self, fd: Int) -> Bool { @is_protected or @protected_fds.has(fd) }

// Returns the descriptors that are protected by their numbers, and weren't found as possible
// timers.
pub fn ProcessSample.absent_fds(self) -> List<Int> {
  claim every fd in @protected_fds {
    result.has(fd)
      or @unread.has(fd)
      or @unreadable.has(fd)
      or any pending in @pending { pending.fd == fd }
  }

  found = Set.of(@pending.map(pending => pending.fd) + @unread + @unreadable)
  @protected_fds.keys().filter(fd => not found.has(fd)).sorted()
}

pub spec fn ProcessSample.has_unknowns(self, change_at: Nanos) -> Bool {
  @pending.is_empty()
    or not @unread.is_empty()
    or not @unreadable.is_empty()
    or @posix_timers > 0
    or any pending in @pending { pending.timer.is_over_at(change_at) }
}

// Something that is protected has no pending timer to show for it.
pub spec fn ProcessSample.has_protected_unknowns(self) -> Bool {
  (@is_protected
      and (@pending.size == 0 or @posix_timers > 0 or @unread.size > 0 or @unreadable.size > 0))
    or any fd in @protected_fds {
      every pending in @pending { pending.fd != fd }
    }
}

pub fn ProcessSample.label(self) -> Text { "{@name else ""}[{@pid}]" }
pub fn ProcessSample.fd_label(self, fd: Int) -> Text { "{@label()}:{fd}" }

// What the report has to call a process, and one of its descriptors. The claims check the labels
// against these.
pub spec fn ProcessSample.shown(self) -> [u8] { "{@name else ""}[{@pid}]" }
pub spec fn ProcessSample.shown_fd(self, fd: Int) -> [u8] { @shown() + ":{fd}" }

pub data Sample {
  processes: List<ProcessSample>,
  finished_at: Nanos,
  uptime: Nanos = 0,  // The boot clock's reading, just before `finished_at`.
}

// Goes by the wall clock or by the time that has really passed, whichever is later, since the clock
// may have been set back after the sample was taken.
pub fn Sample.time_now(self) -> Nanos { max(wall_clock(), @finished_at + boot_clock() - @uptime) }

// The clock was stepped or the machine slept between two readings, so they can't be compared.
pub data ClockJumped {}

// A timer is read again if the reading was slower than this, as when this program was preempted.
const slow_reading = 200_000

// A timer that is just firing shows no time left, so it's read again after each of these pauses.
// They are uneven so that they don't fall in step with a timer.
const pauses: List<Duration> = [700us, 1900us, 4300us]

pub fn read_processes(pids: [Pid]) -> Sample {
  claim if succeeds { result.processes.map(process => process.pid) == pids }

  (low, high) = clock_offset()
  processes = pids.map(pid => read_process(pid))
  uptime = boot_clock()
  finished_at = wall_clock()
  (later_low, later_high) = clock_offset()
  if later_low > high or later_high < low { fail ClockJumped {} }
  Sample { processes, finished_at, uptime }
}

// The widest uncertainty of any timer.
pub fn Sample.uncertainty(self) -> Span {
  claim every process in @processes {
    every pending in process.pending { pending.uncertainty <= result }
  }

  claim result == 0 or any process in @processes {
    any pending in process.pending { pending.uncertainty == result }
  }

  var widest: Span = 0
  for process in @processes {
    for pending in process.pending { widest = max(widest, pending.uncertainty) }
  }

  widest
}

fn wall_clock() -> Nanos { Process.read_clock(:wall) }
fn boot_clock() -> Nanos { Process.read_clock(:since_boot) }

// Returns bounds on how far the wall clock is ahead of the monotonic one. Only a step or a sleep
// changes that, since slewing applies to both.
fn clock_offset() -> (Nanos, Nanos) {
  before = wall_clock()
  monotonic = i128(Clock.monotonic_micros()) * 1000
  (before - monotonic - 1000, wall_clock() - monotonic)
}

data Reading { fd: Int, descriptor: Descriptor, took: Span }

fn Reading.is_settled(self) -> Bool {
  match @descriptor {
    :not_a_timer | :malformed => true
    :pending(_) => @took <= slow_reading
    :idle | :unread => false
  }
}

fn read_process(pid: Pid) -> ProcessSample {
  claim if succeeds { result.pid == pid }

  // The links come first, so that a process that exits meanwhile is found to be missing.
  linked = Links.targets(pid)

  // The name is only a label, so the timers are worth reading without it.
  comm: List<u8>? = io.read("/proc/{pid}/comm") catch _ { none }
  var process = ProcessSample { pid, name: comm.map(bytes => bytes.trim_end().utf8_lossy()) }

  // Not every kernel has this list.
  listed = io.read("/proc/{pid}/timers") catch _ { [] }
  process.posix_timers = posix_timers.count(listed.utf8_lossy())
  names = io.list_names("/proc/{pid}/fdinfo") catch e {
    process.failure = :fdinfo(e.reason)
    return process
  }

  // With no descriptors there are no links to miss, so it doesn't matter if listing them failed. It
  // can fail for a process that has exited but hasn't been waited for, whose links are root's.
  if names.is_empty() { return process }

  :ok(targets) = linked else {
    process.failure = :links
    return process
  }

  // Only what may be a timer is read. Linux writes the fdinfo of an epoll set, among others, under
  // a lock that its program needs, and takes longer the more that it watches.
  fds = names.filter_map(name => name.to_int()).filter(fd => may_be_timer(targets.get(fd))).sorted()
  for reading in read_until_settled(pid, fds) {
    fd = reading.fd
    match reading.descriptor {
      :pending(timer) => process.pending.push(Pending { fd, timer, uncertainty: reading.took })
      :unread => process.unread.push(fd)
      :malformed => process.unreadable.push(fd)
      :not_a_timer | :idle => {}
    }
  }

  process
}

fn may_be_timer(link_target: Str?) -> Bool { link_target is none | some("anon_inode:[timerfd]") }

fn read_until_settled(pid: Pid, fds: [Int]) -> List<Reading> {
  var readings = fds.map(fd => read_descriptor(pid, fd))
  for pause in pauses {
    if readings.all(reading => reading.is_settled()) or tasks.sleep(pause) is not :woke { break }
    for edit reading in readings {
      if not reading.is_settled() { reading = read_descriptor(pid, reading.fd) }
    }
  }

  readings
}

fn read_descriptor(pid: Pid, fd: Int) -> Reading {
  before = wall_clock()
  bytes = io.read("/proc/{pid}/fdinfo/{fd}") catch e {
    // A descriptor that is missing was closed after the listing.
    return Reading {
      fd,
      descriptor: if e.reason is :missing { :not_a_timer } else { :malformed },
      took: 0,
    }
  }

  after = wall_clock()
  if after < before { fail ClockJumped {} }
  Reading { fd, descriptor: fdinfo.parse(bytes.utf8_lossy(), after), took: after - before }
}
