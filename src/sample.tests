import sim
import system { FakeDisk }
import unix { FakeProcess }
import ./fake_proc { LinksOnDisk, add_descriptor, plain_file, timer_file }

fn machine() -> FakeDisk {
  var disk = FakeDisk.new()
  disk.files["/proc/7/comm"] = copy "playout\n".bytes
  add_descriptor(edit disk, 7, 0, plain_file)
  add_descriptor(edit disk, 7, 10, timer_file(1, "00", "5, 0"))
  add_descriptor(edit disk, 7, 9, timer_file(0, "01", "60, 0"))
  add_descriptor(edit disk, 8, 3, timer_file(1, "00", "5, 0", "5, 0"))
  add_descriptor(edit disk, 9, 3, timer_file(1, "00", "0, 0", "5, 0", ticks: 1))
  add_descriptor(edit disk, 9, 4, timer_file(1, "00", "0, 0"))
  add_descriptor(edit disk, 9, 5, timer_file(99, "00", "1, 0"))

  disk
}

with Fs, Disk, FileInfo, FileControl = machine(),
  Process = FakeProcess.new(),
  Links = LinksOnDisk {}

test "pending timers are found, in the order of their descriptors" {
  sim.set_max_delay(0ms)  // Reading takes no time, so the deadlines are exact.
  sample = read_processes([7])
  expect sample.processes[0].name == "playout"
  expect sample.processes[0].pending.map(found => (found.fd, found.timer.due - sample.finished_at))
    == [(9, 60_000_000_000), (10, 5_000_000_000)]
}

test "timers that can't be predicted are kept apart" {
  expect read_process(9) == ProcessSample { pid: 9, unread: [3], unreadable: [5] }
}

test "a process that can't be listed says why" {
  Fs.denied = ["/proc/8/fdinfo"]
  expect read_process(8).failure == :fdinfo(:denied)
  expect read_process(404).failure == :fdinfo(:missing)
}

// A process's name and its list of POSIX timers are read first.
fn answer_up_to_the_descriptors() {
  for text in ["news\n", ""] { Fs.read.answer_next(:ok(copy text.bytes)) }
}

test "a descriptor that was closed is skipped, and any other failure is kept" {
  reason = each(FsError.missing, FsError.denied, FsError.other)
  answer_up_to_the_descriptors()
  Fs.read.answer_next(:failed(reason))
  expect read_process(8).unreadable.is_empty() == (reason is :missing)
}

test "a timer that is caught as it fires is read again" {
  Fs.read.answer_next(:ok(copy timer_file(1, "00", "0, 0", "5, 0", ticks: each(0, 1)).bytes))
  expect read_until_settled(8, [3])[0].descriptor is :pending(_)
}

// All that a reading may find of a repeating timer that is running.
type Phase = counting_down | firing | waiting_to_be_read

table file_in(phase: Phase) -> Text {
  :counting_down      => timer_file(1, "00", "2, 0", "5, 0")
  :firing             => timer_file(1, "00", "0, 0", "5, 0")
  :waiting_to_be_read => timer_file(1, "00", "0, 0", "5, 0", ticks: 1)
}

test "a running timer is pending or unknown, however each reading catches it" (
  readings: [(Phase, Bool); 4],
) {
  answer_up_to_the_descriptors()
  for (phase, is_slow) in readings {
    Fs.read.answer_next(:ok(file_in(phase).into_bytes()))
    Process.read_clock.answer_next(0)
    Process.read_clock.answer_next(if is_slow { 9_000_000 } else { 300 })
  }

  process = read_process(8)
  expect process.pending.map(found => found.fd) + process.unread == [3]
}

test "a deadline is counted from the end of its reading, whose length is its uncertainty" {
  for moment in [1000, 1400] { Process.read_clock.answer_next(moment) }
  expect read_process(8).pending.map(found => (found.timer.due, found.uncertainty))
    == [(5_000_001_400, 400)]
}

test "a slow reading is taken again" {
  for moment in [0, 9_000_000, 10_000_000, 10_000_300] { Process.read_clock.answer_next(moment) }
  expect read_process(8).pending[0].uncertainty == 300
}

test "a sample across a jump of the clock is refused" {
  jumped = Process.read_clock(:wall) + each(-5000, 5000)
  for _ in 0..2 { Process.read_clock.answer_next(jumped) }
  expect read_processes([7]) fails ClockJumped {}
}

test "a reading during which the clock went back is refused" {
  for moment in [1400, 1000] { Process.read_clock.answer_next(moment) }
  expect read_process(8) fails ClockJumped {}
}

test "the time after a sample goes by the wall clock or the boot clock, whichever ran further" {
  (wall, boot, expected) = each((1007, 57, 1007), (400, 57, 1007), (9000, 57, 9000))
  Process.read_clock.answer_next(wall)
  Process.read_clock.answer_next(boot)
  expect Sample { processes: [], finished_at: 1000, uptime: 50 }.time_now() == expected
  expect Process.read_clock.calls.map(call => call.args.which) == [:wall, :since_boot]
}

test "the time after a sample keeps up with the clock" {
  sim.set_max_delay(0ms)
  _ = tasks.sleep(1h)
  sample = read_processes([7])
  _ = tasks.sleep(3s)
  expect sample.time_now() - sample.finished_at == 3_000_000_000
}

// What a descriptor's link in /proc/PID/fd says. Linux writes the fdinfo of several of these under
// a lock that their program needs, and takes longer the more that they watch.
table Kind            | link: Path {
  timer               | "anon_inode:[timerfd]"
  epoll               | "anon_inode:[eventpoll]"
  inotify             | "anon_inode:inotify"
  io_uring            | "anon_inode:[io_uring]"
  socket              | "socket:[4711]"
  file_named_as_timer | "/tmp/anon_inode:[timerfd]"
}

test "nothing of a process is read but its name and its timers" (kinds: List<Kind>) {
  sim.set_max_delay(0ms)  // A slow reading would be taken again.
  var disk = FakeDisk.new(), timers = List<Int>()
  for fd, kind in kinds {
    file = if kind is :timer { timer_file(1, "00", "5, 0") } else { plain_file }
    add_descriptor(edit disk, 7, fd, file, kind.link)
    if kind is :timer { timers.push(fd) }
  }

  with Fs, Disk, FileInfo, FileControl = edit disk, Links = LinksOnDisk {} {
    process = read_processes([7]).processes[0]
    expect process.pending.map(found => found.fd) == timers and process.unreadable.is_empty()
    expect Fs.read.calls.size == ["comm", "timers"].size + timers.size
  }
}

test "a descriptor whose link isn't known may be a timer" {
  Links.targets.answer_next(:ok(Map.of_pairs([(0, "/dev/null")])))
  expect read_process(7).pending.map(found => found.fd) == [9, 10]
}

test "with no links at all, no descriptor is read, and the process says why" {
  Links.targets.answer_next(:failed)
  expect read_process(7) == ProcessSample { pid: 7, name: "playout", failure: :links }
  expect Fs.read.calls.size == ["comm", "timers"].size
}

test "a process that has no descriptors needs no links" {
  Fs.folders["/proc/10/fdinfo"] = true
  Links.targets.answer_next(:failed)
  expect read_process(10) == ProcessSample { pid: 10 }
}
