// Makes what Linux shows of a process in /proc, on a fake disk.
import file_details
import io
import system { FakeDisk }
import ./links { Links }
import ./timer { TimerClock }

pub const plain_file = "pos:\t0\nflags:\t02\nmnt_id:\t21\nino:\t2054\n"

pub fn timer_file(
  clock_id: Int,
  flags: Str,
  remaining: Str,
  interval: Str = "0, 0",
  ticks: Int = 0,
) -> Text {
  "{plain_file}clockid: {clock_id}\nticks: {ticks}\nsettime flags: {flags}\n"
    + "it_value: ({remaining})\nit_interval: ({interval})\n"
}

// The file of a pending timer, which fires once unless it has an interval. It shows the same time
// left whenever it's read.
pub fn timer_due_in(
  left: Duration,
  clock: TimerClock,
  every: Duration = 0s,
  is_told: Bool = false,
) -> Text {
  timer_file(clock_id_of(clock), if is_told { "03" } else { "01" }, timespec(left), timespec(every))
}

table clock_id_of(clock: TimerClock) -> Int {
  :wall       => 0
  :monotonic  => 1
  :boot       => 7
  :wall_alarm => 8
  :boot_alarm => 9
}

fn timespec(length: Duration) -> Text { "{length.seconds()}, {length.ms() % 1000 * 1_000_000}" }

// One entry of the list of a process's POSIX timers.
pub fn posix_timer(clock_id: Int) -> Text {
  "ID: 0\nsignal: 14/0000000000000000\nnotify: signal/pid.31\nClockID: {clock_id}\n"
}

// Gives a process a descriptor, with its file in fdinfo and its link in fd.
pub fn add_descriptor(edit disk: FakeDisk, pid: Int, fd: Int, file: Str, link: Path? = none) {
  usual: Path = if file.contains("clockid:") { "anon_inode:[timerfd]" } else { "/dev/null" }
  disk.write_file("/proc/{pid}/fdinfo/{fd}", file)
  disk.folders["/proc/{pid}/fd"] = true
  with Fs, Disk, FileInfo, FileControl = edit disk {
    file_details.make_symlink(link else usual, "/proc/{pid}/fd/{fd}")
  }
}

// Stands in for ls, and takes no time.
pub data LinksOnDisk {}

pub LinksOnDisk is Links {
  fn targets(self, pid: Int) -> Links.targets {
    names = io.list_names("/proc/{pid}/fd") catch _ { return :failed }
    var targets = Map<Int, Text>()
    for fd in names.filter_map(name => name.to_int()) {
      targets[fd] = file_details.link_target("/proc/{pid}/fd/{fd}").utf8_lossy() catch _ {
        continue
      }
    }

    :ok(targets)
  }
}
