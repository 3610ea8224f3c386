// Text as Linux writes it in /proc/PID/fdinfo and /proc/PID/timers.
import file_details
import io
import system { FakeDisk }
import ./links { Links }

pub const plain_file = "pos:\t0\nflags:\t02\nmnt_id:\t21\nino:\t2054\n"

pub fn timer_file(
  clock_id: Int,
  flags: Str,
  remaining: Str,
  interval: Str = "0, 0",
  ticks: Int = 0,
) -> Text {
  "{plain_file}clockid: {clock_id}\nticks: {ticks}\nsettime flags: {flags}\n"
    + "it_value: ({remaining})\nit_interval: ({interval})\n"
}

// One entry of the list of a process's POSIX timers.
pub fn posix_timer(clock_id: Int) -> Text {
  "ID: 0\nsignal: 14/0000000000000000\nnotify: signal/pid.31\nClockID: {clock_id}\n"
}

// Gives a process a descriptor, with its file in fdinfo and its link in fd.
pub fn add_descriptor(edit disk: FakeDisk, pid: Int, fd: Int, file: Str, link: Path? = none) {
  usual: Path = if file.contains("clockid:") { "anon_inode:[timerfd]" } else { "/dev/null" }
  disk.write_file("/proc/{pid}/fdinfo/{fd}", file)
  disk.folders["/proc/{pid}/fd"] = true
  with Fs, Disk, FileInfo, FileControl = edit disk {
    file_details.make_symlink(link else usual, "/proc/{pid}/fd/{fd}")
  }
}

// Stands in for ls, and takes no time.
pub data LinksOnDisk {}

pub LinksOnDisk is Links {
  fn targets(self, pid: Int) -> Links.targets {
    names = io.list_names("/proc/{pid}/fd") catch _ { return :failed }
    var targets = Map<Int, Text>()
    for fd in names.filter_map(name => name.to_int()) {
      targets[fd] = file_details.link_target("/proc/{pid}/fd/{fd}").utf8_lossy() catch _ {
        continue
      }
    }

    :ok(targets)
  }
}
