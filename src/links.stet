// Tells what a process's descriptors are without reading them, by their links in /proc/PID/fd.
// Stet's own calls won't read a link there, so this is the one module that runs a program.
import exec { Start }

pub port Links {
  // Leaves out a link that can't be read, as when its path is too long or it has just been closed.
  targets(pid: Int) within forever -> ok(Map<Int, Text>) | failed
}

data Ls {}

default Links = Ls {}

Ls is Links {
  fn targets(self, pid: Int) -> Links.targets {
    // With -q, a file's name can't add a line. None of the user's variables may change the format.
    options = Start { inherits: false, has_side_effects: false }
    folder = exec.any_argument("/proc/{pid}/fd")
    ran = exec.run("/bin/ls -lnq {folder}", options) catch _ { return :failed }
    targets = parse(ran.unchecked_output.utf8_lossy())
    is_listed = ran.status is :exited(code) and (code == 0 or not targets.is_empty())
    if is_listed { :ok(targets) } else { :failed }
  }
}

// A line ends as in "16:20 3 -> anon_inode:[timerfd]".
fn parse(listing: Str) -> Map<Int, Text> {
  var targets = Map<Int, Text>()
  for line in listing.lines() {
    (details, some(target)) = line.cut_text(" -> ") else continue
    if details.words().last()?.to_int() is some(fd) { targets[fd] = target }
  }

  targets
}
