// Sets up the programs of a scene, and runs commands on them. main.tests has the machine itself.
import time
import server/scenarios { CommandResult, main_host, run_command, write_file }
import ../fake_proc { plain_file, timer_due_in, timer_file }
import ../printed { printed_rows, printed_window, quietest_title }

// When a scene begins, and when its timers are read.
pub const opening = Moment.from_seconds(1_803_891_600)  // 2027-03-01T09:00:00Z

// Most scenes plan their change for T, which is this long after the opening: 09:05:00.
pub const t = 5m

// Has a process hold a descriptor, which fdinfo shows as this file.
pub fn hold(pid: Int, fd: Int, file: Str) {
  main_host().edit_disk(disk => fake_proc.add_descriptor(edit disk, pid, fd, file))
}

// The timers become descriptors 3, 4 and so on of process 20.
pub fn set_timers(files: [Text]) {
  for index, file in files { hold(20, 3 + index, file) }
}

// Process 7 starts the news by the wall clock, and 8 the next song by a steady one. 9 has no
// timers.
pub fn start_news_and_song() {
  for (pid, name) in [(7, "news"), (8, "music"), (9, "shell")] {
    write_file("/proc/{pid}/comm", "{name}\n")
  }

  hold(7, 3, timer_due_in(130s, :wall, every: 30m))
  hold(8, 0, plain_file)
  hold(8, 4, timer_due_in(100s, :monotonic))
  hold(9, 0, plain_file)
}

// Starts programs with these names, as processes 31, 32 and 33. Each one's timers become its
// descriptors 3, 4 and so on.
pub fn start_station(news: [Text] = [], music: [Text] = [], chores: [Text] = []) {
  for (pid, name, timers) in [(31, "news", news), (32, "music", music), (33, "chores", chores)] {
    write_file("/proc/{pid}/comm", "{name}\n")
    hold(pid, 0, plain_file)
    for index, file in timers { hold(pid, 3 + index, file) }
  }
}

// What a descriptor may be, where its times don't matter.
pub type Holding = file | timer | stopped_timer | unread_timer | strange_timer

pub table file_of(holding: Holding) -> Text {
  :file          => plain_file
  :timer         => timer_file(1, "00", "5, 0")
  :stopped_timer => timer_file(1, "00", "0, 0")
  :unread_timer  => timer_file(1, "00", "0, 0", "5, 0", ticks: 1)
  :strange_timer => timer_file(99, "00", "5, 0")
}

// Plans the change for this long after the opening. The usual processes are `start_station`'s.
pub fn run_at(planned: Duration, options: Str, pids: [Int] = [31, 32, 33]) -> CommandResult {
  operands = pids.map(pid => "{pid}").join(" ")
  run_command("{options} --at {time.format(opening + planned)} {operands}")
}

// What a report says of the protected timers. The window is in seconds after T.
pub data Judged { window: (Int, Int), then: Text, proposed: Text, exit_code: Int }

// Plans the change for T.
pub fn judged(options: Str) -> Judged {
  run = run_at(t, options)
  rows = printed_rows(run.stdout, quietest_title)
  last = rows.last_items(3)
  expect last.map(row => row[0]) == ["Protected then", "Protected as proposed", "To see it, add"]
  times = printed_window(run.stdout).map(time => time - (9h + t).seconds())
  Judged {
    window: (times[0], times[1]),
    then: last[0][1],
    proposed: last[1][1],
    exit_code: run.exit_code,
  }
}

pub const both = "--protect news --protect music"
pub const out_of_turn = "unsafe: news[31]:3, music[32]:3"
