// These tests run the real main on a simulated machine, whose /proc is made of plain files.
import sim
import unix { Process, SystemClock }
import server/scenarios {
  CommandResult, main_host, move_clock, run_command, start_command, wait, write_file,
}
import ./fake_proc { LinksOnDisk, posix_timer, timer_due_in, timer_file }
import ./printed {
  may_be_set_again, no_pending_timer, one_posix_timer, printed_rows, printed_verdicts,
  quietest_title, titles,
}
import ./scenes/station {
  Holding, file_of, hold, run_at, set_timers, start_news_and_song, start_station, t,
}

// Plays the scene on a machine that has no processes yet, and whose clock reads just after
// 09:00:00.001.
pub fn on_a_machine(scene: fn()) {
  sim.set_max_delay(0ms)  // Reading takes no time, so the report's times are exact.
  scenarios.run(
    () => with Process = EvenClock {}, Links = LinksOnDisk {} { main() },
    autostart: false,
    settings: ["TZ=UTC"],
    scene,
  )
}

// The simulated wall clock wanders within the millisecond that the monotonic one shows. Across a
// pause that looks like a small step. Linux's two clocks keep together, and so do these: the
// wall clock stands at the middle of each millisecond.
data EvenClock {}

EvenClock is Process {
  forward pid, user, group, identity, groups, is_alive, resource_limit, priority, host_name
  forward program_name, program_path, system, uname, cpu_count, cpus, resource_usage

  fn read_clock(self, which: SystemClock) -> Int {
    Process.read_clock(which) / 1_000_000 * 1_000_000 + 500_000
  }
}

const step_report = """
  Change: step the wall clock forward by 1m, now (2027-03-01T09:00:00+00:00)
  Sampling uncertainty: 0s

  Timers
    TIMER       CLOCK      NEXT DUE      EVERY  EFFECT
    news[7]:3   wall       09:02:10.001  30m    1m early
    music[8]:4  monotonic  09:01:40.001  once   on time

  Order without the change
    #  IN      CLOCK READS   TIMER       NOTES
    1  1m40s   09:01:40.001  music[8]:4
    2  2m10s   09:02:10.001  news[7]:3
    3  32m10s  09:32:10.001  news[7]:3

  Order with the change
    #  IN      CLOCK READS   TIMER       NOTES
    1  1m10s   09:02:10.001  news[7]:3   1m early
    2  1m40s   09:02:40.001  music[8]:4  was ahead of news[7]:3
    3  31m10s  09:32:10.001  news[7]:3   1m early

  Quietest moment, for the timers above
    From                  09:00:31 until 09:01:10, in 30.998s
    At worst then         1 timer is early or late
    At worst as proposed  1 timer is early or late
    To see it, add        --at 2027-03-01T09:00:31+00:00

  Unknown
    shell[9]  no pending timer could be read; it may keep time in another way

  """

test "the whole report for a step" with scenarios {
  on_a_machine(() => {
    start_news_and_song()
    expect run_command("--step 1m 7 8 9 7") == CommandResult { stdout: step_report }
  })
}

test "a step back that is planned for later" with scenarios {
  on_a_machine(() => {
    start_news_and_song()
    report = run_command("--step -90s --at 2027-03-01T10:05:00+01:00 7 8").stdout
    expect report.contains("back by 1m30s, in 4m59.998s (2027-03-01T09:05:00+00:00)")
    expect report.contains("09:32:10.001  30m    1m30s late")
    expect report.contains("09:01:40.001  once   fires before the change")
  })
}

test "with no timers at all, there's no forecast" with scenarios {
  on_a_machine(() => {
    start_news_and_song()
    run = run_command("--sleep 1m 9 404")
    expect run.exit_code == 1
    expect run.stdout.ends_with("""
      Sampling uncertainty: 0s

      Unknown
        shell[9]  no pending timer could be read; it may keep time in another way
        [404]     no such process

      """)
  })
}

test "a timer that is spent at the change is under both Timers and Unknown" with scenarios {
  on_a_machine(() => {
    set_timers([timer_due_in(t + 100.5s, :wall), timer_due_in(t + 200.5s, :monotonic)])
    between = run_at(t + 150s, "--sleep 10m", [20]).stdout
    expect printed_rows(between, "Timers")[1..].map(row => row[4])
      == ["fires before the change", "10m late"]
    expect printed_rows(between, "Unknown") == [["[20]:3", may_be_set_again]]

    after_both = run_at(t + 201s, "--sleep 10m", [20])
    expect after_both.exit_code == 0
    expect printed_rows(after_both.stdout, "Unknown")
      == [["[20]:3", may_be_set_again], ["[20]:4", may_be_set_again]]
  })
}

test "a program that has a POSIX timer isn't called safe" with scenarios {
  brief = each("", " --brief")
  on_a_machine(() => {
    start_station(news: [timer_due_in(t + 2.5s, :monotonic, every: 5s)])
    write_file("/proc/31/timers", posix_timer(0))
    for (protection, verdicts, exit_code) in [
      (" --protect news", "unknown: news[31], unknown: news[31]", 5),
      (" --protect news:3", "safe, safe", 0),
      ("", "", 0),
    ] {
      run = run_at(t, "--step 45s{protection}{brief}", [31])
      expect printed_rows(run.stdout, "Unknown") == [["news[31]", one_posix_timer]]
      expect printed_verdicts(run.stdout).join(", ") == verdicts and run.exit_code == exit_code
    }
  })
}

test "POSIX timers are counted, except those on CPU time" with scenarios {
  on_a_machine(() => {
    start_station(news: [timer_due_in(t + 2.5s, :monotonic, every: 5s)])
    write_file("/proc/31/timers", [0, 1, -6].map(id => posix_timer(id)).join(""))
    expect printed_rows(run_at(t, "--step 45s", [31]).stdout, "Unknown")
      == [["news[31]", "has 2 POSIX timers, whose next times Linux doesn't show"]]

    write_file("/proc/31/timers", posix_timer(-6))
    run = run_at(t, "--step 45s --protect news", [31])
    expect not titles(run.stdout).has("Unknown")
    expect printed_verdicts(run.stdout) == ["safe", "safe"] and run.exit_code == 0
  })
}

test "a POSIX timer alone gives no forecast, and its row follows the other" with scenarios {
  protection = each("", " --protect news")
  on_a_machine(() => {
    start_station()
    write_file("/proc/31/timers", posix_timer(0))
    run = run_at(t, "--step 45s{protection}", [31])
    expect run.exit_code == 1
    expect printed_rows(run.stdout, "Unknown")
      == [["news[31]", no_pending_timer], ["news[31]", one_posix_timer]]
  })
}

// The clocks of POSIX timers, as Linux numbers them. An id below 0 holds a process's or a thread's
// id, or the descriptor of a clock that is a device.
table PosixClock     | id: Int | is_cpu_time: Bool {
  wall               | 0       | false
  monotonic          | 1       | false
  process_time       | 2       | true
  thread_time        | 3       | true
  boot               | 7       | false
  wall_alarm         | 8       | false
  boot_alarm         | 9       | false
  atomic_time        | 11      | false
  own_process_time   | -6      | true
  own_thread_time    | -2      | true
  other_process_time | -8006   | true
  user_time          | -7      | true
  device             | -29     | false
}

// With no `posix_timers`, Linux gives no list of them.
data DrawnProcess { holdings: List<Holding>, posix_timers: List<PosixClock>?, is_denied: Bool }

fn DrawnProcess.start_as(self, pid: Int) {
  for fd, holding in @holdings { hold(pid, fd, file_of(holding)) }
  if @posix_timers is some(clocks) {
    write_file("/proc/{pid}/timers", clocks.map(clock => posix_timer(clock.id)).join(""))
  }

  if @is_denied {
    main_host().edit_disk(disk => disk.denied.push("/proc/{pid}/fdinfo"))
  }
}

// How many of its POSIX timers a step or a sleep could disturb.
fn DrawnProcess.posix_timers_at_risk(self) -> Int {
  @posix_timers?.count(clock => not clock.is_cpu_time) else 0
}

test "each process is printed under Timers or Unknown, and nothing else is" (
  processes: List<DrawnProcess>,
) with scenarios {
  on_a_machine(() => {
    var command = "--sleep 1m 404", timers = List<Text>(), unknown: List<Text> = ["[404]"]
    for index, process in processes {
      pid = 1000 + index
      command.add(" {pid}")
      process.start_as(pid)
      if process.is_denied or not process.holdings.has(:timer) { unknown.push("[{pid}]") }
      if process.posix_timers_at_risk() > 0 { unknown.push("[{pid}]") }
      if process.is_denied { continue }
      for fd, holding in process.holdings {
        if holding is :timer { timers.push("[{pid}]:{fd}") }
        if holding is :unread_timer | :strange_timer { unknown.push("[{pid}]:{fd}") }
      }
    }

    run = run_command("{command} --within 10s")
    expect run.exit_code == if timers.is_empty() { 1 } else { 0 }
    expect printed_rows(run.stdout, "Unknown").map(row => row[0]).sorted() == unknown.sorted()
    expect printed_rows(run.stdout, "Timers").map(row => row[0]).filter(name => name != "TIMER")
      == timers
  })
}

test "a protected process is safe just if each timer that Linux lists for it was forecast" (
  process: DrawnProcess,
) with scenarios {
  on_a_machine(() => {
    hold(7, 3, file_of(:timer))
    process.start_as(1000)
    run = run_command("--step 1s --within 0s --protect 1000 7 1000")
    is_all_forecast = not process.is_denied
      and process.holdings.has(:timer)
      and not process.holdings.any(holding => holding is :unread_timer | :strange_timer)
      and process.posix_timers_at_risk() == 0
    expect run.exit_code == if is_all_forecast { 0 } else { 5 }

    counts = printed_rows(run.stdout, "Unknown")
      .filter(row => row[1].contains("POSIX"))
      .filter_map(row => row[1].words().get(1)?.to_int())
    expect counts.sum() == process.posix_timers_at_risk()
  })
}

type SmallFd = Int where 0 <= it <= 5

test "a verdict names just the protected rows of Unknown, in their order, and each name once" (
  processes: List<(DrawnProcess, Bool, List<SmallFd>)>,
) with scenarios {
  on_a_machine(() => {
    hold(7, 3, file_of(:timer))
    var command = "--step 1s --within 0s --protect 7 7", asked_for = List<Text>()
    for index, (process, is_whole, fds) in processes {
      pid = 1000 + index
      command.add(" {pid}")
      process.start_as(pid)
      if is_whole { asked_for.push("{pid}") }
      for fd in fds { asked_for.push("{pid}:{fd}") }
    }

    run = run_command(command + asked_for.map(what => " --protect {what}").join(""))
    names = Set.of(printed_rows(run.stdout, "Unknown").map(row => row[0])).keys().filter(name => {
      what = name.replace("[", "").replace("]", "")
      asked_for.has(what) or asked_for.has(what.cut(':').0)
    })

    more = if names.size > 5 { " and {names.size - 5} more" } else { "" }
    verdict = if names.is_empty() {
      "safe"
    } else {
      "unknown: {names.first_items(5).join(", ")}{more}"
    }

    expect printed_rows(run.stdout, quietest_title).has(["Protected as proposed", verdict])
    expect run.exit_code == if names.is_empty() { 0 } else { 5 }
  })
}

test "a repeating timer that is caught as it fires isn't left out" with scenarios {
  on_a_machine(() => {
    hold(7, 3, file_of(:timer))
    hold(7, 4, timer_file(1, "00", "0, 0", "0, 5000"))
    expect printed_rows(run_command("--sleep 1m 7").stdout, "Unknown").map(row => row[0])
      == ["[7]:4"]
  })
}

test "nothing is printed if the clock jumps while the timers are read" with scenarios {
  jump = each(0s, 1ms, -1ms, 1h, -1h)
  on_a_machine(() => {
    hold(7, 3, file_of(:timer))
    hold(7, 4, file_of(:unread_timer))  // This keeps main reading for 7ms.
    run = start_command("--step 1m 7")
    wait(3ms)
    move_clock(jump)
    exit_code = run.wait_for_exit(1s)
    if jump == 0s {
      expect exit_code == 0
    } else {
      expect exit_code == 3 and run.stdout() == ""
      expect run.stderr() == "clockchange: the clock jumped while the timers were read; try again\n"
    }
  })
}

test "a report that nobody reads is lost output, with timers or without" with scenarios {
  holding = each(Holding.timer, Holding.file)
  on_a_machine(() => {
    hold(7, 3, file_of(holding))
    hold(7, 4, file_of(:unread_timer))
    run = start_command("--step 1m 7")
    run.close_output()
    expect run.wait_for_exit(1s) == 3
    expect run.stderr().starts_with("clockchange: the output is incomplete")
  })
}

test "--help prints the usage" with scenarios {
  on_a_machine(() => {
    run = run_command("--help")
    expect run.exit_code == 0 and run.stderr == ""
    expect run.stdout.starts_with("usage: clockchange [options] PID...\nWorks out what")
    expect run.stdout.contains("\n  --brief  ")
    expect run.stdout.ends_with("\n  -h, --help\n")
  })
}

test "a mistyped option points to --help" with scenarios {
  on_a_machine(() => {
    stderr = "clockchange: unknown option --version (see --help)\n"
    expect run_command("--version") == CommandResult { exit_code: 2, stderr }
  })
}

table BadCommand  | arguments: Str                          | message: Str {
  no_change       | "7"                                     | "either --step or --sleep"
  two_changes     | "--step 1s --sleep 1s 7"                | "either --step or --sleep"
  no_process      | "--step 1s"                             | "PID"
  bad_process     | "--step 1s 0"                           | "1 or more"
  negative_sleep  | "--sleep -1s 7"                         | "length of time"
  bad_step        | "--step soon 7"                         | "30s or -1h30m"
  past            | "--step 1s --at 1999-01-01T00:00:00Z 7" | "in the past"
  far_future      | "--step 1s --at 9999-01-01T00:00:00Z 7" | "1970 to 2262"
  before_1970     | "--step -100y 7"                        | "1970 to 2262"
  huge_step       | "--step 30000y 7"                       | "1970 to 2262"
  long_search     | "--step 1s --within 30000y 7"           | "1970 to 2262"
  step_and_search | "--step 235y --within 1y 9"             | "1970 to 2262"
  no_firings      | "--step 1s --firings 0 7"               | "--firings"
  short_leeway    | "--step 1s --leeway 10ms 7"             | "at least 1s"
  huge_sleep      | "--sleep 30000y 7"                      | "1970 to 2262"
  brief_value     | "--step 1s --brief=yes 7"               | "--brief"
}

test "the time to act counts toward the end of the clock's range" with scenarios {
  step = "--step 7419476820s"  // An hour and 16s later, the clock runs out.
  on_a_machine(() => {
    start_news_and_song()
    expect run_at(5s, step, [7]).exit_code == 0
    expect run_command("{step} 7").stderr.contains("1970 to 2262")
  })
}

test "a bad command is refused" with scenarios {
  on_a_machine(() => {
    start_news_and_song()
    for command in BadCommand.all {
      run = run_command(command.arguments)
      expect run.exit_code == 2 and run.stdout == ""
      expect run.stderr.contains(command.message)
      expect run_command("--brief {command.arguments}") == run
    }
  })
}
