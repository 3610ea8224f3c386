// These tests run the real main on a simulated machine, whose /proc is made of plain files.
// They cover the command as a whole, and those in scenes/ cover each part of the report.
import sim
import unix { Process, SystemClock }
import server/scenarios { CommandResult, move_clock, run_command, start_command, wait }
import ./fake_proc { LinksOnDisk }
import ./scenes/station { Holding, file_of, hold, run_at, start_news_and_song }

// Plays the scene on a machine that has no processes yet, and whose clock reads just after
// 09:00:00.001.
pub fn on_a_machine(scene: fn()) {
  sim.set_max_delay(0ms)  // Reading takes no time, so the report's times are exact.
  scenarios.run(
    () => with Process = EvenClock {}, Links = LinksOnDisk {} { main() },
    autostart: false,
    settings: ["TZ=UTC"],
    scene,
  )
}

// The simulated wall clock wanders within the millisecond that the monotonic one shows. Across a
// pause that looks like a small step. Linux's two clocks keep together, and so do these: the
// wall clock stands at the middle of each millisecond.
data EvenClock {}

EvenClock is Process {
  forward pid, user, group, identity, groups, is_alive, resource_limit, priority, host_name
  forward program_name, program_path, system, uname, cpu_count, cpus, resource_usage

  fn read_clock(self, which: SystemClock) -> Int {
    Process.read_clock(which) / 1_000_000 * 1_000_000 + 500_000
  }
}

const step_report = """
  Change: step the wall clock forward by 1m, now (2027-03-01T09:00:00+00:00)
  Sampling uncertainty: 0s

  Timers
    TIMER       CLOCK      NEXT DUE      EVERY  EFFECT
    news[7]:3   wall       09:02:10.001  30m    1m early
    music[8]:4  monotonic  09:01:40.001  once   on time

  Order without the change
    #  IN      CLOCK READS   TIMER       NOTES
    1  1m40s   09:01:40.001  music[8]:4
    2  2m10s   09:02:10.001  news[7]:3
    3  32m10s  09:32:10.001  news[7]:3

  Order with the change
    #  IN      CLOCK READS   TIMER       NOTES
    1  1m10s   09:02:10.001  news[7]:3   1m early
    2  1m40s   09:02:40.001  music[8]:4  was ahead of news[7]:3
    3  31m10s  09:32:10.001  news[7]:3   1m early

  Quietest moment, for the timers above
    From                  09:00:31 until 09:01:10, in 30.998s
    At worst then         1 timer is early or late
    At worst as proposed  1 timer is early or late
    To see it, add        --at 2027-03-01T09:00:31+00:00

  Unknown
    shell[9]  no pending timer could be read; it may keep time in another way

  """

table BadCommand  | arguments: Str                          | message: Str {
  no_change       | "7"                                     | "either --step or --sleep"
  two_changes     | "--step 1s --sleep 1s 7"                | "either --step or --sleep"
  no_process      | "--step 1s"                             | "PID"
  bad_process     | "--step 1s 0"                           | "1 or more"
  negative_sleep  | "--sleep -1s 7"                         | "length of time"
  bad_step        | "--step soon 7"                         | "30s or -1h30m"
  past            | "--step 1s --at 1999-01-01T00:00:00Z 7" | "in the past"
  far_future      | "--step 1s --at 9999-01-01T00:00:00Z 7" | "1970 to 2262"
  before_1970     | "--step -100y 7"                        | "1970 to 2262"
  huge_step       | "--step 30000y 7"                       | "1970 to 2262"
  long_search     | "--step 1s --within 30000y 7"           | "1970 to 2262"
  step_and_search | "--step 235y --within 1y 9"             | "1970 to 2262"
  no_firings      | "--step 1s --firings 0 7"               | "--firings"
  short_leeway    | "--step 1s --leeway 10ms 7"             | "at least 1s"
  huge_sleep      | "--sleep 30000y 7"                      | "1970 to 2262"
  brief_value     | "--step 1s --brief=yes 7"               | "--brief"
}

test "the whole report for a step" with scenarios {
  on_a_machine(() => {
    start_news_and_song()
    expect run_command("--step 1m 7 8 9 7") == CommandResult { stdout: step_report }
  })
}

test "a step back that is planned for later" with scenarios {
  on_a_machine(() => {
    start_news_and_song()
    report = run_command("--step -90s --at 2027-03-01T10:05:00+01:00 7 8").stdout
    expect report.contains("back by 1m30s, in 4m59.998s (2027-03-01T09:05:00+00:00)")
    expect report.contains("09:32:10.001  30m    1m30s late")
    expect report.contains("09:01:40.001  once   fires before the change")
  })
}

test "--help prints the usage" with scenarios {
  on_a_machine(() => {
    run = run_command("--help")
    expect run.exit_code == 0 and run.stderr == ""
    expect run.stdout.starts_with("usage: clockchange [options] PID...\nWorks out what")
    expect run.stdout.contains("\n  --brief  ")
    expect run.stdout.ends_with("\n  -h, --help\n")
  })
}

test "a mistyped option points to --help" with scenarios {
  on_a_machine(() => {
    stderr = "clockchange: unknown option --version (see --help)\n"
    expect run_command("--version") == CommandResult { exit_code: 2, stderr }
  })
}

test "the time to act counts toward the end of the clock's range" with scenarios {
  step = "--step 7419476820s"  // An hour and 16s later, the clock runs out.
  on_a_machine(() => {
    start_news_and_song()
    expect run_at(5s, step, [7]).exit_code == 0
    expect run_command("{step} 7").stderr.contains("1970 to 2262")
  })
}

test "a bad command is refused" with scenarios {
  on_a_machine(() => {
    start_news_and_song()
    for command in BadCommand.all {
      run = run_command(command.arguments)
      expect run.exit_code == 2 and run.stdout == ""
      expect run.stderr.contains(command.message)
      expect run_command("--brief {command.arguments}") == run
    }
  })
}

test "nothing is printed if the clock jumps while the timers are read" with scenarios {
  jump = each(0s, 1ms, -1ms, 1h, -1h)
  on_a_machine(() => {
    hold(7, 3, file_of(:timer))
    hold(7, 4, file_of(:unread_timer))  // This keeps main reading for 7ms.
    run = start_command("--step 1m 7")
    wait(3ms)
    move_clock(jump)
    exit_code = run.wait_for_exit(1s)
    if jump == 0s {
      expect exit_code == 0
    } else {
      expect exit_code == 3 and run.stdout() == ""
      expect run.stderr() == "clockchange: the clock jumped while the timers were read; try again\n"
    }
  })
}

test "a report that nobody reads is lost output, with timers or without" with scenarios {
  holding = each(Holding.timer, Holding.file)
  on_a_machine(() => {
    hold(7, 3, file_of(holding))
    hold(7, 4, file_of(:unread_timer))
    run = start_command("--step 1m 7")
    run.close_output()
    expect run.wait_for_exit(1s) == 3
    expect run.stderr().starts_with("clockchange: the output is incomplete")
  })
}
