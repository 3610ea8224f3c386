// Scenes about what is listed under Unknown, and how it weighs in a verdict.
import server/scenarios { main_host, run_command, write_file }
import ../fake_proc { posix_timer, timer_due_in, timer_file }
import ../main { on_a_machine }
import ../printed {
  may_be_set_again, no_pending_timer, one_posix_timer, printed_rows, printed_verdicts,
  quietest_title, titles,
}
import ./station {
  Holding, file_of, hold, run_at, set_timers, start_news_and_song, start_station, t,
}

type SmallFd = Int where 0 <= it <= 5

// The clocks of POSIX timers, as Linux numbers them. An id below 0 holds a process's or a thread's
// id, or the descriptor of a clock that is a device.
table PosixClock     | id: Int | is_cpu_time: Bool {
  wall               | 0       | false
  monotonic          | 1       | false
  process_time       | 2       | true
  thread_time        | 3       | true
  boot               | 7       | false
  wall_alarm         | 8       | false
  boot_alarm         | 9       | false
  atomic_time        | 11      | false
  own_process_time   | -6      | true
  own_thread_time    | -2      | true
  other_process_time | -8006   | true
  user_time          | -7      | true
  device             | -29     | false
}

// With no `posix_timers`, Linux gives no list of them.
data DrawnProcess { holdings: List<Holding>, posix_timers: List<PosixClock>?, is_denied: Bool }

fn DrawnProcess.start_as(self, pid: Int) {
  for fd, holding in @holdings { hold(pid, fd, file_of(holding)) }
  if @posix_timers is some(clocks) {
    write_file("/proc/{pid}/timers", clocks.map(clock => posix_timer(clock.id)).join(""))
  }

  if @is_denied {
    main_host().edit_disk(disk => disk.denied.push("/proc/{pid}/fdinfo"))
  }
}

// How many of its POSIX timers a step or a sleep could disturb.
fn DrawnProcess.posix_timers_at_risk(self) -> Int {
  @posix_timers?.count(clock => not clock.is_cpu_time) else 0
}

test "with no timers at all, there's no forecast" with scenarios {
  on_a_machine(() => {
    start_news_and_song()
    run = run_command("--sleep 1m 9 404")
    expect run.exit_code == 1
    expect run.stdout.ends_with("""
      Sampling uncertainty: 0s

      Unknown
        shell[9]  no pending timer could be read; it may keep time in another way
        [404]     no such process

      """)
  })
}

test "a timer that is spent at the change is under both Timers and Unknown" with scenarios {
  on_a_machine(() => {
    set_timers([timer_due_in(t + 100.5s, :wall), timer_due_in(t + 200.5s, :monotonic)])
    between = run_at(t + 150s, "--sleep 10m", [20]).stdout
    expect printed_rows(between, "Timers")[1..].map(row => row[4])
      == ["fires before the change", "10m late"]
    expect printed_rows(between, "Unknown") == [["[20]:3", may_be_set_again]]

    after_both = run_at(t + 201s, "--sleep 10m", [20])
    expect after_both.exit_code == 0
    expect printed_rows(after_both.stdout, "Unknown")
      == [["[20]:3", may_be_set_again], ["[20]:4", may_be_set_again]]
  })
}

test "a repeating timer that is caught as it fires isn't left out" with scenarios {
  on_a_machine(() => {
    hold(7, 3, file_of(:timer))
    hold(7, 4, timer_file(1, "00", "0, 0", "0, 5000"))
    expect printed_rows(run_command("--sleep 1m 7").stdout, "Unknown").map(row => row[0])
      == ["[7]:4"]
  })
}

test "a program that has a POSIX timer isn't called safe" with scenarios {
  brief = each("", " --brief")
  on_a_machine(() => {
    start_station(news: [timer_due_in(t + 2.5s, :monotonic, every: 5s)])
    write_file("/proc/31/timers", posix_timer(0))
    for (protection, verdicts, exit_code) in [
      (" --protect news", "unknown: news[31], unknown: news[31]", 5),
      (" --protect news:3", "safe, safe", 0),
      ("", "", 0),
    ] {
      run = run_at(t, "--step 45s{protection}{brief}", [31])
      expect printed_rows(run.stdout, "Unknown") == [["news[31]", one_posix_timer]]
      expect printed_verdicts(run.stdout).join(", ") == verdicts and run.exit_code == exit_code
    }
  })
}

test "POSIX timers are counted, except those on CPU time" with scenarios {
  on_a_machine(() => {
    start_station(news: [timer_due_in(t + 2.5s, :monotonic, every: 5s)])
    write_file("/proc/31/timers", [0, 1, -6].map(id => posix_timer(id)).join(""))
    expect printed_rows(run_at(t, "--step 45s", [31]).stdout, "Unknown")
      == [["news[31]", "has 2 POSIX timers, whose next times Linux doesn't show"]]

    write_file("/proc/31/timers", posix_timer(-6))
    run = run_at(t, "--step 45s --protect news", [31])
    expect not titles(run.stdout).has("Unknown")
    expect printed_verdicts(run.stdout) == ["safe", "safe"] and run.exit_code == 0
  })
}

test "a POSIX timer alone gives no forecast, and its row follows the other" with scenarios {
  protection = each("", " --protect news")
  on_a_machine(() => {
    start_station()
    write_file("/proc/31/timers", posix_timer(0))
    run = run_at(t, "--step 45s{protection}", [31])
    expect run.exit_code == 1
    expect printed_rows(run.stdout, "Unknown")
      == [["news[31]", no_pending_timer], ["news[31]", one_posix_timer]]
  })
}

test "each process is printed under Timers or Unknown, and nothing else is" (
  processes: List<DrawnProcess>,
) with scenarios {
  on_a_machine(() => {
    var command = "--sleep 1m 404", timers = List<Text>(), unknown: List<Text> = ["[404]"]
    for index, process in processes {
      pid = 1000 + index
      command.add(" {pid}")
      process.start_as(pid)
      if process.is_denied or not process.holdings.has(:timer) { unknown.push("[{pid}]") }
      if process.posix_timers_at_risk() > 0 { unknown.push("[{pid}]") }
      if process.is_denied { continue }
      for fd, holding in process.holdings {
        if holding is :timer { timers.push("[{pid}]:{fd}") }
        if holding is :unread_timer | :strange_timer { unknown.push("[{pid}]:{fd}") }
      }
    }

    run = run_command("{command} --within 10s")
    expect run.exit_code == if timers.is_empty() { 1 } else { 0 }
    expect printed_rows(run.stdout, "Unknown").map(row => row[0]).sorted() == unknown.sorted()
    expect printed_rows(run.stdout, "Timers").map(row => row[0]).filter(name => name != "TIMER")
      == timers
  })
}

test "a protected process is safe just if each timer that Linux lists for it was forecast" (
  process: DrawnProcess,
) with scenarios {
  on_a_machine(() => {
    hold(7, 3, file_of(:timer))
    process.start_as(1000)
    run = run_command("--step 1s --within 0s --protect 1000 7 1000")
    is_all_forecast = not process.is_denied
      and process.holdings.has(:timer)
      and not process.holdings.any(holding => holding is :unread_timer | :strange_timer)
      and process.posix_timers_at_risk() == 0
    expect run.exit_code == if is_all_forecast { 0 } else { 5 }

    counts = printed_rows(run.stdout, "Unknown")
      .filter(row => row[1].contains("POSIX"))
      .filter_map(row => row[1].words().get(1)?.to_int())
    expect counts.sum() == process.posix_timers_at_risk()
  })
}

test "a verdict names just the protected rows of Unknown, in their order, and each name once" (
  processes: List<(DrawnProcess, Bool, List<SmallFd>)>,
) with scenarios {
  on_a_machine(() => {
    hold(7, 3, file_of(:timer))
    var command = "--step 1s --within 0s --protect 7 7", asked_for = List<Text>()
    for index, (process, is_whole, fds) in processes {
      pid = 1000 + index
      command.add(" {pid}")
      process.start_as(pid)
      if is_whole { asked_for.push("{pid}") }
      for fd in fds { asked_for.push("{pid}:{fd}") }
    }

    run = run_command(command + asked_for.map(what => " --protect {what}").join(""))
    names = Set.of(printed_rows(run.stdout, "Unknown").map(row => row[0])).keys().filter(name => {
      what = name.replace("[", "").replace("]", "")
      asked_for.has(what) or asked_for.has(what.cut(':').0)
    })

    more = if names.size > 5 { " and {names.size - 5} more" } else { "" }
    verdict = if names.is_empty() {
      "safe"
    } else {
      "unknown: {names.first_items(5).join(", ")}{more}"
    }

    expect printed_rows(run.stdout, quietest_title).has(["Protected as proposed", verdict])
    expect run.exit_code == if names.is_empty() { 0 } else { 5 }
  })
}
