// Scenes about --brief.
import server/scenarios { CommandResult, run_command, write_file }
import ../fake_proc { timer_due_in, timer_file }
import ../main { on_a_machine }
import ../printed {
  brief_lines, may_be_set_again, one_left_out, printed_rows, quietest_title, titles,
}
import ./station { Judged, both, file_of, hold, judged, out_of_turn, run_at, start_station, t }

fn start_usual_station() {
  start_station(
    news: [timer_due_in(t + 120.5s, :wall, every: 1h)],
    music: [timer_due_in(t + 100.5s, :monotonic, every: 3m)],
    chores: [
      timer_due_in(t + 2.5s, :monotonic, every: 5s),
      timer_due_in(t + 20.5s, :monotonic, every: 30s),
    ],
  )
}

const brief_report = """
  Change: step the wall clock forward by 45s, in 4m59.998s (2027-03-01T09:05:00+00:00)
  Sampling uncertainty: 0s

  Timers
    TIMER       CLOCK  NEXT DUE      EVERY  EFFECT
    news[31]:3  wall   09:07:00.501  1h     45s early
    3 timers that are on time are left out.

  Quietest moment, for the timers above
    From                  09:05:00 until 09:06:15, in 4m59.998s
    At worst then         1 timer is early or late
    At worst as proposed  1 timer is early or late
    To see it, add        --at 2027-03-01T09:05:00+00:00

  """

test "the whole brief report, with columns only as wide as it needs" with scenarios {
  on_a_machine(() => {
    start_usual_station()
    expect run_at(t, "--brief --step 45s") == CommandResult { stdout: brief_report }
  })
}

test "a brief report has no orders, though --firings is still checked" with scenarios {
  on_a_machine(() => {
    start_usual_station()
    for firings in ["", " --firings 1"] {
      run = run_at(t, "--brief --step 45s{firings}")
      expect run.exit_code == 0 and titles(run.stdout) == ["Timers", quietest_title]
    }

    refused = run_at(t, "--brief --step 45s --firings 0")
    expect refused.exit_code == 2 and refused.stdout == "" and refused.stderr.contains("--firings")
  })
}

test "if every timer is left out, the count stands alone" with scenarios {
  on_a_machine(() => {
    start_usual_station()
    run = run_at(t, "--brief --step 45s", [32])
    expect run.exit_code == 0 and run.stdout.contains("\n\nTimers\n  {one_left_out}\n\nQuietest")
    expect printed_rows(run.stdout, quietest_title)[1]
      == ["At worst then", "no known timer is disturbed"]
  })
}

test "if no timer is left out, Timers is as in the full report" with scenarios {
  on_a_machine(() => {
    start_usual_station()
    brief = run_at(t, "--brief --step 45s", [31]).stdout
    full = run_at(t, "--step 45s", [31]).stdout
    expect brief_lines(brief) == ["TIMER EFFECT", "news[31]:3 45s early"]
    expect brief.split_text("\n\n").get(1) == full.split_text("\n\n").get(1)
  })
}

test "a brief report of a sleep has the timers that it makes late" with scenarios {
  on_a_machine(() => {
    start_usual_station()
    report = run_at(t, "--brief --sleep 10s").stdout
    expect brief_lines(report) == [
      "TIMER EFFECT",
      "music[32]:3 10s late",
      "chores[33]:3 10s late",
      "chores[33]:4 10s late",
      one_left_out,
    ]

    rows = printed_rows(report, quietest_title)
    expect rows[0][1].starts_with("09:05:00 until 09:06:50,")
    expect rows[1] == ["At worst then", "3 timers are early or late"]
  })
}

test "a protected timer stays in a brief report, though it's on time" with scenarios {
  on_a_machine(() => {
    start_usual_station()
    expect judged("--brief --step 45s {both}")
      == Judged { window: (121, 280), then: "safe", proposed: out_of_turn, exit_code: 4 }
    expect brief_lines(run_at(t, "--brief --step 45s {both}").stdout) == [
      "TIMER EFFECT",
      "news[31]:3 45s early; protected",
      "music[32]:3 on time; protected",
      "2 timers that are on time are left out.",
    ]
  })
}

test "a timer that is told of the change stays in a brief report" with scenarios {
  on_a_machine(() => {
    start_station(news: [timer_due_in(t + 120.5s, :wall, every: 1h, is_told: true)])
    expect brief_lines(run_at(t, "--brief --sleep 10s", [31]).stdout)
      == ["TIMER EFFECT", "news[31]:3 on time; its program is told, and may set it again"]
  })
}

test "a brief report still lists a process with no timers, and a spent timer" with scenarios {
  on_a_machine(() => {
    start_station(
      music: [timer_due_in(t + 100.5s, :monotonic, every: 3m), timer_due_in(t - 1s, :monotonic)],
      chores: [timer_due_in(t + 2.5s, :monotonic, every: 5s)],
    )
    run = run_at(t, "--brief --step 45s")
    expect titles(run.stdout) == ["Timers", quietest_title, "Unknown"]
    expect printed_rows(run.stdout, "Unknown") == [
      ["news[31]", "no pending timer could be read; it may keep time in another way"],
      ["music[32]:4", may_be_set_again],
    ]

    no_timers = run_command("--brief --step 45s 404")
    expect no_timers.exit_code == 1 and titles(no_timers.stdout) == ["Unknown"]
    expect printed_rows(no_timers.stdout, "Unknown") == [["[404]", "no such process"]]
  })
}

test "a brief report lists an unknown descriptor, and names it in a verdict" with scenarios {
  on_a_machine(() => {
    start_usual_station()
    hold(31, 4, file_of(:strange_timer))
    run = run_at(t, "--brief --step 45s --protect news:4 --protect news:9")
    expect run.exit_code == 5 and titles(run.stdout) == ["Timers", quietest_title, "Unknown"]
    expect printed_rows(run.stdout, "Unknown").map(row => row[0]) == ["news[31]:4", "news[31]:9"]
    expect printed_rows(run.stdout, quietest_title)
      .has(["Protected as proposed", "unknown: news[31]:4, news[31]:9"])
  })
}

test "a brief report doesn't hide a timer that is waiting to be read" with scenarios {
  on_a_machine(() => {
    write_file("/proc/31/comm", "news\n")
    hold(31, 3, timer_file(0, "01", "0, 0", "3600, 0", ticks: 1))
    hold(31, 4, timer_due_in(t + 2.5s, :monotonic, every: 5s))
    unread = "Unknown\n  news[31]:3  has no next time: it's waiting to be read, or was stopped\n"
    run = run_at(t, "--brief --step 45s", [31])
    expect run.exit_code == 0 and run.stdout.ends_with(unread)

    protected = run_at(t, "--brief --step 45s --protect news:9", [31])
    expect protected.exit_code == 5
    expect protected.stdout.ends_with("{unread}  news[31]:9  protected, but not a pending timer\n")
  })
}
