// Scenes about the quietest moment, with nothing protected.
import time
import server/scenarios { run_command, wait }
import ../fake_proc { timer_due_in }
import ../main { on_a_machine }
import ../printed { printed_rows, quietest_title }
import ./station { opening, run_at, set_timers, start_news_and_song, t }

test "a sleep waits until the song has started and the news is over" with scenarios {
  on_a_machine(() => {
    start_news_and_song()
    expect run_command("--sleep 10m 7 8").stdout.ends_with("""
      Quietest moment, for the timers above
        From                  09:02:11 until 09:22:10, in 2m10.998s
        At worst then         no known timer is disturbed
        Unknown by then       music[8]:4
        At worst as proposed  1 timer comes due in the change, 1 timer is early or late
        To see it, add        --at 2027-03-01T09:02:11+00:00

      """)

    then = run_command("--sleep 10m --at 2027-03-01T09:02:11+00:00 7 8").stdout
    expect then.contains("At worst as proposed  no known timer is disturbed")
  })
}

test "the search keeps to --within and --leeway" with scenarios {
  on_a_machine(() => {
    start_news_and_song()
    expect run_command("--sleep 10m --within 2m 8").stdout
      .contains("09:01:41 until at least 09:02:32")
    expect run_command("--sleep 10m --leeway 25m 7").stdout
      .contains("At worst then         1 timer comes due in the change")
  })
}

test "there's time to type the suggested moment" with scenarios {
  on_a_machine(() => {
    set_timers([timer_due_in(1000s, :wall, every: 1h)])
    report = run_command("--step 5s 20").stdout
    expect report.starts_with("Change: step the wall clock forward by 5s, now (")
    rows = printed_rows(report, quietest_title)
    expect not report.contains("Unknown by then")
    wait(2s)
    expect run_command("--step 5s {rows[3][1]} 20").exit_code == 0
    expect rows[0][1].starts_with("09:00:31 until") and rows[0][1].ends_with("in 30.998s")
  })
}

test "with --at, the search begins then, however soon that is" with scenarios {
  on_a_machine(() => {
    set_timers([timer_due_in(1000s, :wall, every: 1h)])
    report = run_at(5s, "--step 5s", [20]).stdout
    expect printed_rows(report, quietest_title)[0][1].starts_with("09:00:05 until")
  })
}

test "a quiet moment that is too soon is passed over" with scenarios {
  on_a_machine(() => {
    set_timers([timer_due_in(35.5s, :wall, every: 1h)])
    rows = printed_rows(run_command("--step 10s 20").stdout, quietest_title)
    expect rows[0][1].starts_with("09:00:36 until")
    expect rows[1] == ["At worst then", "1 timer is early or late"]
    expect rows[2] == ["At worst as proposed", "1 timer is early or late"]
  })
}

test "a moment after the last timers have fired isn't an all-clear" with scenarios {
  on_a_machine(() => {
    set_timers([timer_due_in(t + 100.5s, :wall), timer_due_in(t + 200.5s, :monotonic)])
    report = run_at(t, "--sleep 10m", [20]).stdout
    rows = printed_rows(report, quietest_title)
    expect rows[0][1].starts_with("09:08:21 until")
    expect rows[1] == ["At worst then", "no known timer is disturbed"]
    expect rows[2] == ["Unknown by then", "[20]:3, [20]:4"]
    expect printed_rows(report, "Unknown").is_empty()
  })
}

test "five spent timers are named, and the rest are counted" with scenarios {
  (count, rest) = each((5, ""), (6, " and 1 more"), (7, " and 2 more"))
  on_a_machine(() => {
    set_timers(List.filled_by(count, index => timer_due_in(t + 10.5s + index * 10s, :wall)))
    report = run_at(t, "--step 5s", [20]).stdout
    rows = printed_rows(report, quietest_title)
    expect rows[2] == ["Unknown by then", "[20]:3, [20]:4, [20]:5, [20]:6, [20]:7{rest}"]
    expect time.parse(rows[4][1].trim_prefix("--at ")) == opening + t + 1s + count * 10s
  })
}
