// Scenes about the two orders.
// The rows have to be each timer's first three wakeups, with a new place for each new moment.
import time
import server/scenarios { run_command }
import ../fake_proc { timer_due_in }
import ../machine { SmallAction, SmallTimer, Wakeup }
import ../main { on_a_machine }
import ../printed { printed_notes, printed_rows }
import ./station { hold, opening, run_at, set_timers, start_news_and_song, t }

fn expect_printed(rows: [List<Text>], wakeups: [List<Wakeup>], step: Int) {
  var expected = List<(Int, Int, Int)>()
  for fd, of_timer in wakeups {
    for wakeup in of_timer.first_items(3) { expected.push((wakeup.at, fd, wakeup.count)) }
  }

  moments = Set.of(expected.map(((at, _, _)) => at))
  firings = rows.filter(row => row[0].to_int() is not none)
  expect firings.size == expected.size
  for index, (at, fd, count) in expected.sorted() {
    row = firings[index]
    expect row[0].to_int() == moments.count(moment => moment <= at)
    expect time.parse_duration(row[1]) == at * 1s
    expect time.parse("2027-03-01T{row[2]}Z") == opening + 1ms + (at + step) * 1s
    expect row[3] == "[20]:{fd}"
    expect row.join(" ").contains(" {count} firings in one") == (count > 1)
  }
}

// A tick of the model machine is a second here.
test "the printed orders are those of a machine that runs tick by tick" (
  drawn: List<SmallTimer>,
  action: SmallAction,
) with scenarios {
  timers = drawn.filter(timer => timer.due > 0)  // With no time left, a timer isn't pending.
  on_a_machine(() => {
    for fd, timer in timers {
      hold(20, fd, timer_due_in(timer.due * 1s, timer.clock, every: timer.interval * 1s))
    }

    report = run_command(match action {
      :step(amount) => "--step {amount}s --firings 3 20"
      :sleep(length) => "--sleep {length}s --firings 3 20"
    }).stdout

    before = printed_rows(report, "Order without the change")
    after = printed_rows(report, "Order with the change")
    expect_printed(before, machine.wakeups(timers, :step(0), 0), 0)
    step = if action is :step(amount) { amount } else { 0 }
    expect_printed(after, machine.wakeups(timers, action, 0), step)
  })
}

test "any number of firings can be asked for" with scenarios {
  on_a_machine(() => {
    start_news_and_song()
    expect run_command("--step 1m --firings {Int.max_value()} 7 8 9").stdout.count("1m early") == 3
  })
}

test "a song that is put off past --within is listed after the news that now comes first"
    with scenarios {
  on_a_machine(() => {
    start_news_and_song()
    report = run_command("--sleep 1m --within 1m 7 8").stdout
    expect printed_rows(report, "Order with the change")[1..].map(row => "{row[1]} {row[3]}")
      == ["2m10s news[7]:3", "2m40s music[8]:4"]
  })
}

test "each song that the news jumps says so" with scenarios {
  on_a_machine(() => {
    set_timers([
      timer_due_in(t + 130s, :wall),
      timer_due_in(t + 100s, :monotonic),
      timer_due_in(t + 110s, :monotonic),
      timer_due_in(t + 120s, :monotonic),
    ])
    report = run_at(t, "--step 1m", [20]).stdout
    expect printed_notes(report, "Order with the change") == [
      "[20]:3 1m early",
      "[20]:4 was ahead of [20]:3",
      "[20]:5 was ahead of [20]:3",
      "[20]:6 was ahead of [20]:3",
    ]
  })
}

test "a song names the one that was due last of those that jump it" with scenarios {
  on_a_machine(() => {
    songs = [100s, 110s, 135s, 150s].map(due => timer_due_in(t + due, :monotonic))
    set_timers([130s, 140s].map(due => timer_due_in(t + due, :wall)) + songs)
    report = run_at(t, "--step 1m", [20]).stdout
    expect printed_notes(report, "Order with the change")[2..5] == [
      "[20]:5 was ahead of [20]:4; twice as close to [20]:4: 20s, was 40s",
      "[20]:6 was ahead of [20]:4",
      "[20]:7 was ahead of [20]:4",
    ]

    expect report.count("was ahead of") == 3
  })
}
