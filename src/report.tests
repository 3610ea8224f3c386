import zone { Zone }
import ./fixtures { forecast_for }
import ./forecast { Extent }
import ./machine { SmallAction, SmallTimer, Tick }
import ./nanos { second }
import ./sample { Pending }

fn face() -> ClockFace { ClockFace { zone: Zone.new_utc(), now: 0 } }

fn effect_of(action: Action, timer: Timer) -> Text { effect(forecast_for([timer], action), timer) }

test "each effect of a step is named" {
  minutely = Timer { clock: :wall, due: 50 * second, interval: 60 * second }
  expect effect_of(:step(10 * second), minutely) == "10s early"
  expect effect_of(:step(-10 * second), minutely) == "10s late"
  expect effect_of(:step(40 * second), minutely) == "40s early; twice as close: 20s apart"
  expect effect_of(:step(115 * second), minutely)
    == "50s early, at once; 2 firings merge into one; twice as close: 10s apart"
  expect effect_of(:step(40 * second), Timer { ..minutely, clock: :boot }) == "on time"
}

test "what isn't certain is said" {
  expect effect_of(:step(-second), Timer { clock: :wall, due: 0 }) == "fires before the change"
  expect effect_of(:step(-second), Timer { clock: :wall, due: 1000 })
    == "1s late; may fire just before the change"
  expect effect_of(:step(-second), Timer { clock: :wall, due: 1001, is_told: true })
    == "1s late; its program is told, and may set it again"
}

test "an alarm shortens the sleep for every timer" {
  sampled = [
    Timer { clock: :wall_alarm, due: 90 * second },
    Timer { clock: :boot_alarm, due: 100 * second },
    Timer { clock: :wall, due: 30 * second },
    Timer { clock: :monotonic, due: 30 * second, interval: 5 * second },
  ]

  found = forecast_for(sampled, :sleep(600 * second))
  expect heading(found, face()) + timers(found, face()).text() == """
    Change: sleep for 10m, now (1970-01-01T00:00:00+00:00)
    An alarm wakes the machine after only 1m30s.
    Linux shows a stopped alarm as pending, so check that it's still set.
    Sampling uncertainty: 1us
    Timers
      TIMER       CLOCK       NEXT DUE      EVERY  EFFECT
      radio[7]:3  wall alarm  00:01:30.000  once   ends the sleep
      radio[7]:4  boot alarm  00:01:40.000  once   on time
      radio[7]:5  wall        00:00:30.000  once   1m late, on waking; if no alarm ends the sleep: 9m30s late, on waking
      radio[7]:6  monotonic   00:00:30.000  5s     1m30s late; if no alarm ends the sleep: 10m late

    """
}

test "the news isn't promised to be on time because of an alarm that may not come" {
  // The first is set for the very start of the sleep, and sampled late. The second may be stopped.
  alarm = Timer { clock: :wall_alarm, due: each(500, 60 * second) }
  news = Timer { clock: :wall, due: 300 * second }
  expect effect(forecast_for([alarm, news], :sleep(600 * second)), news)
    == "on time; if no alarm ends the sleep: 5m late, on waking"
}

test "the worst that an effect names is what the machine does if no alarm comes" (
  small: List<SmallTimer>,
  action: SmallAction,
) {
  forecast = forecast_for(small.map(timer => timer.real()), action.real())
  for timer in small.filter(timer => timer.clock is :wall | :monotonic | :boot) {
    usual = machine.wakeups([timer], :step(0), 0)[0].first() else continue
    real = machine.wakeups([timer], action, 0)[0][0]
    (trusting, without_alarms) =
      effect(forecast, timer.real()).cut_text("no alarm ends the sleep: ")
    worst = without_alarms else trusting
    expect worst.starts_with("on time") == (real.at == usual.at)
    expect worst.starts_with("{real.at - usual.at}ns late") == (real.at > usual.at)
    expect worst.contains("; {real.count} firings merge") == (real.count > 1)
  }
}

fn order_after(action: Action, found: [Timer]) -> Text {
  forecast = forecast_for(found, action)
  listing = forecast.order_with_change(Extent { within: 3600 * second, firings: 2 })
  firing_order("Order", listing, forecast, face()).text()
}

test "the order shows ties, merges and firings that have come closer" {
  expect order_after(:step(30 * second), [
    Timer { clock: :wall, due: 5 * second, interval: 20 * second },
    Timer { clock: :monotonic, due: 100 * second },
    Timer { clock: :monotonic, due: 100 * second + 1000 },
    Timer { clock: :wall, due: 140 * second },
  ]) == """
    Order
      #  IN     CLOCK READS   TIMER       NOTES
      1  0s     00:00:30.000  radio[7]:3  5s early; 2 firings in one
      2  15s    00:00:45.000  radio[7]:3  30s early
      3  1m40s  00:02:10.000  radio[7]:4  unordered
      3  1m40s  00:02:10.000  radio[7]:5  unordered
      4  1m50s  00:02:20.000  radio[7]:6  30s early; twice as close to radio[7]:5: 9.999s, was 39.999s
      Later firings of 1 timer are left out.

    """
}

test "a swap is noted across firings that are left out, but a halved gap isn't" {
  song = Timer { clock: :monotonic, due: 10 * second }
  ticker = Timer { clock: :wall, due: 301 * second, interval: second }
  cut_short = order_after(:sleep(300 * second), [song, ticker])
  expect cut_short.count("was ") == 1 and cut_short.contains("5m late; was ahead of radio[7]:4\n")
  expect order_after(:sleep(300 * second), [song, Timer { ..ticker, interval: 0 }])
    .contains("was ahead of radio[7]:4; twice as close to radio[7]:4: 9s, was 4m51s")
}

test "a firing is compared with all of a tie, whichever of them is printed last" {
  song = Timer { clock: :wall, due: 10 * second }
  jingle = Timer { clock: :wall, due: 599 * second }
  news = Timer { clock: :wall, due: 610 * second }
  expect order_after(:sleep(600 * second), each([song, jingle, news], [jingle, song, news]))
    .contains(": 10s, was 10m")
}

type SmallUncertainty = Int where 0 <= it <= 3

test "a row was ahead of the last due of all the lower numbers that it has swapped with" (
  small: List<SmallTimer>,
  action: SmallAction,
  uncertainty: SmallUncertainty,
  more_firings: Tick,
) {
  forecast = forecast_for(small.map(timer => timer.real()), action.real(), 0, uncertainty)
  extent = Extent { within: 20, firings: 1 + more_firings }
  for listing in [forecast.order_without_change(extent), forecast.order_with_change(extent)] {
    printed = firing_order("Order", listing, forecast, face()).rows
    for index, row in listing.rows {
      swapped = listing.rows.filter(other => {
        other.place < row.place and other.event.firing.last_due - row.event.firing.due > uncertainty
      })

      named = printed[1 + index][4].cut_text("was ahead of ").1
      expect (named is none) == swapped.is_empty()
      rest = named else continue
      last_due = swapped.map(other => other.event.firing.last_due).max()
      expect swapped.any(other => {
        other.event.firing.last_due == last_due
          and forecast.labels[other.event.timer] == rest.cut(';').0
      })
    }
  }
}

test "a row notes any halved gap with the place ahead of it" (
  small: List<SmallTimer>,
  action: SmallAction,
) {
  forecast = forecast_for(small.map(timer => timer.real()), action.real(), 0, 1)
  listing = forecast.order_with_change(Extent { within: 20, firings: 1000 })
  printed = firing_order("Order", listing, forecast, face()).rows
  for index, row in listing.rows {
    own = row.event.firing
    ahead =
      listing.rows.filter(other => other.place == row.place - 1).map(other => other.event.firing)
    noted = printed[1 + index][4]
    if ahead.any(other => 2 * (own.at - other.at) <= (own.due - other.last_due).abs()) {
      expect noted.contains("twice as close")
    }
  }
}

test "a sleep that an alarm may end doubles the uncertainty" {
  found = [
    Timer { clock: :boot_alarm, due: 10 * second },
    Timer { clock: :monotonic, due: 10 * second + 1500 },
    Timer { clock: :wall, due: 20 * second },
  ]

  expect order_after(:sleep(60 * second), found).count("unordered") == 2
  expect order_after(:sleep(10 * second), found).count("unordered") == 2

  // An alarm can't come in the sleep once it's due a whole uncertainty after it.
  for (after, unordered) in [(999, 2), (1000, 0)] {
    alarm = Timer { clock: :boot_alarm, due: 10 * second + after }
    expect order_after(:sleep(10 * second), [alarm, found[1], found[2]]).count("unordered")
      == unordered
  }
}

test "the uncertainty isn't doubled for the order before such a sleep" {
  song = Timer { clock: :monotonic, due: 10 * second - 1500 }
  alarm = Timer { clock: :boot_alarm, due: 10 * second }
  expect order_after(:sleep(60 * second), [song, alarm]).contains("was ahead of radio[7]:4")
}

test "the order says when it's empty, or a firing may be over" {
  expect order_after(:step(1), [Timer { clock: :boot, due: 3601 * second }])
    == "Order\n  nothing fires in that time\n"
  expect order_after(:step(1), [Timer { clock: :boot, due: 1000 }])
    .contains("may have come already")
}

test "a process is listed as unknown exactly when it has no pending timer" (
  process: ProcessSample,
  at: Nanos,
) {
  text = unknown(Sample { processes: [process], finished_at: 0 }, at)?.text() else ""
  expect text.contains("[{process.pid}] ") or not process.pending.is_empty()
  listed = process.unread.size
    + process.unreadable.size
    + process.protected_fds.count(fd => {
      not process.unread.has(fd)
        and not process.unreadable.has(fd)
        and process.pending.all(pending => pending.fd != fd)
    })
    + process.pending.count(pending => pending.timer.interval == 0 and pending.timer.due <= at)
    + (if process.pending.is_empty() { 1 } else { 0 })
    + (if process.posix_timers > 0 { 1 } else { 0 })
  expect text.count("\n") == if listed == 0 { 0 } else { 1 + listed }
}

test "each kind of unknown has its reason, and a name can't control the terminal" {
  processes: List<ProcessSample> = [
    ProcessSample { pid: 1, name: "init", failure: :fdinfo(:denied), posix_timers: 2 },
    ProcessSample { pid: 2, failure: :fdinfo(:missing) },
    ProcessSample { pid: 3, name: "a\nb", unread: [4], unreadable: [5], posix_timers: 1 },
    ProcessSample { pid: 4, failure: :links },
  ]

  expect unknown(Sample { processes, finished_at: 0 }, 0)?.text() == """
    Unknown
      init[1]   not allowed to read its descriptors
      init[1]   has 2 POSIX timers, whose next times Linux doesn't show
      [2]       no such process
      a�b[3]    no pending timer could be read; it may keep time in another way
      a�b[3]    has 1 POSIX timer, whose next time Linux doesn't show
      a�b[3]:4  has no next time: it's waiting to be read, or was stopped
      a�b[3]:5  couldn't be read, and may be a timer
      [4]       couldn't list its descriptors with /bin/ls

    """
}

test "a protected descriptor that has no other row comes last of its process's" {
  spent = Pending { fd: 6, timer: Timer { clock: :wall, due: 0 }, uncertainty: 0 }
  protected_fds = Set.of([9, 6, 5, 4, 0])
  processes: List<ProcessSample> = [
    ProcessSample { pid: 1, pending: [spent], unread: [4], unreadable: [5], protected_fds },
    ProcessSample { pid: 2, failure: :fdinfo(:denied), protected_fds: Set.of([3]) },
  ]

  expect unknown(Sample { processes, finished_at: 0 }, 0)?.text() == """
    Unknown
      [1]:6  fires before the change; its program may set it again
      [1]:4  has no next time: it's waiting to be read, or was stopped
      [1]:5  couldn't be read, and may be a timer
      [1]:0  protected, but not a pending timer
      [1]:9  protected, but not a pending timer
      [2]    not allowed to read its descriptors
      [2]:3  protected, but not a pending timer

    """
}
