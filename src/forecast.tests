import ./change { Action }
import ./machine { SmallAction, SmallTimer, Tick, Wakeup }
import ./sample { Pending }

fn forecast_for(timers: [Timer], action: Action, at: Nanos, uncertainty: Span) -> Forecast {
  pending = List.filled_by(timers.size, fd => Pending { fd, timer: timers[fd], uncertainty })
  processes: List<ProcessSample> = [ProcessSample { pid: 7, pending }]
  Forecast(Sample { processes, finished_at: 0 }, Change { action, at })
}

// Returns the rows of each timer.
fn listed_wakeups(listing: Listing, timers: Size) -> List<List<Wakeup>> {
  var wakeups = List.filled_by(timers, _ => List<Wakeup>())
  for row in listing.rows {
    firing = row.event.firing
    wakeups[row.event.timer].push(Wakeup { at: Int(firing.at), count: Int(firing.count) })
  }

  wakeups
}

test "both orders list what a machine that runs tick by tick does" (
  timers: List<SmallTimer>,
  action: SmallAction,
  at: Tick,
) {
  forecast = forecast_for(timers.map(timer => timer.real()), action.real(), at, 1)
  extent = Extent { within: 1000, firings: 4 }
  expect listed_wakeups(forecast.order_without_change(extent), timers.size)
    == machine.wakeups(timers, :step(0), at).map(wakeups => copy wakeups.first_items(4))
  expect listed_wakeups(forecast.order_with_change(extent), timers.size)
    == machine.wakeups(timers, action, at).map(wakeups => copy wakeups.first_items(4))
}

const sampling_error = 2
type SamplingError = Int where 0 <= it <= sampling_error

// Samples each timer too late by its error, and checks that the first firings come on the machine
// in any order that is shown for them. The change is made at 0, and each timer is due after that.
fn expect_real_order(timers: [(SmallTimer, SamplingError)], action: SmallAction) {
  sampled = timers.map(((timer, error)) => Timer { ..timer.real(), due: timer.due + error })
  rows = forecast_for(sampled, action.real(), 0, sampling_error)
    .order_with_change(Extent { within: 1000, firings: 1 }).rows

  real = machine.wakeups(timers.map(((timer, _)) => timer), action, 0)
  expect rows.size == timers.size
  for a in rows {
    for b in rows {
      if a.place < b.place { expect real[a.event.timer][0].at < real[b.event.timer][0].at }
    }
  }
}

test "an order that is shown is the machine's, whatever the real deadlines" (
  timers: List<(SmallTimer, SamplingError)>,
  action: SmallAction,
) {
  expect_real_order(timers.filter(((timer, _)) => timer.due > 0), action)
}

test "that holds for an alarm that is due about when the sleep ends" {
  alarm = (SmallTimer { clock: :boot_alarm, due: each(2..=6), interval: 0 }, each(0..=2))
  song = (SmallTimer { clock: :monotonic, due: 6, interval: 0 }, each(0..=2))
  news = (SmallTimer { clock: :wall, due: each(7..=15), interval: 0 }, 0)
  expect_real_order([alarm, song, news], :sleep(5))
}
