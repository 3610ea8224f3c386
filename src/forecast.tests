import ./change { Action }
import ./machine { SmallAction, SmallTimer, Tick, Wakeup }
import ./sample { Pending }

fn forecast_for(timers: [Timer], action: Action, at: Nanos, uncertainty: Span) -> Forecast {
  pending = List.filled_by(timers.size, fd => Pending { fd, timer: timers[fd], uncertainty })
  processes: List<ProcessSample> = [ProcessSample { pid: 7, pending }]
  Forecast(Sample { processes, finished_at: 0 }, Change { action, at })
}

// Returns the rows of each timer.
fn listed_wakeups(listing: Listing, timers: Size) -> List<List<Wakeup>> {
  var wakeups = List.filled_by(timers, _ => List<Wakeup>())
  for row in listing.rows {
    firing = row.event.firing
    wakeups[row.event.timer].push(Wakeup { at: Int(firing.at), count: Int(firing.count) })
  }

  wakeups
}

test "both orders list what a machine that runs tick by tick does" (
  timers: List<SmallTimer>,
  action: SmallAction,
  at: Tick,
) {
  forecast = forecast_for(timers.map(timer => timer.real()), action.real(), at, 1)
  extent = Extent { within: 1000, firings: 4 }
  expect listed_wakeups(forecast.order_without_change(extent), timers.size)
    == machine.wakeups(timers, :step(0), at).map(wakeups => copy wakeups.first_items(4))
  expect listed_wakeups(forecast.order_with_change(extent), timers.size)
    == machine.wakeups(timers, action, at).map(wakeups => copy wakeups.first_items(4))
}
