import ./change { Action }
import ./fixtures { forecast_for }
import ./harm { harm_to }
import ./machine { SmallAction, SmallTimer, Tick, Wakeup }

// Returns the rows of each timer.
fn listed_wakeups(listing: Listing, timers: Size) -> List<List<Wakeup>> {
  var wakeups = List.filled_by(timers, _ => List<Wakeup>())
  for row in listing.rows {
    firing = row.event.firing
    wakeups[row.event.timer].push(Wakeup { at: Int(firing.at), count: Int(firing.count) })
  }

  wakeups
}

test "both orders list what a machine that runs tick by tick does" (
  timers: List<SmallTimer>,
  action: SmallAction,
  at: Tick,
) {
  forecast = forecast_for(timers.map(timer => timer.real()), action.real(), at, 1)
  extent = Extent { within: 1000, firings: 4 }
  expect listed_wakeups(forecast.order_without_change(extent), timers.size)
    == machine.wakeups(timers, :step(0), at).map(wakeups => copy wakeups.first_items(4))
  expect listed_wakeups(forecast.order_with_change(extent), timers.size)
    == machine.wakeups(timers, action, at).map(wakeups => copy wakeups.first_items(4))
}

test "an order has all that the machine does by its last row, wherever the horizon falls" (
  timers: List<SmallTimer>,
  action: SmallAction,
  at: Tick,
  within: Tick,
) {
  forecast = forecast_for(timers.map(timer => timer.real()), action.real(), at, 1)
  listing = forecast.order_with_change(Extent { within, firings: 1000 })
  end = max(listing.rows.last()?.event.firing.at else 0, forecast.actual.end() + within)
  expect listed_wakeups(listing, timers.size)
    == machine.wakeups(timers, action, at).map(all => all.filter(wakeup => wakeup.at <= end))
}

const sampling_error = 2
type SamplingError = Int where 0 <= it <= sampling_error

// Samples each timer too late by its error, and checks that the first firings come on the machine
// in any order that is shown for them. The change is made at 0, and each timer is due after that.
fn expect_real_order(timers: [(SmallTimer, SamplingError)], action: SmallAction) {
  sampled = timers.map(((timer, error)) => timer.real(delay: error))
  rows = forecast_for(sampled, action.real(), 0, sampling_error)
    .order_with_change(Extent { within: 1000, firings: 1 }).rows

  real = machine.wakeups(timers.map(((timer, _)) => timer), action, 0)
  expect rows.size == timers.size
  for a in rows {
    for b in rows {
      if a.place < b.place { expect real[a.event.timer][0].at < real[b.event.timer][0].at }
    }
  }
}

test "an order that is shown is the machine's, whatever the real deadlines" (
  timers: List<(SmallTimer, SamplingError)>,
  action: SmallAction,
) {
  expect_real_order(timers.filter(((timer, _)) => timer.due > 0), action)
}

test "that holds for an alarm that is due about when the sleep ends" {
  alarm = (SmallTimer { clock: :boot_alarm, due: each(2..=6), interval: 0 }, each(0..=2))
  song = (SmallTimer { clock: :monotonic, due: 6, interval: 0 }, each(0..=2))
  news = (SmallTimer { clock: :wall, due: each(7..=15), interval: 0 }, 0)
  expect_real_order([alarm, song, news], :sleep(5))
}

// Several ticks fit in each second that the search tries.
const tick = second / 2

// The harm as the report would show it for this very moment, with the sleep that an alarm leaves.
fn harm_done(timers: [Timer], action: Action, at: Nanos) -> Harm {
  forecast = forecast_for(timers, action, at, 0)
  var total = Harm {}
  for timer in timers {
    total = total.plus(
      if forecast.is_woken_by(timer) { Harm { alarms: 1 } } else { harm_to(timer, forecast.actual) }
    )
  }

  total
}

type LeewayTicks = Int where 2 <= it <= 5

test "no instant of the advice is worse than it says, even if an alarm ends the sleep" (
  timers: List<(SmallTimer, SamplingError)>,
  small: SmallAction,
  at: Tick,
  within: Tick,
  leeway: LeewayTicks,
) {
  action = small.real(tick)
  sampled = timers.map(((timer, error)) => timer.real(tick, error))
  real = timers.map(((timer, _)) => timer.real(tick))
  advice = forecast_for(sampled, action, at * tick, sampling_error * tick)
    .advice(at * tick, within * tick, leeway * tick)
  expect advice.start >= at * tick and advice.end - advice.start >= leeway * tick
  for moment in Int(advice.start)..=Int(advice.end) by tick / 2 {
    expect not harm_done(real, action, moment).is_worse_than(advice.rating.harm)
  }

  for moment in at * tick..=(at + leeway) * tick by tick / 2 {
    expect not harm_done(real, action, moment).is_worse_than(advice.proposed_rating.harm)
  }
}

test "if an alarm ends every sleep, the other timers are still judged by all of it" {
  timers = [
    Timer { clock: :boot_alarm, due: 10 * second, interval: 10 * second },
    Timer { clock: :wall, due: 30 * second },
  ]

  expect harm_done(timers, :sleep(60 * second), 1) == Harm { alarms: 1 }
  expect forecast_for(timers, :sleep(60 * second), 1, 0).advice(1, 100 * second, second) == Advice {
    start: 30 * second,
    end: 102 * second,
    leeway: second,
    may_last_longer: true,
    rating: Rating { verdict: :safe, protected_harm: Harm {}, harm: Harm { alarms: 1 } },
    proposed_rating: Rating {
      verdict: :safe,
      protected_harm: Harm {},
      harm: Harm { alarms: 1, overtaken: 1 },
    },
  }
}

// Nothing is done to the protected timers at this moment that "safe" rules out. The `sampled` ones
// say which of them are known to be in an order.
fn expect_safe_at(
  moment: Nanos,
  action: Action,
  real: [Timer],
  sampled: [Timer],
  protected: [Int],
) {
  change = Change { action, at: moment }.cut_short_by(real)
  for a, timer in real {
    if not protected.has(a) { continue }
    allowed = Harm { moved: if action is :step(_) { 1 } else { 0 } }
    expect Change { action, at: moment }.wakes_at(timer) is none
    expect not harm_to(timer, change).is_worse_than(allowed)
    due = timer.next_after(moment) else panic("a spent timer was called safe")
    for b, other in real {
      other_due = other.next_after(moment) else continue
      errors = (sampled[b].due - other.due) - (sampled[a].due - timer.due)
      if protected.has(b) and other_due - due + errors > sampling_error * tick {
        expect change.fires_at(timer.clock, due) < change.fires_at(other.clock, other_due)
      }
    }
  }
}

test "no instant that is called safe harms a protected timer, whatever the real deadlines" (
  timers: List<(SmallTimer, SamplingError, Bool)>,
  small: SmallAction,
  at: Tick,
  within: Tick,
  leeway: LeewayTicks,
) {
  action = small.real(tick)

  // They are spread out, or few moments would be safe.
  real = timers.map(((timer, _, _)) => timer.real(5 * tick))
  sampled =
    List.filled_by(real.size, i => Timer { ..real[i], due: real[i].due + timers[i].1 * tick })
  protected = List.filled_by(timers.size, i => Int(i)).filter(i => timers[i].2)
  advice = forecast_for(sampled, action, at * tick, sampling_error * tick, protected)
    .advice(at * tick, within * tick, leeway * tick)
  if advice.rating.verdict is :safe {
    for moment in Int(advice.start)..=Int(advice.end) by tick {
      expect_safe_at(moment, action, real, sampled, protected)
    }
  }

  if advice.proposed_rating.verdict is :safe {
    for moment in at..=at + leeway {
      expect_safe_at(moment * tick, action, real, sampled, protected)
    }
  }
}
