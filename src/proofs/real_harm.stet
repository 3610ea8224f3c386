// Proves that a change in the suggested window does no more harm than the advice says.
part of forecast

// The harm to a timer from a change that was `made`, and that an alarm may have cut short.
pub spec fn real_harm(timer: Timer, made: Change, real_change: Change) -> Harm {
  if real_change != made
      and real_change.action is :sleep(slept)
      and made.is_alarm_at(timer, made.at + slept) {
    return Harm { alarms: 1 }
  }

  harm_at(timer, real_change.action, made.at)
}

// This holds at every nanosecond of the window, wherever the `real` deadlines are.
pub proof fn advice_bounds_harm(
  forecast: Forecast,
  earliest: Nanos,
  within: Span,
  leeway: Span,
  real: [Timer],
  made: Change,
  real_change: Change,
  total: Harm,
) {
  require leeway >= second and forecast.is_sample_of(real)
  require made.action == forecast.proposed.action and made.goes_as(real_change, real)
  require total.is_total_of(real.map(timer => real_harm(timer, made, real_change)))

  claim if forecast.advice(earliest, within, leeway) returns advice {
    if advice.start <= made.at <= advice.end { not total.is_worse_than(advice.rating.harm) }
  }

  claim if forecast.advice(earliest, within, leeway) returns advice {
    if 0 <= made.at - forecast.proposed.at <= leeway {
      not total.is_worse_than(advice.proposed_rating.harm)
    }
  }

  if forecast.advice(earliest, within, leeway) returns advice {
    if advice.start <= made.at <= advice.end {
      start = min(made.at - (made.at - advice.start) % second, advice.end - leeway)
      slot_bounds_harm(forecast, start, leeway, advice.rating, real, made, real_change, total)
    }

    if 0 <= made.at - forecast.proposed.at <= leeway {
      start = forecast.proposed.at
      slot_bounds_harm(
        forecast, start, leeway, advice.proposed_rating, real, made, real_change, total,
      )
    }
  }
}

proof fn slot_bounds_harm(
  forecast: Forecast,
  start: Int,
  leeway: Span,
  counted: Rating,
  real: [Timer],
  made: Change,
  real_change: Change,
  total: Harm,
) {
  require forecast.is_rating_from(counted, start, leeway) and start <= made.at <= start + leeway
  require forecast.is_sample_of(real)
  require made.action == forecast.proposed.action and made.goes_as(real_change, real)
  require total.is_total_of(real.map(timer => real_harm(timer, made, real_change)))

  claim not total.is_worse_than(counted.harm)

  last = start + leeway + forecast.uncertainty
  harms = real.map(timer => real_harm(timer, made, real_change))
  bounds =
    forecast.timers().map(timer => worst_between(timer, forecast.proposed.action, start, last))
  prove every i in 0..real.size { not harms[i].is_worse_than(bounds[i]) } by {
    whole_change_is_worst(real[i], real, made, real_change)

    // A deadline that is earlier than it was sampled has the effect of a later change.
    error = forecast.timers()[i].due - real[i].due
    prove harm_at(real[i], made.action, made.at)
      == harm_at(forecast.timers()[i], made.action, made.at + error)
  }

  totals_keep_their_rank(harms, bounds)
}

// Waking early is never worse for a timer than the whole sleep, which the search judges it by.
proof fn whole_change_is_worst(timer: Timer, timers: [Timer], made: Change, real_change: Change) {
  require made.goes_as(real_change, timers)

  claim not real_harm(timer, made, real_change).is_worse_than(harm_at(timer, made.action, made.at))
}

// How much more there is of each kind of harm, from the worst kind to the mildest.
spec fn excess(harms: [Harm], bounds: [Harm]) -> (Int, Int, Int, Int, Int) {
  (
    harms.sum(harm => harm.alarms) - bounds.sum(harm => harm.alarms),
    harms.sum(harm => harm.lost) - bounds.sum(harm => harm.lost),
    harms.sum(harm => harm.bunched) - bounds.sum(harm => harm.bunched),
    harms.sum(harm => harm.overtaken) - bounds.sum(harm => harm.overtaken),
    harms.sum(harm => harm.moved) - bounds.sum(harm => harm.moved),
  )
}

proof fn totals_keep_their_rank(harms: [Harm], bounds: [Harm]) {
  require harms.size == bounds.size
  require every i, each in harms { not each.is_worse_than(bounds[i]) }

  claim excess(harms, bounds) <= (0, 0, 0, 0, 0)

  if harms.size > 0 {
    totals_keep_their_rank(harms[..harms.size - 1], bounds[..harms.size - 1])
  }
}
