// Proves that the order with the change is the real one, whatever the sampling got wrong.
part of forecast

// No alarm is so near the change that it may be over by then, and so not end the sleep at all.
pub spec fn Forecast.are_alarms_still_to_come(self) -> Bool {
  @proposed.action is :step(_) or every timer in @timers() {
    every moment in @proposed.at..=@proposed.at + @uncertainty {
      not @proposed.is_alarm_at(timer, moment)
    }
  }
}

// When an event was really due.
pub spec fn Forecast.real_due(self, event: Event, real: [Timer]) -> Int {
  require event.timer < @marked.size and event.timer < real.size

  event.firing.due - (@timers()[event.timer].due - real[event.timer].due)
}

// Two rows with different places really come in that order, as long as neither was over before the
// change. That holds wherever the `real` deadlines are, even if a real alarm ends the sleep.
pub proof fn listed_order_is_real(
  forecast: Forecast,
  extent: Extent,
  real: [Timer],
  real_change: Change,
) {
  require forecast.is_sample_of(real) and forecast.are_alarms_still_to_come()
  require forecast.proposed.goes_as(real_change, real)

  claim if forecast.order_with_change(extent) returns listing {
    every a in listing.rows {
      every b in listing.rows {
        first = forecast.real_due(a.event, real)
        next = forecast.real_due(b.event, real)
        if a.place < b.place and first > real_change.at and next > real_change.at {
          real_change.moved(real[a.event.timer].clock, first)
            < real_change.moved(real[b.event.timer].clock, next)
        }
      }
    }
  }

  if forecast.actual.action is :sleep(expected) and real_change.action is :sleep(slept) {
    sleep_is_no_longer(forecast, real, real_change, expected, slept)
    sleep_is_little_shorter(forecast, real, real_change, expected, slept)
  }
}

proof fn sleep_is_no_longer(
  forecast: Forecast,
  real: [Timer],
  real_change: Change,
  expected: Span,
  slept: Span,
) {
  require forecast.is_sample_of(real) and forecast.are_alarms_still_to_come()
  require forecast.proposed.goes_as(real_change, real)
  require forecast.actual.action == :sleep(expected) and real_change.action == :sleep(slept)

  claim slept <= expected

  // The alarm that ends the sleep on paper is really due by then.
  spec end = real_change.at + expected
  prove every i, timer in forecast.timers() {
    if forecast.proposed.is_alarm_at(timer, end) {
      forecast.proposed.is_alarm_at(real[i], end - (timer.due - real[i].due))
    }
  }
}

proof fn sleep_is_little_shorter(
  forecast: Forecast,
  real: [Timer],
  real_change: Change,
  expected: Span,
  slept: Span,
) {
  require forecast.is_sample_of(real) and forecast.proposed.goes_as(real_change, real)
  require forecast.actual.action == :sleep(expected) and real_change.action == :sleep(slept)

  claim expected - slept <= forecast.uncertainty_with_change() - forecast.uncertainty

  // The alarm that really ends the sleep was sampled as due soon after that.
  spec end = real_change.at + slept
  prove every i, timer in forecast.timers() {
    if forecast.proposed.is_alarm_at(real[i], end) {
      forecast.proposed.is_alarm_at(timer, end + (timer.due - real[i].due))
    }
  }
}
