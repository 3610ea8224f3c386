// Proves that the advice can be trusted when it says "safe", and finds a safe second if any is.
part of forecast

// The change that was `made` does nothing to the `real` timers that "safe" rules out.
pub spec fn Forecast.is_spared(self, real: [Timer], made: Change, real_change: Change) -> Bool {
  require real.size == @marked.size

  @protected_unknowns.size == 0 and every i, marked in @marked {
    if marked.is_protected {
      not real[i].is_over_at(made.at)
        and is_allowed(real_harm(real[i], made, real_change), made.action)
        and every j, later in @marked {
          if later.is_protected {
            @keeps_order(marked.timer, later.timer, real[i], real[j], real_change)
          }
        }
    }
  }
}

// If one was sampled as next due more than the uncertainty after the other, it still comes that
// long after it on paper, and it really comes after it.
spec fn Forecast.keeps_order(
  self,
  first: Timer,
  later: Timer,
  real_first: Timer,
  real_later: Timer,
  change: Change,
) -> Bool {
  (some(first_lead), some(later_lead), some(real_first_lead), some(real_later_lead)) = (
    first.lead_at(change.at),
    later.lead_at(change.at),
    real_first.lead_at(change.at),
    real_later.lead_at(change.at),
  ) else return false

  if later_lead - first_lead > @uncertainty {
    change.moved(later.clock, change.at + later_lead)
          - change.moved(first.clock, change.at + first_lead)
        > @uncertainty
      and change.moved(real_first.clock, change.at + real_first_lead)
        < change.moved(real_later.clock, change.at + real_later_lead)
  }
}

// This holds at every nanosecond, wherever the `real` deadlines are, and if an alarm ends the
// sleep.
pub proof fn safe_can_be_trusted(
  forecast: Forecast,
  earliest: Nanos,
  within: Span,
  leeway: Span,
  real: [Timer],
  made: Change,
  real_change: Change,
) {
  require leeway >= second and forecast.is_sample_of(real)
  require made.action == forecast.proposed.action and made.goes_as(real_change, real)

  claim if forecast.advice(earliest, within, leeway) returns advice {
    is_safe_then = advice.rating.verdict is :safe and advice.start <= made.at <= advice.end
    is_safe_as_proposed =
      advice.proposed_rating.verdict is :safe and 0 <= made.at - forecast.proposed.at <= leeway
    if is_safe_then or is_safe_as_proposed { forecast.is_spared(real, made, real_change) }
  }

  if forecast.advice(earliest, within, leeway) returns advice {
    if advice.rating.verdict is :safe and advice.start <= made.at <= advice.end {
      start = min(made.at - (made.at - advice.start) % second, advice.end - leeway)
      safe_slot_spares(forecast, start, leeway, real, made, real_change)
    }

    if advice.proposed_rating.verdict is :safe and 0 <= made.at - forecast.proposed.at <= leeway {
      safe_slot_spares(forecast, forecast.proposed.at, leeway, real, made, real_change)
    }
  }
}

proof fn safe_slot_spares(
  forecast: Forecast,
  start: Int,
  leeway: Span,
  real: [Timer],
  made: Change,
  real_change: Change,
) {
  require forecast.verdict_from(start, leeway) is :safe and start <= made.at <= start + leeway
  require forecast.is_sample_of(real)
  require made.action == forecast.proposed.action and made.goes_as(real_change, real)

  claim forecast.is_spared(real, made, real_change)

  // Order was only judged at the start. That's enough, since no protected timer fires in the slot
  // or comes due in the change, so every instant moves the same firings by the same amounts.
  slot = forecast.slot_from(start, leeway)
  prove every i, marked in forecast.marked {
    if marked.is_protected { only_shifts(slot, marked.timer, real[i], made, real_change) }
  } by {
    if marked.is_protected {
      safe_timer_only_shifts(slot, marked.timer, real[i], real, made, real_change)
    }
  }
}

// The timer's next firing is the one that the slot judged, and is moved just as far.
spec fn only_shifts(
  slot: ExactSlot,
  timer: Timer,
  real: Timer,
  made: Change,
  real_change: Change,
) -> Bool {
  lead = timer.lead_at(slot.start) else return false
  due = slot.start + lead
  real_due = due - (timer.due - real.due)
  shift = Change { action: slot.action, at: 0 }.moved(timer.clock, lead) - lead
  timer.lead_at(made.at) == due - made.at
    and real.lead_at(made.at) == real_due - made.at
    and real_change.moved(timer.clock, due) == due + shift
    and real_change.moved(real.clock, real_due) == real_due + shift
    and is_allowed(real_harm(real, made, real_change), made.action)
}

proof fn safe_timer_only_shifts(
  slot: ExactSlot,
  timer: Timer,
  real: Timer,
  alarms: [Timer],
  made: Change,
  real_change: Change,
) {
  require not slot.harms(timer) and not slot.leaves_unknown(timer)
  require timer.is_sample_of(real, slot.uncertainty)
  require slot.start <= made.at <= slot.start + slot.leeway
  require made.action == slot.action and made.goes_as(real_change, alarms)

  claim only_shifts(slot, timer, real, made, real_change)

  if timer.lead_at(slot.start) is some(lead) {
    due = slot.start + lead
    error = timer.due - real.due
    prove timer.is_due_at(due) and due > slot.last()
    prove timer.lead_at(made.at) == due - made.at
    prove timer.lead_at(made.at + error) == due - made.at - error
    prove real.lead_at(made.at) == due - made.at - error
    prove is_allowed(harm_at(timer, slot.action, made.at + error), slot.action)
    prove is_allowed(harm_at(real, slot.action, made.at), slot.action)
    whole_change_is_worst(real, alarms, made, real_change)
  }
}

// Whatever the harm to other timers, no second that was searched is better for the protected ones.
pub proof fn protected_timers_come_first(
  forecast: Forecast,
  earliest: Nanos,
  within: Span,
  leeway: Span,
  start: Int,
  other: Rating,
) {
  require leeway >= second and earliest <= start <= earliest + within and start % second == 0
  require forecast.is_rating_from(other, start, leeway)

  claim if forecast.advice(earliest, within, leeway) returns advice {
    best = advice.rating
    (if other.verdict is :safe { best.verdict is :safe })
      and (if other.verdict is :unknown { best.verdict is not :unsafe })
      and (if other.verdict == best.verdict {
        not best.protected_harm.is_worse_than(other.protected_harm)
      })
  }

  // With nothing protected, every second is safe, and only the harm to all timers decides.
  claim if forecast.advice(earliest, within, leeway) returns advice {
    if not forecast.protects_anything() {
      advice.proposed_rating.verdict is :safe
        and not advice.rating.harm.is_worse_than(other.harm)
        and (start >= advice.start or other.harm.is_worse_than(advice.rating.harm))
    }
  }
}
