// How badly a change disturbs a timer.
import ./change { Action, Change, Firing }
import ./nanos { Nanos, Span }
import ./order { is_twice_as_close }
import ./timer { Timer, TimerClock }

// The kinds of harm, worst first. Each timer counts only under the worst that happens to it.
pub data Harm {
  alarms: i128 = 0,     // Timers that end the sleep early.
  lost: i128 = 0,       // Firings that are merged into another.
  bunched: i128 = 0,    // Timers that have two firings come twice as close together.
  overtaken: i128 = 0,  // Timers that come due during the change, and fire as it ends.
  moved: i128 = 0,      // Timers that are only early or late.
}

pub fn Harm.plus(self, other: Harm) -> Harm {
  Harm {
    alarms: @alarms + other.alarms,
    lost: @lost + other.lost,
    bunched: @bunched + other.bunched,
    overtaken: @overtaken + other.overtaken,
    moved: @moved + other.moved,
  }
}

pub spec fn Harm.is_total_of(self, harms: [Harm]) -> Bool {
  @alarms == harms.sum(harm => harm.alarms)
    and @lost == harms.sum(harm => harm.lost)
    and @bunched == harms.sum(harm => harm.bunched)
    and @overtaken == harms.sum(harm => harm.overtaken)
    and @moved == harms.sum(harm => harm.moved)
}

// The worst kind that differs decides.
pub fn Harm.is_worse_than(self, other: Harm) -> Bool {
  if @alarms != other.alarms { return @alarms > other.alarms }
  if @lost != other.lost { return @lost > other.lost }
  if @bunched != other.bunched { return @bunched > other.bunched }
  if @overtaken != other.overtaken { return @overtaken > other.overtaken }
  @moved > other.moved
}

// What a change does to a timer's next firing.
pub data Outcome {
  ends_sleep: Bool,
  delay: Nanos,  // Negative if it's early.
  is_overtaken: Bool,
  lost: Nanos,
  close_gap: Nanos?,  // The gap to the firing before or after, if that is halved.
}

pub fn Outcome.harm(self) -> Harm {
  if @ends_sleep { return Harm { alarms: 1 } }
  if @lost > 0 { return Harm { lost: @lost } }
  if @close_gap is not none { return Harm { bunched: 1 } }
  if @is_overtaken { return Harm { overtaken: 1 } }
  if @delay != 0 { Harm { moved: 1 } } else { Harm {} }
}

// What each kind of harm means, for a timer whose next deadline is `lead` after the change.
pub spec fn harm_with_lead(action: Action, clock: TimerClock, interval: Span, lead: Int) -> Harm {
  require lead > 0

  if clock is :wall_alarm | :boot_alarm and action is :sleep(length) and lead < length {
    return Harm { alarms: 1 }
  }

  overdue = action.skips(clock) - lead
  if 0 < interval <= overdue { return Harm { lost: overdue / interval } }

  change = Change { action, at: 0 }
  at = change.moved(clock, lead)
  is_near_previous = lead <= interval and 2 * (at - (lead - interval)) <= interval
  is_near_next = interval > 0 and 2 * (change.moved(clock, lead + interval) - at) <= interval
  if is_near_previous or is_near_next { return Harm { bunched: 1 } }
  if overdue >= 0 { return Harm { overtaken: 1 } }
  if at != lead { Harm { moved: 1 } } else { Harm {} }
}

// The harm to a timer if the change is made at this moment.
pub spec fn harm_at(timer: Timer, action: Action, moment: Int) -> Harm {
  lead = timer.lead_at(moment) else return Harm {}
  harm_with_lead(action, timer.clock, timer.interval, lead)
}

// Returns none if the timer has fired for the last time by then.
pub fn outcome(change: Change, timer: Timer) -> Outcome? {
  due = try timer.next_after(change.at)
  outcome_with_lead(change.action, timer, due - change.at)
}

// The lead is the time from the change to the timer's next firing.
fn outcome_with_lead(action: Action, timer: Timer, lead: Nanos) -> Outcome {
  require lead > 0

  claim result.harm() == harm_with_lead(action, timer.clock, timer.interval, lead)

  change = Change { action, at: 0 }
  ahead = Timer { ..timer, due: lead }
  firing = change.next_firing(ahead, 0) else panic("a timer that is due later has a next firing")
  Outcome {
    ends_sleep: change.wakes_at(ahead) is not none,
    delay: firing.at - lead,
    is_overtaken: lead <= action.skips(timer.clock),
    lost: firing.count - 1,
    close_gap: close_gap(change, ahead, firing),
  }
}

fn close_gap(change: Change, timer: Timer, firing: Firing) -> Nanos? {
  if timer.interval == 0 { return none }
  var gap = change.fires_at(timer.clock, firing.last_due + timer.interval) - firing.at

  // Linux doesn't show when a timer last fired, so it's taken to have kept to its interval.
  previous = firing.due - timer.interval
  if previous <= change.at { gap = min(gap, firing.at - previous) }

  if is_twice_as_close(gap, timer.interval) { gap } else { none }
}

// The harm from a change at one exact moment. The tests compare it with the model machine, and so
// check `harm_at`, which the proofs go by.
pub fn harm_to(timer: Timer, change: Change) -> Harm {
  claim if change.action is :step(_) and timer.clock.is_steady { result == Harm {} }
  claim result == harm_at(timer, change.action, change.at)

  found = outcome(change, timer) else return Harm {}
  found.harm()
}

// The worst harm to a timer from `first` to `last`, found by trying every nanosecond.
pub spec fn worst_between(timer: Timer, action: Action, first: Int, last: Int) -> Harm {
  decreases last - first

  claim every moment in first..=last { not harm_at(timer, action, moment).is_worse_than(result) }
  claim first > last or any moment in first..=last { harm_at(timer, action, moment) == result }

  latest = harm_at(timer, action, last)
  if last <= first { return latest }
  earlier = worst_between(timer, action, first, last - 1)
  if latest.is_worse_than(earlier) { latest } else { earlier }
}

// Returns the worst harm to a timer if the change is made at any moment from `first` to `last`.
//
// The harm grows as the lead shrinks, with one exception: the gap from the previous firing is
// smallest just after that firing, when the lead is a whole interval. So two leads decide.
pub fn worst_harm_to(timer: Timer, action: Action, first: Nanos, last: Nanos) -> Harm {
  require first <= last

  claim if action is :step(_) and timer.clock.is_steady { result == Harm {} }

  // No moment is worse, and one is that bad.
  claim every moment in first..=last { not harm_at(timer, action, moment).is_worse_than(result) }
  claim any moment in first..=last { harm_at(timer, action, moment) == result }
  claim result == worst_between(timer, action, first, last)

  due = timer.next_after(first) else return Harm {}
  shortest = max(due - last, 1)
  longest = if due <= last { max(due - first, timer.interval) } else { due - first }
  just_before = outcome_with_lead(action, timer, shortest).harm()
  just_after = outcome_with_lead(action, timer, timer.interval.clamp(shortest, longest)).harm()

  // Both leads occur in the slot, and no other lead there is worse than both.
  spec lead = timer.interval.clamp(shortest, longest)
  prove just_before == harm_at(timer, action, due - shortest)
  prove just_after == harm_at(timer, action, if due - lead >= first { due - lead } else { due })
  prove every moment in first..=last {
    if timer.lead_at(moment) is some(other) { shortest <= other <= longest }
  }

  proof two_leads_decide(action, timer.clock, timer.interval, shortest, longest)
  if just_after.is_worse_than(just_before) { just_after } else { just_before }
}

proof fn two_leads_decide(
  action: Action,
  clock: TimerClock,
  interval: Span,
  shortest: Int,
  longest: Int,
) {
  require 0 < shortest <= longest

  claim every lead in shortest..=longest {
    harm = harm_with_lead(action, clock, interval, lead)
    not harm.is_worse_than(harm_with_lead(action, clock, interval, shortest))
      or not harm.is_worse_than(
        harm_with_lead(action, clock, interval, max(shortest, min(interval, longest)))
      )
  }
}
