// A proposed change of the clock, and when it makes each timer fire.
import ./nanos { Nanos, Span }
import ./timer { Timer, TimerClock }

pub type Action =
  | step(Nanos)  // The wall clock is set forward, or back if this is negative.
  | sleep(Span)  // The machine is suspended for this long.

// A firing that is due exactly `at` the change comes before it.
pub data Change { action: Action, at: Nanos }

// One time that a program is woken. Linux merges the firings that a program couldn't be woken for.
pub data Firing {
  due: Nanos,       // When the first of them would have come without the change.
  last_due: Nanos,  // When the last of them would have.
  at: Nanos,        // When they come.
  count: Span = 1,  // How many there are.
}

pub spec fn Firing.includes(self, deadline: Nanos) -> Bool { @due <= deadline <= @last_due }
pub spec fn Firing.is_unmoved(self) -> Bool { @at == @due and @count == 1 }

// How much of a clock's time goes by with no chance for its timers to fire.
pub fn Action.skips(self, clock: TimerClock) -> Span {
  match self {
    :step(amount) => if clock.is_steady { 0 } else { max(amount, 0) }
    :sleep(length) => if clock.counts_sleep { length } else { 0 }
  }
}

// The moment at which programs run again.
pub fn Change.end(self) -> Nanos {
  match @action {
    :step(_) => @at
    :sleep(length) => @at + length
  }
}

// Returns what the wall clock reads at a moment after the change.
pub fn Change.wall_clock_at(self, moment: Nanos) -> Nanos {
  match @action {
    :step(amount) => moment + amount
    :sleep(_) => moment
  }
}

// Where the change moves a deadline that is still to come. This is the table in README.md.
pub spec fn Change.moved(self, clock: TimerClock, due: Int) -> Int {
  match (@action, clock) {
    (:step(amount), :wall | :wall_alarm) => max(due - amount, @at)
    (:step(_), :monotonic | :boot | :boot_alarm) => due
    (:sleep(length), :monotonic) => due + length
    (:sleep(length), :wall | :wall_alarm | :boot | :boot_alarm) => max(due, @at + length)
  }
}

// Some deadline of the timer's no longer comes at its time.
pub spec fn Change.moves(self, timer: Timer) -> Bool {
  any due: Nanos {
    timer.is_due_at(due) and due > @at and @moved(timer.clock, due) != due
  }
}

// Returns when a firing that was `due` comes.
pub fn Change.fires_at(self, clock: TimerClock, due: Nanos) -> Nanos {
  claim if due > @at { result == @moved(clock, due) }

  // A timer on a steady clock never moves when only the wall clock is stepped.
  claim if @action is :step(_) and clock is :monotonic | :boot | :boot_alarm { result == due }

  // The past stays as it was, and nothing else fires until programs run again.
  claim if due <= @at { result == due } else { result >= @end() }

  // Only a step forward makes anything early.
  claim if result < due { @action is :step(amount) and amount >= due - result }

  if due <= @at { return due }
  match @action {
    :step(amount) => if clock.is_steady { due } else { max(due - amount, @at) }
    :sleep(length) => if clock.counts_sleep { max(due, @at + length) } else { due + length }
  }
}

// The firing stands for `count` of the timer's deadlines in a row, which were still to come at the
// change, and which all come at its moment.
pub spec fn Change.delivers(self, timer: Timer, firing: Firing) -> Bool {
  @at < firing.due <= firing.last_due
    and timer.is_due_at(firing.due)
    and timer.is_due_at(firing.last_due)
    and firing.last_due == firing.due + (firing.count - 1) * timer.interval
    and (timer.interval > 0 or firing.count == 1)
    and firing.at == @moved(timer.clock, firing.due)
    and firing.at == @moved(timer.clock, firing.last_due)
}

// Returns the timer's first firing that was due after `moment`, which isn't before the change.
pub fn Change.next_firing(self, timer: Timer, moment: Nanos) -> Firing? {
  require moment >= @at

  claim (result is none) == (timer.next_after(moment) is none)
  claim if result is some(firing) { firing.due == timer.next_after(moment) and firing.count >= 1 }
  claim if result is some(firing) { firing.at == @fires_at(timer.clock, firing.due) }
  claim if result is some(firing) { @delivers(timer, firing) }

  // Every deadline that the change skips over is merged into this firing.
  claim if result is some(firing) and timer.interval > 0 {
    firing.last_due + timer.interval > @at + @action.skips(timer.clock)
  }

  due = try timer.next_after(moment)
  overdue = @at + @action.skips(timer.clock) - due
  count = if timer.interval > 0 and overdue > 0 { 1 + overdue / timer.interval } else { 1 }
  last_due = due + (count - 1) * timer.interval
  Firing { due, last_due, at: @fires_at(timer.clock, due), count }
}

// This is a deadline of the timer's after the change, and it now comes by the `horizon`.
pub spec fn Change.comes_by(self, timer: Timer, due: Nanos, horizon: Int) -> Bool {
  timer.is_due_at(due) and due > @at and @moved(timer.clock, due) <= horizon
}

// Returns the first moment from `horizon` on by which all that was due by the horizon has come.
pub fn Change.caught_up_at(self, timers: [Timer], horizon: Nanos) -> Nanos {
  claim @is_caught_up_at(result, timers, horizon)

  var end = horizon
  for timer in timers {
    if timer.last_by(horizon) is some(due) { end = max(end, @fires_at(timer.clock, due)) }
  }

  end
}

pub spec fn Change.is_caught_up_at(self, end: Nanos, timers: [Timer], horizon: Int) -> Bool {
  is_needed = end == horizon or any timer in timers {
    any due in @at + 1..=horizon { timer.is_due_at(due) and @moved(timer.clock, due) == end }
  }

  end >= horizon and is_needed and every timer in timers {
    every due in @at + 1..=horizon {
      if timer.is_due_at(due) { @moved(timer.clock, due) <= end }
    }
  }
}

// Returns the timer's first `limit` firings after the change, of those that come by the `horizon`.
pub fn Change.firings(self, timer: Timer, limit: Int, horizon: Nanos) -> List<Firing> {
  claim result.size <= max(limit, 0)
  claim every firing in result { @delivers(timer, firing) and firing.at <= horizon }

  // No deadline is delivered twice, and those that come together are merged.
  claim every i in 1..result.size {
    result[i - 1].last_due < result[i].due and result[i - 1].at < result[i].at
  }

  // No deadline goes missing, unless the limit was reached before it.
  claim every due: Nanos {
    if @comes_by(timer, due, horizon) {
      (any firing in result { firing.includes(due) })
        or (result.size >= limit and every firing in result { firing.last_due < due })
    }
  }

  var firings = List<Firing>(), covered = @at
  while firings.size < limit {
    invariant covered == if firings.last() is some(last) { last.last_due } else { @at }
    invariant firings.size == 0
      or timer.interval == 0
      or covered + timer.interval > @at + @action.skips(timer.clock)

    firing = @next_firing(timer, covered) else break
    if firing.at > horizon { break }
    covered = firing.last_due
    firings.push(firing)
  }

  firings
}

// Returns the moment at which this timer would end a sleep early, if it would.
pub fn Change.wakes_at(self, timer: Timer) -> Nanos? {
  if not timer.clock.wakes_machine { return none }
  due = try timer.next_after(@at)
  if due < @end() { due } else { none }
}

// The timer is an alarm, and this is one of its deadlines that is still to come at the change.
pub spec fn Change.is_alarm_at(self, timer: Timer, due: Int) -> Bool {
  timer.clock is :wall_alarm | :boot_alarm and timer.is_due_at(due) and due > @at
}

// A step goes as proposed. A sleep does too, unless an alarm comes due in it, and then the first
// one ends it.
pub spec fn Change.goes_as(self, actual: Change, timers: [Timer]) -> Bool {
  :sleep(planned) = @action else return actual == self
  :sleep(slept) = actual.action else return false
  actual.at == @at
    and slept <= planned
    and (slept == planned or any timer in timers { @is_alarm_at(timer, @at + slept) })
    and every timer in timers {
      every moment in @at..@at + slept { not @is_alarm_at(timer, moment) }
    }
}

// Returns the change as it would really go: the first alarm ends a sleep.
pub fn Change.cut_short_by(self, timers: [Timer]) -> Change {
  claim @goes_as(result, timers)

  woken = timers.filter_map(timer => @wakes_at(timer)).min() else return self
  Change { action: :sleep(woken - @at), at: @at }
}
