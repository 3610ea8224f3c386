// A pending timer and its schedule. Every moment is a reading of the wall clock as it runs now,
// without the proposed change, so the difference of two moments is time that really passes.
import ./nanos { Nanos, Span }

// The clock that a timer really counts on. A steady clock is one that can't be stepped.
pub table TimerClock | is_steady: Bool | counts_sleep: Bool | wakes_machine: Bool | label: Str {
  wall               | false           | true               | false               | "wall"
  wall_alarm         | false           | true               | true                | "wall alarm"
  monotonic          | true            | false              | false               | "monotonic"
  boot               | true            | true               | false               | "boot"
  boot_alarm         | true            | true               | true                | "boot alarm"
}

pub data Timer {
  clock: TimerClock,
  due: Nanos,             // The first firing.
  interval: Span = 0,     // Zero for a timer that fires once.
  is_told: Bool = false,  // Its program asked to hear when the wall clock jumps.
}

pub spec fn Timer.is_due_at(self, moment: Int) -> Bool {
  moment == @due or (@interval > 0 and moment > @due and (moment - @due) % @interval == 0)
}

// The `real` timer may have been sampled as this one, which is late by at most the uncertainty.
pub spec fn Timer.is_sample_of(self, real: Timer, uncertainty: Span) -> Bool {
  @clock == real.clock and @interval == real.interval and 0 <= @due - real.due <= uncertainty
}

// How long after `moment` the timer next fires, if it does.
pub spec fn Timer.lead_at(self, moment: Int) -> Int? {
  claim if result is some(lead) { lead > 0 }

  if @due > moment { return @due - moment }
  if @interval == 0 { none } else { @interval - (moment - @due) % @interval }
}

// None of the timer's deadlines is after this moment, so nothing is known of its program from then.
pub spec fn Timer.is_over_at(self, moment: Int) -> Bool { @lead_at(moment) is none }

pub fn Timer.is_spent_at(self, moment: Nanos) -> Bool {
  claim result == @is_over_at(moment)

  @interval == 0 and @due <= moment
}

// Returns the first firing that is later than `moment`, if there is one.
pub fn Timer.next_after(self, moment: Nanos) -> Nanos? {
  claim (result is none) == (@interval == 0 and @due <= moment)
  claim if result is some(next) { next > moment and @is_due_at(next) }
  claim if result is some(next) { next == @due or next - @interval <= moment }
  claim if result is some(next) { @lead_at(moment) == next - moment }

  // No firing is skipped.
  claim every due: Nanos {
    if @is_due_at(due) and due > moment { result is some(next) and next <= due }
  }

  claim if @interval > 0 and @is_due_at(moment) {
    result is some(next) and next == moment + @interval
  }

  if @due > moment { return @due }
  if @interval == 0 { return none }
  @due + ((moment - @due) / @interval + 1) * @interval
}

// Returns the last firing that isn't later than `moment`, if there is one.
pub fn Timer.last_by(self, moment: Nanos) -> Nanos? {
  claim if result is some(last) { last <= moment and @is_due_at(last) }
  claim every due: Nanos {
    if @is_due_at(due) and due <= moment { result is some(last) and due <= last }
  }

  if @due > moment { return none }
  if @interval == 0 { @due } else { @due + (moment - @due) / @interval * @interval }
}

test "a timer that fires once has nothing after that" {
  once = Timer { clock: :wall, due: 10 }
  expect once.next_after(9) == 10
  expect once.next_after(10) is none
}

test "a repeating timer keeps to its schedule" {
  repeating = Timer { clock: :wall, due: 10, interval: 4 }
  expect repeating.next_after(-100) == 10
  expect repeating.next_after(10) == 14
  expect repeating.next_after(17) == 18
}
