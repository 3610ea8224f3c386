// Finds the next moment when a change would disturb the least.
//
// Nobody can hit an exact instant, so the search tries slots. Each is as long as the leeway that
// the engineer needs, and each timer is judged by the worst instant in it.
import ./change { Action }
import ./harm { Harm, worst_between, worst_harm_to }
import ./nanos { Nanos, Span }
import ./timer { Timer }

// Slots touch or overlap, so that a run of them has no gaps.
pub data Search {
  action: Action,
  start: Nanos,  // When the first slot begins.
  stride: Span,  // How much later each other slot begins.
  slots: Int,
  leeway: Span,
  uncertainty: Span,
} where slots >= 1 and 0 < stride <= leeway

pub fn Search.start_of(self, slot: Int) -> Nanos { @start + slot * @stride }
pub fn Search.end_of(self, slot: Int) -> Nanos { @start_of(slot) + @leeway }

pub fn Search.harm_in(self, slot: Int, timers: [Timer]) -> Harm {
  // Every timer counts once, by its worst instant.
  spec from = @start + slot * @stride
  claim result.is_total_of(
    timers.map(timer => worst_between(timer, @action, from, from + @leeway + @uncertainty))
  )

  // A deadline that is really earlier than it was sampled has the effect of a later change.
  first = @start_of(slot)
  last = @end_of(slot) + @uncertainty
  var total = Harm {}
  for timer in timers {
    total = total.plus(worst_harm_to(timer, @action, first, last))
  }

  total
}

// A run of slots that are all equally quiet.
pub data Window { first_slot: Int, last_slot: Int, harm: Harm }

pub fn Search.quietest(self, timers: [Timer]) -> Window {
  claim 0 <= result.first_slot <= result.last_slot < @slots
  claim every slot in result.first_slot..=result.last_slot { @harm_in(slot, timers) == result.harm }

  // No slot is quieter, and every earlier one is worse.
  claim every slot in 0..@slots { not result.harm.is_worse_than(@harm_in(slot, timers)) }
  claim every slot in 0..result.first_slot { @harm_in(slot, timers).is_worse_than(result.harm) }

  // The window goes on for as long as it's that quiet.
  claim result.last_slot == @slots - 1 or @harm_in(result.last_slot + 1, timers) != result.harm

  var best = Window { first_slot: 0, last_slot: 0, harm: @harm_in(0, timers) }
  for slot in 1..@slots {
    harm = @harm_in(slot, timers)
    if best.harm.is_worse_than(harm) {
      best = Window { first_slot: slot, last_slot: slot, harm }
    } else if harm == best.harm and best.last_slot == slot - 1 {
      best.last_slot = slot
    }
  }

  best
}
