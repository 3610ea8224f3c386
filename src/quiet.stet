// Finds the next moment when a change would disturb the least.
//
// Nobody can hit an exact instant, so the search tries slots. Each is as long as the leeway that
// the engineer needs, and each timer is judged by the worst instant in it.
import ./change { Action }
import ./nanos { Nanos, Span }
import ./timer { Timer }
import ./verdict { Rating, Slot }

// Slots touch or overlap, so that a run of them has no gaps.
pub data Search {
  action: Action,
  start: Nanos,  // When the first slot begins.
  stride: Span,  // How much later each other slot begins.
  slots: Int,
  leeway: Span,
  uncertainty: Span,
  has_unknowns: Bool = false,  // Something that is protected isn't among the timers.
} where slots >= 1 and 0 < stride <= leeway

pub fn Search.start_of(self, slot: Int) -> Nanos { @start + slot * @stride }
pub fn Search.end_of(self, slot: Int) -> Nanos { @start_of(slot) + @leeway }

pub fn Search.slot(self, slot: Int) -> Slot {
  Slot { action: @action, start: @start_of(slot), leeway: @leeway, uncertainty: @uncertainty }
}

pub fn Search.rate(self, slot: Int, timers: [Timer]) -> Rating {
  @slot(slot).rate(timers, @has_unknowns)
}

// A run of slots that are all equally quiet.
pub data Window { first_slot: Int, last_slot: Int, rating: Rating }

pub fn Search.quietest(self, timers: [Timer]) -> Window {
  claim 0 <= result.first_slot <= result.last_slot < @slots
  claim every slot in result.first_slot..=result.last_slot { @rate(slot, timers) == result.rating }

  // No slot is quieter, and every earlier one is worse.
  claim every slot in 0..@slots { not result.rating.is_worse_than(@rate(slot, timers)) }
  claim every slot in 0..result.first_slot { @rate(slot, timers).is_worse_than(result.rating) }

  // The window goes on for as long as it's that quiet.
  claim result.last_slot == @slots - 1 or @rate(result.last_slot + 1, timers) != result.rating

  var best = Window { first_slot: 0, last_slot: 0, rating: @rate(0, timers) }
  for slot in 1..@slots {
    rating = @rate(slot, timers)
    if best.rating.is_worse_than(rating) {
      best = Window { first_slot: slot, last_slot: slot, rating }
    } else if rating == best.rating and best.last_slot == slot - 1 {
      best.last_slot = slot
    }
  }

  best
}
