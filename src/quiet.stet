// Finds the next moment when a change would disturb the least.
//
// Nobody can hit an exact instant, so the search tries slots. Each is as long as the leeway that
// the engineer needs, and each timer is judged by the worst instant in it.
import ./change { Action }
import ./nanos { Nanos, Span }
import ./verdict { ExactSlot, MarkedTimer, Rating, Slot }

// Slots touch or overlap, so that a run of them has no gaps.
pub data Search {
  action: Action,
  start: Nanos,  // When the first slot begins.
  stride: Span,  // How much later each other slot begins.
  slots: Int,
  leeway: Span,
  uncertainty: Span,
  has_unknowns: Bool = false,  // Something that is protected isn't among the timers.
} where slots >= 1 and 0 < stride <= leeway

pub fn Search.start_of(self, slot: Int) -> Nanos { @start + slot * @stride }
pub fn Search.end_of(self, slot: Int) -> Nanos { @start_of(slot) + @leeway }

pub spec fn Search.is_rated(self, slot: Int, rating: Rating, timers: [MarkedTimer]) -> Bool {
  start = @start + slot * @stride
  ExactSlot { action: @action, start, leeway: @leeway, uncertainty: @uncertainty }.is_rated(
    rating, timers, @has_unknowns,
  )
}

pub fn Search.rate(self, slot: Int, timers: [MarkedTimer]) -> Rating {
  claim every rating: Rating { @is_rated(slot, rating, timers) == (rating == result) }

  Slot { action: @action, start: @start_of(slot), leeway: @leeway, uncertainty: @uncertainty }.rate(
    timers, @has_unknowns,
  )
}

// A run of slots that are all equally quiet.
pub data Window { first_slot: Int, last_slot: Int, rating: Rating }

// The window is the first of the quietest, among this many slots.
spec fn Search.is_quietest(self, window: Window, slots: Int, timers: [MarkedTimer]) -> Bool {
  every slot in 0..slots {
    every other: Rating {
      if @is_rated(slot, other, timers) {
        not window.rating.is_worse_than(other)
          and (slot >= window.first_slot or other.is_worse_than(window.rating))
      }
    }
  }
}

pub fn Search.quietest(self, timers: [MarkedTimer]) -> Window {
  claim 0 <= result.first_slot <= result.last_slot < @slots
  claim every slot in result.first_slot..=result.last_slot {
    @is_rated(slot, result.rating, timers)
  }

  // No slot is quieter, and every earlier one is worse.
  claim @is_quietest(result, @slots, timers)

  // The window goes on for as long as it's that quiet.
  claim result.last_slot == @slots - 1 or not @is_rated(result.last_slot + 1, result.rating, timers)

  var best = Window { first_slot: 0, last_slot: 0, rating: @rate(0, timers) }
  for slot in 1..@slots {
    invariant 0 <= best.first_slot <= best.last_slot < slot and @is_quietest(best, slot, timers)

    rating = @rate(slot, timers)
    if best.rating.is_worse_than(rating) {
      best = Window { first_slot: slot, last_slot: slot, rating }
    } else if rating == best.rating and best.last_slot == slot - 1 {
      best.last_slot = slot
    }
  }

  best
}
