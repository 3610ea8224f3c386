// Says whether a change is safe for the protected timers, and how it ranks against another moment.
part proofs/verdict_rules

import ./change { Action, Change }
import ./harm { Harm, harm_at, worst_between, worst_harm_to }
import ./nanos { Nanos, Span }
import ./order { Move }
import ./timer { Timer }

// A pending timer, and whether its process protects it.
pub data MarkedTimer { timer: Timer, is_protected: Bool }

// From the best to the worst.
pub table Verdict | exit_code: u8 {
  safe            | 0
  unknown         | 5
  unsafe          | 4
}

pub data Rating { verdict: Verdict, protected_harm: Harm, harm: Harm }

// The first part that differs decides.
pub fn Rating.is_worse_than(self, other: Rating) -> Bool {
  if @verdict != other.verdict { return Int(@verdict) > Int(other.verdict) }
  if @protected_harm != other.protected_harm {
    return @protected_harm.is_worse_than(other.protected_harm)
  }

  @harm.is_worse_than(other.harm)
}

// A change that is made at some instant of the leeway after `start`.
pub data Slot { action: Action, start: Nanos, leeway: Span, uncertainty: Span }

// A deadline that is really earlier than it was sampled has the effect of a later change.
fn Slot.last(self) -> Nanos { @start + @leeway + @uncertainty }

fn Slot.harm_to(self, timer: Timer) -> Harm {
  claim result == @exact().worst_for(timer)
  claim @allows(result) == not @exact().harms(timer)

  worst_harm_to(timer, @action, @start, @last())
}

// After a step, a timer that is only early or late still fires at the reading that it was set for.
fn Slot.allows(self, harm: Harm) -> Bool {
  harm == Harm {} or (@action is :step(_) and harm == Harm { moved: 1 })
}

// True if the timer is spent, or may fire during the leeway.
fn Slot.is_unsure_of(self, timer: Timer) -> Bool {
  claim result == @exact().leaves_unknown(timer)

  due = timer.next_after(@start) else return true
  due <= @last()
}

// What a change at the start does to the next firing of each protected timer.
fn Slot.moves(self, timers: [MarkedTimer]) -> List<Move> {
  claim every move in result {
    move.timer < timers.size
      and timers[move.timer].is_protected
      and @exact().moves_as(timers[move.timer].timer, move)
  }

  claim every index, marked in timers {
    if marked.is_protected and not marked.timer.is_over_at(@start) {
      any move in result { move.timer == index }
    }
  }

  change = Change { action: @action, at: @start }
  var moves = List<Move>()
  for index, marked in timers {
    if marked.is_protected and marked.timer.next_after(@start) is some(due) {
      moves.push(Move { timer: index, due, at: change.fires_at(marked.timer.clock, due) })
    }
  }

  moves
}

fn Slot.upsets_order(self, timers: [MarkedTimer]) -> Bool {
  claim result == @exact().costs_order(timers)

  not order.no_longer_behind(@moves(timers), @uncertainty).is_empty()
}

// `has_unknowns` is true if something that is protected isn't among the timers.
pub fn Slot.rate(self, timers: [MarkedTimer], has_unknowns: Bool) -> Rating {
  claim @exact().is_rated(result, timers, has_unknowns)

  var harm = Harm {}, protected_harm = Harm {}
  var protects_any = false, is_harmed = false, is_unsure = has_unknowns
  for index, marked in timers {
    invariant is_unsure
      == (has_unknowns or any done in timers[..index] {
        done.is_protected and @exact().leaves_unknown(done.timer)
      })

    invariant is_harmed
      == any done in timers[..index] { done.is_protected and @exact().harms(done.timer) }
    invariant protects_any == any done in timers[..index] { done.is_protected }

    worst = @harm_to(marked.timer)
    harm = harm.plus(worst)
    if marked.is_protected {
      protects_any = true
      protected_harm = protected_harm.plus(worst)
      is_harmed = is_harmed or not @allows(worst)
      is_unsure = is_unsure or @is_unsure_of(marked.timer)
    }
  }

  is_unsafe = is_harmed or (protects_any and @upsets_order(timers))
  verdict: Verdict = if is_unsafe { :unsafe } else if is_unsure { :unknown } else { :safe }
  Rating { verdict, protected_harm, harm }
}

// Returns the positions of the timers that caused the slot's verdict, in order.
pub fn Slot.causes(self, verdict: Verdict, timers: [MarkedTimer]) -> List<Size> {
  out_of_order = order.out_of_order(@moves(timers), @uncertainty)
  var causes = List<Size>()
  for index, marked in timers {
    is_cause = marked.is_protected and match verdict {
      :unsafe => not @allows(@harm_to(marked.timer)) or out_of_order.has(index)
      :unknown => @is_unsure_of(marked.timer)
      :safe => false
    }

    if is_cause { causes.push(index) }
  }

  causes
}
