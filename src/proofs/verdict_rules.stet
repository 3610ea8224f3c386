// The rules of a verdict, as the claims state them.
part of verdict

// A slot whose start needn't fit in a machine's number.
pub spec data ExactSlot { action: Action, start: Int, leeway: Span, uncertainty: Span }

pub spec fn Slot.exact(self) -> ExactSlot {
  ExactSlot { action: @action, start: @start, leeway: @leeway, uncertainty: @uncertainty }
}

pub spec fn ExactSlot.last(self) -> Int { @start + @leeway + @uncertainty }

pub spec fn ExactSlot.worst_for(self, timer: Timer) -> Harm {
  worst_between(timer, @action, @start, @last())
}

// Being only early or late is allowed in a step, and nothing is in a sleep.
pub spec fn is_allowed(harm: Harm, action: Action) -> Bool {
  harm.alarms == 0
    and harm.lost == 0
    and harm.bunched == 0
    and harm.overtaken == 0
    and (harm.moved == 0 or action is :step(_))
}

pub spec fn ExactSlot.harms(self, timer: Timer) -> Bool {
  any moment in @start..=@last() { not is_allowed(harm_at(timer, @action, moment), @action) }
}

pub spec fn ExactSlot.leaves_unknown(self, timer: Timer) -> Bool {
  timer.is_over_at(@start) or any moment in @start + 1..=@last() { timer.is_due_at(moment) }
}

// The `later` timer is next due more than the uncertainty after the `first`. With the change made
// at the start, it no longer comes more than that after it.
pub spec fn ExactSlot.loses_order(self, first: Timer, later: Timer) -> Bool {
  first_lead = first.lead_at(@start) else return false
  later_lead = later.lead_at(@start) else return false
  change = Change { action: @action, at: 0 }
  later_lead - first_lead > @uncertainty
    and change.moved(later.clock, later_lead) - change.moved(first.clock, first_lead)
      <= @uncertainty
}

spec fn ExactSlot.moves_as(self, timer: Timer, move: Move) -> Bool {
  lead = timer.lead_at(@start) else return false
  move.due == @start + lead
    and move.at == @start + Change { action: @action, at: 0 }.moved(timer.clock, lead)
}

pub spec fn ExactSlot.costs_order(self, timers: [MarkedTimer]) -> Bool {
  any first in timers {
    any later in timers {
      first.is_protected and later.is_protected and @loses_order(first.timer, later.timer)
    }
  }
}

pub spec fn ExactSlot.verdict(self, timers: [MarkedTimer], has_unknowns: Bool) -> Verdict {
  opaque

  if @costs_order(timers) or any marked in timers { marked.is_protected and @harms(marked.timer) } {
    return :unsafe
  }

  is_unknown = has_unknowns
    or any marked in timers { marked.is_protected and @leaves_unknown(marked.timer) }
  if is_unknown { :unknown } else { :safe }
}

// Every timer counts once in a total, by its worst instant.
pub spec fn ExactSlot.is_rated(
  self,
  rating: Rating,
  timers: [MarkedTimer],
  has_unknowns: Bool,
) -> Bool {
  rating.verdict == @verdict(timers, has_unknowns)
    and rating.protected_harm.is_total_of(timers.map(marked => if marked.is_protected {
      @worst_for(marked.timer)
    } else {
      Harm {}
    }))
    and rating.harm.is_total_of(timers.map(marked => @worst_for(marked.timer)))
}
