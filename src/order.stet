// Puts firings in order, as far as the sampling allows. A timer's real deadline is never later than
// the one that was sampled, and is at most the uncertainty earlier.
import ./change { Change, Firing }
import ./nanos { Nanos, Span }
import ./timer { TimerClock }

// `timer` is a position in the list of timers.
pub data Event { timer: Size, firing: Firing }

// Events that share a place are unordered. Places count from 1.
pub data Placed { place: Int, event: Event }

// One firing is only placed before another if it's earlier by more than the uncertainty.
pub spec fn is_separated(rows: [Placed], uncertainty: Span) -> Bool {
  every a in rows {
    every b in rows {
      if a.place < b.place { b.event.firing.at - a.event.firing.at > uncertainty }
    }
  }
}

// The rows go forward in time, and neighbors that can be told apart are.
pub spec fn is_in_order(rows: [Placed], uncertainty: Span) -> Bool {
  every i in 1..rows.size {
    gap = rows[i].event.firing.at - rows[i - 1].event.firing.at
    gap >= 0 and rows[i].place == rows[i - 1].place + if gap > uncertainty { 1 } else { 0 }
  }
}

// Sorts the events. A chain of close firings shares one place, even if its ends are far apart.
pub fn arrange(events: [Event], uncertainty: Span) -> List<Placed> {
  claim is_permutation(result.map(row => row.event), events)
  claim is_separated(result, uncertainty)
  claim is_in_order(result, uncertainty)

  sorted = events.sorted_by(event => event.firing.at)
  var rows = List<Placed>()
  for at, event in sorted {
    invariant rows.size == at and rows.map(row => row.event) == sorted[..at]

    place = match rows.last() {
      none => 1
      some(last) if event.firing.at - last.event.firing.at > uncertainty => last.place + 1
      some(last) => last.place
    }

    rows.push(Placed { place, event })
  }

  rows
}

// Two firings that are told apart after a change really come in that order, wherever their real
// deadlines are within the uncertainty, as long as neither was over before the change.
//
// `forecast.listed_order_is_real` is only about the order with the change. This is about any change
// that goes as it's given, so with a step of 0 it covers the order without the change too.
pub proof fn distant_firings_keep_their_order(
  change: Change,
  uncertainty: Span,
  clocks: (TimerClock, TimerClock),
  sampled: (Nanos, Nanos),
  real: (Nanos, Nanos),
) {
  require sampled.0 - uncertainty <= real.0 <= sampled.0
  require sampled.1 - uncertainty <= real.1 <= sampled.1
  require real.0 > change.at and real.1 > change.at

  claim if change.fires_at(clocks.1, sampled.1) - change.fires_at(clocks.0, sampled.0)
      > uncertainty {
    change.fires_at(clocks.0, real.0) < change.fires_at(clocks.1, real.1)
  }
}

pub fn is_twice_as_close(gap: Nanos, old_gap: Nanos) -> Bool { 2 * gap <= old_gap }

// A swap is an order too, so it's only noted of firings that can be told apart before and after.
// Their places show that for after the change, and `old_uncertainty` is that of the order before.
pub spec fn Placed.was_ahead_of(self, other: Placed, old_uncertainty: Span) -> Bool {
  other.place < @place and other.event.firing.last_due - @event.firing.due > old_uncertainty
}

// Returns, for each row, the event that had been due last of all those that have passed it.
pub fn passed_by(rows: [Placed], old_uncertainty: Span) -> List<Event?> {
  require every i in 1..rows.size { rows[i - 1].place <= rows[i].place }

  claim result.size == rows.size
  claim every index, row in rows { is_last_to_pass(result[index], row, rows, old_uncertainty) }

  // These are the events that had been due last, of the rows above and of the lower places.
  var last_above: Event? = none, last_ahead: Event? = none
  var passers = List<Event?>()
  for index, row in rows {
    invariant is_last_due(last_above, rows[..index], none)
    invariant index == 0 or is_last_due(last_ahead, rows[..index], rows[index - 1].place)
    invariant passers.size == index
    invariant every i in 0..index { is_last_to_pass(passers[i], rows[i], rows, old_uncertainty) }

    if rows.get(index - 1)?.place != row.place { last_ahead = last_above }
    firing = row.event.firing
    has_swapped = last_ahead is some(event) and event.firing.last_due - firing.due > old_uncertainty
    passers.push(if has_swapped { last_ahead } else { none })
    if last_above is some(event) and event.firing.last_due >= firing.last_due { continue }
    last_above = row.event
  }

  passers
}

// `found` had been due last of the rows that aren't in the `skipped` place, if there are any.
spec fn is_last_due(found: Event?, rows: [Placed], skipped: Int?) -> Bool {
  (found is none or any row in rows { row.event == found and row.place != skipped })
    and every row in rows {
      if row.place != skipped {
        found is some(event) and event.firing.last_due >= row.event.firing.last_due
      }
    }
}

spec fn is_last_to_pass(found: Event?, row: Placed, rows: [Placed], old_uncertainty: Span) -> Bool {
  (found is none or any other in rows {
    other.event == found and row.was_ahead_of(other, old_uncertainty)
  })
    and every other in rows {
      if row.was_ahead_of(other, old_uncertainty) {
        found is some(event) and event.firing.last_due >= other.event.firing.last_due
      }
    }
}

// When a timer's next firing was due, and when a change makes it come.
pub data Move { timer: Size, due: Nanos, at: Nanos }

// It was due more than the uncertainty after the other, and no longer comes more than that after
// it.
pub spec fn Move.is_no_longer_behind(self, other: Move, uncertainty: Span) -> Bool {
  @due - other.due > uncertainty and @at - other.at <= uncertainty
}

// Returns the timers that lose their order with any other.
pub fn out_of_order(moves: [Move], uncertainty: Span) -> Set<Size> {
  // With time reversed, the earlier of a pair is the later.
  reversed = moves.map(move => Move { ..move, due: -move.due, at: -move.at })
  Set.of(no_longer_behind(moves, uncertainty) + no_longer_behind(reversed, uncertainty))
}

// Returns the timer that was due later, of each pair that loses its order.
pub fn no_longer_behind(moves: [Move], uncertainty: Span) -> List<Size> {
  claim result.is_empty() == every move in moves {
    every other in moves { not move.is_no_longer_behind(other, uncertainty) }
  }

  sorted = moves.sorted_by(move => move.due)

  // This many were due clearly before the move, and the last of them now comes at `last_at`.
  var ahead = 0, last_at: Nanos? = none
  var timers = List<Size>()
  for index, move in sorted {
    invariant 0 <= ahead <= index and is_last_to_come(last_at, sorted[..ahead])
    invariant every i in 0..ahead { sorted[index - 1].due - sorted[i].due > uncertainty }
    invariant timers.is_empty() == every i in 0..index {
      every other in sorted { not sorted[i].is_no_longer_behind(other, uncertainty) }
    }

    while move.due - sorted[ahead].due > uncertainty {
      last_at = max(last_at else sorted[ahead].at, sorted[ahead].at)
      ahead += 1
    }

    if last_at is some(at) and move.at - at <= uncertainty { timers.push(move.timer) }
  }

  timers
}

spec fn is_last_to_come(found: Nanos?, moves: [Move]) -> Bool {
  at = found else return moves.size == 0
  (any move in moves { move.at == at }) and every move in moves { move.at <= at }
}

// What a change did to the gap between a firing and the one that is now just ahead of it.
pub data Neighbors { gap: Nanos, old_gap: Nanos, is_twice_as_close: Bool }

// The uncertainty is that of the order without the change.
pub fn compare(first: Firing, second: Firing, old_uncertainty: Span) -> Neighbors {
  gap = second.at - first.at
  old_gap = (second.due - first.last_due).abs()

  // Firings that were unordered had no gap to lose.
  were_ordered = old_gap > old_uncertainty
  Neighbors { gap, old_gap, is_twice_as_close: were_ordered and is_twice_as_close(gap, old_gap) }
}

// The gap from some event of the group to a later firing is half what it was, or less.
spec fn has_halved_gap(group: [Event], later: Firing) -> Bool {
  any event in group {
    old_gap = later.due - event.firing.last_due
    2 * (later.at - event.firing.at) <= max(old_gap, -old_gap)
  }
}

// Picks three events to stand for a group, since comparing two large ones pair by pair is slow.
pub fn extremes(group: [Event]) -> List<Event> {
  claim every event in result { group.has(event) }

  // The one that had been due last is among them, since a note names that one if it can.
  claim every event in group {
    any picked in result { picked.firing.last_due >= event.firing.last_due }
  }

  // A later firing that has halved a gap to the group has halved one to these too.
  claim every later: Firing {
    if has_halved_gap(group, later) { has_halved_gap(result, later) }
  }

  if group.is_empty() { return [] }
  [
    greatest(group, firing => firing.last_due),
    greatest(group, firing => 2 * firing.at + firing.last_due),
    greatest(group, firing => 2 * firing.at - firing.last_due),
  ]
}

fn greatest(group: [Event], key: fn(Firing) -> Nanos) -> Event {
  group.max_by(event => key(event.firing)) else panic("the group isn't empty")
}
