// Puts firings in order, as far as the sampling allows. A timer's real deadline is never later than
// the one that was sampled, and is at most the uncertainty earlier.
import ./change { Change, Firing }
import ./nanos { Nanos, Span }
import ./timer { TimerClock }

// `timer` is a position in the list of timers.
pub data Event { timer: Size, firing: Firing }

// Events that share a place are unordered. Places count from 1.
pub data Placed { place: Int, event: Event }

// One firing is only placed before another if it's earlier by more than the uncertainty.
pub spec fn is_separated(rows: [Placed], uncertainty: Span) -> Bool {
  every a in rows {
    every b in rows {
      if a.place < b.place { b.event.firing.at - a.event.firing.at > uncertainty }
    }
  }
}

// The rows go forward in time, and neighbors that can be told apart are.
pub spec fn is_in_order(rows: [Placed], uncertainty: Span) -> Bool {
  every i in 1..rows.size {
    gap = rows[i].event.firing.at - rows[i - 1].event.firing.at
    gap >= 0 and rows[i].place == rows[i - 1].place + if gap > uncertainty { 1 } else { 0 }
  }
}

// Sorts the events. A chain of close firings shares one place, even if its ends are far apart.
pub fn arrange(events: [Event], uncertainty: Span) -> List<Placed> {
  claim is_permutation(result.map(row => row.event), events)
  claim is_separated(result, uncertainty)
  claim is_in_order(result, uncertainty)

  sorted = events.sorted_by(event => event.firing.at)
  var rows = List<Placed>()
  for at, event in sorted {
    invariant rows.size == at and rows.map(row => row.event) == sorted[..at]

    place = match rows.last() {
      none => 1
      some(last) if event.firing.at - last.event.firing.at > uncertainty => last.place + 1
      some(last) => last.place
    }

    rows.push(Placed { place, event })
  }

  rows
}

// Two firings that are told apart after a change really come in that order, wherever their real
// deadlines are within the uncertainty, as long as neither was over before the change.
pub proof fn shown_order_is_real(
  change: Change,
  uncertainty: Span,
  clocks: (TimerClock, TimerClock),
  sampled: (Nanos, Nanos),
  real: (Nanos, Nanos),
) {
  require sampled.0 - uncertainty <= real.0 <= sampled.0
  require sampled.1 - uncertainty <= real.1 <= sampled.1
  require real.0 > change.at and real.1 > change.at

  claim if change.fires_at(clocks.1, sampled.1) - change.fires_at(clocks.0, sampled.0)
      > uncertainty {
    change.fires_at(clocks.0, real.0) < change.fires_at(clocks.1, real.1)
  }
}

pub fn is_twice_as_close(gap: Nanos, old_gap: Nanos) -> Bool { 2 * gap <= old_gap }

// What a change did to a firing and the one that is now just ahead of it.
pub data Neighbors { gap: Nanos, old_gap: Nanos, has_swapped: Bool, is_twice_as_close: Bool }

// The uncertainties are those of the orders without the change and with it.
pub fn compare(
  first: Firing,
  second: Firing,
  old_uncertainty: Span,
  uncertainty: Span,
) -> Neighbors {
  // A swap is an order too, so it's only noted of firings that can be told apart before and after.
  claim result.has_swapped
    == (first.last_due - second.due > old_uncertainty and second.at - first.at > uncertainty)

  gap = second.at - first.at
  old_gap = (second.due - first.last_due).abs()

  // Firings that were unordered had no order or gap to lose.
  were_ordered = old_gap > old_uncertainty
  Neighbors {
    gap,
    old_gap,
    has_swapped: were_ordered and gap > uncertainty and second.due < first.last_due,
    is_twice_as_close: were_ordered and is_twice_as_close(gap, old_gap),
  }
}

// The gap from some event of the group to a later firing is half what it was, or less.
spec fn has_halved_gap(group: [Event], later: Firing) -> Bool {
  any event in group {
    old_gap = later.due - event.firing.last_due
    2 * (later.at - event.firing.at) <= max(old_gap, -old_gap)
  }
}

// Picks three events to stand for a group, since comparing two large ones pair by pair is slow.
pub fn extremes(group: [Event]) -> List<Event> {
  claim every event in result { group.has(event) }

  // A later firing that has swapped with the group, or halved a gap to it, has with these too.
  claim every event in group {
    any picked in result { picked.firing.last_due >= event.firing.last_due }
  }

  claim every later: Firing {
    if has_halved_gap(group, later) { has_halved_gap(result, later) }
  }

  if group.is_empty() { return [] }
  [
    greatest(group, firing => firing.last_due),
    greatest(group, firing => 2 * firing.at + firing.last_due),
    greatest(group, firing => 2 * firing.at - firing.last_due),
  ]
}

fn greatest(group: [Event], key: fn(Firing) -> Nanos) -> Event {
  group.max_by(event => key(event.firing)) else panic("the group isn't empty")
}
