// Applies a proposed change to a sample, on paper.
part proofs/real_harm, proofs/real_order, proofs/real_safety

import ./change { Change }
import ./harm { Harm, harm_at, worst_between }
import ./nanos { Nanos, Span, second }
import ./order { Event, Placed }
import ./quiet { Search }
import ./sample { Sample }
import ./timer { Timer }
import ./unknowns
import ./verdict { ExactSlot, MarkedTimer, Rating, Slot, Verdict, is_allowed }

pub type Forecast {
  pub readonly proposed: Change,
  pub readonly actual: Change,  // The same, unless an alarm ends the sleep early.
  pub readonly marked: List<MarkedTimer>,
  pub readonly labels: List<Text>,  // One for each timer.
  pub readonly uncertainty: Span,
  // All that is protected, and isn't among the timers.
  pub readonly protected_unknowns: List<Text>,
}
  claim @labels.size == @marked.size
  claim @proposed.goes_as(@actual, @timers())

// The timers without their marks, for all that doesn't depend on what is protected.
pub fn Forecast.timers(self) -> List<Timer> {
  claim result.size == @marked.size and every i, marked in @marked { result[i] == marked.timer }

  @marked.map(marked => marked.timer)
}

pub fn Forecast.new(sample: Sample, proposed: Change) -> Forecast {
  claim result.proposed == proposed and result.uncertainty == sample.uncertainty()

  claim result.is_made_from(sample)
  claim every process in sample.processes {
    if process.has_protected_unknowns() { result.protected_unknowns.size > 0 }
  }

  var marked = List<MarkedTimer>(), labels = List<Text>()
  for process in sample.processes {
    for pending in process.pending {
      marked.push(MarkedTimer { timer: pending.timer, is_protected: process.protects(pending.fd) })
      labels.push(process.fd_label(pending.fd))
    }
  }

  actual = proposed.cut_short_by(marked.map(each => each.timer))
  protected_unknowns =
    sample.processes.flat_map(process => unknowns.protected_labels(process, proposed.at))
  Forecast {
    proposed,
    actual,
    marked,
    labels,
    uncertainty: sample.uncertainty(),
    protected_unknowns,
  }
}

// Every pending timer is forecast, under its own name, and no other is.
pub spec fn Forecast.is_made_from(self, sample: Sample) -> Bool {
  @marked.size == sample.processes.sum(process => process.pending.size)
    and every process in sample.processes {
      every pending in process.pending {
        is_protected = process.is_protected or process.protected_fds.has(pending.fd)
        any i, marked in @marked {
          marked.timer == pending.timer
            and marked.is_protected == is_protected
            and @labels[i].bytes == process.shown_fd(pending.fd)
        }
      }
    }
}

pub spec fn Forecast.is_sample_of(self, real: [Timer]) -> Bool {
  real.size == @marked.size
    and every i, timer in @timers() { timer.is_sample_of(real[i], @uncertainty) }
}

// The change moves the timer, or would if no alarm ended the sleep.
pub spec fn Forecast.may_move(self, timer: Timer) -> Bool {
  @actual.moves(timer) or (timer.clock is not :wall_alarm | :boot_alarm and @proposed.moves(timer))
}

pub fn Forecast.is_woken_by(self, timer: Timer) -> Bool {
  @proposed.wakes_at(timer) == @actual.end()
}

// Returns the labels of the timers that are spent at this moment, in their order.
pub fn Forecast.spent_at(self, moment: Nanos) -> List<Text> {
  claim result.size == @timers().count(timer => timer.is_over_at(moment))
  claim every index, timer in @timers() {
    if timer.is_over_at(moment) { result.has(@labels[index]) }
  }

  var spent = List<Text>()
  for index, timer in @timers() {
    if timer.is_spent_at(moment) { spent.push(@labels[index]) }
  }

  spent
}

// True if the timer's next firing is so near the change that it may really come just before it.
pub fn Forecast.is_too_close_to_call(self, timer: Timer) -> Bool {
  claim result
    == any moment in @actual.at + 1..=@actual.at + @uncertainty { timer.is_due_at(moment) }

  timer.next_after(@actual.at) is some(due) and due - @uncertainty <= @actual.at
}

// If an alarm ends the sleep, the delay of a monotonic timer is as uncertain as that alarm too. One
// that was sampled as due just after the sleep may really come in it.
fn Forecast.uncertainty_with_change(self) -> Span {
  claim result == @uncertainty or result == 2 * @uncertainty
  claim if result < 2 * @uncertainty and @proposed.action is :sleep(length) {
    every timer in @timers() {
      every moment in @proposed.at..@proposed.at + length + @uncertainty {
        not @proposed.is_alarm_at(timer, moment)
      }
    }
  }

  :sleep(length) = @proposed.action else return @uncertainty
  longer = Change { ..@proposed, action: :sleep(length + @uncertainty) }
  may_be_woken = @timers().any(timer => longer.wakes_at(timer) is not none)
  if may_be_woken { 2 * @uncertainty } else { @uncertainty }
}

// How much of the future to list: how long after the change, and how many firings of each timer.
pub data Extent { within: Span, firings: Int }

pub data Listing {
  change: Change,
  rows: List<Placed>,
  end: Nanos,  // This is past the extent if the change puts a firing off until then.
  uncertainty: Span,
  // For each timer that has more firings, when the first of them comes.
  left_out: Map<Size, Nanos>,
}

// Returns, for each row, the events to measure its gap from: the row above if that shares its
// place, and those that stand for the place before.
pub fn Listing.events_ahead(self) -> List<List<Event>> {
  claim result.size == @rows.size

  var ahead = List<List<Event>>(), same_place = List<Event>(), place_before = List<Event>()
  for index, row in @rows {
    if @rows.get(index - 1)?.place != row.place {
      at = row.event.firing.at
      place_before = order.extremes(same_place.filter(event => not @leaves_out(event.timer, at)))
      same_place.clear()
    }

    ahead.push(same_place.last_items(1) + place_before)
    same_place.push(row.event)
  }

  ahead
}

// True if the timer has a firing before this moment that isn't listed.
fn Listing.leaves_out(self, timer: Size, before: Nanos) -> Bool {
  @left_out.get(timer) is some(at) and at < before
}

// Each event is a firing that the change really gives its timer, and no deadline is in two of them.
spec fn are_genuine(events: [Event], timers: [Timer], change: Change) -> Bool {
  every i, event in events {
    event.timer < timers.size
      and change.delivers(timers[event.timer], event.firing)
      and every j, other in events {
        if i != j and event.timer == other.timer {
          event.firing.last_due < other.firing.due or other.firing.last_due < event.firing.due
        }
      }
  }
}

// The events have each of this timer's deadlines that come by the `end`. If there are too many,
// they have as many of the first ones as were asked for, and the rest are said to be left out.
spec fn Forecast.is_accounted_for(
  self,
  index: Size,
  change: Change,
  end: Nanos,
  limit: Int,
  events: [Event],
  first_left_out: Nanos?,
) -> Bool {
  timer = @timers().get(index) else return false
  is_cut_fairly = if first_left_out is some(at) {
    events.count(event => event.timer == index) == limit
      and every event in events { event.timer != index or event.firing.at < at }
  }

  is_cut_fairly and every due: Nanos {
    if change.comes_by(timer, due, end) {
      (any event in events { event.timer == index and event.firing.includes(due) })
        or (first_left_out is some(at) and at <= change.moved(timer.clock, due))
    }
  }
}

// The listing is in order, makes no firing up and misses none.
pub spec fn Forecast.is_listed_in(self, listing: Listing, extent: Extent) -> Bool {
  events = listing.rows.map(row => row.event)
  order.is_in_order(listing.rows, listing.uncertainty)
    and are_genuine(events, @timers(), listing.change)
    and listing.change.is_caught_up_at(listing.end, @timers(), @actual.end() + extent.within)
    and (every event in events { event.firing.at <= listing.end })
    and every index in 0..@marked.size {
      first_left_out = listing.left_out.get(index)
      @is_accounted_for(index, listing.change, listing.end, extent.firings, events, first_left_out)
    }
}

// Whatever comes by the time of some row is listed too, or else is said to be left out.
pub spec fn Forecast.has_no_gaps_in(self, listing: Listing) -> Bool {
  every index, timer in @timers() {
    every due: Nanos {
      at = listing.change.moved(timer.clock, due)
      is_passed = any row in listing.rows { at <= row.event.firing.at }
      if timer.is_due_at(due) and due > listing.change.at and is_passed {
        (any row in listing.rows { row.event.timer == index and row.event.firing.includes(due) })
          or (listing.left_out.get(index) is some(first) and first <= at)
      }
    }
  }
}

pub fn Forecast.order_without_change(self, extent: Extent) -> Listing {
  claim result.uncertainty == @uncertainty and order.is_separated(result.rows, @uncertainty)
  claim result.change == Change { action: :step(0), at: @proposed.at }
  claim @is_listed_in(result, extent) and @has_no_gaps_in(result)
  claim every row in result.rows { row.event.firing.is_unmoved() }

  @order(Change { action: :step(0), at: @actual.at }, @uncertainty, extent)
}

pub fn Forecast.order_with_change(self, extent: Extent) -> Listing {
  claim order.is_separated(result.rows, @uncertainty)
  claim result.uncertainty == @uncertainty_with_change()
  claim order.is_separated(result.rows, result.uncertainty)
  claim result.change == @actual and @is_listed_in(result, extent)
  claim @has_no_gaps_in(result)

  // Nothing is listed as coming before the change has ended.
  claim every row in result.rows { row.event.firing.at >= @actual.end() }

  // A timer on a steady clock never moves when only the wall clock is stepped.
  claim if @proposed.action is :step(_) {
    every row in result.rows {
      if @marked[row.event.timer].timer.clock is :monotonic | :boot | :boot_alarm {
        row.event.firing.is_unmoved()
      }
    }
  }

  @order(@actual, @uncertainty_with_change(), extent)
}

fn Forecast.order(self, change: Change, uncertainty: Span, extent: Extent) -> Listing {
  claim result.uncertainty == uncertainty and order.is_separated(result.rows, uncertainty)
  claim result.change == change and @is_listed_in(result, extent)
  claim @has_no_gaps_in(result)

  end = change.caught_up_at(@timers(), @actual.end() + extent.within)
  var events = List<Event>(), left_out = Map<Size, Nanos>()
  for index, timer in @timers() {
    invariant every event in events { event.timer < index and event.firing.at <= end }
    invariant every i, _ in left_out { i < index }
    invariant are_genuine(events, @timers(), change)
    invariant every i in 0..index {
      @is_accounted_for(i, change, end, extent.firings, events, left_out.get(i))
    }

    // One more than is listed shows whether there are more. No list is as long as the largest Int.
    firings = change.firings(timer, extent.firings.saturating_add(1), end)
    if firings.get(extent.firings) is some(extra) { left_out[index] = extra.at }
    events.append(firings.first_items(extent.firings).map(firing => Event { timer: index, firing }))
  }

  Listing { change, rows: order.arrange(events, uncertainty), end, uncertainty, left_out }
}

pub fn Forecast.protects_anything(self) -> Bool {
  @marked.any(marked => marked.is_protected) or not @protected_unknowns.is_empty()
}

// Names all that caused the verdict on the leeway after `start`, with the timers first.
pub fn Forecast.causes(self, verdict: Verdict, start: Nanos, leeway: Span) -> List<Text> {
  slot = Slot { action: @proposed.action, start, leeway, uncertainty: @uncertainty }
  timers = slot.causes(verdict, @marked).map(index => @labels[index])
  if verdict is :unknown { timers + @protected_unknowns } else { timers }
}

pub data Advice {
  start: Nanos,
  end: Nanos,
  leeway: Span,
  may_last_longer: Bool,  // The search stopped before the window did.
  rating: Rating,
  proposed_rating: Rating,  // With the same leeway, so that the two can be compared.
}

// The last word on the change as proposed, for both the report's row and the exit code.
pub type Ruling =
  | as_judged(Verdict)
  | safe_too_late  // It's only safe in a leeway that is over by the time anyone can hear so.

pub fn Ruling.verdict(self) -> Verdict {
  match self {
    :as_judged(verdict) => verdict
    :safe_too_late => :unknown
  }
}

// The search was done at `ready_at`.
pub fn Forecast.ruling(self, advice: Advice, ready_at: Nanos) -> Ruling {
  verdict = advice.proposed_rating.verdict
  if @protects_anything() and verdict is :safe and ready_at >= @proposed.at + advice.leeway {
    return :safe_too_late
  }

  :as_judged(verdict)
}

pub spec fn Forecast.slot_from(self, start: Int, leeway: Span) -> ExactSlot {
  ExactSlot { action: @proposed.action, start, leeway, uncertainty: @uncertainty }
}

pub spec fn Forecast.verdict_from(self, start: Int, leeway: Span) -> Verdict {
  @slot_from(start, leeway).verdict(@marked, @protected_unknowns.size > 0)
}

// The rating of making the change in the leeway after `start`.
pub spec fn Forecast.is_rating_from(self, rating: Rating, start: Int, leeway: Span) -> Bool {
  @slot_from(start, leeway).is_rated(rating, @marked, @protected_unknowns.size > 0)
}

// Tries each whole second of the wall clock, from the `earliest` moment on.
pub fn Forecast.advice(self, earliest: Nanos, within: Span, leeway: Span) -> Advice {
  require leeway >= second

  claim @is_rating_from(result.proposed_rating, @proposed.at, leeway)
  claim result.leeway == leeway
  claim earliest <= result.start <= result.end - leeway < earliest + within + second
  claim result.start % second == 0 and (result.end - leeway) % second == 0

  // Each whole second of the window that leaves the leeway has the rating that is reported.
  claim every start in result.start..=result.end - leeway {
    if start % second == 0 { @is_rating_from(result.rating, start, leeway) }
  }

  // The window ends where the search did, or else where the rating changes.
  spec next = result.end - leeway + second
  claim if result.may_last_longer {
    next > earliest + within
  } else {
    not @is_rating_from(result.rating, next, leeway)
  }

  // No whole second within reach is quieter, and every earlier one is worse.
  claim every start in earliest..=earliest + within {
    every other: Rating {
      if start % second == 0 and @is_rating_from(other, start, leeway) {
        not result.rating.is_worse_than(other)
          and (start >= result.start or other.is_worse_than(result.rating))
      }
    }
  }

  search = Search {
    action: @proposed.action,
    start: (earliest + second - 1).floor_div(second) * second,
    stride: second,
    slots: Int(within / second) + 1,
    leeway,
    uncertainty: @uncertainty,
    has_unknowns: not @protected_unknowns.is_empty(),
  }

  window = search.quietest(@marked)
  prove every start in earliest..=earliest + within {
    slot = (start - search.start) / second
    if start % second == 0 {
      0 <= slot < search.slots and start == search.start + slot * second and every rating: Rating {
        @is_rating_from(rating, start, leeway) == search.is_rated(slot, rating, @marked)
      }
    }
  }

  Advice {
    start: search.start_of(window.first_slot),
    end: search.end_of(window.last_slot),
    leeway,
    may_last_longer: window.last_slot == search.slots - 1,
    rating: window.rating,
    proposed_rating: Search { ..search, start: @proposed.at }.rate(0, @marked),
  }
}
