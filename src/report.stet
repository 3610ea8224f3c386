// Words a forecast for the engineer.
part proofs/report_rules

import unicode
import ./change { Action }
import ./forecast { Advice, Forecast, Listing, Ruling }
import ./harm { Harm, Outcome }
import ./nanos { Nanos, Span }
import ./order { Event }
import ./sample { ListingFailure, ProcessSample, Sample }
import ./show { ClockFace, length }
import ./timer { Timer }
import ./unknowns { Reason }
import ./verdict { Verdict }

pub data Section { title: Text, rows: List<List<Text>>, footnote: Text? = none }

// The verdict is on the change as proposed. There's none if there's no pending timer.
pub data Report { heading: Text, sections: List<Section>, verdict: Verdict? }

pub fn heading(forecast: Forecast, face: ClockFace) -> Text {
  at = forecast.proposed.at
  when = if at == face.now { "now" } else { "in {length(at - face.now)}" }
  var text = "Change: {describe(forecast.proposed.action)}, {when} ({face.timestamp(at)})\n"
  if forecast.actual != forecast.proposed {
    text.add("An alarm wakes the machine after only {length(forecast.actual.end() - at)}.\n")
    text.add("Linux shows a stopped alarm as pending, so check that it's still set.\n")
  }

  text + "Sampling uncertainty: {length(forecast.uncertainty)}\n"
}

fn describe(action: Action) -> Text {
  match action {
    :step(amount) if amount < 0 => "step the wall clock back by {length(-amount)}"
    :step(amount) => "step the wall clock forward by {length(amount)}"
    :sleep(span) => "sleep for {length(span)}"
  }
}

pub fn timers(forecast: Forecast, face: ClockFace) -> Section {
  claim result.title == "Timers" and every label in forecast.labels { result.names(label) }
  claim result.rows.size == 1 + forecast.marked.size and result.footnote is none

  // A timer that is protected or moved is never called just "on time".
  claim every index, marked in forecast.marked {
    result.rows[1 + index] is [name, _, _, _, said]
      and name == forecast.labels[index]
      and if marked.is_protected or forecast.may_move(marked.timer) { said != "on time" }
  }

  Section { title: "Timers", rows: with_header(timer_rows(forecast, face)) }
}

data TimerRow { label: Text, clock: Text, next_due: Text, interval: Text, effect: Text }

fn TimerRow.cells(self) -> List<Text> { [@label, @clock, @next_due, @interval, @effect] }

fn with_header(rows: [TimerRow]) -> List<List<Text>> {
  header: List<List<Text>> = [["TIMER", "CLOCK", "NEXT DUE", "EVERY", "EFFECT"]]
  header + rows.map(row => row.cells())
}

fn timer_rows(forecast: Forecast, face: ClockFace) -> List<TimerRow> {
  claim result.size == forecast.marked.size
  claim every index, marked in forecast.marked {
    result[index].label == forecast.labels[index]
      and if marked.is_protected or forecast.may_move(marked.timer) {
        result[index].effect != "on time"
      }
  }

  var rows = List<TimerRow>()
  for index, marked in forecast.marked {
    timer = marked.timer
    rows.push(TimerRow {
      label: forecast.labels[index],
      clock: timer.clock.label,
      next_due: face.to_the_millisecond(timer.next_after(forecast.actual.at) else timer.due),
      interval: if timer.interval == 0 { "once" } else { length(timer.interval) },
      effect: effect(forecast, timer) + if marked.is_protected { "; protected" } else { "" },
    })
  }

  rows
}

const on_time = "on time"

// Leaves out each timer whose whole effect is "on time", and counts them instead.
pub fn brief_timers(forecast: Forecast, face: ClockFace) -> Section {
  claim result.title == "Timers" and result.adds_up_to(forecast.marked.size)

  // The rows are the full report's, in its order, less those that say just "on time".
  spec whole = timers(forecast, face).rows
  spec shown = whole[1..].filter(row => row.get(4) != "on time")
  claim if shown.size > 0 { result.rows == whole[..1] + shown }
  claim if shown.size == 0 { result.rows.size == 0 or forecast.marked.size == 0 }

  // A timer that is protected or moved is never left out.
  claim every index, marked in forecast.marked {
    if marked.is_protected or forecast.may_move(marked.timer) {
      result.names(forecast.labels[index])
    }
  }

  all = timer_rows(forecast, face)
  kept = all.filter(row => row.effect != on_time)
  proof effect_is_last_cell(all)
  footnote: Text? = match forecast.marked.size - kept.size {
    0 => none
    1 => "1 timer that is on time is left out."
    count => "{count} timers that are on time are left out."
  }

  Section { title: "Timers", rows: if kept.is_empty() { [] } else { with_header(kept) }, footnote }
}

fn effect(forecast: Forecast, timer: Timer) -> Text {
  claim if forecast.may_move(timer) { result != "on time" }

  outcome = harm.outcome(forecast.actual, timer) else return "fires before the change"
  expected = if forecast.is_woken_by(timer) {
    "ends the sleep"
  } else {
    consequences(outcome, forecast.actual.action)
  }

  var parts: List<Text> = [expected]
  if forecast.is_too_close_to_call(timer) { parts.push("may fire just before the change") }
  if timer.is_told { parts.push("its program is told, and may set it again") }

  // The alarm that ends the sleep may have been stopped, or be over just before it.
  if not timer.clock.wakes_machine
      and harm.outcome(forecast.proposed, timer) is some(worst)
      and worst.delay != outcome.delay {
    parts.push("if no alarm ends the sleep: {consequences(worst, forecast.proposed.action)}")
  }

  parts.join("; ")
}

fn consequences(outcome: Outcome, action: Action) -> Text {
  var text = timing(outcome, action)
  if outcome.lost > 0 { text.add("; {outcome.lost + 1} firings merge into one") }
  if outcome.close_gap is some(gap) { text.add("; twice as close: {length(gap)} apart") }
  text
}

fn timing(outcome: Outcome, action: Action) -> Text {
  if outcome.delay == 0 { return on_time }
  if not outcome.is_overtaken { return shift(outcome.delay) }
  match action {
    :step(_) => "{shift(outcome.delay)}, at once"
    :sleep(_) => "{shift(outcome.delay)}, on waking"
  }
}

fn shift(delay: Nanos) -> Text {
  "{length(delay.abs())} {if delay < 0 { "early" } else { "late" }}"
}

pub fn firing_order(title: Str, listing: Listing, forecast: Forecast, face: ClockFace) -> Section {
  claim result.title == title

  // Below the header, each firing is printed in its turn, with its own place, time and timer.
  claim result.rows.size == 1 + listing.rows.size
  claim every index, row in listing.rows {
    result.rows[1 + index] is [place, time, _, timer, _]
      and place == "{row.place}"
      and time == length(row.event.firing.at - face.now)
      and timer == forecast.labels[row.event.timer]
  }

  // It says so if any are left out.
  claim listing.rows.is_empty() or (result.footnote is none) == listing.left_out.is_empty()

  if listing.rows.is_empty() {
    return Section { title, rows: [["nothing fires in that time"]] }
  }

  ahead = listing.events_ahead()
  passed_by = order.passed_by(listing.rows, forecast.uncertainty)
  var rows: List<List<Text>> = [["#", "IN", "CLOCK READS", "TIMER", "NOTES"]]
  for index, row in listing.rows {
    at = row.event.firing.at
    rows.push([
      "{row.place}",
      length(at - face.now),
      face.to_the_millisecond(listing.change.wall_clock_at(at)),
      forecast.labels[row.event.timer],
      notes(listing, index, ahead[index], passed_by[index], forecast),
    ])
  }

  if listing.left_out.is_empty() { return Section { title, rows } }
  footnote = "Later firings of {listing.left_out.size.with_noun("timer", "timers")} are left out."
  Section { title, rows, footnote }
}

fn notes(
  listing: Listing,
  index: Size,
  ahead: [Event],
  passed_by: Event?,
  forecast: Forecast,
) -> Text {
  row = listing.rows[index]
  firing = row.event.firing
  var parts = List<Text>()
  if listing.rows.get(index - 1)?.place == row.place
      or listing.rows.get(index + 1)?.place == row.place {
    parts.push("unordered")
  }

  if firing.at != firing.due { parts.push(shift(firing.at - firing.due)) }
  if firing.count > 1 { parts.push("{firing.count} firings in one") }
  if firing.due - forecast.uncertainty <= listing.change.at { parts.push("may have come already") }
  if passed_by is some(event) { parts.push("was ahead of {forecast.labels[event.timer]}") }
  pairs = ahead.map(event => {
    (event.timer, order.compare(event.firing, firing, forecast.uncertainty))
  })

  if pairs.first_where(((_, pair)) => pair.is_twice_as_close) is some((timer, pair)) {
    name = forecast.labels[timer]
    parts.push("twice as close to {name}: {length(pair.gap)}, was {length(pair.old_gap)}")
  }

  parts.join("; ")
}

pub fn quietest_moment(
  advice: Advice,
  ruling: Ruling,
  forecast: Forecast,
  face: ClockFace,
) -> Section {
  claim result.title == "Quietest moment, for the timers above"
  claim result.names("Unknown by then")
    == any timer in forecast.timers() { timer.is_over_at(advice.end) }

  claim result.calls_safe("Protected then")
    == (forecast.protects_anything() and advice.rating.verdict is :safe)
  claim result.calls_safe("Protected as proposed")
    == (forecast.protects_anything() and ruling.verdict() is :safe)

  until = if advice.may_last_longer { "until at least" } else { "until" }
  span = "{face.to_the_second(advice.start)} {until} {face.to_the_second(advice.end)}"
  var rows: List<List<Text>> = [
    ["From", "{span}, in {length(advice.start - face.now)}"],
    ["At worst then", summary(advice.rating.harm)],
  ]

  spent = forecast.spent_at(advice.end)
  if not spent.is_empty() { rows.push(["Unknown by then", short_list(spent)]) }
  rows.push(["At worst as proposed", summary(advice.proposed_rating.harm)])
  if forecast.protects_anything() {
    then = explain(advice.rating.verdict, advice.start, advice.leeway, forecast)
    proposed: Text = match ruling {
      :as_judged(verdict) => explain(verdict, forecast.proposed.at, advice.leeway, forecast)
      :safe_too_late => "unknown: the leeway ended before the report was ready"
    }

    rows.push(["Protected then", then])
    rows.push(["Protected as proposed", proposed])
  }

  rows.push(["To see it, add", "--at {face.timestamp(advice.start)}"])
  Section { title: "Quietest moment, for the timers above", rows }
}

fn explain(verdict: Verdict, start: Nanos, leeway: Span, forecast: Forecast) -> Text {
  claim (result == "safe") == (verdict is :safe)

  if verdict is :safe { return "safe" }
  "{verdict.name}: {short_list(forecast.causes(verdict, start, leeway))}"
}

const max_names = 5

fn short_list(names: [Text]) -> Text {
  named = names.first_items(max_names).join(", ")
  if names.size > max_names { "{named} and {names.size - max_names} more" } else { named }
}

fn summary(total: Harm) -> Text {
  var parts = List<Text>()
  for (count, one, many) in [
    (total.alarms, "alarm ends the sleep", "alarms end the sleep"),
    (total.lost, "firing is lost", "firings are lost"),
    (total.bunched, "timer fires twice as close", "timers fire twice as close"),
    (total.overtaken, "timer comes due in the change", "timers come due in the change"),
    (total.moved, "timer is early or late", "timers are early or late"),
  ] {
    if count > 0 { parts.push("{count} {if count == 1 { one } else { many }}") }
  }

  if parts.is_empty() { "no known timer is disturbed" } else { parts.join(", ") }
}

// Lists all that the forecast can't speak for, or returns none if there's nothing.
pub fn unknown(sample: Sample, change_at: Nanos) -> Section? {
  claim if result is some(section) { section.title == "Unknown" }
  claim every process in sample.processes {
    if process.has_unknowns(change_at) {
      result is some(section) and section.has_unknowns_of(process, change_at)
    }
  }

  rows = sample.processes.flat_map(process => unknown_rows(process, change_at))
  if rows.is_empty() { none } else { Section { title: "Unknown", rows } }
}

fn unknown_rows(process: ProcessSample, change_at: Nanos) -> List<List<Text>> {
  claim Section { title: "Unknown", rows: result }.has_unknowns_of(process, change_at)

  unknowns.of_process(process, change_at).map(found => [found.label, why_unknown(found.reason)])
}

fn why_unknown(reason: Reason) -> Text {
  match reason {
    :no_pending_timer(failure) => why_none_is_pending(failure)
    :posix_timers(count) => has_posix_timers(count)
    :spent => "fires before the change; its program may set it again"
    :unread => "has no next time: it's waiting to be read, or was stopped"
    :unreadable => "couldn't be read, and may be a timer"
    :absent => "protected, but not a pending timer"
  }
}

fn why_none_is_pending(failure: ListingFailure?) -> Text {
  match failure {
    none => "no pending timer could be read; it may keep time in another way"
    some(:fdinfo(:missing)) => "no such process"
    some(:fdinfo(:denied)) => "not allowed to read its descriptors"
    some(:fdinfo(reason)) => "couldn't list its descriptors: {reason}"
    some(:links) => "couldn't list its descriptors with /bin/ls"
  }
}

fn has_posix_timers(count: Size) -> Text {
  claim result.starts_with("has {count} POSIX timer")

  if count == 1 {
    return "has 1 POSIX timer, whose next time Linux doesn't show"
  }

  "has {count} POSIX timers, whose next times Linux doesn't show"
}

pub fn Report.text(self) -> Text {
  var text = @heading
  for section in @sections { text.add("\n{section.text()}") }
  text
}

// The table replaces any control characters, which a process can put in its name.
fn Section.text(self) -> Text {
  var text = "{@title}\n"
  for line in unicode.format_table(@rows, []).lines() { text.add("  {line}\n") }
  if @footnote is some(line) { text.add("  {line}\n") }
  text
}
