// Answers a command: forecasts its change for the timers that were found, and builds the report.
part proofs/answer_rules

import ./command { Options }
import ./forecast { Advice, Extent, Forecast }
import ./nanos { Nanos }
import ./report { Report, Section }
import ./sample { Sample }
import ./show { ClockFace }
import ./verdict { Verdict }

// `time_now` is asked once the search is done.
pub fn write_report(
  options: Options,
  found: Sample,
  face: ClockFace,
  time_now: fn() -> Nanos,
) -> Report {
  claim if succeeds {
    any Forecast.new(_, _) returned made {
      made.proposed.at == options.change_at(face.now) and is_answer_to(options, result, found, made)
    }
  }

  claim if succeeds {
    has_just_the_unknowns(result, found, options.change_at(face.now))
  }

  claim if succeeds { has_every_moved_timer(result) }
  claim leaves_time_to_act(options, face.now)
  claim searches_as_asked(options, face.now)
  claim if succeeds { (result.verdict is none) == has_no_pending_timer(found) }
  claim if succeeds and result.verdict is some(verdict) { follows_the_search(verdict) }
  claim if succeeds and result.verdict is some(:safe) { knows_all_that_is_protected(found) }

  forecast = Forecast(found, options.change(face.now))
  var sections = List<Section>(), verdict: Verdict? = none
  if not forecast.marked.is_empty() {
    sections = timers_and_orders(options, forecast, face)
    advice = search(options, forecast, face.now)
    ruling = forecast.ruling(advice, time_now())
    sections.push(report.quietest_moment(advice, ruling, forecast, face))
    verdict = ruling.verdict()
  }

  if report.unknown(found, forecast.proposed.at) is some(unknown) { sections.push(unknown) }
  written = Report { heading: report.heading(forecast, face), sections, verdict }
  proof sections_add_up_to_an_answer(options, written, found, forecast)
  written
}

fn timers_and_orders(options: Options, forecast: Forecast, face: ClockFace) -> List<Section> {
  claim result.size > 0 and is_table_of(result[0], forecast, options.brief)
  claim every section in result { section.title != "Unknown" }

  if options.brief { return [report.brief_timers(forecast, face)] }
  extent = Extent { within: nanos.of_duration(options.within), firings: options.firings }
  before = forecast.order_without_change(extent)
  after = forecast.order_with_change(extent)
  [
    report.timers(forecast, face),
    report.firing_order("Order without the change", before, forecast, face),
    report.firing_order("Order with the change", after, forecast, face),
  ]
}

fn search(options: Options, forecast: Forecast, now: Nanos) -> Advice {
  within = nanos.of_duration(options.within)
  forecast.advice(options.search_from(now), within, nanos.of_duration(options.leeway))
}
