// Answers a command: forecasts its change for the timers that were found, and builds the report.
import ./command { Options }
import ./forecast { Extent, Forecast }
import ./nanos { Nanos }
import ./report { Report, Section }
import ./sample { Sample }
import ./show { ClockFace }
import ./verdict { Verdict }

// The report accounts for every process and counts every timer, brief or not.
pub spec fn is_answer_to(options: Options, written: Report, found: Sample, made: Forecast) -> Bool {
  opaque

  written.adds_up_to(found.processes.sum(process => process.pending.size))
    and every process in found.processes { written.accounts_for(process, made, options.brief) }
}

// `time_now` is asked once the search is done.
pub fn write_report(
  options: Options,
  found: Sample,
  face: ClockFace,
  time_now: fn() -> Nanos,
) -> Report {
  claim if succeeds {
    any Forecast.new(_, _) returned made {
      made.proposed.at == options.change_at(face.now) and is_answer_to(options, result, found, made)
    }
  }

  // Unknown depends only on what was found, and on when the change is.
  claim if succeeds {
    match report.unknown(found, options.change_at(face.now)) {
      some(section) => result.unknown() == [section]
      none => result.unknown().size == 0
    }
  }

  // A timer that the change moves is never left out.
  claim if succeeds {
    every Forecast.new(_, _) returned made {
      every index, timer in made.timers() {
        if made.may_move(timer) { result.has_timer(made.labels[index]) }
      }
    }
  }

  // Without --at, there are at least 30 seconds to act on the advice.
  claim every report.quietest_moment(suggested, _, _, _) returned _ {
    options.at is not none or suggested.start - face.now >= 30 * nanos.second
  }

  // The search begins no later than that needs, and the change is still forecast for --at or now.
  claim every Forecast.advice(of, earliest, _, leeway) returned _ {
    leeway == nanos.of_duration(options.leeway) and match options.at {
      some(at) => of.proposed.at == nanos.of_moment(at) and earliest == of.proposed.at
      none => of.proposed.at == face.now and earliest == face.now + 30 * nanos.second
    }
  }

  claim if succeeds {
    (result.verdict is none) == every process in found.processes { process.pending.is_empty() }
  }

  // The verdict is the search's, unless that is a "safe" that comes too late. The row has it too.
  claim if succeeds and result.verdict is some(verdict) {
    any Forecast.advice(of, _, _, leeway) returned advice {
      any Forecast.ruling(_, _, ready_at) returned ruling {
        judged = advice.proposed_rating.verdict
        is_late = of.protects_anything() and ready_at >= of.proposed.at + leeway
        verdict == (if judged is :safe and is_late { :unknown } else { judged })
          and verdict == ruling.verdict()
          and any report.quietest_moment(_, shown, _, _) returned _ { shown == ruling }
      }
    }
  }

  // Nothing is safe while something that is protected is unknown.
  claim if succeeds and result.verdict is some(:safe) {
    every process in found.processes { not process.has_protected_unknowns() }
  }

  forecast = Forecast(found, options.change(face.now))
  var sections = List<Section>(), verdict: Verdict? = none
  if not forecast.marked.is_empty() {
    extent = Extent { within: nanos.of_duration(options.within), firings: options.firings }
    if options.brief {
      sections.push(report.brief_timers(forecast, face))
    } else {
      before = forecast.order_without_change(extent)
      after = forecast.order_with_change(extent)
      sections.push(report.timers(forecast, face))
      sections.push(report.firing_order("Order without the change", before, forecast, face))
      sections.push(report.firing_order("Order with the change", after, forecast, face))
    }

    leeway = nanos.of_duration(options.leeway)
    advice = forecast.advice(options.search_from(face.now), extent.within, leeway)
    ruling = forecast.ruling(advice, time_now())
    sections.push(report.quietest_moment(advice, ruling, forecast, face))
    verdict = ruling.verdict()
  }

  prove every process in found.processes {
    every pending in process.pending {
      is_protected = process.is_protected or process.protected_fds.has(pending.fd)
      if not options.brief or is_protected or forecast.may_move(pending.timer) {
        sections.size > 0
          and sections[0].title == "Timers"
          and sections[0].names(process.shown_fd(pending.fd))
      }
    }
  }

  prove forecast.marked.size == 0
    or (sections[0].title == "Timers" and sections[0].adds_up_to(forecast.marked.size))
  if report.unknown(found, forecast.proposed.at) is some(unknown) { sections.push(unknown) }

  written = Report { heading: report.heading(forecast, face), sections, verdict }
  prove written.adds_up_to(found.processes.sum(process => process.pending.size))
  prove every process in found.processes { written.accounts_for(process, forecast, options.brief) }
  prove is_answer_to(options, written, found, forecast)
  written
}

// A brief report has the verdict of a full one that is ready as soon, and so its exit code. It has
// the same Unknown too.
pub proof fn brief_keeps_verdict_and_unknown(
  options: Options,
  found: Sample,
  face: ClockFace,
  ready_at: Nanos,
) {
  spec with_brief = Options { ..options, brief: true }
  spec without = Options { ..options, brief: false }
  claim if write_report(with_brief, found, face, () => ready_at) returns brief
      and write_report(without, found, face, () => ready_at) returns full {
    brief.verdict == full.verdict and brief.unknown() == full.unknown()
  }
}
