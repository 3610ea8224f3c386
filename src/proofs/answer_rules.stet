// What write_report claims, and the proofs that are about a whole report.
part of answer

// The report accounts for every process and counts every timer, brief or not.
pub spec fn is_answer_to(options: Options, written: Report, found: Sample, made: Forecast) -> Bool {
  opaque

  written.adds_up_to(found.processes.sum(process => process.pending.size))
    and every process in found.processes { written.accounts_for(process, made, options.brief) }
}

// Unknown depends only on what was found, and on when the change is.
spec fn has_just_the_unknowns(written: Report, found: Sample, change_at: Nanos) -> Bool {
  match report.unknown(found, change_at) {
    some(section) => written.unknown() == [section]
    none => written.unknown().size == 0
  }
}

spec fn has_every_moved_timer(written: Report) -> Bool {
  every Forecast.new(_, _) returned made {
    every index, timer in made.timers() {
      if made.may_move(timer) { written.has_timer(made.labels[index]) }
    }
  }
}

// Without --at, there are at least 30 seconds to act on the advice.
spec fn leaves_time_to_act(options: Options, now: Nanos) -> Bool {
  every report.quietest_moment(suggested, _, _, _) returned _ {
    options.at is not none or suggested.start - now >= 30 * nanos.second
  }
}

// The search begins no later than that needs, and the change is still forecast for --at or now.
spec fn searches_as_asked(options: Options, now: Nanos) -> Bool {
  every Forecast.advice(of, earliest, _, leeway) returned _ {
    leeway == nanos.of_duration(options.leeway) and match options.at {
      some(at) => of.proposed.at == nanos.of_moment(at) and earliest == of.proposed.at
      none => of.proposed.at == now and earliest == now + 30 * nanos.second
    }
  }
}

spec fn has_no_pending_timer(found: Sample) -> Bool {
  every process in found.processes { process.pending.is_empty() }
}

// The verdict is the search's, unless that is a "safe" that comes too late. The row has it too.
spec fn follows_the_search(verdict: Verdict) -> Bool {
  any Forecast.advice(of, _, _, leeway) returned advice {
    any Forecast.ruling(_, _, ready_at) returned ruling {
      judged = advice.proposed_rating.verdict
      is_late = of.protects_anything() and ready_at >= of.proposed.at + leeway
      verdict == (if judged is :safe and is_late { :unknown } else { judged })
        and verdict == ruling.verdict()
        and any report.quietest_moment(_, shown, _, _) returned _ { shown == ruling }
    }
  }
}

spec fn knows_all_that_is_protected(found: Sample) -> Bool {
  every process in found.processes { not process.has_protected_unknowns() }
}

// The section counts every timer of the forecast, and names each that may not be left out.
spec fn is_table_of(section: Section, made: Forecast, is_brief: Bool) -> Bool {
  section.title == "Timers"
    and section.adds_up_to(made.marked.size)
    and every index, marked in made.marked {
      if not is_brief or marked.is_protected or made.may_move(marked.timer) {
        section.names(made.labels[index])
      }
    }
}

// A table of the forecast's timers is one of the processes' timers, since the forecast has just
// those. Unknown has the rest.
proof fn sections_add_up_to_an_answer(
  options: Options,
  written: Report,
  found: Sample,
  made: Forecast,
) {
  require made.is_made_from(found)
  require made.marked.size == 0
    or (written.sections.size > 0 and is_table_of(written.sections[0], made, options.brief))
  require every process in found.processes {
    if process.has_unknowns(made.proposed.at) {
      written.sections.last() is some(section)
        and section.has_unknowns_of(process, made.proposed.at)
    }
  }

  claim is_answer_to(options, written, found, made)
}

// A brief report has the verdict of a full one that is ready as soon, and so its exit code. It has
// the same Unknown too.
pub proof fn brief_keeps_verdict_and_unknown(
  options: Options,
  found: Sample,
  face: ClockFace,
  ready_at: Nanos,
) {
  spec with_brief = Options { ..options, brief: true }
  spec without = Options { ..options, brief: false }
  claim if write_report(with_brief, found, face, () => ready_at) returns brief
      and write_report(without, found, face, () => ready_at) returns full {
    brief.verdict == full.verdict and brief.unknown() == full.unknown()
  }
}
