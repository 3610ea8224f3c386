// clockchange: reads the timers of running programs, and forecasts a clock change on paper.
import cli
import io
import system
import unix { Process }
import zone
import ./command { Options }
import ./forecast { Extent, Forecast }
import ./links { Links }
import ./nanos { Nanos }
import ./protect
import ./report { Report, Section }
import ./sample { Sample }
import ./show { ClockFace }
import ./verdict { Verdict }

// The report accounts for every process and counts every timer, brief or not.
spec fn is_answer_to(options: Options, written: Report, found: Sample, made: Forecast) -> Bool {
  opaque

  written.adds_up_to(found.processes.sum(process => process.pending.size))
    and every process in found.processes { written.accounts_for(process, made, options.brief) }
}

// `time_now` is asked once the search is done.
fn write_report(
  options: Options,
  found: Sample,
  face: ClockFace,
  time_now: fn() -> Nanos,
) -> Report {
  claim if succeeds {
    any Forecast.new(_, _) returned made {
      made.proposed.at == options.change_at(face.now) and is_answer_to(options, result, found, made)
    }
  }

  // Unknown depends only on what was found, and on when the change is.
  claim if succeeds {
    match report.unknown(found, options.change_at(face.now)) {
      some(section) => result.unknown() == [section]
      none => result.unknown().size == 0
    }
  }

  // A timer that the change moves is never left out.
  claim if succeeds {
    every Forecast.new(_, _) returned made {
      every index, timer in made.timers {
        if made.may_move(timer) { result.has_timer(made.labels[index]) }
      }
    }
  }

  // Without --at, there are at least 30 seconds to act on the advice.
  claim every report.quietest_moment(suggested, _, _, _) returned _ {
    options.at is not none or suggested.start - face.now >= 30 * nanos.second
  }

  // The search begins no later than that needs, and the change is still forecast for --at or now.
  claim every Forecast.advice(of, earliest, _, leeway) returned _ {
    leeway == nanos.of_duration(options.leeway) and match options.at {
      some(at) => of.proposed.at == nanos.of_moment(at) and earliest == of.proposed.at
      none => of.proposed.at == face.now and earliest == face.now + 30 * nanos.second
    }
  }

  claim if succeeds {
    (result.verdict is none) == every process in found.processes { process.pending.is_empty() }
  }

  // The verdict is the search's, unless that is a "safe" that comes too late.
  claim if succeeds and result.verdict is some(verdict) {
    any Forecast.advice(of, _, _, leeway) returned advice {
      any report.quietest_moment(_, _, ready_at, _) returned _ {
        judged = advice.proposed_rating.verdict
        is_late = of.protects_anything() and ready_at >= of.proposed.at + leeway
        verdict == if judged is :safe and is_late { :unknown } else { judged }
      }
    }
  }

  // Nothing is safe while something that is protected is unknown.
  claim if succeeds and result.verdict is some(:safe) {
    every process in found.processes { not process.has_protected_unknowns() }
  }

  forecast = Forecast(found, options.change(face.now))
  var sections = List<Section>(), verdict: Verdict? = none
  if not forecast.timers.is_empty() {
    extent = Extent { within: nanos.of_duration(options.within), firings: options.firings }
    if options.brief {
      sections.push(report.brief_timers(forecast, face))
    } else {
      before = forecast.order_without_change(extent)
      after = forecast.order_with_change(extent)
      sections.push(report.timers(forecast, face))
      sections.push(report.firing_order("Order without the change", before, forecast, face))
      sections.push(report.firing_order("Order with the change", after, forecast, face))
    }

    leeway = nanos.of_duration(options.leeway)
    advice = forecast.advice(options.search_from(face.now), extent.within, leeway)
    ready_at = time_now()
    sections.push(report.quietest_moment(advice, forecast, ready_at, face))
    verdict = if forecast.is_safe_too_late(advice, ready_at) {
      :unknown
    } else {
      advice.proposed_rating.verdict
    }
  }

  prove every process in found.processes {
    every pending in process.pending {
      is_protected = process.is_protected or process.protected_fds.has(pending.fd)
      if not options.brief or is_protected or forecast.may_move(pending.timer) {
        sections.size > 0
          and sections[0].title == "Timers"
          and sections[0].names(process.shown_fd(pending.fd))
      }
    }
  }

  prove forecast.timers.size == 0
    or (sections[0].title == "Timers" and sections[0].adds_up_to(forecast.timers.size))
  if report.unknown(found, forecast.proposed.at) is some(unknown) { sections.push(unknown) }

  written = Report { heading: report.heading(forecast, face), sections, verdict }
  prove written.adds_up_to(found.processes.sum(process => process.pending.size))
  prove every process in found.processes { written.accounts_for(process, forecast, options.brief) }
  prove is_answer_to(options, written, found, forecast)
  written
}

// A brief report has the verdict of a full one that is ready as soon, and so its exit code. It has
// the same Unknown too.
pub proof fn brief_keeps_verdict_and_unknown(
  options: Options,
  found: Sample,
  face: ClockFace,
  ready_at: Nanos,
) {
  spec with_brief = Options { ..options, brief: true }
  spec without = Options { ..options, brief: false }
  claim if write_report(with_brief, found, face, () => ready_at) returns brief
      and write_report(without, found, face, () => ready_at) returns full {
    brief.verdict == full.verdict and brief.unknown() == full.unknown()
  }
}

// Returns the exit code, which is 3 instead if the text is lost.
fn print_output(text: Str, exit_code: u8) -> u8 {
  io.write_stdout(text) catch e {
    return io.report(3, "clockchange: the output is incomplete: {e}")
  }

  exit_code
}

spec fn is_help_asked_for() -> Bool {
  any cli.parse<Options>(_, _) failed e { e.reason is :help }
}

// Nothing in this list can set a clock or change another program.
fn main() -> u8 uses files.read, Links, Process.read_clock, Clock, tasks, settings, Stdout, Log {
  // Every process that was asked for is in the report that is printed.
  claim if result is not 2 | 3 and not is_help_asked_for() {
    any cli.parse<Options>(_, _) returned options {
      any write_report(_, found, face, _) returned written {
        any Forecast.new(_, _) returned made {
          io.printed() == written.text()
            and made.proposed.at == options.change_at(face.now)
            and is_answer_to(options, written, found, made)
            and every pid in options.pids {
              any process in found.processes { process.pid == pid }
            }
        }
      }
    }
  }

  // The exit code follows the verdict, unless the output is lost.
  claim every write_report(_, _, _, _) returned written {
    result == 3
      or result == match written.verdict {
        none => 1
        some(:safe) => 0
        some(:unsafe) => 4
        some(:unknown) => 5
      }
  }

  // If anything is protected, exit code 0 means that the leeway was still open after the search.
  claim after Forecast.advice(forecast, _, _, leeway) returned _ {
    if result == 0 and forecast.protects_anything() {
      any Process.read_clock(which) returned now {
        which is :wall and now < forecast.proposed.at + leeway
      }
    }
  }

  // Lost output is always exit code 3. Any other way to print would exit with a code of its own.
  claim never uses Stdout except [io.write_stdout]
  claim if io.write_stdout failed _ { result == 3 }

  options = cli.parse<Options>("clockchange", Env.args().map(word => word[..])) catch e {
    if e.reason is not :help { return io.report(2, "clockchange: {e} (see --help)") }
    return print_output(e.help.map(line => "{line}\n").join(""), 0)
  }

  local = zone.local(system.time_zone()) catch e { return io.report(2, "clockchange: {e}") }
  sampled = sample.read_processes(Set.of(options.pids).keys()) catch _ {
    return io.report(3, "clockchange: the clock jumped while the timers were read; try again")
  }

  found = protect.mark(sampled, options.protect) catch e {
    return io.report(2, "clockchange: --protect {e.what} matches no given process")
  }

  face = ClockFace { zone: local, now: found.finished_at }
  written = write_report(options, found, face, () => found.time_now()) catch e {
    return io.report(2, "clockchange: {e.message}")
  }

  print_output(written.text(), written.verdict?.exit_code else 1)
}
