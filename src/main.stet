// clockchange: reads the timers of running programs, and forecasts a clock change on paper.
import cli
import io
import system
import unix { Process }
import zone
import ./answer { is_answer_to, write_report }
import ./command { Options }
import ./forecast { Forecast }
import ./links { Links }
import ./protect
import ./sample
import ./show { ClockFace }

// Returns the exit code, which is 3 instead if the text is lost.
fn print_output(text: Str, exit_code: u8) -> u8 {
  io.write_stdout(text) catch e {
    return io.report(3, "clockchange: the output is incomplete: {e}")
  }

  exit_code
}

spec fn is_help_asked_for() -> Bool {
  any cli.parse<Options>(_, _) failed e { e.reason is :help }
}

// Nothing in this list can set a clock or change another program.
fn main() -> u8 uses files.read, Links, Process.read_clock, Clock, tasks, settings, Stdout, Log {
  // Every process that was asked for is in the report that is printed.
  claim if result is not 2 | 3 and not is_help_asked_for() {
    any cli.parse<Options>(_, _) returned options {
      any write_report(_, found, face, _) returned written {
        any Forecast.new(_, _) returned made {
          io.printed() == written.text()
            and made.proposed.at == options.change_at(face.now)
            and is_answer_to(options, written, found, made)
            and every pid in options.pids {
              any process in found.processes { process.pid == pid }
            }
        }
      }
    }
  }

  // The exit code follows the verdict, unless the output is lost.
  claim every write_report(_, _, _, _) returned written {
    result == 3
      or result == match written.verdict {
        none => 1
        some(:safe) => 0
        some(:unsafe) => 4
        some(:unknown) => 5
      }
  }

  // If anything is protected, exit code 0 means that the leeway was still open after the search.
  claim after Forecast.advice(forecast, _, _, leeway) returned _ {
    if result == 0 and forecast.protects_anything() {
      any Process.read_clock(which) returned now {
        which is :wall and now < forecast.proposed.at + leeway
      }
    }
  }

  // Lost output is always exit code 3. Any other way to print would exit with a code of its own.
  claim never uses Stdout except [io.write_stdout]
  claim if io.write_stdout failed _ { result == 3 }

  options = cli.parse<Options>("clockchange", Env.args().map(word => word[..])) catch e {
    if e.reason is not :help { return io.report(2, "clockchange: {e} (see --help)") }
    return print_output(e.help.map(line => "{line}\n").join(""), 0)
  }

  local = zone.local(system.time_zone()) catch e { return io.report(2, "clockchange: {e}") }
  sampled = sample.read_processes(Set.of(options.pids).keys()) catch _ {
    return io.report(3, "clockchange: the clock jumped while the timers were read; try again")
  }

  found = protect.mark(sampled, options.protect) catch e {
    return io.report(2, "clockchange: --protect {e.what} matches no given process")
  }

  // Neither reading nor marking loses a process, so the report has each one that was asked for.
  prove every pid in options.pids {
    any process in found.processes { process.pid == pid }
  }

  face = ClockFace { zone: local, now: found.finished_at }
  written = write_report(options, found, face, () => found.time_now()) catch e {
    return io.report(2, "clockchange: {e.message}")
  }

  print_output(written.text(), written.verdict?.exit_code else 1)
}
