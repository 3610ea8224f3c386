// Finds what each --protect stands for.
import unicode
import ./sample { ProcessSample, Sample }

// This --protect is empty, or matches none of the processes.
pub data NoMatch { what: Text }

type Program = id(Int) | name(Text)

// With no `fd`, it's the whole of each process.
data Target { program: Program, fd: Int? }

fn parse(what: Str) -> Target? {
  if what.cut_last(':') is (program, some(suffix)) and is_digits(suffix) {
    return Target { program: try parse_program(program), fd: try suffix.parse_digits(10) }
  }

  Target { program: try parse_program(what), fd: none }
}

fn parse_program(text: Str) -> Program? {
  if text.is_empty() { return none }
  if is_digits(text) { :id(try text.parse_digits(10)) } else { :name(text) }
}

fn is_digits(text: Str) -> Bool {
  not text.is_empty() and text.bytes.all(byte => byte.is_digit())
}

// The report's tables replace some characters, so the name goes through one too.
fn shown_name(process: ProcessSample) -> Text {
  unicode.format_table([[process.name else ""]], []).trim_suffix("\n")
}

// Returns the sample with all that is asked for marked as protected.
pub fn mark(take sample: Sample, asked_for: [Text]) -> Sample {
  claim if succeeds {
    result.processes.size == sample.processes.size
      and every i, process in sample.processes { result.processes[i].pid == process.pid }
  }

  names = sample.processes.map(shown_name)
  for what in asked_for {
    target = parse(what) else fail NoMatch { what }
    var is_matched = false
    for index, edit process in sample.processes {
      matches = match target.program {
        :id(pid) => process.pid == pid
        :name(name) => names[index] == name
      }

      if not matches { continue }
      is_matched = true
      match target.fd {
        some(fd) => process.protected_fds.add(fd)
        none => process.is_protected = true
      }
    }

    if not is_matched { fail NoMatch { what } }
  }

  sample
}
