// What a report has to hold, as the claims state it.
part of report

// The section has a row that begins with this name.
pub spec fn Section.names(self, name: [u8]) -> Bool {
  any row in @rows { row.size > 0 and row[0].bytes == name }
}

// The section has a row with this title that says just "safe".
pub spec fn Section.calls_safe(self, title: [u8]) -> Bool {
  any row in @rows {
    row is [first, verdict] and first.bytes == title and verdict == "safe"
  }
}

// Each of the process's pending timers is under Timers, though a brief report may leave out one
// that is neither protected nor moved. All that is unknown of the process is under Unknown.
pub spec fn Report.accounts_for(
  self,
  process: ProcessSample,
  made: Forecast,
  is_brief: Bool,
) -> Bool {
  has_unknowns = any section in @sections { section.has_unknowns_of(process, made.proposed.at) }
  (has_unknowns or not process.has_unknowns(made.proposed.at))
    and every pending in process.pending {
      is_protected = process.is_protected or process.protected_fds.has(pending.fd)
      if not is_brief or is_protected or made.may_move(pending.timer) {
        @has_timer(process.shown_fd(pending.fd))
      }
    }
}

// Timers has a row for each of this many timers, or else says how many it leaves out.
pub spec fn Report.adds_up_to(self, timers: Int) -> Bool {
  timers == 0
    or any section in @sections { section.title == "Timers" and section.adds_up_to(timers) }
}

pub spec fn Section.adds_up_to(self, timers: Int) -> Bool {
  left_out = timers - max(@rows.size - 1, 0)
  if @footnote is some(line) { line.starts_with("{left_out} timer") } else { left_out == 0 }
}

pub spec fn Report.unknown(self) -> [Section] {
  @sections.filter(section => section.title == "Unknown")
}

pub spec fn Report.has_timer(self, name: [u8]) -> Bool {
  any section in @sections { section.title == "Timers" and section.names(name) }
}

pub spec fn Section.has_unknowns_of(self, process: ProcessSample, change_at: Nanos) -> Bool {
  @title == "Unknown"
    and (if process.pending.is_empty() { @names(process.shown()) })
    and (if process.posix_timers > 0 { @counts_posix_timers_of(process) })
    and (every fd in process.unread { @names(process.shown_fd(fd)) })
    and (every fd in process.unreadable { @names(process.shown_fd(fd)) })
    and every pending in process.pending {
      if pending.timer.is_over_at(change_at) { @names(process.shown_fd(pending.fd)) }
    }
}

spec fn Section.counts_posix_timers_of(self, process: ProcessSample) -> Bool {
  any row in @rows {
    row is [name, said]
      and name.bytes == process.shown()
      and said.starts_with("has {process.posix_timers} POSIX timer")
  }
}

// Picking rows by their effects is the same as picking them by what is printed under EFFECT.
proof fn effect_is_last_cell(rows: [TimerRow]) {
  claim rows.filter(row => row.effect != on_time).map(row => row.cells())
    == rows.map(row => row.cells()).filter(row => row.get(4) != "on time")

  if rows.size > 0 { effect_is_last_cell(rows[..rows.size - 1]) }
}
