// Reads what a printed report says.
import time

pub const quietest_title = "Quietest moment, for the timers above"
pub const may_be_set_again = "fires before the change; its program may set it again"
pub const no_pending_timer = "no pending timer could be read; it may keep time in another way"
pub const one_posix_timer = "has 1 POSIX timer, whose next time Linux doesn't show"
pub const one_left_out = "1 timer that is on time is left out."
pub const too_late = "unknown: the leeway ended before the report was ready"

pub fn titles(report: Str) -> List<Text> {
  report.split_text("\n\n").map(part => "{part.lines()[0]}")[1..]
}

// Returns the cells of each line below a title, or nothing if there's no such section.
pub fn printed_rows(report: Str, title: Str) -> List<List<Text>> {
  (_, some(rest)) = report.cut_text("\n\n{title}\n") else return []
  rest.cut_text("\n\n").0.lines().map(line => {
    line.split_text("  ").filter(cell => not cell.is_blank()).map(cell => "{cell.trim()}")
  })
}

pub fn effects(report: Str) -> List<Text> { printed_rows(report, "Timers")[1..].map(row => row[4]) }

// Returns each line under Timers, with just the name and the effect of a row.
pub fn brief_lines(report: Str) -> List<Text> {
  printed_rows(report, "Timers")
    .map(row => if row.size == 1 { row[0] } else { "{row[0]} {row[4]}" })
}

// Returns each row's timer and notes.
pub fn printed_notes(report: Str, title: Str) -> List<Text> {
  printed_rows(report, title)[1..].map(row => row[3..].join(" "))
}

// Returns the seconds after midnight at which the printed window begins and ends.
pub fn printed_window(report: Str) -> List<Int> {
  printed_rows(report, quietest_title)[0][1]
    .replace(",", "")
    .words()
    .filter_map(word => time.parse("1970-01-01T{word}Z")?.seconds())
}

// Returns what "Protected then" and "Protected as proposed" say, if the report has them.
pub fn printed_verdicts(report: Str) -> List<Text> {
  printed_rows(report, quietest_title)
    .filter(row => row[0].starts_with("Protected"))
    .map(row => row[1])
}
