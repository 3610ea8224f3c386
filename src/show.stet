// Writes times for a person to read. Digits that don't fit are cut off.
import zone { Zone }
import ./nanos { Nanos, Span, second }

const large_units: List<(Int, Text)> = [
  (86_400 * second, "d"),
  (3600 * second, "h"),
  (60 * second, "m"),
]

const small_units: List<(Int, Text)> = [(second, "s"), (1_000_000, "ms"), (1000, "us")]

// As in "1h30m", "2m0.25s" or "23.5us".
pub fn length(span: Span) -> Text {
  if span == 0 { return "0s" }
  if span >= 60 * second { return long_length(span) }
  for (unit, name) in small_units {
    if span >= unit { return "{decimal(span, unit)}{name}" }
  }

  "{span}ns"
}

fn long_length(span: Span) -> Text {
  var text = "", left = span
  for (unit, name) in large_units {
    if left >= unit { text.add("{left / unit}{name}") }
    left %= unit
  }

  if left >= 1_000_000 { text.add("{decimal(left, second)}s") }
  text
}

// Has up to three decimal places.
fn decimal(span: Span, unit: Int) -> Text {
  thousandths = Int(span * 1000 / unit)
  var text = "{thousandths / 1000}.{(thousandths % 1000).zero_pad(3)}"
  while text.ends_with("0") { _ = text.pop() }
  text.trim_suffix(".")
}

// Shows local times, with the date unless it's that of `now`. One that occurs twice, as when
// daylight saving time ends, has its offset from UTC too.
pub data ClockFace { zone: Zone, now: Nanos }

pub fn ClockFace.to_the_second(self, moment: Nanos) -> Text { @format("%T", moment) }
pub fn ClockFace.to_the_millisecond(self, moment: Nanos) -> Text { @format("%T%.3f", moment) }

// Always has the date and the offset from UTC.
pub fn ClockFace.timestamp(self, moment: Nanos) -> Text {
  @zone.format("%FT%T%:z", nanos.to_moment(moment))
}

fn ClockFace.format(self, pattern: Str, moment: Nanos) -> Text {
  instant = nanos.to_moment(moment)
  var time = @zone.format(pattern, instant)
  if @zone.to_moment(@zone.to_local(instant)) is :ambiguous(_, _) {
    time.add(@zone.format("%:z", instant))
  }

  date = @zone.format("%F", instant)
  if date == @zone.format("%F", nanos.to_moment(@now)) { time } else { "{date} {time}" }
}
