// Parses a file of /proc/PID/fdinfo. For a timer descriptor, Linux adds these lines:
//
//     clockid: 0
//     ticks: 0
//     settime flags: 01
//     it_value: (98, 799297197)
//     it_interval: (10, 0)
import ./nanos { Nanos, Span, second }
import ./timer { Timer, TimerClock }

pub type Descriptor =
  | not_a_timer
  | pending(Timer)
  | idle       // A timer with no time left and no interval.
  | unread     // One with just an interval. Unless it was stopped, it's set again once it's read.
  | malformed  // A timer with a clock or a line that this program doesn't know.

const absolute_flag = 1       // TFD_TIMER_ABSTIME
const cancel_on_set_flag = 2  // TFD_TIMER_CANCEL_ON_SET

// Linux counts a relative CLOCK_REALTIME timer on the monotonic clock, though it still shows
// `clockid: 0`. It doesn't do that for CLOCK_REALTIME_ALARM.
table clock_of(clock_id: Int, is_absolute: Bool) -> TimerClock? {
  0 | true  => :wall
  0 | false => :monotonic
  1 | _     => :monotonic
  7 | _     => :boot
  8 | _     => :wall_alarm
  9 | _     => :boot_alarm
  _ | _     => none
}

// `read_at` is the moment from which the timer's remaining time is counted.
pub fn parse(text: Str, read_at: Nanos) -> Descriptor {
  if field(text, "clockid:") is none { return :not_a_timer }
  parse_timer(text, read_at) else :malformed
}

fn parse_timer(text: Str, read_at: Nanos) -> Descriptor? {
  clock_id = try (try field(text, "clockid:")).to_int()
  flags = try (try field(text, "settime flags:")).parse_digits(8)
  remaining = try parse_timespec(try field(text, "it_value:"))
  interval = try parse_timespec(try field(text, "it_interval:"))
  is_absolute = (flags & absolute_flag) != 0
  clock = try clock_of(clock_id, is_absolute)

  // The ticks can't tell whether it was stopped, since a timer that is just firing has none yet.
  if remaining == 0 {
    return if interval > 0 { :unread } else { :idle }
  }

  is_told = is_absolute and not clock.is_steady and (flags & cancel_on_set_flag) != 0
  :pending(Timer { clock, due: read_at + remaining, interval, is_told })
}

fn field(text: Str, name: Str) -> Str? {
  for line in text.split('\n') {
    if line.strip_prefix(name) is some(value) { return value.trim() }
  }

  none
}

// Parses "(SECONDS, NANOSECONDS)", which Linux keeps in signed 64-bit nanoseconds.
fn parse_timespec(text: Str) -> Span? {
  inside = try (try text.strip_prefix("(")).strip_suffix(")")
  (whole, fraction) = inside.cut(',')
  seconds = try whole.to_u64()
  nanoseconds = try (try fraction).trim().to_u64()
  total = i128(seconds) * second + i128(nanoseconds)
  if nanoseconds >= second or total > Int.max_value() { return none }
  total
}
