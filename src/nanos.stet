// Times as the kernel's timers count them, in nanoseconds. A Duration only has microseconds, and
// rounding an interval would add up over its repeats. The kernel's own values fill 64 bits, so sums
// of them need more.

// A length of time, or a moment that is counted from 1970.
pub type Nanos = i128

// A length of time that can't be negative.
pub type Span = i128 where it >= 0

pub const second = 1_000_000_000

pub fn of_duration(duration: Duration) -> Nanos { i128(duration.micros()) * 1000 }
pub fn of_moment(moment: Moment) -> Nanos { of_duration(moment - Moment.epoch()) }
pub fn to_moment(moment: Nanos) -> Moment { Moment.epoch() + Int(moment.floor_div(1000)) * 1us }
