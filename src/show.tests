import zone { Offset }

test "a length has the units that suit it" {
  expect length(0) == "0s"
  expect length(999) == "999ns"
  expect length(23_500) == "23.5us"
  expect length(16_666_667) == "16.666ms"
  expect length(10 * second) == "10s"
  expect length(60 * second + 999_999) == "1m"
  expect length(120 * second + 250_000_000) == "2m0.25s"
  expect length(5400 * second) == "1h30m"
  expect length(Int.max_value()) == "106751d23h47m16.854s"
}

test "a time is local, and has its date if that isn't today's" {
  berlin = zone.parse_posix("CET-1CEST,M3.5.0,M10.5.0/3") else panic("it's a valid rule")
  face = ClockFace { zone: berlin, now: 0 }
  expect face.to_the_millisecond(61 * second + 999_999_999) == "01:01:01.999"
  expect face.to_the_second(23 * 3600 * second) == "1970-01-02 00:00:00"
  expect face.timestamp(200 * 86_400 * second) == "1970-07-20T02:00:00+02:00"
}

type Quarters = Int where -10 <= it <= 10  // Of an hour.
type Nudge = Int where -1 <= it <= 1       // In nanoseconds.

const quarter = 900 * second

test "a time names one moment, and has an offset just if it would name two without" (
  before: Quarters,
  after: Quarters,
  since_change: Quarters,
  nudge: Nudge,
  is_today: Bool,
) {
  noon: Nanos = 20_000 * 96 * quarter + 48 * quarter
  first = Offset { seconds: 900 * before, name: "A" }
  later = Offset { seconds: 900 * after, name: "B" }
  local = Zone.from_changes(first, [(nanos.to_moment(noon), later)])
  face = ClockFace { zone: local, now: if is_today { noon } else { 0 } }

  // The clocks change at noon in UTC. These are all the moments at which they read as at this one.
  moment = noon + since_change * quarter + nudge
  reading = moment + quarter * if moment < noon { before } else { after }
  occurs_twice = reading - before * quarter < noon and reading - after * quarter >= noon

  offset = (if moment < noon { first } else { later }).format("%:z", Moment.epoch())
  for (shown, pattern) in [
    (face.to_the_second(moment), "%T"),
    (face.to_the_millisecond(moment), "%T%.3f"),
  ] {
    plain = zone.format(if is_today { pattern } else { "%F {pattern}" }, nanos.to_moment(reading))
    expect shown == if occurs_twice { plain + offset } else { plain }
  }
}
