import ./fake_proc { plain_file, timer_file }

fn timer_on(clock_id: Int, flags: Str) -> Timer {
  :pending(timer) = parse(timer_file(clock_id, flags, "1, 0"), 0) else panic("it isn't pending")
  timer
}

test "a pending timer is due its remaining time after it was read" {
  expect parse(timer_file(0, "01", "98, 799297197", "10, 5"), 1000)
    == :pending(Timer { clock: :wall, due: 98_799_298_197, interval: 10_000_000_005 })
}

test "each clock id is known" {
  flags = each("00", "01")
  expect timer_on(1, flags).clock == :monotonic
  expect timer_on(7, flags).clock == :boot
  expect timer_on(8, flags).clock == :wall_alarm
  expect timer_on(9, flags).clock == :boot_alarm
}

test "a relative CLOCK_REALTIME timer is steady" {
  expect timer_on(0, "00").clock == :monotonic
  expect timer_on(0, "01").clock == :wall
}

test "only an absolute timer on the wall clock is told of a jump" {
  expect timer_on(each(0, 8), "03").is_told
  expect not timer_on(each(0, 8), each("01", "02")).is_told
  expect not timer_on(each(1, 7, 9), "03").is_told
}

test "the kernel's largest values fit" {
  largest = "9223372036, 854775807"
  expect parse(timer_file(1, "00", largest, largest), 1) is :pending(timer)
    and timer.due == i128(Int.max_value()) + 1
    and timer.interval == Int.max_value()
}

test "a time that is beyond the kernel's range isn't believed" {
  too_large = each("9223372036, 854775808", "9372854775807, 0")
  expect parse(timer_file(1, "00", too_large), 0) == :malformed
  expect parse(timer_file(1, "00", "1, 0", too_large), 0) == :malformed
}

test "a timer with no time left isn't pending" {
  expect parse(timer_file(1, "00", "0, 0"), 0) == :idle
  expect parse(timer_file(1, "00", "0, 0", ticks: 1), 0) == :idle
  expect parse(timer_file(1, "00", "0, 0", "5, 0", ticks: each(0, 1)), 0) == :unread
}

test "other descriptors aren't timers" { expect parse(each("", plain_file), 0) == :not_a_timer }

test "a timer that can't be understood isn't guessed at" {
  expect parse(timer_file(11, "00", "1, 0"), 0) == :malformed
  expect parse(timer_file(1, "09", "1, 0"), 0) == :malformed
  expect parse(timer_file(1, "00", each("1", "-1, 0", "1, 1000000000")), 0) == :malformed
}

test "a file that is cut short is never pending" {
  whole = timer_file(0, "01", "98, 799297197", "10, 5")
  expect parse(whole[..each(0..whole.size - 1)], 0) is :not_a_timer | :malformed
}
