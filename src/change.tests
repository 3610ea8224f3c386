import ./machine { SmallAction, SmallTimer, Tick, Wakeup }

test "firings match a machine that runs tick by tick" (
  small: List<SmallTimer>,
  action: SmallAction,
  at: Tick,
) {
  timers = small.map(timer => timer.real())
  change = Change { action: action.real(), at }.cut_short_by(timers)
  for index, expected in machine.wakeups(small, action, at) {
    found = change.firings(timers[index], 4, 1000)
    expect found.map(firing => Wakeup { at: Int(firing.at), count: Int(firing.count) })
      == expected.first_items(4)
  }
}

test "a step forward merges the firings that it jumps over" {
  change = Change { action: :step(25), at: 0 }
  expect change.firings(Timer { clock: :wall, due: 3, interval: 10 }, 2, 1000)
    == [Firing { due: 3, last_due: 23, at: 0, count: 3 }, Firing { due: 33, last_due: 33, at: 8 }]
}

test "a step back doesn't repeat a firing" {
  change = Change { action: :step(-25), at: 5 }
  expect change.firings(Timer { clock: :wall, due: 3, interval: 10 }, 1, 1000)
    == [Firing { due: 13, last_due: 13, at: 38 }]
}

test "a firing that crosses the horizon is kept, whichever way it goes" {
  timer = Timer { clock: :wall, due: 10, interval: 10 }
  forward = Change { action: :step(5), at: 0 }
  back = Change { action: :step(-50), at: 0 }
  expect forward.firings(timer, 9, forward.caught_up_at([timer], 25)).map(f => f.at) == [5, 15, 25]
  expect back.firings(timer, 9, back.caught_up_at([timer], 25)).map(f => f.at) == [60, 70]
}

test "a sleep delays a monotonic timer, and holds back the others until it ends" {
  change = Change { action: :sleep(50), at: 0 }
  expect change.fires_at(:monotonic, 10) == 60
  expect change.fires_at(each(TimerClock.wall, TimerClock.boot), 10) == 50
  expect change.fires_at(each(TimerClock.wall, TimerClock.boot), 70) == 70
}

test "the first alarm ends a sleep" {
  timers = [Timer { clock: :wall_alarm, due: 30 }, Timer { clock: :boot_alarm, due: 20 }]
  expect Change { action: :sleep(50), at: 5 }.cut_short_by(timers).end() == 20
  expect Change { action: :sleep(10), at: 5 }.cut_short_by(timers).end() == 15
}
