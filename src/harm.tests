import ./machine { SmallAction, SmallTimer, Tick }

// Judges a timer by what its program would see on the model machine.
fn observed_harm(timer: SmallTimer, action: SmallAction, at: Tick) -> Harm {
  usual = machine.wakeups([timer], :step(0), at)[0]
  changed = machine.wakeups([timer], action, at)[0]
  first = changed.first() else return Harm {}
  due = usual[0].at
  end = if action is :sleep(length) { at + length } else { at }
  if first.at < end { return Harm { alarms: 1 } }
  if first.count > 1 { return Harm { lost: first.count - 1 } }

  var moments = changed.map(wakeup => wakeup.at)
  if timer.interval > 0 and due - timer.interval <= at { moments.insert(0, due - timer.interval) }
  for i in 1..moments.size {
    if 2 * (moments[i] - moments[i - 1]) <= timer.interval { return Harm { bunched: 1 } }
  }

  if first.at == end { return Harm { overtaken: 1 } }
  if first.at != due { Harm { moved: 1 } } else { Harm {} }
}

test "the harm is what a program would see" (timer: SmallTimer, action: SmallAction, at: Tick) {
  expect harm_to(timer.real(), Change { action: action.real(), at })
    == observed_harm(timer, action, at)
}

// The timer is due at 60, 120 and so on.
fn stepped(amount: Nanos, at: Nanos) -> Outcome {
  timer = Timer { clock: :wall, due: 60, interval: 60 }
  outcome(Change { action: :step(amount), at }, timer) else panic("the timer repeats")
}

test "a firing can come too soon after the last, or too soon before the next" {
  expect stepped(40, 10).close_gap == 20
  expect stepped(40, 35).close_gap is none
  expect stepped(40, 55).close_gap == 25
}

test "a step back is late, and never bunches" {
  expect stepped(-500, each(0..60))
    == Outcome { ends_sleep: false, delay: 500, is_overtaken: false, lost: 0, close_gap: none }
}

test "one worse harm outweighs any amount of a milder one" {
  ladder = [
    Harm { moved: 9 },
    Harm { overtaken: 8 },
    Harm { bunched: 7 },
    Harm { lost: 6 },
    Harm { alarms: 1 },
  ]

  a = each(0..5)
  b = each(0..5)
  expect ladder[a].is_worse_than(ladder[b]) == (a > b)
}

test "the worst harm is that of the worst moment" (
  small: SmallTimer,
  action: SmallAction,
  first: Tick,
  length: Tick,
) {
  var worst = Harm {}
  for at in first..=first + length {
    harm = harm_to(small.real(), Change { action: action.real(), at })
    if harm.is_worse_than(worst) { worst = harm }
  }

  expect worst_harm_to(small.real(), action.real(), first, first + length) == worst
}
