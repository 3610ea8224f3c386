import ./fixtures { unprotected }
import ./machine { SmallAction, SmallTimer, Tick }
import ./timer { TimerClock }

fn protected(clock: TimerClock, due: Nanos, interval: Span = 0) -> MarkedTimer {
  MarkedTimer { timer: Timer { clock, due, interval }, is_protected: true }
}

// The leeway is from 0 to 10, and the uncertainty is 2.
fn judge(action: Action, timers: [MarkedTimer], has_unknowns: Bool = false) -> Text {
  slot = Slot { action, start: 0, leeway: 10, uncertainty: 2 }
  verdict = slot.rate(timers, has_unknowns).verdict
  "{verdict.name} {slot.causes(verdict, timers)}"
}

test "being early or late is allowed in a step, and not in a sleep" {
  timers = [protected(:wall, 500), protected(:monotonic, 100)]
  expect judge(:step(each(30, -30)), timers) == "safe []"
  expect judge(:sleep(30), timers) == "unsafe [1]"
}

test "a timer is judged by its worst instant, allowing for the uncertainty" {
  expect judge(:step(30), [protected(:wall, 42)]) == "unsafe [0]"
  expect judge(:step(30), [protected(:wall, 43)]) == "safe []"
}

test "a timer is unknown if it's spent, or may fire during the leeway" {
  expect judge(:step(30), [protected(:boot, each(-5, 0, 1, 12))]) == "unknown [0]"
  expect judge(:step(30), [protected(:boot, 13), protected(:boot, 0, 13)]) == "safe []"
}

test "unsafe comes before unknown, and only names its own causes" {
  expect judge(:step(30), [protected(:wall, 500)], has_unknowns: true) == "unknown []"
  expect judge(:step(30), [protected(:wall, 0), protected(:wall, 20)], true) == "unsafe [1]"
}

test "order only counts between protected timers" {
  song = protected(:monotonic, 100)
  expect judge(:step(30), [protected(:wall, 120), song]) == "unsafe [0, 1]"
  expect judge(:step(30), [protected(:wall, 120), unprotected(song.timer)]) == "safe []"
}

test "a sleep is judged whole, though an alarm would end it" {
  expect judge(:sleep(100), [
    unprotected(Timer { clock: :boot_alarm, due: 20 }),
    protected(:wall, 50),
  ]) == "unsafe [1]"
}

test "the verdict outweighs harm to protected timers, which outweighs any other" {
  (none_at_all, least, most) = (Harm {}, Harm { moved: 1 }, Harm { alarms: 1000 })
  ladder = [
    Rating { verdict: :safe, protected_harm: none_at_all, harm: none_at_all },
    Rating { verdict: :safe, protected_harm: none_at_all, harm: most },
    Rating { verdict: :safe, protected_harm: least, harm: least },
    Rating { verdict: :unknown, protected_harm: none_at_all, harm: none_at_all },
    Rating { verdict: :unknown, protected_harm: least, harm: most },
    Rating { verdict: :unsafe, protected_harm: none_at_all, harm: none_at_all },
  ]

  a = each(0..6)
  b = each(0..6)
  expect ladder[a].is_worse_than(ladder[b]) == (a > b)
}

// When the model machine next wakes the timer's program. No alarm ends the sleep.
fn next_wakeup(timer: SmallTimer, action: SmallAction, at: Int) -> Int? {
  clock: TimerClock = match timer.clock {
    :wall | :wall_alarm => :wall
    :boot | :boot_alarm => :boot
    :monotonic => :monotonic
  }

  machine.wakeups([SmallTimer { ..timer, clock }], action, at)[0].first()?.at
}

type Few = Int where 0 <= it <= 3

test "the verdict and its causes are what trying each instant and each pair finds" (
  drawn: List<(SmallTimer, Bool)>,
  small: SmallAction,
  start: Tick,
  leeway: Few,
  uncertainty: Few,
) {
  action = small.real()
  last = start + leeway + uncertainty
  usual = drawn.map(((timer, _)) => next_wakeup(timer, :step(0), start))
  changed = drawn.map(((timer, _)) => next_wakeup(timer, small, start))
  var unsafe = Set<Size>(), unknown = List<Size>()
  for a, (timer, is_protected) in drawn {
    if not is_protected { continue }
    if (usual[a] else start) <= last { unknown.push(a) }
    for at in start..=last {
      done = harm.harm_to(timer.real(), Change { action, at })
      if done.is_worse_than(Harm { moved: if small is :step(_) { 1 } else { 0 } }) { unsafe.add(a) }
    }

    for b, (_, is_also_protected) in drawn {
      (some(due_a), some(due_b), some(at_a), some(at_b)) =
        (usual[a], usual[b], changed[a], changed[b]) else continue
      if is_also_protected and due_b > due_a + uncertainty and at_b <= at_a + uncertainty {
        unsafe.extend([a, b])
      }
    }
  }

  timers = drawn.map(((timer, is_protected)) => MarkedTimer { timer: timer.real(), is_protected })
  slot = Slot { action, start, leeway, uncertainty }
  verdict = slot.rate(timers, false).verdict
  expect (verdict is :unsafe) == not unsafe.is_empty()
  expect (verdict is :safe) == (unsafe.is_empty() and unknown.is_empty())
  expect slot.causes(verdict, timers)
    == if unsafe.is_empty() { unknown } else { unsafe.keys().sorted() }
}
