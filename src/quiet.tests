import ./change { Change }
import ./fixtures { unprotected }
import ./harm { Harm, harm_to }
import ./machine { SmallAction, SmallTimer, Tick }
import ./timer { Timer }

// Returns when the quietest window begins and ends, and its harm.
fn quietest(
  others: [Timer],
  action: Action,
  leeway: Span = 10,
  protected: [Timer] = [],
) -> (Nanos, Nanos, Harm) {
  search = Search { action, start: 0, stride: 10, slots: 100, leeway, uncertainty: 1 }
  marked = protected.map(timer => MarkedTimer { timer, is_protected: true })
  window = search.quietest(marked + others.map(unprotected))
  (search.start_of(window.first_slot), search.end_of(window.last_slot), window.rating.harm)
}

test "with nothing to disturb, the time is now" {
  expect quietest([Timer { clock: :monotonic, due: 50 }], :step(300)) == (0, 1000, Harm {})
}

test "it waits for a timer that fires once" {
  expect quietest([Timer { clock: :wall, due: 55 }], :step(-300)) == (60, 1000, Harm {})
}

test "it finds the first gap that a sleep fits in" {
  timers = [Timer { clock: :boot, due: 95, interval: 300 }, Timer { clock: :wall, due: 205 }]

  expect quietest(timers, :sleep(150)) == (210, 240, Harm {})
  expect quietest(timers, :sleep(150), leeway: 100) == (400, 540, Harm {})
}

test "a large step goes between bunching with the last firing and with the next" {
  expect quietest([Timer { clock: :wall, due: 595, interval: 600 }], :step(400))
    == (300, 490, Harm { overtaken: 1 })
}

test "a sleep that an alarm would end is the last choice" {
  timers = [Timer { clock: :boot_alarm, due: 45 }, Timer { clock: :boot, due: 99, interval: 10 }]
  expect quietest(timers, :sleep(100)).0 == 50
}

test "no instant in the window is worse than reported, whatever the real deadlines" (
  sampled: List<(SmallTimer, Tick)>,
  action: SmallAction,
) {
  search = Search {
    action: action.real(),
    start: 0,
    stride: 2,
    slots: 12,
    leeway: 3,
    uncertainty: 2,
  }

  window = search.quietest(sampled.map(((timer, _)) => unprotected(timer.real())))
  for at in Int(search.start_of(window.first_slot))..=Int(search.end_of(window.last_slot)) {
    var total = Harm {}
    for (timer, error) in sampled {
      real = Timer { ..timer.real(), due: timer.due - error % 3 }
      total = total.plus(harm_to(real, Change { action: search.action, at }))
    }

    expect not total.is_worse_than(window.rating.harm)
  }
}

test "one protected timer outweighs any number of others" {
  news = Timer { clock: :wall, due: 125, interval: 100 }
  chores = List.filled(50, Timer { clock: :boot_alarm, due: 45 })
  expect quietest([news] + chores, :sleep(90)).0 == 50
  expect quietest(chores, :sleep(90), protected: [news]) == (0, 30, Harm { alarms: 50 })
}

test "the window ends when the verdict changes, though the harm doesn't" {
  song = Timer { clock: :monotonic, due: 55, interval: 200 }
  expect quietest([], :step(300), protected: [song]) == (0, 50, Harm {})
}
