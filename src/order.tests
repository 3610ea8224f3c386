import ./machine { Tick }

fn firing(due: Nanos, at: Nanos) -> Firing { Firing { due, last_due: due, at } }

// Returns each event's timer and place.
fn places(moments: [Int], uncertainty: Span) -> List<(Int, Int)> {
  events = List.filled_by(moments.size, i => Event { timer: i, firing: firing(0, moments[i]) })
  arrange(events, uncertainty).map(row => (Int(row.event.timer), row.place))
}

test "firings are sorted, and close ones share a place" {
  expect places([], 5).is_empty()
  expect places([30, 10, 15, 21], 5) == [(1, 1), (2, 1), (3, 2), (0, 3)]
}

test "a tie is unordered even if the sampling was exact" {
  expect places([7, 7, 8], 0) == [(0, 1), (1, 1), (2, 2)]
}

test "a chain of close firings is one group" {
  expect places([0, 4, 8, 12], 5) == [(0, 1), (1, 1), (2, 1), (3, 1)]
}

test "neighbors are twice as close from half their old gap" {
  expect compare(firing(100, 100), firing(140, 120), 1).is_twice_as_close
  expect not compare(firing(100, 100), firing(140, 121), 1).is_twice_as_close
}

fn have_swapped(first: Firing, second: Firing) -> Bool {
  rows = arrange([Event { timer: 0, firing: first }, Event { timer: 1, firing: second }], 5)
  passed_by(rows, 5)[1] is not none
}

test "a swap needs a known order both before and after" {
  expect have_swapped(firing(130, 70), firing(100, 100))
  expect not have_swapped(firing(103, 70), firing(100, 100))
  expect not have_swapped(firing(130, 97), firing(100, 100))
  expect not have_swapped(firing(70, 70), firing(100, 100))
}

test "the old gap is counted from the last of the merged firings" {
  merged = Firing { due: 3, last_due: 23, at: 0, count: 3 }
  expect compare(merged, firing(33, 8), 0)
    == Neighbors { gap: 8, old_gap: 10, is_twice_as_close: false }
}

// Each timer is given as when it was due, and when it comes.
fn losers(times: [(Int, Int)], uncertainty: Span) -> List<Size> {
  moves =
    List.filled_by(times.size, timer => Move { timer, due: times[timer].0, at: times[timer].1 })
  out_of_order(moves, uncertainty).keys().sorted()
}

test "two timers lose their order if they swap or become unordered" {
  expect losers([(100, 100), (106, 70)], 5) == [0, 1]
  expect losers([(100, 100), (130, 105)], 5) == [0, 1]
  expect losers([(100, 100), (130, 106)], 5).is_empty()
}

test "timers that were unordered have no order to lose" {
  expect losers([], 5).is_empty()
  expect losers([(100, 100), (105, 70)], 5).is_empty()
}

test "the ends of a chain of close firings can lose their order" {
  expect losers([(100, 100), (104, 104), (108, 78)], 5) == [0, 2]
}

test "the timers that lose their order are those that trying each pair finds" (
  drawn: List<(Tick, Tick)>,
  slack: Tick,
) {
  uncertainty = slack % 4
  var expected = Set<Size>()
  for a, first in drawn {
    for b, later in drawn {
      if later.0 > first.0 + uncertainty and not (later.1 > first.1 + uncertainty) {
        expected.extend([a, b])
      }
    }
  }

  expect losers(drawn.map(((due, at)) => (Int(due), Int(at))), uncertainty)
    == expected.keys().sorted()
}
