import ./merge { Lane, Merge }
import ./timetable { Timetable }

// Source 0 has its turn at `tick` and source 1 at the other one, and source 2 has every third
// place.
fn plan(tick: Size) -> Plan {
  var made = Plan.new(Merge.new([
    Lane { timetable: Frozen.of(Timetable.of_runs([(tick, 1)], 2)), supply: 2 },
    Lane { timetable: Frozen.of(Timetable.of_runs([(1 - tick, 1)], 2)), supply: 2 },
    Lane { timetable: Frozen.of(Timetable.of_runs([], 2)), supply: 0 },
  ]))

  made.add_pin(2, 1, between: 2, lead: 2)
  made
}

test "a plan that takes over continues each source's turns" {
  var history = History.new(3, plan(0))
  expect history.shown_before(4) == [2, 1, 1]
  history.hand_over(4, history.shown_before(4), plan(1))

  expected = [(0, 0), (1, 0), (2, 0), (0, 1), (1, 1), (0, 2), (2, 1), (1, 2), (0, 3)]
  expect history.size() == expected.size
  for position, (source, number) in expected {
    expect history.turn_at(position) == Turn { source, number }
    expect history.position_of(Turn { source, number }) == position
  }
}

test "a plan that filled no frozen position isn't kept" {
  var history = History.new(3, plan(0))
  for _ in 0..10 { history.hand_over(2, history.shown_before(2), plan(1)) }
  expect history.segments.size == 2
}
