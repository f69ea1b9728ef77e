test "a lap may take more turns than those after it" {
  var laps = Laps.new(3)
  laps.change(2, size: 4, turns: 4, later_turns: 2)
  expect List.filled_by(6, lap => laps.start_of(lap)) == [0, 3, 6, 10, 12, 14]
  expect laps.lap_with(9) == LapTurn { lap: 2, earlier: 3 }
  expect laps.lap_with(13) == LapTurn { lap: 4, earlier: 1 }
  expect laps.first_with(2) == 0 and laps.first_with(3) == 2
}

test "changes in one lap don't pile up" {
  var laps = Laps.new(3)
  for size in 4..10 { laps.change(2, size, turns: size, later_turns: size - 1) }
  expect laps.stretches.size == 3
}
