fn Skips.items(self, lap: Int, size: Size) -> List<Size> {
  List.filled_by(@kept_before(lap, size), count => @kept_after(lap, count))
}

test "a shortcut is for one lap, and a withdrawal for every later one too" {
  var skips = Skips.new()
  skips.withdraw(2, 3, lap: 1)
  skips.set_shortcut(1, from: 1, to: 4)
  expect skips.items(0, 6) == [0, 1, 2, 3, 4, 5]
  expect skips.items(1, 6) == [0, 4, 5]
  expect skips.items(2, 6) == [0, 1, 3, 4, 5]
}

test "a lap's shortcut can be moved or taken back" {
  var skips = Skips.new()
  skips.set_shortcut(1, from: 1, to: 4)
  skips.set_shortcut(1, from: 2, to: 4)
  expect skips.items(1, 5) == [0, 1, 4]
  skips.set_shortcut(1, from: 4, to: 4)
  expect skips.items(1, 5) == [0, 1, 2, 3, 4]
}

test "an item's visits leave out the laps that pass it" {
  var skips = Skips.new()
  skips.set_shortcut(1, from: 1, to: 3)
  skips.set_shortcut(2, from: 2, to: 4)
  skips.set_shortcut(4, from: 1, to: 5)
  expect List.filled_by(4, visits => skips.lap_after(visits, 2)) == [0, 3, 5, 6]
  expect List.filled_by(7, lap => skips.visits_before(lap, 2)) == [0, 1, 1, 1, 2, 2, 3]
  expect skips.lap_after(9, 0) == 9
}
