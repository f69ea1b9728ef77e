const size = 12

type Index = Int where 0 <= it <= size
type Lap = Int where 0 <= it <= 2

test "each item is skipped from the lap that it was first withdrawn in" (
  ranges: List<(Index, Index, Lap)>,
  lap: Lap,
) {
  var withdrawals = Withdrawals.new(), skipped_from = List<Int?>.filled(size, none)
  for (from, to, first_lap) in ranges {
    withdrawals.add(from, to, first_lap)
    for index in from..to { skipped_from[index] = skipped_from[index] else first_lap }
  }

  var kept = 0
  for index, first_lap in skipped_from {
    is_skipped = (first_lap else last_lap) <= lap
    expect withdrawals.is_skipped(lap, index) == is_skipped
    expect withdrawals.kept_before(lap, index) == kept
    if not is_skipped {
      expect withdrawals.kept_after(lap, kept) == index
      kept += 1
    }
  }
}

test "items that are withdrawn one after another share a range" {
  var withdrawals = Withdrawals.new()
  for index in [5, 6, 4, 8, 7] { withdrawals.add(index, index + 1, 0) }
  expect withdrawals.ranges == [Range { from: 4, to: 9, lap: 0 }]
}
