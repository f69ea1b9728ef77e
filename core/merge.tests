fn lane(timetable: Timetable, supply: Size) -> Lane {
  Lane { timetable: Frozen.of(timetable), supply }
}

fn sources(merge: Merge) -> List<Size> {
  List.filled_by(Size(merge.size), position => merge.turn_at(position).source)
}

test "a source that has run out is passed over" {
  first = lane(Timetable.of_runs([(0, 2)], 2), 7)
  second = lane(Timetable.of_runs([(1, 1)], 2), 2)
  expect sources(Merge.new([first, second])) == [0, 0, 1, 0, 0, 1, 0, 0, 0]
}

test "turns go in order of round, tick and source" {
  timetables = [
    Timetable.spread(each(1, 2, 5), 6),
    Timetable.of_runs([(1, 2), (4, 1)], 6),
    Timetable.spread(3, 6),
  ]

  merge = Merge.new(timetables.map(timetable => lane(timetable, each(0, 1, 4, 11))))
  var expected = List<(Int, Int, Int, Int)>()
  for source, lane in merge.lanes {
    turns = lane.timetable.turns
    for number in 0..lane.supply {
      expected.push((number / turns, lane.timetable.tick_of(number % turns), source, number))
    }
  }

  expect merge.size == expected.size
  for position, (_, _, source, number) in expected.sorted() {
    expect merge.turn_at(position) == Turn { source, number }
    expect merge.position_of(Turn { source, number }) == position
  }
}

test "a far position is found without visiting the rounds before it" {
  trillion = 1_000_000_000_000
  merge =
    Merge.new([lane(Timetable.spread(1, 2), trillion), lane(Timetable.spread(1, 2), 9 * trillion)])
  expect merge.turn_at(2 * trillion - 2) == Turn { source: 0, number: trillion - 1 }
  expect merge.turn_at(7 * trillion) == Turn { source: 1, number: 6 * trillion }
}

test "a merge that takes over partway gives the same turns as the first would have" {
  timetables = [
    Timetable.spread(5, 6),
    Timetable.of_runs([(1, 2), (4, 1)], 6),
    Timetable.spread(3, 6),
  ]
  merge = Merge.new(timetables.map(timetable => lane(timetable, each(0, 2, 9))))
  whole = sources(merge)
  for position in 0..=whole.size {
    counts = merge.counts_before(position)
    expect counts == List.filled_by(3, source => whole[..position].count(other => other == source))
    missed = merge.missed_at(position)
    rest = Merge.new(List.filled_by(3, source => {
      before = merge.lanes[source]
      Lane { ..before, supply: before.supply - counts[source], missed: missed[source] }
    }))

    expect sources(rest) == whole[position..]
  }
}
