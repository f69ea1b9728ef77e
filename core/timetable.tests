fn ticks_of(timetable: Timetable) -> List<Tick> {
  List.filled_by(timetable.turns, turn => timetable.tick_of(turn))
}

expect ticks_of(Timetable.spread(3, 5)) == [0, 2, 4]
expect ticks_of(Timetable.spread(2, 5)) == [1, 3]
expect ticks_of(Timetable.spread(2, 32, Wait { left: whole_gap / 4 })) == [4, 20]
expect ticks_of(Timetable.spread(2, 32, Wait { left: whole_gap - 1 })) == [15, 31]

// Only an overdue list has a turn at the first tick, and its later ones are early too.
expect ticks_of(Timetable.spread(2, 32, Wait { left: 0 })) == [1, 16]
expect ticks_of(Timetable.spread(2, 32, Wait { left: -1 })) == [0, 14]
expect ticks_of(Timetable.of_runs([(0, 2), (3, 1)], 4)) == [0, 0, 3]

fn check_counts(timetable: Timetable) {
  ticks = ticks_of(timetable)
  for tick in 0..=timetable.ticks {
    expect timetable.turns_before(tick) == ticks.count(other => other < tick)
  }
}

test "the turns before a tick are those that fall earlier" {
  ticks = each(0..12)
  turns = each(0..=ticks)
  left = each(-whole_gap, -1, 0, whole_gap / 3, half_gap, whole_gap - 1)
  check_counts(Timetable.spread(turns, ticks))
  check_counts(Timetable.spread(turns, fine_ticks * max(ticks, 1), Wait { left }))
  check_counts(Timetable.of_runs([(1, 3), (2, 1), (5, 2)], 7))
}

test "the longest round doesn't overflow" {
  most = Size.largest()
  timetable = Timetable.spread(most - 1, most)
  expect timetable.tick_of(most - 2) == most - 1
  expect timetable.turns_before(most - 1) == most - 2
}

test "the round with the most ticks doesn't overflow" {
  timetable = Timetable.spread(Size.largest(), most_ticks, Wait { left: whole_gap - 1 })
  expect timetable.tick_of(Size.largest() - 1) == most_ticks - 1
  expect timetable.turns_before(most_ticks - 1) == Size.largest() - 1
}
