fn ticks_of(timetable: Timetable) -> List<Tick> {
  List.filled_by(timetable.turns, turn => timetable.tick_of(turn))
}

expect ticks_of(Timetable.spread(3, 5)) == [0, 2, 4]
expect ticks_of(Timetable.spread(2, 5)) == [1, 3]
expect ticks_of(Timetable.spread(2, 8, 0)) == [0, 4]
expect ticks_of(Timetable.spread(2, 8, whole_wait / 4)) == [1, 5]
expect ticks_of(Timetable.spread(2, 8, whole_wait - 1)) == [3, 7]
expect ticks_of(Timetable.of_runs([(0, 2), (3, 1)], 4)) == [0, 0, 3]

fn check_counts(timetable: Timetable) {
  ticks = ticks_of(timetable)
  for tick in 0..=timetable.ticks {
    expect timetable.turns_before(tick) == ticks.count(other => other < tick)
  }
}

test "the turns before a tick are those that fall earlier" {
  ticks = each(0..12)
  wait = each(0, whole_wait / 3, half_wait, whole_wait - 1)
  check_counts(Timetable.spread(each(0..=ticks), ticks, wait))
  check_counts(Timetable.of_runs([(1, 3), (2, 1), (5, 2)], 7))
}

test "the longest round doesn't overflow" {
  most = Size.largest()
  timetable = Timetable.spread(most - 1, most)
  expect timetable.tick_of(most - 2) == most - 1
  expect timetable.turns_before(most - 1) == most - 2
}

test "nor does the round with the most ticks" {
  timetable = Timetable.spread(Size.largest(), most_ticks, whole_wait - 1)
  expect timetable.tick_of(Size.largest() - 1) == most_ticks - 1
  expect timetable.turns_before(most_ticks - 1) == Size.largest() - 1
}
