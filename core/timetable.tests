fn ticks_of(timetable: Timetable) -> List<Size> {
  List.filled_by(timetable.turns, turn => timetable.tick_of(turn))
}

expect ticks_of(Timetable.spread(3, 5)) == [0, 2, 4]
expect ticks_of(Timetable.spread(2, 5)) == [1, 3]
expect ticks_of(Timetable.of_runs([(0, 2), (3, 1)], 4)) == [0, 0, 3]

fn check_counts(timetable: Timetable) {
  ticks = ticks_of(timetable)
  for tick in 0..=timetable.ticks {
    expect timetable.turns_before(tick) == ticks.count(other => other < tick)
  }
}

test "the turns before a tick are those that fall earlier" {
  ticks = each(0..12)
  check_counts(Timetable.spread(each(0..=ticks), ticks))
  check_counts(Timetable.of_runs([(1, 3), (2, 1), (5, 2)], 7))
}

test "the longest round doesn't overflow" {
  most = Size.largest()
  timetable = Timetable.spread(most - 1, most)
  expect timetable.tick_of(most - 2) == most - 1
  expect timetable.turns_before(most - 1) == most - 2
}
