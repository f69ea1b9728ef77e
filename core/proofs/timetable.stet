// Shows when a timetable's turns fall, and how near that is to where they aim.

part of timetable

pub spec fn ticks_rise(counts: [(Size, Size)], ticks: Int) -> Bool {
  every j in 0..counts.size {
    counts[j].0 < ticks and every i in 0..j { counts[i].0 < counts[j].0 }
  }
}

spec fn are_in_order(runs: [Run], ticks: Int) -> Bool {
  every j in 0..runs.size {
    runs[j].tick < ticks and every i in 0..j {
      runs[i].tick < runs[j].tick and runs[i].through <= runs[j].through
    }
  }
}

spec fn total_of(runs: [Run]) -> Int {
  if runs.size == 0 { 0 } else { runs[runs.size - 1].through }
}

// What turns_before returns.
pub spec fn Timetable.due_before(self, tick: Int) -> Int {
  opaque

  claim 0 <= result <= @turns
  claim if tick <= 0 { result == 0 }
  claim if tick >= @ticks { result == @turns }

  if tick >= @ticks { return @turns }
  if tick <= 0 { return 0 }
  match @shape {
    :spread(wait) if tick <= first_tick(wait) => 0
    :spread(wait) =>
      (@turns * min(tick + head_start(wait), @ticks) + @ticks - 1 - @part_of_round(wait)) / @ticks
    :runs(runs) => total_of(runs[..runs.partition_point(run => run.tick < tick)])
  }
}

// What tick_of returns.
pub spec fn Timetable.due_at(self, turn: Int) -> Int {
  opaque

  claim if 0 <= turn < @turns { 0 <= result < @ticks }

  if not 0 <= turn < @turns { return 0 }
  match @shape {
    :spread(wait) =>
      max((turn * @ticks + @part_of_round(wait)) / @turns - head_start(wait), first_tick(wait))
    :runs(runs) => runs[runs.partition_point(run => run.through <= turn)].tick
  }
}

// This is all that a merge needs to know about a timetable.
pub proof fn counts_earlier_turns(timetable: Timetable, turn: Int, tick: Int) {
  require 0 <= turn < timetable.turns
  claim (turn < timetable.due_before(tick)) == (timetable.due_at(turn) < tick)
}

// Whether it has `count` turns at each `tick` of these, and no others.
pub spec fn Timetable.has_runs(self, counts: [(Int, Int)]) -> Bool {
  :runs(runs) = @shape else return false
  runs.size == counts.size and every at, run in runs {
    run.tick == counts[at].0 and run.through == counts[..at + 1].sum(pair => pair.1)
  }
}

// The tick of the `(tick, count)` that has a turn.
pub spec fn tick_in(counts: [(Int, Int)], turn: Int) -> Int {
  last = counts.last() else return 0
  earlier = counts[..counts.size - 1]
  if turn < earlier.sum(pair => pair.1) { tick_in(earlier, turn) } else { last.0 }
}

pub proof fn Timetable.falls_in_run(self, counts: [(Int, Int)], turn: Int) {
  require @has_runs(counts), 0 <= turn < @turns
  claim @due_at(turn) == tick_in(counts, turn)

  if @shape is :runs(runs) {
    at = runs.partition_point(run => run.through <= turn)
    is_first_run_past(counts, turn, at)
  }
}

proof fn is_first_run_past(counts: [(Int, Int)], turn: Int, at: Int) {
  require 0 <= at < counts.size, counts[..at].sum(pair => pair.1) <= turn
  require every later in at..counts.size { turn < counts[..later + 1].sum(pair => pair.1) }
  claim tick_in(counts, turn) == counts[at].0

  if at < counts.size - 1 { is_first_run_past(counts[..counts.size - 1], turn, at) }
}

pub proof fn Timetable.has_only_these_runs(self, counts: [(Int, Int)], others: [(Int, Int)]) {
  require @has_runs(counts), @has_runs(others)
  claim counts == others

  prove every at in 0..counts.size { counts[at].1 == others[at].1 } by {
    prove counts[..at + 1].sum(pair => pair.1) == others[..at + 1].sum(pair => pair.1)
  }
}

// Rounding a wait down to a tick doesn't move any turn.
pub proof fn Timetable.falls_at_aim(self, turn: Int) {
  require @first_wait() is not none, 0 <= turn < @turns

  spec wait = @first_wait() else new_wait
  spec aim = (turn * whole_gap + max(wait.left, 0)) * @ticks / (whole_gap * @turns)
  claim if wait.left < 0 { @due_at(turn) == max(aim - 2, 0) }
  claim if wait.left >= 0 and fine_ticks * @turns <= @ticks { @due_at(turn) == max(aim, 1) }
  claim if wait == new_wait { @due_at(turn) == (2 * turn + 1) * @ticks / (2 * @turns) }

  prove aim == (turn * @ticks + @part_of_round(wait)) / @turns
}

pub proof fn Timetable.keeps_order(self, turn: Int, later: Int) {
  require 0 <= turn < @turns, 0 <= later < @turns
  claim if turn <= later { @due_at(turn) <= @due_at(later) }
}

// Whether just the first `count` of a source's turns in the round are over, once `cursor` is.
pub spec fn Timetable.has_had(self, source: Int, count: Int, cursor: Slot) -> Bool {
  every turn in 0..@turns {
    (turn < count) != cursor.is_before(Slot { tick: @due_at(turn), source, turn })
  }
}

// The tick that a round has reached, once `cursor` is over.
pub spec fn tick_reached(cursor: Slot, ticks: Int) -> Int { max(min(cursor.tick, ticks - 1), 0) }

// When one of a source's turns falls, counting both turns and ticks on through later rounds.
pub spec fn Timetable.time_of(self, turn: Int) -> Int {
  if @turns == 0 { 0 } else { turn / @turns * @ticks + @due_at(turn % @turns) }
}

// If a source has `share` turns in every `period` ticks, then it has that many in each period from
// any point in the round, give or take a few ticks if its wait isn't a new feed's.
pub proof fn Timetable.keeps_pace(
  self,
  source: Int,
  count: Int,
  cursor: Slot,
  share: Int,
  period: Int,
  periods: Int,
  number: Int,
) {
  require @first_wait() is not none,
    @turns > 0,
    0 <= count <= @turns,
    @has_had(source, count, cursor)
  require period * @turns == share * @ticks, number >= 0, periods >= 0, period >= 0

  spec end = tick_reached(cursor, @ticks) + periods * period
  spec slack = if @first_wait() == new_wait { 0 } else { 3 }
  claim if number < periods * share {
    @time_of(count + number) <= end + slack
  } else {
    @time_of(count + number) >= end - slack
  }

  tick = tick_reached(cursor, @ticks)
  wait = @first_wait() else new_wait
  offset = @part_of_round(wait)
  @straddles_cursor(source, count, cursor)
  turn = count + number
  aim = (turn * @ticks + offset) / @turns
  prove aim == turn / @turns * @ticks + (turn % @turns * @ticks + offset) / @turns
  prove aim - head_start(wait) <= @time_of(turn) <= aim + first_tick(wait)
  prove periods * period * @turns == periods * share * @ticks
  if number < periods * share {
    prove turn * @ticks + offset < (end + 1 + head_start(wait)) * @turns
  } else {
    prove turn * @ticks + offset >= (end - first_tick(wait)) * @turns
  }
}

// A source's last turn was no later than the cursor's tick, and its next is no earlier.
proof fn Timetable.straddles_cursor(self, source: Int, count: Int, cursor: Slot) {
  require @first_wait() is not none,
    @turns > 0,
    0 <= count <= @turns,
    @has_had(source, count, cursor)

  spec tick = tick_reached(cursor, @ticks)
  spec wait = @first_wait() else new_wait
  spec next = count * @ticks + @part_of_round(wait)
  claim tick <= first_tick(wait) or min(tick + head_start(wait), @ticks) * @turns <= next
  claim next - @ticks < (tick + 1 + head_start(wait)) * @turns
  claim count == 0 or tick >= first_tick(wait)

  if count < @turns { prove @due_at(count) >= tick }
  if count > 0 { prove @due_at(count - 1) <= tick }
}

// The moments around a tick of a new feed's ratio, which has one for each place.
spec fn coarse_instant(tick: Int, ticks: Int) -> Instant {
  require ticks > 0

  now = (tick + 1) * whole_round / ticks
  Instant { from: tick * whole_round / ticks, now, to: now + 1 }
}

// The same for any other ratio. Its first tick is before the round's first moment is over.
spec fn fine_instant(tick: Int, ticks: Int) -> Instant {
  require ticks > 0

  Instant {
    from: if tick <= 1 { 0 } else { tick * whole_round / ticks },
    now: if tick <= 0 { 0 } else { ((tick + 1) * whole_round + ticks - 1) / ticks },
    to: (tick + 3) * whole_round / ticks + 1,
  }
}

// Where a ratio's round of this many places stands, once `cursor` is over.
pub spec fn instant_of(cursor: Slot, places: Int, is_as_new: Bool) -> Instant {
  opaque

  if places <= 0 { return Instant { from: 0, now: 0, to: 0 } }
  ticks = if is_as_new { places } else { fine_ticks * places }
  tick = tick_reached(cursor, ticks)
  if is_as_new { coarse_instant(tick, ticks) } else { fine_instant(tick, ticks) }
}

pub proof fn instant_is_brief(cursor: Slot, places: Int, is_as_new: Bool) {
  require 0 <= places <= Size.largest()
  claim instant_of(cursor, places, is_as_new).is_brief(places)

  if places > 0 and not is_as_new {
    ticks = fine_ticks * places
    prove fine_instant(tick_reached(cursor, ticks), ticks).is_brief(places)
  }
}

// The same as straddles_cursor, in moments.
pub proof fn Timetable.is_near_cursor(
  self,
  source: Int,
  list: Waiting,
  cursor: Slot,
  places: Int,
  is_as_new: Bool,
) {
  require @first_wait() == list.first_wait,
    list.share == @turns,
    0 < @turns <= places <= Size.largest()
  require 0 <= list.turns_over <= @turns, @has_had(source, list.turns_over, cursor)
  require if is_as_new {
    @ticks == places and list.first_wait == new_wait
  } else {
    @ticks == fine_ticks * places
  }

  spec instant = instant_of(cursor, places, is_as_new)
  claim list.is_at(instant) and (instant.is_at_start(places) or not list.is_due())

  tick = tick_reached(cursor, @ticks)
  @straddles_cursor(source, list.turns_over, cursor)
  if is_as_new {
    is_at_coarse_instant(list, tick, @ticks)
  } else {
    is_at_fine_instant(list, tick, places)
  }
}

proof fn is_at_coarse_instant(list: Waiting, tick: Int, ticks: Int) {
  spec aim = list.left_at(0) * ticks

  require 0 < list.share <= ticks <= Size.largest(), 0 <= tick < ticks
  require list.first_wait == new_wait, list.turns_over >= 0
  require tick * list.share * whole_gap
    <= aim
    < (tick + 1) * list.share * whole_gap + whole_gap * ticks

  claim list.is_at(coarse_instant(tick, ticks))

  instant = coarse_instant(tick, ticks)
  is_no_later(list, instant.from, tick, ticks, 0)
  is_later(list, instant.to, tick + 1, ticks)
  is_no_later(list, instant.now, tick + 1, ticks, whole_gap)
}

proof fn is_at_fine_instant(list: Waiting, tick: Int, places: Int) {
  spec ticks = fine_ticks * places
  spec aim = list.left_at(0) * ticks
  spec wait = list.first_wait

  require 0 < list.share <= places <= Size.largest(), 0 <= tick < ticks, list.turns_over >= 0
  require tick <= first_tick(wait)
    or min(tick + head_start(wait), ticks) * list.share * whole_gap <= aim
  require aim - whole_gap * ticks < (tick + 1 + head_start(wait)) * list.share * whole_gap
  require list.turns_over == 0 or tick >= first_tick(wait)

  spec instant = fine_instant(tick, ticks)
  claim list.is_at(instant) and (instant.is_at_start(places) or not list.is_due())

  if tick > 1 { is_no_later(list, instant.from, tick, ticks, 0) }
  is_later(list, instant.to, tick + 3, ticks)
  prove 0 <= instant.now - instant.from and places * (instant.now - instant.from) <= whole_round / 4
  prove 0 <= instant.to - instant.now and places * (instant.to - instant.now) <= whole_round / 4
  prove list.share * (instant.now - instant.from) <= whole_gap / 4
  prove list.share * (instant.to - instant.now) <= whole_gap / 4
  if wait.left < 0 {
    // Its head start means that it's no further overdue.
    if tick > 0 {
      is_no_later(list, instant.now, min(tick + 2, ticks), ticks, 0)
    }
  } else if tick > 0 {
    // It has gained nothing more.
    is_later(list, instant.now, tick + 1, ticks)
  }
}

proof fn is_no_later(list: Waiting, moment: Int, tick: Int, ticks: Int, slack: Int) {
  require list.share > 0, ticks > 0, moment * ticks <= tick * whole_round
  require tick * list.share * whole_gap <= (list.left_at(0) + slack) * ticks
  claim list.left_at(moment) + slack >= 0
}

proof fn is_later(list: Waiting, moment: Int, tick: Int, ticks: Int) {
  require list.share > 0, ticks > 0, moment * ticks >= tick * whole_round
  require (list.left_at(0) - whole_gap) * ticks < tick * list.share * whole_gap
  claim list.left_at(moment) < whole_gap

  prove (list.left_at(0) - whole_gap) * ticks < list.share * moment * ticks
}
