part of timetable

pub spec fn ticks_rise(counts: [(Size, Size)], ticks: Int) -> Bool {
  every j in 0..counts.size {
    counts[j].0 < ticks and every i in 0..j { counts[i].0 < counts[j].0 }
  }
}

spec fn are_in_order(runs: [Run], ticks: Int) -> Bool {
  every j in 0..runs.size {
    runs[j].tick < ticks and every i in 0..j {
      runs[i].tick < runs[j].tick and runs[i].through <= runs[j].through
    }
  }
}

spec fn total_of(runs: [Run]) -> Int {
  if runs.size == 0 { 0 } else { runs[runs.size - 1].through }
}

// What turns_before returns.
pub spec fn Timetable.due_before(self, tick: Int) -> Int {
  opaque

  claim 0 <= result <= @turns
  claim if tick <= 0 { result == 0 }
  claim if tick >= @ticks { result == @turns }

  if tick >= @ticks { return @turns }
  if tick <= 0 { return 0 }
  match @shape {
    :spread(wait) => (@turns * tick + @ticks - 1 - @part_of_round(wait)) / @ticks
    :runs(runs) => total_of(runs[..runs.partition_point(run => run.tick < tick)])
  }
}

// What tick_of returns.
pub spec fn Timetable.due_at(self, turn: Int) -> Int {
  opaque

  claim if 0 <= turn < @turns { 0 <= result < @ticks }

  if not 0 <= turn < @turns { return 0 }
  match @shape {
    :spread(wait) => (turn * @ticks + @part_of_round(wait)) / @turns
    :runs(runs) => runs[runs.partition_point(run => run.through <= turn)].tick
  }
}

// This is all that a merge needs to know about a timetable.
pub proof fn counts_earlier_turns(timetable: Timetable, turn: Int, tick: Int) {
  require 0 <= turn < timetable.turns
  claim (turn < timetable.due_before(tick)) == (timetable.due_at(turn) < tick)
}

// Whether it has `count` turns at each `tick` of these, and no others.
pub spec fn Timetable.has_runs(self, counts: [(Int, Int)]) -> Bool {
  :runs(runs) = @shape else return false
  runs.size == counts.size and every at, run in runs {
    run.tick == counts[at].0 and run.through == counts[..at + 1].sum(pair => pair.1)
  }
}

// The tick of the `(tick, count)` that has a turn.
pub spec fn tick_in(counts: [(Int, Int)], turn: Int) -> Int {
  last = counts.last() else return 0
  earlier = counts[..counts.size - 1]
  if turn < earlier.sum(pair => pair.1) { tick_in(earlier, turn) } else { last.0 }
}

pub proof fn Timetable.falls_in_run(self, counts: [(Int, Int)], turn: Int) {
  require @has_runs(counts), 0 <= turn < @turns
  claim @due_at(turn) == tick_in(counts, turn)

  if @shape is :runs(runs) {
    at = runs.partition_point(run => run.through <= turn)
    is_first_run_past(counts, turn, at)
  }
}

proof fn is_first_run_past(counts: [(Int, Int)], turn: Int, at: Int) {
  require 0 <= at < counts.size, counts[..at].sum(pair => pair.1) <= turn
  require every later in at..counts.size { turn < counts[..later + 1].sum(pair => pair.1) }
  claim tick_in(counts, turn) == counts[at].0

  if at < counts.size - 1 { is_first_run_past(counts[..counts.size - 1], turn, at) }
}

pub proof fn Timetable.has_only_these_runs(self, counts: [(Int, Int)], others: [(Int, Int)]) {
  require @has_runs(counts), @has_runs(others)
  claim counts == others

  prove every at in 0..counts.size { counts[at].1 == others[at].1 } by {
    prove counts[..at + 1].sum(pair => pair.1) == others[..at + 1].sum(pair => pair.1)
  }
}

// Rounding a wait down to a tick doesn't move any turn.
pub proof fn Timetable.falls_at_aim(self, turn: Int) {
  require @first_wait() is not none, 0 <= turn < @turns

  spec wait = @first_wait() else 0
  claim @due_at(turn) == (turn * whole_wait + wait) * @ticks / (whole_wait * @turns)
  claim if wait == half_wait { @due_at(turn) == (2 * turn + 1) * @ticks / (2 * @turns) }
}

pub proof fn Timetable.keeps_order(self, turn: Int, later: Int) {
  require 0 <= turn < @turns, 0 <= later < @turns
  claim if turn <= later { @due_at(turn) <= @due_at(later) }
}

// Whether just the first `count` of a source's turns in the round are over, once `cursor` is.
pub spec fn Timetable.has_had(self, source: Int, count: Int, cursor: Slot) -> Bool {
  every turn in 0..@turns {
    (turn < count) != cursor.is_before(Slot { tick: @due_at(turn), source, turn })
  }
}

// The tick that a round has reached, once `cursor` is over.
pub spec fn tick_reached(cursor: Slot, ticks: Int) -> Int { max(min(cursor.tick, ticks - 1), 0) }

// When one of a source's turns falls, counting both turns and ticks on through later rounds.
pub spec fn Timetable.time_of(self, turn: Int) -> Int {
  if @turns == 0 { 0 } else { turn / @turns * @ticks + @due_at(turn % @turns) }
}

// If a source has `share` turns in every `period` ticks, then it has that many in each period from
// any point in the round.
pub proof fn Timetable.keeps_pace(
  self,
  source: Int,
  count: Int,
  cursor: Slot,
  share: Int,
  period: Int,
  periods: Int,
  number: Int,
) {
  require @first_wait() is not none,
    @turns > 0,
    0 <= count <= @turns,
    @has_had(source, count, cursor)
  require period * @turns == share * @ticks, number >= 0, periods >= 0, period >= 0

  spec end = tick_reached(cursor, @ticks) + periods * period
  claim if number < periods * share {
    @time_of(count + number) <= end
  } else {
    @time_of(count + number) >= end
  }

  tick = tick_reached(cursor, @ticks)
  offset = @part_of_round(@first_wait() else 0)
  @straddles_cursor(source, count, cursor)
  turn = count + number
  prove @time_of(turn) == (turn * @ticks + offset) / @turns
  prove periods * period * @turns == periods * share * @ticks
  if number < periods * share {
    prove turn * @ticks + offset < (end + 1) * @turns
  } else {
    prove turn * @ticks + offset >= end * @turns
  }
}

// A source's last turn was no later than the cursor's tick, and its next is no earlier.
proof fn Timetable.straddles_cursor(self, source: Int, count: Int, cursor: Slot) {
  require @first_wait() is not none,
    @ticks > 0,
    0 <= count <= @turns,
    @has_had(source, count, cursor)

  spec tick = tick_reached(cursor, @ticks)
  spec next = count * @ticks + @part_of_round(@first_wait() else 0)
  claim tick * @turns <= next and next - @ticks < (tick + 1) * @turns

  if count < @turns { prove @due_at(count) >= tick }
  if count > 0 { prove @due_at(count - 1) <= tick }
}

// The moment at which a tick begins, rounded down.
pub spec fn moment_of(tick: Int, ticks: Int) -> Int {
  if ticks > 0 { tick * whole_wait / ticks } else { 0 }
}

pub proof fn tick_is_short(tick: Int, ticks_in_place: Int, places: Int) {
  require tick >= 0,
    0 < places <= Size.largest(),
    ticks_in_place == 1 or ticks_in_place == fine_ticks

  spec from = moment_of(tick, ticks_in_place * places)
  spec to = moment_of(tick + 1, ticks_in_place * places) + 1
  claim 0 <= from <= to and places * (to - from) <= whole_wait / ticks_in_place + 2 * places
}

// The same as straddles_cursor, in moments.
pub proof fn Timetable.is_near_cursor(self, source: Int, count: Int, cursor: Slot) {
  require @first_wait() is not none,
    @ticks > 0,
    0 <= count <= @turns,
    @has_had(source, count, cursor)

  spec tick = tick_reached(cursor, @ticks)
  spec next = count * whole_wait + (@first_wait() else 0)
  claim @turns * moment_of(tick, @ticks) <= next
  claim next - whole_wait < @turns * (moment_of(tick + 1, @ticks) + 1)

  @straddles_cursor(source, count, cursor)
  from = moment_of(tick, @ticks)
  to = moment_of(tick + 1, @ticks) + 1
  prove tick * @turns * whole_wait <= next * @ticks
  prove @turns * from * @ticks <= next * @ticks
  prove (next - whole_wait) * @ticks < @turns * to * @ticks
}
