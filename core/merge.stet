// Merges the sources by their timetables. Turns go in order of round, then tick, then source, and
// a source that has used up its supply is passed over.
//
// How much a source has given by any time is a formula. So a turn's position is a sum over the
// sources, and the turn at a position is found by solving for the time.

import ./timetable { Timetable }

// One of a source's turns. They're numbered from 0.
pub data Turn { source: Size, number: Size }

// One source's part in a merge. `supply` is how many turns it can fill. A merge may start partway
// through a round, and `missed` is how many of the source's turns in that round are already over.
pub data Lane { timetable: Frozen<Timetable>, supply: Size, missed: Size = 0 }
  where (supply == 0 or timetable.turns > 0) and missed <= timetable.turns

pub type Merge { pub readonly lanes: List<Lane>, ticks: Size, pub readonly size: i128 }

type Time { round: Size, tick: Size }

// There's a lane for each source, and all their rounds have the same number of ticks.
pub fn Merge.new(take lanes: List<Lane>) -> Merge {
  var size: i128 = 0
  for lane in lanes { size += lane.supply }
  Merge { ticks: lanes.first()?.timetable.ticks else 0, lanes, size }
}

pub fn Merge.position_of(self, turn: Turn) -> i128 {
  require turn.source < @lanes.size and turn.number < @lanes[turn.source].supply

  time = @lanes[turn.source].time_of(turn.number)
  var position: i128 = 0
  for source in 0..@lanes.size { position += @given_ahead_of(source, turn, time) }
  position
}

pub fn Merge.turn_at(self, position: Size) -> Turn {
  require position < @size

  round = @round_at(position)
  tick = @tick_at(position, round)
  var left = position - @filled_before(round, tick)
  for source, lane in @lanes {
    earlier = lane.given_before(round, tick)
    at_tick = lane.given_before(round, tick + 1) - earlier
    if left < at_tick { return Turn { source, number: Size(earlier + left) } }
    left -= at_tick
  }

  panic("the tick that was found holds the position")
}

// Counts what each source gives before a position.
pub fn Merge.counts_before(self, position: Size) -> List<Size> {
  require position <= @size

  if position == 0 { return List.filled(@lanes.size, 0) }
  last = @turn_at(position - 1)
  time = @lanes[last.source].time_of(last.number)
  List.filled_by(@lanes.size, source => {
    if source == last.source { last.number + 1 } else { @given_ahead_of(source, last, time) }
  })
}

// Returns each lane's `missed` for a merge that takes over at a position. It carries on straight
// after the last turn that was filled, so a source that has been refilled may have the next one.
pub fn Merge.missed_at(self, position: Size) -> List<Size> {
  require position <= @size

  if position == 0 { return @lanes.map(lane => lane.missed) }
  last = @turn_at(position - 1)
  time = @lanes[last.source].time_of(last.number)
  List.filled_by(@lanes.size, source => {
    lane = @lanes[source]
    if source == last.source {
      (lane.missed + last.number) % lane.timetable.turns + 1
    } else {
      lane.timetable.turns_before(time.first_tick_behind(source, last))
    }
  })
}

// Jumps ahead as if no more sources would run out. That never overshoots, and each jump either
// lands on the answer or passes the round in which a source runs out.
fn Merge.round_at(self, position: Size) -> Size {
  var round: Size = 0
  loop {
    filled = @filled_before(round, @ticks)
    if filled > position { return round }
    round = Size(round + 1 + (position - filled) / @pace_after(round))
  }
}

fn Merge.tick_at(self, position: Size, round: Size) -> Size {
  var low: Size = 0, high = @ticks
  while high - low > 1 {
    middle = (low + high) / 2
    if @filled_before(round, middle) <= position { low = middle } else { high = middle }
  }

  low
}

// Counts the positions that are filled before a time.
fn Merge.filled_before(self, round: Size, tick: Size) -> i128 {
  var filled: i128 = 0
  for lane in @lanes { filled += lane.given_before(round, tick) }
  filled
}

// Returns the most positions that any later round fills.
fn Merge.pace_after(self, round: Size) -> i128 {
  var pace: i128 = 0
  for lane in @lanes {
    if lane.given_before(round, @ticks) < lane.supply { pace += lane.timetable.turns }
  }

  pace
}

// Counts what a source gives ahead of a turn, which falls at `time`.
fn Merge.given_ahead_of(self, source: Size, turn: Turn, time: Time) -> Size {
  if source == turn.source { return turn.number }
  @lanes[source].given_before(time.round, time.first_tick_behind(source, turn))
}

// Returns the first tick at which another source's turns go behind a turn that falls at this time.
fn Time.first_tick_behind(self, source: Size, turn: Turn) -> Size {
  if source < turn.source { @tick + 1 } else { @tick }
}

fn Lane.given_before(self, round: Size, tick: Size) -> Size {
  turns = i128(round) * @timetable.turns + @timetable.turns_before(tick)
  Size((turns - @missed).clamp(0, @supply))
}

fn Lane.time_of(self, number: Size) -> Time {
  require number < @supply

  turn = @missed + number
  Time { round: turn / @timetable.turns, tick: @timetable.tick_of(turn % @timetable.turns) }
}
