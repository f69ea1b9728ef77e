// Merges the sources by their timetables. Turns go in order of round, then tick, then source, and
// a source that has used up its supply is passed over.
//
// How much a source has given by any time is a formula. So a turn's position is a sum over the
// sources, and the turn at a position is found by solving for the time.

part proofs/merge, proofs/round

import ./rules/slot { Slot }
import ./timetable { Tick, Timetable, counts_earlier_turns, fine_ticks, most_ticks }
import ./wait { new_wait }

// One of a source's turns. They're numbered from 0.
pub data Turn { source: Size, number: Size }

// One source's part in a merge. `supply` is how many turns it can fill. A merge may start partway
// through a round, and `missed` is how many of the source's turns in that round are already over.
pub data Lane { timetable: Frozen<Timetable>, supply: Size, missed: Size = 0 }
  where (supply == 0 or timetable.turns > 0) and missed <= timetable.turns

pub type Merge { pub readonly lanes: List<Lane>, ticks: Tick, pub readonly size: i128 }
  claim every lane in @lanes { lane.timetable.ticks == @ticks }
  claim @size == total_supply(@lanes, @lanes.size) and 0 <= @size <= @lanes.size * Size.largest()

type Time { round: Size, tick: Tick } where tick < most_ticks

// There's a lane for each source.
pub fn Merge.new(take lanes: List<Lane>) -> Merge {
  proved require every lane in lanes { lane.timetable.ticks == lanes[0].timetable.ticks }
  claim identical(result.lanes, old lanes)

  var size: i128 = 0
  for lane in lanes { size += lane.supply }

  Merge { ticks: lanes.first()?.timetable.ticks else 0, lanes, size }
}

pub fn Merge.position_of(self, turn: Turn) -> i128 {
  require turn.source < @lanes.size and turn.number < @lanes[turn.source].supply
  claim result == @place(turn.source, turn.number) and 0 <= result < @size

  time = @lanes[turn.source].time_of(turn.number)
  var position: i128 = 0
  for source in 0..@lanes.size { position += @given_ahead_of(source, turn, time) }

  position
}

pub fn Merge.turn_at(self, position: Size) -> Turn {
  require position < @size
  claim never panics
  claim terminates
  claim @has(result.source, result.number) and @place(result.source, result.number) == position

  round = @round_at(position)
  tick = @tick_at(position, round)
  var left = position - @filled_before(round, tick)
  for source, lane in @lanes {
    invariant left >= 0
    invariant position - left == filled_up_to(self, round, tick, source)

    earlier = lane.given_before(round, tick)
    at_tick = lane.given_before(round, tick + 1) - earlier
    if left < at_tick {
      proof place_within_tick(self, round, tick, source, earlier + left)
      return Turn { source, number: Size(earlier + left) }
    }

    left -= at_tick
  }

  never  // The tick that was found holds the position.
}

// Counts what each source gives before a position.
pub fn Merge.counts_before(self, position: Size) -> List<Size> {
  require position <= @size
  claim result.size == @lanes.size
  claim every source in 0..@lanes.size { @is_count_before(position, source, result[source]) }

  if position == 0 { return List.filled(@lanes.size, 0) }

  last = @turn_at(position - 1)
  time = @lanes[last.source].time_of(last.number)
  var counts = List<Size>()
  for source in 0..@lanes.size {
    proof count_through(self, source, last.source, last.number)
    counts.push(
      if source == last.source { last.number + 1 } else { @given_ahead_of(source, last, time) }
    )
  }

  counts
}

// Returns each lane's `missed` for a merge that takes over at a position. It carries on straight
// after the last turn that was filled, so a source that has been refilled may have the next one.
pub fn Merge.missed_at(self, position: Size) -> List<Size> {
  require position <= @size
  claim result.size == @lanes.size
  claim every source, lane in @lanes { result[source] <= lane.timetable.turns }
  claim every source, missed in result { missed == @missed_before(position, source) }

  if position == 0 { return @lanes.map(lane => lane.missed) }
  last = @turn_at(position - 1)
  time = @lanes[last.source].time_of(last.number)
  List.filled_by(@lanes.size, source => {
    lane = @lanes[source]
    if source == last.source {
      (lane.missed + last.number) % lane.timetable.turns + 1
    } else {
      lane.timetable.turns_before(time.first_tick_behind(source, last))
    }
  })
}

// Returns the source whose last turn comes first, of those that are marked and have any turns here.
pub fn Merge.first_to_run_out(self, marked: [Bool]) -> Size? {
  proved require marked.size == @lanes.size
  claim @runs_out_first(result, marked, marked.size)

  var first: Size? = none
  for source, lane in @lanes {
    invariant @runs_out_first(first, marked, source)

    if not marked[source] or lane.supply == 0 { continue }
    if first is some(other) {
      proof ordered_by_time(self, source, lane.supply - 1, other, @lanes[other].supply - 1)

      // A tie goes to the lower source number, which is the other's.
      if lane.last_time().is_before(@lanes[other].last_time()) { first = source }
    } else {
      first = source
    }
  }

  first
}

// Jumps ahead as if no more sources would run out. That never overshoots, and each jump either
// lands on the answer or passes the round in which a source runs out.
fn Merge.round_at(self, position: Size) -> Size {
  proved require position < @size
  claim @filled(result, 0) <= position < @filled(result, @ticks)

  var round: Size = 0
  loop {
    // No jump has passed the position.
    invariant @filled(round, 0) <= position
    decreases Size.largest() - round

    filled = @filled_before(round, @ticks)
    if filled > position { return round }
    proof has_pace_until_full(self, @lanes.size, round)
    pace = @pace_after(round)
    rounds = (position - filled) / pace
    proof keeps_within_pace(self, @lanes.size, round, rounds)
    proof is_full_by_last_round(self, @lanes.size, round + 1 + rounds)
    round = Size(round + 1 + rounds)
  }
}

fn Merge.tick_at(self, position: Size, round: Size) -> Tick {
  proved require @filled(round, 0) <= position < @filled(round, @ticks)
  claim result < @ticks and @filled(round, result) <= position < @filled(round, result + 1)

  var low: Tick = 0, high = @ticks
  while high - low > 1 {
    middle = (low + high) / 2
    if @filled_before(round, middle) <= position { low = middle } else { high = middle }
  }

  low
}

// Counts the positions that are filled before a time.
fn Merge.filled_before(self, round: Size, tick: Tick) -> i128 {
  claim result == @filled(round, tick)

  var filled: i128 = 0
  for lane in @lanes { filled += lane.given_before(round, tick) }

  filled
}

// Returns the most positions that any later round fills.
fn Merge.pace_after(self, round: Size) -> i128 {
  claim result == total_pace(self, @lanes.size, round)

  var pace: i128 = 0
  for lane in @lanes {
    if lane.given_before(round, @ticks) < lane.supply { pace += lane.timetable.turns }
  }

  pace
}

// Counts what a source gives ahead of a turn, which falls at `time`.
fn Merge.given_ahead_of(self, source: Size, turn: Turn, time: Time) -> Size {
  proved require source < @lanes.size and @has(turn.source, turn.number)
  proved require @lanes[turn.source].falls_at(turn.number, time.round, time.tick)
  claim result == ahead(self, source, turn.source, turn.number)

  if source == turn.source { return turn.number }
  @lanes[source].given_before(time.round, time.first_tick_behind(source, turn))
}

// Returns the first tick at which another source's turns go behind a turn that falls at this time.
fn Time.first_tick_behind(self, source: Size, turn: Turn) -> Tick {
  if source < turn.source { @tick + 1 } else { @tick }
}

fn Time.is_before(self, other: Time) -> Bool { (@round, @tick) < (other.round, other.tick) }

fn Lane.given_before(self, round: Size, tick: Tick) -> Size {
  claim result == @given(round, tick)

  turns = i128(round) * @timetable.turns + @timetable.turns_before(tick)
  Size((turns - @missed).clamp(0, @supply))
}

fn Lane.time_of(self, number: Size) -> Time {
  require number < @supply
  claim @falls_at(number, result.round, result.tick)

  turn = @missed + number
  Time { round: turn / @timetable.turns, tick: @timetable.tick_of(turn % @timetable.turns) }
}

fn Lane.last_time(self) -> Time {
  require @supply > 0
  claim @falls_at(@supply - 1, result.round, result.tick)

  @time_of(@supply - 1)
}
