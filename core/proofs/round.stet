// Shows that a merge goes round its timetables in order, passing over only the sources that have
// run out.

part of merge

// The turn that fills a position, or none if there's no such position.
pub spec fn Merge.turn_in(self, position: Int) -> Turn? {
  opaque

  claim (result is not none) == (0 <= position < @size and position <= Size.largest())
  claim if result is some(turn) {
    @has(turn.source, turn.number) and @place(turn.source, turn.number) == position
  }

  if 0 <= position < @size and position <= Size.largest() { @turn_at(position) } else { none }
}

// Where in the round that turn is.
pub spec fn Merge.slot_at(self, position: Int) -> Slot? {
  turn = try @turn_in(position)
  @lanes[turn.source].slot_of(turn.source, turn.number)
}

pub spec fn Merge.has_slot(self, slot: Slot) -> Bool {
  0 <= slot.source < @lanes.size
    and 0 <= slot.turn < @lanes[slot.source].timetable.turns
    and slot.tick == @lanes[slot.source].timetable.due_at(slot.turn)
}

// Whether the merge starts just after this point in the round.
pub spec fn Merge.resumes_after(self, cursor: Slot) -> Bool {
  every source, lane in @lanes { lane.timetable.has_had(source, lane.missed, cursor) }
}

// How many turns a source has had before a position.
pub spec fn Merge.count_before(self, position: Int, source: Int) -> Int {
  opaque

  last = @turn_in(position - 1) else return 0
  if source == last.source {
    last.number + 1
  } else {
    ahead(self, source, last.source, last.number)
  }
}

// What missed_at returns for one source.
pub spec fn Merge.missed_before(self, position: Int, source: Int) -> Int {
  opaque

  if not 0 <= source < @lanes.size { return 0 }
  last = @slot_at(position - 1) else return @lanes[source].missed
  if source == last.source { return last.turn + 1 }
  @lanes[source].timetable.due_before(if source < last.source { last.tick + 1 } else { last.tick })
}

pub proof fn Merge.counts_turns(self, position: Int, source: Int) {
  require 0 <= position <= min(@size, Size.largest()), 0 <= source < @lanes.size
  claim @is_count_before(position, source, @count_before(position, source))

  if @turn_in(position - 1) is some(last) { count_through(self, source, last.source, last.number) }
}

// A merge that takes over with these counts starts just after the last turn that was filled.
pub proof fn Merge.hands_over_round(self, start: Slot, position: Int, source: Int) {
  require @resumes_after(start), 0 <= source < @lanes.size

  spec timetable = @lanes[source].timetable
  spec missed = @missed_before(position, source)
  claim 0 <= missed <= timetable.turns
  claim timetable.has_had(source, missed, @slot_at(position - 1) else start)

  if @slot_at(position - 1) is some(last) {
    prove every turn in 0..timetable.turns {
      (turn < missed) != last.is_before(Slot { tick: timetable.due_at(turn), source, turn })
    } by {
      counts_earlier_turns(timetable, turn, last.tick)
      counts_earlier_turns(timetable, turn, last.tick + 1)
      if source == last.source { timetable.keeps_order(last.turn, turn) }
    }
  }
}

// The turn at a position is the first since the last one whose source hasn't run out.
pub proof fn Merge.takes_next_slot(self, start: Slot, position: Int, other: Slot) {
  require @resumes_after(start), 0 <= position <= min(@size, Size.largest()), @has_slot(other)
  require @count_before(position, other.source) < @lanes[other.source].supply
  claim @slot_at(position) is some(next)
    and next.is_no_later_than(other, @slot_at(position - 1) else start)

  count = @count_before(position, other.source)
  @counts_turns(position, other.source)
  @place_is_inside(other.source, count)
  if @turn_in(position) is some(turn) {
    @is_next_turn(position)
    waits_for_next_slot(self, start, position, other)
    waits_for_next_slot(
      self,
      start,
      position,
      @lanes[turn.source].slot_of(turn.source, turn.number),
    )
    ordered_by_time(self, other.source, count, turn.source, turn.number)
  }
}

pub proof fn Merge.is_next_turn(self, position: Int) {
  claim if @turn_in(position) is some(turn) {
    turn.number == @count_before(position, turn.source)
      and @slot_at(position) is some(slot)
      and @has_slot(slot)
  }

  if @turn_in(position) is some(turn) {
    count = @count_before(position, turn.source)
    @counts_turns(position, turn.source)
    if count < turn.number {
      @places_are_apart(turn.source, count, turn.source, turn.number)
    }
  }
}

spec fn Lane.slot_of(self, source: Int, number: Int) -> Slot {
  turn = if @timetable.turns == 0 { 0 } else { (@missed + number) % @timetable.turns }
  Slot { tick: @tick_of(number), source, turn }
}

// The round that the last turn before a position was in.
pub spec fn Merge.round_before(self, position: Int) -> Int {
  last = @turn_in(position - 1) else return 0
  @lanes[last.source].round_of(last.number)
}

// A source has had all of its turns so far, or as many as it can fill.
proof fn keeps_up(merge: Merge, start: Slot, position: Int, source: Int) {
  require merge.resumes_after(start), 0 <= source < merge.lanes.size

  spec lane = merge.lanes[source]
  spec turns =
    merge.round_before(position) * lane.timetable.turns + merge.missed_before(position, source)
  claim turns >= lane.missed
    and merge.count_before(position, source) == min(turns - lane.missed, lane.supply)

  if merge.turn_in(position - 1) is some(last) and source != last.source {
    own = merge.lanes[last.source]
    slot = own.slot_of(last.source, last.number)
    merge.hands_over_round(start, position, source)

    // In the first round, the turns that were missed come before any that the merge has filled.
    if own.round_of(last.number) == 0 and lane.missed > 0 {
      prove slot.turn >= own.missed and start.is_before(slot)
      turn = lane.missed - 1
      prove Slot { tick: lane.timetable.due_at(turn), source, turn }.is_before(slot)
      prove merge.missed_before(position, source) >= lane.missed
    }
  }
}

// So its next turn is its first since the last one, in the same round or else in the next.
proof fn waits_for_next_slot(merge: Merge, start: Slot, position: Int, other: Slot) {
  require merge.resumes_after(start), merge.has_slot(other)
  require 0 <= merge.count_before(position, other.source) < merge.lanes[other.source].supply

  spec lane = merge.lanes[other.source]
  spec count = merge.count_before(position, other.source)
  spec cursor = merge.slot_at(position - 1) else start
  spec next = lane.slot_of(other.source, count)
  claim lane.round_of(count)
    == merge.round_before(position) + if cursor.is_before(next) { 0 } else { 1 }
  claim next.is_no_later_than(other, cursor)

  keeps_up(merge, start, position, other.source)
  merge.hands_over_round(start, position, other.source)
  lane.timetable.keeps_order(next.turn, other.turn)
}

// Between two positions, a source has each of its turns that goes by, unless it has run out.
pub proof fn Merge.moves_on(self, start: Slot, from: Int, to: Int, source: Int) {
  require @resumes_after(start),
    0 <= from <= to <= min(@size, Size.largest()),
    0 <= source < @lanes.size

  spec rounds = @round_before(to) - @round_before(from)
  spec turns = rounds * @lanes[source].timetable.turns
    + @missed_before(to, source)
    - @missed_before(from, source)
  spec count = @count_before(to, source) - @count_before(from, source)
  claim rounds >= 0 and 0 <= count <= turns
  claim count == turns or @count_before(to, source) == @lanes[source].supply

  @hands_over_round(start, from, source)
  @hands_over_round(start, to, source)
  keeps_up(self, start, from, source)
  keeps_up(self, start, to, source)
  if from > 0
      and from < to
      and @turn_in(from - 1) is some(first)
      and @turn_in(to - 1) is some(last) {
    ordered_by_time(self, first.source, first.number, last.source, last.number)
    if first.source == last.source {
      own_turns_rise(@lanes[first.source], first.number, last.number)
    }
  }
}

// How long a turn can wait

// The turns that the first `count` lanes have in a round.
pub spec fn Merge.round_size(self, count: Int) -> Int {
  claim result >= 0

  if not 0 < count <= @lanes.size { return 0 }
  @round_size(count - 1) + @lanes[count - 1].timetable.turns
}

pub proof fn Merge.is_not_late(self, source: Int, number: Int, turns: Int) {
  require @has(source, number), number < turns
  claim @place(source, number)
    < (turns / @lanes[source].timetable.turns + 2) * @round_size(@lanes.size)

  lane = @lanes[source]
  is_within_round(self, @lanes.size, source, number, turns / lane.timetable.turns + 2)
}

proof fn is_within_round(merge: Merge, count: Int, source: Int, number: Int, rounds: Int) {
  require merge.has(source, number), merge.lanes[source].round_of(number) < rounds
  require 0 <= count <= merge.lanes.size
  claim total_ahead(merge, count, source, number) + (if source < count { 1 } else { 0 })
    <= rounds * merge.round_size(count)

  if count > 0 { is_within_round(merge, count - 1, source, number, rounds) }
}

// A ratio's shares may have been given in smaller numbers than its timetables have. Then it repeats
// after `period` ticks, and a turn is no later than rounds of those shares would have it.
pub spec fn Merge.repeats_with(self, shares: [Int], period: Int) -> Bool {
  period > 0 and shares.size == @lanes.size and every source, lane in @lanes {
    lane.timetable.first_wait() is some(wait)
      and (wait == new_wait or period >= fine_ticks)
      and shares[source] >= 0
      and period * lane.timetable.turns == shares[source] * lane.timetable.ticks
  }
}

pub proof fn Merge.is_within_periods(
  self,
  start: Slot,
  shares: [Int],
  period: Int,
  turn: Turn,
  periods: Int,
  count: Int,
) {
  require @resumes_after(start), @repeats_with(shares, period), @has(turn.source, turn.number)
  require periods > 0, turn.number < (periods - 1) * shares[turn.source], 0 <= count <= @lanes.size
  claim total_ahead(self, count, turn.source, turn.number)
      + (if turn.source < count { 1 } else { 0 })
    <= periods * shares[..count].sum()
  claim if count == @lanes.size { @place(turn.source, turn.number) < periods * shares.sum() }
  decreases count

  if count > 0 {
    other = count - 1
    @is_within_periods(start, shares, period, turn, periods, other)
    own = @lanes[turn.source]
    lane = @lanes[other]
    most = periods * shares[other]
    if other != turn.source and most < lane.supply {
      own.timetable.keeps_pace(
        turn.source,
        own.missed,
        start,
        shares[turn.source],
        period,
        periods - 1,
        turn.number,
      )
      lane.timetable.keeps_pace(other, lane.missed, start, shares[other], period, periods, most)
      prove own.timetable.time_of(own.missed + turn.number)
        == own.round_of(turn.number) * @ticks + own.tick_of(turn.number)
      prove lane.timetable.time_of(lane.missed + most)
        == lane.round_of(most) * @ticks + lane.tick_of(most)
      tick = own.tick_of(turn.number) + if other < turn.source { 1 } else { 0 }
      gives_earlier_turns(lane, most, own.round_of(turn.number), tick)
    }
  }
}
