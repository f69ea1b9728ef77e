// Shows that a merge gives each turn a position of its own, in the order of their times.

part of merge

// Whether a source fills this turn.
pub spec fn Merge.has(self, source: Int, number: Int) -> Bool {
  0 <= source < @lanes.size and 0 <= number < @lanes[source].supply
}

// A turn's position.
pub spec fn Merge.place(self, source: Int, number: Int) -> Int {
  opaque

  total_ahead(self, @lanes.size, source, number)
}

// Whether exactly the first `count` of a source's turns come before a position.
pub spec fn Merge.is_count_before(self, position: Int, source: Int, count: Int) -> Bool {
  0 <= source < @lanes.size
    and 0 <= count <= @lanes[source].supply
    and every number in 0..@lanes[source].supply {
      (@place(source, number) < position) == (number < count)
    }
}

// Whether this is what first_to_run_out returns, of the first `count` sources.
pub spec fn Merge.runs_out_first(self, first: Size?, marked: [Bool], count: Int) -> Bool {
  0 <= count <= marked.size == @lanes.size
    and (if first is some(source) {
      source < count and marked[source] and @lanes[source].supply > 0
    } else {
      true
    })
    and every other in 0..count {
      if marked[other] and @lanes[other].supply > 0 {
        first is some(source)
          and @place(source, @lanes[source].supply - 1) <= @place(other, @lanes[other].supply - 1)
      }
    }
}

pub proof fn Merge.place_is_inside(self, source: Int, number: Int) {
  require @has(source, number)
  claim 0 <= @place(source, number) < @size
}

// No two turns share a position, and a source's own turns keep their order.
pub proof fn Merge.places_are_apart(self, a: Int, m: Int, b: Int, n: Int) {
  require @has(a, m), @has(b, n)
  claim if a == b { (@place(a, m) < @place(b, n)) == (m < n) } else { @place(a, m) != @place(b, n) }

  ordered_by_time(self, a, m, b, n)
}

// One lane

// What given_before returns.
spec fn Lane.given(self, round: Int, tick: Int) -> Int {
  opaque

  claim 0 <= result <= @supply

  max(0, min(round * @timetable.turns + @timetable.due_before(tick) - @missed, @supply))
}

spec fn Lane.round_of(self, number: Int) -> Int {
  opaque

  if @timetable.turns == 0 { 0 } else { (@missed + number) / @timetable.turns }
}

spec fn Lane.tick_of(self, number: Int) -> Int {
  opaque

  if @timetable.turns == 0 { 0 } else { @timetable.due_at((@missed + number) % @timetable.turns) }
}

spec fn Lane.falls_at(self, number: Int, round: Int, tick: Int) -> Bool {
  @round_of(number) == round and @tick_of(number) == tick
}

spec fn Lane.falls_before(self, number: Int, round: Int, tick: Int) -> Bool {
  @round_of(number) < round or (@round_of(number) == round and @tick_of(number) < tick)
}

// A lane's count at a time is of exactly the turns that fall before it.
proof fn gives_earlier_turns(lane: Lane, number: Int, round: Int, tick: Int) {
  require 0 <= number < lane.supply
  claim (number < lane.given(round, tick)) == lane.falls_before(number, round, tick)

  turns = lane.timetable.turns
  counts_earlier_turns(lane.timetable, (lane.missed + number) % turns, tick)
}

proof fn given_only_grows(lane: Lane, round: Int, tick: Int, later_round: Int, later_tick: Int) {
  require round < later_round or (round == later_round and tick <= later_tick)
  claim lane.given(round, tick) <= lane.given(later_round, later_tick)

  last = lane.given(round, tick) - 1
  if last >= 0 { gives_earlier_turns(lane, last, round, tick) }
}

proof fn own_turns_rise(lane: Lane, m: Int, n: Int) {
  require 0 <= m < lane.supply, 0 <= n < lane.supply
  claim if m <= n { not lane.falls_before(n, lane.round_of(m), lane.tick_of(m)) }
  claim if n <= m { not lane.falls_before(m, lane.round_of(n), lane.tick_of(n)) }

  gives_earlier_turns(lane, m, lane.round_of(n), lane.tick_of(n))
  gives_earlier_turns(lane, n, lane.round_of(n), lane.tick_of(n))
}

// The order of turns. From here on, `count` limits a sum to the first few lanes.

// Whether source a's turn m goes before source b's turn n.
spec fn precedes(merge: Merge, a: Int, m: Int, b: Int, n: Int) -> Bool {
  if not (merge.has(a, m) and merge.has(b, n)) { return false }
  if a == b { return m < n }
  tick = merge.lanes[b].tick_of(n)
  merge.lanes[a].falls_before(m, merge.lanes[b].round_of(n), if a < b { tick + 1 } else { tick })
}

// What given_ahead_of returns.
spec fn ahead(merge: Merge, other: Int, source: Int, number: Int) -> Int {
  if not (0 <= other < merge.lanes.size and merge.has(source, number)) { return 0 }
  if other == source { return number }
  tick = merge.lanes[source].tick_of(number)
  merge.lanes[other].given(
    merge.lanes[source].round_of(number),
    if other < source { tick + 1 } else { tick },
  )
}

spec fn total_ahead(merge: Merge, count: Int, source: Int, number: Int) -> Int {
  if count <= 0 { return 0 }
  total_ahead(merge, count - 1, source, number) + ahead(merge, count - 1, source, number)
}

spec fn total_supply(lanes: [Lane], count: Int) -> Int {
  claim 0 <= result <= max(count, 0) * Size.largest()

  if 0 < count <= lanes.size { total_supply(lanes, count - 1) + lanes[count - 1].supply } else { 0 }
}

// Whatever is ahead of a turn is ahead of a later one too.
proof fn ahead_only_grows(merge: Merge, other: Int, a: Int, m: Int, b: Int, n: Int) {
  require precedes(merge, a, m, b, n), 0 <= other < merge.lanes.size
  claim ahead(merge, other, a, m) <= ahead(merge, other, b, n)
  claim if other == a { ahead(merge, other, a, m) < ahead(merge, other, b, n) }

  lane = merge.lanes[other]
  round_a = merge.lanes[a].round_of(m)
  round_b = merge.lanes[b].round_of(n)
  tick_a = merge.lanes[a].tick_of(m) + if other < a { 1 } else { 0 }
  tick_b = merge.lanes[b].tick_of(n) + if other < b { 1 } else { 0 }
  if a == b { own_turns_rise(merge.lanes[a], m, n) }
  if other == a {
    gives_earlier_turns(lane, m, round_b, tick_b)
  } else if other == b {
    gives_earlier_turns(lane, n, round_a, tick_a)
  } else {
    given_only_grows(lane, round_a, tick_a, round_b, tick_b)
  }
}

proof fn total_ahead_grows(merge: Merge, count: Int, a: Int, m: Int, b: Int, n: Int) {
  require precedes(merge, a, m, b, n), 0 <= count <= merge.lanes.size
  claim total_ahead(merge, count, a, m) <= total_ahead(merge, count, b, n)
  claim if a < count {
    total_ahead(merge, count, a, m) < total_ahead(merge, count, b, n)
  }

  if count > 0 {
    total_ahead_grows(merge, count - 1, a, m, b, n)
    ahead_only_grows(merge, count - 1, a, m, b, n)
  }
}

proof fn ordered_by_time(merge: Merge, a: Int, m: Int, b: Int, n: Int) {
  require merge.has(a, m), merge.has(b, n)
  claim (merge.place(a, m) < merge.place(b, n)) == precedes(merge, a, m, b, n)

  if precedes(merge, a, m, b, n) {
    total_ahead_grows(merge, merge.lanes.size, a, m, b, n)
  } else if a != b or m != n {
    total_ahead_grows(merge, merge.lanes.size, b, n, a, m)
  }
}

// How much another source has given once a turn is over.
proof fn count_through(merge: Merge, other: Int, source: Int, number: Int) {
  require merge.has(source, number), 0 <= other < merge.lanes.size

  spec count = if other == source { number + 1 } else { ahead(merge, other, source, number) }
  claim merge.is_count_before(merge.place(source, number) + 1, other, count)

  tick = merge.lanes[source].tick_of(number) + if other < source { 1 } else { 0 }
  prove every n in 0..merge.lanes[other].supply {
    (merge.place(other, n) <= merge.place(source, number)) == (n < count)
  } by {
    ordered_by_time(merge, source, number, other, n)
    gives_earlier_turns(merge.lanes[other], n, merge.lanes[source].round_of(number), tick)
  }
}

// The search for a position

// What filled_before returns.
spec fn Merge.filled(self, round: Int, tick: Int) -> Int {
  total_given(self, @lanes.size, round, tick)
}

spec fn total_given(merge: Merge, count: Int, round: Int, tick: Int) -> Int {
  if not 0 < count <= merge.lanes.size { return 0 }
  total_given(merge, count - 1, round, tick) + merge.lanes[count - 1].given(round, tick)
}

// The positions that are filled once the sources before `source` have had their turns at a tick.
spec fn filled_up_to(merge: Merge, round: Int, tick: Int, source: Int) -> Int {
  merge.filled(round, tick)
    + total_given(merge, source, round, tick + 1)
    - total_given(merge, source, round, tick)
}

spec fn total_pace(merge: Merge, count: Int, round: Int) -> Int {
  claim result >= 0

  if not 0 < count <= merge.lanes.size { return 0 }
  lane = merge.lanes[count - 1]
  total_pace(merge, count - 1, round)
    + if lane.given(round, merge.ticks) < lane.supply { lane.timetable.turns } else { 0 }
}

proof fn has_pace_until_full(merge: Merge, count: Int, round: Int) {
  require 0 <= count <= merge.lanes.size
  claim total_pace(merge, count, round) > 0
    or total_given(merge, count, round, merge.ticks) == total_supply(merge.lanes, count)

  if count > 0 { has_pace_until_full(merge, count - 1, round) }
}

// A source gives something in each round until it runs out, so this bounds the search for a round.
proof fn is_full_by_last_round(merge: Merge, count: Int, round: Int) {
  require 0 <= count <= merge.lanes.size
  claim round <= Size.largest()
    or total_given(merge, count, round, 0) == total_supply(merge.lanes, count)

  if count > 0 and round > Size.largest() { is_full_by_last_round(merge, count - 1, round) }
}

proof fn keeps_within_pace(merge: Merge, count: Int, round: Int, rounds: Int) {
  require rounds >= 0, 0 <= count <= merge.lanes.size
  claim total_given(merge, count, round + 1 + rounds, 0)
    <= total_given(merge, count, round, merge.ticks) + rounds * total_pace(merge, count, round)

  if count > 0 { keeps_within_pace(merge, count - 1, round, rounds) }
}

proof fn total_within_tick(
  merge: Merge,
  count: Int,
  round: Int,
  tick: Int,
  source: Int,
  number: Int,
) {
  require merge.has(source, number), merge.lanes[source].falls_at(number, round, tick)
  require 0 <= count <= merge.lanes.size
  claim total_ahead(merge, count, source, number)
    == if count <= source {
      total_given(merge, count, round, tick + 1)
    } else {
      total_given(merge, source, round, tick + 1)
        + number
        + total_given(merge, count, round, tick)
        - total_given(merge, source + 1, round, tick)
    }

  if count > 0 {
    total_within_tick(merge, count - 1, round, tick, source, number)
  }
}

proof fn place_within_tick(merge: Merge, round: Int, tick: Int, source: Int, number: Int) {
  require 0 <= source < merge.lanes.size
  require merge.lanes[source].given(round, tick)
    <= number
    < merge.lanes[source].given(round, tick + 1)
  claim merge.place(source, number)
    == filled_up_to(merge, round, tick, source) + number - merge.lanes[source].given(round, tick)

  gives_earlier_turns(merge.lanes[source], number, round, tick)
  gives_earlier_turns(merge.lanes[source], number, round, tick + 1)
  total_within_tick(merge, merge.lanes.size, round, tick, source, number)
}
