// Shows that each turn of a source is for one showing, and that growing doesn't change earlier
// ones.

part of source

// Whether the list has an item at this index, and may show it this many times over.
pub spec fn Source.has(self, index: Int, occurrence: Int) -> Bool {
  0 <= index < @size() and (occurrence == 0 or (occurrence > 0 and @when_exhausted is :repeats))
}

// The turn on which a showing is due.
pub spec fn Source.turn_for(self, index: Int, occurrence: Int) -> Int {
  opaque

  lap_start(@stretches, @stretches[debut(@stretches, index)].first_lap + occurrence) + index
}

// The turn from which every lap has all of the list's items.
pub spec fn Source.steady_from(self) -> Int { @stretches[@stretches.size - 1].first_turn }

// Whether each showing that was due on the first `shown` turns still is.
pub spec fn Source.keeps_turns_of(self, before: Source, shown: Int) -> Bool {
  every index in 0..before.size() {
    every occurrence in 0..=Size.largest() {
      if before.turn_for(index, occurrence) < shown {
        @turn_for(index, occurrence) == before.turn_for(index, occurrence)
      }
    }
  }
}

// No two showings share a turn, and the items first appear in the list's own order.
pub proof fn Source.turns_are_apart(self, i: Int, m: Int, j: Int, n: Int) {
  require @has(i, m), @has(j, n)
  claim @turn_for(i, m) >= 0
  claim if @turn_for(i, m) == @turn_for(j, n) { i == j and m == n }
  claim if m == 0 and n == 0 and i < j { @turn_for(i, m) < @turn_for(j, n) }
  claim if i == j and m < n { @turn_for(i, m) < @turn_for(j, n) }

  first = @stretches[debut(@stretches, i)].first_lap + m
  second = @stretches[debut(@stretches, j)].first_lap + n
  if first < second { laps_are_apart(@stretches, first, second) }
  if second < first { laps_are_apart(@stretches, second, first) }
}

// An item first appears no later than in the first lap that has them all.
pub proof fn Source.debuts_in_time(self, index: Int) {
  require 0 <= index < @size()
  claim @turn_for(index, 0) <= @steady_from() + index
  claim @when_exhausted is :repeats or @steady_from() == 0

  first = @stretches[debut(@stretches, index)].first_lap
  steady = @stretches[@stretches.size - 1].first_lap
  if first < steady { laps_are_apart(@stretches, first, steady) }
}

// The turn after a showing is for the next item, or else starts a new lap.
pub proof fn Source.goes_on_in_order(self, i: Int, m: Int, j: Int, n: Int) {
  require @has(i, m), @has(j, n), @turn_for(i, m) + 1 == @turn_for(j, n)
  claim j == i + 1 or (j == 0 and @when_exhausted is :repeats)
  claim if j == 0 and @turn_for(i, m) >= @steady_from() { i + 1 == @size() }

  first = @stretches[debut(@stretches, i)].first_lap + m
  second = @stretches[debut(@stretches, j)].first_lap + n
  steady = @stretches[@stretches.size - 1].first_lap
  if first < second { laps_are_apart(@stretches, first, second) }
  if second < first { laps_are_apart(@stretches, second, first) }
  if first < steady { laps_are_apart(@stretches, first, steady) }
}

// If just `times` of an item's appearances are due before one of them, then that's its number.
pub proof fn Source.is_next_appearance(self, index: Int, times: Int, occurrence: Int) {
  require @has(index, occurrence), times >= 0
  require times == 0
    or (@has(index, times - 1) and @turn_for(index, times - 1) < @turn_for(index, occurrence))
  require not @has(index, times) or @turn_for(index, times) >= @turn_for(index, occurrence)
  claim occurrence == times

  if occurrence < times { @turns_are_apart(index, occurrence, index, times - 1) }
  if occurrence > times { @turns_are_apart(index, times, index, occurrence) }
}

// Each stretch starts on the turn where the one before it ends, and the list never shrinks.
spec fn are_consecutive(stretches: [Stretch]) -> Bool {
  stretches.size > 0
    and stretches[0].first_turn == 0
    and stretches[0].first_lap == 0
    and (every at in 1..stretches.size {
      stretches[at].first_turn == start_in(stretches[at - 1], stretches[at].first_lap)
    })
    and every j in 0..stretches.size {
      every i in 0..j {
        stretches[i].first_lap < stretches[j].first_lap
          and 0 < stretches[i].size <= stretches[j].size
      }
    }
}

spec fn start_in(stretch: Stretch, lap: Int) -> Int {
  stretch.first_turn + (lap - stretch.first_lap) * stretch.size
}

// The turn on which a lap starts.
spec fn lap_start(stretches: [Stretch], lap: Int) -> Int {
  if stretches.size == 0 { 0 } else { start_in(stretches[stretch_of_lap(stretches, lap)], lap) }
}

spec fn stretch_of_lap(stretches: [Stretch], lap: Int) -> Int {
  claim 0 <= result < max(stretches.size, 1)
  claim result == 0 or stretches[result].first_lap <= lap
  claim every at in result + 1..stretches.size { lap < stretches[at].first_lap }

  last = stretches.size - 1
  if last <= 0 { return 0 }
  if stretches[last].first_lap <= lap { last } else { stretch_of_lap(stretches[..last], lap) }
}

// The first stretch that has an item at this index.
spec fn debut(stretches: [Stretch], index: Int) -> Int {
  claim 0 <= result < max(stretches.size, 1)
  claim result == 0 or stretches[result - 1].size <= index
  claim every at in result..stretches.size - 1 { index < stretches[at].size }

  last = stretches.size - 1
  if last <= 0 { return 0 }
  if stretches[last - 1].size <= index { last } else { debut(stretches[..last], index) }
}

proof fn laps_are_apart(stretches: [Stretch], lap: Int, later: Int) {
  require are_consecutive(stretches), 0 <= lap < later
  claim lap_start(stretches, lap) + stretches[stretch_of_lap(stretches, lap)].size
    <= lap_start(stretches, later)
  decreases later

  if lap < later - 1 { laps_are_apart(stretches, lap, later - 1) }
}

// Whether `after` has the same stretches as `before`, up to a longer last lap that has every turn
// that's left of the first `shown`.
spec fn is_grown(before: [Stretch], after: [Stretch], shown: Int) -> Bool {
  if before.size == 0 or not before.size <= after.size <= before.size + 1 { return false }
  last = before[before.size - 1]
  grown = after[after.size - 1]
  (every at in 0..after.size - 1 { after[at] == before[at] })
    and grown.first_lap >= last.first_lap
    and grown.first_turn == start_in(last, grown.first_lap)
    and (after.size > before.size or grown.first_lap == last.first_lap)
    and grown.size >= last.size
    and (last.size == 0 or shown <= grown.first_turn + last.size)
}

proof fn growing_keeps_turn(
  before: Source,
  after: Source,
  shown: Int,
  index: Int,
  occurrence: Int,
) {
  require is_grown(before.stretches, after.stretches, shown)
  require 0 <= index < before.size(), occurrence >= 0, before.turn_for(index, occurrence) < shown
  claim after.turn_for(index, occurrence) == before.turn_for(index, occurrence)

  prove debut(after.stretches, index) == debut(before.stretches, index)
}

proof fn growing_keeps_turns(before: Source, after: Source, shown: Int) {
  require is_grown(before.stretches, after.stretches, shown)
  claim after.keeps_turns_of(before, shown)

  prove every index in 0..before.size() {
    every occurrence in 0..=Size.largest() {
      if before.turn_for(index, occurrence) < shown {
        after.turn_for(index, occurrence) == before.turn_for(index, occurrence)
      }
    }
  } by {
    growing_keeps_turn(before, after, shown, index, occurrence)
  }
}
