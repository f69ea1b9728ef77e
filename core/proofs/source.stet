// Shows that each turn of a source is for one showing, and that growing doesn't change earlier
// ones.

part of source

// Whether the list has an item at this index, and may show it this many times over.
pub spec fn Source.has(self, index: Int, occurrence: Int) -> Bool {
  0 <= index < @size()
    and (occurrence == 0 or (occurrence > 0 and @when_exhausted is :repeats))
    and not @withdrawals.skips(@laps.debut(index) + occurrence, index)
}

// The turn on which a showing is due.
pub spec fn Source.turn_for(self, index: Int, occurrence: Int) -> Int {
  opaque

  lap = @laps.debut(index) + occurrence
  @laps.start(lap) + @withdrawals.kept(lap, index)
}

// The turn from which every lap has all of the list's items.
pub spec fn Source.steady_from(self) -> Int { @laps.start(@laps.steady_from()) }

// Whether each showing that was due on the first `shown` turns still is.
pub spec fn Source.keeps_turns_of(self, before: Source, shown: Int) -> Bool {
  every index in 0..before.size() {
    every occurrence in 0..=Size.largest() {
      if before.turn_for(index, occurrence) < shown {
        @turn_for(index, occurrence) == before.turn_for(index, occurrence)
      }
    }
  }
}

// No two showings share a turn, and the items first appear in the list's own order.
pub proof fn Source.turns_are_apart(self, i: Int, m: Int, j: Int, n: Int) {
  require @has(i, m), @has(j, n)
  claim @turn_for(i, m) >= 0
  claim if @turn_for(i, m) == @turn_for(j, n) { i == j and m == n }
  claim if m == 0 and n == 0 and i < j { @turn_for(i, m) < @turn_for(j, n) }
  claim if i == j and m < n { @turn_for(i, m) < @turn_for(j, n) }

  first = @laps.debut(i) + m
  second = @laps.debut(j) + n
  if first < second { @laps.are_apart(first, second) }
  if second < first { @laps.are_apart(second, first) }
}

// An item first appears no later than in the first lap that has them all.
pub proof fn Source.debuts_in_time(self, index: Int) {
  require 0 <= index < @size()
  claim @turn_for(index, 0) <= @steady_from() + index
  claim @when_exhausted is :repeats or @steady_from() == 0

  first = @laps.debut(index)
  steady = @laps.steady_from()
  if first < steady { @laps.are_apart(first, steady) }
}

// The turn after a showing is for the next item, or else starts a new lap.
pub proof fn Source.goes_on_in_order(self, i: Int, m: Int, j: Int, n: Int) {
  require @has(i, m), @has(j, n), @turn_for(i, m) + 1 == @turn_for(j, n)
  claim j == i + 1 or (j == 0 and @when_exhausted is :repeats)
  claim if j == 0 and @turn_for(i, m) >= @steady_from() { i + 1 == @size() }

  first = @laps.debut(i) + m
  second = @laps.debut(j) + n
  steady = @laps.steady_from()
  if first < second { @laps.are_apart(first, second) }
  if second < first { @laps.are_apart(second, first) }
  if first < steady { @laps.are_apart(first, steady) }
}

// If just `times` of an item's appearances are due before one of them, then that's its number.
pub proof fn Source.is_next_appearance(self, index: Int, times: Int, occurrence: Int) {
  require @has(index, occurrence), times >= 0
  require times == 0
    or (@has(index, times - 1) and @turn_for(index, times - 1) < @turn_for(index, occurrence))
  require not @has(index, times) or @turn_for(index, times) >= @turn_for(index, occurrence)
  claim occurrence == times

  if occurrence < times { @turns_are_apart(index, occurrence, index, times - 1) }
  if occurrence > times { @turns_are_apart(index, times, index, occurrence) }
}
