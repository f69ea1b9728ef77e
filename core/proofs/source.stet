// Shows that each turn of a source is for one showing, and that only withdrawn items are skipped.

part of source

// Whether the list has an item at this index, and may show it this many times over.
pub spec fn Source.has(self, index: Int, occurrence: Int) -> Bool {
  0 <= index < @size()
    and occurrence >= 0
    and (@laps.debut(index) + occurrence <= @changed_in or @when_exhausted is :repeats)
    and not @withdrawals.skips(@laps.debut(index) + occurrence, index)
}

// The turn on which a showing is due.
pub spec fn Source.turn_for(self, index: Int, occurrence: Int) -> Int {
  opaque

  @turn_in(@laps.debut(index) + occurrence, index)
}

// Counts the items from an index on that aren't withdrawn.
pub spec fn Source.kept_from(self, index: Int) -> Int {
  @withdrawals.kept(last_lap, @size()) - @withdrawals.kept(last_lap, index)
}

// Whether it starts again whenever it runs out.
pub spec fn Source.repeats_items(self) -> Bool {
  @when_exhausted is :repeats and @withdrawn_count() < @size()
}

// Whether all the items from `from` up to `to` are withdrawn.
pub spec fn Source.has_withdrawn(self, from: Int, to: Int) -> Bool {
  every index in from..to { @withdrawals.skips(last_lap, index) }
}

spec fn Source.is_in_lap(self, lap: Int, index: Int) -> Bool {
  lap >= 0 and 0 <= index < @laps.size_in(lap) and not @withdrawals.skips(lap, index)
}

spec fn Source.turn_in(self, lap: Int, index: Int) -> Int {
  @laps.start(lap) + @withdrawals.kept(lap, index)
}

// Whether each lap has a turn for each item that it doesn't skip, and every change took effect
// within the first `shown` turns, which end in `lap`.
spec fn is_settled(laps: Laps, withdrawals: Withdrawals, lap: Int, shown: Int) -> Bool {
  opaque

  ends_in(laps, lap, shown)
    and laps.steady_from() <= lap + 1
    and laps.size_in(lap) == laps.size()
    and (every other in 0..=lap + 1 {
      laps.turns_in(other) == withdrawals.kept(other, laps.size_in(other))
    })
    and every index: Int { is_out_by(laps, withdrawals, lap, shown, index) }
}

spec fn ends_in(laps: Laps, lap: Int, shown: Int) -> Bool {
  0 <= lap < last_lap
    and ((shown == 0 and lap == 0)
      or laps.start(lap) < shown <= laps.start(lap) + laps.turns_in(lap))
}

// Whether an item, if it's withdrawn, has no turn after the first `shown`.
spec fn is_out_by(laps: Laps, withdrawals: Withdrawals, lap: Int, shown: Int, index: Int) -> Bool {
  not withdrawals.skips(last_lap, index)
    or (0 <= index < laps.size()
      and withdrawals.skips(lap + 1, index)
      and (withdrawals.skips(lap, index) or laps.start(lap) + withdrawals.kept(lap, index) < shown))
}

proof fn Source.has_settled(self, index: Int) {
  require Int.min_value() <= index <= Int.max_value()
  claim ends_in(@laps, @changed_in, @changed_after) and @laps.steady_from() <= @changed_in + 1
  claim @laps.size_in(@changed_in) == @size()
  claim is_out_by(@laps, @withdrawals, @changed_in, @changed_after, index)
}

// The laps after the last change have just the items that aren't withdrawn.
proof fn Source.fills_lap(self, lap: Int) {
  require lap >= 0
  claim @laps.turns_in(lap) == @withdrawals.kept(lap, @laps.size_in(lap))
  claim if lap >= @changed_in { @laps.size_in(lap) == @size() }
  claim if lap > @changed_in { @laps.turns_in(lap) == @laps.steady_turns() == @kept_from(0) }

  if lap > @changed_in { @skips_withdrawn(@changed_in + 1) }
}

proof fn Source.skips_withdrawn(self, lap: Int) {
  require lap > @changed_in
  claim @withdrawals.kept(lap, @size()) == @withdrawals.kept(last_lap, @size())

  @withdrawals.keeps_as(lap, @withdrawals, last_lap, @size())
}

proof fn Source.has_turn_in(self, lap: Int, index: Int) {
  require @is_in_lap(lap, index)
  claim 0 <= @laps.start(lap) <= @turn_in(lap, index) < @laps.start(lap) + @laps.turns_in(lap)
  claim @withdrawals.kept(lap, index) <= index

  @fills_lap(lap)
  @withdrawals.counts_range(lap, 0, index)
  @withdrawals.counts_range(lap, index, @laps.size_in(lap))
}

proof fn Source.comes_before(self, lap: Int, i: Int, later: Int, j: Int) {
  require @is_in_lap(lap, i), @is_in_lap(later, j), lap < later or (lap == later and i < j)
  claim @turn_in(lap, i) < @turn_in(later, j)

  @has_turn_in(lap, i)
  @has_turn_in(later, j)
  if lap < later { @laps.are_apart(lap, later) } else { @withdrawals.counts_range(lap, i, j) }
}

proof fn Source.has_lap_for(self, turn: Int) {
  require 0 <= turn < @item_turns()
  claim @laps.steady_turns() > 0 or turn < @laps.start(@laps.steady_from())
}

pub proof fn Source.counts_withdrawn(self, index: Int) {
  require 0 <= index <= @size()
  claim @kept_from(0) == @size() - @withdrawn_count()
  claim 0 <= @kept_from(index) <= @kept_from(0)
  claim (@kept_from(index) == 0) == @has_withdrawn(index, @size())
  claim index == @size()
    or @kept_from(index) == @kept_from(index + 1) + if @is_withdrawn(index) { 0 } else { 1 }

  @fills_lap(@changed_in + 1)
  @withdrawals.counts_item(last_lap, index)
  @withdrawals.counts_range(last_lap, 0, index)
  @withdrawals.counts_range(last_lap, index, @size())
}

// Only a withdrawn item stops appearing, and it has no turn after the last change.
pub proof fn Source.has_item_for(self, index: Int, occurrence: Int) {
  require 0 <= index < @size(), occurrence >= 0
  claim if occurrence == 0 and not @is_withdrawn(index) { @has(index, occurrence) }
  claim if @has(index, occurrence) {
    0 <= @turn_for(index, occurrence)
      and (@turn_for(index, occurrence) < @item_turns() or @item_turns() == Size.largest())
      and (@turn_for(index, occurrence) < @changed_after or not @is_withdrawn(index))
  }

  lap = @laps.debut(index) + occurrence
  @has_settled(index)
  if @has(index, occurrence) {
    @has_turn_in(lap, index)
    if lap <= @changed_in { @laps.are_apart(lap, @changed_in) }
  }
}

// No two showings share a turn, and the items first appear in the list's own order.
pub proof fn Source.turns_are_apart(self, i: Int, m: Int, j: Int, n: Int) {
  require @has(i, m), @has(j, n)
  claim @turn_for(i, m) >= 0
  claim if @turn_for(i, m) == @turn_for(j, n) { i == j and m == n }
  claim if m == 0 and n == 0 and i < j { @turn_for(i, m) < @turn_for(j, n) }
  claim if i == j and m < n { @turn_for(i, m) < @turn_for(j, n) }

  first = @laps.debut(i) + m
  second = @laps.debut(j) + n
  @has_turn_in(first, i)

  // Whichever comes first, by its lap and then its index, has the earlier turn.
  if first < second or (first == second and i < j) { @comes_before(first, i, second, j) }
  if second < first or (first == second and j < i) { @comes_before(second, j, first, i) }
}

// An item first appears no later than in the lap of the last change.
pub proof fn Source.debuts_in_time(self, index: Int) {
  require @has(index, 0)
  claim @turn_for(index, 0) < max(@changed_after, 1) + index

  @laps.are_apart(@laps.debut(index), @changed_in)
}

// A range of a lap that takes no turn has only withdrawn items.
proof fn Source.skips_only_withdrawn(self, lap: Int, from: Int, to: Int) {
  require from <= to, @withdrawals.kept(lap, from) == @withdrawals.kept(lap, to)
  claim @has_withdrawn(from, to)

  @withdrawals.counts_range(lap, from, to)
}

// The first turn is for the first item that isn't withdrawn.
pub proof fn Source.starts_in_order(self, index: Int, occurrence: Int) {
  require @has(index, occurrence), @turn_for(index, occurrence) == 0
  claim @has_withdrawn(0, index)

  lap = @laps.debut(index) + occurrence
  @has_turn_in(lap, index)
  @skips_only_withdrawn(lap, 0, index)
}

// The turn after a showing is for the next item that isn't withdrawn, or else starts a new lap.
pub proof fn Source.goes_on_in_order(self, i: Int, m: Int, j: Int, n: Int) {
  require @has(i, m), @has(j, n), @turn_for(i, m) + 1 == @turn_for(j, n)
  claim (i < j and @has_withdrawn(i + 1, j))
    or (n > 0
      and @has_withdrawn(0, j)
      and (@turn_for(j, n) < @changed_after
        or (@when_exhausted is :repeats and @has_withdrawn(i + 1, @size()))))

  first = @laps.debut(i) + m
  second = @laps.debut(j) + n
  @has_turn_in(first, i)
  @has_turn_in(second, j)
  @withdrawals.counts_item(first, i)
  if second < first or (first == second and j < i) {
    @comes_before(second, j, first, i)
  } else if first == second {
    @skips_only_withdrawn(first, i + 1, j)
  } else {
    @laps.are_apart(first, second)
    @withdrawals.counts_item(second, 0)
    @skips_only_withdrawn(second, 0, j)
    @fills_lap(first)
    if first < @changed_in {
      @laps.are_apart(first, @changed_in)
    } else {
      @skips_only_withdrawn(first, i + 1, @size())
    }
  }
}

// If just `times` of an item's appearances are due before one of them, then that's its number.
pub proof fn Source.is_next_appearance(self, index: Int, times: Int, occurrence: Int) {
  require @has(index, occurrence), times >= 0
  require times == 0
    or (@has(index, times - 1) and @turn_for(index, times - 1) < @turn_for(index, occurrence))
  require not @has(index, times) or @turn_for(index, times) >= @turn_for(index, occurrence)
  claim occurrence == times

  if occurrence < times { @turns_are_apart(index, occurrence, index, times - 1) }
  if occurrence > times { @turns_are_apart(index, times, index, occurrence) }
}

// After its last change, a list that doesn't repeat only shows an item again to finish its lap.
pub proof fn Source.finishes_lap(self, i: Int, m: Int, j: Int, n: Int) {
  require @when_exhausted is not :repeats, @has(i, m), @has(j, n)
  require @changed_after - 1 <= @turn_for(i, m) <= @turn_for(j, n)
  claim n <= m

  @is_in_last_lap(i, m)
  @is_in_last_lap(j, n)
  if j < i { @comes_before(@changed_in, j, @changed_in, i) }
}

proof fn Source.is_in_last_lap(self, index: Int, occurrence: Int) {
  require not @repeats_items(), @has(index, occurrence)
  require @turn_for(index, occurrence) + 1 >= @changed_after
  claim @laps.debut(index) + occurrence == @changed_in and @is_in_lap(@changed_in, index)
  claim @turn_for(index, occurrence) == @turn_in(@changed_in, index)

  lap = @laps.debut(index) + occurrence
  @has_turn_in(lap, index)
  if lap < @changed_in { @laps.are_apart(lap, @changed_in) }
}

// A list that doesn't go on repeating has a turn for each item that's left after its last change.
pub proof fn Source.counts_item_turns(self, index: Int, occurrence: Int) {
  require not @repeats_items(), @has(index, occurrence)
  require @turn_for(index, occurrence) + 1 >= @changed_after
  claim @item_turns()
    == min(@turn_for(index, occurrence) + 1 + @kept_from(index + 1), Size.largest())

  @is_in_last_lap(index, occurrence)
  @withdrawals.counts_item(@changed_in, index)
  @keeps_the_rest(index + 1, @size())
}

pub proof fn Source.keeps_all(self) {
  require @withdrawn_count() == 0
  claim every index in 0..@size() { not @is_withdrawn(index) }

  @counts_withdrawn(0)
  @withdrawals.counts_range(last_lap, 0, @size())
}

pub proof fn Source.counts_first_turns(self) {
  require not @repeats_items(), @changed_after == 0
  claim @item_turns() == @kept_from(0)

  @withdrawals.counts_item(0, 0)
  @keeps_the_rest(0, @size())
}

proof fn Source.keeps_the_rest(self, from: Int, to: Int) {
  require 0 <= from <= to <= @size(), @turn_in(@changed_in, from) >= @changed_after
  claim @withdrawals.kept(@changed_in, to) - @withdrawals.kept(@changed_in, from)
    == @withdrawals.kept(last_lap, to) - @withdrawals.kept(last_lap, from)
  decreases to - from

  if from < to {
    @withdrawals.counts_item(@changed_in, from)
    @withdrawals.counts_item(last_lap, from)
    @keeps_the_rest(from + 1, to)
  }
}
