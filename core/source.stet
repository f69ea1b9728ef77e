// One of a feed's lists, known by its size. It says which item each of its turns shows.

part proofs/source

import ./laps { Laps }

// What happens when it's a list's turn, and all its items have been shown.
pub type WhenExhausted =
  // Its turns are passed over.
  | drops_out
  // It starts again from its first item. If it's empty, its turns are passed over.
  | repeats
  // The feed ends just before that turn.
  | ends_feed

// One appearance of an item. `occurrence` counts its earlier ones.
pub data Showing { index: Size, occurrence: Size }

pub type Source { pub readonly when_exhausted: WhenExhausted, laps: Laps }
  claim @when_exhausted is :repeats or @laps.steady_from() == 0

pub fn Source.new(size: Size, when_exhausted: WhenExhausted) -> Source {
  claim result.size() == size and result.when_exhausted == when_exhausted
  claim result.steady_from() == 0

  Source { when_exhausted, laps: Laps.new(size) }
}

pub fn Source.size(self) -> Size { @laps.size() }

// Returns how many turns it takes. One that ends the feed takes an extra one, which marks the end.
pub fn Source.supply(self) -> Size {
  match @when_exhausted {
    :drops_out => @size()
    :repeats => if @size() == 0 { 0 } else { Size.largest() }
    :ends_feed => min(@size() + 1, Size.largest())
  }
}

// Adds items after `shown` turns. They join the lap that the last of those turns was in, so new
// items come before the list starts again.
pub fn Source.grow(edit self, count: Size, shown: Size) {
  require count <= Size.largest() - @size()
  proved require shown <= @size() or (@when_exhausted is :repeats and @size() > 0)
  claim @size() == (old self).size() + count and @when_exhausted == old @when_exhausted
  claim @keeps_turns_of(old self, shown)
  claim @steady_from() == (old self).steady_from() or @steady_from() < shown

  lap = if shown == 0 { 0 } else { @laps.lap_with(shown - 1).lap }
  size = @size() + count
  @laps.change(lap, size, turns: size, later_turns: size)
}

pub fn Source.showing_at(self, turn: Size) -> Showing {
  require @size() > 0
  proved require @when_exhausted is :repeats or turn < @size()
  claim @has(result.index, result.occurrence) and @turn_for(result.index, result.occurrence) == turn

  found = @laps.lap_with(turn)
  Showing { index: found.earlier, occurrence: found.lap - @laps.first_with(found.earlier) }
}

// Returns the turn on which a showing is due, or none if there's no such showing.
pub fn Source.turn_of(self, showing: Showing) -> Size? {
  spec due = @turn_for(showing.index, showing.occurrence)
  claim (result is not none) == (@has(showing.index, showing.occurrence) and due < Size.largest())
  claim if result is some(number) { number == due and number < @supply() }

  if showing.index >= @size() { return none }
  if showing.occurrence > 0 and @when_exhausted is not :repeats { return none }
  lap = @laps.first_with(showing.index) + showing.occurrence
  turn = @laps.start_of(lap) + showing.index
  if turn < Size.largest() { Size(turn) } else { none }
}
