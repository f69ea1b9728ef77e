// One of a feed's lists, known by its size. It says which item each of its turns shows.

part proofs/source

// What happens when it's a list's turn, and all its items have been shown.
pub type WhenExhausted =
  // Its turns are passed over.
  | drops_out
  // It starts again from its first item. If it's empty, its turns are passed over.
  | repeats
  // The feed ends just before that turn.
  | ends_feed

// One appearance of an item. `occurrence` counts its earlier ones.
pub data Showing { index: Size, occurrence: Size }

// Some laps through the list, during which it had one size. Only a list that repeats has a second
// lap.
type Stretch { first_turn: Size, first_lap: Size, size: Size }

pub type Source { pub readonly when_exhausted: WhenExhausted, stretches: List<Stretch> }
  where stretches.size > 0
  claim are_consecutive(@stretches)
  claim every stretch in @stretches { stretch.first_lap <= stretch.first_turn }
  claim @when_exhausted is :repeats or @stretches.size == 1

pub fn Source.new(size: Size, when_exhausted: WhenExhausted) -> Source {
  claim result.size() == size and result.when_exhausted == when_exhausted
  claim result.steady_from() == 0

  Source { when_exhausted, stretches: [Stretch { first_turn: 0, first_lap: 0, size }] }
}

pub fn Source.size(self) -> Size { @stretches[@stretches.size - 1].size }

// Returns how many turns it takes. One that ends the feed takes an extra one, which marks the end.
pub fn Source.supply(self) -> Size {
  match @when_exhausted {
    :drops_out => @size()
    :repeats => if @size() == 0 { 0 } else { Size.largest() }
    :ends_feed => min(@size() + 1, Size.largest())
  }
}

// Adds items after `shown` turns. They join the lap that the last of those turns was in, so new
// items come before the list starts again.
pub fn Source.grow(edit self, count: Size, shown: Size) {
  require count <= Size.largest() - @size()
  proved require shown <= @size() or (@when_exhausted is :repeats and @size() > 0)
  claim @size() == (old self).size() + count and @when_exhausted == old @when_exhausted
  claim @keeps_turns_of(old self, shown)
  claim @steady_from() == (old self).steady_from() or @steady_from() < shown

  spec before = self
  last = @stretches[@stretches.size - 1]
  laps = if shown - last.first_turn > last.size {
    (shown - last.first_turn - 1) / last.size
  } else {
    0
  }

  grown = Stretch {
    first_turn: last.first_turn + laps * last.size,
    first_lap: last.first_lap + laps,
    size: last.size + count,
  }

  if laps == 0 { @stretches[@stretches.size - 1] = grown } else { @stretches.push(grown) }
  proof growing_keeps_turns(before, self, shown)
}

pub fn Source.showing_at(self, turn: Size) -> Showing {
  require @size() > 0
  proved require @when_exhausted is :repeats or turn < @size()
  claim @has(result.index, result.occurrence) and @turn_for(result.index, result.occurrence) == turn

  at = @stretches.partition_point(stretch => stretch.first_turn <= turn) - 1
  stretch = @stretches[at]
  lap = stretch.first_lap + (turn - stretch.first_turn) / stretch.size
  index = (turn - stretch.first_turn) % stretch.size
  Showing { index, occurrence: lap - @first_lap_with(index) }
}

// Returns the turn on which a showing is due, or none if there's no such showing.
pub fn Source.turn_of(self, showing: Showing) -> Size? {
  spec due = @turn_for(showing.index, showing.occurrence)
  claim (result is not none) == (@has(showing.index, showing.occurrence) and due < Size.largest())
  claim if result is some(number) { number == due and number < @supply() }

  if showing.index >= @size() { return none }
  if showing.occurrence > 0 and @when_exhausted is not :repeats { return none }
  lap = @first_lap_with(showing.index) + showing.occurrence
  at = @stretches.partition_point(stretch => stretch.first_lap <= lap) - 1
  stretch = @stretches[at]
  turn = stretch.first_turn + i128(lap - stretch.first_lap) * stretch.size + showing.index
  if turn < Size.largest() { Size(turn) } else { none }
}

fn Source.first_lap_with(self, index: Size) -> Size {
  require index < @size()
  claim result == @stretches[debut(@stretches, index)].first_lap

  @stretches[@stretches.partition_point(stretch => stretch.size <= index)].first_lap
}
