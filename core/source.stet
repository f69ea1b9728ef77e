// One of a feed's lists, known by its size. It says which item each of its turns shows.

// What happens when it's a list's turn, and all its items have been shown.
pub type WhenExhausted =
  // Its turns are passed over.
  | drops_out
  // It starts again from its first item. If it's empty, its turns are passed over.
  | repeats
  // The feed ends just before that turn.
  | ends_feed

// One appearance of an item. `occurrence` counts its earlier ones.
pub data Showing { index: Size, occurrence: Size }

// Some laps through the list, during which it had one size. Only a list that repeats has a second
// lap.
type Stretch { first_turn: Size, first_lap: Size, size: Size }

pub type Source { pub readonly when_exhausted: WhenExhausted, stretches: List<Stretch> }
  where stretches.size > 0

pub fn Source.new(size: Size, when_exhausted: WhenExhausted) -> Source {
  Source { when_exhausted, stretches: [Stretch { first_turn: 0, first_lap: 0, size }] }
}

pub fn Source.size(self) -> Size { @stretches[@stretches.size - 1].size }

// Returns how many turns it takes. One that ends the feed takes an extra one, which marks the end.
pub fn Source.supply(self) -> Size {
  match @when_exhausted {
    :drops_out => @size()
    :repeats => if @size() == 0 { 0 } else { Size.largest() }
    :ends_feed => min(@size() + 1, Size.largest())
  }
}

// Adds items after `shown` turns. They join the lap that the last of those turns was in, so new
// items come before the list starts again.
pub fn Source.grow(edit self, count: Size, shown: Size) {
  require count <= Size.largest() - @size()

  last = @stretches[@stretches.size - 1]
  laps = if shown - last.first_turn > last.size {
    (shown - last.first_turn - 1) / last.size
  } else {
    0
  }

  grown = Stretch {
    first_turn: last.first_turn + laps * last.size,
    first_lap: last.first_lap + laps,
    size: last.size + count,
  }

  if laps == 0 { @stretches[@stretches.size - 1] = grown } else { @stretches.push(grown) }
}

pub fn Source.showing_at(self, turn: Size) -> Showing {
  require @size() > 0

  stretch = @stretches[@stretches.partition_point(stretch => stretch.first_turn <= turn) - 1]
  lap = stretch.first_lap + (turn - stretch.first_turn) / stretch.size
  index = (turn - stretch.first_turn) % stretch.size
  Showing { index, occurrence: lap - @first_lap_with(index) }
}

// Returns the turn on which a showing is due, or none if there's no such showing.
pub fn Source.turn_of(self, showing: Showing) -> Size? {
  if showing.index >= @size() { return none }
  if showing.occurrence > 0 and @when_exhausted is not :repeats { return none }
  lap = @first_lap_with(showing.index) + showing.occurrence
  stretch = @stretches[@stretches.partition_point(stretch => stretch.first_lap <= lap) - 1]
  turn = stretch.first_turn + i128(lap - stretch.first_lap) * stretch.size + showing.index
  if turn < Size.largest() { Size(turn) } else { none }
}

fn Source.first_lap_with(self, index: Size) -> Size {
  require index < @size()

  @stretches[@stretches.partition_point(stretch => stretch.size <= index)].first_lap
}
