// One of a feed's lists, known by its size. It says which item each of its turns shows.

// What happens when it's a list's turn, and all its items have been shown.
pub type WhenExhausted =
  // Its turns are passed over.
  | drops_out
  // It starts again from its first item. If it's empty, its turns are passed over.
  | repeats
  // The feed ends just before that turn.
  | ends_feed

// One appearance of an item. `occurrence` counts its earlier ones.
pub data Showing { index: Size, occurrence: Size }

pub type Source { pub readonly size: Size, pub readonly when_exhausted: WhenExhausted }

pub fn Source.new(size: Size, when_exhausted: WhenExhausted) -> Source {
  Source { size, when_exhausted }
}

// Returns how many turns it takes. One that ends the feed takes an extra one, which marks the end.
pub fn Source.supply(self) -> Size {
  match @when_exhausted {
    :drops_out => @size
    :repeats => if @size == 0 { 0 } else { Size.largest() }
    :ends_feed => min(@size + 1, Size.largest())
  }
}

pub fn Source.showing_at(self, turn: Size) -> Showing {
  require @size > 0

  Showing { index: turn % @size, occurrence: turn / @size }
}

// Returns the turn on which a showing is due, or none if there's no such showing.
pub fn Source.turn_of(self, showing: Showing) -> Size? {
  if showing.index >= @size { return none }
  if showing.occurrence > 0 and @when_exhausted is not :repeats { return none }
  turn = i128(showing.occurrence) * @size + showing.index
  if turn < Size.largest() { Size(turn) } else { none }
}
