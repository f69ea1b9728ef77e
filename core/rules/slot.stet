// The order of the turns in a round. Only claims use this.

// One of a round's turns: when it falls, whose it is, and which of that source's.
pub spec data Slot { tick: Int, source: Int, turn: Int }

// Where a round stands before its first turn.
pub spec fn round_start() -> Slot { Slot { tick: -1, source: 0, turn: 0 } }

// Turns go in order of their ticks, and a tie goes to the lower source number.
pub spec fn Slot.is_before(self, other: Slot) -> Bool {
  if @tick != other.tick { return @tick < other.tick }
  if @source != other.source { @source < other.source } else { @turn < other.turn }
}

// Whether this comes no later than another, going on from just after `cursor` into the next round.
pub spec fn Slot.is_no_later_than(self, other: Slot, cursor: Slot) -> Bool {
  if cursor.is_before(self) == cursor.is_before(other) {
    not other.is_before(self)
  } else {
    cursor.is_before(self)
  }
}
