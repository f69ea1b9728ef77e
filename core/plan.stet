// A merge with pins laid over it, one after another. This is all of a pattern, for fixed supplies.

import ./merge { Merge, Turn }
import ./pin { Pin }

pub type Plan { merge: Merge, pins: List<Pin>, pub readonly size: i128 }

pub fn Plan.new(take merge: Merge) -> Plan { Plan { size: merge.size, merge, pins: [] } }

// Pins a source that so far has no part in the plan.
pub fn Plan.add_pin(edit self, source: Size, supply: Size, gap: Size, lead: Size) {
  @pins.push(Pin { source, supply, inner_size: @size, gap, lead })
  @size += supply
}

// The turn has to be within its source's supply.
pub fn Plan.position_of(self, turn: Turn) -> i128 {
  is_merged = turn.number < @merge.lanes[turn.source].supply
  var position = if is_merged { @merge.position_of(turn) } else { 0 }
  for pin in @pins {
    position = if pin.source == turn.source {
      pin.position_of_own(turn.number)
    } else {
      pin.position_of_inner(position)
    }
  }

  position
}

pub fn Plan.turn_at(self, position: Size) -> Turn {
  require position < @size and position < Size.largest()

  var inner = position
  for pin in reverse @pins {
    pinned = pin.count_before(inner)
    if pin.count_before(inner + 1) > pinned { return Turn { source: pin.source, number: pinned } }
    inner -= pinned
  }

  @merge.turn_at(inner)
}

// Counts what each source gives before a position.
pub fn Plan.counts_before(self, position: Size) -> List<Size> {
  require position <= @size

  var counts = @merge.counts_before(@merged_before(position)), inner = position
  for pin in reverse @pins {
    counts[pin.source] = pin.count_before(inner)
    inner -= counts[pin.source]
  }

  counts
}

// Returns each lane's `missed` for a plan that takes over at a position.
pub fn Plan.missed_at(self, position: Size) -> List<Size> {
  require position <= @size

  @merge.missed_at(@merged_before(position))
}

// Counts the items before a position that aren't pinned.
fn Plan.merged_before(self, position: Size) -> Size {
  var inner = position
  for pin in reverse @pins { inner -= pin.count_before(inner) }
  inner
}
