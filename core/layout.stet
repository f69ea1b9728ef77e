// Which item goes where, worked out from the lists' sizes alone.

import ./merge { Lane, Merge, Turn }
import ./pattern { Pattern }
import ./problem { Problem }

// Where the item at some position comes from: a list, and an index in it.
pub data Origin { source: Int, index: Int }

// The positions of a feed without its items, for lists that are kept elsewhere.
pub type Layout { merge: Merge }

pub fn Layout.new(sizes: [Size], pattern: Pattern) -> Layout fails Problem {
  timetables = pattern.timetables(sizes.size)
  lanes = List.filled_by(sizes.size, source => Lane {
    timetable: timetables[source],
    supply: sizes[source],
  })

  Layout { merge: Merge.new(lanes) }
}

// Returns the number of positions. That's none if the feed goes on for all 2^56 that there can be.
pub fn Layout.size(self) -> Size? {
  if @merge.size < Size.largest() { Size(@merge.size) } else { none }
}

// Returns where a position's item comes from, or none if the feed has no such position.
pub fn Layout.locate(self, position: Int) -> Origin? {
  if not 0 <= position < min(@merge.size, Size.largest()) { return none }
  turn = @merge.turn_at(position)
  Origin { source: turn.source, index: turn.number }
}

// Returns where an item appears, or none if it doesn't.
pub fn Layout.position_of(self, origin: Origin) -> Size? {
  lane = try @merge.lanes.get(origin.source)
  if not 0 <= origin.index < lane.supply { return none }
  position = @merge.position_of(Turn { source: origin.source, number: origin.index })
  if position < Size.largest() { Size(position) } else { none }
}
