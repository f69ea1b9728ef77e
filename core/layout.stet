// Which item goes where, worked out from the lists' sizes alone.

import ./merge { Lane, Merge, Turn }
import ./pattern { Pattern }
import ./plan { Plan }
import ./problem { Problem }

// Where the item at some position comes from: a list, and an index in it.
pub data Origin { source: Int, index: Int }

// The positions of a feed without its items, for lists that are kept elsewhere.
pub type Layout { sizes: List<Size>, plan: Plan }

pub fn Layout.new(sizes: [Size], pattern: Pattern) -> Layout fails Problem {
  schedule = pattern.schedule(sizes.size)
  var lanes = List<Lane>()
  for source, timetable in schedule.timetables {
    lanes.push(Lane { timetable, supply: if timetable.turns > 0 { sizes[source] } else { 0 } })
  }

  var plan = Plan.new(Merge.new(lanes))
  for pin in schedule.pins {
    plan.add_pin(pin.source, sizes[pin.source], gap: pin.period - 1, lead: pin.period - 1)
  }

  Layout { sizes, plan }
}

// Returns the number of positions. That's none if the feed goes on for all 2^56 that there can be.
pub fn Layout.size(self) -> Size? {
  if @plan.size < Size.largest() { Size(@plan.size) } else { none }
}

// Returns where a position's item comes from, or none if the feed has no such position.
pub fn Layout.locate(self, position: Int) -> Origin? {
  if not 0 <= position < min(@plan.size, Size.largest()) { return none }
  turn = @plan.turn_at(position)
  Origin { source: turn.source, index: turn.number }
}

// Returns where an item appears, or none if it doesn't.
pub fn Layout.position_of(self, origin: Origin) -> Size? {
  size = try @sizes.get(origin.source)
  if not 0 <= origin.index < size { return none }
  position = @plan.position_of(Turn { source: origin.source, number: origin.index })
  if position < Size.largest() { Size(position) } else { none }
}
