// Which item goes where, worked out from the lists' sizes alone.

import ./merge { Lane, Merge, Turn }
import ./pattern { Pattern }
import ./plan { Plan }
import ./problem { Problem }
import ./source { Showing, Source, WhenExhausted }

// What a layout needs to know about a list.
pub data Extent { size: Size, when_exhausted: WhenExhausted = :drops_out }

// Where the item at some position comes from: a list, and an index in it. `occurrence` counts the
// times that the item has appeared earlier in the feed, so it's 0 unless the list repeats.
pub data Origin { source: Int, index: Int, occurrence: Int = 0 }

// The positions of a feed without its items, for lists that are kept elsewhere.
pub type Layout { sources: List<Source>, plan: Plan, end: Size }

pub fn Layout.new(extents: [Extent], pattern: Pattern) -> Layout fails Problem {
  schedule = pattern.schedule(extents.size)
  sources = extents.map(extent => Source.new(extent.size, extent.when_exhausted))
  var lanes = List<Lane>()
  for source, timetable in schedule.timetables {
    supply = if timetable.turns > 0 { sources[source].supply() } else { 0 }
    lanes.push(Lane { timetable, supply })
  }

  var plan = Plan.new(Merge.new(lanes))
  for pin in schedule.pins {
    plan.add_pin(
      pin.source,
      sources[pin.source].supply(),
      gap: pin.period - 1,
      lead: pin.period - 1,
    )
  }

  Layout { end: end_of(plan, sources), sources, plan }
}

// Returns the number of positions. That's none if the feed goes on for all 2^56 that there can be,
// as it does when a list repeats and none ends it.
pub fn Layout.size(self) -> Size? {
  if @end < Size.largest() { @end } else { none }
}

// Returns where a position's item comes from, or none if the feed has no such position.
pub fn Layout.locate(self, position: Int) -> Origin? {
  if not 0 <= position < @end { return none }
  turn = @plan.turn_at(position)
  showing = @sources[turn.source].showing_at(turn.number)
  Origin { source: turn.source, index: showing.index, occurrence: showing.occurrence }
}

// Returns where an item appears, or none if it doesn't.
pub fn Layout.position_of(self, origin: Origin) -> Size? {
  source = try @sources.get(origin.source)
  showing = Showing { index: try Size.of(origin.index), occurrence: try Size.of(origin.occurrence) }
  position = @plan.position_of(Turn { source: origin.source, number: try source.turn_of(showing) })
  if position < @end { Size(position) } else { none }
}

// The feed stops at the first turn that a list which ends it can't fill.
fn end_of(plan: Plan, sources: [Source]) -> Size {
  var end = min(plan.size, Size.largest())
  for at, source in sources {
    if source.when_exhausted is :ends_feed and source.size < Size.largest() {
      end = min(end, plan.position_of(Turn { source: at, number: source.size }))
    }
  }

  Size(end)
}
