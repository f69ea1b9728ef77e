// A feed's plans, one after another. The last is in force, and each earlier one is kept for the
// frozen positions that it filled. Here turns and positions count from the start of the feed.

import ./merge { Turn }
import ./plan { Plan }

// `shown` has the number of turns that each source took before `start`.
type Segment { start: Size, shown: List<Size>, plan: Plan }

pub type History { segments: List<Segment> } where segments.size > 0

pub fn History.new(source_count: Size, take plan: Plan) -> History {
  History { segments: [Segment { start: 0, shown: List.filled(source_count, 0), plan }] }
}

// Returns the number of positions that the plans can fill.
pub fn History.size(self) -> i128 { @latest().start + @latest().plan.size }

pub fn History.turn_at(self, position: Size) -> Turn {
  segment = @segments[@segments.partition_point(segment => segment.start <= position) - 1]
  turn = segment.plan.turn_at(position - segment.start)
  Turn { source: turn.source, number: segment.shown[turn.source] + turn.number }
}

// The turn has to be one that the plans can fill.
pub fn History.position_of(self, turn: Turn) -> i128 {
  after = @segments.partition_point(segment => segment.shown[turn.source] <= turn.number)
  segment = @segments[after - 1]
  number = turn.number - segment.shown[turn.source]
  segment.start + segment.plan.position_of(Turn { source: turn.source, number })
}

// Counts each source's turns before a position, which the latest plan has to cover.
pub fn History.shown_before(self, position: Size) -> List<Size> {
  latest = @latest()
  counts = latest.plan.counts_before(position - latest.start)
  List.filled_by(counts.size, source => latest.shown[source] + counts[source])
}

// Returns each lane's `missed` for a plan that takes over from the latest at a position.
pub fn History.missed_at(self, position: Size) -> List<Size> {
  @latest().plan.missed_at(position - @latest().start)
}

// Has a new plan take over from the latest at a position, and leaves the earlier positions alone.
pub fn History.hand_over(edit self, start: Size, take plan: Plan) {
  segment = Segment { start, shown: @shown_before(start), plan }
  if start == @latest().start {
    @segments[@segments.size - 1] = segment
  } else {
    @segments.push(segment)
  }
}

fn History.latest(self) -> read Segment { @segments[@segments.size - 1] }
