// A feed's plans, one after another. The last is in force, and each earlier one is kept for the
// frozen positions that it filled. Here turns and positions count from the start of the feed.

part proofs/history

import ./merge { Turn }
import ./plan { Plan }

// `shown` has the number of turns that each source took before `start`.
type Segment { start: Size, shown: List<Size>, plan: Plan }

pub type History { segments: List<Segment> } where segments.size > 0
  claim is_chain(@segments)
  claim every source, count in @segments[@segments.size - 1].shown {
    count + @segments[@segments.size - 1].plan.supply(source) <= Size.largest()
  }

pub fn History.new(source_count: Size, take plan: Plan) -> History {
  proved require plan.source_count() == source_count
  claim result.source_count() == source_count and result.latest_start() == 0
  claim identical(result.latest_plan(), old plan)
  claim result.latest_shown().size == source_count
    and every count in result.latest_shown() { count == 0 }
  claim every source in 0..source_count {
    result.supply(source) == (old plan).supply(source)
      and result.turns_in_round(source) == (old plan).turns_in_round(source)
  }

  History { segments: [Segment { start: 0, shown: List.filled(source_count, 0), plan }] }
}

// Returns the number of positions that the plans can fill.
pub fn History.size(self) -> i128 {
  claim result == @limit()

  @latest().start + @latest().plan.size
}

pub fn History.turn_at(self, position: Size) -> Turn {
  proved require position < @limit() and position < Size.largest()
  claim @has(result.source, result.number) and @place(result.source, result.number) == position

  at = @segments.partition_point(segment => segment.start <= position) - 1
  segment = @segments[at]
  turn = segment.plan.turn_at(position - segment.start)
  proof turn_is_in_segment(self, at, turn.source, turn.number)
  Turn { source: turn.source, number: segment.shown[turn.source] + turn.number }
}

pub fn History.position_of(self, turn: Turn) -> i128 {
  proved require @has(turn.source, turn.number)
  claim result == @place(turn.source, turn.number) and result >= 0

  at = @segment_with(turn)
  proof place_in_segment(self, at, turn.source, turn.number)
  segment = @segments[at]
  number = turn.number - segment.shown[turn.source]
  segment.start + segment.plan.position_of(Turn { source: turn.source, number })
}

// Returns the earliest position at which a marked source has its last turn. Each of them has to
// have a turn in the latest plan.
pub fn History.first_last_turn(self, marked: [Bool]) -> i128? {
  proved require marked.size == @source_count()
  proved require every source, is_marked in marked {
    if is_marked { @shown_at_start(source) < @supply(source) }
  }

  claim every source, is_marked in marked {
    if is_marked {
      result is some(position) and position <= @place(source, @supply(source) - 1)
    }
  }

  claim if result is some(position) {
    position >= 0 and any source, is_marked in marked {
      is_marked and position == @place(source, @supply(source) - 1)
    }
  }

  prove every source, is_marked in marked {
    if is_marked {
      0
        <= @place(source, @supply(source) - 1)
        == @latest_start() + @latest_plan().place(source, @latest_plan().supply(source) - 1)
    }
  } by {
    if is_marked {
      place_in_segment(self, @segments.size - 1, source, @supply(source) - 1)
    }
  }

  @latest().start + try @latest().plan.first_last_turn(marked)
}

// Counts each source's turns before a position in the latest plan.
pub fn History.shown_before(self, position: Size) -> List<Size> {
  proved require @latest_start() <= position <= @limit()
  claim @can_hand_over(position, result)

  latest = @latest()
  counts = latest.plan.counts_before(position - latest.start)
  List.filled_by(counts.size, source => latest.shown[source] + counts[source])
}

// Returns each lane's `missed` for a plan that takes over from the latest at a position.
pub fn History.missed_at(self, position: Size) -> List<Size> {
  proved require @latest_start() <= position <= @limit()
  claim @has_missed(position, result)
  claim every source, missed in result { missed <= @turns_in_round(source) }

  @latest().plan.missed_at(position - @latest().start)
}

// Has a new plan take over from the latest at a position, and leaves the earlier positions alone.
// `shown` is what shown_before gives for that position.
pub fn History.hand_over(edit self, start: Size, take shown: List<Size>, take plan: Plan) {
  proved require @can_hand_over(start, shown) and plan.source_count() == @source_count()
  proved require every source, count in shown { count + plan.supply(source) <= Size.largest() }
  claim every source in 0..@source_count() {
    @turns_in_round(source) == (old plan).turns_in_round(source)
  }

  claim @source_count() == (old self).source_count() and @latest_start() == start <= @limit()
  claim identical(@latest_plan(), old plan) and @latest_shown() == old shown
  claim every source, count in old shown {
    @supply(source) == count + (old plan).supply(source) and @is_count_before(start, source, count)
  }

  claim every source, count in old shown {
    @shown_at_start(source) == count >= (old self).shown_at_start(source)
  }

  claim every source, count in old shown {
    every number in 0..count { @place(source, number) == (old self).place(source, number) }
  }

  spec before = self
  segment = Segment { start, shown, plan }
  if start == @latest().start {
    proof nothing_shown_yet(self, segment.shown)
    @segments[@segments.size - 1] = segment
  } else {
    @segments.push(segment)
  }

  prove every source, count in old shown { @is_count_before(start, source, count) } by {
    @counts_at_start(source)
  }

  prove every source, count in old shown {
    every number in 0..count { @place(source, number) == before.place(source, number) }
  } by {
    past_is_kept(before, self, source, number)
  }
}

// Finds the last segment that starts no later than a turn.
fn History.segment_with(self, turn: Turn) -> Size {
  proved require turn.source < @source_count()
  claim result < @segments.size and @segments[result].shown[turn.source] <= turn.number
  claim result + 1 == @segments.size or turn.number < @segments[result + 1].shown[turn.source]

  var low: Size = 0, high = @segments.size
  while high - low > 1 {
    middle = (low + high) / 2
    if @segments[middle].shown[turn.source] <= turn.number { low = middle } else { high = middle }
  }

  low
}

fn History.latest(self) -> read Segment { @segments[@segments.size - 1] }
