// Carries what's known of one plan across a series of them.

part of history

pub spec fn History.source_count(self) -> Int { @segments[0].shown.size }

pub spec fn History.latest_start(self) -> Int { @segments[@segments.size - 1].start }

pub spec fn History.latest_plan(self) -> Plan { @segments[@segments.size - 1].plan }

pub spec fn History.latest_shown(self) -> [Size] { @segments[@segments.size - 1].shown }

// Whether this is what missed_at returns.
pub spec fn History.has_missed(self, position: Int, missed: [Size]) -> Bool {
  plan = @latest_plan()
  missed.size == @source_count() and every source, count in missed {
    count == plan.merge.missed_before(plan.merged_before(position - @latest_start()), source)
  }
}

// How many turns a source took before the latest plan.
pub spec fn History.shown_at_start(self, source: Int) -> Int {
  shown_in(@segments[@segments.size - 1], source)
}

pub spec fn History.turns_in_round(self, source: Int) -> Int {
  @segments[@segments.size - 1].plan.turns_in_round(source)
}

// What size returns.
pub spec fn History.limit(self) -> Int { @latest_start() + @segments[@segments.size - 1].plan.size }

// How many turns a source fills.
pub spec fn History.supply(self, source: Int) -> Int {
  latest = @segments[@segments.size - 1]
  shown_in(latest, source) + latest.plan.supply(source)
}

pub spec fn History.has(self, source: Int, number: Int) -> Bool {
  0 <= source < @source_count() and 0 <= number < @supply(source)
}

// A turn's position.
pub spec fn History.place(self, source: Int, number: Int) -> Int {
  opaque

  segment = @segments[owner(@segments, source, number)]
  segment.start + segment.plan.place(source, number - shown_in(segment, source))
}

// Whether exactly the first `count` of a source's turns come before a position.
pub spec fn History.is_count_before(self, position: Int, source: Int, count: Int) -> Bool {
  0 <= count <= @supply(source) and every number in 0..@supply(source) {
    (@place(source, number) < position) == (number < count)
  }
}

// Whether the latest plan covers this position, and `shown` counts the turns before it.
pub spec fn History.can_hand_over(self, position: Int, shown: [Size]) -> Bool {
  leads_to(@segments[@segments.size - 1], position, shown)
}

pub proof fn History.place_is_inside(self, source: Int, number: Int) {
  require @has(source, number)
  claim 0 <= @place(source, number) < @limit()

  place_in_segment(self, owner(@segments, source, number), source, number)
}

// No two turns share a position, and a source's own turns keep their order.
pub proof fn History.places_are_apart(self, a: Int, m: Int, b: Int, n: Int) {
  require @has(a, m), @has(b, n)
  claim if a == b { (@place(a, m) < @place(b, n)) == (m < n) } else { @place(a, m) != @place(b, n) }

  i = owner(@segments, a, m)
  j = owner(@segments, b, n)
  place_in_segment(self, i, a, m)
  place_in_segment(self, j, b, n)
  if i == j {
    segment = @segments[i]
    segment.plan.places_are_apart(a, m - shown_in(segment, a), b, n - shown_in(segment, b))
  } else if i < j {
    later_has_more(@segments, i + 1, j, a)
  } else {
    later_has_more(@segments, j + 1, i, a)
  }
}

// A turn adds one to its own source's count, and leaves the others as they were.
pub proof fn History.counts_past(self, source: Int, number: Int, other: Int, count: Int) {
  require @has(source, number), 0 <= other < @source_count()
  require @is_count_before(@place(source, number), other, count)
  claim if other == source { number == count }
  claim @is_count_before(
    @place(source, number) + 1,
    other,
    if other == source { count + 1 } else { count },
  )

  if other == source and count < number { @places_are_apart(source, count, source, number) }
}

pub proof fn History.counts_at_least_start(self, position: Int, source: Int, count: Int) {
  require 0 <= source < @source_count(), position >= @latest_start()
  require @is_count_before(position, source, count)
  claim count >= @shown_at_start(source)

  @counts_at_start(source)
}

pub proof fn History.counts_by_latest(self, position: Int, source: Int) {
  require @latest_start() <= position <= min(@limit(), Size.largest()),
    0 <= source < @source_count()

  spec count =
    @shown_at_start(source) + @latest_plan().count_before(position - @latest_start(), source)
  claim @is_count_before(position, source, count)

  @latest_plan().counts_turns(position - @latest_start(), source)
  @counts_at_start(source)
}

pub proof fn History.counts_at_hand_over(self, position: Int, shown: [Size], source: Int) {
  require @can_hand_over(position, shown), 0 <= source < @source_count()
  claim shown.size == @source_count() and @is_count_before(position, source, shown[source])

  @counts_at_start(source)
}

spec fn shown_in(segment: Segment, source: Int) -> Int { segment.shown.get(source) else 0 }

// Whether a segment's plan reaches a position, having brought each source's turns up to `shown`.
spec fn leads_to(segment: Segment, position: Int, shown: [Size]) -> Bool {
  segment.start <= position <= segment.start + segment.plan.size
    and shown.size == segment.shown.size
    and every source, count in shown {
      segment.plan.is_count_before(
        position - segment.start,
        source,
        count - shown_in(segment, source),
      )
    }
}

// The first segment starts from nothing, and each other one where the one before it had got to.
spec fn is_chain(segments: [Segment]) -> Bool {
  segments.size > 0
    and segments[0].start == 0
    and (every count in segments[0].shown { count == 0 })
    and (every segment in segments {
      segment.plan.source_count() == segment.shown.size == segments[0].shown.size
    })
    and every at in 1..segments.size {
      leads_to(segments[at - 1], segments[at].start, segments[at].shown)
    }
}

// The last segment that starts no later than a turn.
spec fn owner(segments: [Segment], source: Int, number: Int) -> Int {
  claim 0 <= result < max(segments.size, 1)
  claim result == 0 or shown_in(segments[result], source) <= number
  claim every at in result + 1..segments.size { number < shown_in(segments[at], source) }

  last = segments.size - 1
  if last <= 0 { return 0 }
  if shown_in(segments[last], source) <= number {
    last
  } else {
    owner(segments[..last], source, number)
  }
}

proof fn later_has_more(segments: [Segment], i: Int, j: Int, source: Int) {
  require is_chain(segments), 0 <= i <= j < segments.size
  claim segments[i].start <= segments[j].start
  claim shown_in(segments[i], source) <= shown_in(segments[j], source)
  decreases j

  if i < j { later_has_more(segments, i, j - 1, source) }
}

// A turn that's counted in a segment is placed by that segment's plan, and before the next starts.
proof fn place_in_segment(history: History, at: Int, source: Int, number: Int) {
  require history.has(source, number), 0 <= at < history.segments.size
  require shown_in(history.segments[at], source) <= number
  require at + 1 == history.segments.size or number < shown_in(history.segments[at + 1], source)

  spec segment = history.segments[at]
  spec place = history.place(source, number)
  claim segment.plan.has(source, number - shown_in(segment, source))
  claim place == segment.start + segment.plan.place(source, number - shown_in(segment, source))
  claim segment.start <= place < history.limit()
  claim at + 1 == history.segments.size or place < history.segments[at + 1].start

  found = owner(history.segments, source, number)
  if found > at { later_has_more(history.segments, at + 1, found, source) }
  if at + 1 < history.segments.size {
    later_has_more(history.segments, at + 1, history.segments.size - 1, source)
  }

  segment.plan.place_is_inside(source, number - shown_in(segment, source))
}

// The other way round: a turn that a segment's plan places before the next starts is that
// segment's.
proof fn turn_is_in_segment(history: History, at: Int, source: Int, own: Int) {
  require 0 <= at < history.segments.size, history.segments[at].plan.has(source, own)
  require at + 1 == history.segments.size
    or history.segments[at].start + history.segments[at].plan.place(source, own)
      < history.segments[at + 1].start

  spec segment = history.segments[at]
  spec number = shown_in(segment, source) + own
  claim history.has(source, number)
  claim history.place(source, number) == segment.start + segment.plan.place(source, own)

  if at + 1 < history.segments.size {
    later_has_more(history.segments, at + 1, history.segments.size - 1, source)
  }

  place_in_segment(history, at, source, number)
}

pub proof fn History.counts_at_start(self, source: Int) {
  require 0 <= source < @source_count()
  claim @is_count_before(@latest_start(), source, @shown_at_start(source))

  prove every number in 0..@supply(source) {
    (@place(source, number) < @latest_start()) == (number < @shown_at_start(source))
  } by {
    place_in_segment(self, owner(@segments, source, number), source, number)
  }
}

// A plan that's replaced at its own start hasn't filled any turn.
proof fn nothing_shown_yet(history: History, shown: [Size]) {
  require history.can_hand_over(history.latest_start(), shown)

  spec latest = history.segments[history.segments.size - 1]
  claim shown == latest.shown

  prove every source, count in shown { count == latest.shown[source] } by {
    if latest.plan.supply(source) > 0 { latest.plan.place_is_inside(source, 0) }
  }
}

// A turn that was counted before the latest segment only depends on the earlier ones.
proof fn past_is_kept(before: History, after: History, source: Int, number: Int) {
  require 0 <= number < shown_in(after.segments[after.segments.size - 1], source)
  require after.segments.size == before.segments.size + 1
    or (after.segments.size == before.segments.size
      and number < shown_in(before.segments[before.segments.size - 1], source))
  require every at in 0..after.segments.size - 1 {
    identical(after.segments[at], before.segments[at])
  }

  claim after.place(source, number) == before.place(source, number)
}
