// Shows how many turns a list can have to wait for its own, whatever the shares become.
//
// Each turn that's counted takes at least 1 / gap off its wait, so it's due after `gap` of those.
// From then on the round is held up, and each other list can go first only once.

part of wait

// A ratio at the end of the frozen part, which is in the tick between `from` and `to`. `places` has
// the frozen positions of each of its lists.
pub spec data Snapshot { lists: [Waiting], uncounted: Int, places: [Int], from: Int, to: Int }

// Whether it's one that a layout could have, and gives a source at least one turn in `gap`.
pub spec fn Snapshot.has_gap(self, source: Int, gap: Int) -> Bool {
  are_sound(@lists)
    and is_within_tick(@lists, @from, @to)
    and (every list in @lists { list.share > 0 or list.first_wait == half_wait })
    and 0 <= @uncounted <= @lists.size - nearly_due(first_waits(@lists))
    and 0 <= source < @lists.size == @places.size
    and @lists[source].share > 0
    and total_share(@lists) <= gap * @lists[source].share
}

// Whether it's the same ratio later on, and the source is still waiting for the same turn.
pub spec fn Snapshot.follows(self, first: Snapshot, source: Int) -> Bool {
  rounds = @rounds_since(first, source)
  0 <= source < @lists.size == first.lists.size
    and @uncounted == first.uncounted
    and has_moved_on(first.lists, @lists, rounds, first.places, @places)
    and @lists[source].is_present
    and first.lists[source].turns_over == rounds * @lists[source].share + @lists[source].turns_over
}

pub spec fn Snapshot.rounds_since(self, first: Snapshot, source: Int) -> Int {
  if @lists.get(source)?.turns_over == first.lists.get(source)?.turns_over { 0 } else { 1 }
}

// Whether each list has had no more positions than turns, while the round began again so many
// times.
pub spec fn has_moved_on(
  before: [Waiting],
  after: [Waiting],
  rounds: Int,
  had: [Int],
  has: [Int],
) -> Bool {
  before.size == after.size == had.size == has.size and every at, list in after {
    list.share == before[at].share
      and list.first_wait == before[at].first_wait
      and 0 <= has[at] - had[at] <= rounds * list.share + list.turns_over - before[at].turns_over
      and (list.is_present or has[at] == had[at])
  }
}

pub proof fn Snapshot.still_follows(
  self,
  before: Snapshot,
  first: Snapshot,
  rounds: Int,
  source: Int,
) {
  require before.follows(first, source), are_sound(first.lists), are_sound(@lists), rounds >= 0
  require has_moved_on(before.lists, @lists, rounds, before.places, @places)
  require every at, list in @lists { list.is_present == before.lists[at].is_present }
  require @uncounted == before.uncounted, @lists[source].share > 0
  require before.lists[source].turns_over
    == rounds * @lists[source].share + @lists[source].turns_over
  claim @follows(first, source)
}

// Whether a source is on time after waiting for so many turns. If it has waited at all, this has to
// be the start of a ratio.
pub spec fn Snapshot.is_on_time(self, source: Int, gap: Int, waited: Int) -> Bool {
  own = @lists.get(source) else return false
  counted = waited - @uncounted
  waited == 0
    or ((every list in @lists { list.turns_over == 0 })
      and if own.first_wait > 0 {
        counted * whole_wait + gap * own.first_wait <= gap * whole_wait + @most_served()
      } else {
        counted <= gap + 3 * @lists.size + 2
      })
}

// What the lists have served of their waits, between them. Each turn uses up a whole one.
spec fn served(lists: [Waiting], moment: Int) -> Int {
  lists.sum(list => whole_wait - list.left_at(moment))
}

spec fn Snapshot.most_served(self) -> Int { (@lists.size + 1) * whole_wait + whole_wait / 16 }

pub proof fn Snapshot.has_not_waited_long(
  self,
  first: Snapshot,
  source: Int,
  gap: Int,
  waited: Int,
) {
  require first.has_gap(source, gap), first.is_on_time(source, gap, waited)
  require @has_gap(source, gap), @follows(first, source)

  spec total = waited + @places.sum() - first.places.sum()
  claim total <= gap + 4 * @lists.size + 2
  claim total - left_uncounted(@lists, @uncounted) <= gap + 3 * @lists.size + 2

  own = first.lists[source]
  sums_are_in_order(@lists)
  if waited == 0 {
    first.serves_little(source, gap)
    @has_few_turns(first, source, gap, first.to)
    prove gap * own.left_at(first.to) <= gap * whole_wait
  } else if own.first_wait > 0 {
    has_limits(first.lists, 0)
    @has_few_turns(first, source, gap, 0)
  } else {
    counts_each_place(first.lists, @lists, 0, first.places, @places)
    prove present_turns_at(first.lists, @lists) == 0 by { starts_from_nothing(first.lists, @lists) }

    // It's due, so none of these turns has been counted, and there can only be a few of those.
    prove is_held_up(@lists)
    leaves_few_uncounted(@lists, @uncounted, @lists.map(_ => half_wait), @from, @to)
  }
}

// A new ratio leaves it on time.
pub proof fn Snapshot.hands_on_in_time(
  self,
  first: Snapshot,
  next: Snapshot,
  source: Int,
  gap: Int,
  waited: Int,
) {
  require first.has_gap(source, gap), first.is_on_time(source, gap, waited)
  require @has_gap(source, gap), @follows(first, source)
  require next.lists.size == @lists.size, every list in next.lists { list.turns_over == 0 }
  require next.lists[source].first_wait
    == @lists[source].kept_at(moment_reached(@lists, @uncounted))
  require next.uncounted == left_uncounted(@lists, @uncounted)
  claim next.is_on_time(source, gap, waited + @places.sum() - first.places.sum())

  @has_not_waited_long(first, source, gap, waited)
  wait = next.lists[source].first_wait
  if wait > 0 {
    own = first.lists[source]
    since = if waited == 0 { first.to } else { 0 }
    rounds = @rounds_since(first, source)
    now = moment_reached(@lists, @uncounted)
    time = now + rounds * whole_wait - since
    shares = present_share(@lists)
    counted = @places.sum() - first.places.sum() + @uncounted - next.uncounted
    sums_are_in_order(@lists)
    counts_each_place(first.lists, @lists, rounds, first.places, @places)
    prove wait <= own.left_at(since) - own.share * time
    if time >= 0 { prove shares * time <= gap * own.share * time } else { prove shares * time <= 0 }
    if waited == 0 {
      first.serves_little(source, gap)
      keeps_time(first.lists, @lists, since)
      prove counted * whole_wait <= shares * time + @most_served()
      if time < 0 { prove gap * wait <= gap * whole_wait }
    } else {
      starts_from_nothing(first.lists, @lists)
      prove gap * wait <= gap * (own.first_wait - own.share * time)
    }
  }
}

proof fn Snapshot.serves_little(self, source: Int, gap: Int) {
  require @has_gap(source, gap)
  claim served(@lists, @to) <= @most_served() and gap > 0

  has_limits(@lists, @from)
  serves_steadily(@lists, @from, @to)
}

// The turns that come before the source's are those that the lists have served, or can serve while
// it waits.
proof fn Snapshot.has_few_turns(self, first: Snapshot, source: Int, gap: Int, since: Int) {
  require first.has_gap(source, gap), @has_gap(source, gap), @follows(first, source)
  claim (@places.sum() - first.places.sum()) * whole_wait
    <= served(first.lists, since)
      + gap * max(first.lists[source].left_at(since), 0)
      + whole_wait
      + whole_wait / 16

  own = first.lists[source]
  rounds = @rounds_since(first, source)
  time = @from + rounds * whole_wait - since
  sums_are_in_order(first.lists)
  uses_what_is_served(first.lists, @lists, rounds, first.places, @places, @to)
  has_limits(@lists, @to)
  serves_steadily(first.lists, since, @to + rounds * whole_wait)
  prove gap > 0 and own.share * time <= own.left_at(since)
  if time >= 0 {
    prove total_share(first.lists) * time <= gap * own.share * time <= gap * own.left_at(since)
  } else {
    prove total_share(first.lists) * time <= 0 <= gap * max(own.left_at(since), 0)
  }
}

proof fn serves_steadily(lists: [Waiting], from: Int, to: Int) {
  claim served(lists, to) == served(lists, from) + total_share(lists) * (to - from)

  if lists.size > 0 { serves_steadily(lists[..lists.size - 1], from, to) }
}

proof fn has_limits(lists: [Waiting], moment: Int) {
  claim if every list in lists { list.left_at(moment) < whole_wait } { served(lists, moment) >= 0 }
  claim if every list in lists { list.left_at(moment) >= 0 } {
    served(lists, moment) <= lists.size * whole_wait
  }

  if lists.size > 0 { has_limits(lists[..lists.size - 1], moment) }
}

proof fn uses_what_is_served(
  before: [Waiting],
  after: [Waiting],
  rounds: Int,
  had: [Int],
  has: [Int],
  moment: Int,
) {
  require has_moved_on(before, after, rounds, had, has)
  claim served(after, moment) + whole_wait * (has.sum() - had.sum())
    <= served(before, moment + rounds * whole_wait)
  claim total_share(after) == total_share(before)

  last = before.size - 1
  if last >= 0 {
    uses_what_is_served(before[..last], after[..last], rounds, had[..last], has[..last], moment)
  }
}

// The turns that were over before, of the lists that are present after.
spec fn present_turns_at(before: [Waiting], after: [Waiting]) -> Int {
  last = after.size - 1
  if not 0 <= last < before.size { return 0 }
  own = if after[last].is_present { before[last].turns_over } else { 0 }
  present_turns_at(before[..last], after[..last]) + own
}

proof fn counts_each_place(
  before: [Waiting],
  after: [Waiting],
  rounds: Int,
  had: [Int],
  has: [Int],
) {
  require has_moved_on(before, after, rounds, had, has)
  claim has.sum() - had.sum()
    <= rounds * present_share(after) + present_turns(after) - present_turns_at(before, after)

  last = before.size - 1
  if last >= 0 {
    counts_each_place(before[..last], after[..last], rounds, had[..last], has[..last])
  }
}

proof fn starts_from_nothing(before: [Waiting], after: [Waiting]) {
  require before.size == after.size, every list in before { list.turns_over == 0 }
  claim present_turns_at(before, after) == 0

  last = before.size - 1
  if last >= 0 { starts_from_nothing(before[..last], after[..last]) }
}

// Counting the turns of any of the lists tells the time, to within what they've served.
proof fn keeps_time(before: [Waiting], after: [Waiting], moment: Int) {
  require before.size == after.size, are_sound(before)
  require every at, list in before {
    list.share == after[at].share and list.left_at(moment) < whole_wait
  }

  claim present_share(after) * moment
    <= present_turns_at(before, after) * whole_wait + served(before, moment)

  last = before.size - 1
  if last >= 0 { keeps_time(before[..last], after[..last], moment) }
}
