// Shows that no series of changes holds back a list in a ratio. longest_wait.stet has the
// arithmetic, and this shows that a layout's snapshots follow it.

part of layout

// Whether a list has had a frozen position since `start`, or else is on time.
pub spec fn Layout.is_fair_since(self, start: Layout, since: Int, source: Int, gap: Int) -> Bool {
  @source_count() == start.source_count()
    and 0 <= source < @source_count()
    and @pattern.gives_one_in(gap, source)
    and @pattern.mixes_same_lists(start.pattern)
    and (@frozen_places(source) > start.frozen_places(source)
      or (@frozen_places(source) == start.frozen_places(source)
        and @has_turns_left(source)
        and @snapshot().is_on_time(source, gap, start.frozen_turns(), since)))
}

// A moment just after the frozen part.
pub spec fn Layout.next_moment(self) -> Int { @instant().to }

// What a moment of the round becomes after a change. A new ratio counts from its own start.
pub spec fn Layout.moment_after(self, before: Layout, moment: Int) -> Int {
  opaque

  if @has_round_of(before) { moment - @rounds_since(before) * whole_round } else { 0 }
}

pub proof fn Layout.starts_fairly(self, source: Int, gap: Int) {
  require @has_turns_left(source), @pattern_in_force().gives_one_in(gap, source)
  claim @is_fair_since(self, @next_moment(), source, gap)

  @has_gap(source, gap)
  @snapshot().starts_on_time(source, gap)
}

pub proof fn Layout.has_not_waited_long(self, start: Layout, since: Int, source: Int, gap: Int) {
  require @is_fair_since(start, since, source, gap)
  claim @frozen_places(source) > start.frozen_places(source)
    or @frozen_turns() - start.frozen_turns() <= gap + 8 * @source_count() + 2

  if @frozen_places(source) == start.frozen_places(source) {
    @has_gap(source, gap)
    @snapshot().has_not_waited_long(source, gap, start.frozen_turns(), since)
  }
}

pub proof fn Layout.freezes_fairly(
  self,
  before: Layout,
  start: Layout,
  since: Int,
  source: Int,
  gap: Int,
) {
  require before.is_fair_since(start, since, source, gap), @is_frozen_from(before)
  claim @is_fair_since(start, @moment_after(before, since), source, gap)

  @has_gap(source, gap)
  @goes_on_from(before, source)
  if @frozen_places(source) == start.frozen_places(source) {
    @counts_stock(source)
    before.counts_stock(source)
    prove @has_turns_left(source)
    @waits_on_time(before, start.frozen_turns(), since, source, gap)
  }
}

// Whether this is what a layout has become by any change but a freeze.
pub spec fn Layout.is_rewoven_from(self, before: Layout) -> Bool {
  @frozen() == before.frozen()
    and @source_count() == before.source_count()
    and (every position in 0..@frozen() { @locate(position) == before.locate(position) })
    and if @pattern.has_same_round(before.pattern) {
      @keeps_place_of(before)
    } else {
      @has_switched_to(@pattern, before)
    }
}

// A list keeps its turns unless it loses items.
pub proof fn Layout.still_has_turns(self, before: Layout, source: Int) {
  require @is_rewoven_from(before), before.has_turns_left(source), 0 <= source < @source_count()
  require @size_of(source) >= before.size_of(source)
  require @extent(source)?.when_exhausted == before.extent(source)?.when_exhausted
  require every index: Int {
    @is_withdrawn(source, index) == before.is_withdrawn(source, index)
  }

  claim @has_turns_left(source)

  @has_same_past(before, @frozen(), source)
  @keeps_no_fewer(before, source, 0)
  @has_no_fewer_unseen(before, source, @size_of(source))
}

proof fn Layout.has_same_past(self, before: Layout, position: Int, source: Int) {
  require position <= Size.largest()
  require every earlier in 0..position { @locate(earlier) == before.locate(earlier) }
  claim @places_before(position, source) == before.places_before(position, source)
  claim @last_shown_before(position, source) == before.last_shown_before(position, source)
  decreases position

  if position > 0 { @has_same_past(before, position - 1, source) }
}

proof fn Layout.keeps_no_fewer(self, before: Layout, source: Int, from: Int) {
  require 0 <= source < @source_count(), @size_of(source) >= before.size_of(source)
  require every index: Int {
    @is_withdrawn(source, index) == before.is_withdrawn(source, index)
  }

  claim @kept_from(source, from) >= before.kept_from(source, from)
  decreases before.size_of(source) - from

  if 0 <= from < before.size_of(source) { @keeps_no_fewer(before, source, from + 1) }
}

proof fn Layout.has_no_fewer_unseen(self, before: Layout, source: Int, count: Int) {
  require 0 <= source < @source_count(),
    0 <= count <= @size_of(source),
    @frozen() == before.frozen()
  require every position in 0..@frozen() { @locate(position) == before.locate(position) }
  require every index: Int {
    @is_withdrawn(source, index) == before.is_withdrawn(source, index)
  }

  claim @unseen_at(@frozen(), source, count)
    >= before.unseen_at(@frozen(), source, min(count, before.size_of(source)))
  decreases count

  if count > 0 { @has_no_fewer_unseen(before, source, count - 1) }
}

proof fn Layout.has_shown_alike(self, before: Layout, position: Int, source: Int, index: Int) {
  require position <= Size.largest()
  require every earlier in 0..position { @locate(earlier) == before.locate(earlier) }
  claim @times_shown_before(position, source, index)
    == before.times_shown_before(position, source, index)
  decreases position

  if position > 0 { @has_shown_alike(before, position - 1, source, index) }
}

pub proof fn Layout.reweaves_fairly(
  self,
  before: Layout,
  start: Layout,
  since: Int,
  source: Int,
  gap: Int,
) {
  require before.is_fair_since(start, since, source, gap), @is_rewoven_from(before)
  require @has_turns_left(source) or not before.has_turns_left(source)
  require @pattern_in_force().gives_one_in(gap, source)
  require @pattern_in_force().mixes_same_lists(start.pattern_in_force())
  claim @is_fair_since(start, @moment_after(before, since), source, gap)

  @has_same_past(before, @frozen(), source)
  if @frozen_places(source) == start.frozen_places(source) {
    if @has_round_of(before) {
      @waits_on_time(before, start.frozen_turns(), since, source, gap)
    } else {
      @has_gap(source, gap)
      before.has_gap(source, gap)
      before.counts_as_present(source)
      prove every other, tally in @snapshot().tallies {
        tally.takes_over(before.snapshot().tallies[other], before.waits())
      } by {
        @takes_over(before, other)
      }

      prove @moment_after(before, since) == 0
      before.snapshot().hands_on_in_time(@snapshot(), source, gap, start.frozen_turns(), since)
    }
  }
}

proof fn Layout.waits_on_time(self, before: Layout, start: Int, since: Int, source: Int, gap: Int) {
  require @has_round_of(before), 0 <= source < @source_count()
  require @pattern.gives_one_in(gap, source), before.pattern.gives_one_in(gap, source)
  require before.snapshot().is_on_time(source, gap, start, since)
  require @has_turns_left(source), @frozen_places(source) == before.frozen_places(source)
  claim @snapshot().is_on_time(source, gap, start, @moment_after(before, since))

  rounds = @rounds_since(before)
  @has_gap(source, gap)
  before.has_gap(source, gap)
  @follows(before, source)
  prove every other, tally in @snapshot().tallies {
    tally.follows(before.snapshot().tallies[other], rounds)
  } by {
    @follows(before, other)
  }

  @snapshot().stays_on_time(
    before.snapshot(),
    rounds,
    source,
    gap,
    start,
    since,
    @moment_after(before, since),
  )
}

// Whether this is what a layout has become by a change that leaves its ratio or cycle in force.
spec fn Layout.has_round_of(self, before: Layout) -> Bool {
  @is_frozen_from(before) or (@is_rewoven_from(before) and @pattern.has_same_round(before.pattern))
}

// A list has had each of its turns since then, unless it has run out.
proof fn Layout.follows(self, before: Layout, source: Int) {
  require @has_round_of(before), 0 <= source < @source_count()

  spec rounds = @rounds_since(before)
  spec now = @tally(source)
  spec was = before.tally(source)
  claim rounds >= 0 and now.follows(was, rounds)
  claim if now.list.share > 0 and @has_turns_left(source) {
    now.places - was.places == turns_since(was.list, now.list, rounds)
  }

  before.counts_as_present(source)
  if @is_frozen_from(before) { @goes_on_from(before, source) }
}

proof fn Layout.takes_over(self, before: Layout, source: Int) {
  require @is_rewoven_from(before),
    not @pattern.has_same_round(before.pattern),
    0 <= source < @source_count()
  require @pattern.is_ratio(), before.pattern.is_ratio()
  require (@round.share(source) > 0) == (before.round.share(source) > 0)
  claim @tally(source).takes_over(before.tally(source), before.waits())

  @has_same_past(before, @frozen(), source)
  before.waits_fit()
}

spec fn Layout.tally(self, source: Int) -> Tally {
  require 0 <= source < @source_count()

  list = @waits()[source]
  places = if list.share > 0 { @frozen_places(source) } else { 0 }
  Tally { list, places, has_shown: places > @places_before_round(source) }
}

spec fn Layout.snapshot(self) -> Snapshot {
  Snapshot {
    tallies: range_list(0, @sources.size).map(source => @tally(source)),
    instant: @instant(),
  }
}

proof fn Layout.has_gap(self, source: Int, gap: Int) {
  require 0 <= source < @sources.size, @pattern.gives_one_in(gap, source)

  spec tallies = @snapshot().tallies
  claim @snapshot().has_gap(source, gap) and lists_of(tallies) == @waits()
  claim total_places(tallies) == @frozen_turns()
  claim every other, list in @waits() { (list.share > 0) == (@pattern.share(other) > 0) }

  @pattern.mixes_alike(@round, @sources.size, source, gap)
  @waits_fit()
  prove lists_of(tallies) == @waits()
  prove every other, tally in tallies { tally.list.is_present or not tally.has_shown } by {
    @counts_as_present(other)
  }

  prove every other, tally in tallies {
    tally.places == if @pattern.share(other) > 0 { @frozen_places(other) } else { 0 }
  }
}

// A list is present if it has turns left, or has had a position since the round began.
proof fn Layout.counts_as_present(self, source: Int) {
  require 0 <= source < @sources.size
  claim @frozen_places(source) >= @places_before_round(source)
  claim @is_present(source)
    == (@has_turns_left(source)
      or @frozen_places(source) > @places_before_round(source)
      or @had_item_to_repeat(source))

  @counts_stock(source)
  @history.counts_by_latest(@frozen_size, source)
  count = @history.shown_at_start(source)
    + @history.latest_plan().count_before(@frozen_size - @history.latest_start(), source)
  @history.counts_at_least_start(@frozen_size, source, count)
}

// The moments around the end of the frozen part.
spec fn Layout.instant(self) -> Instant {
  instant_of(@cursor_at(@frozen_size), @round.round_size(), @schedule.is_as_new())
}

proof fn Layout.waits_fit(self) {
  require @schedule.is_ratio()

  spec lists = @waits()
  claim are_at(lists, @instant()) and earliest_moment(lists) <= latest_moment(lists)
  claim total_share(lists) == @round.round_size() <= Size.largest()
  claim every list in lists { list.share > 0 or list.first_wait == new_wait }

  places = @round.round_size()
  @round.shares_add_up(@sources.size)
  prove total_share(lists) == places
  instant_is_brief(@cursor_at(@frozen_size), places, @schedule.is_as_new())
  prove every other, list in lists {
    0 <= list.turns_over <= list.share
      and list.is_at(@instant())
      and (@instant().is_at_start(places) or not list.is_due())
  } by {
    @has_had_turns_over(other)
    if list.share > 0 {
      prove list.share <= places
      @schedule.timetables[other].is_near_cursor(
        other,
        list,
        @cursor_at(@frozen_size),
        places,
        @schedule.is_as_new(),
      )
    }
  }

  has_moment(lists, @instant().now)
}

// How many times the round has begun again, if more has been frozen.
spec fn Layout.rounds_since(self, before: Layout) -> Int {
  opaque

  if @is_frozen_from(before) { @last_round() - before.last_round() } else { 0 }
}

spec fn Layout.last_round(self) -> Int {
  plan = @history.latest_plan()
  plan.merge.round_before(plan.merged_before(@frozen_size - @history.latest_start()))
}

// As more is frozen, a list has each of its turns that goes by, unless it has run out.
proof fn Layout.goes_on_from(self, before: Layout, source: Int) {
  require @is_frozen_from(before), 0 <= source < @sources.size

  spec plan = @history.latest_plan()
  spec from = plan.merged_before(before.frozen_size - @history.latest_start())
  spec to = plan.merged_before(@frozen_size - @history.latest_start())
  spec rounds = @rounds_since(before)
  spec turns = rounds * @round.share(source)
    + @turns_over(@frozen_size, source)
    - before.turns_over(before.frozen_size, source)
  spec places = @frozen_places(source) - before.frozen_places(source)
  claim rounds >= 0 and turns >= 0
  claim if @round.share(source) > 0 {
    0 <= places <= turns and (places == turns or not @has_turns_left(source))
  }

  plan.merges_in_order(
    before.frozen_size - @history.latest_start(),
    @frozen_size - @history.latest_start(),
  )
  plan.reaches_merge(before.frozen_size - @history.latest_start())
  plan.merge.moves_on(@resumed_after, from, to, source)
  if @round.share(source) > 0 {
    @has_merged_places(source)
    before.has_merged_places(source)
  }
}

proof fn Layout.has_merged_places(self, source: Int) {
  require 0 <= source < @sources.size, @round.share(source) > 0

  spec plan = @history.latest_plan()
  spec position = @frozen_size - @history.latest_start()
  spec count = plan.merge.count_before(plan.merged_before(position), source)
  claim @frozen_places(source) == @history.shown_at_start(source) + count
  claim if @has_turns_left(source) { count < plan.merge.lanes[source].supply }

  @counts_stock(source)
  @history.counts_by_latest(@frozen_size, source)
  plan.leaves_merged(
    @schedule.pins,
    @history.latest_start(),
    @history.latest_shown(),
    position,
    source,
  )
  @is_only_count(@frozen_size, source, @history.shown_at_start(source) + count)
}
