// Shows that no series of changes holds back a list in a ratio, by following a layout's snapshots.

part of layout

// Whether a list has had a frozen position since `start`, or else is on time. `first` is the layout
// that its ratio began with, or `start` if that was earlier.
pub spec fn Layout.is_fair_since(
  self,
  start: Layout,
  first: Layout,
  source: Int,
  gap: Int,
) -> Bool {
  @source_count() == start.source_count()
    and 0 <= source < @source_count()
    and @pattern.gives_one_in(gap, source)
    and first.pattern.gives_one_in(gap, source)
    and @pattern.mixes_same_lists(start.pattern)
    and first.pattern.mixes_same_lists(start.pattern)
    and (@frozen_places(source) > start.frozen_places(source)
      or (@frozen_places(source) == start.frozen_places(source)
        and @has_turns_left(source)
        and (every other, count in @shown_before_round { count <= first.frozen_places(other) })
        and @snapshot().follows(first.snapshot(), source)
        and first.snapshot().is_on_time(source, gap, first.frozen_turns() - start.frozen_turns())))
}

pub proof fn Layout.starts_fairly(self, source: Int, gap: Int) {
  require @has_turns_left(source), @pattern_in_force().gives_one_in(gap, source)
  claim @is_fair_since(self, self, source, gap)

  @counts_as_present(source)
}

pub proof fn Layout.has_not_waited_long(self, start: Layout, first: Layout, source: Int, gap: Int) {
  require @is_fair_since(start, first, source, gap)
  claim @frozen_places(source) > start.frozen_places(source)
    or @frozen_turns() - start.frozen_turns() <= gap + 4 * @source_count() + 2

  if @frozen_places(source) == start.frozen_places(source) {
    @has_gap(source, gap)
    first.has_gap(source, gap)
    @snapshot().has_not_waited_long(
      first.snapshot(),
      source,
      gap,
      first.frozen_turns() - start.frozen_turns(),
    )
  }
}

pub proof fn Layout.freezes_fairly(
  self,
  before: Layout,
  start: Layout,
  first: Layout,
  source: Int,
  gap: Int,
) {
  require before.is_fair_since(start, first, source, gap), @is_frozen_from(before)
  claim @is_fair_since(start, first, source, gap)

  plan = @history.latest_plan()
  from = plan.merged_before(before.frozen_size - @history.latest_start())
  to = plan.merged_before(@frozen_size - @history.latest_start())
  rounds = plan.merge.round_before(to) - plan.merge.round_before(from)
  was = before.snapshot()
  now = @snapshot()
  @has_gap(source, gap)
  @goes_on_from(before, source, rounds)
  prove every other, list in now.lists {
    0
        <= now.places[other] - was.places[other]
        <= rounds * list.share + list.turns_over - was.lists[other].turns_over
      and (list.is_present or now.places[other] == was.places[other])
  } by {
    @goes_on_from(before, other, rounds)
    @counts_as_present(other)
    before.counts_as_present(other)
  }

  if @frozen_places(source) == start.frozen_places(source) {
    first.has_gap(source, gap)
    @counts_stock(source)
    before.counts_stock(source)
    prove @has_turns_left(source)
    prove was.lists[source].turns_over
      == rounds * now.lists[source].share + now.lists[source].turns_over
    prove every other, list in now.lists { list.is_present == was.lists[other].is_present }
    prove has_moved_on(was.lists, now.lists, rounds, was.places, now.places)
    now.still_follows(was, first.snapshot(), rounds, source)
  }
}

// Whether this is what a layout has become by any change but a freeze.
pub spec fn Layout.is_rewoven_from(self, before: Layout) -> Bool {
  @frozen() == before.frozen()
    and @source_count() == before.source_count()
    and (every position in 0..@frozen() { @locate(position) == before.locate(position) })
    and if @pattern.has_same_round(before.pattern) {
      @keeps_place_of(before)
    } else {
      @has_switched_to(@pattern, before)
    }
}

// A list keeps its turns unless it loses items.
pub proof fn Layout.still_has_turns(self, before: Layout, source: Int) {
  require @is_rewoven_from(before), before.has_turns_left(source), 0 <= source < @source_count()
  require @size_of(source) >= before.size_of(source)
  require @extent(source)?.when_exhausted == before.extent(source)?.when_exhausted
  require every index: Int {
    @is_withdrawn(source, index) == before.is_withdrawn(source, index)
  }

  claim @has_turns_left(source)

  @has_same_past(before, @frozen(), source)
  @keeps_no_fewer(before, source, 0)
  @has_no_fewer_unseen(before, source, @size_of(source))
}

proof fn Layout.has_same_past(self, before: Layout, position: Int, source: Int) {
  require position <= Size.largest()
  require every earlier in 0..position { @locate(earlier) == before.locate(earlier) }
  claim @places_before(position, source) == before.places_before(position, source)
  claim @last_shown_before(position, source) == before.last_shown_before(position, source)
  decreases position

  if position > 0 { @has_same_past(before, position - 1, source) }
}

proof fn Layout.keeps_no_fewer(self, before: Layout, source: Int, from: Int) {
  require 0 <= source < @source_count(), @size_of(source) >= before.size_of(source)
  require every index: Int {
    @is_withdrawn(source, index) == before.is_withdrawn(source, index)
  }

  claim @kept_from(source, from) >= before.kept_from(source, from)
  decreases before.size_of(source) - from

  if 0 <= from < before.size_of(source) { @keeps_no_fewer(before, source, from + 1) }
}

proof fn Layout.has_no_fewer_unseen(self, before: Layout, source: Int, count: Int) {
  require 0 <= source < @source_count(),
    0 <= count <= @size_of(source),
    @frozen() == before.frozen()
  require every position in 0..@frozen() { @locate(position) == before.locate(position) }
  require every index: Int {
    @is_withdrawn(source, index) == before.is_withdrawn(source, index)
  }

  claim @unseen_at(@frozen(), source, count)
    >= before.unseen_at(@frozen(), source, min(count, before.size_of(source)))
  decreases count

  if count > 0 {
    @has_no_fewer_unseen(before, source, count - 1)
    @has_shown_alike(before, @frozen(), source, count - 1)
  }
}

proof fn Layout.has_shown_alike(self, before: Layout, position: Int, source: Int, index: Int) {
  require position <= Size.largest()
  require every earlier in 0..position { @locate(earlier) == before.locate(earlier) }
  claim @times_shown_before(position, source, index)
    == before.times_shown_before(position, source, index)
  decreases position

  if position > 0 { @has_shown_alike(before, position - 1, source, index) }
}

// What `first` becomes after a change.
pub spec fn Layout.first_after(self, before: Layout, first: Layout) -> Layout {
  if @pattern.has_same_round(before.pattern) { first } else { self }
}

pub proof fn Layout.reweaves_fairly(
  self,
  before: Layout,
  start: Layout,
  first: Layout,
  source: Int,
  gap: Int,
) {
  require before.is_fair_since(start, first, source, gap), @is_rewoven_from(before)
  require @has_turns_left(source) or not before.has_turns_left(source)
  require @pattern_in_force().gives_one_in(gap, source)
  require @pattern_in_force().mixes_same_lists(start.pattern_in_force())
  claim @is_fair_since(start, @first_after(before, first), source, gap)

  prove every other in 0..@sources.size { @frozen_places(other) == before.frozen_places(other) }
  prove @snapshot().places == before.snapshot().places

  if @frozen_places(source) == start.frozen_places(source) {
    @starts_fairly(source, gap)
    if not @pattern.has_same_round(before.pattern) {
      @has_gap(source, gap)
      before.has_gap(source, gap)
      first.has_gap(source, gap)
      waited = first.frozen_turns() - start.frozen_turns()
      before.snapshot().hands_on_in_time(first.snapshot(), @snapshot(), source, gap, waited)
    } else {
      @still_follows(before, first, source)
    }
  }
}

// A list that's left out of the waits, even by a withdrawal, has had no position in this ratio.
proof fn Layout.still_follows(self, before: Layout, first: Layout, source: Int) {
  require before.snapshot().follows(first.snapshot(), source), @keeps_place_of(before)
  require @snapshot().places == before.snapshot().places, @has_turns_left(source)
  require every other, count in before.shown_before_round { count <= first.frozen_places(other) }
  require @pattern.mixes_same_lists(first.pattern)
  claim @snapshot().follows(first.snapshot(), source)
  claim every other, count in @shown_before_round { count <= first.frozen_places(other) }

  now = @snapshot()
  was = before.snapshot()
  @counts_as_present(source)
  prove every other, list in now.lists {
    list.is_present or now.places[other] <= first.snapshot().places[other]
  } by {
    @counts_as_present(other)
  }

  prove now.rounds_since(first.snapshot(), source) == was.rounds_since(first.snapshot(), source)
}

spec fn Layout.snapshot(self) -> Snapshot {
  Snapshot {
    lists: @waits(),
    uncounted: @uncounted,
    places: range_list(0, @sources.size).map(source => @mixed_places(source)),
    from: @tick_start(),
    to: @tick_end(),
  }
}

proof fn Layout.has_gap(self, source: Int, gap: Int) {
  require 0 <= source < @sources.size, @pattern.gives_one_in(gap, source)
  claim @snapshot().has_gap(source, gap) and @snapshot().places.sum() == @frozen_turns()
  claim every other, list in @waits() { (list.share > 0) == (@pattern.share(other) > 0) }

  @pattern.mixes_alike(@round, @sources.size, source, gap)
  @waits_fit()
}

proof fn Layout.leaves_few_uncounted(self, waits: [Int]) {
  require @schedule.is_ratio(), waits.size == @sources.size
  require every at, wait in waits {
    wait == half_wait or wait == @waits()[at].kept_at(moment_reached(@waits(), @uncounted))
  }

  claim left_uncounted(@waits(), @uncounted) + nearly_due(waits) <= @sources.size
  claim total_share(@waits()) <= Size.largest()

  @waits_fit()
  leaves_few_uncounted(@waits(), @uncounted, waits, @tick_start(), @tick_end())
}

// A list is present if it has turns left, or has had a position since the round began.
proof fn Layout.counts_as_present(self, source: Int) {
  require 0 <= source < @sources.size
  claim @frozen_places(source) >= @shown_before_round[source]
  claim @is_present(source)
    == (@has_turns_left(source)
      or @frozen_places(source) > @shown_before_round[source]
      or @had_repeats(source))

  @counts_stock(source)
  @history.counts_by_latest(@frozen_size, source)
  count = @history.shown_at_start(source)
    + @history.latest_plan().count_before(@frozen_size - @history.latest_start(), source)
  @history.counts_at_least_start(@frozen_size, source, count)
}

// The moments on either side of the tick that the frozen part ends in.
spec fn Layout.tick_start(self) -> Int { moment_of(@last_tick(), @tick_count()) }
spec fn Layout.tick_end(self) -> Int { moment_of(@last_tick() + 1, @tick_count()) + 1 }

spec fn Layout.last_tick(self) -> Int { tick_reached(@cursor_at(@frozen_size), @tick_count()) }
spec fn Layout.tick_count(self) -> Int { @schedule.ticks_in_place() * @round.round_size() }

proof fn Layout.waits_fit(self) {
  require @schedule.is_ratio()

  spec lists = @waits()
  claim are_sound(lists) and is_within_tick(lists, @tick_start(), @tick_end())
  claim total_share(lists) == @round.round_size() and first_waits(lists) == @schedule.first_waits()
  claim every list in lists { list.share > 0 or list.first_wait == half_wait }

  @round.shares_add_up(@sources.size)
  prove total_share(lists) == @round.round_size()
  prove every other, list in lists {
    0 <= list.turns_over <= list.share
      and list.left_at(@tick_start()) >= 0
      and list.left_at(@tick_end()) < whole_wait
  } by {
    @has_had_turns_over(other)
    if list.share > 0 {
      @schedule.timetables[other].is_near_cursor(other, list.turns_over, @cursor_at(@frozen_size))
    }
  }

  prove are_as_new(lists) == @schedule.is_as_new()
  if @round.round_size() > 0 {
    tick_is_short(@last_tick(), @schedule.ticks_in_place(), @round.round_size())
  }
}

// What a list adds to frozen_turns.
spec fn Layout.mixed_places(self, source: Int) -> Int {
  if @pattern.share(source) > 0 { @frozen_places(source) } else { 0 }
}

// As more is frozen, a list has each of its turns that goes by, unless it has run out.
proof fn Layout.goes_on_from(self, before: Layout, source: Int, rounds: Int) {
  require @is_frozen_from(before), 0 <= source < @sources.size

  spec plan = @history.latest_plan()
  spec from = plan.merged_before(before.frozen_size - @history.latest_start())
  spec to = plan.merged_before(@frozen_size - @history.latest_start())
  spec turns = rounds * @round.share(source)
    + @turns_over(@frozen_size, source)
    - before.turns_over(before.frozen_size, source)
  spec places = @frozen_places(source) - before.frozen_places(source)

  require rounds == plan.merge.round_before(to) - plan.merge.round_before(from)

  claim rounds >= 0 and turns >= 0
  claim if @round.share(source) > 0 {
    0 <= places <= turns and (places == turns or not @has_turns_left(source))
  }

  plan.merges_in_order(
    before.frozen_size - @history.latest_start(),
    @frozen_size - @history.latest_start(),
  )
  plan.reaches_merge(before.frozen_size - @history.latest_start())
  plan.merge.moves_on(@resumed_after, from, to, source)
  if @round.share(source) > 0 {
    @has_merged_places(source)
    before.has_merged_places(source)
  }
}

proof fn Layout.has_merged_places(self, source: Int) {
  require 0 <= source < @sources.size, @round.share(source) > 0

  spec plan = @history.latest_plan()
  spec position = @frozen_size - @history.latest_start()
  spec count = plan.merge.count_before(plan.merged_before(position), source)
  claim @frozen_places(source) == @history.shown_at_start(source) + count
  claim if @has_turns_left(source) { count < plan.merge.lanes[source].supply }

  @counts_stock(source)
  @history.counts_by_latest(@frozen_size, source)
  plan.leaves_merged(
    @schedule.pins,
    @history.latest_start(),
    @history.latest_shown(),
    position,
    source,
  )
  @is_only_count(@frozen_size, source, @history.shown_at_start(source) + count)
}
