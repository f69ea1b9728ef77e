// Shows that no series of changes holds back a list in a ratio, since none adds to its patience.

part of layout

// Whether a list has had a frozen position since `start`, or else has lost as much patience as
// there have been turns.
pub spec fn Layout.is_fair_since(self, start: Layout, source: Int, gap: Int) -> Bool {
  @source_count() == start.source_count()
    and 0 <= source < @source_count()
    and @pattern.gives_one_in(gap, source)
    and @pattern.mixes_same_lists(start.pattern)
    and (@frozen_places(source) > start.frozen_places(source)
      or (@frozen_places(source) == start.frozen_places(source)
        and @has_turns_left(source)
        and @latest_turn(source, gap) <= start.latest_turn(source, gap)))
}

// How many turns there can be in all before a list's next, counting `whole_wait` for each.
spec fn Layout.latest_turn(self, source: Int, gap: Int) -> Int {
  whole_wait * @frozen_turns() + patience(@waits(), source, gap)
}

pub proof fn Layout.has_not_waited_long(self, start: Layout, source: Int, gap: Int) {
  require @is_fair_since(start, source, gap), start.pattern_in_force().gives_one_in(gap, source)
  claim @frozen_places(source) > start.frozen_places(source)
    or @frozen_turns() - start.frozen_turns() <= gap + 2 * @source_count() + 3

  @waits_fit(source, gap)
  start.waits_fit(source, gap)
  patience_is_bounded(@waits(), source, gap, @tick_start(), @tick_end())
  patience_is_bounded(start.waits(), source, gap, start.tick_start(), start.tick_end())
}

pub proof fn Layout.freezes_fairly(self, before: Layout, start: Layout, source: Int, gap: Int) {
  require before.is_fair_since(start, source, gap), @is_frozen_from(before)
  claim @is_fair_since(start, source, gap)

  plan = @history.latest_plan()
  from = plan.merged_before(before.frozen_size - @history.latest_start())
  to = plan.merged_before(@frozen_size - @history.latest_start())
  rounds = plan.merge.round_before(to) - plan.merge.round_before(from)
  taken =
    range_list(0, @sources.size).map(other => @mixed_places(other) - before.mixed_places(other))
  before.waits_fit(source, gap)
  @waits_fit(source, gap)
  @goes_on_from(before, source, rounds)
  prove every other, list in @waits() {
    0 <= taken[other] <= rounds * list.share + list.turns_over - before.waits()[other].turns_over
  } by {
    @goes_on_from(before, other, rounds)
  }

  prove taken.sum() == @frozen_turns() - before.frozen_turns() by {
    @adds_up_turns(before, @sources.size)
  }

  if @frozen_places(source) == start.frozen_places(source) {
    prove @has_turns_left(source)
    turns_wear_patience(before.waits(), @waits(), rounds, taken, source, gap)
  }
}

// Whether this is what a layout has become by an append or a new pattern.
pub spec fn Layout.is_rewoven_from(self, before: Layout) -> Bool {
  @frozen() == before.frozen()
    and @source_count() == before.source_count()
    and (every position in 0..@frozen() { @locate(position) == before.locate(position) })
    and (every source in 0..@source_count() {
      @size_of(source) >= before.size_of(source)
        and @extent(source)?.when_exhausted == before.extent(source)?.when_exhausted
    })
    and @has_switched_to(@pattern_in_force(), before)
}

pub proof fn Layout.reweaves_fairly(self, before: Layout, start: Layout, source: Int, gap: Int) {
  require before.is_fair_since(start, source, gap), @is_rewoven_from(before)
  require @pattern_in_force().gives_one_in(gap, source)
  require @pattern_in_force().mixes_same_lists(start.pattern_in_force())
  claim @is_fair_since(start, source, gap)

  prove every other in 0..@sources.size {
    @frozen_places(other) == before.frozen_places(other)
  } by {
    @has_same_places(before, @frozen_size, other)
  }

  prove every other in 0..@sources.size { @mixed_places(other) == before.mixed_places(other) }
  prove @frozen_turns() == before.frozen_turns()

  if not @pattern.has_same_round(before.pattern) and before.has_turns_left(source) {
    before.waits_fit(source, gap)
    @waits_fit(source, gap)
    prove every now: Int {
      if @keeps_waits_of(before, now) {
        patience(@waits(), source, gap) <= patience(before.waits(), source, gap)
      }
    } by {
      prove has_restarted(before.waits(), @waits(), now)
      new_shares_add_no_patience(
        before.waits(),
        @waits(),
        now,
        source,
        gap,
        before.tick_start(),
        before.tick_end(),
      )
    }
  }
}

// The moments on either side of the tick that the frozen part ends in.
spec fn Layout.tick_start(self) -> Int { moment_of(@last_tick(), @tick_count()) }
spec fn Layout.tick_end(self) -> Int { moment_of(@last_tick() + 1, @tick_count()) + 1 }

spec fn Layout.last_tick(self) -> Int { tick_reached(@cursor_at(@frozen_size), @tick_count()) }
spec fn Layout.tick_count(self) -> Int { @schedule.ticks_in_place() * @round.round_size() }

proof fn Layout.waits_fit(self, source: Int, gap: Int) {
  require 0 <= source < @sources.size, @pattern.gives_one_in(gap, source)
  claim has_gap(@waits(), source, gap) and is_within_tick(@waits(), @tick_start(), @tick_end())
  claim every other, list in @waits() {
    (list.share > 0) == (@pattern.share(other) > 0)
      and (list.share > 0 or list.first_wait == half_wait)
  }

  lists = @waits()
  @round.shares_add_up(@sources.size)
  @pattern.mixes_alike(@round, @sources.size, source, gap)
  prove total_share(lists) == @round.round_size()
  prove @tick_count() > 0
  prove every other, list in lists {
    0 <= list.turns_over <= list.share
      and list.left_at(@tick_start()) >= 0
      and list.left_at(@tick_end()) < whole_wait
  } by {
    @has_had_turns_over(other)
    @schedule.timetables[other].is_near_cursor(other, list.turns_over, @cursor_at(@frozen_size))
  }

  prove are_as_new(lists) == @schedule.is_as_new()
  tick_is_short(@last_tick(), @schedule.ticks_in_place(), @round.round_size())
}

// What a list adds to frozen_turns.
spec fn Layout.mixed_places(self, source: Int) -> Int {
  if @pattern.share(source) > 0 { @frozen_places(source) } else { 0 }
}

proof fn Layout.adds_up_turns(self, before: Layout, count: Int) {
  require count >= 0
  claim range_list(0, count)
      .map(source => @mixed_places(source) - before.mixed_places(source))
      .sum()
    == range_list(0, count).sum(source => @mixed_places(source))
      - range_list(0, count).sum(source => before.mixed_places(source))
  decreases count

  if count > 0 { @adds_up_turns(before, count - 1) }
}

proof fn Layout.has_same_places(self, before: Layout, position: Int, source: Int) {
  require every earlier in 0..min(position, Size.largest()) {
    @locate(earlier) == before.locate(earlier)
  }

  claim @places_before(position, source) == before.places_before(position, source)
  decreases position

  if position > 0 { @has_same_places(before, position - 1, source) }
}

// As more is frozen, a list has each of its turns that goes by, unless it has run out.
proof fn Layout.goes_on_from(self, before: Layout, source: Int, rounds: Int) {
  require @is_frozen_from(before), 0 <= source < @sources.size

  spec plan = @history.latest_plan()
  spec from = plan.merged_before(before.frozen_size - @history.latest_start())
  spec to = plan.merged_before(@frozen_size - @history.latest_start())
  spec turns = rounds * @round.share(source)
    + @turns_over(@frozen_size, source)
    - before.turns_over(before.frozen_size, source)
  spec places = @frozen_places(source) - before.frozen_places(source)

  require rounds == plan.merge.round_before(to) - plan.merge.round_before(from)

  claim rounds >= 0 and turns >= 0
  claim if @round.share(source) > 0 {
    0 <= places <= turns and (places == turns or not @has_turns_left(source))
  }

  plan.merges_in_order(
    before.frozen_size - @history.latest_start(),
    @frozen_size - @history.latest_start(),
  )
  plan.reaches_merge(before.frozen_size - @history.latest_start())
  plan.reaches_merge(@frozen_size - @history.latest_start())
  plan.merge.moves_on(@resumed_after, from, to, source)
  if @round.share(source) > 0 {
    @has_merged_places(source)
    before.has_merged_places(source)
  }
}

proof fn Layout.has_merged_places(self, source: Int) {
  require 0 <= source < @sources.size, @round.share(source) > 0

  spec plan = @history.latest_plan()
  spec position = @frozen_size - @history.latest_start()
  spec count = plan.merge.count_before(plan.merged_before(position), source)
  claim @frozen_places(source) == @history.shown_at_start(source) + count
  claim if @has_turns_left(source) { count < plan.merge.lanes[source].supply }

  @history.counts_by_latest(@frozen_size, source)
  plan.leaves_merged(
    @schedule.pins,
    @history.latest_start(),
    @history.latest_shown(),
    position,
    source,
  )
  @is_only_count(@frozen_size, source, @history.shown_at_start(source) + count)
}
