// Shows that no series of changes holds back a list in a ratio, by following a layout's snapshots.

part of layout

// Whether this is what a layout has become by any change but a freeze.
pub spec fn Layout.is_rewoven_from(self, before: Layout) -> Bool {
  @frozen() == before.frozen()
    and @source_count() == before.source_count()
    and (every position in 0..@frozen() { @locate(position) == before.locate(position) })
    and if @pattern.has_same_round(before.pattern) {
      @keeps_place_of(before)
    } else {
      @has_switched_to(@pattern, before)
    }
}

// A list keeps its turns unless it loses items.
pub proof fn Layout.still_has_turns(self, before: Layout, source: Int) {
  require @is_rewoven_from(before), before.has_turns_left(source), 0 <= source < @source_count()
  require @size_of(source) >= before.size_of(source)
  require @extent(source)?.when_exhausted == before.extent(source)?.when_exhausted
  require every index: Int {
    @is_withdrawn(source, index) == before.is_withdrawn(source, index)
  }

  claim @has_turns_left(source)

  @has_same_past(before, @frozen(), source)
  @keeps_no_fewer(before, source, 0)
  @has_no_fewer_unseen(before, source, @size_of(source))
}

proof fn Layout.has_same_past(self, before: Layout, position: Int, source: Int) {
  require position <= Size.largest()
  require every earlier in 0..position { @locate(earlier) == before.locate(earlier) }
  claim @places_before(position, source) == before.places_before(position, source)
  claim @last_shown_before(position, source) == before.last_shown_before(position, source)
  decreases position

  if position > 0 { @has_same_past(before, position - 1, source) }
}

proof fn Layout.keeps_no_fewer(self, before: Layout, source: Int, from: Int) {
  require 0 <= source < @source_count(), @size_of(source) >= before.size_of(source)
  require every index: Int {
    @is_withdrawn(source, index) == before.is_withdrawn(source, index)
  }

  claim @kept_from(source, from) >= before.kept_from(source, from)
  decreases before.size_of(source) - from

  if 0 <= from < before.size_of(source) { @keeps_no_fewer(before, source, from + 1) }
}

proof fn Layout.has_no_fewer_unseen(self, before: Layout, source: Int, count: Int) {
  require 0 <= source < @source_count(),
    0 <= count <= @size_of(source),
    @frozen() == before.frozen()
  require every position in 0..@frozen() { @locate(position) == before.locate(position) }
  require every index: Int {
    @is_withdrawn(source, index) == before.is_withdrawn(source, index)
  }

  claim @unseen_at(@frozen(), source, count)
    >= before.unseen_at(@frozen(), source, min(count, before.size_of(source)))
  decreases count

  if count > 0 {
    @has_no_fewer_unseen(before, source, count - 1)
    @has_shown_alike(before, @frozen(), source, count - 1)
  }
}

proof fn Layout.has_shown_alike(self, before: Layout, position: Int, source: Int, index: Int) {
  require position <= Size.largest()
  require every earlier in 0..position { @locate(earlier) == before.locate(earlier) }
  claim @times_shown_before(position, source, index)
    == before.times_shown_before(position, source, index)
  decreases position

  if position > 0 { @has_shown_alike(before, position - 1, source, index) }
}

// A list is present if it has turns left, or has had a position since the round began.
proof fn Layout.counts_as_present(self, source: Int) {
  require 0 <= source < @sources.size
  claim @frozen_places(source) >= @shown_before_round[source]
  claim @is_present(source)
    == (@has_turns_left(source)
      or @frozen_places(source) > @shown_before_round[source]
      or @had_repeats(source))

  @counts_stock(source)
  @history.counts_by_latest(@frozen_size, source)
  count = @history.shown_at_start(source)
    + @history.latest_plan().count_before(@frozen_size - @history.latest_start(), source)
  @history.counts_at_least_start(@frozen_size, source, count)
}

// The moments around the end of the frozen part.
spec fn Layout.instant(self) -> Instant {
  instant_of(@cursor_at(@frozen_size), @round.round_size(), @schedule.is_as_new())
}

proof fn Layout.waits_fit(self) {
  require @schedule.is_ratio()

  spec lists = @waits()
  claim are_at(lists, @instant()) and earliest_moment(lists) <= latest_moment(lists)
  claim total_share(lists) == @round.round_size() <= Size.largest()
  claim every list in lists { list.share > 0 or list.first_wait == new_wait }

  places = @round.round_size()
  @round.shares_add_up(@sources.size)
  prove total_share(lists) == places
  instant_is_brief(@cursor_at(@frozen_size), places, @schedule.is_as_new())
  prove every other, list in lists {
    0 <= list.turns_over <= list.share
      and list.is_at(@instant())
      and (@instant().is_at_start(places) or not list.is_due())
  } by {
    @has_had_turns_over(other)
    if list.share > 0 {
      prove list.share <= places
      @schedule.timetables[other].is_near_cursor(
        other,
        list,
        @cursor_at(@frozen_size),
        places,
        @schedule.is_as_new(),
      )
    }
  }

  has_moment(lists, @instant().now)
}

// What a list adds to frozen_turns.
spec fn Layout.mixed_places(self, source: Int) -> Int {
  if @pattern.share(source) > 0 { @frozen_places(source) } else { 0 }
}

// As more is frozen, a list has each of its turns that goes by, unless it has run out.
proof fn Layout.goes_on_from(self, before: Layout, source: Int, rounds: Int) {
  require @is_frozen_from(before), 0 <= source < @sources.size

  spec plan = @history.latest_plan()
  spec from = plan.merged_before(before.frozen_size - @history.latest_start())
  spec to = plan.merged_before(@frozen_size - @history.latest_start())
  spec turns = rounds * @round.share(source)
    + @turns_over(@frozen_size, source)
    - before.turns_over(before.frozen_size, source)
  spec places = @frozen_places(source) - before.frozen_places(source)

  require rounds == plan.merge.round_before(to) - plan.merge.round_before(from)

  claim rounds >= 0 and turns >= 0
  claim if @round.share(source) > 0 {
    0 <= places <= turns and (places == turns or not @has_turns_left(source))
  }

  plan.merges_in_order(
    before.frozen_size - @history.latest_start(),
    @frozen_size - @history.latest_start(),
  )
  plan.reaches_merge(before.frozen_size - @history.latest_start())
  plan.merge.moves_on(@resumed_after, from, to, source)
  if @round.share(source) > 0 {
    @has_merged_places(source)
    before.has_merged_places(source)
  }
}

proof fn Layout.has_merged_places(self, source: Int) {
  require 0 <= source < @sources.size, @round.share(source) > 0

  spec plan = @history.latest_plan()
  spec position = @frozen_size - @history.latest_start()
  spec count = plan.merge.count_before(plan.merged_before(position), source)
  claim @frozen_places(source) == @history.shown_at_start(source) + count
  claim if @has_turns_left(source) { count < plan.merge.lanes[source].supply }

  @counts_stock(source)
  @history.counts_by_latest(@frozen_size, source)
  plan.leaves_merged(
    @schedule.pins,
    @history.latest_start(),
    @history.latest_shown(),
    position,
    source,
  )
  @is_only_count(@frozen_size, source, @history.shown_at_start(source) + count)
}
