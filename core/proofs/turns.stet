// Shows that a layout follows its pattern, and keeps its place in the round when it's rewoven.

part of layout

// The pattern that was given last.
pub spec fn Layout.pattern_in_force(self) -> Pattern { @pattern }

// The pattern that began the round. Any that were given since have the same round.
pub spec fn Layout.round_in_force(self) -> Pattern {
  claim @pattern_in_force().has_same_round(result)

  @round
}

// The last turn of the cycle or ratio that was taken before a position, which isn't frozen.
pub spec fn Layout.cursor_at(self, position: Int) -> Slot {
  opaque

  plan = @history.latest_plan()
  plan.merge.slot_at(plan.merged_before(position - @history.latest_start()) - 1) else @resumed_after
}

// How far each list has got through the round, at the end of the frozen part.
pub spec fn Layout.waits(self) -> [Waiting] {
  opaque

  claim result.size == @source_count()
  claim every source, list in result {
    list.share == @round_in_force().share(source)
      and list.first_wait == wait_in(@schedule.timetables[source])
      and list.turns_over == @turns_over(@frozen_size, source)
      and list.is_present == @is_present(source)
  }

  range_list(0, @sources.size).map(source => Waiting {
    share: @round.share(source),
    first_wait: if @schedule.timetables.get(source) is some(own) { wait_in(own) } else { new_wait },
    turns_over: @turns_over(@frozen_size, source),
    is_present: @is_present(source),
  })
}

// A list with more frozen positions than this has had something to show in this cycle or ratio.
pub spec fn Layout.places_before_round(self, source: Int) -> Int {
  @presences.get(source)?.shown_before else 0
}

spec fn Layout.is_present(self, source: Int) -> Bool {
  (@sources.get(source)?.supply() else 0) > @places_before_round(source)
    or @had_item_to_repeat(source)
}

// Whether a list that now repeats had a frozen item to repeat, before a withdrawal.
spec fn Layout.had_item_to_repeat(self, source: Int) -> Bool {
  (@presences.get(source)?.had_item_to_repeat else false)
    and @sources.get(source)?.when_exhausted == :repeats
}

spec fn Layout.turns_over(self, position: Int, source: Int) -> Int {
  plan = @history.latest_plan()
  plan.merge.missed_before(plan.merged_before(position - @history.latest_start()), source)
}

// Whether the latest plan is the schedule's, and starts just after `cursor` in its round.
spec fn is_planned(history: History, schedule: Schedule, cursor: Slot) -> Bool {
  plan = history.latest_plan()
  plan.has_pins(schedule.pins, history.latest_start(), history.latest_shown())
    and plan.merge.resumes_after(cursor)
    and plan.merge.lanes.size == schedule.timetables.size
    and every at, lane in plan.merge.lanes { identical(lane.timetable, schedule.timetables[at]) }
}

// What the first `count` sources have shown, leaving out each whose pin isn't among these.
spec fn shown_under(schedule: Schedule, pins: [Every], shown: [Size], count: Int) -> Int {
  claim result >= 0

  if not (0 < count <= shown.size and count <= schedule.timetables.size) { return 0 }
  is_under = schedule.timetables[count - 1].turns > 0 or is_pinned(pins, count - 1)
  shown_under(schedule, pins, shown, count - 1) + if is_under { shown[count - 1] } else { 0 }
}

proof fn counts_next_pin(schedule: Schedule, shown: [Size], at: Int, count: Int) {
  require schedule.fits(shown.size), 0 <= at < schedule.pins.size, 0 <= count <= shown.size

  spec source = schedule.pins[at].source
  claim shown_under(schedule, schedule.pins[..at + 1], shown, count)
    == shown_under(schedule, schedule.pins[..at], shown, count)
      + if source < count { shown[source] } else { 0 }

  decreases count

  if count > 0 { counts_next_pin(schedule, shown, at, count - 1) }
}

proof fn counts_all_pins(schedule: Schedule, shown: [Size], count: Int) {
  require schedule.fits(shown.size), 0 <= count <= shown.size
  claim shown_under(schedule, schedule.pins, shown, count) == shown[..count].sum()
  decreases count

  if count > 0 { counts_all_pins(schedule, shown, count - 1) }
}

// The turns that are handed over to a new plan are the frozen positions.
proof fn Layout.shown_adds_up(self, shown: [Size]) {
  require @history.can_hand_over(@frozen_size, shown)
  claim shown.sum() == @frozen_size

  @places_add_up(@frozen_size)
  first_shown_add_up(self, shown, shown.size)
}

proof fn first_shown_add_up(layout: Layout, shown: [Size], count: Int) {
  require layout.history.can_hand_over(layout.frozen_size, shown), 0 <= count <= shown.size
  claim shown[..count].sum() == places_of_first(layout, layout.frozen_size, count)
  decreases count

  if count > 0 {
    source = count - 1
    first_shown_add_up(layout, shown, source)
    layout.history.counts_at_hand_over(layout.frozen_size, shown, source)
    layout.is_only_count(layout.frozen_size, source, shown[source])
  }
}

proof fn Layout.is_only_count(self, position: Int, source: Int, count: Int) {
  require 0 <= position <= @end, 0 <= source < @sources.size
  require @history.is_count_before(position, source, count)
  claim count == @places_before(position, source)

  @counts_turns(position, source)
}

proof fn Layout.hands_over_round(self, missed: [Size]) {
  require @history.has_missed(@frozen_size, missed)
  claim every at, timetable in @schedule.timetables {
    timetable.has_had(at, missed[at], @cursor_at(@frozen_size))
  }

  plan = @history.latest_plan()
  merged = plan.merged_before(@frozen_size - @history.latest_start())
  prove every at, timetable in @schedule.timetables {
    timetable.has_had(at, missed[at], @cursor_at(@frozen_size))
  } by {
    plan.merge.hands_over_round(@resumed_after, merged, at)
  }
}

proof fn Layout.has_had_turns_over(self, source: Int) {
  require 0 <= source < @sources.size

  spec count = @waits()[source].turns_over
  claim 0 <= count <= @schedule.timetables[source].turns
  claim @schedule.timetables[source].has_had(source, count, @cursor_at(@frozen_size))

  plan = @history.latest_plan()
  merged = plan.merged_before(@frozen_size - @history.latest_start())
  plan.merge.hands_over_round(@resumed_after, merged, source)
}

pub proof fn Layout.counts_turns_over(self, source: Int, turn: Int) {
  require 0 <= source < @source_count(), 0 <= turn < @round_in_force().share(source)

  spec slot = Slot { tick: @round_in_force().tick_of(source, turn, @waits()), source, turn }
  claim (turn < @waits()[source].turns_over) != @cursor_at(@frozen()).is_before(slot)

  @has_had_turns_over(source)
  @schedule.keeps_ticks(@round, source, turn, @waits())
}

proof fn Layout.resumes_at_start(self) {
  claim @cursor_at(@history.latest_start()) == @resumed_after
  claim every source, lane in @history.latest_plan().merge.lanes {
    @turns_over(@history.latest_start(), source) == lane.missed
  }

  @history.latest_plan().reaches_merge(0)
}

proof fn Layout.begins_round(self) {
  require @frozen_size == @history.latest_start()
  require every at, presence in @presences { presence.shown_before == @history.shown_at_start(at) }
  claim every source in 0..@source_count() {
    @places_before_round(source) == @frozen_places(source)
  }

  prove every source in 0..@source_count() {
    @places_before_round(source) == @frozen_places(source)
  } by {
    @history.counts_at_start(source)
    @is_only_count(@frozen_size, source, @history.shown_at_start(source))
  }
}

// The turn of the cycle or ratio that's to be taken next, at a position or after it.
pub spec fn Layout.next_in_round(self, position: Int) -> Slot? {
  opaque

  plan = @history.latest_plan()
  plan.merge.slot_at(plan.merged_before(position - @history.latest_start()))
}

// What the reader has seen of a list is what the latest plan has counted, on top of earlier ones.
proof fn Layout.stands_as_planned(self, position: Int, source: Int) {
  require @frozen_size <= position <= @end, position < Size.largest(), 0 <= source < @sources.size

  spec plan = @history.latest_plan()
  spec count = plan.count_before(position - @history.latest_start(), source)
  claim @places_before(position, source) == @history.latest_shown()[source] + count
  claim @takes_turns(position, source) == (count < plan.supply(source))

  @counts_stock(source)
  @history.counts_by_latest(position, source)
  @is_only_count(position, source, @history.shown_at_start(source) + count)
}

// The turns that can be taken are those of the merge's sources that haven't run out.
proof fn Layout.can_take_as_planned(self, position: Int, slot: Slot) {
  require @frozen_size <= position <= @end, position < Size.largest()

  spec plan = @history.latest_plan()
  spec merged = plan.merged_before(position - @history.latest_start())
  claim @can_take(position, slot)
    == (plan.merge.has_slot(slot)
      and plan.merge.count_before(merged, slot.source) < plan.merge.lanes[slot.source].supply)

  if 0 <= slot.source < @sources.size and 0 <= slot.turn < @schedule.timetables[slot.source].turns {
    start = @history.latest_start()
    @stands_as_planned(position, slot.source)
    plan.leaves_merged(
      @schedule.pins,
      start,
      @history.latest_shown(),
      position - start,
      slot.source,
    )
    @schedule.keeps_ticks(@round, slot.source, slot.turn, @waits())
  }
}

pub proof fn Layout.goes_round(self, position: Int) {
  require @frozen() <= position <= (@size() else Size.largest() - 1)
  claim @is_next_in_round(position, @next_in_round(position))

  plan = @history.latest_plan()
  merged = plan.merged_before(position - @history.latest_start())
  plan.reaches_merge(position - @history.latest_start())
  plan.merge.is_next_turn(merged)
  if @next_in_round(position) is some(next) { @can_take_as_planned(position, next) }
  prove every other: Slot {
    if @can_take(position, other) {
      @next_in_round(position) is some(next) and next.is_no_later_than(other, @cursor_at(position))
    }
  } by {
    @can_take_as_planned(position, other)
    plan.merge.takes_next_slot(@resumed_after, merged, other)
  }
}

pub proof fn Layout.takes_its_turn(self, position: Int) {
  require @frozen() <= position <= (@size() else Size.largest() - 1)

  spec next = @next_in_round(position)
  spec chosen = @pattern_in_force().whose_turn(position, @standings_at(position), next?.source)
  claim if chosen is some(source) and not @would_end(position, source) {
    @locate(position)?.source == source
  } else {
    @size() == position
  }

  claim if chosen is not none {
    @cursor_at(position + 1)
      == if next is some(slot) and chosen == slot.source { slot } else { @cursor_at(position) }
  }

  plan = @history.latest_plan()
  start = @history.latest_start()
  lists = @standings_at(position)
  prove every source, list in lists {
    list.places == @history.latest_shown()[source] + plan.count_before(position - start, source)
      and list.takes_turns == (plan.count_before(position - start, source) < plan.supply(source))
  } by {
    @stands_as_planned(position, source)
  }

  plan.follows_pins(@schedule.pins, start, @history.latest_shown(), position - start, lists)
  if chosen is some(source) { @fills_or_ends(position, source) }
}

// A list's next turn has its next item, unless the feed ends on it.
proof fn Layout.fills_or_ends(self, position: Int, source: Int) {
  require 0 <= position <= @end, position < Size.largest()
  require @history.has(source, @places_before(position, source))
  require @history.place(source, @places_before(position, source)) == position
  claim if @would_end(position, source) {
    @size() == position
  } else {
    @locate(position)?.source == source
  }

  count = @places_before(position, source)
  @counts_stock(source)
  @history.place_is_inside(source, count)

  // No other turn shares the position, whether it shows an item or marks the end.
  if @locate(position) is some(origin) {
    turn = @sources[origin.source].turn_for(origin.index, origin.occurrence)
    @history.places_are_apart(source, count, origin.source, turn)
  } else {
    prove every at, own in @sources {
      if has_end_marker(own) and @history.place(at, own.item_turns()) == position {
        at == source and own.item_turns() == count
      }
    } by {
      @history.places_are_apart(source, count, at, own.item_turns())
    }
  }
}
