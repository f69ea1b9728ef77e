// Shows that a layout follows its pattern, and keeps its place in the round when it's rewoven.

part of layout

// The pattern that was given last.
pub spec fn Layout.pattern_in_force(self) -> Pattern { @pattern }

// The last turn of the cycle or ratio that was taken before a position, which isn't frozen.
pub spec fn Layout.cursor_at(self, position: Int) -> Slot {
  opaque

  plan = @history.latest_plan()
  plan.merge.slot_at(plan.merged_before(position - @history.latest_start()) - 1) else @resumed_after
}

// Whether the latest plan is the schedule's, and starts just after `cursor` in its round.
spec fn is_planned(history: History, schedule: Schedule, cursor: Slot) -> Bool {
  plan = history.latest_plan()
  plan.has_pins(schedule.pins, history.latest_start(), history.latest_shown())
    and plan.merge.resumes_after(cursor)
    and plan.merge.lanes.size == schedule.timetables.size
    and every at, lane in plan.merge.lanes { identical(lane.timetable, schedule.timetables[at]) }
}

// What the first `count` sources have shown, leaving out each whose pin isn't among these.
spec fn shown_under(schedule: Schedule, pins: [Every], shown: [Size], count: Int) -> Int {
  claim result >= 0

  if not (0 < count <= shown.size and count <= schedule.timetables.size) { return 0 }
  is_under = schedule.timetables[count - 1].turns > 0 or is_pinned(pins, count - 1)
  shown_under(schedule, pins, shown, count - 1) + if is_under { shown[count - 1] } else { 0 }
}

proof fn counts_next_pin(schedule: Schedule, shown: [Size], at: Int, count: Int) {
  require schedule.fits(shown.size), 0 <= at < schedule.pins.size, 0 <= count <= shown.size

  spec source = schedule.pins[at].source
  claim shown_under(schedule, schedule.pins[..at + 1], shown, count)
    == shown_under(schedule, schedule.pins[..at], shown, count)
      + if source < count { shown[source] } else { 0 }

  decreases count

  if count > 0 { counts_next_pin(schedule, shown, at, count - 1) }
}

proof fn counts_all_pins(schedule: Schedule, shown: [Size], count: Int) {
  require schedule.fits(shown.size), 0 <= count <= shown.size
  claim shown_under(schedule, schedule.pins, shown, count) == shown[..count].sum()
  decreases count

  if count > 0 { counts_all_pins(schedule, shown, count - 1) }
}

// The turns that are handed over to a new plan are the frozen positions.
proof fn Layout.shown_adds_up(self, shown: [Size]) {
  require @history.can_hand_over(@frozen_size, shown)
  claim shown.sum() == @frozen_size

  @places_add_up(@frozen_size)
  first_shown_add_up(self, shown, shown.size)
}

proof fn first_shown_add_up(layout: Layout, shown: [Size], count: Int) {
  require layout.history.can_hand_over(layout.frozen_size, shown), 0 <= count <= shown.size
  claim shown[..count].sum() == places_of_first(layout, layout.frozen_size, count)
  decreases count

  if count > 0 {
    source = count - 1
    first_shown_add_up(layout, shown, source)
    layout.history.counts_at_hand_over(layout.frozen_size, shown, source)
    layout.is_only_count(layout.frozen_size, source, shown[source])
  }
}

proof fn Layout.is_only_count(self, position: Int, source: Int, count: Int) {
  require 0 <= position <= @end, 0 <= source < @sources.size
  require @history.is_count_before(position, source, count)
  claim count == @places_before(position, source)

  @counts_turns(position, source)
  fewer = min(count, @places_before(position, source))
  prove if fewer < @history.supply(source) {
    (@history.place(source, fewer) < position) == (fewer < count)
  }
}

proof fn Layout.hands_over_round(self, missed: [Size]) {
  require @history.has_missed(@frozen_size, missed)
  claim every at, timetable in @schedule.timetables {
    timetable.has_had(at, missed[at], @cursor_at(@frozen_size))
  }

  plan = @history.latest_plan()
  merged = plan.merged_before(@frozen_size - @history.latest_start())
  prove every at, timetable in @schedule.timetables {
    timetable.has_had(at, missed[at], @cursor_at(@frozen_size))
  } by {
    plan.merge.hands_over_round(@resumed_after, merged, at)
  }
}

proof fn Layout.resumes_at_start(self) {
  claim @cursor_at(@history.latest_start()) == @resumed_after

  @history.latest_plan().reaches_merge(0)
}
