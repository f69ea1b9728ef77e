// Carries the laws in proved.stet through a series of changes.

part of proved

proof fn is_left_out(layout: Layout, source: Int, index: Int) {
  require layout.is_withdrawn(source, index)
  claim is_absent_from(layout, layout.frozen(), source, index)

  prove every position in layout.frozen()..=Int.max_value() {
    if layout.locate(position) is some(origin) {
      not layout.is_withdrawn(origin.source, origin.index)
    }
  } by {
    if layout.locate(position) is some(origin) {
      withdrawn_items_are_left_out(layout, position, origin)
    }
  }
}

proof fn has_no_repeats(layout: Layout, source: Int) {
  require layout.extent(source)?.when_exhausted != :repeats, not layout.has_repeated(source)
  claim shows_each_once(layout, source)

  prove every position in 0..Size.largest() {
    if layout.locate(position) is some(origin) { origin.source != source or origin.occurrence == 0 }
  } by {
    if layout.locate(position) is some(origin)
        and origin.occurrence > 0
        and position >= layout.frozen() {
      layout.repeats_for_a_reason(position, origin)
    }
  }
}

// This is all that the lemmas below need to know about a change.
proof fn freezes_or_reweaves(before: Layout, change: Change<Int>, after: Layout, source: Int) {
  require leads_to(before, change, after)
  claim after.is_frozen_from(before) or after.is_rewoven_from(before)
  claim after.pattern_in_force() == before.pattern_in_force()
    or (change is :set_pattern(pattern) and after.pattern_in_force() == pattern)
  claim if 0 <= source < before.source_count() and before.has_turns_left(source) {
    after.has_turns_left(source) or after.is_frozen_from(before) or may_empty(change, source)
  }

  if 0 <= source < before.source_count()
      and before.has_turns_left(source)
      and not after.is_frozen_from(before)
      and not may_empty(change, source) {
    after.still_has_turns(before, source)
  }
}

// What a moment of the first layout's round has become after `count` changes.
spec fn moment_in(layouts: [Layout], count: Int, moment: Int) -> Int {
  decreases count

  if not 0 < count < layouts.size { return moment }
  layouts[count].moment_after(layouts[count - 1], moment_in(layouts, count - 1, moment))
}

proof fn stays_fair(layouts: [Layout], changes: [Change<Int>], count: Int, source: Int, gap: Int) {
  require is_session(layouts, changes), 0 <= count <= changes.size

  spec first = layouts[0]

  require first.has_turns_left(source), first.pattern_in_force().gives_one_in(gap, source)
  require every at, change in changes {
    if may_empty(change, source) { layouts[at + 1].has_turns_left(source) }
  }

  require every change in changes {
    if change is :set_pattern(pattern) {
      pattern.gives_one_in(gap, source) and pattern.mixes_same_lists(first.pattern_in_force())
    }
  }

  claim layouts[count].is_fair_since(
    first,
    moment_in(layouts, count, first.next_moment()),
    source,
    gap,
  )

  decreases count

  if count == 0 {
    first.starts_fairly(source, gap)
  } else {
    before = layouts[count - 1]
    after = layouts[count]
    since = moment_in(layouts, count - 1, first.next_moment())
    stays_fair(layouts, changes, count - 1, source, gap)
    freezes_or_reweaves(before, changes[count - 1], after, source)
    if after.is_frozen_from(before) {
      after.freezes_fairly(before, first, since, source, gap)
    } else {
      after.reweaves_fairly(before, first, since, source, gap)
    }
  }
}

proof fn stays_in_proportion(
  layouts: [Layout],
  changes: [Change<Int>],
  count: Int,
  limit: Proportion,
) {
  require is_session(layouts, changes), 0 <= count <= changes.size

  spec first = layouts[0]

  require first.mixes_within(limit)
  require every layout in layouts {
    layout.has_turns_left(limit.source) and layout.has_turns_left(limit.other)
  }

  require every change in changes {
    if change is :set_pattern(pattern) {
      pattern.gives_at_most(limit.most, limit.source, limit.per, limit.other)
    }
  }

  claim layouts[count].keeps_within(limit, first, moment_in(layouts, count, first.last_moment()))

  decreases count

  if count == 0 {
    first.starts_within(limit)
  } else {
    since = moment_in(layouts, count - 1, first.last_moment())
    stays_in_proportion(layouts, changes, count - 1, limit)
    freezes_or_reweaves(layouts[count - 1], changes[count - 1], layouts[count], limit.source)
    layouts[count].stays_within(layouts[count - 1], limit, first, since)
  }
}
