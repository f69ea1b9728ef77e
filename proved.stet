// The package's rules, each stated by the calls that a user makes. This file is only here for its
// proofs, and the package's users can't import it. A law's `require` lines say when it applies, and
// its claims say what then holds. The rest of its body is the proof.

part core/proofs/laws

import ./weave { Extent, Feed, Layout, Origin, Pattern, Proportion, Slot, WhenExhausted }

// A feed answers as its layout does, so each rule below about a Layout holds of a Feed too.
pub proof fn feed_goes_by_its_layout(feed: Feed<Text>, position: Int, origin: Origin) {
  spec layout = feed.positions()
  claim feed.size() == layout.size() and feed.frozen() == layout.frozen()
  claim feed.locate(position) == layout.locate(position)
  claim feed.position_of(origin) == layout.position_of(origin)
  claim feed.items(origin.source)?.size == layout.extent(origin.source)?.size
  claim feed.is_withdrawn(origin.source, origin.index)
    == layout.is_withdrawn(origin.source, origin.index)
  claim feed.withdrawn_count(origin.source) == layout.withdrawn_count(origin.source)
}

// A page has just what `get` gives, and leaves out only the positions that the feed doesn't have.
pub proof fn page_agrees_with_get(feed: Feed<Text>, from: Int, count: Int) {
  spec page = feed.page(from, count)
  spec first = max(from, 0)
  claim page.size <= max(from + count - first, 0)
  claim every position in first..min(from + count, Int.max_value()) {
    page.get(position - first) == feed.get(position)
  }
}

// Translating a position to its source and back returns the same position.
pub proof fn there_and_back(layout: Layout, position: Int) {
  claim if layout.locate(position) is some(origin) { layout.position_of(origin) == position }
}

pub proof fn feed_there_and_back(feed: Feed<Text>, position: Int) {
  claim if feed.locate(position) is some(origin) { feed.position_of(origin) == position }
}

// So does the other way round.
pub proof fn back_and_there(layout: Layout, origin: Origin) {
  claim if layout.position_of(origin) is some(position) { layout.locate(position) == origin }

  if layout.position_of(origin) is some(position) and layout.locate(position) is some(found) {
    layout.shows_one_item(position, origin, found)
  }
}

// Each position has an item that exists.
pub proof fn items_exist(layout: Layout, position: Int) {
  claim if layout.locate(position) is some(origin) {
    layout.extent(origin.source) is some(extent) and 0 <= origin.index < extent.size
  }
}

// Past the frozen part, an item that has already appeared comes again only if its list is now set
// to repeat.
pub proof fn nothing_is_shown_twice(layout: Layout, first: Int, second: Int) {
  require first < second, second >= layout.frozen()
  claim if layout.locate(first) is some(a) and layout.locate(second) is some(b) {
    a.source != b.source
      or a.index != b.index
      or layout.extent(a.source)?.when_exhausted == :repeats
  }

  if layout.locate(first) is some(a) and layout.locate(second) is some(b) {
    layout.shows_appearances_in_order(first, a, second, b)
    if b.occurrence > 0 { layout.repeats_for_a_reason(second, b) }
  }
}

// If an item appears, then each one before it in its list has appeared earlier, or else is
// withdrawn and never appears.
pub proof fn items_keep_their_order(layout: Layout, source: Int, earlier: Int, later: Int) {
  require 0 <= earlier < later
  claim if layout.position_of(Origin { source, index: later }) is some(position) {
    if layout.position_of(Origin { source, index: earlier }) is some(before) {
      before < position
    } else {
      layout.is_withdrawn(source, earlier)
    }
  }

  if layout.position_of(Origin { source, index: later }) is some(position) {
    layout.shows_earlier_item(
      position,
      Origin { source, index: later },
      Origin { source, index: earlier },
    )
  }
}

// A list starts from its first item, and each of its positions has the item after its last one. It
// skips only those that are withdrawn, or skips to a new item (and so, by the rule above, past no
// other new one), or goes back to show its first again. Past the frozen part, only a list that
// doesn't repeat skips to a new item. Only one that repeats goes back, and only after its last
// item. (A frozen lap may be shorter, from a time when the list was.)
pub proof fn laps_keep_their_order(layout: Layout, position: Int, origin: Origin, extent: Extent) {
  require layout.locate(position) == origin, layout.extent(origin.source) == extent

  spec next = layout.next_index(position, origin.source)
  spec goes_on = next <= origin.index and layout.has_withdrawn(origin.source, next, origin.index)
  spec skips_to_new = next <= origin.index and origin.occurrence == 0
  spec starts_again = origin.occurrence > 0 and layout.has_withdrawn(origin.source, 0, origin.index)
  claim goes_on or skips_to_new or starts_again
  claim if position >= layout.frozen() {
    if extent.when_exhausted is :repeats {
      goes_on or (starts_again and layout.has_withdrawn(origin.source, next, extent.size))
    } else {
      skips_to_new
    }
  }

  layout.shows_next_item(position, origin)
  if position >= layout.frozen() and origin.occurrence > 0 {
    layout.repeats_for_a_reason(position, origin)
  }
}

// `occurrence` is the number of times that the item has appeared before.
pub proof fn occurrences_are_counted(layout: Layout, position: Int, origin: Origin) {
  require layout.locate(position) == origin
  claim origin.occurrence == layout.times_shown_before(position, origin.source, origin.index)

  layout.shows_next_appearance(position, origin)
}

// Past the frozen part, each position goes to the list whose turn it is. The feed ends just where
// it's no list's turn, or where one that ends the feed can't fill its turn. core/rules/ defines the
// terms, and the claims in weave.stet say where each change leaves the pattern and its cursor.
pub proof fn feed_follows_its_pattern(layout: Layout, position: Int) {
  require layout.frozen() <= position <= (layout.size() else Size.largest() - 1)

  spec next = layout.next_in_round(position)
  spec turn =
    layout.pattern_in_force().whose_turn(position, layout.standings_at(position), next?.source)
  claim layout.is_next_in_round(position, next)
  claim if turn is some(source) and not layout.would_end(position, source) {
    layout.locate(position)?.source == source
  } else {
    layout.size() == position
  }

  // The round moves on when its turn is taken, and waits while a `with_every` has the place.
  claim if layout.locate(position) is some(origin) {
    layout.cursor_at(position + 1)
      == if next is some(slot) and slot.source == origin.source {
        slot
      } else {
        layout.cursor_at(position)
      }
  }

  layout.goes_round(position)
  layout.takes_its_turn(position)
}

// The turns that a new ratio counts as over are those up to the last frozen one.
pub proof fn waits_go_by_the_last_frozen_turn(layout: Layout, source: Int, turn: Int) {
  spec round = layout.round_in_force()

  require 0 <= source < layout.source_count(), 0 <= turn < round.share(source)

  spec slot = Slot { tick: round.tick_of(source, turn, layout.waits()), source, turn }
  claim (turn < layout.waits()[source].turns_over)
    != layout.cursor_at(layout.frozen()).is_before(slot)

  layout.counts_turns_over(source, turn)
}

// So a notice at every twentieth place is at positions 19, 39 and so on, for as long as there are
// notices, whatever else has dropped out or been rewoven.
pub proof fn fixed_places_stay_put(
  layout: Layout,
  rest: Pattern,
  period: Int,
  source: Int,
  position: Int,
) {
  require layout.pattern_in_force() == rest.with_every(period, source)
  require period > 0, position % period == period - 1, position >= layout.frozen()
  require layout.repeats_items(source)
    or layout.places_before(position, source) < layout.stock_of(source)
  claim if layout.locate(position) is some(origin) { origin.source == source }

  if layout.locate(position) is not none { layout.takes_its_turn(position) }
}

// If no list ends the feed, it has its frozen positions and one for each item that hasn't appeared
// in them and isn't withdrawn. It's endless only if a list repeats, or if that makes 2^56.
pub proof fn size_is_the_number_of_items(layout: Layout) {
  require not layout.has_ending_list()

  spec is_endless = layout.has_repeating_items() or layout.item_count() >= Size.largest()
  claim if layout.size() is some(size) {
    not is_endless and size == layout.item_count()
  } else {
    is_endless
  }

  if not layout.has_repeating_items() { layout.sizes_add_up() }
  if layout.size() is not none { layout.stops_for_a_reason() }
}

// With nothing withdrawn, a list has one position for each of its items, besides its frozen
// repeats.
pub proof fn stock_is_the_number_of_items(layout: Layout, source: Int) {
  require 0 <= source < layout.source_count()
  claim if layout.withdrawn_count(source) == 0 {
    layout.stock_of(source)
      == layout.size_of(source) + layout.repeats_before(layout.frozen(), source)
  }

  if layout.withdrawn_count(source) == 0 { layout.has_whole_stock(source, layout.frozen()) }
}

// A list that ends the feed does so only once it has shown all of its items that aren't withdrawn.
pub proof fn feed_is_not_ended_early(layout: Layout, size: Int) {
  require layout.has_ending_list(), layout.size() == size
  claim any source in 0..layout.source_count() {
    layout.ends_feed(source) and layout.places_before(size, source) == layout.stock_of(source)
  }

  layout.stops_for_a_reason()
}

// And it does stop, by the time that such a list has had one turn more than it has items.
pub proof fn feed_is_ended_in_time(layout: Layout, source: Int) {
  spec deadline = layout.deadline(source, layout.stock_of(source))

  require layout.ends_feed(source), deadline <= Size.largest()

  claim layout.size() is some(size) and size < deadline

  layout.reaches_end(source)
}

// Whatever the lists do when they run out, each item that isn't withdrawn appears by its deadline,
// unless a list has ended the feed before that. The deadline has to be among the 2^56 positions
// that there can be.
pub proof fn nothing_waits_for_ever(layout: Layout, source: Int, index: Int) {
  spec deadline = layout.deadline(source, index)

  require 0 <= index < layout.size_of(source), deadline <= Size.largest()
  require not layout.is_withdrawn(source, index)

  claim if layout.position_of(Origin { source, index }) is some(position) {
    position < deadline
  } else {
    layout.has_ending_list() and layout.size() is some(size) and size < deadline
  }

  layout.reaches_item(source, index)
}

// The spec's own example, to show that the deadlines are of use: three articles, then a picture,
// and a notice at every twentieth place. Any of the lists may repeat.
pub proof fn example_loses_nothing(layout: Layout, source: Int, index: Int) {
  spec plenty = 1_000_000_000_000_000

  require layout.pattern_in_force() == Pattern.cycle([(0, 3), (1, 1)]).with_every(20, 2)
  require not layout.has_ending_list(), layout.frozen() <= plenty
  require 0 <= index < layout.size_of(source) <= plenty, not layout.is_withdrawn(source, index)

  claim layout.position_of(Origin { source, index }) is not none

  nothing_waits_for_ever(layout, source, index)
}

// If all the lists drop out, and the feed has a size, then every item appears that isn't withdrawn.
pub proof fn nothing_is_lost(layout: Layout, source: Int, index: Int) {
  require layout.size() is not none
  require every other: Int {
    if layout.extent(other) is some(extent) { extent.when_exhausted is :drops_out }
  }

  require layout.extent(source) is some(extent) and 0 <= index < extent.size
  require not layout.is_withdrawn(source, index)
  claim layout.position_of(Origin { source, index }) is not none

  layout.shows_every_item(Origin { source, index })
}

// No position past the frozen part has a withdrawn item.
pub proof fn withdrawn_items_are_left_out(layout: Layout, position: Int, origin: Origin) {
  require layout.locate(position) == origin, position >= layout.frozen()
  claim not layout.is_withdrawn(origin.source, origin.index)

  layout.shows_no_withdrawn_item(position, origin)
}

// Only an item that exists can be withdrawn, and a list's count has each of them once.
pub proof fn withdrawn_items_are_counted(layout: Layout, source: Int, index: Int) {
  require Int.min_value() <= source <= Int.max_value(), Int.min_value() <= index <= Int.max_value()
  claim if layout.extent(source) is some(extent) {
    layout.withdrawn_count(source) is some(count)
      and count == extent.size - layout.kept_from(source, 0)
      and (0 <= index < extent.size or not layout.is_withdrawn(source, index))
  } else {
    layout.withdrawn_count(source) is none and not layout.is_withdrawn(source, index)
  }

  if layout.extent(source) is not none { layout.counts_withdrawn(source, index) }
}

// A call that changes a feed. `Items` is what an append is given: a Feed takes the items, and a
// Layout their number.
pub type Change<Items: Owned> =
  | freeze(Int)
  | append(Int, Items)
  | withdraw(Int, Int, Int)
  | choose(Int, WhenExhausted)
  | set_pattern(Pattern)

// Makes the call, whether or not it's refused.
fn apply(edit layout: Layout, change: Change<Int>) {
  match change {
    :freeze(count) => layout.freeze(count) catch _ {}
    :append(source, count) => layout.grow(source, count) catch _ {}
    :withdraw(source, index, count) => layout.withdraw(source, index, count) catch _ {}
    :choose(source, choice) => layout.set_when_exhausted(source, choice) catch _ {}
    :set_pattern(pattern) => layout.set_pattern(pattern) catch _ {}
  }
}

// Whatever is done to a feed, and whether or not it's refused, a frozen position stays frozen, and
// keeps its item and its origin.
pub fn frozen_part_stays(edit feed: Feed<Text>, changes: [Change<List<Text>>]) {
  claim every position in 0..(old feed).frozen() {
    position < feed.frozen()
      and feed.locate(position) == (old feed).locate(position)
      and feed.get(position) == (old feed).get(position)
  }

  for change in changes {
    // What's frozen by now includes what was frozen at first.
    invariant feed.frozen() >= (old feed).frozen()

    // Each change keeps all that's frozen by then.
    invariant every position in 0..(old feed).frozen() {
      feed.locate(position) == (old feed).locate(position)
        and feed.get(position) == (old feed).get(position)
    }

    match change {
      :freeze(count) => feed.freeze(count) catch _ {}
      :append(source, items) => feed.append(source, items) catch _ {}
      :withdraw(source, index, count) => feed.withdraw(source, index, count) catch _ {}
      :choose(source, choice) => feed.set_when_exhausted(source, choice) catch _ {}
      :set_pattern(pattern) => feed.set_pattern(pattern) catch _ {}
    }
  }
}

// Whatever is done afterward, a withdrawn item stays withdrawn, and never appears past what was
// frozen at the time.
pub fn withdrawn_item_stays_out(
  edit layout: Layout,
  changes: [Change<Int>],
  source: Int,
  index: Int,
) {
  proved require layout.is_withdrawn(source, index)
  claim layout.is_withdrawn(source, index)
  claim is_absent_from(layout, (old layout).frozen(), source, index)

  for change in changes {
    // Each change keeps what's frozen by then, and leaves the item out of the rest.
    invariant is_absent_from(layout, (old layout).frozen(), source, index)

    apply(edit layout, change)
    proof is_left_out(layout, source, index)
  }
}

spec fn is_absent_from(layout: Layout, from: Int, source: Int, index: Int) -> Bool {
  every position in max(from, 0)..=Int.max_value() {
    if layout.locate(position) is some(origin) { origin.source != source or origin.index != index }
  }
}

// Whatever else is done, a list that's never set to repeat shows no item a second time.
pub fn list_repeats_only_if_chosen(edit layout: Layout, changes: [Change<Int>], source: Int) {
  proved require layout.extent(source)?.when_exhausted != :repeats
    and not layout.has_repeated(source)
  proved require every change in changes {
    if change is :choose(other, :repeats) { other != source }
  }

  claim shows_each_once(layout, source)

  for change in changes {
    invariant layout.extent(source)?.when_exhausted != :repeats and shows_each_once(layout, source)

    apply(edit layout, change)
    proof has_no_repeats(layout, source)
  }
}

spec fn shows_each_once(layout: Layout, source: Int) -> Bool {
  every position in 0..Size.largest() {
    if layout.locate(position) is some(origin) { origin.source != source or origin.occurrence == 0 }
  }
}

// A new choice moves no position before the first at which, by one choice or the other, the list
// shows an item again or ends the feed.
pub fn choice_moves_nothing_early(
  edit layout: Layout,
  source: Int,
  choice: WhenExhausted,
  position: Int,
) {
  claim layout.locate(position) == (old layout).locate(position)
    or any earlier in layout.frozen()..=position {
      layout.runs_out_at(earlier, source) or (old layout).runs_out_at(earlier, source)
    }

  spec before = layout
  layout.set_when_exhausted(source, choice) catch _ {}
  proof if layout.frozen() <= position < Size.largest()
      and every earlier in layout.frozen()..=position {
        not layout.runs_out_at(earlier, source) and not before.runs_out_at(earlier, source)
      } {
    layout.agrees_until_run_out(before, source, position)
  }
}

fn changed(layout: Layout, change: Change<Int>) -> Layout {
  claim never panics
  claim terminates

  var next = copy layout
  apply(edit next, change)
  next
}

// Whether these are the layouts that a series of changes goes through: the one before the first
// change, and then the one after each.
spec fn is_session(layouts: [Layout], changes: [Change<Int>]) -> Bool {
  layouts.size == changes.size + 1
    and every at, change in changes { leads_to(layouts[at], change, layouts[at + 1]) }
}

spec fn leads_to(before: Layout, change: Change<Int>, after: Layout) -> Bool {
  opaque

  changed(before, change) returns _ and identical(changed(before, change), after)
}

// Any series of changes makes one, so the two laws below are about all of them.
pub fn session_of(first: Layout, changes: [Change<Int>]) -> List<Layout> {
  claim is_session(result, changes) and identical(result[0], first)

  var layouts: List<Layout> = [first]
  for at, change in changes {
    // The layouts so far are a session of the changes so far.
    invariant is_session(layouts, changes[..at]) and identical(layouts[0], first)

    layouts.push(changed(layouts[at], change))
  }

  layouts
}

// However often the ratio changes, a list with items left isn't held back. If each ratio gives it
// at least one turn in `gap`, then little more than `gap` turns can be frozen without one of its
// own.
pub proof fn no_list_is_held_back(
  layouts: [Layout],
  changes: [Change<Int>],
  source: Int,
  gap: Int,
) {
  require is_session(layouts, changes)

  spec first = layouts[0]
  spec last = layouts[changes.size]

  // It has turns left at first, and no withdrawal from it or choice for it leaves it with none.
  require first.has_turns_left(source)
  require every at, change in changes {
    if may_empty(change, source) { layouts[at + 1].has_turns_left(source) }
  }

  require first.pattern_in_force().gives_one_in(gap, source)
  require every change in changes {
    if change is :set_pattern(pattern) {
      pattern.gives_one_in(gap, source) and pattern.mixes_same_lists(first.pattern_in_force())
    }
  }

  claim last.frozen_places(source) > first.frozen_places(source)
    or last.frozen_turns() - first.frozen_turns() <= gap + 8 * last.source_count() + 2

  stays_fair(layouts, changes, changes.size, source, gap)
  last.has_not_waited_long(
    first,
    moment_in(layouts, changes.size, first.next_moment()),
    source,
    gap,
  )
}

spec fn may_empty(change: Change<Int>, source: Int) -> Bool {
  match change {
    :withdraw(other, _, _) | :choose(other, _) => other == source
    else => false
  }
}

// However often the ratio changes, and whatever the other lists do, two lists keep the proportion
// that their shares give them. If no ratio gives `source` more than `most` turns to `per` of
// `other`'s, then nor does the feed, give or take 3 positions of each. Swapping the two gives the
// lower limit.
pub proof fn lists_keep_their_proportion(
  layouts: [Layout],
  changes: [Change<Int>],
  most: Int,
  source: Int,
  per: Int,
  other: Int,
) {
  require is_session(layouts, changes)

  spec first = layouts[0]
  spec last = layouts[changes.size]

  // Neither list runs out on the way.
  require every layout in layouts {
    layout.has_turns_left(source) and layout.has_turns_left(other)
  }

  require first.pattern_in_force().gives_at_most(most, source, per, other)
  require every change in changes {
    if change is :set_pattern(pattern) { pattern.gives_at_most(most, source, per, other) }
  }

  claim (last.frozen_places(source) - first.frozen_places(source) - 3) * per
    <= (last.frozen_places(other) - first.frozen_places(other) + 3) * most

  limit = Proportion { most, source, per, other }
  stays_in_proportion(layouts, changes, changes.size, limit)
  last.ends_within(limit, first, moment_in(layouts, changes.size, first.last_moment()))
}

// No number makes a call panic. `must not panic` can't show that alone: a parameter or a field with
// a narrower type than Int is tested in the caller's code. So these callers pass any Int for each.
pub fn feed_takes_any_numbers(edit feed: Feed<Text>, x: Int, y: Int, z: Int) {
  claim never panics

  _ = feed.get(x)
  _ = feed.page(x, y)
  _ = feed.items(x)
  _ = feed.locate(x)
  _ = feed.position_of(Origin { source: x, index: y, occurrence: z })
  _ = feed.is_withdrawn(x, y)
  _ = feed.withdrawn_count(x)
  feed.freeze(x) catch _ {}
  feed.withdraw(x, y, z) catch _ {}
  feed.set_when_exhausted(x, :repeats) catch _ {}
  feed.append(x, ["item"]) catch _ {}
  feed.set_pattern(Pattern.cycle([(x, y)]).with_every(z, x)) catch _ {}
}

pub fn layout_takes_any_numbers(edit layout: Layout, x: Int, y: Int, z: Int) {
  claim never panics

  _ = Layout.new([Extent { size: x }], Pattern.ratio([(y, z)])) catch _ {}
  _ = layout.extent(x)
  _ = layout.locate(x)
  _ = layout.position_of(Origin { source: x, index: y, occurrence: z })
  _ = layout.is_withdrawn(x, y)
  _ = layout.withdrawn_count(x)
  layout.freeze(x) catch _ {}
  layout.withdraw(x, y, z) catch _ {}
  layout.set_when_exhausted(x, :repeats) catch _ {}
  layout.grow(x, y) catch _ {}
  layout.set_pattern(Pattern.ratio([(x, y)]).with_every(z, x)) catch _ {}
}
