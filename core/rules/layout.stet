// The terms that the rules are stated in. Only claims use these.
//
// Those about items and positions are worked out from what a caller can read: `locate`, `extent`,
// `is_withdrawn` and `frozen`. Those about the pattern also rest on what a caller can't, which
// proofs/turns.stet takes from a layout's insides: `pattern_in_force`, `round_in_force`,
// `cursor_at`, `next_in_round`, `waits` and `places_before_round`. The claims on each change say
// what it does to those, and proved.stet ties them to the positions.

part of layout

// Counts the positions that a list has had.
pub spec fn Layout.places_before(self, position: Int, source: Int) -> Int {
  claim 0 <= result <= max(position, 0)

  if not 0 < position <= Size.largest() { return 0 }
  is_own = @locate(position - 1)?.source == source
  @places_before(position - 1, source) + if is_own { 1 } else { 0 }
}

// Counts the frozen positions that a list has.
pub spec fn Layout.frozen_places(self, source: Int) -> Int { @places_before(@frozen(), source) }

// Whether a list takes its next turn after the frozen part, unless it has had all 2^56 positions.
pub spec fn Layout.has_turns_left(self, source: Int) -> Bool {
  @takes_turns(@frozen(), source) and @frozen_places(source) < Size.largest()
}

// Counts the frozen positions of the lists in the cycle or ratio. Without a `with_every`, that's
// all of them.
pub spec fn Layout.frozen_turns(self) -> Int {
  range_list(0, @source_count())
    .sum(source => if @pattern_in_force().share(source) > 0 { @frozen_places(source) } else { 0 })
}

// Counts the times that an item has appeared.
pub spec fn Layout.times_shown_before(self, position: Int, source: Int, index: Int) -> Int {
  claim 0 <= result <= max(position, 0)

  if not 0 < position <= Size.largest() { return 0 }
  is_own =
    @locate(position - 1) is some(origin) and origin.source == source and origin.index == index
  @times_shown_before(position - 1, source, index) + if is_own { 1 } else { 0 }
}

// Counts the positions at which a list has shown an item again.
pub spec fn Layout.repeats_before(self, position: Int, source: Int) -> Int {
  if not 0 < position <= Size.largest() { return 0 }
  @repeats_before(position - 1, source) + if @shows_again(position - 1, source) { 1 } else { 0 }
}

// Whether a position has one of a list's items that has appeared before.
pub spec fn Layout.shows_again(self, position: Int, source: Int) -> Bool {
  0 <= position < Size.largest()
    and @locate(position) is some(origin)
    and origin.source == source
    and origin.occurrence > 0
}

// The list's latest item, or none if it hasn't had a position yet.
pub spec fn Layout.last_shown_before(self, position: Int, source: Int) -> Origin? {
  if not 0 < position <= Size.largest() { return none }
  origin = @locate(position - 1)
  if origin?.source == source { origin } else { @last_shown_before(position - 1, source) }
}

// Whether a list has shown an item for a second time in the frozen part.
pub spec fn Layout.has_repeated(self, source: Int) -> Bool {
  any position in 0..@frozen() {
    @locate(position) is some(origin) and origin.source == source and origin.occurrence > 0
  }
}

pub spec fn Layout.size_of(self, source: Int) -> Int {
  if 0 <= source < @source_count() { @extent(source)?.size else 0 } else { 0 }
}

// The index just after the list's latest item.
pub spec fn Layout.next_index(self, position: Int, source: Int) -> Int {
  (@last_shown_before(position, source)?.index else -1) + 1
}

// Whether all of a list's items from `from` up to `to` are withdrawn.
pub spec fn Layout.has_withdrawn(self, source: Int, from: Int, to: Int) -> Bool {
  every index in max(from, 0)..min(to, @size_of(source)) { @is_withdrawn(source, index) }
}

// Counts a list's items from an index on that aren't withdrawn.
pub spec fn Layout.kept_from(self, source: Int, index: Int) -> Int {
  claim result >= 0
  decreases @size_of(source) - index

  if not 0 <= index < @size_of(source) { return 0 }
  @kept_from(source, index + 1) + if @is_withdrawn(source, index) { 0 } else { 1 }
}

// Counts those of a list's first `count` items that aren't withdrawn, and have no earlier position.
pub spec fn Layout.unseen_at(self, position: Int, source: Int, count: Int) -> Int {
  claim result >= 0
  decreases count

  if not 0 < count <= @size_of(source) { return 0 }
  is_unseen =
    not @is_withdrawn(source, count - 1) and @times_shown_before(position, source, count - 1) == 0
  @unseen_at(position, source, count - 1) + if is_unseen { 1 } else { 0 }
}

// The positions that a list can fill without showing an item again: its frozen ones, and one for
// each item that hasn't appeared in those and isn't withdrawn.
pub spec fn Layout.stock_of(self, source: Int) -> Int {
  opaque

  if not 0 <= source < @source_count() { return 0 }
  @frozen_places(source) + @unseen_at(@frozen(), source, @size_of(source))
}

// The same for all of the lists.
pub spec fn Layout.item_count(self) -> Int {
  range_list(0, @source_count()).sum(source => @stock_of(source))
}

pub spec fn Layout.has_no_withdrawals(self) -> Bool {
  opaque

  every source: Int {
    every index: Int { not @is_withdrawn(source, index) }
  }
}

// Whether each list has the same items withdrawn.
pub spec fn Layout.has_withdrawals_of(self, before: Layout) -> Bool {
  every source: Int {
    every index: Int {
      @is_withdrawn(source, index) == before.is_withdrawn(source, index)
    }
  }
}

// Whether just one range has been withdrawn since.
pub spec fn Layout.has_withdrawn_more(
  self,
  before: Layout,
  source: Int,
  from: Int,
  count: Int,
) -> Bool {
  every other: Int {
    every index: Int {
      @is_withdrawn(other, index)
        == (before.is_withdrawn(other, index) or (other == source and from <= index < from + count))
    }
  }
}

pub spec fn Layout.ends_feed(self, source: Int) -> Bool {
  0 <= source < @source_count() and @extent(source)?.when_exhausted == :ends_feed
}

// Whether a list repeats, and has something to repeat.
pub spec fn Layout.repeats_items(self, source: Int) -> Bool {
  opaque

  0 <= source < @source_count()
    and @kept_from(source, 0) > 0
    and @extent(source)?.when_exhausted == :repeats
}

pub spec fn Layout.has_ending_list(self) -> Bool {
  any source in 0..@source_count() { @ends_feed(source) }
}

pub spec fn Layout.has_repeating_items(self) -> Bool {
  any source in 0..@source_count() { @repeats_items(source) }
}

// Whether this pattern is in force from the frozen part on. One with the same round carries on. Any
// other starts a round, with each list's wait kept if one ratio replaces another.
pub spec fn Layout.has_switched_to(self, pattern: Pattern, before: Layout) -> Bool {
  @pattern_in_force() == pattern
    and if pattern.has_same_round(before.pattern_in_force()) {
      @carries_on_from(before)
    } else if pattern.is_ratio() and before.pattern_in_force().is_ratio() {
      @has_started(pattern) and @keeps_waits_of(before)
    } else {
      @has_started(pattern) and @waits_afresh()
    }
}

// Whether a pattern's round starts just after the frozen part.
pub spec fn Layout.has_started(self, pattern: Pattern) -> Bool {
  @round_in_force() == pattern
    and @cursor_at(@frozen()) == round_start()
    and every source, list in @waits() {
      list.turns_over == 0 and @places_before_round(source) == @frozen_places(source)
    }
}

// Whether each list that's in both ratios starts with what was left of its wait. Any other starts
// as it would in a new feed.
pub spec fn Layout.keeps_waits_of(self, before: Layout) -> Bool {
  @waits().size == before.waits().size and every source, list in @waits() {
    was = before.waits()[source]
    if list.share > 0 and was.share > 0 {
      was.carries_over(list.first_wait, before.waits())
    } else {
      list.first_wait == new_wait
    }
  }
}

// Whether each list waits as it would in a new feed.
pub spec fn Layout.waits_afresh(self) -> Bool { are_as_new(@waits()) }

// Whether the same round goes on from its last frozen turn, and no list has lost its place.
pub spec fn Layout.keeps_place_of(self, before: Layout) -> Bool {
  @round_in_force() == before.round_in_force()
    and @cursor_at(@frozen()) == before.cursor_at(@frozen())
    and @waits().size == before.waits().size
    and every source, list in @waits() {
      list == Waiting { ..before.waits()[source], is_present: list.is_present }
        and @places_before_round(source) == before.places_before_round(source)
    }
}

// Whether, besides that, each list that had had something to show still counts as having had it.
pub spec fn Layout.carries_on_from(self, before: Layout) -> Bool {
  @keeps_place_of(before)
    and every source, list in @waits() { list.is_present or not before.waits()[source].is_present }
}

// Whether all that has changed is what one list does when it runs out.
pub spec fn Layout.differs_in_choice_from(self, before: Layout, source: Int) -> Bool {
  @frozen() == before.frozen()
    and (every position in 0..@frozen() { @locate(position) == before.locate(position) })
    and @source_count() == before.source_count()
    and (every other in 0..@source_count() {
      @size_of(other) == before.size_of(other)
        and (other == source or @extent(other) == before.extent(other))
    })
    and @has_withdrawals_of(before)
    and @pattern_in_force() == before.pattern_in_force()
    and @keeps_place_of(before)
}

// Whether a list takes its turn, if it has one at this position, or is passed over.
pub spec fn Layout.takes_turns(self, position: Int, source: Int) -> Bool {
  @places_before(position, source) < @stock_of(source)
    or @repeats_items(source)
    or @ends_feed(source)
}

// Whether a list's turn at this position would end the feed.
pub spec fn Layout.would_end(self, position: Int, source: Int) -> Bool {
  @ends_feed(source) and @places_before(position, source) == @stock_of(source)
}

pub spec fn Layout.standings_at(self, position: Int) -> [Standing] {
  range_list(0, @source_count()).map(source => Standing {
    places: @places_before(position, source),
    takes_turns: @takes_turns(position, source),
  })
}

// Whether this is the first turn of the cycle or ratio, after the last that was taken, whose list
// isn't passed over. It's none if they all are.
pub spec fn Layout.is_next_in_round(self, position: Int, next: Slot?) -> Bool {
  slot = next else return every other: Slot { not @can_take(position, other) }
  @can_take(position, slot) and every other: Slot {
    if @can_take(position, other) { slot.is_no_later_than(other, @cursor_at(position)) }
  }
}

spec fn Layout.can_take(self, position: Int, slot: Slot) -> Bool {
  pattern = @round_in_force()
  @takes_turns(position, slot.source)
    and 0 <= slot.turn < pattern.share(slot.source)
    and slot.tick == pattern.tick_of(slot.source, slot.turn, @waits())
}

// Whose turn it is at a position past the frozen part.
pub spec fn Layout.whose_turn(self, position: Int) -> Int? {
  @pattern_in_force()
    .whose_turn(position, @standings_at(position), @next_in_round(position)?.source)
}

// Whether a list shows an item again at this position, or has a turn there with no new item left.
pub spec fn Layout.runs_out_at(self, position: Int, source: Int) -> Bool {
  @shows_again(position, source)
    or (@whose_turn(position) == source and @places_before(position, source) >= @stock_of(source))
}

// A position by which a list has had time to get past an index.
pub spec fn Layout.deadline(self, source: Int, index: Int) -> Int {
  @frozen() + @pattern_in_force().reach(source, index + 1)
}
