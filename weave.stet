// Reads several lists as one, through a repeating pattern or a ratio.
//
// Positions are translated to items and back by arithmetic, without generating the ones before.
// A Feed holds the lists. A Layout does the same from their sizes, for lists that are kept
// elsewhere.

pub module

// No call panics, whatever it's given.
must not panic

import ./core/layout
import ./core/pattern
import ./core/playlist
import ./core/problem
import ./core/rules/slot
import ./core/wait

pub type Extent = layout.Extent
pub type Layout = layout.Layout
pub type Origin = layout.Origin
pub type Pattern = pattern.Pattern
pub type Problem = problem.Problem
pub type WhenExhausted = playlist.WhenExhausted

// One of a feed's lists, and what happens when it runs out.
pub data Source<T: Owned> { items: List<T>, when_exhausted: WhenExhausted = :drops_out }

// Several lists that are read as one. A source's number is its place among them.
pub type Feed<T: Owned> { lists: List<List<T>>, layout: Layout }
  claim @layout.source_count() == @lists.size
  claim every source: Int { @layout.extent(source)?.size == @lists.get(source)?.size }

// The rules about positions are stated of a Layout, and this is the one that a feed goes by.
internal spec fn Feed.positions(self) -> Layout { @layout }

pub fn Feed.new(take sources: List<Source<T>>, pattern: Pattern) -> Feed<T> fails Problem {
  claim terminates
  claim succeeds == pattern.is_valid_for((old sources).size)
  claim if succeeds {
    result.frozen() == 0
      and result.items((old sources).size) is none
      and every at, given in old sources {
        identical(result.items(at), some(given.items[..]))
          and result.positions().extent(at)?.when_exhausted == given.when_exhausted
      }
  }

  claim if succeeds { result.layout.has_no_withdrawals() }
  claim if succeeds {
    result.layout.pattern_in_force() == pattern
      and result.layout.has_started(pattern)
      and result.layout.waits_afresh()
  }

  extents =
    sources.map(each => Extent { size: each.items.size, when_exhausted: each.when_exhausted })
  layout = Layout.new(extents, pattern)
  var lists = List<List<T>>()
  for each in take sources { lists.push(take each.items) }
  Feed { lists, layout }
}

// Returns the number of positions. That's none if the feed goes on for all 2^56 that there can be,
// as it does when a list repeats and none ends it.
pub fn Feed.size(self) -> Size? { @layout.size() }

// Returns the number of positions that can no longer change.
pub fn Feed.frozen(self) -> Size { @layout.frozen() }

// Returns the item at a position, or none if the feed has no such position.
pub fn Feed.get(self, position: Int) -> read T? {
  claim (result is not none) == (0 <= position < (@size() else Size.largest()))
  claim if @locate(position) is some(origin) {
    @items(origin.source) is some(items)
      and result is some(item)
      and identical(item, items[origin.index])
  }

  origin = try @locate(position)
  @lists[origin.source][origin.index]
}

// Returns copies of the items at `count` positions from `from` on. Positions that are before the
// feed's start or past its end are left out.
pub fn Feed.page<T: Owned + Copy>(self, from: Int, count: Int) -> List<T> {
  claim terminates
  claim result.size == max(min(from + count, @size() else Size.largest()) - max(from, 0), 0)
  claim every at, item in result {
    @get(max(from, 0) + at) is some(own) and identical(item, own)
  }

  var items = List<T>()
  for position in max(from, 0)..from.saturating_add(count) { items.push(@get(position) else break) }
  items
}

// Returns one source's own list, with any withdrawn items, or none if there's no such source.
pub fn Feed.items(self, source: Int) -> [T]? { try @lists.get(source) }

// Whether an item has been withdrawn. One that doesn't exist hasn't.
pub fn Feed.is_withdrawn(self, source: Int, index: Int) -> Bool {
  @layout.is_withdrawn(source, index)
}

// Returns how many of a list's items have been withdrawn, or none if there's no such source.
pub fn Feed.withdrawn_count(self, source: Int) -> Size? { @layout.withdrawn_count(source) }

// Returns where a position's item comes from, or none if the feed has no such position.
pub fn Feed.locate(self, position: Int) -> Origin? { @layout.locate(position) }

// Returns where an item appears, or none if it doesn't.
pub fn Feed.position_of(self, origin: Origin) -> Size? { @layout.position_of(origin) }

// Fixes the first `count` positions for good. Those that are already frozen stay so.
pub fn Feed.freeze(edit self, count: Int) fails Problem {
  claim terminates
  claim succeeds == (0 <= count <= ((old self).size() else Size.largest()))
  claim if fails { identical(self, old self) }
  claim if succeeds { @frozen() == max((old self).frozen(), count) }
  claim identical(@lists, old @lists) and @size() == (old self).size()
  claim every position: Int { @locate(position) == (old self).locate(position) }
  claim every source: Int { @layout.extent(source) == (old @layout).extent(source) }
  claim @layout.pattern_in_force() == (old @layout).pattern_in_force()
  claim @layout.is_frozen_from(old @layout) and @layout.has_withdrawals_of(old @layout)
  claim every position: Int {
    @layout.cursor_at(position) == (old @layout).cursor_at(position)
  }

  @layout.freeze(count)
}

// Adds items to the end of a list, and reweaves what isn't frozen.
pub fn Feed.append(edit self, source: Int, take items: List<T>) fails Problem {
  claim terminates
  claim succeeds
    == ((old self).items(source) is some(own) and own.size + (old items).size <= Size.largest())
  claim if fails { identical(self, old self) }
  claim if succeeds {
    identical(@lists, (old @lists).with_item_at(source, (old @lists)[source] + old items))
  }

  claim every other: Int {
    @layout.extent(other)?.when_exhausted == (old @layout).extent(other)?.when_exhausted
  }

  claim @frozen() == (old self).frozen()
  claim every position in 0..@frozen() { @locate(position) == (old self).locate(position) }
  claim @layout.pattern_in_force() == (old @layout).pattern_in_force()
  claim @layout.carries_on_from(old @layout) and @layout.has_withdrawals_of(old @layout)

  @layout.grow(source, items.size)
  @lists[source].append(items)
}

// Withdraws `count` of a list's items from `index` on, and reweaves what isn't frozen. They stay in
// their list, and keep any frozen positions.
pub fn Feed.withdraw(edit self, source: Int, index: Int, count: Int) fails Problem {
  claim terminates
  claim succeeds
    == ((old self).items(source) is some(own) and index >= 0 and 0 <= count <= own.size - index)
  claim if fails or (old @layout).has_withdrawn(source, index, index + count) {
    identical(self, old self)
  }

  claim if succeeds {
    @layout.has_withdrawn_more(old @layout, source, index, count)
  }

  claim identical(@lists, old @lists) and @frozen() == (old self).frozen()
  claim every other: Int { @layout.extent(other) == (old @layout).extent(other) }
  claim every position in 0..@frozen() { @locate(position) == (old self).locate(position) }
  claim @layout.pattern_in_force() == (old @layout).pattern_in_force()
  claim @layout.keeps_place_of(old @layout)

  @layout.withdraw(source, index, count)
}

// Changes what a list does when it next runs out, and reweaves what isn't frozen. The list goes on
// from its last frozen item, and unless it repeats, shows only items that have never appeared.
pub fn Feed.set_when_exhausted(edit self, source: Int, when_exhausted: WhenExhausted)
    fails Problem {
  claim terminates
  claim succeeds == ((old self).items(source) is not none)
  claim if fails or (old @layout).extent(source)?.when_exhausted == when_exhausted {
    identical(self, old self)
  }

  claim if succeeds { @layout.extent(source)?.when_exhausted == when_exhausted }
  claim identical(@lists, old @lists) and @layout.differs_in_choice_from(old @layout, source)

  @layout.set_when_exhausted(source, when_exhausted)
}

// Reweaves what isn't frozen by another pattern. The same runs, or shares in the same proportion,
// carry on. If one ratio replaces another, each list keeps the part of its wait that it has served.
// Any other cycle or ratio starts from its first turn.
pub fn Feed.set_pattern(edit self, pattern: Pattern) fails Problem {
  claim terminates
  claim succeeds == pattern.is_valid_for(@lists.size)
  claim if fails { identical(self, old self) }
  claim identical(@lists, old @lists) and @frozen() == (old self).frozen()
  claim every source: Int { @layout.extent(source) == (old @layout).extent(source) }
  claim every position in 0..@frozen() { @locate(position) == (old self).locate(position) }
  claim @layout.has_withdrawals_of(old @layout)
  claim if succeeds { @layout.has_switched_to(pattern, old @layout) }
  claim if pattern.means_same_as((old @layout).pattern_in_force()) {
    every position: Int { @locate(position) == (old self).locate(position) }
  }

  @layout.set_pattern(pattern)
}

// No caller needs these types. They're in the terms and lemmas that proved.stet uses, which are
// `pub` methods of Layout and Pattern, and a package has to export each type that those mention.
pub type Proportion = layout.Proportion
pub type Slot = slot.Slot
pub type Standing = pattern.Standing
pub type Wait = wait.Wait
pub type Waiting = wait.Waiting
