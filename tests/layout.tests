import weave { Layout, Origin, Pattern, Problem }

import ./helpers { a, b, c, dropping, ending, layout_of, position, repeating, shown }

test "a cycle repeats its runs" {
  layout = layout_of([6, 2], Pattern.cycle([(a, 3), (b, 1)]))
  expect shown(layout) == "a0 a1 a2 b0 a3 a4 a5 b1"
  expect layout.size() == 8
}

test "a source may have several runs in a cycle" {
  layout = layout_of([6, 2, 2], Pattern.cycle([(a, 2), (c, 1), (a, 1), (b, 1)]))
  expect shown(layout) == "a0 a1 c0 a2 b0 a3 a4 c1 a5 b1"
}

test "a ratio spreads the turns evenly, whatever its scale" {
  scale = each(1, 2, 1_000_000_000_000)
  layout = layout_of([6, 4], Pattern.ratio([(a, 3 * scale), (b, 2 * scale)]))
  expect shown(layout) == "a0 b0 a1 b1 a2 a3 b2 a4 b3 a5"
}

test "lists with equal shares have their turns together" {
  layout = layout_of([4, 1, 1], Pattern.ratio([(a, 4), (b, 1), (c, 1)]))
  expect shown(layout) == "a0 a1 a2 b0 c0 a3"
}

test "a list that drops out leaves the others in their pattern" {
  layout = layout_of([4, 1, 5], Pattern.cycle([(a, 1), (b, 2), (c, 2)]))
  expect shown(layout) == "a0 b0 c0 c1 a1 c2 c3 a2 c4 a3"
}

test "a feed may be empty" {
  expect layout_of([], Pattern.cycle([])).size() == 0
  expect layout_of([0, 0], Pattern.ratio([(a, 1), (b, 1)])).locate(0) is none
}

test "what isn't in the feed has no translation" {
  layout = layout_of([2, 1], Pattern.cycle([(a, 1), (b, 1)]))
  outside = each(Int.min_value(), -1, 3, Int.max_value())
  expect layout.locate(outside) is none
  expect position(layout, a, outside) is none
  expect position(layout, outside, 0) is none
}

test "a pattern that doesn't fit the lists is refused" {
  expect layout_of([1], Pattern.cycle([(a, 1), (b, 1)])) fails :unknown_source(1)
  expect layout_of([1], Pattern.cycle([(-1, 1)])) fails :unknown_source(-1)
  expect layout_of([1, 1], Pattern.ratio([(a, 1)])) fails :left_out(1)
  expect layout_of([1], Pattern.ratio([(a, 0)])) fails :bad_count(0)
  expect layout_of([1], Pattern.cycle([(a, 1), (a, Size.largest())])) fails :round_too_long
}

test "the rest of the pattern flows around a list's fixed places" {
  layout = layout_of([6, 3, 3], Pattern.cycle([(a, 2), (b, 1)]).with_every(4, c))
  expect shown(layout) == "a0 a1 b0 c0 a2 a3 b1 c1 a4 a5 b2 c2"
}

test "fixed places stay put when another list drops out" {
  layout = layout_of([1000, 7, 50], Pattern.cycle([(a, 3), (b, 1)]).with_every(20, c))
  for index in 0..50 { expect position(layout, c, index) == 20 * index + 19 }
}

test "when either side of a with_every runs out, the other fills every place" {
  pattern = Pattern.cycle([(a, 1)]).with_every(3, b)
  expect shown(layout_of([6, 1], pattern)) == "a0 a1 b0 a2 a3 a4 a5"
  expect shown(layout_of([3, 4], pattern)) == "a0 a1 b0 a2 b1 b2 b3"
}

test "an earlier with_every counts the places that a later one leaves" {
  layout = layout_of([4, 4, 2], Pattern.cycle([(a, 1)]).with_every(2, b).with_every(4, c))
  expect shown(layout) == "a0 b0 a1 c0 b1 a2 b2 c1 a3 b3"
}

test "an earlier with_every's places move when a later one's list drops out or comes back" {
  var layout = layout_of([8, 4, 1], Pattern.cycle([(a, 1)]).with_every(3, b).with_every(4, c))
  expect shown(layout) == "a0 a1 b0 c0 a2 a3 b1 a4 a5 b2 a6 a7 b3"
  layout.freeze(8)
  layout.grow(c, 1)
  expect shown(layout, 8) == "a5 b2 a6 c1 a7 b3"
}

test "a cycle needs no runs if every list has fixed places" {
  layout = layout_of([2, 4], Pattern.cycle([]).with_every(5, a).with_every(3, b))
  expect shown(layout) == "a0 a1 b0 b1 b2 b3"
}

test "a with_every that doesn't fit is refused" {
  base = Pattern.cycle([(a, 1)])
  period = each(Int.min_value(), 0, 1, Int.max_value())
  expect layout_of([1, 1], base.with_every(period, b)) fails :bad_period(_)
  expect layout_of([1, 1], base.with_every(5, c)) fails :unknown_source(2)
  expect layout_of([1, 1], base.with_every(5, a)) fails :named_twice(0)
  expect layout_of([1, 1], base.with_every(5, b).with_every(7, b)) fails :named_twice(1)
}

test "a list that repeats starts again, and the feed has no end" {
  layout = Layout.new([dropping(3), repeating(2)], Pattern.cycle([(a, 1), (b, 1)]))
  expect shown(layout, 0, 9) == "a0 b0 a1 b1 a2 b0' b1' b0'' b1''"
  expect layout.size() is none
  expect layout.locate(7) == Origin { source: b, index: 0, occurrence: 2 }
  expect position(layout, a, 0, 1) is none
}

test "an empty list has nothing to repeat" {
  layout = Layout.new([dropping(2), repeating(0)], Pattern.cycle([(a, 1), (b, 1)]))
  expect shown(layout) == "a0 a1"
}

test "a list ends the feed at the first turn that it can't fill" {
  pattern = Pattern.cycle([(a, 2), (b, 1)])
  layout = Layout.new([ending(4), dropping(9)], pattern)
  expect shown(layout) == "a0 a1 b0 a2 a3 b1"
  expect position(layout, b, 2) is none
  expect shown(Layout.new([ending(9), ending(1)], pattern)) == "a0 a1 b0 a2 a3"
  expect shown(Layout.new([ending(0), repeating(1)], pattern)) == ""
}

test "a list with fixed places can end the feed" {
  layout = Layout.new([repeating(1), ending(1)], Pattern.cycle([(a, 1)]).with_every(3, b))
  expect shown(layout) == "a0 a0' b0 a0'' a0'''"
}

test "the largest sizes and counts translate up to the last position" {
  most = Size.largest()
  extent = each(dropping(most), repeating(1), repeating(most), ending(most))
  counts = each([(a, 1), (b, 1)], [(a, most - 1), (b, 1)], [(a, most / 2 + 1), (b, most / 2 - 1)])
  pattern = each(Pattern.cycle(counts), Pattern.ratio(counts)).with_every(each(2, most), c)
  layout = Layout.new([extent, extent, extent], pattern)
  for position in [0, 1, most / 3, most - 2, most - 1] {
    expect layout.locate(position) is some(origin) and layout.position_of(origin) == position
  }

  expect layout.size() is none and layout.locate(most) is none
  expect position(layout, a, 0, Int.max_value()) is none
}

test "a feed has a size up to one short of 2^56" {
  most = Size.largest()
  pattern = Pattern.cycle([(a, 1), (b, 1)])
  expect layout_of([most - 2, 1], pattern).size() == most - 1
  expect layout_of([most - 1, 1], pattern).size() is none
}

test "an item whose turn is past the last position doesn't appear" {
  most = Size.largest()
  layout = Layout.new([repeating(1), dropping(2)], Pattern.cycle([(a, most - 1), (b, 1)]))
  expect position(layout, b, 0) == most - 1
  expect position(layout, b, 1) is none
}

test "new items are woven in after what's frozen" {
  var layout = layout_of([6, 1], Pattern.cycle([(a, 1), (b, 1)]))
  layout.freeze(5)
  expect shown(layout) == "a0 b0 a1 a2 a3 a4 a5"
  layout.grow(b, 2)
  expect shown(layout) == "a0 b0 a1 a2 a3 b1 a4 b2 a5"
}

test "a run that was frozen partway through is finished" {
  var layout = Layout.new([ending(2), repeating(1)], Pattern.cycle([(a, 3), (b, 1)]))
  layout.freeze(2)
  layout.grow(a, 3)
  expect shown(layout) == "a0 a1 a2 b0 a3 a4"
}

test "appending to the list that ended the feed continues it until another list ends it" {
  pattern = Pattern.ratio([(a, 2), (b, 1)]).with_every(4, c)
  var layout = Layout.new([ending(3), ending(2), repeating(1)], pattern)
  expect shown(layout) == "a0 b0 a1 c0 a2 b1"
  layout.freeze(6)
  layout.grow(a, 9)
  expect shown(layout, 6) == "a3 c0' a4" and layout.size() == 9
}

test "a repeating list shows its new items before it starts again" {
  var layout = Layout.new([repeating(2)], Pattern.cycle([(a, 1)]))
  layout.freeze(each(3, 4))
  layout.grow(a, 1)
  expect shown(layout, 0, 8) == "a0 a1 a0' a1' a2 a0'' a1'' a2'"
  expect position(layout, a, 2) == 4
  expect layout.locate(5) == Origin { source: a, index: 0, occurrence: 2 }
}

test "a new cycle starts from its first turn, and fixed places don't move" {
  var layout = layout_of([5, 5, 3], Pattern.cycle([(a, 2), (b, 1)]).with_every(4, c))
  layout.freeze(2)
  layout.set_pattern(Pattern.cycle([(a, 1), (b, 2)]).with_every(4, c))
  expect shown(layout) == "a0 a1 a2 c0 b0 b1 a3 c1 b2 b3 a4 c2 b4"
}

test "a cycle whose runs are written differently is a new cycle" {
  var layout = layout_of([9, 3], Pattern.cycle([(a, 3), (b, 1)]))
  layout.freeze(2)
  layout.set_pattern(Pattern.cycle([(a, 2), (a, 1), (b, 1)]))
  expect shown(layout) == "a0 a1 a2 a3 a4 b0 a5 a6 a7 b1 a8 b2"
}

test "new shares on every page don't hold back a list with a small share" {
  has_new_shares = each(false, true)
  var layout = layout_of([1000, 10], Pattern.ratio([(a, 1000), (b, 10)]))
  for pages in 1..=100 {
    layout.freeze(20 * pages)
    layout.grow(a, 20)
    if has_new_shares {
      layout.set_pattern(Pattern.ratio([(a, 1000 + 20 * pages), (b, 10)]))
    }
  }

  // The gap between b's turns starts at 101, and new shares add 2 to it for each page.
  expect position(layout, b, 0) == if has_new_shares { 51 } else { 50 }
  expect position(layout, b, 9) is some(last) and last < 2000
}

test "setting the same pattern again changes nothing" {
  pattern = Pattern.cycle([(a, 3), (b, 1)])
  var layout = layout_of([6, 2], pattern)
  for count in 0..=8 {
    layout.freeze(count)
    layout.set_pattern(pattern)
    expect shown(layout) == "a0 a1 a2 b0 a3 a4 a5 b1"
  }
}

test "nothing is ever thawed" {
  var layout = layout_of([5], Pattern.cycle([(a, 1)]))
  layout.freeze(4)
  layout.freeze(2)
  expect layout.frozen() == 4
}

test "a change that's refused leaves the feed as it was" {
  var layout = layout_of([2, 1], Pattern.cycle([(a, 1), (b, 1)]))
  expect layout.freeze(4) fails :cannot_freeze(4)
  expect layout.freeze(-1) fails :cannot_freeze(-1)
  expect layout.grow(c, 1) fails :unknown_source(2)
  expect layout.grow(a, Size.largest()) fails :list_too_long(0)
  expect layout.set_pattern(Pattern.cycle([(b, 1)])) fails :left_out(0)
  expect shown(layout) == "a0 b0 a1" and layout.frozen() == 0
}

test "a call that's wrong in two ways is refused for the first" {
  var layout = layout_of([4, 4], Pattern.cycle([(a, 1), (b, 1)]))
  expect layout.withdraw(c, -1, 9) fails :unknown_source(c)
  expect layout.withdraw(a, -1, 9) fails :negative_range(a)
  expect layout.set_pattern(Pattern.cycle([(a, 0), (5, 1)])) fails :bad_count(0)
  expect layout.set_pattern(Pattern.cycle([(5, 1), (a, 0)])) fails :unknown_source(5)
  expect layout.set_pattern(Pattern.cycle([(a, 1)]).with_every(1, a)) fails :bad_period(1)
}

test "a list can't grow by a negative number, or by more than a list can have" {
  var layout = layout_of([2, 1], Pattern.cycle([(a, 1), (b, 1)]))
  expect layout.grow(b, each(Int.min_value(), -1)) fails :negative_size(1)
  expect layout.grow(b, each(Size.largest() + 1, Int.max_value())) fails :list_too_long(1)
  expect shown(layout) == "a0 b0 a1"
}

test "a list can't start with a negative size, or with more than a list can have" {
  pattern = Pattern.cycle([(a, 1), (b, 1)])
  expect layout_of([2, each(Int.min_value(), -1)], pattern) fails :negative_size(1)
  expect layout_of([2, each(Size.largest() + 1, Int.max_value())], pattern) fails :list_too_long(1)
}

fn message(problem: Problem) -> Text { "{problem}" }

test message {
  :unknown_source(7) => "there's no source 7"
  :left_out(7)       => "the pattern never gives source 7 a turn"
  :bad_count(-7)     => "a pattern's counts have to be at least 1, but one is -7"
  :round_too_long    => "a pattern's counts can't add up to more than 2^56"
  :bad_period(1)     => "a period has to be from 2 to 2^56, but one is 1"
  :named_twice(7)    => "source 7 has fixed places, so it can't have other turns too"
  :cannot_freeze(7)  => "the feed doesn't have 7 positions to freeze"
  :list_too_long(7)  => "source 7 can't have more than 2^56 items"
  :negative_size(7)  => "source 7 can't be given a negative number of items"
  :negative_range(7) => "a withdrawal from source 7 has a negative index or count"
  :range_past_end(7) => "a withdrawal goes past the end of source 7"
}

test "an endless feed can be frozen far along, or to its last position" {
  count = each(1_000_000_000_000_001, Size.largest())
  var layout = Layout.new([repeating(3), repeating(2)], Pattern.ratio([(a, 7), (b, 2)]))
  last = layout.locate(count - 1)
  layout.freeze(count)
  layout.grow(a, 5)
  layout.set_pattern(Pattern.cycle([(b, 1)]).with_every(2, a))
  expect layout.locate(count - 1) == last
  expect last is some(origin) and layout.position_of(origin) == count - 1
}
