// What happens when items are withdrawn.

import weave { Extent, Feed, Layout, Origin, Pattern, Source }

import ./helpers { a, b, c, dropping, ending, position, repeating, shown }

fn three_to_one(first: Size, second: Size) -> Layout {
  Layout.new([dropping(first), dropping(second)], Pattern.cycle([(a, 3), (b, 1)]))
}

test "a withdrawn item leaves no hole, and its list loses no turn" {
  var layout = three_to_one(8, 3)
  layout.withdraw(a, 1, 1)
  expect shown(layout) == "a0 a2 a3 b0 a4 a5 a6 b1 a7 b2" and layout.size() == 10
  expect position(layout, a, 1) is none and position(layout, a, 2) == 1
  expect layout.extent(a)?.size == 8 and layout.withdrawn_count(a) == 1
}

test "a withdrawn item keeps its frozen position" {
  var layout = three_to_one(8, 3)
  layout.freeze(5)
  layout.withdraw(a, 1, 1)
  expect shown(layout) == "a0 a1 a2 b0 a3 a4 a5 b1 a6 a7 b2"
  layout.withdraw(a, 3, 3)
  expect shown(layout) == "a0 a1 a2 b0 a3 a6 a7 b1 b2"
  expect layout.is_withdrawn(a, 3) and position(layout, a, 3) == 4
  layout.grow(a, 1)
  expect shown(layout) == "a0 a1 a2 b0 a3 a6 a7 b1 a8 b2"
}

test "a repeating list skips a withdrawn item in every lap" {
  var layout = Layout.new([dropping(20), repeating(3)], Pattern.cycle([(a, 1), (b, 1)]))
  layout.freeze(8)
  layout.withdraw(b, 0, 1)
  expect shown(layout, 0, 16) == "a0 b0 a1 b1 a2 b2 a3 b0' a4 b1' a5 b2' a6 b1'' a7 b2''"
  expect position(layout, b, 0, 1) == 7 and position(layout, b, 0, 2) is none
  layout.freeze(10)
  layout.withdraw(b, 2, 1)
  layout.grow(b, 1)
  expect shown(layout, 10, 16) == "a5 b3 a6 b1'' a7 b3'"
}

test "a repeating list whose items are all withdrawn is passed over until it has more" {
  var layout = Layout.new([dropping(9), repeating(2)], Pattern.cycle([(a, 1)]).with_every(3, b))
  layout.withdraw(a, 0, 1)
  layout.freeze(4)
  layout.withdraw(b, 0, 2)
  expect shown(layout) == "a1 a2 b0 a3 a4 a5 a6 a7 a8" and layout.size() == 9
  layout.freeze(7)
  layout.grow(b, 1)
  expect shown(layout, 7, 12) == "a7 b2 a8 b2' b2''" and layout.size() is none
}

test "a list with only withdrawn items left can end the feed" {
  var layout = Layout.new([ending(6), dropping(9)], Pattern.cycle([(a, 2), (b, 1)]))
  layout.freeze(4)
  layout.withdraw(a, 2, 4)
  expect shown(layout) == "a0 a1 b0 a2" and layout.size() == 4
  layout.grow(a, 2)
  expect shown(layout) == "a0 a1 b0 a2 a6 b1 a7" and layout.size() == 7
}

test "no list in a ratio loses the wait that it has served" {
  var layout = Layout.new([dropping(200), dropping(20)], Pattern.ratio([(a, 99), (b, 1)]))
  layout.freeze(25)
  layout.withdraw(b, 0, 1)
  layout.withdraw(a, 20, 10)
  expect shown(layout, 24, 26) == "a24 a30"
  expect position(layout, b, 1) == 50 and position(layout, b, 2) == 150
  layout.set_pattern(Pattern.ratio([(a, 39), (b, 1)]))
  expect position(layout, b, 1) == 35 and position(layout, b, 2) == 75
}

test "a withdrawal that's refused, or has nothing new, changes nothing" {
  var layout = three_to_one(8, 3)
  layout.withdraw(a, 1, 1)
  expect layout.withdraw(c, 0, 1) fails :unknown_source(c)
  expect layout.withdraw(a, -1, 1) fails :negative_range(a)
  expect layout.withdraw(a, 0, -1) fails :negative_range(a)
  expect layout.withdraw(a, 7, 2) fails :range_past_end(a)
  expect layout.withdraw(a, 9, 0) fails :range_past_end(a)
  expect layout.withdraw(a, Int.max_value(), Int.max_value()) fails :range_past_end(a)
  layout.withdraw(a, 8, 0)
  layout.withdraw(a, 1, 1)
  expect shown(layout) == "a0 a2 a3 b0 a4 a5 a6 b1 a7 b2" and layout.withdrawn_count(a) == 1

  layout.withdraw(a, 0, 3)
  expect shown(layout) == "a3 a4 a5 b0 a6 a7 b1 b2" and layout.withdrawn_count(a) == 3
  expect not layout.is_withdrawn(a, 8) and not layout.is_withdrawn(a, -1)
  expect not layout.is_withdrawn(c, 0) and layout.withdrawn_count(c) is none
}

test "a range may be of any length" {
  var layout = three_to_one(1_000_000_000_000, 1_000_000_000_000)
  layout.withdraw(a, 10, 100_000_000_000)
  expect shown(layout, 12, 14) == "a9 a100000000010"
  expect position(layout, a, 500_000_000_000) == 533_333_333_333
  expect layout.size() == 1_900_000_000_000
}

test "the longest list can be left with one item, which repeats up to the last position" {
  most = Size.largest()
  var layout = Layout.new([repeating(most)], Pattern.cycle([(a, 1)]))
  layout.withdraw(a, 0, most - 1)
  layout.freeze(most)
  layout.withdraw(a, 0, most)
  last = Origin { source: a, index: most - 1, occurrence: most - 1 }
  expect layout.locate(most - 1) == last and layout.position_of(last) == most - 1
  expect position(layout, a, most - 1, most) is none and layout.withdrawn_count(a) == most
}

test "the longest list can end the feed once an item is withdrawn" {
  var layout = Layout.new([ending(Size.largest()), repeating(1)], Pattern.cycle([(a, 1), (b, 1)]))
  layout.withdraw(a, 2, Size.largest() - 2)
  expect shown(layout) == "a0 b0 a1 b0'" and layout.size() == 4
}

test "pages stay full, and notices stay put, when one article in ten is withdrawn" {
  sources: List<Source<Text>> = [
    Source { items: List.filled_by(1000, n => "a{n}") },
    Source { items: List.filled_by(300, n => "p{n}") },
    Source { items: ["notice"], when_exhausted: :repeats },
  ]

  var feed = Feed.new(sources, Pattern.cycle([(a, 3), (b, 1)]).with_every(20, c))
  feed.freeze(1)
  for index in 0..1000 by 10 { feed.withdraw(a, index, 1) }
  for from in 0..1000 by 20 {
    page = feed.page(from, 20)
    expect page.size == 20 and page[19] == "notice"
  }

  expect feed.page(0, 1000).filter(item => item.starts_with("a") and item.ends_with("0")) == ["a0"]
  expect feed.is_withdrawn(a, 0) and feed.withdrawn_count(a) == 100 and feed.items(a)?.size == 1000
}
