import weave { Layout, Origin, Pattern }

const a = 0
const b = 1
const c = 2

// Writes each item as its list's letter and its index.
fn shown(layout: Layout, most: Size = 100) -> Text {
  var words = List<Text>()
  for position in 0..most {
    origin = layout.locate(position) else break
    expect layout.position_of(origin) == position
    words.push("{["a", "b", "c"][origin.source]}{origin.index}")
  }

  words.join(" ")
}

test "a cycle repeats its runs" {
  layout = Layout.new([6, 2], Pattern.cycle([(a, 3), (b, 1)]))
  expect shown(layout) == "a0 a1 a2 b0 a3 a4 a5 b1"
  expect layout.size() == 8
}

test "a source may have several runs in a cycle" {
  layout = Layout.new([6, 2, 2], Pattern.cycle([(a, 2), (c, 1), (a, 1), (b, 1)]))
  expect shown(layout) == "a0 a1 c0 a2 b0 a3 a4 c1 a5 b1"
}

test "a ratio spreads the turns evenly, whatever its scale" {
  scale = each(1, 2, 1_000_000_000_000)
  layout = Layout.new([6, 4], Pattern.ratio([(a, 3 * scale), (b, 2 * scale)]))
  expect shown(layout) == "a0 b0 a1 b1 a2 a3 b2 a4 b3 a5"
}

test "a list that drops out leaves the others in their pattern" {
  layout = Layout.new([4, 1, 5], Pattern.cycle([(a, 1), (b, 2), (c, 2)]))
  expect shown(layout) == "a0 b0 c0 c1 a1 c2 c3 a2 c4 a3"
}

test "a feed may be empty" {
  expect Layout.new([], Pattern.cycle([])).size() == 0
  expect Layout.new([0, 0], Pattern.ratio([(a, 1), (b, 1)])).locate(0) is none
}

test "what isn't in the feed has no translation" {
  layout = Layout.new([2, 1], Pattern.cycle([(a, 1), (b, 1)]))
  outside = each(Int.min_value(), -1, 3, Int.max_value())
  expect layout.locate(outside) is none
  expect layout.position_of(Origin { source: a, index: outside }) is none
  expect layout.position_of(Origin { source: outside, index: 0 }) is none
}

test "a pattern that doesn't fit the lists is refused" {
  expect Layout.new([1], Pattern.cycle([(a, 1), (b, 1)])) fails :unknown_source(1)
  expect Layout.new([1], Pattern.cycle([(-1, 1)])) fails :unknown_source(-1)
  expect Layout.new([1, 1], Pattern.ratio([(a, 1)])) fails :left_out(1)
  expect Layout.new([1], Pattern.ratio([(a, 0)])) fails :bad_count(0)
  expect Layout.new([1], Pattern.cycle([(a, 1), (a, Size.largest())])) fails :round_too_long
}

test "the rest of the pattern flows around a list's fixed places" {
  layout = Layout.new([6, 3, 3], Pattern.cycle([(a, 2), (b, 1)]).with_every(4, c))
  expect shown(layout) == "a0 a1 b0 c0 a2 a3 b1 c1 a4 a5 b2 c2"
}

test "fixed places stay put when another list drops out" {
  layout = Layout.new([1000, 7, 50], Pattern.cycle([(a, 3), (b, 1)]).with_every(20, c))
  for index in 0..50 {
    expect layout.position_of(Origin { source: c, index }) == 20 * index + 19
  }
}

test "when either side of a with_every runs out, the other fills every place" {
  pattern = Pattern.cycle([(a, 1)]).with_every(3, b)
  expect shown(Layout.new([6, 1], pattern)) == "a0 a1 b0 a2 a3 a4 a5"
  expect shown(Layout.new([3, 4], pattern)) == "a0 a1 b0 a2 b1 b2 b3"
}

test "an earlier with_every counts the places that a later one leaves" {
  layout = Layout.new([4, 4, 2], Pattern.cycle([(a, 1)]).with_every(2, b).with_every(4, c))
  expect shown(layout) == "a0 b0 a1 c0 b1 a2 b2 c1 a3 b3"
}

test "a with_every that doesn't fit is refused" {
  base = Pattern.cycle([(a, 1)])
  period = each(Int.min_value(), 0, 1, Int.max_value())
  expect Layout.new([1, 1], base.with_every(period, b)) fails :bad_period(_)
  expect Layout.new([1, 1], base.with_every(5, c)) fails :unknown_source(2)
  expect Layout.new([1, 1], base.with_every(5, a)) fails :named_twice(0)
  expect Layout.new([1, 1], base.with_every(5, b).with_every(7, b)) fails :named_twice(1)
}
