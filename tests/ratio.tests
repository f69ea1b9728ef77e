// What happens when one ratio replaces another.

import weave { Extent, Layout, Origin, Pattern }

const a = 0
const b = 1

fn ratio(shares: [Int]) -> Pattern {
  Pattern.ratio(List.filled_by(shares.size, source => (source, shares[source])))
}

// Lays out lists that drop out when they're exhausted.
fn dropping(sizes: [Int], pattern: Pattern) -> Layout {
  Layout.new(sizes.map(size => Extent { size }), pattern)
}

fn origins(layout: Layout, count: Int) -> List<Origin> {
  List.filled_by(count, position => layout.locate(position) else panic("the feed is too short"))
}

// Writes each of the first items as its list's letter and its index.
fn shown(layout: Layout, count: Int) -> Text {
  origins(layout, count).map(origin => "{["a", "b", "c"][origin.source]}{origin.index}").join(" ")
}

test "the same ratio in bigger numbers moves nothing" {
  var layout = dropping([20, 20], ratio([3, 1]))
  layout.freeze(2)
  layout.set_pattern(ratio([6, 2]))
  expect shown(layout, 12) == "a0 a1 b0 a2 a3 a4 b1 a5 a6 a7 b2 a8"
}

test "a ratio that's set with nothing frozen starts as in a new feed" {
  var layout = dropping([20, 20], ratio([3, 1]))
  layout.set_pattern(ratio([3, 2]))
  expect shown(layout, 10) == "a0 b0 a1 b1 a2 a3 b2 a4 b3 a5"
}

test "a new cycle starts from its first turn, and so does a ratio that replaces it" {
  var layout = dropping([20, 20], ratio([3, 1]))
  layout.freeze(2)
  layout.set_pattern(Pattern.cycle([(b, 1), (a, 2)]))
  expect shown(layout, 8) == "a0 a1 b0 a2 a3 b1 a4 a5"
  layout.freeze(4)
  layout.set_pattern(ratio([3, 1]))
  expect shown(layout, 12) == "a0 a1 b0 a2 a3 a4 b1 a5 a6 a7 b2 a8"
}

type Share = Int where 1 <= it <= 50
type Few = Int where 0 <= it <= 12
type Scale = Int where 1 <= it <= 1_000_000_000_000

// A list with fixed places is added, to show that their period can change at the same time.
test "shares in the same proportion move nothing" (
  lists: [(Few, Share); 3],
  earlier: [Share; 3],
  first_scale: Scale,
  steps: List<(Few, Scale, Bool)>,
) {
  extents = lists.map(((size, _)) => Extent { size }) + [Extent { size: 0 }]
  total = extents.sum(extent => extent.size)
  var layout = Layout.new(extents, ratio(earlier).with_every(2, 3))
  layout.freeze(total / 4)
  layout.set_pattern(ratio(lists.map(((_, share)) => share * first_scale)).with_every(2, 3))
  expected = origins(layout, total)
  for (count, scale, has_other_period) in steps {
    layout.freeze(min(layout.frozen() + count, total))
    period = if has_other_period { 3 } else { 2 }
    layout.set_pattern(ratio(lists.map(((_, share)) => share * scale)).with_every(period, 3))
    expect origins(layout, total) == expected
  }
}
