// When each list has its next turn, if one ratio replaces another. mix.tests has how many it gets.

import weave { Extent, Layout, Pattern, WhenExhausted }

import ./helpers {
  PageSize, Share, a, b, by_turns, c, debut, dropping, layout_of, origins, places, position, ratio,
  repeating, shown,
}

type Scale = Int where 1 <= it <= 1_000_000_000_000
type Few = Int where 0 <= it <= 12

fn gaps(positions: [Int]) -> List<Int> {
  List.filled_by(positions.size - 1, at => positions[at + 1] - positions[at])
}

test "a small share is shown though the ratio keeps changing" {
  own = places(by_turns([2000, 2000], [24, 1], [25, 1], each(10, 1)), b)
  expect 37 <= own.size <= 41 and gaps(own).all(gap => gap <= 28)
}

test "items that were withdrawn before they were frozen count as if they had never been there" {
  when_exhausted = each(WhenExhausted.all)
  layouts = [0, 5].map(size => {
    extents = [dropping(200), dropping(20), Extent { size, when_exhausted }]
    var layout = Layout.new(extents, ratio([90, 9, 1]))
    layout.freeze(40)
    layout.withdraw(c, 0, size)
    layout.set_pattern(ratio([990, 10, 1]))
    layout
  })

  expect origins(layouts[0], 140) == origins(layouts[1], 140)
}

test "a repeating list that had a frozen item to show again counts as one that ran out" {
  is_withdrawn_first = each(false, true)
  extents = [dropping(200), dropping(20), repeating(1)]
  var layout = Layout.new(extents, Pattern.cycle([(c, 1), (a, 1), (b, 1)]))
  layout.freeze(1)
  if is_withdrawn_first { layout.withdraw(c, 0, 1) }
  layout.set_pattern(ratio([3, 1, 1]))
  layout.freeze(2)
  layout.withdraw(c, 0, 1)
  layout.set_pattern(ratio([99, 1, 1]))

  // a's turn took a fifth of a gap off b's wait, or a quarter if c never had anything to show.
  expect position(layout, b, 0) == if is_withdrawn_first { 27 } else { 31 }
}

test "a list keeps the part of its wait that it has served" {
  var layout = layout_of([200, 20], ratio([99, 1]))
  expect position(layout, b, 0) == 50
  layout.freeze(25)
  layout.set_pattern(ratio([39, 1]))
  expect 34 <= debut(layout, b, 0) <= 36
  expect debut(layout, b, 1) == debut(layout, b, 0) + 40
}

test "appending, or setting other patterns on the way, loses no list its place" {
  var layout = layout_of([200, 20, 0], ratio([99, 1]).with_every(5, c))
  layout.freeze(25)
  layout.set_pattern(ratio([1, 7]).with_every(5, c))
  layout.set_pattern(ratio([39, 1]).with_every(5, c))
  for count in 25..=35 {
    layout.freeze(count)
    layout.grow(a, 1)
    layout.set_pattern(ratio([39, 1]).with_every(count, c))
    expect position(layout, b, 0) == 35
  }
}

test "a list that comes from a with_every waits half a gap, and the others keep their place" {
  var layout = layout_of([200, 20, 20], ratio([99, 1]).with_every(1000, c))
  layout.freeze(25)
  layout.set_pattern(ratio([38, 1, 1]))

  // b aims for place 10 and c for place 20, and a has 9 and 19 turns before those.
  expect position(layout, b, 0) == 34 and position(layout, c, 0) == 45

  // It doesn't get back what it had served before it had fixed places.
  layout.freeze(44)
  layout.set_pattern(ratio([38, 1]).with_every(1000, c))
  layout.set_pattern(ratio([38, 1, 1]))
  expect 63 <= debut(layout, c, 0) <= 65
}

test "a list that had dropped out doesn't make up the turns that it missed" {
  var layout = by_turns([2000, 1], [8, 1], [9, 1], each(10, 1))
  layout.grow(b, 5)
  layout.set_pattern(ratio([19, 1]))
  expect 1000 <= debut(layout, b, 1) <= 1020
  expect gaps(List.filled_by(5, at => debut(layout, b, 1 + at))) == [20, 20, 20, 20]
}

test "lists that are due aren't kept waiting by one that's always nearly due" {
  var layout = layout_of([1000, 1, 1, 1], ratio([1000, 1, 1, 1]))
  for count in 1..=510 {
    layout.freeze(count)
    layout.set_pattern(ratio([1000 + count % 2, 1, 1, 1]))
  }

  for source in 1..=3 { expect 499 <= debut(layout, source, 0) <= 505 }
}

test "single positions add up, even in the longest round" {
  most = Size.largest()
  var layout = layout_of([most, 1], ratio([most - 1, 1]))
  for count in most / 2 - 100..=most / 2 + 2 {
    layout.freeze(count)
    layout.set_pattern(ratio([most - 2 + count % 2, 1]))
  }

  expect most / 2 - 2 <= debut(layout, b, 0) < layout.frozen()
}

test "with nothing frozen, any ratio gives the feed that would have been made with it" (
  sizes: [Few; 3],
  earlier: List<[Share; 3]>,
  last: [Share; 3],
) {
  var layout = layout_of(sizes, ratio([1, 1, 1]))
  for shares in earlier { layout.set_pattern(ratio(shares)) }
  layout.set_pattern(ratio(last))
  expect origins(layout, sizes.sum()) == origins(layout_of(sizes, ratio(last)), sizes.sum())
}

test "the same ratio in bigger numbers moves nothing" {
  var layout = layout_of([20, 20], ratio([3, 1]))
  layout.freeze(2)
  layout.set_pattern(ratio([6, 2]))
  expect shown(layout, 0, 12) == "a0 a1 b0 a2 a3 a4 b1 a5 a6 a7 b2 a8"
}

test "the same ratio with a share in two parts moves nothing" {
  var layout = layout_of([9, 3], ratio([3, 1]))
  layout.freeze(2)
  layout.set_pattern(Pattern.ratio([(a, 2), (b, 1), (a, 1)]))
  expect shown(layout) == "a0 a1 b0 a2 a3 a4 b1 a5 a6 a7 b2 a8"
}

test "waits are carried through ratios that swing after every item" {
  var layout = layout_of([30, 30, 30, 30], ratio([1, 2, 2, 2]))
  for page in 0..18 {
    layout.set_pattern(if page % 2 == 0 { ratio([1, 2, 2, 2]) } else { ratio([9, 1, 1, 1]) })
    layout.freeze(page + 1)
  }

  expect shown(layout, 0, 24)
    == "b0 a0 c0 d0 a1 a2 b1 a3 c1 d1 a4 a5 b2 c2 d2 a6 b3 a7 a8 a9 c3 d3 a10 a11"
}

test "a ratio that's set with nothing frozen starts as in a new feed" {
  var layout = layout_of([20, 20], ratio([3, 1]))
  layout.set_pattern(ratio([3, 2]))
  expect shown(layout, 0, 10) == "a0 b0 a1 b1 a2 a3 b2 a4 b3 a5"
}

test "a new cycle starts from its first turn, and so does a ratio that replaces it" {
  var layout = layout_of([20, 20], ratio([3, 1]))
  layout.freeze(2)
  layout.set_pattern(Pattern.cycle([(b, 1), (a, 2)]))
  expect shown(layout, 0, 8) == "a0 a1 b0 a2 a3 b1 a4 a5"
  layout.freeze(4)
  layout.set_pattern(ratio([3, 1]))
  expect shown(layout, 0, 12) == "a0 a1 b0 a2 a3 a4 b1 a5 a6 a7 b2 a8"
}

// A list with fixed places is added, to show that their period can change at the same time.
test "shares in the same proportion move nothing" (
  lists: [(Few, Share); 3],
  earlier: [Share; 3],
  first_scale: Scale,
  steps: List<(Few, Scale, Bool)>,
) {
  extents = lists.map(((size, _)) => Extent { size }) + [dropping(0)]
  total = extents.sum(extent => extent.size)
  var layout = Layout.new(extents, ratio(earlier).with_every(2, 3))
  layout.freeze(total / 4)
  layout.set_pattern(ratio(lists.map(((_, share)) => share * first_scale)).with_every(2, 3))
  expected = origins(layout, total)
  for (count, scale, has_other_period) in steps {
    layout.freeze(min(layout.frozen() + count, total))
    period = if has_other_period { 3 } else { 2 }
    layout.set_pattern(ratio(lists.map(((_, share)) => share * scale)).with_every(period, 3))
    expect origins(layout, total) == expected
  }
}

// Each step has a share for each list, and the number of positions to freeze under those shares.
// The steps are repeated, so that any loss has time to add up.
test "however the shares change, no list waits much more than its longest gap" (
  steps: [([Share; 4], PageSize); 3],
  last_size: Few,
  scale: Scale,
) {
  // The last list soon drops out.
  ratios = steps.map(((shares, _)) => shares.map(share => (share - 1) * scale / 50 + share))
  var layout = layout_of([1000, 1000, 1000, last_size], ratio(ratios[0]))
  for page in 0..240 {
    layout.set_pattern(ratio(ratios[page % 3]))
    layout.freeze(layout.frozen() + steps[page % 3].1)
  }

  for source in [a, b, c] {
    longest = ratios.map(shares => shares.sum().ceil_div(shares[source])).max() else never
    waits = gaps([-1] + places(layout, source) + [layout.frozen()]).map(gap => gap - 1)
    expect waits.all(wait => wait <= longest + 2 * 4 + 3)
  }
}
