// What happens when one ratio replaces another.

import random
import weave { Extent, Feed, Layout, Origin, Pattern, Source, WhenExhausted }

import ./helpers { a, b, c, debut, dropping, layout_of, position, ratio, repeating, shown }

type Share = Int where 1 <= it <= 50
type Scale = Int where 1 <= it <= 1_000_000_000_000
type Few = Int where 0 <= it <= 12
type PageSize = Int where 1 <= it <= 4

fn origins(layout: Layout, count: Int) -> List<Origin> {
  List.filled_by(count, at => layout.locate(at) else panic("the feed is too short"))
}

// Returns the frozen positions that a list has.
fn places(layout: Layout, source: Int) -> List<Int> {
  frozen = origins(layout, layout.frozen())
  List.filled_by(frozen.size, at => at).filter(at => frozen[at].source == source)
}

fn gaps(positions: [Int]) -> List<Int> {
  List.filled_by(positions.size - 1, at => positions[at + 1] - positions[at])
}

// Freezes a thousand positions a page at a time, with each of two ratios in turn.
fn by_turns(sizes: [Int], first: [Int], second: [Int], page_size: Int) -> Layout {
  var layout = layout_of(sizes, ratio(first))
  for page in 0..1000 / page_size {
    layout.set_pattern(ratio(if page % 2 == 0 { first } else { second }))
    layout.freeze((page + 1) * page_size)
  }

  layout
}

test "a small share is shown though the ratio keeps changing" {
  own = places(by_turns([2000, 2000], [24, 1], [25, 1], each(10, 1)), b)
  expect 37 <= own.size <= 41 and gaps(own).all(gap => gap <= 28)
}

test "a list's rate is the mean of those that its shares give it" {
  expect 28 <= places(by_turns([2000, 2000], [19, 1], [99, 1], 10), b).size <= 32
  layout = by_turns([2000, 2000, 2000], [47, 2, 1], [97, 1, 2], 10)
  expect 23 <= places(layout, b).size <= 27 and 18 <= places(layout, c).size <= 22
}

test "an empty list's share doesn't slow the others" {
  expect 37 <= places(by_turns([2000, 2000, 0], [24, 1, 50], [25, 1, 50], 10), b).size <= 41
}

test "items that were withdrawn before they were frozen count as if they had never been there" {
  when_exhausted = each(WhenExhausted.all)
  layouts = [0, 5].map(size => {
    extents = [dropping(200), dropping(20), Extent { size, when_exhausted }]
    var layout = Layout.new(extents, ratio([90, 9, 1]))
    layout.freeze(40)
    layout.withdraw(c, 0, size)
    layout.set_pattern(ratio([990, 10, 1]))
    layout
  })

  expect origins(layouts[0], 140) == origins(layouts[1], 140)
}

test "a repeating list that had a frozen item to show again counts as one that ran out" {
  is_withdrawn_first = each(false, true)
  extents = [dropping(200), dropping(20), repeating(1)]
  var layout = Layout.new(extents, Pattern.cycle([(c, 1), (a, 1), (b, 1)]))
  layout.freeze(1)
  if is_withdrawn_first { layout.withdraw(c, 0, 1) }
  layout.set_pattern(ratio([3, 1, 1]))
  layout.freeze(2)
  layout.withdraw(c, 0, 1)
  layout.set_pattern(ratio([99, 1, 1]))

  // a's turn took a fifth of a gap off b's wait, or a quarter if c never had anything to show.
  expect position(layout, b, 0) == if is_withdrawn_first { 27 } else { 31 }
}

test "a feed's shares can follow its lists' sizes" {
  sources: List<Source<Text>> = [
    Source { items: List.filled(1000, "article") },
    Source { items: List.filled(10, "picture") },
  ]

  var feed = Feed.new(sources, ratio([1000, 10]))
  for pages in 1..=100 {
    feed.freeze(20 * pages)
    feed.append(a, List.filled(20, "article"))
    feed.set_pattern(ratio([1000 + 20 * pages, 10]))
  }

  expect feed.page(0, 2000).count(item => item == "picture") == 10
}

test "a list keeps the part of its wait that it has served" {
  var layout = layout_of([200, 20], ratio([99, 1]))
  expect position(layout, b, 0) == 50
  layout.freeze(25)
  layout.set_pattern(ratio([39, 1]))
  expect 34 <= debut(layout, b, 0) <= 36
  expect debut(layout, b, 1) == debut(layout, b, 0) + 40
}

test "appending, or setting other patterns on the way, loses no list its place" {
  var layout = layout_of([200, 20, 0], ratio([99, 1]).with_every(5, c))
  layout.freeze(25)
  layout.set_pattern(ratio([1, 7]).with_every(5, c))
  layout.set_pattern(ratio([39, 1]).with_every(5, c))
  for count in 25..=35 {
    layout.freeze(count)
    layout.grow(a, 1)
    layout.set_pattern(ratio([39, 1]).with_every(count, c))
    expect position(layout, b, 0) == 35
  }
}

test "a list that comes from a with_every waits half a gap, and the others keep their place" {
  var layout = layout_of([200, 20, 20], ratio([99, 1]).with_every(1000, c))
  layout.freeze(25)
  layout.set_pattern(ratio([38, 1, 1]))

  // b aims for place 10 and c for place 20, and a has 9 and 19 turns before those.
  expect position(layout, b, 0) == 34 and position(layout, c, 0) == 45

  // It doesn't get back what it had served before it had fixed places.
  layout.freeze(44)
  layout.set_pattern(ratio([38, 1]).with_every(1000, c))
  layout.set_pattern(ratio([38, 1, 1]))
  expect 63 <= debut(layout, c, 0) <= 65
}

test "a list that had dropped out doesn't make up the turns that it missed" {
  var layout = by_turns([2000, 1], [8, 1], [9, 1], each(10, 1))
  layout.grow(b, 5)
  layout.set_pattern(ratio([19, 1]))
  expect 1000 <= debut(layout, b, 1) <= 1020
  expect gaps(List.filled_by(5, at => debut(layout, b, 1 + at))) == [20, 20, 20, 20]
}

test "a list that runs out at the end of each page doesn't hurry the others" {
  var layout = layout_of([0, 100, 100], ratio([98, 1, 1]))
  for page in 0..100 {
    layout.grow(a, 10)
    layout.freeze(debut(layout, a, 10 * page + 9) + 1)
    layout.set_pattern(ratio([99 - page % 2, 1, 1]))
  }

  expect 9 <= places(layout, b).size <= 11 and 9 <= places(layout, c).size <= 11
}

test "lists that are due aren't kept waiting by one that's always nearly due" {
  var layout = layout_of([1000, 1, 1, 1], ratio([1000, 1, 1, 1]))
  for count in 1..=510 {
    layout.freeze(count)
    layout.set_pattern(ratio([1000 + count % 2, 1, 1, 1]))
  }

  for source in 1..=3 { expect 499 <= debut(layout, source, 0) <= 505 }
}

test "single positions add up, even in the longest round" {
  most = Size.largest()
  var layout = layout_of([most, 1], ratio([most - 1, 1]))
  for count in most / 2 - 100..=most / 2 + 2 {
    layout.freeze(count)
    layout.set_pattern(ratio([most - 2 + count % 2, 1]))
  }

  expect most / 2 - 2 <= debut(layout, b, 0) < layout.frozen()
}

test "with nothing frozen, any ratio gives the feed that would have been made with it" (
  sizes: [Few; 3],
  earlier: List<[Share; 3]>,
  last: [Share; 3],
) {
  var layout = layout_of(sizes, ratio([1, 1, 1]))
  for shares in earlier { layout.set_pattern(ratio(shares)) }
  layout.set_pattern(ratio(last))
  expect origins(layout, sizes.sum()) == origins(layout_of(sizes, ratio(last)), sizes.sum())
}

test "the same ratio in bigger numbers moves nothing" {
  var layout = layout_of([20, 20], ratio([3, 1]))
  layout.freeze(2)
  layout.set_pattern(ratio([6, 2]))
  expect shown(layout, 0, 12) == "a0 a1 b0 a2 a3 a4 b1 a5 a6 a7 b2 a8"
}

test "a ratio that's set with nothing frozen starts as in a new feed" {
  var layout = layout_of([20, 20], ratio([3, 1]))
  layout.set_pattern(ratio([3, 2]))
  expect shown(layout, 0, 10) == "a0 b0 a1 b1 a2 a3 b2 a4 b3 a5"
}

test "a new cycle starts from its first turn, and so does a ratio that replaces it" {
  var layout = layout_of([20, 20], ratio([3, 1]))
  layout.freeze(2)
  layout.set_pattern(Pattern.cycle([(b, 1), (a, 2)]))
  expect shown(layout, 0, 8) == "a0 a1 b0 a2 a3 b1 a4 a5"
  layout.freeze(4)
  layout.set_pattern(ratio([3, 1]))
  expect shown(layout, 0, 12) == "a0 a1 b0 a2 a3 a4 b1 a5 a6 a7 b2 a8"
}

// A list with fixed places is added, to show that their period can change at the same time.
test "shares in the same proportion move nothing" (
  lists: [(Few, Share); 3],
  earlier: [Share; 3],
  first_scale: Scale,
  steps: List<(Few, Scale, Bool)>,
) {
  extents = lists.map(((size, _)) => Extent { size }) + [dropping(0)]
  total = extents.sum(extent => extent.size)
  var layout = Layout.new(extents, ratio(earlier).with_every(2, 3))
  layout.freeze(total / 4)
  layout.set_pattern(ratio(lists.map(((_, share)) => share * first_scale)).with_every(2, 3))
  expected = origins(layout, total)
  for (count, scale, has_other_period) in steps {
    layout.freeze(min(layout.frozen() + count, total))
    period = if has_other_period { 3 } else { 2 }
    layout.set_pattern(ratio(lists.map(((_, share)) => share * scale)).with_every(period, 3))
    expect origins(layout, total) == expected
  }
}

// Each step has a share for each list, and the number of positions to freeze under those shares.
// The steps are repeated, so that any loss has time to add up.
test "however the shares change, no list waits much more than its longest gap" (
  steps: [([Share; 4], PageSize); 3],
  last_size: Few,
  scale: Scale,
) {
  // The last list soon drops out.
  ratios = steps.map(((shares, _)) => shares.map(share => (share - 1) * scale / 50 + share))
  var layout = layout_of([1000, 1000, 1000, last_size], ratio(ratios[0]))
  for page in 0..240 {
    layout.set_pattern(ratio(ratios[page % 3]))
    layout.freeze(layout.frozen() + steps[page % 3].1)
  }

  for source in [a, b, c] {
    longest = ratios.map(shares => shares.sum().ceil_div(shares[source])).max() else never
    waits = gaps([-1] + places(layout, source) + [layout.frozen()]).map(gap => gap - 1)
    expect waits.all(wait => wait <= longest + 2 * 4 + 3)
  }
}

// Freezes a page under each ratio, and returns how far each list is from the number of positions
// that the shares in force gave it. Lists that are empty have no part in that.
fn errors(sizes: [Int], ratios: [List<Int>], page_size: Int) -> List<F64> {
  var layout = layout_of(sizes, ratio(ratios[0])), due = List.filled(sizes.size, 0.0)
  for shares in ratios {
    layout.set_pattern(ratio(shares))
    layout.freeze(layout.frozen() + page_size)
    used = List.filled_by(sizes.size, source => if sizes[source] > 0 { shares[source] } else { 0 })
    for source, share in used { due[source] += F64(page_size) * F64(share) / F64(used.sum()) }
  }

  List.filled_by(sizes.size, source => (F64(places(layout, source).size) - due[source]).abs())
}

test "two lists get just what their shares give them, however those change" (
  steps: [[Share; 2]; 3],
  page_size: PageSize,
) {
  ratios = List.filled_by(300, page => steps[page % 3].map(share => Int(share)))
  expect errors([2000, 2000], ratios, page_size).all(error => error <= 1.0)
}

test "an empty list doesn't upset that, even if the shares swing after every item" {
  empty_share = each(1, 7, 50, 1_000_000)
  (first, second) = each(([1, 1], [99, 1]), ([24, 1], [25, 1]), ([1, 9], [2, 1]))
  ratios = List.filled_by(1000, page => [first, second][page % 2][..] + [empty_share])
  expect errors([2000, 2000, 0], ratios, 1).all(error => error <= 2.0)
}

// Lists with equal shares have their turns together, so a page can end partway through those.
test "lists with equal shares don't upset the rates" {
  (first, second, page_size): (List<Int>, List<Int>, Int) = each(
    ([1, 2, 99], [1, 1, 1], 1),
    ([1, 1, 1], [2, 2, 99], 2),
    ([1, 24, 1, 9], [1, 1, 1, 1], 2),
    ([9, 50, 50, 50, 50, 50, 1, 50], [1, 1, 1, 1, 1, 1, 1, 99], 10),
  )

  ratios = List.filled_by(1000 / page_size, page => if page % 2 == 0 { first } else { second })
  expect errors(List.filled(first.size, 1000), ratios, page_size).all(error => error <= 20.0)
}

test "wide swings are off by no more than a fifth, even with dozens of equal shares" {
  var rng = random.new(each(0..20))
  count = 10 + rng.below(30)
  page_size = [1, 2, 10][rng.below(3)]
  two = List.filled_by(2, _ => {
    shares = List.filled_by(3, _ => [1, 1, 2, 9, 50, 99][rng.below(6)])
    List.filled_by(count, source => shares[min(source, 2)])
  })

  ratios = List.filled_by(1000 / page_size, page => two[page % 2])
  for source, error in errors(List.filled(count, 1000), ratios, page_size) {
    due = two.sum(shares => 500 * shares[source] / shares.sum())
    expect error <= 3.0 + F64(due) / 5.0
  }
}

test "early and late turns don't add up under small changes" {
  ratios = [[18, 21, 49, 9], [19, 19, 54, 10]]
  var layout = layout_of([4000, 4000, 4000, 4000], ratio(ratios[0]))
  for page in 0..4000 {
    layout.set_pattern(ratio(ratios[page % 2]))
    layout.freeze(page + 1)
  }

  expect places(layout, a).size == 744
}

test "more lists get within one position in a hundred of it, under random shares" {
  count = each(3, 5, 9)
  page_size = each(1, 10)
  most = each(5, 100, Size.largest() / 9)
  var rng = random.new(1)
  ratios = List.filled_by(2000 / page_size, _ => List.filled_by(count, _ => 1 + rng.below(most)))
  expect errors(List.filled(count, 2000), ratios, page_size).all(error => error <= 20.0)
}

// Freezes so many pages, with the share of the list `raised` up by 1 on each odd one. The lists in
// `refilled` start empty, and get an item every `interval` pages. Returns each list's positions.
fn under_tiny_changes(
  shares: [Int],
  raised: Int,
  pages: Int,
  page_size: Int,
  refilled: [Int] = [],
  interval: Int = 1,
) -> List<Int> {
  sizes =
    List.filled_by(shares.size, source => if refilled.has(source) { 0 } else { pages * page_size })
  var layout = layout_of(sizes, ratio(shares)), other = copy shares
  other[raised] += 1
  ratios = [ratio(shares), ratio(other)]
  for page in 0..pages {
    layout.set_pattern(ratios[page % 2])
    if page % interval == 0 {
      for source in refilled { layout.grow(source, 1) }
    }

    layout.freeze((page + 1) * page_size)
  }

  var counts = List.filled(shares.size, 0)
  for origin in origins(layout, layout.frozen()) { counts[origin.source] += 1 }
  counts
}

fn times(count: Size, share: Int) -> List<Int> { List.filled(count, share) }

fn is_near(count: Int, due: Int) -> Bool { (count - due).abs() <= 3 }

test "a tiny change of ratio doesn't upset the mix, though many lists have equal shares" {
  set_time_limit(120s)
  (shares, raised, pages, page_size, due): (List<Int>, Int, Int, Int, Int) = each(
    (times(1, 1500) + times(40, 200) + times(18, 400), 0, 6000, 1, 539),
    (times(1, 1500) + times(40, 200) + times(18, 400), 0, 60_000, 1, 5391),
    (times(1, 1000) + times(20, 100) + times(1, 3000), 21, 6000, 1, 1000),
    (times(2, 2500) + times(50, 100) + times(6, 2500), 0, 600, 10, 600),
    (times(1, 10_000) + times(900, 100), 0, 50, 20, 100),
  )

  count = under_tiny_changes(shares, raised, pages, page_size)[0]
  expect is_near(count, due)
}

test "nor though another list keeps running out and being refilled" {
  counts = under_tiny_changes(
    [100, 175, 200],
    raised: a,
    pages: 3000,
    page_size: 1,
    refilled: [b],
    interval: 3,
  )
  expect is_near(counts[a], 669) and is_near(counts[b], 1000) and is_near(counts[c], 1331)
}

test "nor though many lists do" {
  eight = List.filled_by(8, at => at)
  first = under_tiny_changes(
    times(8, 1000) + [100, 500],
    raised: 8,
    pages: 1500,
    page_size: 2,
    refilled: eight,
    interval: 5,
  )
  expect is_near(first[8], 100) and is_near(first[9], 500)

  thirty = List.filled_by(30, at => 2 + at)
  second = under_tiny_changes(
    times(1, 200) + [1000] + times(30, 100),
    raised: 0,
    pages: 300,
    page_size: 10,
    refilled: thirty,
    interval: 4,
  )
  expect is_near(second[0], 143) and is_near(second[1], 715)
}
