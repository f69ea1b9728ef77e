// How many positions each list gets while the ratio keeps changing. That's about what the shares in
// force give it, and two lists that don't run out keep their proportion.

import random
import weave { Feed, Layout, Source }

import ./helpers { PageSize, Share, a, b, by_turns, c, debut, layout_of, origins, places, ratio }

// How many positions a list's count may be off by.
const few = 3

test "a list's rate is the mean of those that its shares give it" {
  expect 28 <= places(by_turns([2000, 2000], [19, 1], [99, 1], 10), b).size <= 32
  layout = by_turns([2000, 2000, 2000], [47, 2, 1], [97, 1, 2], 10)
  expect 23 <= places(layout, b).size <= 27 and 18 <= places(layout, c).size <= 22
}

test "an empty list's share doesn't slow the others" {
  expect 37 <= places(by_turns([2000, 2000, 0], [24, 1, 50], [25, 1, 50], 10), b).size <= 41
}

test "a feed's shares can follow its lists' sizes" {
  sources: List<Source<Text>> = [
    Source { items: List.filled(1000, "article") },
    Source { items: List.filled(10, "picture") },
  ]

  var feed = Feed.new(sources, ratio([1000, 10]))
  for pages in 1..=100 {
    feed.freeze(20 * pages)
    feed.append(a, List.filled(20, "article"))
    feed.set_pattern(ratio([1000 + 20 * pages, 10]))
  }

  expect feed.page(0, 2000).count(item => item == "picture") == 10
}

test "a list that runs out at the end of each page doesn't hurry the others" {
  var layout = layout_of([0, 100, 100], ratio([98, 1, 1]))
  for page in 0..100 {
    layout.grow(a, 10)
    layout.freeze(debut(layout, a, 10 * page + 9) + 1)
    layout.set_pattern(ratio([99 - page % 2, 1, 1]))
  }

  expect 9 <= places(layout, b).size <= 11 and 9 <= places(layout, c).size <= 11
}

// Freezes a page under each ratio, and returns how far each list is from the number of positions
// that the shares in force gave it. Lists that are empty have no part in that.
fn errors(sizes: [Int], ratios: [List<Int>], page_size: Int) -> List<F64> {
  var layout = layout_of(sizes, ratio(ratios[0])), due = List.filled(sizes.size, 0.0)
  for shares in ratios {
    layout.set_pattern(ratio(shares))
    layout.freeze(layout.frozen() + page_size)
    used = List.filled_by(sizes.size, source => if sizes[source] > 0 { shares[source] } else { 0 })
    for source, share in used { due[source] += F64(page_size) * F64(share) / F64(used.sum()) }
  }

  List.filled_by(sizes.size, source => (F64(places(layout, source).size) - due[source]).abs())
}

test "two lists get just what their shares give them, however those change" (
  steps: [[Share; 2]; 3],
  page_size: PageSize,
) {
  ratios = List.filled_by(300, page => steps[page % 3].map(share => Int(share)))
  expect errors([2000, 2000], ratios, page_size).all(error => error <= 1.0)
}

test "an empty list doesn't upset two lists' rates, even if the shares swing after every item" {
  empty_share = each(1, 7, 50, 1_000_000)
  (first, second) = each(([1, 1], [99, 1]), ([24, 1], [25, 1]), ([1, 9], [2, 1]))
  ratios = List.filled_by(1000, page => [first, second][page % 2][..] + [empty_share])
  expect errors([2000, 2000, 0], ratios, 1).all(error => error <= 2.0)
}

// Lists with equal shares have their turns together, so a page can end partway through those.
test "lists with equal shares don't upset the rates" {
  (first, second, page_size): (List<Int>, List<Int>, Int) = each(
    ([1, 2, 99], [1, 1, 1], 1),
    ([1, 1, 1], [2, 2, 99], 2),
    ([1, 24, 1, 9], [1, 1, 1, 1], 2),
    ([9, 50, 50, 50, 50, 50, 1, 50], [1, 1, 1, 1, 1, 1, 1, 99], 10),
  )

  ratios = List.filled_by(1000 / page_size, page => if page % 2 == 0 { first } else { second })
  expect errors(List.filled(first.size, 1000), ratios, page_size).all(error => error <= 20.0)
}

test "wide swings are off by no more than a fifth, even with dozens of equal shares" {
  var rng = random.new(each(0..20))
  count = 10 + rng.below(30)
  page_size = [1, 2, 10][rng.below(3)]
  two = List.filled_by(2, _ => {
    shares = List.filled_by(3, _ => [1, 1, 2, 9, 50, 99][rng.below(6)])
    List.filled_by(count, source => shares[min(source, 2)])
  })

  ratios = List.filled_by(1000 / page_size, page => two[page % 2])
  for source, error in errors(List.filled(count, 1000), ratios, page_size) {
    due = two.sum(shares => 500 * shares[source] / shares.sum())
    expect error <= 3.0 + F64(due) / 5.0
  }
}

test "early and late turns don't add up under small changes" {
  ratios = [[18, 21, 49, 9], [19, 19, 54, 10]]
  var layout = layout_of([4000, 4000, 4000, 4000], ratio(ratios[0]))
  for page in 0..4000 {
    layout.set_pattern(ratio(ratios[page % 2]))
    layout.freeze(page + 1)
  }

  expect places(layout, a).size == 744
}

test "up to nine lists get what random shares give them, to one position in a hundred" {
  count = each(3, 5, 9)
  page_size = each(1, 10)
  most = each(5, 100, Size.largest() / 9)
  var rng = random.new(1)
  ratios = List.filled_by(2000 / page_size, _ => List.filled_by(count, _ => 1 + rng.below(most)))
  expect errors(List.filled(count, 2000), ratios, page_size).all(error => error <= 20.0)
}

// Freezes so many pages, with the share of the list `raised` up by 1 on each odd one. The lists in
// `refilled` start empty, and get an item every `interval` pages. Returns each list's positions.
fn under_tiny_changes(
  shares: [Int],
  raised: Int,
  pages: Int,
  page_size: Int,
  refilled: [Int] = [],
  interval: Int = 1,
) -> List<Int> {
  sizes =
    List.filled_by(shares.size, source => if refilled.has(source) { 0 } else { pages * page_size })
  var layout = layout_of(sizes, ratio(shares)), other = copy shares
  other[raised] += 1
  ratios = [ratio(shares), ratio(other)]
  for page in 0..pages {
    layout.set_pattern(ratios[page % 2])
    if page % interval == 0 {
      for source in refilled { layout.grow(source, 1) }
    }

    layout.freeze((page + 1) * page_size)
  }

  var counts = List.filled(shares.size, 0)
  for origin in origins(layout, layout.frozen()) { counts[origin.source] += 1 }
  counts
}

fn times(count: Size, share: Int) -> List<Int> { List.filled(count, share) }

fn is_near(count: Int, due: Int) -> Bool { (count - due).abs() <= few }

test "a tiny change of ratio doesn't upset the mix, though many lists have equal shares" {
  set_time_limit(120s)
  (shares, raised, pages, page_size, due): (List<Int>, Int, Int, Int, Int) = each(
    (times(1, 1500) + times(40, 200) + times(18, 400), 0, 6000, 1, 539),
    (times(1, 1500) + times(40, 200) + times(18, 400), 0, 60_000, 1, 5391),
    (times(1, 1000) + times(20, 100) + times(1, 3000), 21, 6000, 1, 1000),
    (times(2, 2500) + times(50, 100) + times(6, 2500), 0, 600, 10, 600),
    (times(1, 10_000) + times(900, 100), 0, 50, 20, 100),
  )

  count = under_tiny_changes(shares, raised, pages, page_size)[0]
  expect is_near(count, due)
}

test "a tiny change of ratio doesn't upset the mix, though a list keeps being refilled" {
  counts = under_tiny_changes(
    [100, 175, 200],
    raised: a,
    pages: 3000,
    page_size: 1,
    refilled: [b],
    interval: 3,
  )
  expect is_near(counts[a], 669) and is_near(counts[b], 1000) and is_near(counts[c], 1331)
}

test "a tiny change of ratio doesn't upset the mix, though many lists keep being refilled" {
  eight = List.filled_by(8, at => at)
  first = under_tiny_changes(
    times(8, 1000) + [100, 500],
    raised: 8,
    pages: 1500,
    page_size: 2,
    refilled: eight,
    interval: 5,
  )
  expect is_near(first[8], 100) and is_near(first[9], 500)

  thirty = List.filled_by(30, at => 2 + at)
  second = under_tiny_changes(
    times(1, 200) + [1000] + times(30, 100),
    raised: 0,
    pages: 300,
    page_size: 10,
    refilled: thirty,
    interval: 4,
  )
  expect is_near(second[0], 143) and is_near(second[1], 715)
}

// In the tests of proportions, this many lists come first and never run out. The others may do
// anything.
const steady_count = 5

// Returns some shares that come in groups of equal ones.
fn random_shares(edit rng: random.Rng, count: Size, scale: Int) -> List<Int> {
  var shares = List<Int>(), share = 1
  for at in 0..count {
    if at == 0 or rng.below(if at < steady_count { 2 } else { 12 }) == 0 {
      share = scale * [1, 1, 2, 3, 5, 15, 40][rng.below(7)] + rng.below(2)
    }

    shares.push(share)
  }

  shares
}

// Checks each stretch of these positions, going by the ratio that favors `own` most over `other`.
fn check_proportion(sources: [Int], ratios: [List<Int>], own: Int, other: Int) {
  var p: i128 = 0, q: i128 = 1
  for shares in ratios {
    if shares[own] * q > shares[other] * p {
      p = shares[own]
      q = shares[other]
    }
  }

  // This is the most that `own` is ahead by, in any stretch that ends here.
  var lead: i128 = 0
  for source in sources {
    if source == own { lead += q }
    if source == other { lead = max(lead - p, 0) }
    expect lead <= few * (p + q)
  }
}

fn check_proportions(layout: Layout, ratios: [List<Int>]) {
  sources = origins(layout, layout.frozen()).map(origin => origin.source)
  for own in 0..steady_count {
    for other in 0..steady_count {
      if own != other { check_proportion(sources, ratios, own, other) }
    }
  }
}

test "two lists that don't run out keep their proportion, whatever the others do" {
  var rng = random.new(each(0..40))
  is_tiny_change = each(true, false)
  are_refilled = each(false, true)
  count = steady_count + rng.below(40)
  scale = [1, 100, 1000, Size.largest() / 2000][rng.below(4)]
  first = random_shares(edit rng, count, scale)
  ratios = List.filled_by(2 + rng.below(2), _ => {
    if is_tiny_change {
      first.map(share => share + rng.below(2))
    } else {
      random_shares(edit rng, count, scale)
    }
  })

  others_size = if are_refilled { 0 } else { 10_000 }
  sizes = List.filled(steady_count, 10_000) + List.filled(count - steady_count, others_size)
  var layout = layout_of(sizes, ratio(ratios[0]))
  page_size = [1, 1, 2, 10][rng.below(4)]
  interval = 1 + rng.below(20)
  for page in 0..1200 / page_size {
    layout.set_pattern(ratio(ratios[page % ratios.size]))
    if are_refilled and page % interval == 0 {
      for source in steady_count..min(count, steady_count + 8) { layout.grow(source, 1) }
    }

    layout.freeze((page + 1) * page_size)
  }

  check_proportions(layout, ratios)
}

// The last list is empty, so its share changes nothing but how the others' turns are rounded.
test "rounding doesn't add up, though two lists' turns keep falling together" {
  share = each(50, 100, 300)
  scale = each(1, Size.largest() / 5000)
  shares = [share, share + 1, 1, 1, 1].map(own => own * scale)
  ratios = List.filled_by(2, page => shares[..] + [(7 + page) * scale])
  var layout = layout_of(List.filled(steady_count, 10_000) + [0], ratio(ratios[0]))
  for page in 0..4000 {
    layout.set_pattern(ratio(ratios[page % 2]))
    layout.freeze(2 * (page + 1))
  }

  check_proportions(layout, ratios)
}
