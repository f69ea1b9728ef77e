// Feeds that are too long, too wide or too often changed for the model to follow.

import weave { Extent, Feed, Layout, Origin, Pattern, Source, WhenExhausted }

import ./helpers { debut, layout_of, ratio }

type Share = Int where 1 <= it <= 1_000_000_000_000

test "lists that are mixed by their own sizes are spread over the whole feed" (
  sizes: [Share; 3],
  pick: Size,
) {
  shares = sizes.map(size => Int(size))
  layout = layout_of(shares, ratio(shares))
  total = sizes.sum()
  expect layout.size() == total

  // An item is no further from its ideal place than there are lists.
  for source, size in sizes {
    index = pick % size
    position = debut(layout, source, index)
    ideal = (2 * i128(index) + 1) * total / (2 * size)
    expect (position - ideal).abs() <= sizes.size
  }
}

test "a thousand lists run out one after another" {
  // List n has n + 1 batches of items, so the batches are shared by 1000 lists, then 999, and so
  // on.
  batch = 1_000_000_000
  extents = List.filled_by(1000, source => Extent { size: (source + 1) * batch })
  layout = Layout.new(extents, Pattern.cycle(List.filled_by(1000, source => (source, 1))))
  var start = 0
  for source in 0..1000 {
    expect layout.locate(start) == Origin { source, index: source * batch }
    start += (1000 - source) * batch
  }

  expect layout.size() == start
}

test "a thousand lists can each have fixed places" {
  // Each list takes every second place of those that the later ones leave.
  var pattern = Pattern.cycle([(0, 1)])
  for source in 1..1000 { pattern = pattern.with_every(2, source) }
  layout = Layout.new(List.filled(1000, Extent { size: 1, when_exhausted: :repeats }), pattern)
  for depth in 0..56 {
    expect layout.position_of(Origin { source: 999 - depth, index: 0 }) == 1 << depth
  }

  expect layout.locate(0) == Origin { source: 0, index: 0 }
}

test "each of three thousand lists that end the feed can get a new item" {
  count = 3000
  extents = List.filled(count, Extent { size: 10, when_exhausted: :ends_feed })
  var layout = Layout.new(extents, Pattern.cycle(List.filled_by(count, source => (source, 1))))
  layout.freeze(20)
  for source in 0..count {
    layout.grow(source, 1)
    expect layout.size() == 10 * count + source + 1
  }
}

type Weaving = cycle | ratio | fixed_places

fn woven(weaving: Weaving, count: Size) -> Pattern {
  counts = List.filled_by(count, source => (source, source % 7 + 1))
  match weaving {
    :cycle => Pattern.cycle(counts)
    :ratio => Pattern.ratio(counts)
    :fixed_places => {
      var pattern = Pattern.cycle([(0, 1)])
      for source in 1..count { pattern = pattern.with_every(count + source, source) }
      pattern
    }
  }
}

// With this many lists, a call that went through them all for each list would run out of steps.
test "no call takes time in the square of the number of lists" {
  count = 100_000
  when_exhausted = each(WhenExhausted.all)
  pattern = woven(each(Weaving.all), count)
  extents = List.filled_by(count, source => Extent { size: count - source, when_exhausted })
  var layout = Layout.new(extents, pattern)
  middle = (layout.size() else count * count) / 2
  origin = layout.locate(middle) else panic("the feed has no middle")
  layout.freeze(middle + 1)
  layout.grow(count - 1, 1)
  layout.withdraw(0, 1, count - 1)
  layout.set_when_exhausted(1, if when_exhausted is :repeats { :ends_feed } else { :repeats })
  layout.set_pattern(pattern)
  layout.set_pattern(Pattern.ratio(List.filled_by(count, source => (source, source % 5 + 1))))
  expect layout.locate(middle) == origin and layout.position_of(origin) == middle
}

test "a long session reads back as it was shown" {
  sources: List<Source<Int>> = [
    Source { items: [], when_exhausted: :ends_feed },
    Source { items: [-1], when_exhausted: :repeats },
  ]

  var feed = Feed.new(sources, Pattern.cycle([(0, 1)]).with_every(7, 1)), shown = List<Int>()
  for batch in 0..5000 {
    feed.append(0, List.filled_by(10, at => 10 * batch + at))
    if batch % 50 == 0 { feed.append(1, [-2 - batch]) }
    shown.append(feed.page(shown.size, 100))
    feed.freeze(shown.size)
  }

  expect feed.page(0, Size.largest()) == shown
  expect shown.filter(item => item >= 0) == List.filled_by(50_000, at => at)
  for position, item in shown { expect (item < 0) == (position % 7 == 6) }
}

test "a list can skip to a new item in each of ten thousand laps" {
  var layout = Layout.new([Extent { size: 1_000_000 }], Pattern.cycle([(0, 1)]))
  layout.freeze(1_000_000)
  for _ in 0..10_000 {
    layout.set_when_exhausted(0, :repeats)
    layout.freeze(layout.frozen() + 1)
    layout.set_when_exhausted(0, :drops_out)
    layout.grow(0, 1)
    layout.freeze(layout.frozen() + 1)
  }

  layout.set_when_exhausted(0, :repeats)
  for index, occurrence in [10_001, 1] {
    origin = Origin { source: 0, index, occurrence }
    expect layout.locate(1_020_000 + index) == origin
      and layout.position_of(origin) == 1_020_000 + index
  }
}

test "a list can stop repeating in each of ten thousand laps" {
  var layout = Layout.new([Extent { size: 1_000_000 }], Pattern.cycle([(0, 1)]))
  for lap in 0..10_000 {
    layout.set_when_exhausted(0, :repeats)
    layout.freeze(lap * 1_000_000 + 1)
    layout.set_when_exhausted(0, :drops_out)
    expect layout.size() == max(lap * 1_000_000 + 1, 1_000_000)
  }

  expect layout.locate(5_000_000_007) == Origin { source: 0, index: 7, occurrence: 5000 }
}
