// What happens when a list is given a new choice of what to do when it runs out.

import weave { Extent, Feed, Layout, Origin, Pattern, Source, WhenExhausted }

import ./helpers { a, b, c, debut, dropping, ending, position, repeating, shown }

fn runs(first: Int, second: Int) -> Pattern { Pattern.cycle([(a, first), (b, second)]) }

test "a list that ended the feed can drop out, and end it again" {
  var layout = Layout.new([dropping(9), ending(1)], runs(3, 1))
  expect shown(layout) == "a0 a1 a2 b0 a3 a4 a5" and layout.size() == 7
  layout.freeze(7)
  layout.set_when_exhausted(b, :drops_out)
  expect shown(layout) == "a0 a1 a2 b0 a3 a4 a5 a6 a7 a8" and layout.size() == 10
  expect layout.extent(b) == Extent { size: 1, when_exhausted: :drops_out }

  layout.set_when_exhausted(b, :ends_feed)
  expect layout.size() == 7
  layout.set_when_exhausted(b, :drops_out)
  expect layout.size() == 10
}

test "a choice that's refused, or that the list already has, changes nothing" {
  var layout = Layout.new([dropping(9), ending(1)], runs(3, 1))
  layout.freeze(7)
  layout.set_when_exhausted(b, :drops_out)
  unknown = each(c, -1)
  expect layout.set_when_exhausted(unknown, each(WhenExhausted.all)) fails :unknown_source(unknown)
  layout.set_when_exhausted(b, :drops_out)
  expect shown(layout) == "a0 a1 a2 b0 a3 a4 a5 a6 a7 a8" and layout.size() == 10
  expect layout.extent(a) == dropping(9) and layout.extent(b) == dropping(1)
}

test "a list that had dropped out ends the feed at its next turn" {
  var layout = Layout.new([dropping(8), dropping(1)], runs(2, 1))
  layout.freeze(6)
  layout.set_when_exhausted(b, :ends_feed)
  expect shown(layout) == "a0 a1 b0 a2 a3 a4 a5" and layout.size() == 7
  expect position(layout, a, 6) is none
  layout.grow(b, 1)
  expect shown(layout) == "a0 a1 b0 a2 a3 a4 a5 b1 a6 a7" and layout.size() == 10
}

test "a list that had dropped out repeats from its next turn" {
  var layout = Layout.new([dropping(8), dropping(1)], runs(2, 1))
  layout.freeze(6)
  layout.set_when_exhausted(b, :repeats)
  expect shown(layout, 0, 12) == "a0 a1 b0 a2 a3 a4 a5 b0' a6 a7 b0'' b0'''"
  expect layout.size() is none
}

test "a list with fixed places keeps them, whatever is chosen" {
  var layout = Layout.new([dropping(8), repeating(3)], Pattern.cycle([(a, 1)]).with_every(3, b))
  layout.freeze(4)
  layout.set_when_exhausted(b, :drops_out)
  expect shown(layout) == "a0 a1 b0 a2 a3 b1 a4 a5 b2 a6 a7" and layout.size() == 11
  layout.set_when_exhausted(a, :ends_feed)
  layout.set_when_exhausted(b, :repeats)
  layout.grow(a, 1)
  expect shown(layout) == "a0 a1 b0 a2 a3 b1 a4 a5 b2 a6 a7 b0' a8" and layout.size() == 13
}

test "a list that's set to repeat skips what was withdrawn, and shows new items first" {
  var layout = Layout.new([dropping(9), dropping(3)], runs(1, 1))
  layout.freeze(2)
  layout.withdraw(b, 0, 2)
  layout.freeze(6)
  layout.set_when_exhausted(b, :repeats)
  layout.grow(b, 1)
  expect shown(layout, 0, 13) == "a0 b0 a1 b2 a2 a3 b3 a4 b2' a5 b3' a6 b2''"
  expect position(layout, b, 0, 1) is none and layout.withdrawn_count(b) == 2
}

test "a list that stops repeating doesn't finish its lap" {
  var layout = Layout.new([dropping(9), repeating(3)], runs(1, 1))
  layout.freeze(8)
  layout.set_when_exhausted(b, :drops_out)
  expect shown(layout, 6) == "a3 b0' a4 a5 a6 a7 a8" and layout.size() == 13
  expect position(layout, b, 2, 1) is none and position(layout, b, 0, 2) is none
  layout.set_when_exhausted(b, :ends_feed)
  layout.withdraw(b, 1, 1)
  layout.grow(b, 1)
  expect shown(layout, 6) == "a3 b0' a4 b3 a5" and layout.size() == 11
  layout.set_when_exhausted(b, :repeats)
  expect shown(layout, 6, 14) == "a3 b0' a4 b2' a5 b3 a6 b0''"
}

test "a new choice loses no list the wait that it has served" {
  var layout = Layout.new([ending(200), ending(20)], Pattern.ratio([(a, 99), (b, 1)]))
  layout.freeze(25)
  layout.set_when_exhausted(a, :drops_out)
  layout.set_when_exhausted(b, :drops_out)
  expect layout.size() == 220 and position(layout, b, 0) == 50 and position(layout, b, 1) == 150
  layout.set_pattern(Pattern.ratio([(a, 39), (b, 1)]))
  expect position(layout, b, 0) == 35 and position(layout, b, 1) == 75
}

// Has c's first `turns` frozen, and then sets a ratio.
fn ratio_after(extent: Extent, turns: Int) -> Layout {
  var layout =
    Layout.new([dropping(200), dropping(20), extent], Pattern.cycle([(c, turns), (a, 1), (b, 1)]))
  layout.freeze(turns)
  layout.set_pattern(Pattern.ratio([(a, 3), (b, 1), (c, 1)]))
  layout
}

// Freezes a's first turn, which takes a fifth of a gap off b's wait, or a quarter if c is left out.
fn counts_c(take start: Layout) -> Bool {
  var layout = start
  turns = layout.frozen()
  layout.freeze(turns + 1)
  layout.set_pattern(Pattern.ratio([(a, 99), (b, 1), (c, 1)]))
  waited = debut(layout, b, 0) - turns
  expect waited == 30 or waited == 26
  waited == 30
}

test "a later ratio goes by the choice then in force" {
  var layout = ratio_after(Extent { size: 1, when_exhausted: each(WhenExhausted.all) }, 1)
  last = each(WhenExhausted.all)
  layout.set_when_exhausted(c, each(WhenExhausted.all))
  layout.set_when_exhausted(c, last)
  expect counts_c(layout) == (last is not :drops_out)
}

test "a later ratio goes by the choice then in force, whatever it was at a withdrawal" {
  var layout = ratio_after(Extent { size: 1, when_exhausted: each(WhenExhausted.all) }, 1)
  last = each(WhenExhausted.all)
  layout.withdraw(c, 0, 1)
  layout.set_when_exhausted(c, each(WhenExhausted.all))
  layout.set_when_exhausted(c, last)
  expect counts_c(layout) == (last is not :drops_out)
}

test "a list that drops out doesn't count for the frozen items in the rest of its lap" {
  // The rest of the lap has c1', or else just the new c2.
  var layout = ratio_after(repeating(2), each(3, 4))
  layout.grow(c, 1)
  is_withdrawn_first = each(false, true)
  if is_withdrawn_first { layout.withdraw(c, 0, 3) }
  layout.set_when_exhausted(c, :drops_out)
  layout.withdraw(c, 0, 3)
  expect not counts_c(layout)
}

test "a choice can be changed far along in the feed" {
  var layout = Layout.new([dropping(1_000_000_000_000), ending(100_000_000_000)], runs(3, 1))
  expect layout.size() == 400_000_000_003
  layout.freeze(400_000_000_003)
  layout.set_when_exhausted(b, :drops_out)
  expect layout.size() == 1_100_000_000_000
  expect layout.locate(400_000_000_003) == Origin { source: a, index: 300_000_000_003 }
  layout.freeze(400_000_000_004)
  layout.set_when_exhausted(b, :repeats)
  expect position(layout, b, 0, 1) == 400_000_000_006
  expect position(layout, b, 0, 2) == 800_000_000_006
}

test "a last lap may be cut off at the last position" {
  most = Size.largest()
  var layout = Layout.new([repeating(most - 2)], Pattern.cycle([(a, 1)]))
  (frozen, last, size): (Int, Text, Int?) =
    each((most - 1, "a0'", most - 1), (most, "a0' a1'", none))
  layout.freeze(frozen)
  layout.set_when_exhausted(a, each(WhenExhausted.drops_out, :ends_feed))
  expect shown(layout, most - 2, most + 1) == last and layout.size() == size
  expect position(layout, a, 2, 1) is none
}

test "every article is shown once the pictures drop out after their last batch" {
  sources: List<Source<Text>> = [
    Source { items: List.filled_by(300, n => "a{n}") },
    Source { items: List.filled_by(40, n => "p{n}"), when_exhausted: :ends_feed },
  ]

  var feed = Feed.new(sources, runs(3, 1))
  seen = feed.page(0, 1000)
  expect seen.size == 340 - 177
  feed.freeze(seen.size)
  expect feed.set_when_exhausted(c, :drops_out) fails :unknown_source(c)
  feed.set_when_exhausted(b, :drops_out)
  expect feed.page(0, 1000) == seen + List.filled_by(177, n => "a{123 + n}")
}

test "pictures that stop repeating aren't shown again" {
  sources: List<Source<Text>> = [
    Source { items: List.filled_by(300, n => "a{n}") },
    Source { items: List.filled_by(40, n => "p{n}"), when_exhausted: :repeats },
  ]

  var feed = Feed.new(sources, runs(3, 1))
  feed.freeze(164)
  feed.set_when_exhausted(b, :drops_out)
  feed.append(b, ["new"])
  expect feed.page(164, 1000)
    == ["a123", "a124", "a125", "new"] + List.filled_by(174, n => "a{126 + n}")
}

// Has frozen a0 b0 a1 b1 a2 b2 a3 b0'.
fn in_second_lap() -> Layout {
  var layout = Layout.new([dropping(8), repeating(3)], runs(1, 1))
  layout.freeze(8)
  layout
}

test "a list that stops repeating has run out if all its items have appeared" {
  var layout = in_second_lap()
  layout.set_when_exhausted(b, :drops_out)
  expect shown(layout) == "a0 b0 a1 b1 a2 b2 a3 b0' a4 a5 a6 a7" and layout.size() == 12
  expect position(layout, b, 1, 1) is none
  layout.set_when_exhausted(b, :ends_feed)
  expect shown(layout, 8) == "a4" and layout.size() == 9
  layout.set_when_exhausted(b, :repeats)
  expect shown(layout, 8, 14) == "a4 b1' a5 b2' a6 b0''"
}

test "a list that stops repeating skips to its new items, and counts no skip as an appearance" {
  var layout = in_second_lap()
  is_grown_first = each(false, true)
  if is_grown_first { layout.grow(b, 1) }
  layout.set_when_exhausted(b, :drops_out)
  if not is_grown_first { layout.grow(b, 1) }
  expect shown(layout, 8) == "a4 b3 a5 a6 a7" and layout.size() == 13
  layout.freeze(10)
  layout.set_when_exhausted(b, :repeats)
  expect shown(layout, 10, 19) == "a5 b0'' a6 b1' a7 b2' b3' b0''' b1''"
}

test "a list that stops repeating can end the feed after its new items that aren't withdrawn" {
  var layout = in_second_lap()
  layout.set_when_exhausted(b, :ends_feed)
  layout.grow(b, 2)
  layout.withdraw(b, 3, 1)
  expect shown(layout, 8) == "a4 b4 a5" and layout.size() == 11
}

test "a list that's set to repeat again goes on from its last frozen item" {
  var layout = in_second_lap()
  layout.set_when_exhausted(b, :drops_out)
  layout.freeze(10)
  layout.set_when_exhausted(b, :repeats)
  expect shown(layout, 8, 16) == "a4 a5 b1' a6 b2' a7 b0'' b1''"
}

test "a list can stop and start repeating several times, as it gains and loses items" {
  var layout = Layout.new([dropping(20), repeating(3)], runs(1, 1))
  layout.freeze(8)
  layout.set_when_exhausted(b, :drops_out)
  layout.grow(b, 1)
  layout.freeze(10)
  layout.set_when_exhausted(b, :repeats)
  layout.freeze(14)
  layout.withdraw(b, 0, 1)
  layout.set_when_exhausted(b, :ends_feed)
  layout.grow(b, 1)
  expect shown(layout, 8) == "a4 b3 a5 b0'' a6 b1' a7 b4 a8" and layout.size() == 17
  layout.freeze(16)
  layout.set_when_exhausted(b, :repeats)
  expect shown(layout, 16, 26) == "a8 b1'' a9 b2' a10 b3' a11 b4' a12 b1'''"
}

test "a list can skip any number of items that have appeared" {
  var layout = Layout.new([dropping(1_000_000_000_000), repeating(100_000_000_000)], runs(1, 1))
  layout.freeze(300_000_000_000)
  layout.set_when_exhausted(b, :drops_out)
  expect layout.size() == 1_150_000_000_000
  layout.grow(b, 1)
  expect position(layout, b, 100_000_000_000) == 300_000_000_001
  layout.freeze(300_000_000_002)
  layout.set_when_exhausted(b, :repeats)
  expect position(layout, b, 0, 2) == 300_000_000_003
  expect position(layout, b, 50_000_000_000, 1) == 400_000_000_003
}
