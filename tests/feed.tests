import weave { Feed, Origin, Pattern, Source }

const articles = 0
const pictures = 1
const notices = 2

fn numbered(letter: Str, from: Size, to: Size) -> List<Text> {
  List.filled_by(to - from, at => "{letter}{from + at}")
}

fn news() -> Feed<Text> {
  sources: List<Source<Text>> = [
    Source { items: numbered("a", 0, 40), when_exhausted: :ends_feed },
    Source { items: numbered("p", 0, 2) },
    Source { items: numbered("n", 0, 1), when_exhausted: :repeats },
  ]

  Feed.new(sources, Pattern.cycle([(articles, 3), (pictures, 1)]).with_every(20, notices))
}

test "three articles, then a picture, with a notice at every twentieth place" {
  feed = news()
  expect feed.page(0, 12).join(" ") == "a0 a1 a2 p0 a3 a4 a5 p1 a6 a7 a8 a9"
  expect feed.get(19) == "n0" and feed.get(39) == "n0"
  expect feed.locate(39) == Origin { source: notices, index: 0, occurrence: 1 }
  expect feed.position_of(Origin { source: articles, index: 39 }) == 43
  expect feed.size() == 44
}

test "a page stops where the feed does" {
  feed = news()
  expect feed.page(42, Size.largest()) == ["a38", "a39"]
  expect feed.page(44, 5).is_empty() and feed.get(44) is none and feed.get(-1) is none
}

test "a page may reach outside the feed, on either side and by any amount" {
  feed = news()
  (from, count, items) = each(
    (-2, 5, "a0 a1 a2"),
    (-5, 5, ""),
    (3, -1, ""),
    (42, Int.max_value(), "a38 a39"),
    (Int.max_value(), Int.max_value(), ""),
    (Int.min_value(), Int.max_value(), ""),
    (Int.min_value(), Int.min_value(), ""),
    (-Int.max_value() + 1, Int.max_value(), "a0"),
  )

  expect feed.page(from, count).join(" ") == items
}

test "appending and changing the pattern only reweave what isn't frozen" {
  var feed = news()
  seen = feed.page(0, 13)
  feed.freeze(13)
  feed.append(pictures, numbered("p", 2, 9))
  expect feed.page(13, 7).join(" ") == "a11 p2 a12 a13 a14 p3 n0"
  feed.set_pattern(Pattern.ratio([(articles, 1), (pictures, 1)]).with_every(20, notices))
  expect feed.page(13, 7).join(" ") == "a11 p2 a12 p3 a13 p4 n0"
  expect feed.page(0, 13) == seen and feed.frozen() == 13
  expect feed.items(pictures) is some(own) and own == numbered("p", 0, 9)
}

test "items can't be appended to a source that isn't there" {
  var feed = news()
  expect feed.append(3, ["x"]) fails :unknown_source(3)
  expect feed.items(3) is none and feed.size() == 44
}

test "a freeze or a pattern that's refused is reported, and changes nothing" {
  var feed = news()
  feed.freeze(5)
  expect feed.freeze(45) fails :cannot_freeze(45)
  expect feed.set_pattern(Pattern.cycle([(articles, 1), (notices, 1)])) fails :left_out(pictures)
  expect feed.frozen() == 5 and feed.page(0, 99) == news().page(0, 99)
}

test "a feed isn't made from a pattern that's refused" {
  expect Feed<Int>.new([Source { items: [1] }], Pattern.cycle([])) fails :left_out(0)
}

test "a page may be long" {
  sources: List<Source<Int>> = [Source { items: [0, 1, 2], when_exhausted: :repeats }]
  feed = Feed.new(sources, Pattern.cycle([(0, 1)]))
  expect feed.page(1, 200_000) == List.filled_by(200_000, at => (at + 1) % 3)
  expect feed.page(Size.largest() - 2, 5) == [2, 0]
}

unique type Ticket { number: Int }

test "the items needn't be copyable" {
  var feed = Feed<Ticket>.new([Source { items: [Ticket { number: 7 }] }], Pattern.cycle([(0, 1)]))
  feed.append(0, [Ticket { number: 8 }])
  expect feed.get(1)?.number == 8
}
