// Short ways to make a layout and to read it.

import weave { Extent, Layout, Origin, Pattern }

pub const a = 0
pub const b = 1
pub const c = 2

pub type Share = Int where 1 <= it <= 50
pub type PageSize = Int where 1 <= it <= 4

pub fn dropping(size: Size) -> Extent { Extent { size } }
pub fn repeating(size: Size) -> Extent { Extent { size, when_exhausted: :repeats } }
pub fn ending(size: Size) -> Extent { Extent { size, when_exhausted: :ends_feed } }

// Lays out lists of these sizes, which all drop out when they're exhausted.
pub fn layout_of(sizes: [Int], pattern: Pattern) -> Layout {
  Layout.new(sizes.map(size => Extent { size }), pattern)
}

// Gives the first share to a, the second to b, and so on.
pub fn ratio(shares: [Int]) -> Pattern {
  Pattern.ratio(List.filled_by(shares.size, source => (source, shares[source])))
}

// Writes each item as its list's letter and its index, with a ' for each earlier appearance. It
// also checks that each position translates back.
pub fn shown(layout: Layout, from: Int = 0, to: Int = 100) -> Text {
  var words = List<Text>()
  for position in from..to {
    origin = layout.locate(position) else break
    expect layout.position_of(origin) == position
    words.push("{["a", "b", "c", "d"][origin.source]}{origin.index}{"'".repeat(origin.occurrence)}")
  }

  words.join(" ")
}

pub fn position(layout: Layout, source: Int, index: Int, occurrence: Int = 0) -> Size? {
  layout.position_of(Origin { source, index, occurrence })
}

// Returns where an item first appears, and fails the test if it never does.
pub fn debut(layout: Layout, source: Int, index: Int) -> Int {
  position(layout, source, index) else panic("an item was lost")
}

// Returns where each of the first positions comes from.
pub fn origins(layout: Layout, count: Int) -> List<Origin> {
  List.filled_by(count, at => layout.locate(at) else panic("the feed is too short"))
}

// Returns the frozen positions that a list has.
pub fn places(layout: Layout, source: Int) -> List<Int> {
  frozen = origins(layout, layout.frozen())
  List.filled_by(frozen.size, at => at).filter(at => frozen[at].source == source)
}

// Freezes a thousand positions a page at a time, with each of two ratios in turn.
pub fn by_turns(sizes: [Int], first: [Int], second: [Int], page_size: Int) -> Layout {
  var layout = layout_of(sizes, ratio(first))
  for page in 0..1000 / page_size {
    layout.set_pattern(ratio(if page % 2 == 0 { first } else { second }))
    layout.freeze((page + 1) * page_size)
  }

  layout
}
