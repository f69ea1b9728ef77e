// Withdraws ten thousand items from a repeating list, each in a different lap.
import weave { Extent, Layout, Origin, Pattern }

fn main() {
  var layout =
    Layout.new([Extent { size: 30_000, when_exhausted: :repeats }], Pattern.cycle([(0, 1)]))
  for k in 0..10_000 {
    layout.freeze(layout.frozen() + 50_000)
    layout.withdraw(0, 3 * k, 1)
  }

  expected = [(499_999_999, 24_770, 20_272), (500_000_000, 24_772, 20_272), (3, 3, 0)]
  for (position, index, occurrence) in expected {
    origin = Origin { source: 0, index, occurrence }
    if layout.locate(position) != origin or layout.position_of(origin) != position {
      panic("position {position} doesn't have {origin}")
    }
  }
}
