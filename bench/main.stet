// Times translations and changes on feeds that are far too long to generate.
import random
import weave { Extent, Layout, Pattern }

const trillion = 1_000_000_000_000
const rounds = 500

fn average(total: Duration, count: Int) -> Text {
  "{(F64(total.micros()) / F64(count)).to_fixed(2)} µs"
}

fn measure(title: Str, take start: Layout) {
  var layout = start, rng = random.new(1)
  size = layout.size() else Size.largest()

  began = Clock.monotonic()
  for round in 0..rounds {
    layout.freeze(size / rounds / 2 * round)
    layout.grow(0, 10)
  }

  grown = Clock.monotonic()
  for _ in 0..rounds * 10 {
    position = rng.below(size)
    origin = layout.locate(position) else panic("the feed has shrunk")
    if layout.position_of(origin) != position { panic("position {position} didn't come back") }
  }

  translated = Clock.monotonic()
  for round in 0..rounds {
    layout.freeze(layout.frozen() + 1000)
    layout.set_when_exhausted(0, if round % 2 == 0 { :repeats } else { :drops_out })
  }

  choice = average(Clock.monotonic() - translated, rounds)
  trip = average(translated - grown, rounds * 10)
  change = average(grown - began, rounds)
  Console.print("{title}: {trip} there and back, {change} to freeze and grow, {choice} to choose")
}

// Withdraws ranges from all over the first list, and then measures what's left.
fn measure_withdrawn(count: Int, take start: Layout) {
  var layout = start, rng = random.new(1)
  began = Clock.monotonic()
  for _ in 0..count { layout.withdraw(0, rng.below(trillion - 1000), 1000) }
  each_one = average(Clock.monotonic() - began, count)
  measure("{count} withdrawals, at {each_one} each", layout)
}

fn main() {
  news = [
    Extent { size: trillion, when_exhausted: :ends_feed },
    Extent { size: trillion / 10 },
    Extent { size: 5, when_exhausted: :repeats },
  ]

  cycle = Pattern.cycle([(0, 3), (1, 1)]).with_every(20, 2)
  measure("3 lists in a cycle", Layout.new(news, cycle))
  for count in [100, 10_000] { measure_withdrawn(count, Layout.new(news, cycle)) }
  shares = [(0, trillion + 1), (1, trillion / 7), (2, 999)]
  measure("3 lists in a huge ratio", Layout.new(news, Pattern.ratio(shares)))

  // Each list runs out at a different time.
  many = List.filled_by(1000, source => Extent { size: (source + 1) * 1_000_000_000 })
  counts = List.filled_by(1000, source => (source, source % 7 + 1))
  measure("1000 lists in a cycle", Layout.new(many, Pattern.cycle(counts)))
  ending = many.map(extent => Extent { ..extent, when_exhausted: :ends_feed })
  measure("1000 lists that each end the feed", Layout.new(ending, Pattern.ratio(counts)))
}
