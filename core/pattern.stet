// Says whose turn it is at each place in a feed.

import ./problem { Problem }
import ./timetable { Timetable }

type Order = as_written | spread

internal data Every { period: Int, source: Int }

// A pattern names each source by its number, which is its place among the feed's lists. It's
// checked against those lists when it's given to a feed.
pub type Pattern { order: Order, counts: List<(Int, Int)>, pins: List<Every> = [] }

Pattern is Equal

// A pattern that has been checked. It has a timetable for each source, and a pinned one's is empty.
internal data Schedule { timetables: List<Frozen<Timetable>>, pins: List<Every> }

// Repeats runs of `(source, count)`, so `[(0, 3), (1, 1)]` is three from source 0 and then one from
// source 1. A source may have several runs.
pub fn Pattern.cycle(runs: [(Int, Int)]) -> Pattern { Pattern { order: :as_written, counts: runs } }

// Mixes the sources evenly, in proportion to each `(source, share)`, so `[(0, 3), (1, 2)]` goes
// 0, 1, 0, 1, 0. A source that's named twice gets both shares.
pub fn Pattern.ratio(shares: [(Int, Int)]) -> Pattern { Pattern { order: :spread, counts: shares } }

// Gives a source every nth place, so a period of 20 is positions 19, 39 and so on. The pattern so
// far flows around those places, so an earlier `with_every` counts only the ones that are left.
pub fn Pattern.with_every(take self, period: Int, source: Int) -> Pattern {
  var pattern = self
  pattern.pins.push(Every { period, source })
  pattern
}

internal fn Pattern.schedule(self, source_count: Size) -> Schedule fails Problem {
  var runs = List.filled(source_count, List<(Size, Size)>()), total: Size = 0
  for tick, (source, count) in @counts {
    if not 0 <= source < source_count { fail :unknown_source(source) }
    if count < 1 { fail :bad_count(count) }
    if count > Size.largest() - total { fail :round_too_long }
    total += count
    runs[source].push((tick, count))
  }

  var is_named = runs.map(own => not own.is_empty())
  for pin in @pins {
    if not 0 <= pin.source < source_count { fail :unknown_source(pin.source) }
    if not 2 <= pin.period <= Size.largest() { fail :bad_period(pin.period) }
    if is_named[pin.source] { fail :named_twice(pin.source) }
    is_named[pin.source] = true
  }

  if is_named.find(false) is some(source) { fail :left_out(source) }
  timetables = runs.map(own => Frozen.of(match @order {
    :as_written => Timetable.of_runs(own, @counts.size)
    :spread => Timetable.spread(own.sum(run => run.1), total)
  }))

  Schedule { timetables, pins: @pins }
}

// Whether two patterns differ only in their `with_every`.
internal fn Pattern.has_same_round(self, other: Pattern) -> Bool {
  @order == other.order and @counts == other.counts
}
