// Says whose turn it is at each place in a feed.

import ./problem { Problem }
import ./timetable { Timetable }

type Order = as_written | spread

// A pattern names each source by its number, which is its place among the feed's lists. It's
// checked against those lists when it's given to a feed.
pub type Pattern { order: Order, counts: List<(Int, Int)> }

Pattern is Equal

// Repeats runs of `(source, count)`, so `[(0, 3), (1, 1)]` is three from source 0 and then one from
// source 1. A source may have several runs.
pub fn Pattern.cycle(runs: [(Int, Int)]) -> Pattern { Pattern { order: :as_written, counts: runs } }

// Mixes the sources evenly, in proportion to each `(source, share)`, so `[(0, 3), (1, 2)]` goes
// 0, 1, 0, 1, 0. A source that's named twice gets both shares.
pub fn Pattern.ratio(shares: [(Int, Int)]) -> Pattern { Pattern { order: :spread, counts: shares } }

// Checks the pattern, and returns a timetable for each source.
internal fn Pattern.timetables(self, source_count: Size) -> List<Frozen<Timetable>> fails Problem {
  var runs = List.filled(source_count, List<(Size, Size)>()), total: Size = 0
  for tick, (source, count) in @counts {
    if not 0 <= source < source_count { fail :unknown_source(source) }
    if count < 1 { fail :bad_count(count) }
    if count > Size.largest() - total { fail :round_too_long }
    total += count
    runs[source].push((tick, count))
  }

  if runs.find_where(own => own.is_empty()) is some(source) { fail :left_out(source) }
  runs.map(own => Frozen.of(match @order {
    :as_written => Timetable.of_runs(own, @counts.size)
    :spread => Timetable.spread(own.sum(run => run.1), total)
  }))
}
