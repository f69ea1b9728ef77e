// Says whose turn it is at each place in a feed.

part rules/pattern, proofs/pattern

import ./problem { Problem }
import ./timetable { Timetable, fine_ticks, tick_in, ticks_rise }
import ./wait { Wait, Waiting, are_as_new, new_wait, whole_gap }

type Order = as_written | spread

internal data Every { period: Int, source: Int }

// A pattern names each source by its number, which is its place among the feed's lists. It's
// checked against those lists when it's given to a feed.
pub type Pattern { order: Order, counts: List<(Int, Int)>, pins: List<Every> = [] }

Pattern is Equal

// A pattern that has been checked. It has a timetable for each source, and a pinned one's is empty.
// `total_share` is the sum of a ratio's shares, and is none for a cycle.
internal data Schedule {
  timetables: List<Frozen<Timetable>>,
  total_share: Size?,
  pins: List<Every>,
}

// Repeats runs of `(source, count)`, so `[(0, 3), (1, 1)]` is three from source 0 and then one from
// source 1. A source may have several runs.
pub fn Pattern.cycle(runs: [(Int, Int)]) -> Pattern {
  claim result.order is :as_written and result.counts == runs and result.pins.size == 0

  Pattern { order: :as_written, counts: runs }
}

// Mixes the sources evenly, in proportion to each `(source, share)`, so `[(0, 3), (1, 2)]` goes
// 0, 1, 0, 1, 0. A source that's named twice gets both shares.
pub fn Pattern.ratio(shares: [(Int, Int)]) -> Pattern {
  claim result.order is :spread and result.counts == shares and result.pins.size == 0

  Pattern { order: :spread, counts: shares }
}

// Gives a source every nth place, so a period of 20 is positions 19, 39 and so on. The pattern so
// far flows around those places, so an earlier `with_every` counts only the ones that are left.
pub fn Pattern.with_every(take self, period: Int, source: Int) -> Pattern {
  claim result.order == old @order and result.counts == old @counts
  claim result.pins == old @pins + [Every { period, source }]

  var pattern = self
  pattern.pins.push(Every { period, source })
  pattern
}

// Each source has either turns in the round or one pin.
internal spec fn Schedule.fits(self, source_count: Int) -> Bool {
  @timetables.size == source_count
    and (every timetable in @timetables { timetable.ticks == @timetables[0].ticks })
    and (every source, timetable in @timetables {
      (timetable.turns == 0) == is_pinned(@pins, source)
    })
    and every j, pin in @pins {
      0 <= pin.source < source_count
        and 2 <= pin.period <= Size.largest()
        and not is_pinned(@pins[..j], pin.source)
    }
}

internal fn Pattern.schedule(self, source_count: Size) -> Schedule fails Problem {
  claim succeeds == @is_valid_for(source_count)
  claim if succeeds {
    result.fits(source_count) and result.is_made_from(self, round: self)
  }

  claim if succeeds { result.is_as_new() }

  timetables = @timetables(source_count)
  var is_named = timetables.map(timetable => timetable.turns > 0)
  for at, pin in @pins {
    invariant every source, timetable in timetables {
      is_named[source] == (timetable.turns > 0 or is_pinned(@pins[..at], source))
    }

    invariant every j in 0..at {
      0 <= @pins[j].source < source_count
        and 2 <= @pins[j].period <= Size.largest()
        and timetables[@pins[j].source].turns == 0
        and not is_pinned(@pins[..j], @pins[j].source)
    }

    if not 0 <= pin.source < source_count { fail :unknown_source(pin.source) }
    if not 2 <= pin.period <= Size.largest() { fail :bad_period(pin.period) }
    if is_named[pin.source] { fail :named_twice(pin.source) }
    is_named[pin.source] = true
  }

  if is_named.find(false) is some(source) { fail :left_out(source) }

  // A new ratio has a tick for each of its turns.
  total_share = if @order is :spread { Size(timetables.first()?.ticks else 0) } else { none }
  Schedule { timetables, total_share, pins: @pins }
}

internal fn Schedule.is_ratio(self) -> Bool { @total_share is not none }

// Whether two cycles have the same runs, or two ratios have shares in the same proportion.
internal fn Schedule.has_same_round(self, other: Schedule) -> Bool {
  proved require @timetables.size == other.timetables.size
  claim result == @is_in_step_with(other)

  total = @total_share else return other.total_share is none and @timetables == other.timetables
  other_total = other.total_share else return false
  for source, timetable in @timetables {
    if i128(timetable.turns) * other_total != i128(other.timetables[source].turns) * total {
      return false
    }
  }

  (total == 0) == (other_total == 0)
}

// Has each list in a new ratio wait this long for its first turn.
internal fn Schedule.set_waits(edit self, left: [Wait], pattern: ProofOnly<Pattern>) {
  proved require @is_made_from(pattern, round: pattern) and @is_ratio() and @is_as_new()
  proved require @fits(left.size)
  claim @fits(left.size) and @is_made_from(pattern, round: pattern)
  claim every source, timetable in @timetables {
    wait_in(timetable) == if timetable.turns > 0 { left[source] } else { new_wait }
  }

  // A list that leaves the ratio for fixed places doesn't keep its wait.
  total = @total_share else return
  waits: List<Wait> =
    List.filled_by(left.size, at => if @timetables[at].turns > 0 { left[at] } else { new_wait })
  if waits.all(wait => wait == new_wait) { return }

  // Turns at the same tick go by source number, so one tick to a place would be too coarse.
  @timetables = List.filled_by(waits.size, source => {
    Frozen.of(Timetable.spread(@timetables[source].turns, fine_ticks * total, waits[source]))
  })
}

fn Pattern.timetables(self, source_count: Size) -> List<Frozen<Timetable>> fails Problem {
  claim succeeds == @has_valid_counts(source_count)
  claim if succeeds {
    result.size == source_count and every source, timetable in result {
      timetable.ticks == result[0].ticks and (timetable.turns > 0) == is_counted(@counts, source)
    }
  }

  claim if succeeds {
    every source, timetable in result {
      @gives(source, timetable, ticks_in_place: 1) and wait_in(timetable) == new_wait
    }
  }

  var runs = List.filled(source_count, List<(Size, Size)>()), total: Size = 0
  for tick, (source, count) in @counts {
    invariant total == @counts[..tick].sum(pair => pair.1)
    invariant every at, own in runs {
      ticks_rise(own, tick)
        and 0 <= own.sum(run => run.1) <= total
        and (own.sum(run => run.1) > 0) == is_counted(@counts[..tick], at)
    }

    invariant every at, own in runs { own == runs_of(@counts[..tick], at) }

    if not 0 <= source < source_count { fail :unknown_source(source) }
    if count < 1 { fail :bad_count(count) }
    if count > Size.largest() - total { fail :round_too_long }
    total += count
    runs[source].push((tick, count))
  }

  var timetables = List<Frozen<Timetable>>()
  spec ticks = if @order is :spread { total } else { @counts.size }
  for at, own in runs {
    invariant timetables.size == at and every i, timetable in timetables {
      timetable.ticks == ticks and timetable.turns == runs[i].sum(run => run.1)
    }

    written = Timetable.of_runs(own, @counts.size)
    timetables.push(Frozen.of(match @order {
      :as_written => written
      :spread => Timetable.spread(written.turns, total)
    }))
  }

  timetables
}
