// When one source has its turns. A pattern repeats in rounds, and each round is divided into ticks.
// A source may have any number of turns at a tick, and several sources may share one.

part proofs/timetable

import ./rules/slot { Slot }

// Some turns in a row. `through` counts the source's turns in the round, up to the end of this run.
data Run { tick: Size, through: Size }

type Shape = runs(List<Run>) | spread

pub type Timetable { pub readonly ticks: Size, pub readonly turns: Size, shape: Shape }
  claim match @shape {
    :spread => @turns <= @ticks
    :runs(runs) => are_in_order(runs, @ticks) and @turns == total_of(runs)
  }

Timetable is Equal

// Spreads the turns evenly over a round: turn n is (n + 1/2) / turns of the way through it.
pub fn Timetable.spread(turns: Size, ticks: Size) -> Timetable {
  require turns <= ticks
  claim result.ticks == ticks and result.turns == turns and result.is_spread()

  Timetable { ticks, turns, shape: :spread }
}

// Has `count` turns at each `tick`.
pub fn Timetable.of_runs(counts: [(Size, Size)], ticks: Size) -> Timetable {
  proved require ticks_rise(counts, ticks) and counts.sum(run => run.1) <= Size.largest()
  claim result.ticks == ticks and result.turns == counts.sum(run => run.1)
  claim result.has_runs(counts)

  var runs = List<Run>(), turns: Size = 0
  for (tick, count) in counts {
    turns += count
    runs.push(Run { tick, through: turns })
  }

  Timetable { ticks, turns, shape: :runs(runs) }
}

// Counts the turns of one round that come before a tick.
pub fn Timetable.turns_before(self, tick: Size) -> Size {
  claim result == @due_before(tick) and result <= @turns

  if tick >= @ticks { return @turns }
  match @shape {
    :spread => Size((2 * i128(@turns) * tick + @ticks - 1) / (2 * @ticks))
    :runs(runs) => {
      earlier = runs.partition_point(run => run.tick < tick)
      if earlier == 0 { 0 } else { runs[earlier - 1].through }
    }
  }
}

// Returns the tick at which one of a round's turns falls.
pub fn Timetable.tick_of(self, turn: Size) -> Size {
  require turn < @turns
  claim result == @due_at(turn) and result < @ticks

  match @shape {
    :spread => Size((2 * i128(turn) + 1) * @ticks / (2 * @turns))
    :runs(runs) => runs[runs.partition_point(run => run.through <= turn)].tick
  }
}
