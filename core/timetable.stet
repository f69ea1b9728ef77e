// When one source has its turns. A pattern repeats in rounds, and each round is divided into ticks.
// A source may have any number of turns at a tick, and several sources may share one.

part proofs/timetable

import ./rules/slot { Slot }
import ./wait { Instant, Wait, Waiting, half_wait, new_wait, whole_wait }

// A ratio may divide each of its places into this many ticks.
pub const fine_ticks = 16

pub const most_ticks = fine_ticks * Size.largest()

pub type Tick = Int where 0 <= it <= most_ticks

// Some turns in a row. `through` counts the source's turns in the round, up to the end of this run.
data Run { tick: Size, through: Size }

type Shape = runs(List<Run>) | spread(Wait)

pub type Timetable { pub readonly ticks: Tick, pub readonly turns: Size, shape: Shape }
  claim match @shape {
    :spread(wait) => @turns <= @ticks and (wait == new_wait or fine_ticks <= @ticks)
    :runs(runs) => are_in_order(runs, @ticks) and @turns == total_of(runs)
  }

Timetable is Equal

// Spreads the turns evenly over a round: turn n aims for (n + wait) / turns of the way through it.
pub fn Timetable.spread(turns: Size, ticks: Tick, wait: Wait = new_wait) -> Timetable {
  require turns <= ticks and (wait == new_wait or fine_ticks <= ticks)
  claim result.ticks == ticks and result.turns == turns and result.first_wait() == wait

  Timetable { ticks, turns, shape: :spread(wait) }
}

// Has `count` turns at each `tick`.
pub fn Timetable.of_runs(counts: [(Size, Size)], ticks: Size) -> Timetable {
  proved require ticks_rise(counts, ticks) and counts.sum(run => run.1) <= Size.largest()
  claim result.ticks == ticks and result.turns == counts.sum(run => run.1)
  claim result.has_runs(counts)

  var runs = List<Run>(), turns: Size = 0
  for (tick, count) in counts {
    turns += count
    runs.push(Run { tick, through: turns })
  }

  Timetable { ticks, turns, shape: :runs(runs) }
}

// Returns the wait for a round's first turn, or none if the turns come in runs.
pub fn Timetable.first_wait(self) -> Wait? {
  if @shape is :spread(wait) { wait } else { none }
}

// Counts the turns of one round that come before a tick.
pub fn Timetable.turns_before(self, tick: Tick) -> Size {
  claim result == @due_before(tick) and result <= @turns

  if tick >= @ticks { return @turns }
  match @shape {
    :spread(wait) => {
      if tick <= first_tick(wait) { return 0 }
      aim = min(tick + head_start(wait), @ticks)
      Size((i128(@turns) * aim + (@ticks - 1 - @part_of_round(wait))) / @ticks)
    }
    :runs(runs) => {
      earlier = runs.partition_point(run => run.tick < tick)
      if earlier == 0 { 0 } else { runs[earlier - 1].through }
    }
  }
}

// Returns the tick at which one of a round's turns falls.
pub fn Timetable.tick_of(self, turn: Size) -> Tick {
  require turn < @turns
  claim result == @due_at(turn) and result < @ticks

  match @shape {
    :spread(wait) => {
      aim = Tick((i128(turn) * @ticks + @part_of_round(wait)) / @turns)
      max(aim - head_start(wait), first_tick(wait))
    }
    :runs(runs) => runs[runs.partition_point(run => run.through <= turn)].tick
  }
}

// Returns the fraction of a round's ticks that's left of a wait, rounded down.
fn Timetable.part_of_round(self, wait: Wait) -> Tick {
  claim result == max(wait.left, 0) * @ticks / whole_wait and result < max(@ticks, 1)

  Tick(i128(max(wait.left, 0)) * @ticks / whole_wait)
}

// Turns at the same tick go by source number, so a list could lose that tie after every change and
// fall ever further behind. To stop that, one that's overdue has its turns this many ticks early.
fn head_start(wait: Wait) -> Tick {
  if wait.left < 0 { 2 } else { 0 }
}

// Its first turn can't be early, so the others keep clear of the first tick. That leaves out a new
// feed's, whose waits are half a gap.
fn first_tick(wait: Wait) -> Tick {
  if 0 <= wait.left < half_wait { 1 } else { 0 }
}
