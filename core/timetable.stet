// When one source has its turns. A pattern repeats in rounds, and each round is divided into ticks.
// A source may have any number of turns at a tick, and several sources may share one.

part proofs/timetable

import ./rules/slot { Slot }
import ./wait { Instant, Wait, Waiting, half_gap, new_wait, whole_gap, whole_round }

// A ratio may divide each of its places into this many ticks.
pub const fine_ticks = 16

pub const most_ticks = fine_ticks * Size.largest()

pub type Tick = Int where 0 <= it <= most_ticks

// Some turns in a row. `through` counts the source's turns in the round, up to the end of this run.
data Run { tick: Size, through: Size }

type Shape = runs(List<Run>) | spread(Wait)

pub type Timetable { pub readonly ticks: Tick, pub readonly turns: Size, shape: Shape }
  claim match @shape {
    :spread(wait) => @turns <= @ticks and (wait == new_wait or fine_ticks <= @ticks)
    :runs(runs) => are_in_order(runs, @ticks) and @turns == total_of(runs)
  }

Timetable is Equal

// Spreads the turns evenly over a round: turn n aims for (n + wait) / turns of the way through it.
// An overdue list aims as if it had no wait, and then has each turn a little earlier, by its
// `head_start`. No list has a turn before its `first_tick`.
pub fn Timetable.spread(turns: Size, ticks: Tick, wait: Wait = new_wait) -> Timetable {
  require turns <= ticks and (wait == new_wait or fine_ticks <= ticks)
  claim result.ticks == ticks and result.turns == turns and result.first_wait() == wait

  Timetable { ticks, turns, shape: :spread(wait) }
}

// Has `count` turns at each `tick`.
pub fn Timetable.of_runs(counts: [(Size, Size)], ticks: Size) -> Timetable {
  proved require ticks_rise(counts, ticks) and counts.sum(run => run.1) <= Size.largest()
  claim result.ticks == ticks and result.turns == counts.sum(run => run.1)
  claim result.has_runs(counts)

  var runs = List<Run>(), turns: Size = 0
  for (tick, count) in counts {
    turns += count
    runs.push(Run { tick, through: turns })
  }

  Timetable { ticks, turns, shape: :runs(runs) }
}

// Returns the wait for a round's first turn, or none if the turns come in runs.
pub fn Timetable.first_wait(self) -> Wait? {
  if @shape is :spread(wait) { wait } else { none }
}

// Counts the turns of one round that come before a tick.
pub fn Timetable.turns_before(self, tick: Tick) -> Size {
  claim result == @due_before(tick) and result <= @turns

  if tick >= @ticks { return @turns }
  match @shape {
    :spread(wait) => {
      if tick <= first_tick(wait) { return 0 }
      aim = min(tick + head_start(wait), @ticks)
      Size((i128(@turns) * aim + (@ticks - 1 - @part_of_round(wait))) / @ticks)
    }
    :runs(runs) => {
      earlier = runs.partition_point(run => run.tick < tick)
      if earlier == 0 { 0 } else { runs[earlier - 1].through }
    }
  }
}

// Returns the tick at which one of a round's turns falls.
pub fn Timetable.tick_of(self, turn: Size) -> Tick {
  require turn < @turns
  claim result == @due_at(turn) and result < @ticks

  match @shape {
    :spread(wait) => {
      aim = Tick((i128(turn) * @ticks + @part_of_round(wait)) / @turns)
      max(aim - head_start(wait), first_tick(wait))
    }
    :runs(runs) => runs[runs.partition_point(run => run.through <= turn)].tick
  }
}

// Returns the fraction of a round's ticks that's left of a wait, rounded down.
fn Timetable.part_of_round(self, wait: Wait) -> Tick {
  claim result == max(wait.left, 0) * @ticks / whole_gap and result < max(@ticks, 1)

  Tick(i128(max(wait.left, 0)) * @ticks / whole_gap)
}

// Returns how many ticks early a list has its turns.
//
// Turns at the same tick go by source number, so a list could lose that tie after every change and
// fall ever further behind. One tick is enough for an overdue list to win the tie. It needs a
// second because the end of the last frozen tick is rounded up to a moment, which can be just past
// the list's aim, and would then leave it further overdue.
fn head_start(wait: Wait) -> Tick {
  if wait.left < 0 { 2 } else { 0 }
}

// Returns the earliest tick at which a list may have a turn.
//
// An overdue list's first turn can't have a head start, since that would be before the round
// begins. It goes first all the same, because tick 0 is kept for overdue lists. A wait of half a
// gap or more is left alone: it's already past tick 0 if the ticks are fine, and otherwise it's a
// new feed's, in which no list is overdue.
fn first_tick(wait: Wait) -> Tick {
  if 0 <= wait.left < half_gap { 1 } else { 0 }
}
