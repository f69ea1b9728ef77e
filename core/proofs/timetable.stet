part of timetable

pub spec fn ticks_rise(counts: [(Size, Size)], ticks: Int) -> Bool {
  every j in 0..counts.size {
    counts[j].0 < ticks and every i in 0..j { counts[i].0 < counts[j].0 }
  }
}

spec fn are_in_order(runs: [Run], ticks: Int) -> Bool {
  every j in 0..runs.size {
    runs[j].tick < ticks and every i in 0..j {
      runs[i].tick < runs[j].tick and runs[i].through <= runs[j].through
    }
  }
}

spec fn total_of(runs: [Run]) -> Int {
  if runs.size == 0 { 0 } else { runs[runs.size - 1].through }
}

// What turns_before returns.
pub spec fn Timetable.due_before(self, tick: Int) -> Int {
  opaque

  claim 0 <= result <= @turns
  claim if tick <= 0 { result == 0 }
  claim if tick >= @ticks { result == @turns }

  if tick >= @ticks { return @turns }
  if tick <= 0 { return 0 }
  match @shape {
    :spread => (2 * @turns * tick + @ticks - 1) / (2 * @ticks)
    :runs(runs) => total_of(runs[..runs.partition_point(run => run.tick < tick)])
  }
}

// What tick_of returns.
pub spec fn Timetable.due_at(self, turn: Int) -> Int {
  opaque

  claim if 0 <= turn < @turns { 0 <= result < @ticks }

  if not 0 <= turn < @turns { return 0 }
  match @shape {
    :spread => (2 * turn + 1) * @ticks / (2 * @turns)
    :runs(runs) => runs[runs.partition_point(run => run.through <= turn)].tick
  }
}

// This is all that a merge needs to know about a timetable.
pub proof fn counts_earlier_turns(timetable: Timetable, turn: Int, tick: Int) {
  require 0 <= turn < timetable.turns
  claim (turn < timetable.due_before(tick)) == (timetable.due_at(turn) < tick)
}
