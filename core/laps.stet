// A list's laps, one after another: how many items the list had in each, and how many turns it
// took. Only a list that repeats starts another lap.

part proofs/laps

// The turn on which a lap starts. The lap after the last frozen one may be too late to be reached.
type Start = Int where 0 <= it <= 2 * Size.largest()

// Some laps that are all alike.
type Stretch { first_turn: Start, first_lap: Size, size: Size, turns: Size }
  where first_lap <= first_turn

pub type Laps { stretches: List<Stretch> } where stretches.size > 0
  claim are_consecutive(@stretches)

// One of the turns of a lap, which comes after `earlier` others.
pub data LapTurn { lap: Size, earlier: Size }

pub fn Laps.new(size: Size) -> Laps {
  claim result.size() == size and result.steady_from() == 0
  claim result.size_in(0) == size and result.turns_in(0) == size and result.start(0) == 0

  Laps { stretches: [Stretch { first_turn: 0, first_lap: 0, size, turns: size }] }
}

// Returns the number of items that the list has by now.
pub fn Laps.size(self) -> Size { @stretches[@stretches.size - 1].size }

// Returns the number of turns in each lap, once the changes so far are past.
pub fn Laps.steady_turns(self) -> Size {
  claim result == @turns_in(@steady_from())

  @stretches[@stretches.size - 1].turns
}

pub fn Laps.start_of(self, lap: Int) -> i128 {
  require 0 <= lap <= 3 * Size.largest()
  claim result == @start(lap)

  stretch = @stretch_with(lap)
  stretch.first_turn + i128(lap - stretch.first_lap) * stretch.turns
}

// Returns the number of items that the list had in a lap.
pub fn Laps.size_of(self, lap: Size) -> Size {
  claim result == @size_in(lap)

  @stretch_with(lap).size
}

pub fn Laps.lap_with(self, turn: Size) -> LapTurn {
  proved require @steady_turns() > 0 or turn < @start(@steady_from())
  claim @start(result.lap) + result.earlier == turn and result.earlier < @turns_in(result.lap)
  claim result.lap <= @start(result.lap)

  stretch = @stretches[@stretches.partition_point(stretch => stretch.first_turn <= turn) - 1]
  LapTurn {
    lap: stretch.first_lap + (turn - stretch.first_turn) / stretch.turns,
    earlier: (turn - stretch.first_turn) % stretch.turns,
  }
}

// Returns the first lap in which the list had an item at this index.
pub fn Laps.first_with(self, index: Size) -> Size {
  require index < @size()
  claim result == @debut(index)

  @stretches[@stretches.partition_point(stretch => stretch.size <= index)].first_lap
}

// Gives the list a size from a lap on. That lap takes `turns`, and each later one `later_turns`.
pub fn Laps.change(edit self, lap: Size, size: Size, turns: Size, later_turns: Size) {
  proved require size >= @size() == @size_in(lap) and (turns > 0 or later_turns == 0)
  proved require lap == 0 or (@turns_in(lap) > 0 and @start(lap) < Size.largest())
  claim @size() == size and @steady_from() <= lap + 1
  claim @size_in(lap) == size and @turns_in(lap) == turns and @turns_in(lap + 1) == later_turns
  claim @keeps_laps_of(old self, lap)

  first_turn = Size(@start_of(lap))
  @stretches.truncate(@stretches.partition_point(stretch => stretch.first_lap < lap))
  @stretches.push(Stretch { first_turn, first_lap: lap, size, turns })
  if later_turns != turns {
    later = Stretch { first_turn: first_turn + turns, first_lap: lap + 1, size, turns: later_turns }
    @stretches.push(later)
  }
}

fn Laps.stretch_with(self, lap: Int) -> Stretch {
  require lap >= 0
  claim result == @stretches[stretch_of_lap(@stretches, lap)]

  @stretches[@stretches.partition_point(stretch => stretch.first_lap <= lap) - 1]
}
