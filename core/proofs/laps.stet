// Shows that each lap starts where the one before it ends.

part of laps

// The turn on which a lap starts.
pub spec fn Laps.start(self, lap: Int) -> Int {
  opaque

  start_in(@stretches[stretch_of_lap(@stretches, lap)], lap)
}

pub spec fn Laps.size_in(self, lap: Int) -> Int {
  opaque

  claim 0 <= result <= @size()

  @stretches[stretch_of_lap(@stretches, lap)].size
}

pub spec fn Laps.turns_in(self, lap: Int) -> Int {
  opaque

  claim 0 <= result <= Size.largest()

  @stretches[stretch_of_lap(@stretches, lap)].turns
}

// The first lap that has an item at this index.
pub spec fn Laps.debut(self, index: Int) -> Int {
  opaque

  claim 0 <= result <= @steady_from()

  @stretches[stretch_of_index(@stretches, index)].first_lap
}

// The lap from which they're all alike.
pub spec fn Laps.steady_from(self) -> Int { @stretches[@stretches.size - 1].first_lap }

// Whether the laps before this one are as they were.
pub spec fn Laps.keeps_laps_of(self, before: Laps, lap: Int) -> Bool {
  @start(lap) == before.start(lap) and every earlier in 0..lap {
    @start(earlier) == before.start(earlier)
      and @size_in(earlier) == before.size_in(earlier)
      and @turns_in(earlier) == before.turns_in(earlier)
  }
}

pub proof fn Laps.follow_on(self, lap: Int) {
  require lap >= 0
  claim @start(0) == 0 and @start(lap + 1) == @start(lap) + @turns_in(lap)
  claim if lap >= @steady_from() {
    @size_in(lap) == @size() and @turns_in(lap) == @steady_turns()
  }
}

pub proof fn Laps.are_apart(self, lap: Int, later: Int) {
  require 0 <= lap <= later
  claim 0 <= @start(lap) <= @start(later) and @size_in(lap) <= @size_in(later)
  claim lap == later or @start(lap) + @turns_in(lap) <= @start(later)
  decreases later

  if later > 0 {
    @follow_on(later - 1)
    @are_apart(min(lap, later - 1), later - 1)
  }
}

pub proof fn Laps.has_from_debut(self, index: Int, lap: Int) {
  require 0 <= index < @size(), lap >= 0
  claim (index < @size_in(lap)) == (@debut(index) <= lap)
}

// Each stretch starts on the turn where the one before it ends, and the list never shrinks.
spec fn are_consecutive(stretches: [Stretch]) -> Bool {
  stretches.size > 0
    and stretches[0].first_turn == 0
    and stretches[0].first_lap == 0
    and (every at in 1..stretches.size {
      stretches[at].first_turn == start_in(stretches[at - 1], stretches[at].first_lap)
    })
    and every j in 0..stretches.size {
      every i in 0..j {
        stretches[i].first_lap < stretches[j].first_lap
          and stretches[i].turns > 0
          and stretches[i].size <= stretches[j].size
      }
    }
}

spec fn start_in(stretch: Stretch, lap: Int) -> Int {
  stretch.first_turn + (lap - stretch.first_lap) * stretch.turns
}

spec fn stretch_of_lap(stretches: [Stretch], lap: Int) -> Int {
  claim 0 <= result < max(stretches.size, 1)
  claim result == 0 or stretches[result].first_lap <= lap
  claim every at in result + 1..stretches.size { lap < stretches[at].first_lap }

  last = stretches.size - 1
  if last <= 0 { return 0 }
  if stretches[last].first_lap <= lap { last } else { stretch_of_lap(stretches[..last], lap) }
}

// The first stretch that has an item at this index.
spec fn stretch_of_index(stretches: [Stretch], index: Int) -> Int {
  claim 0 <= result < max(stretches.size, 1)
  claim result == 0 or stretches[result - 1].size <= index
  claim every at in result..stretches.size - 1 { index < stretches[at].size }

  last = stretches.size - 1
  if last <= 0 { return 0 }
  if stretches[last - 1].size <= index { last } else { stretch_of_index(stretches[..last], index) }
}
