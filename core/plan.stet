// A merge with pins laid over it, one after another. This is all of a pattern, for fixed supplies.

part proofs/plan, proofs/places

import ./merge { Merge, Turn }
import ./pattern { Every, Standing, is_pinned, reach_under, whose_turn_under }
import ./pin { Pin }

pub type Plan { pub readonly merge: Merge, pins: List<Pin>, pub readonly size: i128 }
  claim is_stack(@merge, @pins) and @size == size_of(@merge, @pins)
  // These show that no position overflows.
  claim 0 <= @size <= (@merge.lanes.size + @pins.size) * Size.largest()
  claim every at, pin in @pins { pin.inner_size <= (@merge.lanes.size + at) * Size.largest() }

pub fn Plan.new(take merge: Merge) -> Plan {
  claim identical(result.merge, old merge)
  claim every source, lane in (old merge).lanes { result.supply(source) == lane.supply }

  Plan { size: merge.size, merge, pins: [] }
}

// Pins a source that so far has no part in the plan.
pub fn Plan.add_pin(edit self, source: Size, supply: Size, between: Size, lead: Size) {
  require between > 0 and lead <= between
  proved require source < @source_count() and @supply(source) == 0
  claim identical(@merge, old @merge)
  claim every other in 0..@source_count() {
    @supply(other) == if other == source { supply } else { (old self).supply(other) }
  }

  @pins.push(Pin { source, supply, inner_size: @size, between, lead })
  @size += supply
}

pub fn Plan.position_of(self, turn: Turn) -> i128 {
  proved require @has(turn.source, turn.number)
  claim result == @place(turn.source, turn.number) and 0 <= result < @size

  proof @place_is_inside(turn.source, turn.number)
  is_merged = turn.number < @merge.lanes[turn.source].supply
  var position = if is_merged { @merge.position_of(turn) } else { 0 }
  for at, pin in @pins {
    invariant 0 <= position <= (@source_count() + at) * Size.largest()

    position = if pin.source == turn.source {
      pin.position_of_own(turn.number)
    } else {
      pin.position_of_inner(position)
    }
  }

  position
}

pub fn Plan.turn_at(self, position: Size) -> Turn {
  require position < @size and position < Size.largest()
  claim @has(result.source, result.number) and @place(result.source, result.number) == position

  var inner = position
  for at, pin in reverse @pins {
    invariant inner < size_of(@merge, @pins[..at]) and is_stack(@merge, @pins[..at])
    invariant every source in 0..@source_count() {
      every number in 0..supply_in(@merge, @pins[..at], source) {
        if place_in(@merge, @pins[..at], source, number) == inner {
          @has(source, number) and @place(source, number) == position
        }
      }
    }

    proof pin.fills(inner)
    pinned = pin.count_before(inner)
    if pin.count_before(inner + 1) > pinned { return Turn { source: pin.source, number: pinned } }

    inner -= pinned
  }

  @merge.turn_at(inner)
}

// Counts what each source gives before a position.
pub fn Plan.counts_before(self, position: Size) -> List<Size> {
  require position <= @size
  claim result.size == @source_count()
  claim every source in 0..@source_count() { @is_count_before(position, source, result[source]) }

  positions = @inner_positions(position)
  var counts = @merge.counts_before(positions[0])
  for at, pin in @pins {
    invariant every source in 0..counts.size {
      is_count_in(@merge, @pins[..at], positions[at], source, counts[source])
    }

    prove is_stack(@merge, @pins[..at + 1]) by { prefix_is_stack(@merge, @pins, at + 1) }
    prove every source in 0..counts.size {
      is_count_in(
        @merge,
        @pins[..at + 1],
        positions[at + 1],
        source,
        if source == pin.source { pin.own_before(positions[at + 1]) } else { counts[source] },
      )
    } by {
      count_passes_pin(@merge, @pins[..at + 1], positions[at + 1], source, counts[source])
    }

    counts[pin.source] = positions[at + 1] - positions[at]
  }

  counts
}

// Returns each lane's `missed` for a plan that takes over at a position.
pub fn Plan.missed_at(self, position: Size) -> List<Size> {
  require position <= @size
  claim result.size == @source_count()
  claim every source, missed in result { missed <= @turns_in_round(source) }
  claim every source, missed in result {
    missed == @merge.missed_before(@merged_before(position), source)
  }

  @merge.missed_at(@inner_positions(position)[0])
}

// Returns the earliest position at which a marked source has its last turn.
pub fn Plan.first_last_turn(self, marked: [Bool]) -> i128? {
  proved require marked.size == @source_count()
  claim @is_first_last_turn(result, marked)

  var first: i128? = none
  if @merge.first_to_run_out(marked) is some(source) {
    first = @merge.position_of(Turn { source, number: @merge.lanes[source].supply - 1 })
  }

  // A pin keeps what's under it in order, so only the first of those has to be followed up.
  for at, pin in @pins {
    // It's the earliest among the merge and the pins so far.
    invariant is_first_in(@merge, @pins[..at], first, marked)
    invariant if first is some(position) {
      0 <= position <= (@source_count() + at) * Size.largest()
    }

    spec before = first
    if first is some(inner) { first = pin.position_of_inner(inner) }
    if marked[pin.source] and pin.supply > 0 {
      own = pin.position_of_own(pin.supply - 1)
      first = min(own, first else own)
    }

    proof prefix_is_stack(@merge, @pins, at + 1)
    proof first_passes_pin(@merge, @pins[..at + 1], before, first, marked)
  }

  first
}

// Follows a position down through the pins. Returns where it is in the merge, and then where it is
// with each further pin laid over that.
fn Plan.inner_positions(self, position: Size) -> List<Size> {
  proved require position <= @size
  claim result.size == @pins.size + 1 and result[@pins.size] == position
  claim result[0] == @merged_before(position)
  claim every at in 0..=@pins.size { result[at] <= size_of(@merge, @pins[..at]) }
  claim every at, pin in @pins {
    result[at] == result[at + 1] - pin.own_before(result[at + 1])
  }

  var positions = List.filled(@pins.size + 1, position)
  for at, pin in reverse @pins {
    invariant is_stack(@merge, @pins[..at])
    invariant merged_in(@pins[..at], positions[at]) == @merged_before(position)

    positions[at] = positions[at + 1] - pin.count_before(positions[at + 1])
  }

  positions
}
