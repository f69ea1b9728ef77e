// Shows that a plan gives each place to the source that its pattern names.

part of plan

// Whether the plan has these pins, in a feed that had `start` positions before it, of which each
// source had `shown`.
pub spec fn Plan.has_pins(self, wanted: [Every], start: Int, shown: [Size]) -> Bool {
  are_laid(@pins, wanted, start, shown)
}

// How far the merge has got at a position.
pub spec fn Plan.merged_before(self, position: Int) -> Int { merged_in(@pins, position) }

// How many turns a source has had before a position.
pub spec fn Plan.count_before(self, position: Int, source: Int) -> Int {
  count_in(@merge, @pins, position, source)
}

pub proof fn Plan.counts_turns(self, position: Int, source: Int) {
  require 0 <= position <= min(@size, Size.largest()), 0 <= source < @source_count()
  claim @is_count_before(position, source, @count_before(position, source))

  counts_through_pins(@merge, @pins, position, source)
}

pub proof fn Plan.reaches_merge(self, position: Int) {
  require 0 <= position <= @size
  claim 0 <= @merged_before(position) <= min(position, @merge.size)

  stays_in_merge(@merge, @pins, position)
}

pub proof fn Plan.merges_in_order(self, from: Int, to: Int) {
  require 0 <= from <= to <= @size
  claim @merged_before(from) <= @merged_before(to)

  stays_in_order(@merge, @pins, from, to)
}

// A source without a pin has just the turns that the merge gives it.
pub proof fn Plan.leaves_merged(
  self,
  wanted: [Every],
  start: Int,
  shown: [Size],
  position: Int,
  source: Int,
) {
  require @has_pins(wanted, start, shown),
    0 <= source < @source_count(),
    not is_pinned(wanted, source)
  claim @count_before(position, source) == @merge.count_before(@merged_before(position), source)
  claim @supply(source) == @merge.lanes[source].supply

  passes_pins(@merge, @pins, wanted, start, shown, position, source)
}

pub proof fn Plan.follows_pins(
  self,
  wanted: [Every],
  start: Int,
  shown: [Size],
  position: Int,
  lists: [Standing],
) {
  require @has_pins(wanted, start, shown), 0 <= position <= @size, position < Size.largest()
  require shown.size == lists.size == @source_count()
  require every source, list in lists {
    list.places == shown[source] + @count_before(position, source)
      and list.takes_turns == (@count_before(position, source) < @supply(source))
  }

  spec from_round = @merge.slot_at(@merged_before(position))?.source
  spec chosen = whose_turn_under(wanted, start + position, lists, from_round)
  claim fills(@merge, @pins, position, chosen, from_round)

  goes_by_pins(@merge, @pins, wanted, start, shown, position, lists)
}

// Whether a position has the next turn of `chosen`, which is none where the plan is over.
spec fn fills(merge: Merge, pins: [Pin], position: Int, chosen: Int?, from_round: Int?) -> Bool {
  source = chosen else return position == size_of(merge, pins)
  count = count_in(merge, pins, position, source)
  position < size_of(merge, pins)
    and 0 <= count < supply_in(merge, pins, source)
    and place_in(merge, pins, source, count) == position
    and merged_in(pins, position + 1)
      == merged_in(pins, position) + if chosen == from_round { 1 } else { 0 }
}

spec fn are_laid(pins: [Pin], wanted: [Every], start: Int, shown: [Size]) -> Bool {
  pin = pins.last() else return wanted.size == 0
  last = wanted.last() else return false
  earlier = wanted[..wanted.size - 1]
  pin.source == last.source
    and pin.source < shown.size
    and not is_pinned(earlier, pin.source)
    and pin.between + 1 == last.period
    and start >= 0
    and pin.lead == pin.between - start % last.period
    and are_laid(pins[..pins.size - 1], earlier, start - shown[pin.source], shown)
}

spec fn merged_in(pins: [Pin], position: Int) -> Int {
  pin = pins.last() else return position
  merged_in(pins[..pins.size - 1], position - pin.own_before(position))
}

spec fn count_in(merge: Merge, pins: [Pin], position: Int, source: Int) -> Int {
  pin = pins.last() else return merge.count_before(position, source)
  if pin.source == source { return pin.own_before(position) }
  count_in(merge, pins[..pins.size - 1], position - pin.own_before(position), source)
}

proof fn stays_in_merge(merge: Merge, pins: [Pin], position: Int) {
  require is_stack(merge, pins), 0 <= position <= size_of(merge, pins)
  claim 0 <= merged_in(pins, position) <= min(position, merge.size)

  if pins.last() is some(pin) {
    stays_in_merge(merge, pins[..pins.size - 1], position - pin.own_before(position))
  }
}

proof fn stays_in_order(merge: Merge, pins: [Pin], from: Int, to: Int) {
  require is_stack(merge, pins), 0 <= from <= to <= size_of(merge, pins)
  claim merged_in(pins, from) <= merged_in(pins, to)

  if pins.last() is some(pin) {
    inner = from - pin.own_before(from)
    stays_in_order(merge, pins[..pins.size - 1], inner, to - pin.own_before(to))
  }
}

proof fn counts_through_pins(merge: Merge, pins: [Pin], position: Int, source: Int) {
  require is_stack(merge, pins), 0 <= position <= min(size_of(merge, pins), Size.largest())
  require 0 <= source < merge.lanes.size
  claim is_count_in(merge, pins, position, source, count_in(merge, pins, position, source))

  if pins.last() is some(pin) {
    under = pins[..pins.size - 1]
    inner = position - pin.own_before(position)
    counts_through_pins(merge, under, inner, source)
    count_passes_pin(merge, pins, position, source, count_in(merge, under, inner, source))
  } else {
    merge.counts_turns(position, source)
  }
}

proof fn passes_pins(
  merge: Merge,
  pins: [Pin],
  wanted: [Every],
  start: Int,
  shown: [Size],
  position: Int,
  source: Int,
) {
  require are_laid(pins, wanted, start, shown), 0 <= source < merge.lanes.size
  require not is_pinned(wanted, source)
  claim count_in(merge, pins, position, source)
    == merge.count_before(merged_in(pins, position), source)
  claim supply_in(merge, pins, source) == merge.lanes[source].supply

  if pins.last() is some(pin) {
    inner = position - pin.own_before(position)
    earlier = wanted[..wanted.size - 1]
    passes_pins(
      merge,
      pins[..pins.size - 1],
      earlier,
      start - shown[pin.source],
      shown,
      inner,
      source,
    )
  }
}

// A source that has turns in the merge keeps them under every pin.
proof fn keeps_merged_supply(merge: Merge, pins: [Pin], source: Int) {
  require is_stack(merge, pins), merge.has(source, 0)
  claim supply_in(merge, pins, source) > 0

  if pins.size > 0 { keeps_merged_supply(merge, pins[..pins.size - 1], source) }
}

proof fn goes_by_pins(
  merge: Merge,
  pins: [Pin],
  wanted: [Every],
  start: Int,
  shown: [Size],
  position: Int,
  lists: [Standing],
) {
  require is_stack(merge, pins), are_laid(pins, wanted, start, shown)
  require 0 <= position <= size_of(merge, pins), position < Size.largest(), shown.size == lists.size
  require every source, list in lists {
    if is_pinned(wanted, source) {
      list.places == shown[source] + count_in(merge, pins, position, source)
        and list.takes_turns
          == (count_in(merge, pins, position, source) < supply_in(merge, pins, source))
    }
  }

  spec from_round = merge.slot_at(merged_in(pins, position))?.source
  spec chosen = whose_turn_under(wanted, start + position, lists, from_round)
  claim fills(merge, pins, position, chosen, from_round)

  // The last pin takes the position, or else passes it down to what's under it.
  if pins.last() is some(pin) {
    under = pins[..pins.size - 1]
    earlier = wanted[..wanted.size - 1]
    inner = position - pin.own_before(position)
    prove is_pinned(wanted, pin.source)
    goes_by_pins(merge, under, earlier, start - shown[pin.source], shown, inner, lists)
    pin.keeps_period(start, position)
    if position < size_of(merge, pins) { pin.fills(position) }
    if from_round is some(merged) { keeps_merged_supply(merge, under, merged) }
  } else {
    merge.is_next_turn(position)
  }
}

// How long a turn can wait

pub proof fn Plan.is_not_late(
  self,
  wanted: [Every],
  start: Int,
  shown: [Size],
  turn: Turn,
  turns: Int,
  in_rounds: Int,
) {
  require @has_pins(wanted, start, shown), @has(turn.source, turn.number), turn.number < turns
  require not @merge.has(turn.source, turn.number)
    or @merge.place(turn.source, turn.number) < in_rounds
  claim @place(turn.source, turn.number) < reach_under(wanted, turn.source, turns, in_rounds)

  is_within_reach(@merge, @pins, wanted, start, shown, turn, turns, in_rounds)
}

proof fn is_within_reach(
  merge: Merge,
  pins: [Pin],
  wanted: [Every],
  start: Int,
  shown: [Size],
  turn: Turn,
  turns: Int,
  in_rounds: Int,
) {
  require is_stack(merge, pins), are_laid(pins, wanted, start, shown)
  require turn.number < min(turns, supply_in(merge, pins, turn.source))
  require not merge.has(turn.source, turn.number)
    or merge.place(turn.source, turn.number) < in_rounds
  claim place_in(merge, pins, turn.source, turn.number)
    < reach_under(wanted, turn.source, turns, in_rounds)

  if pins.last() is some(pin) {
    under = pins[..pins.size - 1]
    earlier = wanted[..wanted.size - 1]

    // The last pin's own turns are a period apart, and it stretches the wait for any other.
    if pin.source == turn.source {
      pin.own_is_not_late(turn.number, turns)
    } else {
      is_within_reach(
        merge,
        under,
        earlier,
        start - shown[pin.source],
        shown,
        turn,
        turns,
        in_rounds,
      )
      stays_inside(merge, under, turn.source, turn.number)
      reach = reach_under(earlier, turn.source, turns, in_rounds)
      pin.inner_is_not_late(place_in(merge, under, turn.source, turn.number), reach)
    }
  }
}
