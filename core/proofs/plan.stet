// Carries what's known of a merge up through its pins.

part of plan

pub spec fn Plan.source_count(self) -> Int { @merge.lanes.size }

pub spec fn Plan.turns_in_round(self, source: Int) -> Int {
  @merge.lanes.get(source)?.timetable.turns else 0
}

// How many turns a source fills.
pub spec fn Plan.supply(self, source: Int) -> Int { supply_in(@merge, @pins, source) }

pub spec fn Plan.has(self, source: Int, number: Int) -> Bool {
  0 <= source < @source_count() and 0 <= number < @supply(source)
}

// A turn's position.
pub spec fn Plan.place(self, source: Int, number: Int) -> Int {
  place_in(@merge, @pins, source, number)
}

// Whether exactly the first `count` of a source's turns come before a position.
pub spec fn Plan.is_count_before(self, position: Int, source: Int, count: Int) -> Bool {
  is_count_in(@merge, @pins, position, source, count)
}

// Whether this is what first_last_turn returns.
pub spec fn Plan.is_first_last_turn(self, first: i128?, marked: [Bool]) -> Bool {
  is_first_in(@merge, @pins, first, marked)
}

pub proof fn Plan.place_is_inside(self, source: Int, number: Int) {
  require @has(source, number)
  claim 0 <= @place(source, number) < @size

  stays_inside(@merge, @pins, source, number)
}

// No two turns share a position, and a source's own turns keep their order.
pub proof fn Plan.places_are_apart(self, a: Int, m: Int, b: Int, n: Int) {
  require @has(a, m), @has(b, n)
  claim if a == b { (@place(a, m) < @place(b, n)) == (m < n) } else { @place(a, m) != @place(b, n) }

  stay_apart(@merge, @pins, a, m, b, n)
}

// The rest are about a merge with any pins over it, so that they can go one pin at a time.

// Each pin lies over all that comes before it, and has a source that's in none of that.
spec fn is_stack(merge: Merge, pins: [Pin]) -> Bool {
  pin = pins.last() else return true
  under = pins[..pins.size - 1]
  is_stack(merge, under)
    and pin.inner_size == size_of(merge, under)
    and pin.source < merge.lanes.size
    and supply_in(merge, under, pin.source) == 0
}

spec fn size_of(merge: Merge, pins: [Pin]) -> Int {
  if pins.last() is some(pin) { pin.inner_size + pin.supply } else { merge.size }
}

spec fn supply_in(merge: Merge, pins: [Pin], source: Int) -> Int {
  claim 0 <= result <= Size.largest()

  if not 0 <= source < merge.lanes.size { return 0 }
  pin = pins.last() else return merge.lanes[source].supply
  if pin.source == source { pin.supply } else { supply_in(merge, pins[..pins.size - 1], source) }
}

spec fn place_in(merge: Merge, pins: [Pin], source: Int, number: Int) -> Int {
  pin = pins.last() else return merge.place(source, number)
  if pin.source == source { return pin.own_place(number) }
  pin.inner_place(place_in(merge, pins[..pins.size - 1], source, number))
}

spec fn is_count_in(merge: Merge, pins: [Pin], position: Int, source: Int, count: Int) -> Bool {
  0 <= count <= supply_in(merge, pins, source)
    and every number in 0..supply_in(merge, pins, source) {
      (place_in(merge, pins, source, number) < position) == (number < count)
    }
}

// The position of a source's last turn.
spec fn last_in(merge: Merge, pins: [Pin], source: Int) -> Int {
  place_in(merge, pins, source, supply_in(merge, pins, source) - 1)
}

spec fn is_first_in(merge: Merge, pins: [Pin], first: i128?, marked: [Bool]) -> Bool {
  (every source, is_marked in marked {
    if is_marked and supply_in(merge, pins, source) > 0 {
      first is some(position) and position <= last_in(merge, pins, source)
    }
  })
    and (first is none or any source, is_marked in marked {
      is_marked
        and supply_in(merge, pins, source) > 0
        and first is some(position)
        and position == last_in(merge, pins, source)
    })
}

// The first is either the one from under the last pin, since a pin keeps those in order, or that
// pin's own.
proof fn first_passes_pin(merge: Merge, pins: [Pin], before: i128?, first: i128?, marked: [Bool]) {
  require pins.size > 0, is_stack(merge, pins), marked.size == merge.lanes.size
  require is_first_in(merge, pins[..pins.size - 1], before, marked)

  spec pin = pins[pins.size - 1]
  spec has_own = marked[pin.source] and pin.supply > 0
  spec own = pin.own_place(pin.supply - 1)

  require if before is some(inner) {
    first is some(position)
      and position
        == if has_own { min(own, pin.inner_place(inner)) } else { pin.inner_place(inner) }
  } else {
    if first is some(position) { has_own and position == own } else { not has_own }
  }

  claim is_first_in(merge, pins, first, marked)
}

proof fn prefix_is_stack(merge: Merge, pins: [Pin], count: Int) {
  require is_stack(merge, pins), 0 <= count <= pins.size
  claim is_stack(merge, pins[..count])

  if count < pins.size { prefix_is_stack(merge, pins[..pins.size - 1], count) }
}

proof fn stays_inside(merge: Merge, pins: [Pin], source: Int, number: Int) {
  require is_stack(merge, pins), 0 <= number < supply_in(merge, pins, source)
  claim 0 <= place_in(merge, pins, source, number) < size_of(merge, pins)

  // The last pin keeps both of its sides inside, and the merge is the base case.
  if pins.last() is some(pin) {
    under = pins[..pins.size - 1]
    if pin.source == source {
      pin.own_rises(number, number)
    } else {
      stays_inside(merge, under, source, number)
      inner = place_in(merge, under, source, number)
      pin.inner_rises(inner, inner)
    }
  } else {
    merge.place_is_inside(source, number)
  }
}

proof fn stay_apart(merge: Merge, pins: [Pin], a: Int, m: Int, b: Int, n: Int) {
  require is_stack(merge, pins),
    0 <= m < supply_in(merge, pins, a),
    0 <= n < supply_in(merge, pins, b)

  spec first = place_in(merge, pins, a, m)
  spec second = place_in(merge, pins, b, n)
  claim if a == b { (first < second) == (m < n) } else { first != second }

  // Each of the two turns is either the last pin's own, or comes up from under it.
  if pins.last() is some(pin) {
    under = pins[..pins.size - 1]
    inner_a = place_in(merge, under, a, m)
    inner_b = place_in(merge, under, b, n)
    if a != pin.source { stays_inside(merge, under, a, m) }
    if b != pin.source { stays_inside(merge, under, b, n) }
    if a == pin.source and b == pin.source {
      pin.own_rises(m, n)
    } else if a == pin.source {
      pin.sides_are_apart(m, inner_b)
    } else if b == pin.source {
      pin.sides_are_apart(n, inner_a)
    } else {
      stay_apart(merge, under, a, m, b, n)
      pin.inner_rises(inner_a, inner_b)
      pin.inner_rises(inner_b, inner_a)
    }
  } else {
    merge.places_are_apart(a, m, b, n)
  }
}

// The last pin has its own count, and leaves every other source's as it was underneath.
proof fn count_passes_pin(merge: Merge, pins: [Pin], position: Int, source: Int, count: Int) {
  require pins.size > 0, is_stack(merge, pins), 0 <= position <= size_of(merge, pins)
  require is_count_in(
    merge,
    pins[..pins.size - 1],
    position - pins[pins.size - 1].own_before(position),
    source,
    count,
  )

  spec pin = pins[pins.size - 1]
  claim is_count_in(
    merge,
    pins,
    position,
    source,
    if source == pin.source { pin.own_before(position) } else { count },
  )

  under = pins[..pins.size - 1]

  // A pin's count splits its own items at the position, and the inner ones too.
  if source == pin.source {
    prove every n in 0..pin.supply {
      (pin.own_place(n) < position) == (n < pin.own_before(position))
    } by {
      pin.counts_own(n, position)
    }
  } else {
    prove every n in 0..supply_in(merge, under, source) {
      (place_in(merge, pins, source, n) < position) == (n < count)
    } by {
      stays_inside(merge, under, source, n)
      pin.counts_inner(place_in(merge, under, source, n), position)
    }
  }
}
