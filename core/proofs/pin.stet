// Shows that a pin's own items and the inner ones fill the positions between them, each in order.

part of pin

// What position_of_own returns.
pub spec fn Pin.own_place(self, number: Int) -> Int {
  opaque

  number + min(@lead + number * @between, @inner_size)
}

// What position_of_inner returns.
pub spec fn Pin.inner_place(self, inner: Int) -> Int {
  opaque

  inner + min((inner + @between - @lead) / @between, @supply)
}

// What count_before returns.
pub spec fn Pin.own_before(self, position: Int) -> Int {
  opaque

  claim if 0 <= position <= @inner_size + @supply {
    0 <= result <= @supply and 0 <= position - result <= @inner_size
  }

  max(min((position + @between - @lead) / (@between + 1), @supply), position - @inner_size)
}

pub proof fn Pin.counts_own(self, number: Int, position: Int) {
  require 0 <= number < @supply, 0 <= position <= @inner_size + @supply
  claim (@own_place(number) < position) == (number < @own_before(position))
}

pub proof fn Pin.counts_inner(self, inner: Int, position: Int) {
  require 0 <= inner < @inner_size, 0 <= position <= @inner_size + @supply
  claim (@inner_place(inner) < position) == (inner < position - @own_before(position))
}

pub proof fn Pin.own_rises(self, m: Int, n: Int) {
  require 0 <= m < @supply, 0 <= n < @supply
  claim 0 <= @own_place(m) < @inner_size + @supply
  claim (@own_place(m) < @own_place(n)) == (m < n)
}

pub proof fn Pin.inner_rises(self, i: Int, j: Int) {
  require 0 <= i < @inner_size, 0 <= j < @inner_size
  claim 0 <= @inner_place(i) < @inner_size + @supply
  claim (@inner_place(i) < @inner_place(j)) == (i < j)
}

pub proof fn Pin.sides_are_apart(self, number: Int, inner: Int) {
  require 0 <= number < @supply, 0 <= inner < @inner_size
  claim @own_place(number) != @inner_place(inner)
}

// A position holds the next pinned item if the count rises there, and otherwise the next inner one.
pub proof fn Pin.fills(self, position: Int) {
  require 0 <= position < @inner_size + @supply

  spec pinned = @own_before(position)
  claim if @own_before(position + 1) > pinned {
    pinned < @supply and @own_place(pinned) == position
  } else {
    position - pinned < @inner_size and @inner_place(position - pinned) == position
  }
}

// If `counted` places came before the pin's first, it takes each that makes a multiple of its
// period, and each that the inner side can't fill.
pub proof fn Pin.keeps_period(self, counted: Int, position: Int) {
  require counted >= 0,
    @lead == @between - counted % (@between + 1),
    0 <= position <= @inner_size + @supply

  spec pinned = @own_before(position)
  spec is_due = (counted + position + 1) % (@between + 1) == 0 or position - pinned == @inner_size
  claim if position < @inner_size + @supply {
    @own_before(position + 1) == pinned + if pinned < @supply and is_due { 1 } else { 0 }
  }

  period = @between + 1
  steps_at_multiples(counted, position, period)
}

proof fn steps_at_multiples(counted: Int, position: Int, period: Int) {
  require counted >= 0, position >= 0, period > 0
  claim (position + 1 + counted % period) / period
    == (position + counted % period) / period
      + if (counted + position + 1) % period == 0 { 1 } else { 0 }
}

pub proof fn Pin.own_is_not_late(self, number: Int, turns: Int) {
  require 0 <= number < turns
  claim @own_place(number) < turns * (@between + 1)
}

pub proof fn Pin.inner_is_not_late(self, inner: Int, reach: Int) {
  require 0 <= inner < reach
  claim @inner_place(inner) < reach + reach / @between + 1
}
