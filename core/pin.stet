// Gives one source every nth position, and lets an inner sequence flow around it. Once either side
// runs out, the other fills every position.

part proofs/pin

// A number of positions before the feed is cut off at 2^56. There can't be enough lists to fill it.
pub type Span = i128 where 0 <= it <= 1 << 110

// `lead` inner items come before the first pinned one, and `between` from one to the next.
pub data Pin { source: Size, supply: Size, inner_size: Span, between: Size, lead: Size }
  where between > 0 and lead <= between

pub fn Pin.position_of_own(self, number: Size) -> i128 {
  claim result == @own_place(number) and 0 <= result <= @inner_size + Size.largest()

  number + min(@lead + i128(number) * @between, @inner_size)
}

pub fn Pin.position_of_inner(self, inner: Span) -> i128 {
  claim result == @inner_place(inner) and inner <= result <= inner + @supply

  inner + min((inner + @between - @lead) / @between, @supply)
}

// Counts the pinned items before a position.
pub fn Pin.count_before(self, position: Size) -> Size {
  claim result == @own_before(position)

  on_time = min((position + @between - @lead) / (@between + 1), @supply)
  Size(max(on_time, position - @inner_size))
}
