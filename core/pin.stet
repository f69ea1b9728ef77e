// Gives one source every nth position, and lets an inner sequence flow around it. Once either side
// runs out, the other fills every position.

part proofs/pin

// `lead` inner items come before the first pinned one, and `gap` between one and the next.
pub data Pin { source: Size, supply: Size, inner_size: i128, gap: Size, lead: Size }
  where gap > 0 and lead <= gap and inner_size >= 0

pub fn Pin.position_of_own(self, number: Size) -> i128 {
  claim result == @own_place(number)

  number + min(@lead + i128(number) * @gap, @inner_size)
}

pub fn Pin.position_of_inner(self, inner: i128) -> i128 {
  claim result == @inner_place(inner)

  inner + min((inner + @gap - @lead) / @gap, @supply)
}

// Counts the pinned items before a position.
pub fn Pin.count_before(self, position: Size) -> Size {
  claim result == @own_before(position)

  on_time = min((position + @gap - @lead) / (@gap + 1), @supply)
  Size(max(on_time, position - @inner_size))
}
