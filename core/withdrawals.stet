// Which of a list's items are withdrawn, and from which lap on each of them is skipped.

part proofs/withdrawals

// The items from `from` up to `to`, which are skipped in `lap` and in every later one.
type Gap { from: Size, to: Size, lap: Size } where from < to

// A lap by which every withdrawn item is skipped.
pub const last_lap = Size.largest()

pub type Withdrawals { gaps: List<Gap> = [] }
  claim are_in_order(@gaps)

pub fn Withdrawals.new() -> Withdrawals { Withdrawals {} }

// Whether a lap skips an item.
pub fn Withdrawals.is_skipped(self, lap: Int, index: Int) -> Bool {
  gap = @gaps.get(@gaps.partition_point(gap => gap.to <= index)) else return false
  gap.from <= index and gap.lap <= lap
}

// Counts the items before an index that a lap doesn't skip.
pub fn Withdrawals.kept_before(self, lap: Int, index: Size) -> Size {
  var kept = index
  for gap in @gaps {
    if gap.from >= index { break }
    if gap.lap <= lap { kept -= min(gap.to, index) - gap.from }
  }

  kept
}

// Returns the index of the item that a lap shows after `count` others.
pub fn Withdrawals.kept_after(self, lap: Int, count: Size) -> Size {
  var index = count
  for gap in @gaps {
    if gap.from > index { break }
    if gap.lap <= lap { index += gap.to - gap.from }
  }

  index
}

// Has the items from `from` up to `to` skipped from a lap on. Any that's already withdrawn keeps
// the lap that it has.
pub fn Withdrawals.add(edit self, from: Size, to: Size, lap: Size) {
  if from >= to { return }

  var gaps = List<Gap>(), next = from
  gaps.reserve(@gaps.size + 1)
  for gap in @gaps {
    if next < min(gap.from, to) {
      join(edit gaps, Gap { from: next, to: min(gap.from, to), lap })
    }

    join(edit gaps, gap)
    next = max(next, gap.to)
  }

  if next < to { join(edit gaps, Gap { from: next, to, lap }) }
  @gaps = gaps
}

// Items that are withdrawn one after another share a gap, so that they're no slower to read past.
fn join(edit gaps: List<Gap>, gap: Gap) {
  if gaps.last() is some(last) and last.to == gap.from and last.lap == gap.lap {
    gaps[gaps.size - 1] = Gap { ..gap, from: last.from }
  } else {
    gaps.push(gap)
  }
}
