// Which of a list's items are withdrawn, and from which lap on each of them is skipped.

part proofs/withdrawals

// The items from `from` up to `to`, which are skipped in `lap` and in every later one.
type Gap { from: Size, to: Size, lap: Size } where from < to

// A lap by which every withdrawn item is skipped.
pub const last_lap = Size.largest()

pub type Withdrawals { gaps: List<Gap> = [] }
  claim are_in_order(@gaps)

pub fn Withdrawals.new() -> Withdrawals {
  claim every index: Int {
    not result.skips(last_lap, index) and result.kept(0, index) == index
  }

  Withdrawals {}
}

// Whether a lap skips an item.
pub fn Withdrawals.is_skipped(self, lap: Int, index: Int) -> Bool {
  claim result == @skips(lap, index)

  gap = @gaps.get(@gaps.partition_point(gap => gap.to <= index)) else return false
  gap.from <= index and gap.lap <= lap
}

// Counts the items before an index that a lap doesn't skip.
pub fn Withdrawals.kept_before(self, lap: Int, index: Size) -> Size {
  claim result == @kept(lap, index)

  var kept = index
  for at, gap in @gaps {
    invariant kept >= if at == 0 { index } else { max(index - @gaps[at - 1].to, 0) }

    if gap.from >= index { break }
    if gap.lap <= lap { kept -= min(gap.to, index) - gap.from }
  }

  kept
}

// Returns the index of the item that a lap shows after `count` others.
pub fn Withdrawals.kept_after(self, lap: Int, count: Size) -> Size {
  proved require count <= @kept(lap, Size.largest())
  claim @kept(lap, result) == count and not @skips(lap, result)

  var index = count
  for at, gap in @gaps {
    invariant index == count + skipped_before(@gaps[..at], lap, Size.largest())

    if gap.from > index { return index }
    if gap.lap <= lap { index += gap.to - gap.from }
  }

  index
}

// Has the items from `from` up to `to` skipped from a lap on. Any that's already withdrawn keeps
// the lap that it has.
pub fn Withdrawals.add(edit self, from: Size, to: Size, lap: Size) {
  claim @adds_to(old self, from, to, lap)
  claim from < to or identical(self, old self)

  if from >= to { return }

  var gaps = List<Gap>(), next = from
  gaps.reserve(@gaps.size + 1)
  for at, gap in @gaps {
    spec done = if at == 0 { 0 } else { @gaps[at - 1].to }

    invariant next == max(from, done) and are_in_order(gaps) and (gaps.last()?.to else 0) == done
    invariant every other: Int {
      every index: Int {
        skips_in(gaps, other, index)
          == (index < done and skips_with(@gaps, Gap { from, to, lap }, other, index))
      }
    }

    if next < min(gap.from, to) {
      join(edit gaps, Gap { from: next, to: min(gap.from, to), lap })
    }

    join(edit gaps, gap)
    next = max(next, gap.to)
  }

  if next < to { join(edit gaps, Gap { from: next, to, lap }) }
  @gaps = gaps
}

// Items that are withdrawn one after another share a gap, so that they're no slower to read past.
fn join(edit gaps: List<Gap>, gap: Gap) {
  proved require are_in_order(gaps) and (gaps.last()?.to else 0) <= gap.from
  claim are_in_order(gaps) and gaps.last()?.to == gap.to
  claim every lap: Int {
    every index: Int {
      skips_in(gaps, lap, index) == (skips_in(old gaps, lap, index) or gap.skips(lap, index))
    }
  }

  if gaps.last() is some(last) and last.to == gap.from and last.lap == gap.lap {
    gaps[gaps.size - 1] = Gap { ..gap, from: last.from }
  } else {
    gaps.push(gap)
  }
}
