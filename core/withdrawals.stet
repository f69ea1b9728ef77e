// Which of a list's items are withdrawn, and from which lap on each of them is skipped.

part proofs/withdrawals

// The items from `from` up to `to`, which are skipped in `lap` and in every later one.
type Range { from: Size, to: Size, lap: Size } where from < to

// A lap by which every withdrawn item is skipped.
pub const last_lap = Size.largest()

pub type Withdrawals { ranges: List<Range> = [] }
  claim are_in_order(@ranges)

pub fn Withdrawals.new() -> Withdrawals {
  claim every index: Int {
    not result.skips(last_lap, index) and result.kept(0, index) == index
  }

  Withdrawals {}
}

// Whether a lap skips an item.
pub fn Withdrawals.is_skipped(self, lap: Int, index: Int) -> Bool {
  claim result == @skips(lap, index)

  range = @ranges.get(@ranges.partition_point(range => range.to <= index)) else return false
  range.from <= index and range.lap <= lap
}

// Counts the items before an index that a lap doesn't skip.
pub fn Withdrawals.kept_before(self, lap: Int, index: Size) -> Size {
  claim result == @kept(lap, index)

  var kept = index
  for at, range in @ranges {
    invariant kept >= if at == 0 { index } else { max(index - @ranges[at - 1].to, 0) }

    if range.from >= index { break }
    if range.lap <= lap { kept -= min(range.to, index) - range.from }
  }

  kept
}

// Returns the index of the item that a lap shows after `count` others.
pub fn Withdrawals.kept_after(self, lap: Int, count: Size) -> Size {
  proved require count <= @kept(lap, Size.largest())
  claim @kept(lap, result) == count and not @skips(lap, result)

  var index = count
  for at, range in @ranges {
    invariant index == count + skipped_before(@ranges[..at], lap, Size.largest())

    if range.from > index { return index }
    if range.lap <= lap { index += range.to - range.from }
  }

  index
}

// Has the items from `from` up to `to` skipped from a lap on. Any that's already withdrawn keeps
// the lap that it has.
pub fn Withdrawals.add(edit self, from: Size, to: Size, lap: Size) {
  claim @adds_to(old self, from, to, lap)
  claim from < to or identical(self, old self)

  if from >= to { return }

  var ranges = List<Range>(), next = from
  ranges.reserve(@ranges.size + 1)
  for at, range in @ranges {
    spec done = if at == 0 { 0 } else { @ranges[at - 1].to }

    invariant next == max(from, done)
      and are_in_order(ranges)
      and (ranges.last()?.to else 0) == done
    invariant every other: Int {
      every index: Int {
        skips_in(ranges, other, index)
          == (index < done and skips_with(@ranges, Range { from, to, lap }, other, index))
      }
    }

    if next < min(range.from, to) {
      join(edit ranges, Range { from: next, to: min(range.from, to), lap })
    }

    join(edit ranges, range)
    next = max(next, range.to)
  }

  if next < to { join(edit ranges, Range { from: next, to, lap }) }
  @ranges = ranges
}

// Items that are withdrawn one after another share a range, so that they're no slower to read past.
fn join(edit ranges: List<Range>, range: Range) {
  proved require are_in_order(ranges) and (ranges.last()?.to else 0) <= range.from
  claim are_in_order(ranges) and ranges.last()?.to == range.to
  claim every lap: Int {
    every index: Int {
      skips_in(ranges, lap, index) == (skips_in(old ranges, lap, index) or range.skips(lap, index))
    }
  }

  if ranges.last() is some(last) and last.to == range.from and last.lap == range.lap {
    ranges[ranges.size - 1] = Range { ..range, from: last.from }
  } else {
    ranges.push(range)
  }
}
