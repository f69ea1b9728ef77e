// Shows that the ranges count the items that each lap shows.

part of withdrawals

// Whether a lap skips an item.
pub spec fn Withdrawals.skips(self, lap: Int, index: Int) -> Bool {
  opaque

  skips_in(@ranges, lap, index)
}

// Counts the items before an index that a lap doesn't skip.
pub spec fn Withdrawals.kept(self, lap: Int, index: Int) -> Int {
  opaque

  index - skipped_before(@ranges, lap, index)
}

// Whether a range has since been skipped from a lap on, apart from what was already withdrawn.
pub spec fn Withdrawals.adds_to(self, before: Withdrawals, from: Int, to: Int, lap: Int) -> Bool {
  every other: Int {
    every index: Int {
      @skips(other, index)
        == (before.skips(other, index)
          or (from <= index < to and lap <= other and not before.skips(last_lap, index)))
    }
  }
}

// Each item that isn't skipped adds one to the count.
pub proof fn Withdrawals.counts_item(self, lap: Int, index: Int) {
  claim @kept(lap, 0) == 0
  claim @kept(lap, index + 1) == @kept(lap, index) + if @skips(lap, index) { 0 } else { 1 }
}

pub proof fn Withdrawals.counts_range(self, lap: Int, from: Int, to: Int) {
  require from <= to

  spec count = @kept(lap, to) - @kept(lap, from)
  claim @kept(lap, 0) == 0 and 0 <= count <= to - from
  claim (count == 0) == every index in from..to { @skips(lap, index) }
  claim (count == to - from) == every index in from..to { not @skips(lap, index) }

  decreases to - from

  @counts_item(lap, to - 1)
  if from < to { @counts_range(lap, from, to - 1) }
}

spec fn Range.skips(self, lap: Int, index: Int) -> Bool { @from <= index < @to and @lap <= lap }

spec fn skips_in(ranges: [Range], lap: Int, index: Int) -> Bool {
  any range in ranges { range.skips(lap, index) }
}

// Whether an item is skipped once a new range has been given the items that were in none.
spec fn skips_with(ranges: [Range], new: Range, lap: Int, index: Int) -> Bool {
  skips_in(ranges, lap, index) or (new.skips(lap, index) and not skips_in(ranges, last_lap, index))
}

spec fn skipped_before(ranges: [Range], lap: Int, index: Int) -> Int {
  range = ranges.last() else return 0
  own = if range.lap <= lap { max(min(range.to, index) - range.from, 0) } else { 0 }
  skipped_before(ranges[..ranges.size - 1], lap, index) + own
}

spec fn are_in_order(ranges: [Range]) -> Bool {
  every j in 0..ranges.size {
    every i in 0..j { ranges[i].to <= ranges[j].from }
  }
}
