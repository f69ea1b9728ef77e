// Shows that the gaps count the items that each lap shows.

part of withdrawals

// Whether a lap skips an item.
pub spec fn Withdrawals.skips(self, lap: Int, index: Int) -> Bool {
  opaque

  skips_in(@gaps, lap, index)
}

// Counts the items before an index that a lap doesn't skip.
pub spec fn Withdrawals.kept(self, lap: Int, index: Int) -> Int {
  opaque

  index - skipped_before(@gaps, lap, index)
}

spec fn skips_in(gaps: [Gap], lap: Int, index: Int) -> Bool {
  any gap in gaps { gap.from <= index < gap.to and gap.lap <= lap }
}

spec fn skipped_before(gaps: [Gap], lap: Int, index: Int) -> Int {
  gap = gaps.last() else return 0
  own = if gap.lap <= lap { max(min(gap.to, index) - gap.from, 0) } else { 0 }
  skipped_before(gaps[..gaps.size - 1], lap, index) + own
}

spec fn are_in_order(gaps: [Gap]) -> Bool {
  every j in 0..gaps.size {
    every i in 0..j { gaps[i].to <= gaps[j].from }
  }
}
