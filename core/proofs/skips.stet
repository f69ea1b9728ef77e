// Shows how many items each lap keeps, and how many laps visit each item.

part of skips

pub spec fn Skips.shortcut_in(self, lap: Int) -> Shortcut? {
  opaque

  claim if result is some(shortcut) { shortcut.lap == lap }

  shortcut_of(@shortcuts, lap)
}

// Whether a lap's shortcut passes an item.
pub spec fn Skips.passes(self, lap: Int, index: Int) -> Bool {
  @shortcut_in(lap) is some(shortcut) and shortcut.from <= index < shortcut.to
}

// Whether a lap skips an item, for either reason.
pub spec fn Skips.skips(self, lap: Int, index: Int) -> Bool {
  @withdrawals.skips(lap, index) or @passes(lap, index)
}

// What kept_before returns.
pub spec fn Skips.kept(self, lap: Int, index: Int) -> Int {
  opaque

  kept = @withdrawals.kept(lap, index)
  shortcut = @shortcut_in(lap) else return kept
  if index <= shortcut.from { return kept }
  kept - @withdrawals.kept(lap, min(index, shortcut.to)) + @withdrawals.kept(lap, shortcut.from)
}

// What visits_before returns.
pub spec fn Skips.visits(self, lap: Int, index: Int) -> Int {
  opaque

  lap - passes_in(@shortcuts, lap, index)
}

// What lap_after returns.
pub spec fn Skips.lap_of_visit(self, visits: Int, index: Int) -> Int {
  opaque

  lap_in(@shortcuts, visits, index)
}

// Each item that isn't skipped adds one to the count.
pub proof fn Skips.counts_item(self, lap: Int, index: Int) {
  claim @kept(lap, 0) == 0
  claim @kept(lap, index + 1) == @kept(lap, index) + if @skips(lap, index) { 0 } else { 1 }

  @withdrawals.counts_item(lap, index)
}

pub proof fn Skips.counts_range(self, lap: Int, from: Int, to: Int) {
  require from <= to

  spec count = @kept(lap, to) - @kept(lap, from)
  claim @kept(lap, 0) == 0 and 0 <= count <= to - from
  claim (count == 0) == every index in from..to { @skips(lap, index) }

  decreases to - from

  @counts_item(lap, to - 1)
  if from < to { @counts_range(lap, from, to - 1) }
}

pub proof fn Skips.keeps_as(self, lap: Int, other: Skips, other_lap: Int, to: Int) {
  require to >= 0, every index in 0..to { @skips(lap, index) == other.skips(other_lap, index) }
  claim @kept(lap, to) == other.kept(other_lap, to)
  decreases to

  @counts_item(lap, to - 1)
  other.counts_item(other_lap, to - 1)
  if to > 0 { @keeps_as(lap, other, other_lap, to - 1) }
}

pub proof fn Skips.keeps_no_more_than(self, other: Skips, lap: Int, to: Int) {
  require to >= 0, every index in 0..to { @skips(lap, index) or not other.skips(lap, index) }
  claim @kept(lap, to) <= other.kept(lap, to)
  decreases to

  @counts_item(lap, to - 1)
  other.counts_item(lap, to - 1)
  if to > 0 { @keeps_no_more_than(other, lap, to - 1) }
}

// Each lap that doesn't pass an item adds one to its visits.
pub proof fn Skips.counts_lap(self, lap: Int, index: Int) {
  claim @visits(0, index) == 0
  claim @visits(lap + 1, index) == @visits(lap, index) + if @passes(lap, index) { 0 } else { 1 }
}

pub proof fn Skips.counts_laps(self, from: Int, to: Int, index: Int) {
  require from <= to

  spec count = @visits(to, index) - @visits(from, index)
  claim @visits(0, index) == 0 and 0 <= count <= to - from
  claim count > 0 or from == to or @passes(from, index)
  claim if every lap in from..to { not @passes(lap, index) } { count == to - from }

  decreases to - from

  @counts_lap(to - 1, index)
  if from < to { @counts_laps(from, to - 1, index) }
}

pub proof fn Skips.visits_as(self, other: Skips, to: Int, index: Int) {
  require to >= 0, every lap in 0..to { @passes(lap, index) == other.passes(lap, index) }
  claim @visits(to, index) == other.visits(to, index)
  decreases to

  @counts_lap(to - 1, index)
  if to > 0 { @visits_as(other, to - 1, index) }
}

pub proof fn Skips.finds_visit(self, visits: Int, index: Int) {
  spec lap = @lap_of_visit(visits, index)
  claim lap >= visits and @visits(lap, index) == visits and not @passes(lap, index)

  finds_lap(@shortcuts, visits, index)
}

// No other lap has the same visit.
pub proof fn Skips.visits_once(self, lap: Int, index: Int) {
  require not @passes(lap, index)
  claim @lap_of_visit(@visits(lap, index), index) == lap

  found = @lap_of_visit(@visits(lap, index), index)
  @finds_visit(@visits(lap, index), index)
  @counts_laps(min(lap, found), max(lap, found), index)
}

proof fn finds_lap(shortcuts: [Shortcut], visits: Int, index: Int) {
  require are_in_order(shortcuts)

  spec lap = lap_in(shortcuts, visits, index)
  claim lap >= visits and lap - passes_in(shortcuts, lap, index) == visits
  claim every own in shortcuts { own.lap != lap or not own.from <= index < own.to }

  if shortcuts.size > 0 {
    earlier = shortcuts[..shortcuts.size - 1]
    finds_lap(earlier, visits, index)
  }
}

spec fn shortcut_of(shortcuts: [Shortcut], lap: Int) -> Shortcut? {
  claim if result is some(found) {
    found.lap == lap and any own in shortcuts { own == found }
  } else {
    every own in shortcuts { own.lap != lap }
  }

  last = try shortcuts.last()
  if last.lap == lap { last } else { shortcut_of(shortcuts[..shortcuts.size - 1], lap) }
}

spec fn passes_in(shortcuts: [Shortcut], lap: Int, index: Int) -> Int {
  shortcuts.count(own => own.lap < lap and own.from <= index < own.to)
}

spec fn lap_in(shortcuts: [Shortcut], visits: Int, index: Int) -> Int {
  last = shortcuts.last() else return visits
  lap = lap_in(shortcuts[..shortcuts.size - 1], visits, index)
  if last.lap <= lap and last.from <= index < last.to { lap + 1 } else { lap }
}

spec fn are_in_order(shortcuts: [Shortcut]) -> Bool {
  every j in 0..shortcuts.size {
    every i in 0..j { shortcuts[i].lap < shortcuts[j].lap }
  }
}
