// Which of a list's items each lap leaves out: those that are withdrawn, and those that a shortcut
// passes.

part proofs/skips

import ./withdrawals { Withdrawals, last_lap }

// The items from `from` up to `to`, which just one lap goes past without showing them.
pub data Shortcut { lap: Size, from: Size, to: Size } where from < to and lap < last_lap

pub type Skips { pub readonly withdrawals: Withdrawals, shortcuts: List<Shortcut> = [] }
  claim are_in_order(@shortcuts)

pub fn Skips.new() -> Skips {
  claim every lap: Int { result.shortcut_in(lap) is none }
  claim every index: Int {
    not result.withdrawals.skips(last_lap, index) and result.kept(0, index) == index
  }

  Skips { withdrawals: Withdrawals.new() }
}

// Counts the items before an index that a lap doesn't skip.
pub fn Skips.kept_before(self, lap: Int, index: Size) -> Size {
  claim result == @kept(lap, index)

  kept = @withdrawals.kept_before(lap, index)
  shortcut = @find_shortcut(lap) else return kept
  if index <= shortcut.from { return kept }
  proof @withdrawals.counts_range(lap, min(index, shortcut.to), index)
  kept - @passed_before(shortcut, min(index, shortcut.to))
}

// Returns the index of the item that a lap shows after `count` others.
pub fn Skips.kept_after(self, lap: Int, count: Size) -> Size {
  proved require count <= @kept(lap, Size.largest())
  claim @kept(lap, result) == count and not @skips(lap, result)

  shortcut = @find_shortcut(lap) else return @withdrawals.kept_after(lap, count)
  proof @withdrawals.counts_range(lap, shortcut.from, shortcut.to)
  is_past = count >= @withdrawals.kept_before(lap, shortcut.from)
  passed = if is_past { @passed_before(shortcut, shortcut.to) } else { 0 }
  index = @withdrawals.kept_after(lap, count + passed)
  proof if is_past and index < shortcut.to { @withdrawals.counts_range(lap, index, shortcut.to) }
  proof if index >= shortcut.from { @withdrawals.counts_range(lap, shortcut.from, index) }
  index
}

// Counts the laps before this one that visit an item, as all do but those whose shortcut passes it.
pub fn Skips.visits_before(self, lap: Size, index: Size) -> Int {
  claim result == @visits(lap, index)

  lap - @shortcuts.count(shortcut => shortcut.lap < lap and shortcut.passes(index))
}

// Returns the lap that visits an item after `visits` others have.
pub fn Skips.lap_after(self, visits: Int, index: Size) -> Int {
  proved require 0 <= visits <= 2 * Size.largest()
  claim result == @lap_of_visit(visits, index) and visits <= result <= visits + Size.largest()

  var lap = visits
  for shortcut in @shortcuts {
    if shortcut.lap <= lap and shortcut.passes(index) { lap += 1 }
  }

  lap
}

// Has the items from `from` up to `to` skipped from a lap on, unless they're already withdrawn.
pub fn Skips.withdraw(edit self, from: Size, to: Size, lap: Size) {
  claim every other: Int { @shortcut_in(other) == (old self).shortcut_in(other) }
  claim @withdrawals.adds_to(old @withdrawals, from, to, lap)

  @withdrawals.add(from, to, lap)
}

// Has a lap go past the items from `from` up to `to`, in place of any that it was going to pass.
pub fn Skips.set_shortcut(edit self, lap: Size, from: Size, to: Size) {
  proved require lap < last_lap and every later in lap + 1..last_lap { @shortcut_in(later) is none }
  claim identical(@withdrawals, old @withdrawals)
  claim every other: Int {
    other == lap or @shortcut_in(other) == (old self).shortcut_in(other)
  }

  claim if from < to {
    @shortcut_in(lap) == Shortcut { lap, from, to }
  } else {
    @shortcut_in(lap) is none
  }

  if @shortcuts.last() is some(last) {
    prove @shortcut_in(last.lap) is not none
    if last.lap == lap { _ = @shortcuts.pop() }
  }

  if from < to { @shortcuts.push(Shortcut { lap, from, to }) }
}

fn Skips.find_shortcut(self, lap: Int) -> Shortcut? {
  claim result == @shortcut_in(lap)

  shortcut = try @shortcuts.get(@shortcuts.partition_point(shortcut => shortcut.lap < lap))
  if shortcut.lap == lap { shortcut } else { none }
}

// Counts the items before an index that a shortcut passes, and that its lap would have shown.
fn Skips.passed_before(self, shortcut: Shortcut, index: Size) -> Int {
  @withdrawals.kept_before(shortcut.lap, index)
    - @withdrawals.kept_before(shortcut.lap, shortcut.from)
}

fn Shortcut.passes(self, index: Int) -> Bool { @from <= index < @to }
