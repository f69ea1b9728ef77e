// One of a feed's lists, known by its size. It says which item each of its turns shows.

part proofs/source

import ./laps { Laps }
import ./withdrawals { Withdrawals, last_lap }

// What happens when it's a list's turn, and all its items have been shown or withdrawn.
pub type WhenExhausted =
  // Its turns are passed over.
  | drops_out
  // It starts again from its first item. If it has none to show, its turns are passed over.
  | repeats
  // The feed ends just before that turn.
  | ends_feed

// One appearance of an item. `occurrence` counts its earlier ones.
pub data Showing { index: Size, occurrence: Size }

pub type Source {
  pub readonly when_exhausted: WhenExhausted,
  laps: Laps,
  withdrawals: Withdrawals,
  // How many turns it had taken when it last grew or had items withdrawn.
  pub readonly changed_after: Size = 0,
}

pub fn Source.new(size: Size, when_exhausted: WhenExhausted) -> Source {
  claim result.size() == size and result.when_exhausted == when_exhausted
  claim result.changed_after == 0

  Source { when_exhausted, laps: Laps.new(size), withdrawals: Withdrawals.new() }
}

pub fn Source.size(self) -> Size { @laps.size() }

pub fn Source.is_withdrawn(self, index: Int) -> Bool { @withdrawals.is_skipped(last_lap, index) }

pub fn Source.withdrawn_count(self) -> Size { @size() - @laps.steady_turns() }

// Whether any of the items from `from` up to `to` isn't withdrawn.
pub fn Source.keeps_any(self, from: Size, to: Size) -> Bool {
  @withdrawals.kept_before(last_lap, from) < @withdrawals.kept_before(last_lap, to)
}

// Whether it's going to repeat an item from its first `shown` turns.
pub fn Source.repeats_any_of(self, shown: Size) -> Bool {
  first = Showing { index: @withdrawals.kept_after(last_lap, 0), occurrence: 0 }
  @when_exhausted is :repeats and @turn_of(first) is some(turn) and turn < shown
}

// Returns how many turns it has items for.
pub fn Source.item_turns(self) -> Size {
  if @when_exhausted is not :repeats { return @laps.turns_in_first() }
  if @laps.steady_turns() > 0 { Size.largest() } else { @changed_after }
}

// Returns how many turns it takes. One that ends the feed takes an extra one, which marks the end.
pub fn Source.supply(self) -> Size {
  if @when_exhausted is :ends_feed { min(@item_turns() + 1, Size.largest()) } else { @item_turns() }
}

// Adds items after `shown` turns. They join the lap that the last of those turns was in, so new
// items come before the list starts again.
pub fn Source.grow(edit self, count: Size, shown: Size) {
  require count <= Size.largest() - @size()

  @change(@size() + count, from: 0, to: 0, shown)
}

// Withdraws the items from `from` up to `to`, after `shown` turns.
pub fn Source.withdraw(edit self, from: Size, to: Size, shown: Size) {
  @change(@size(), from, to, shown)
}

pub fn Source.showing_at(self, turn: Size) -> Showing {
  proved require turn < @item_turns()
  claim @has(result.index, result.occurrence) and @turn_for(result.index, result.occurrence) == turn

  (lap, index) = @lap_and_index(turn)

  // An item is in every lap from the one that it joined until it's withdrawn.
  Showing { index, occurrence: lap - @laps.first_with(index) }
}

// Returns the turn on which a showing is due, or none if there's no such showing.
pub fn Source.turn_of(self, showing: Showing) -> Size? {
  spec due = @turn_for(showing.index, showing.occurrence)
  claim (result is not none) == (@has(showing.index, showing.occurrence) and due < Size.largest())
  claim if result is some(number) { number == due and number < @item_turns() }

  if showing.index >= @size() { return none }
  if showing.occurrence > 0 and @when_exhausted is not :repeats { return none }
  lap = @laps.first_with(showing.index) + showing.occurrence
  if @withdrawals.is_skipped(lap, showing.index) { return none }
  turn = @laps.start_of(lap) + @withdrawals.kept_before(lap, showing.index)
  if turn < Size.largest() { Size(turn) } else { none }
}

fn Source.lap_and_index(self, turn: Size) -> (Size, Size) {
  found = @laps.lap_with(turn)
  (found.lap, @withdrawals.kept_after(found.lap, found.earlier))
}

// Gives the list a size and withdraws a range, leaving its first `shown` turns as they were.
fn Source.change(edit self, size: Size, from: Size, to: Size, shown: Size) {
  var lap: Size = 0, next: Size = 0
  if shown > 0 {
    (last_turns_lap, index) = @lap_and_index(shown - 1)
    lap = last_turns_lap
    next = index + 1
  }

  // An item that this lap has already shown keeps that turn, and is only skipped from the next.
  @withdrawals.add(max(from, next), to, lap)
  @withdrawals.add(from, min(to, next), lap + 1)
  turns = @withdrawals.kept_before(lap, size)
  @laps.change(lap, size, turns, later_turns: @withdrawals.kept_before(lap + 1, size))
  @changed_after = shown
}
