// One of a feed's lists, known by its size. It says which item each of its turns shows.

part proofs/source, proofs/change

import ./laps { Laps }
import ./withdrawals { Withdrawals, last_lap }

// What happens when it's a list's turn, and all its items have been shown or withdrawn.
pub type WhenExhausted =
  // Its turns are passed over.
  | drops_out
  // It starts again from its first item. If it has none to show, its turns are passed over.
  | repeats
  // The feed ends just before that turn.
  | ends_feed

// One appearance of an item. `occurrence` counts its earlier ones.
pub data Showing { index: Size, occurrence: Size }

pub type Source {
  pub readonly when_exhausted: WhenExhausted,
  laps: Laps,
  withdrawals: Withdrawals,
  // How many turns it had taken when it was last changed.
  pub readonly changed_after: Size = 0,
  // How many it has taken once it finishes the lap that the last of those was in, up to 2^56.
  lap_end: Size,
  // Only the proofs need this: which lap that is.
  changed_in: ProofOnly<Size> = proof_only(0),
}
  claim is_settled(@laps, @withdrawals, @changed_in, @changed_after)
  claim @lap_end == min(@laps.start(@changed_in) + @laps.turns_in(@changed_in), Size.largest())
  claim @laps.steady_turns() <= @laps.size() and @laps.turns_in(0) <= @laps.size()

pub fn Source.new(size: Size, when_exhausted: WhenExhausted) -> Source {
  claim result.size() == size and result.when_exhausted == when_exhausted
  claim result.changed_after == 0 and every index: Int { not result.is_withdrawn(index) }

  Source { when_exhausted, laps: Laps.new(size), withdrawals: Withdrawals.new(), lap_end: size }
}

pub fn Source.size(self) -> Size { @laps.size() }

pub fn Source.is_withdrawn(self, index: Int) -> Bool { @withdrawals.is_skipped(last_lap, index) }

pub fn Source.withdrawn_count(self) -> Size { @size() - @laps.steady_turns() }

// Whether any of the items from `from` up to `to` isn't withdrawn.
pub fn Source.keeps_any(self, from: Size, to: Size) -> Bool {
  proved require from <= to
  claim result == any index in from..to { not @is_withdrawn(index) }

  proof @withdrawals.counts_range(last_lap, from, to)
  @withdrawals.kept_before(last_lap, from) < @withdrawals.kept_before(last_lap, to)
}

// Whether it has an item to repeat from its first `shown` turns, whatever it does when it runs out.
pub fn Source.could_repeat(self, shown: Size) -> Bool {
  proof @withdrawals.counts_range(last_lap, 0, Size.largest())
  first = Showing { index: @withdrawals.kept_after(last_lap, 0), occurrence: 0 }
  @turn_of(first) is some(turn) and turn < shown
}

// Whether its first `shown` turns end partway through a lap whose next item has appeared before.
pub fn Source.is_partway_through_repeat(self, shown: Size) -> Bool {
  if shown >= @item_turns() { return false }
  proof @has_lap_for(shown)
  next = @laps.lap_with(shown)
  next.lap > 0 and next.earlier > 0 and @showing_at(shown).occurrence > 0
}

// Returns how many turns it has items for. Unless it repeats, those end with its lap.
pub fn Source.item_turns(self) -> Size {
  if @when_exhausted is :repeats and @laps.steady_turns() > 0 { Size.largest() } else { @lap_end }
}

// Returns how many turns it takes. One that ends the feed takes an extra one, which marks the end.
pub fn Source.supply(self) -> Size {
  if @when_exhausted is :ends_feed { min(@item_turns() + 1, Size.largest()) } else { @item_turns() }
}

// Adds items after `shown` turns. They join the lap that the last of those turns was in, so new
// items come before the list starts again.
pub fn Source.grow(edit self, count: Size, shown: Size) {
  require count <= Size.largest() - @size()
  proved require @changed_after <= shown <= @item_turns()
  claim @when_exhausted == old @when_exhausted
  claim @size() == (old self).size() + count and @goes_on_from(old self, shown)
  claim every index: Int { @is_withdrawn(index) == (old self).is_withdrawn(index) }
  claim @item_turns() >= (old self).item_turns()

  spec before = self
  @change(@size() + count, from: 0, to: 0, shown)
  proof growing_adds_turns(before, self)
}

// Withdraws the items from `from` up to `to`, after `shown` turns.
pub fn Source.withdraw(edit self, from: Size, to: Size, shown: Size) {
  proved require to <= @size() and @changed_after <= shown <= @item_turns()
  claim @when_exhausted == old @when_exhausted
  claim @size() == (old self).size() and @goes_on_from(old self, shown)
  claim every index: Int {
    @is_withdrawn(index) == ((old self).is_withdrawn(index) or from <= index < to)
  }

  @change(@size(), from, to, shown)
}

// Has the list do something else when it next runs out, after `shown` turns.
pub fn Source.set_when_exhausted(edit self, when_exhausted: WhenExhausted, shown: Size) {
  proved require @changed_after <= shown <= @item_turns()
  claim @when_exhausted == when_exhausted
  claim @size() == (old self).size() and @goes_on_from(old self, shown)
  claim every index: Int { @is_withdrawn(index) == (old self).is_withdrawn(index) }

  // This finds the lap that it's in by now.
  @change(@size(), from: 0, to: 0, shown)
  spec settled = self
  @when_exhausted = when_exhausted
  proof choice_keeps_turns(settled, self)
}

pub fn Source.showing_at(self, turn: Size) -> Showing {
  proved require turn < @item_turns()
  claim @has(result.index, result.occurrence) and @turn_for(result.index, result.occurrence) == turn

  (lap, index) = @lap_and_index(turn)

  // An item is in every lap from the one that it joined until it's withdrawn.
  Showing { index, occurrence: lap - @laps.first_with(index) }
}

// Returns the turn on which a showing is due, or none if there's no such showing.
pub fn Source.turn_of(self, showing: Showing) -> Size? {
  spec due = @turn_for(showing.index, showing.occurrence)
  claim (result is not none) == (@has(showing.index, showing.occurrence) and due < Size.largest())
  claim if result is some(number) { number == due and number < @item_turns() }

  if showing.index >= @size() { return none }
  lap = @laps.first_with(showing.index) + showing.occurrence
  if @withdrawals.is_skipped(lap, showing.index) { return none }
  turn = @laps.start_of(lap) + @withdrawals.kept_before(lap, showing.index)
  proof @has_item_for(showing.index, showing.occurrence)
  proof if lap > @changed_in { @laps.are_apart(@changed_in, lap) }
  if turn < @item_turns() { Size(turn) } else { none }
}

fn Source.lap_and_index(self, turn: Size) -> (Size, Size) {
  proved require turn < @item_turns()
  claim @is_in_lap(result.0, result.1) and @turn_in(result.0, result.1) == turn
  claim result.0 <= @laps.start(result.0) <= turn < @laps.start(result.0) + @laps.turns_in(result.0)
  claim result.0 <= @changed_in or @when_exhausted is :repeats

  proof @has_lap_for(turn)
  found = @laps.lap_with(turn)
  proof @fills_lap(found.lap)
  proof if found.lap > @changed_in { @laps.are_apart(@changed_in, found.lap) }
  proof @withdrawals.counts_range(found.lap, @laps.size_in(found.lap), Size.largest())
  index = @withdrawals.kept_after(found.lap, found.earlier)
  proof if index >= @laps.size_in(found.lap) {
    @withdrawals.counts_range(found.lap, @laps.size_in(found.lap), index)
  }

  (found.lap, index)
}

// Gives the list a size and withdraws a range, leaving its first `shown` turns as they were.
fn Source.change(edit self, size: Size, from: Size, to: Size, shown: Size) {
  proved require to <= @size() <= size and @changed_after <= shown <= @item_turns()
  claim @when_exhausted == old @when_exhausted
  claim @size() == size and @goes_on_from(old self, shown)
  claim every index: Int {
    @is_withdrawn(index) == ((old self).is_withdrawn(index) or from <= index < to)
  }

  claim from < to or identical(@withdrawals, old @withdrawals)
  claim @changed_in >= old @changed_in
    and @laps.start(@changed_in) == (old @laps).start(@changed_in)

  spec before = self
  var lap: Size = 0, next: Size = 0
  if shown > 0 {
    (last_turns_lap, index) = @lap_and_index(shown - 1)
    lap = last_turns_lap
    next = index + 1
  }

  proof @has_settled_by(lap, next, shown)

  // An item that this lap has already shown keeps that turn, and is only skipped from the next.
  @withdrawals.add(max(from, next), to, lap)
  @withdrawals.add(from, min(to, next), lap + 1)
  turns = @withdrawals.kept_before(lap, size)
  later_turns = @withdrawals.kept_before(lap + 1, size)
  @laps.change(lap, size, turns, later_turns)
  @changed_after = shown
  @lap_end = Size(min(@laps.start_of(lap) + turns, Size.largest()))
  @changed_in = proof_only(lap)
  proof stays_settled(before, @laps, @withdrawals, lap, next, from, to, shown)
  proof change_keeps_turns(before, self, next, from, to)
}
