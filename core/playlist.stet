// A playlist is one of a feed's lists, known by its size. It says which item each of the list's
// turns shows.

part proofs/playlist, proofs/change

import ./laps { Laps }
import ./skips { Skips }
import ./withdrawals { Withdrawals, last_lap }

// What happens when it's a list's turn, and all its items have been shown or withdrawn.
pub type WhenExhausted =
  // Its turns are passed over.
  | drops_out
  // It starts again from its first item. If it has none to show, its turns are passed over.
  | repeats
  // The feed ends just before that turn.
  | ends_feed

// One appearance of an item. `occurrence` counts its earlier ones.
pub data Showing { index: Size, occurrence: Size }

pub type Playlist {
  pub readonly when_exhausted: WhenExhausted,
  laps: Laps,
  skips: Skips,
  // How many turns it had taken when it was last changed.
  pub readonly changed_after: Size = 0,
  // How many it has taken once it finishes the lap that the last of those was in, up to 2^56.
  lap_end: Size,
  // Only the proofs need this: which lap that is.
  changed_in: ProofOnly<Size> = proof_only(0),
}
  claim is_settled(@laps, @skips, @changed_in, @changed_after)
  claim follows_choice(@laps, @skips, @changed_in, @changed_after, @when_exhausted)
  claim @lap_end == min(@laps.start(@changed_in) + @laps.turns_in(@changed_in), Size.largest())
  claim @laps.steady_turns() <= @laps.size() and @laps.turns_in(0) <= @laps.size()

pub fn Playlist.new(size: Size, when_exhausted: WhenExhausted) -> Playlist {
  claim result.size() == size and result.when_exhausted == when_exhausted
  claim result.changed_after == 0 and every index: Int { not result.is_withdrawn(index) }

  Playlist { when_exhausted, laps: Laps.new(size), skips: Skips.new(), lap_end: size }
}

pub fn Playlist.size(self) -> Size { @laps.size() }

pub fn Playlist.is_withdrawn(self, index: Int) -> Bool {
  @skips.withdrawals.is_skipped(last_lap, index)
}

pub fn Playlist.withdrawn_count(self) -> Size { @size() - @laps.steady_turns() }

// Whether any of the items from `from` up to `to` isn't withdrawn.
pub fn Playlist.keeps_any(self, from: Size, to: Size) -> Bool {
  proved require from <= to
  claim result == any index in from..to { not @is_withdrawn(index) }

  proof @skips.counts_range(last_lap, from, to)
  @skips.kept_before(last_lap, from) < @skips.kept_before(last_lap, to)
}

// Whether it has an item to repeat from its first `shown` turns, whatever it does when it runs out.
pub fn Playlist.could_repeat(self, shown: Size) -> Bool {
  proof @skips.counts_range(last_lap, 0, Size.largest())
  first = Showing { index: @skips.kept_after(last_lap, 0), occurrence: 0 }
  @turn_of(first) is some(turn) and turn < shown
}

// Returns how many turns it has items for. Unless it repeats, those end with its lap.
pub fn Playlist.item_turns(self) -> Size {
  if @when_exhausted is :repeats and @laps.steady_turns() > 0 { Size.largest() } else { @lap_end }
}

// Returns how many turns it takes. One that ends the feed takes an extra one, which marks the end.
pub fn Playlist.supply(self) -> Size {
  if @when_exhausted is :ends_feed { min(@item_turns() + 1, Size.largest()) } else { @item_turns() }
}

// Adds items after `shown` turns. They join the lap that the last of those turns was in, so new
// items come before the list starts again.
pub fn Playlist.grow(edit self, count: Size, shown: Size) {
  require count <= Size.largest() - @size()
  proved require @changed_after <= shown <= @item_turns()
  claim @when_exhausted == old @when_exhausted
  claim @size() == (old self).size() + count and @goes_on_from(old self, shown)
  claim every index: Int { @is_withdrawn(index) == (old self).is_withdrawn(index) }
  claim @item_turns() >= (old self).item_turns()

  spec before = self
  @change(@size() + count, @when_exhausted, from: 0, to: 0, shown)
  proof growing_adds_turns(before, self)
}

// Withdraws the items from `from` up to `to`, after `shown` turns.
pub fn Playlist.withdraw(edit self, from: Size, to: Size, shown: Size) {
  proved require to <= @size() and @changed_after <= shown <= @item_turns()
  claim @when_exhausted == old @when_exhausted
  claim @size() == (old self).size() and @goes_on_from(old self, shown)
  claim every index: Int {
    @is_withdrawn(index) == ((old self).is_withdrawn(index) or from <= index < to)
  }

  @change(@size(), @when_exhausted, from, to, shown)
}

// Has the list do something else when it next runs out, after `shown` turns.
pub fn Playlist.set_when_exhausted(edit self, when_exhausted: WhenExhausted, shown: Size) {
  proved require @changed_after <= shown <= @item_turns()
  claim @when_exhausted == when_exhausted
  claim @size() == (old self).size() and @goes_on_from(old self, shown)
  claim every index: Int { @is_withdrawn(index) == (old self).is_withdrawn(index) }

  @change(@size(), when_exhausted, from: 0, to: 0, shown)
}

pub fn Playlist.showing_at(self, turn: Size) -> Showing {
  proved require turn < @item_turns()
  claim @has(result.index, result.occurrence) and @turn_for(result.index, result.occurrence) == turn

  (lap, index) = @lap_and_index(turn)

  // From the lap that it joined until it's withdrawn, an item is in each one that visits it.
  proof @numbers_appearance(lap, index)
  Showing { index, occurrence: @skips.visits_before(lap, index) - @laps.first_with(index) }
}

// Returns the turn on which a showing is due, or none if there's no such showing.
pub fn Playlist.turn_of(self, showing: Showing) -> Size? {
  spec due = @turn_for(showing.index, showing.occurrence)
  claim (result is not none) == (@has(showing.index, showing.occurrence) and due < Size.largest())
  claim if result is some(number) { number == due and number < @item_turns() }

  if showing.index >= @size() { return none }
  lap = @skips.lap_after(@laps.first_with(showing.index) + showing.occurrence, showing.index)
  if @skips.withdrawals.is_skipped(lap, showing.index) { return none }
  turn = @laps.start_of(lap) + @skips.kept_before(lap, showing.index)
  proof @has_item_for(showing.index, showing.occurrence)
  proof if lap > @changed_in { @laps.are_apart(@changed_in, lap) }
  if turn < @item_turns() { Size(turn) } else { none }
}

fn Playlist.lap_and_index(self, turn: Size) -> (Size, Size) {
  proved require turn < @item_turns()
  claim @is_in_lap(result.0, result.1) and @turn_in(result.0, result.1) == turn
  claim result.0 <= @laps.start(result.0) <= turn < @laps.start(result.0) + @laps.turns_in(result.0)
  claim result.0 <= @changed_in or @when_exhausted is :repeats

  found = @laps.lap_with(turn)
  proof @fills_lap(found.lap)
  proof @skips.counts_range(found.lap, @laps.size_in(found.lap), Size.largest())
  index = @skips.kept_after(found.lap, found.earlier)
  proof if index >= @laps.size_in(found.lap) {
    @skips.counts_range(found.lap, @laps.size_in(found.lap), index)
  }

  (found.lap, index)
}

// Gives the list a size and a choice and withdraws a range, leaving its first `shown` turns as they
// were.
fn Playlist.change(
  edit self,
  size: Size,
  when_exhausted: WhenExhausted,
  from: Size,
  to: Size,
  shown: Size,
) {
  proved require to <= @size() <= size and @changed_after <= shown <= @item_turns()
  claim @when_exhausted == when_exhausted
  claim @size() == size and @goes_on_from(old self, shown)
  claim every index: Int {
    @is_withdrawn(index) == ((old self).is_withdrawn(index) or from <= index < to)
  }

  spec before = self
  var lap: Size = 0, next: Size = 0
  if shown > 0 {
    (last_turns_lap, index) = @lap_and_index(shown - 1)
    lap = last_turns_lap
    next = index + 1
  }

  proof @has_settled_by(lap, next, shown)

  // An item that this lap has already shown keeps that turn, and is only skipped from the next.
  @skips.withdraw(max(from, next), to, lap)
  @skips.withdraw(from, min(to, next), lap + 1)

  // A list that doesn't repeat goes straight on to the items that no earlier lap had. Until one of
  // those is frozen, it can still be set to repeat, and go on from `next`.
  first_new = if lap > 0 { @laps.size_of(lap - 1) } else { 0 }
  if next < first_new {
    @skips.set_shortcut(lap, next, to: if when_exhausted is :repeats { next } else { first_new })
  }

  turns = @skips.kept_before(lap, size)
  later_turns = @skips.kept_before(lap + 1, size)
  proof @skips.counts_range(lap, 0, size)
  @laps.change(lap, size, turns, later_turns)
  @when_exhausted = when_exhausted
  @changed_after = shown
  @lap_end = Size(min(@laps.start_of(lap) + turns, Size.largest()))
  @changed_in = proof_only(lap)
  proof stays_settled(before, @laps, @skips, lap, next, from, to, shown, when_exhausted)
  proof change_keeps_turns(before, self, next, from, to)
}
