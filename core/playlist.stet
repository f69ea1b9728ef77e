// A playlist is one of a feed's lists, known by its size. It says which item each of the list's
// turns shows.

part proofs/playlist, proofs/change

import ./laps { Laps }
import ./skips { Skips }
import ./withdrawals { Withdrawals, last_lap }

// What happens when it's a list's turn, and all its items have been shown or withdrawn.
pub type WhenExhausted =
  // Its turns are passed over.
  | drops_out
  // It starts again from its first item. If it has none to show, its turns are passed over.
  | repeats
  // The feed ends just before that turn.
  | ends_feed

// One appearance of an item. `occurrence` counts its earlier ones.
pub data Showing { index: Size, occurrence: Size }

// How far a list has got. The last of its `shown` turns was in `lap`, just before the item `next`.
data Bookmark { shown: Size, lap: Size, next: Size }

// When a list was last changed.
pub data LastChange {
  // How many turns it had taken.
  shown: Size,
  // How many it has taken once it finishes the lap that the last of those was in, up to 2^56.
  lap_end: Size,
  // Only the proofs need this: which lap that is.
  lap: ProofOnly<Size>,
}

pub type Playlist {
  pub readonly when_exhausted: WhenExhausted,
  laps: Laps,
  skips: Skips,
  pub readonly last_change: LastChange,
}
  claim is_settled(@laps, @skips, @last_change.lap, @last_change.shown)
  claim follows_choice(@laps, @skips, @last_change.lap, @last_change.shown, @when_exhausted)
  claim @last_change.lap_end
    == min(@laps.start(@last_change.lap) + @laps.turns_in(@last_change.lap), Size.largest())
  claim @laps.steady_turns() <= @laps.size() and @laps.turns_in(0) <= @laps.size()

pub fn Playlist.new(size: Size, when_exhausted: WhenExhausted) -> Playlist {
  claim result.size() == size and result.when_exhausted == when_exhausted
  claim result.last_change.shown == 0 and every index: Int { not result.is_withdrawn(index) }

  last_change = LastChange { shown: 0, lap_end: size, lap: proof_only(0) }
  Playlist { when_exhausted, laps: Laps.new(size), skips: Skips.new(), last_change }
}

pub fn Playlist.size(self) -> Size { @laps.size() }

pub fn Playlist.is_withdrawn(self, index: Int) -> Bool {
  @skips.withdrawals.is_skipped(last_lap, index)
}

pub fn Playlist.withdrawn_count(self) -> Size { @size() - @laps.steady_turns() }

// Whether any of the items from `from` up to `to` isn't withdrawn.
pub fn Playlist.keeps_any(self, from: Size, to: Size) -> Bool {
  proved require from <= to
  claim result == any index in from..to { not @is_withdrawn(index) }

  proof @skips.counts_range(last_lap, from, to)
  @skips.kept_before(last_lap, from) < @skips.kept_before(last_lap, to)
}

// Whether it has an item to repeat from its first `shown` turns, whatever it does when it runs out.
pub fn Playlist.has_item_to_repeat(self, shown: Size) -> Bool {
  proof @skips.counts_range(last_lap, 0, Size.largest())
  first = Showing { index: @skips.kept_after(last_lap, 0), occurrence: 0 }
  @turn_of(first) is some(turn) and turn < shown
}

// Returns how many turns it has items for. Unless it repeats, those end with its lap.
pub fn Playlist.item_turns(self) -> Size {
  if @when_exhausted is :repeats and @laps.steady_turns() > 0 {
    Size.largest()
  } else {
    @last_change.lap_end
  }
}

// Returns how many turns it takes. One that ends the feed takes an extra one, which marks the end.
pub fn Playlist.supply(self) -> Size {
  if @when_exhausted is :ends_feed { min(@item_turns() + 1, Size.largest()) } else { @item_turns() }
}

// Adds items after `shown` turns. They join the lap that the last of those turns was in, so new
// items come before the list starts again.
pub fn Playlist.grow(edit self, count: Size, shown: Size) {
  require count <= Size.largest() - @size()
  proved require @last_change.shown <= shown <= @item_turns()
  claim @when_exhausted == old @when_exhausted
  claim @size() == (old self).size() + count and @goes_on_from(old self, shown)
  claim every index: Int { @is_withdrawn(index) == (old self).is_withdrawn(index) }
  claim @item_turns() >= (old self).item_turns()

  spec before = self
  mark = @bookmark(shown)
  @last_change = recount(edit @laps, @skips, @laps.size() + count, mark)
  proof stays_settled(before, @laps, @skips, @when_exhausted, mark)
  proof change_keeps_turns(before, self, mark)
  proof growing_adds_turns(before, self)
}

// Withdraws the items from `from` up to `to`, after `shown` turns.
pub fn Playlist.withdraw(edit self, from: Size, to: Size, shown: Size) {
  proved require to <= @size() and @last_change.shown <= shown <= @item_turns()
  claim @when_exhausted == old @when_exhausted
  claim @size() == (old self).size() and @goes_on_from(old self, shown)
  claim every index: Int {
    @is_withdrawn(index) == ((old self).is_withdrawn(index) or from <= index < to)
  }

  spec before = self
  mark = @bookmark(shown)

  // An item that this lap has already shown keeps that turn, and is only skipped from the next.
  @skips.withdraw(max(from, mark.next), to, mark.lap)
  @skips.withdraw(from, min(to, mark.next), mark.lap + 1)
  @last_change = recount(edit @laps, @skips, @laps.size(), mark)
  proof stays_settled(before, @laps, @skips, @when_exhausted, mark)
  proof change_keeps_turns(before, self, mark)
}

// Has the list do something else when it next runs out, after `shown` turns.
pub fn Playlist.set_when_exhausted(edit self, when_exhausted: WhenExhausted, shown: Size) {
  proved require @last_change.shown <= shown <= @item_turns()
  claim @when_exhausted == when_exhausted
  claim @size() == (old self).size() and @goes_on_from(old self, shown)
  claim every index: Int { @is_withdrawn(index) == (old self).is_withdrawn(index) }

  spec before = self
  mark = @bookmark(shown)

  // A list that doesn't repeat goes straight on to the items that no earlier lap had. Until one of
  // those is frozen, it can still be set to repeat, and go on from where it had got to.
  first_new = if mark.lap > 0 { @laps.size_of(mark.lap - 1) } else { 0 }
  if mark.next < first_new {
    to = if when_exhausted is :repeats { mark.next } else { first_new }
    @skips.set_shortcut(mark.lap, from: mark.next, to)
  }

  @when_exhausted = when_exhausted
  @last_change = recount(edit @laps, @skips, @laps.size(), mark)
  proof stays_settled(before, @laps, @skips, @when_exhausted, mark)
  proof change_keeps_turns(before, self, mark)
}

pub fn Playlist.showing_at(self, turn: Size) -> Showing {
  proved require turn < @item_turns()
  claim @has(result.index, result.occurrence) and @turn_for(result.index, result.occurrence) == turn

  (lap, index) = @lap_and_index(turn)

  // From the lap that it joined until it's withdrawn, an item is in each one that visits it.
  proof @numbers_appearance(lap, index)
  Showing { index, occurrence: @skips.visits_before(lap, index) - @laps.first_with(index) }
}

// Returns the turn on which a showing is due, or none if there's no such showing.
pub fn Playlist.turn_of(self, showing: Showing) -> Size? {
  spec due = @turn_for(showing.index, showing.occurrence)
  claim (result is not none) == (@has(showing.index, showing.occurrence) and due < Size.largest())
  claim if result is some(number) { number == due and number < @item_turns() }

  if showing.index >= @size() { return none }
  lap = @skips.lap_after(@laps.first_with(showing.index) + showing.occurrence, showing.index)
  if @skips.withdrawals.is_skipped(lap, showing.index) { return none }
  turn = @laps.start_of(lap) + @skips.kept_before(lap, showing.index)
  proof @has_item_for(showing.index, showing.occurrence)
  proof if lap > @last_change.lap { @laps.are_apart(@last_change.lap, lap) }
  if turn < @item_turns() { Size(turn) } else { none }
}

fn Playlist.lap_and_index(self, turn: Size) -> (Size, Size) {
  proved require turn < @item_turns()
  claim @is_in_lap(result.0, result.1) and @turn_in(result.0, result.1) == turn
  claim result.0 <= @laps.start(result.0) <= turn < @laps.start(result.0) + @laps.turns_in(result.0)
  claim result.0 <= @last_change.lap or @when_exhausted is :repeats

  found = @laps.lap_with(turn)
  proof @fills_lap(found.lap)
  proof @skips.counts_range(found.lap, @laps.size_in(found.lap), Size.largest())
  index = @skips.kept_after(found.lap, found.earlier)
  proof if index >= @laps.size_in(found.lap) {
    @skips.counts_range(found.lap, @laps.size_in(found.lap), index)
  }

  (found.lap, index)
}

fn Playlist.bookmark(self, shown: Size) -> Bookmark {
  proved require @last_change.shown <= shown <= @item_turns()
  claim result.shown == shown and @stands_at(result) and @has_settled_by(result)

  var mark = Bookmark { shown, lap: 0, next: 0 }
  if shown > 0 {
    (lap, index) = @lap_and_index(shown - 1)
    mark = Bookmark { shown, lap, next: index + 1 }
  }

  proof @settles_by(mark)
  mark
}

// Ends every change. It counts the turns again, in the bookmark's lap and each later one, for a
// list that now has this size and these skips.
fn recount(edit laps: Laps, skips: Skips, size: Size, mark: Bookmark) -> LastChange {
  proved require size >= laps.size() == laps.size_in(mark.lap) and mark.lap < last_lap
  proved require mark.lap == 0
    or (laps.turns_in(mark.lap) > 0 and laps.start(mark.lap) < Size.largest())
  proved require skips.shortcut_in(mark.lap) is none
    or (0 < mark.next <= size and not skips.skips(mark.lap, mark.next - 1))

  turns = skips.kept_before(mark.lap, size)
  later_turns = skips.kept_before(mark.lap + 1, size)
  proof skips.counts_range(mark.lap, 0, size)
  proof skips.counts_range(mark.lap + 1, 0, size)
  laps.change(mark.lap, size, turns, later_turns)
  lap_end = Size(min(laps.start_of(mark.lap) + turns, Size.largest()))
  LastChange { shown: mark.shown, lap_end, lap: proof_only(mark.lap) }
}
