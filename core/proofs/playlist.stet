// Shows that each turn of a playlist is for one showing. It skips only items that are withdrawn, or
// that have already appeared, on its way to a new one once it has stopped repeating.

part of playlist

// Whether the list has an item at this index, and may show it this many times over.
pub spec fn Playlist.has(self, index: Int, occurrence: Int) -> Bool {
  0 <= index < @size()
    and occurrence >= 0
    and (@lap_of(index, occurrence) <= @last_change.lap or @when_exhausted is :repeats)
    and not @skips.withdrawals.skips(@lap_of(index, occurrence), index)
}

// The turn on which a showing is due.
pub spec fn Playlist.turn_for(self, index: Int, occurrence: Int) -> Int {
  opaque

  @turn_in(@lap_of(index, occurrence), index)
}

// Counts the first `count` items that aren't withdrawn, and aren't on the first `shown` turns.
pub spec fn Playlist.unseen_after(self, shown: Int, count: Int) -> Int {
  decreases count

  if not 0 < count <= @size() { return 0 }
  is_unseen = not @is_withdrawn(count - 1) and @turn_for(count - 1, 0) >= shown
  @unseen_after(shown, count - 1) + if is_unseen { 1 } else { 0 }
}

// Counts the items from an index on that aren't withdrawn.
pub spec fn Playlist.kept_from(self, index: Int) -> Int {
  @skips.kept(last_lap, @size()) - @skips.kept(last_lap, index)
}

// Whether it starts again whenever it runs out.
pub spec fn Playlist.repeats_items(self) -> Bool {
  @when_exhausted is :repeats and @withdrawn_count() < @size()
}

// Whether all the items from `from` up to `to` are withdrawn.
pub spec fn Playlist.has_withdrawn(self, from: Int, to: Int) -> Bool {
  every index in from..to { @skips.withdrawals.skips(last_lap, index) }
}

spec fn Playlist.lap_of(self, index: Int, occurrence: Int) -> Int {
  @skips.lap_of_visit(@laps.debut(index) + occurrence, index)
}

spec fn Playlist.is_in_lap(self, lap: Int, index: Int) -> Bool {
  lap >= 0 and 0 <= index < @laps.size_in(lap) and not @skips.skips(lap, index)
}

spec fn Playlist.turn_in(self, lap: Int, index: Int) -> Int {
  @laps.start(lap) + @skips.kept(lap, index)
}

// Whether each lap has a turn for each item that it doesn't skip, and every change took effect
// within the first `shown` turns, which end in `lap`.
spec fn is_settled(laps: Laps, skips: Skips, lap: Int, shown: Int) -> Bool {
  opaque

  ends_in(laps, lap, shown)
    and laps.steady_from() <= lap + 1
    and laps.size_in(lap) == laps.size()
    and (every other in 0..=lap + 1 {
      laps.turns_in(other) == skips.kept(other, laps.size_in(other))
    })
    and (every other in 0..last_lap { has_sound_shortcut(laps, skips, other, lap) })
    and every index: Int { is_out_by(laps, skips, lap, shown, index) }
}

// A shortcut goes from just after an item that its lap has shown, to the first that's new in it.
spec fn has_sound_shortcut(laps: Laps, skips: Skips, lap: Int, latest: Int) -> Bool {
  shortcut = skips.shortcut_in(lap) else return true
  0 < lap <= latest and shortcut.to == laps.size_in(lap - 1) and skips.kept(lap, shortcut.from) > 0
}

// Whether the rest of a lap, after the first `shown` turns, has no shortcut if the list repeats,
// and otherwise has only new items.
spec fn follows_choice(
  laps: Laps,
  skips: Skips,
  lap: Int,
  shown: Int,
  when_exhausted: WhenExhausted,
) -> Bool {
  opaque

  if when_exhausted is not :repeats {
    return lap <= 0 or laps.start(lap) + skips.kept(lap, laps.size_in(lap - 1)) <= shown
  }

  shortcut = skips.shortcut_in(lap) else return true
  laps.start(lap) + skips.kept(lap, shortcut.to) < shown
}

spec fn ends_in(laps: Laps, lap: Int, shown: Int) -> Bool {
  0 <= lap < last_lap
    and ((shown == 0 and lap == 0)
      or laps.start(lap) < shown <= laps.start(lap) + laps.turns_in(lap))
}

// Whether an item, if it's withdrawn, has no turn after the first `shown`.
spec fn is_out_by(laps: Laps, skips: Skips, lap: Int, shown: Int, index: Int) -> Bool {
  not skips.withdrawals.skips(last_lap, index)
    or (0 <= index < laps.size()
      and skips.withdrawals.skips(lap + 1, index)
      and (skips.withdrawals.skips(lap, index) or laps.start(lap) + skips.kept(lap, index) < shown))
}

proof fn Playlist.has_settled(self, index: Int) {
  require Int.min_value() <= index <= Int.max_value()
  claim ends_in(@laps, @last_change.lap, @last_change.shown)
    and @laps.steady_from() <= @last_change.lap + 1
  claim @laps.size_in(@last_change.lap) == @size()
  claim is_out_by(@laps, @skips, @last_change.lap, @last_change.shown, index)
}

proof fn Playlist.checks_shortcut(self, lap: Int) {
  claim has_sound_shortcut(@laps, @skips, lap, @last_change.lap)
}

// No shortcut passes an item until after the lap that it joined.
proof fn Playlist.visits_from_debut(self, index: Int) {
  require 0 <= index < @size()
  claim @skips.visits(@laps.debut(index), index) == @laps.debut(index)
  claim not @skips.passes(@laps.debut(index), index) and @laps.debut(index) <= @last_change.lap

  prove every lap in 0..=@laps.debut(index) { not @skips.passes(lap, index) } by {
    @checks_shortcut(lap)
  }

  @skips.counts_laps(0, @laps.debut(index), index)
}

proof fn Playlist.finds_lap(self, index: Int, occurrence: Int) {
  require 0 <= index < @size(), occurrence >= 0

  spec lap = @lap_of(index, occurrence)
  claim lap >= @laps.debut(index) + occurrence and (occurrence > 0 or lap == @laps.debut(index))
  claim @skips.visits(lap, index) == @laps.debut(index) + occurrence
    and not @skips.passes(lap, index)
  claim @laps.debut(index) <= @last_change.lap
    and @turn_for(index, occurrence) == @turn_in(lap, index)
  claim if @has(index, occurrence) { @is_in_lap(lap, index) }

  @visits_from_debut(index)
  @skips.finds_visit(@laps.debut(index) + occurrence, index)
  @skips.visits_once(@laps.debut(index), index)
}

proof fn Playlist.numbers_appearance(self, lap: Int, index: Int) {
  require @is_in_lap(lap, index)

  spec occurrence = @skips.visits(lap, index) - @laps.debut(index)
  claim 0 <= occurrence <= lap and @lap_of(index, occurrence) == lap

  @visits_from_debut(index)
  @skips.visits_once(lap, index)
}

// The laps after the last change have just the items that aren't withdrawn.
proof fn Playlist.fills_lap(self, lap: Int) {
  require lap >= 0
  claim @laps.turns_in(lap) == @skips.kept(lap, @laps.size_in(lap))
  claim if lap >= @last_change.lap { @laps.size_in(lap) == @size() }
  claim if lap > @last_change.lap { @laps.turns_in(lap) == @laps.steady_turns() == @kept_from(0) }

  if lap > @last_change.lap { @skips_withdrawn(@last_change.lap + 1) }
}

proof fn Playlist.skips_withdrawn(self, lap: Int) {
  require lap > @last_change.lap
  claim @skips.kept(lap, @size()) == @skips.kept(last_lap, @size())

  @skips.keeps_as(lap, @skips, last_lap, @size())
}

proof fn Playlist.has_turn_in(self, lap: Int, index: Int) {
  require @is_in_lap(lap, index)
  claim 0 <= @laps.start(lap) <= @turn_in(lap, index) < @laps.start(lap) + @laps.turns_in(lap)
  claim @skips.kept(lap, index) <= index

  @fills_lap(lap)
  @skips.counts_range(lap, 0, index)
  @skips.counts_range(lap, index, @laps.size_in(lap))
}

proof fn Playlist.comes_before(self, lap: Int, i: Int, later: Int, j: Int) {
  require @is_in_lap(lap, i), @is_in_lap(later, j), lap < later or (lap == later and i < j)
  claim @turn_in(lap, i) < @turn_in(later, j)

  @has_turn_in(lap, i)
  @has_turn_in(later, j)
  if lap < later { @laps.are_apart(lap, later) } else { @skips.counts_range(lap, i, j) }
}

pub proof fn Playlist.counts_withdrawn(self, index: Int) {
  require 0 <= index <= @size()
  claim @kept_from(0) == @size() - @withdrawn_count()
  claim 0 <= @kept_from(index) <= @kept_from(0)
  claim (@kept_from(index) == 0) == @has_withdrawn(index, @size())
  claim index == @size()
    or @kept_from(index) == @kept_from(index + 1) + if @is_withdrawn(index) { 0 } else { 1 }

  @fills_lap(@last_change.lap + 1)
  @skips.counts_item(last_lap, index)
  @skips.counts_range(last_lap, 0, index)
  @skips.counts_range(last_lap, index, @size())
}

// Only a withdrawn item stops appearing, and it has no turn after the last change.
pub proof fn Playlist.has_item_for(self, index: Int, occurrence: Int) {
  require 0 <= index < @size(), occurrence >= 0
  claim if occurrence == 0 and not @is_withdrawn(index) { @has(index, occurrence) }
  claim if @has(index, occurrence) {
    0 <= @turn_for(index, occurrence)
      and (@turn_for(index, occurrence) < @item_turns() or @item_turns() == Size.largest())
      and (@turn_for(index, occurrence) < @last_change.shown or not @is_withdrawn(index))
  }

  lap = @lap_of(index, occurrence)
  @finds_lap(index, occurrence)
  @has_settled(index)
  if @has(index, occurrence) {
    @has_turn_in(lap, index)
    if lap <= @last_change.lap { @laps.are_apart(lap, @last_change.lap) }
  }
}

// No two showings share a turn, and the items first appear in the list's own order.
pub proof fn Playlist.turns_are_apart(self, i: Int, m: Int, j: Int, n: Int) {
  require @has(i, m), @has(j, n)
  claim @turn_for(i, m) >= 0
  claim if @turn_for(i, m) == @turn_for(j, n) { i == j and m == n }
  claim if m == 0 and n == 0 and i < j { @turn_for(i, m) < @turn_for(j, n) }
  claim if i == j and m < n { @turn_for(i, m) < @turn_for(j, n) }

  first = @lap_of(i, m)
  second = @lap_of(j, n)
  @finds_lap(i, m)
  @has_turn_in(first, i)

  // Whichever comes first, by its lap and then its index, has the earlier turn.
  if first < second or (first == second and i < j) { @comes_before(first, i, second, j) }
  if second < first or (first == second and j < i) { @comes_before(second, j, first, i) }
}

// An item first appears no later than in the lap of the last change.
pub proof fn Playlist.debuts_in_time(self, index: Int) {
  require @has(index, 0)
  claim @turn_for(index, 0) < max(@last_change.shown, 1) + index

  @finds_lap(index, 0)
  @has_turn_in(@laps.debut(index), index)
  @laps.are_apart(@laps.debut(index), @last_change.lap)
}

// A range of a lap that takes no turn has only withdrawn items, unless a shortcut is in it.
proof fn Playlist.skips_only_withdrawn(self, lap: Int, from: Int, to: Int) {
  require from <= to, @skips.kept(lap, from) == @skips.kept(lap, to)
  claim @has_withdrawn(from, to)
    or (@skips.shortcut_in(lap) is some(shortcut) and from < shortcut.to and shortcut.from < to)

  @skips.counts_range(lap, from, to)
}

// A lap starts with its first item that isn't withdrawn.
proof fn Playlist.starts_lap(self, lap: Int, index: Int) {
  require index >= 0, @skips.kept(lap, index) == 0
  claim @has_withdrawn(0, index)

  @skips_only_withdrawn(lap, 0, index)
  if @skips.shortcut_in(lap) is some(shortcut) and shortcut.from < index {
    @skips.counts_range(lap, shortcut.from, index)
  }
}

// The first turn is for the first item that isn't withdrawn.
pub proof fn Playlist.starts_in_order(self, index: Int, occurrence: Int) {
  require @has(index, occurrence), @turn_for(index, occurrence) == 0
  claim @has_withdrawn(0, index)

  lap = @lap_of(index, occurrence)
  @skips.counts_range(lap, 0, index)
}

// The turn after a showing is for the next item that isn't withdrawn, or else takes a shortcut to a
// new one, or starts a new lap.
pub proof fn Playlist.goes_on_in_order(self, i: Int, m: Int, j: Int, n: Int) {
  require @has(i, m), @has(j, n), @turn_for(i, m) + 1 == @turn_for(j, n)

  spec is_settled = @turn_for(j, n) < @last_change.shown
  claim (i < j and @has_withdrawn(i + 1, j))
    or (i < j and n == 0 and (is_settled or @when_exhausted is not :repeats))
    or (n > 0
      and @has_withdrawn(0, j)
      and (is_settled or (@when_exhausted is :repeats and @has_withdrawn(i + 1, @size()))))

  first = @lap_of(i, m)
  second = @lap_of(j, n)
  @finds_lap(j, n)
  @has_turn_in(first, i)
  @has_turn_in(second, j)
  @skips.counts_item(first, i)
  if second < first or (first == second and j < i) {
    @comes_before(second, j, first, i)
  } else if first == second {
    @goes_on_in_lap(first, i, j)
  } else {
    @laps.are_apart(first, second)
    @starts_lap(second, j)
    if first < @last_change.lap { @laps.are_apart(first, @last_change.lap) }
    if first >= @last_change.lap { @ends_lap(first, i) }
  }
}

proof fn Playlist.goes_on_in_lap(self, lap: Int, i: Int, j: Int) {
  require @is_in_lap(lap, i), @is_in_lap(lap, j), i < j, @turn_in(lap, i) + 1 == @turn_in(lap, j)
  claim @has_withdrawn(i + 1, j)
    or (lap > 0
      and j >= @laps.size_in(lap - 1)
      and (@turn_in(lap, j) < @last_change.shown or @when_exhausted is not :repeats))

  @skips_only_withdrawn(lap, i + 1, j)
  @has_turn_in(lap, j)
  if lap < @last_change.lap { @laps.are_apart(lap, @last_change.lap) }
  if @skips.shortcut_in(lap) is some(shortcut) and i < shortcut.to {
    @skips.counts_range(lap, i + 1, shortcut.to)
  }
}

// Since its last change, a list that repeats has no shortcut left to take.
proof fn Playlist.ends_lap(self, lap: Int, index: Int) {
  require @when_exhausted is :repeats, lap >= @last_change.lap, @is_in_lap(lap, index)
  require @skips.kept(lap, index + 1) == @laps.turns_in(lap)
  claim @has_withdrawn(index + 1, @size())

  @fills_lap(lap)
  @skips_only_withdrawn(lap, index + 1, @size())
  if @skips.shortcut_in(lap) is some(shortcut) and index < shortcut.to {
    @skips.counts_range(lap, index + 1, shortcut.to)
  }
}

// If just `times` of an item's appearances are due before one of them, then that's its number.
pub proof fn Playlist.is_next_appearance(self, index: Int, times: Int, occurrence: Int) {
  require @has(index, occurrence), times >= 0
  require times == 0
    or (@has(index, times - 1) and @turn_for(index, times - 1) < @turn_for(index, occurrence))
  require not @has(index, times) or @turn_for(index, times) >= @turn_for(index, occurrence)
  claim occurrence == times

  if occurrence < times { @turns_are_apart(index, occurrence, index, times - 1) }
  if occurrence > times { @turns_are_apart(index, times, index, occurrence) }
}

// After its last change, a list that doesn't go on repeating shows only items that are new.
pub proof fn Playlist.shows_only_new(self, index: Int, occurrence: Int) {
  require not @repeats_items(),
    @has(index, occurrence),
    @turn_for(index, occurrence) >= @last_change.shown
  claim occurrence == 0

  lap = @lap_of(index, occurrence)
  @finds_lap(index, occurrence)
  @has_turn_in(lap, index)
  @counts_withdrawn(0)
  if lap < @last_change.lap { @laps.are_apart(lap, @last_change.lap) }
  if lap == @last_change.lap and lap > 0 and index < @laps.size_in(lap - 1) {
    @skips.counts_item(lap, index)
    @skips.counts_range(lap, index + 1, @laps.size_in(lap - 1))
  }
}

// And it has a turn for each of those that isn't withdrawn.
pub proof fn Playlist.counts_item_turns(self, shown: Int) {
  require not @repeats_items(), @last_change.shown <= shown <= @item_turns()
  claim @item_turns() == min(shown + @unseen_after(shown, @size()), Size.largest())

  @counts_unseen(shown, @size())
}

proof fn Playlist.counts_unseen(self, shown: Int, count: Int) {
  require not @repeats_items(), shown >= @last_change.shown, 0 <= count <= @size()
  claim @unseen_after(shown, count) == max(@turn_in(@last_change.lap, count) - shown, 0)
  decreases count

  lap = @last_change.lap
  index = count - 1
  @skips.counts_item(lap, index)
  @has_settled(index)
  if count > 0 {
    @counts_unseen(shown, index)
    @finds_lap(index, 0)
    debut = @laps.debut(index)
    if debut < lap and not @is_withdrawn(index) {
      // It was in an earlier lap, so it isn't in the rest of this one.
      @has_item_for(index, 0)
      @has_turn_in(debut, index)
      @laps.are_apart(debut, lap)
      if @is_in_lap(lap, index) {
        @numbers_appearance(lap, index)
        occurrence = @skips.visits(lap, index) - debut
        if @turn_in(lap, index) >= shown { @shows_only_new(index, occurrence) }
      }
    }
  }
}

pub proof fn Playlist.keeps_all(self) {
  require @withdrawn_count() == 0
  claim every index in 0..@size() { not @is_withdrawn(index) }

  @counts_withdrawn(0)
  @skips.withdrawals.counts_range(last_lap, 0, @size())
}
