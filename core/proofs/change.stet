// Shows that no change to a list alters its earlier turns.

part of playlist

// Whether this is what a list has become by a change after `shown` turns.
pub spec fn Playlist.goes_on_from(self, before: Playlist, shown: Int) -> Bool {
  @last_change.shown == shown <= @item_turns() and @keeps_turns_of(before, shown)
}

// Whether each showing that was due on the first `shown` turns still is.
pub spec fn Playlist.keeps_turns_of(self, before: Playlist, shown: Int) -> Bool {
  every index in 0..before.size() {
    every occurrence in 0..=Size.largest() {
      if before.has(index, occurrence) and before.turn_for(index, occurrence) < shown {
        @has(index, occurrence)
          and @turn_for(index, occurrence) == before.turn_for(index, occurrence)
      }
    }
  }
}

// Whether this is where the list has got to after the bookmark's turns.
spec fn Playlist.stands_at(self, mark: Bookmark) -> Bool {
  @last_change.shown <= mark.shown <= @item_turns()
    and (mark.lap <= @last_change.lap or @when_exhausted is :repeats)
    and ends_in(@laps, mark.lap, mark.shown)
    and if mark.shown == 0 {
      mark.next == 0
    } else {
      @is_in_lap(mark.lap, mark.next - 1) and @turn_in(mark.lap, mark.next - 1) + 1 == mark.shown
    }
}

// Whether any item that has been withdrawn since is skipped just from the bookmark on.
spec fn withdraws_from(before: Playlist, after: Withdrawals, mark: Bookmark) -> Bool {
  every lap: Int {
    every index: Int {
      after.skips(lap, index)
        == (before.skips.withdrawals.skips(lap, index)
          or (0 <= index < before.size()
            and after.skips(last_lap, index)
            and not before.skips.withdrawals.skips(last_lap, index)
            and (lap > mark.lap or (lap == mark.lap and index >= mark.next))))
    }
  }
}

// Whether the laps up to the item `next` of this one have kept their shortcuts.
spec fn keeps_shortcuts(before: Skips, after: Skips, lap: Int, next: Int) -> Bool {
  (every other in 0..last_lap {
    other == lap or after.shortcut_in(other) == before.shortcut_in(other)
  }) and every index in 0..next { after.passes(lap, index) == before.passes(lap, index) }
}

// Whether the list's earlier changes all took effect by the bookmark.
spec fn Playlist.has_settled_by(self, mark: Bookmark) -> Bool {
  Bookmark { shown, lap, next } = mark
  lap >= @last_change.lap
    and @laps.size_in(lap) == @size()
    and @turn_in(lap, next) == shown
    and next <= @size()
    and @laps.start(0) == 0
    and (every later in lap + 1..last_lap { @skips.shortcut_in(later) is none })
    and if @skips.shortcut_in(lap) is some(shortcut) {
      lap > 0
        and shortcut.to == @laps.size_in(lap - 1)
        and (next <= shortcut.from or shortcut.to < next)
    }
}

proof fn Playlist.settles_by(self, mark: Bookmark) {
  require @stands_at(mark)
  claim @has_settled_by(mark)

  @skips.counts_item(mark.lap, mark.next - 1)
  if mark.lap < @last_change.lap { @laps.are_apart(mark.lap, @last_change.lap) }
}

proof fn stays_settled(
  before: Playlist,
  laps: Laps,
  skips: Skips,
  when_exhausted: WhenExhausted,
  mark: Bookmark,
) {
  spec shown = mark.shown
  spec lap = mark.lap
  spec next = mark.next
  spec first_new = if lap > 0 { laps.size_in(lap - 1) } else { 0 }
  spec is_same_choice = when_exhausted == before.when_exhausted
  spec has_same_shortcut = skips.shortcut_in(lap) == before.skips.shortcut_in(lap)

  require before.stands_at(mark), before.size() <= laps.size()
  require withdraws_from(before, skips.withdrawals, mark)
  require keeps_shortcuts(before.skips, skips, lap, next)
  require if next >= first_new or (is_same_choice and has_same_shortcut) {
    has_same_shortcut
  } else if when_exhausted is :repeats {
    skips.shortcut_in(lap) is none
  } else {
    skips.shortcut_in(lap) is some(shortcut) and shortcut.from == next and shortcut.to == first_new
  }

  require laps.keeps_laps_of(before.laps, lap), laps.steady_from() <= lap + 1
  require laps.size_in(lap) == laps.size(), laps.turns_in(lap) == skips.kept(lap, laps.size())
  require laps.turns_in(lap + 1) == skips.kept(lap + 1, laps.size())

  claim is_settled(laps, skips, lap, shown)
    and follows_choice(laps, skips, lap, shown, when_exhausted)
  claim shown <= laps.start(lap) + laps.turns_in(lap)
  claim laps.steady_turns() <= laps.size() and laps.turns_in(0) <= laps.size()

  before.settles_by(mark)
  skips.keeps_as(lap, before.skips, lap, next)
  skips.counts_range(lap, next, laps.size())
  prove ends_in(laps, lap, shown)
  prove every other in 0..=lap + 1 {
    laps.turns_in(other) == skips.kept(other, laps.size_in(other))
  } by {
    if other < lap {
      before.fills_lap(other)
      skips.keeps_as(other, before.skips, other, laps.size_in(other))
    }
  }

  skips.counts_item(lap, next - 1)
  prove every other in 0..last_lap { has_sound_shortcut(laps, skips, other, lap) } by {
    if skips.shortcut_in(other) is some(shortcut) and (other != lap or next >= first_new) {
      skips.keeps_as(other, before.skips, other, shortcut.from)
    }

    if other == lap and skips.shortcut_in(lap) is some(shortcut) and next <= shortcut.from {
      skips.counts_range(lap, next, shortcut.from)
    }
  }

  prove follows_choice(laps, skips, lap, shown, when_exhausted) by {
    skips.counts_range(lap, min(next, first_new), max(next, first_new))
    if has_same_shortcut { skips.keeps_no_more_than(before.skips, lap, first_new) }
  }

  prove every index: Int { is_out_by(laps, skips, lap, shown, index) } by {
    if skips.withdrawals.skips(last_lap, index) and not skips.withdrawals.skips(lap, index) {
      if index < next {
        skips.counts_range(lap, index, next - 1)
      } else {
        before.skips.counts_range(lap, next, index)
      }
    }
  }
}

proof fn change_keeps_turns(before: Playlist, after: Playlist, mark: Bookmark) {
  spec shown = mark.shown
  spec lap = mark.lap
  spec next = mark.next

  require after.last_change.shown == shown, after.last_change.lap == lap
  require before.stands_at(mark), keeps_shortcuts(before.skips, after.skips, lap, next)
  require withdraws_from(before, after.skips.withdrawals, mark)
  require after.laps.keeps_laps_of(before.laps, lap), before.size() <= after.size()

  claim after.keeps_turns_of(before, shown)

  before.settles_by(mark)
  prove every index in 0..before.size() {
    every occurrence in 0..=Size.largest() {
      if before.has(index, occurrence) and before.turn_for(index, occurrence) < shown {
        after.has(index, occurrence)
          and after.turn_for(index, occurrence) == before.turn_for(index, occurrence)
      }
    }
  } by {
    debut = before.laps.debut(index)
    own = before.lap_of(index, occurrence)
    before.finds_lap(index, occurrence)
    before.has_turn_in(own, index)
    if own > lap { before.laps.are_apart(lap, own) }
    if own == lap and index >= next { before.skips.counts_range(lap, next, index) }
    after.laps.has_from_debut(index, debut)
    before.laps.has_from_debut(index, after.laps.debut(index))
    after.laps.has_from_debut(index, after.laps.debut(index))
    after.skips.keeps_as(own, before.skips, own, index)
    after.skips.visits_as(before.skips, own, index)
    after.skips.visits_once(own, index)
  }
}

proof fn growing_adds_turns(before: Playlist, after: Playlist) {
  spec shown = after.last_change.shown

  require after.goes_on_from(before, shown),
    before.last_change.shown <= shown <= before.item_turns()
  require after.when_exhausted == before.when_exhausted, after.size() >= before.size()
  require every index: Int { after.is_withdrawn(index) == before.is_withdrawn(index) }

  claim after.item_turns() >= before.item_turns()

  before.counts_withdrawn(0)
  after.counts_withdrawn(0)
  if not after.repeats_items() {
    before.counts_item_turns(shown)
    after.counts_item_turns(shown)
    leaves_unseen(before, after, after.size())
  }
}

// The first `shown` turns are as they were, so they don't have an item that was still to come.
proof fn leaves_unseen(before: Playlist, after: Playlist, count: Int) {
  spec shown = after.last_change.shown

  require after.goes_on_from(before, shown), shown <= before.item_turns()
  require 0 <= count <= after.size(), after.size() >= before.size()
  require every index: Int { after.is_withdrawn(index) == before.is_withdrawn(index) }

  claim after.unseen_after(shown, count) >= before.unseen_after(shown, min(count, before.size()))

  decreases count

  index = count - 1
  if count > 0 {
    leaves_unseen(before, after, index)
    after.has_item_for(index, 0)
    if after.has(index, 0) and after.turn_for(index, 0) < shown {
      was = before.showing_at(after.turn_for(index, 0))
      after.turns_are_apart(index, 0, was.index, was.occurrence)
    }
  }
}
