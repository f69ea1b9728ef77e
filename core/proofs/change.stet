// Shows that no change to a list alters its earlier turns.

part of source

// Whether this is what a list has become by a change after `shown` turns.
pub spec fn Source.goes_on_from(self, before: Source, shown: Int) -> Bool {
  @changed_after == shown <= @item_turns() and @keeps_turns_of(before, shown)
}

// Whether each showing that was due on the first `shown` turns still is.
pub spec fn Source.keeps_turns_of(self, before: Source, shown: Int) -> Bool {
  every index in 0..before.size() {
    every occurrence in 0..=Size.largest() {
      if before.has(index, occurrence) and before.turn_for(index, occurrence) < shown {
        @has(index, occurrence)
          and @turn_for(index, occurrence) == before.turn_for(index, occurrence)
      }
    }
  }
}

// Whether the first `shown` turns end in a lap, just before the item `next`.
spec fn Source.stands_at(self, lap: Int, next: Int, shown: Int) -> Bool {
  @changed_after <= shown
    and ends_in(@laps, lap, shown)
    and if shown == 0 {
      next == 0
    } else {
      @is_in_lap(lap, next - 1) and @turn_in(lap, next - 1) + 1 == shown
    }
}

// Whether a range has been withdrawn in a lap that had got as far as the item `next`.
spec fn are_withdrawn_from(
  before: Withdrawals,
  after: Withdrawals,
  lap: Int,
  next: Int,
  from: Int,
  to: Int,
) -> Bool {
  every other: Int {
    every index: Int {
      after.skips(other, index)
        == (before.skips(other, index)
          or (from <= index < to
            and not before.skips(last_lap, index)
            and (other > lap or (other == lap and index >= next))))
    }
  }
}

proof fn Source.has_settled_by(self, lap: Int, next: Int, shown: Int) {
  require @stands_at(lap, next, shown)
  claim lap >= @changed_in and @laps.size_in(lap) == @size() and @turn_in(lap, next) == shown
  claim 0 <= next <= @size() and @laps.start(0) == 0

  @withdrawals.counts_item(lap, next - 1)
  if lap < @changed_in { @laps.are_apart(lap, @changed_in) }
}

proof fn stays_settled(
  before: Source,
  laps: Laps,
  withdrawals: Withdrawals,
  lap: Int,
  next: Int,
  from: Int,
  to: Int,
  shown: Int,
) {
  require before.stands_at(lap, next, shown), 0 <= from, to <= before.size() <= laps.size()
  require are_withdrawn_from(before.withdrawals, withdrawals, lap, next, from, to)
  require laps.keeps_laps_of(before.laps, lap), laps.steady_from() <= lap + 1
  require laps.size_in(lap) == laps.size(), laps.turns_in(lap) == withdrawals.kept(lap, laps.size())
  require laps.turns_in(lap + 1) == withdrawals.kept(lap + 1, laps.size())
  claim is_settled(laps, withdrawals, lap, shown)
  claim shown <= laps.start(lap) + laps.turns_in(lap)
  claim laps.steady_turns() <= laps.size() and laps.turns_in(0) <= laps.size()

  before.has_settled_by(lap, next, shown)
  withdrawals.keeps_as(lap, before.withdrawals, lap, next)
  withdrawals.counts_range(lap, next, laps.size())
  prove ends_in(laps, lap, shown)
  prove every other in 0..=lap + 1 {
    laps.turns_in(other) == withdrawals.kept(other, laps.size_in(other))
  } by {
    if other < lap {
      before.fills_lap(other)
      withdrawals.keeps_as(other, before.withdrawals, other, laps.size_in(other))
    }
  }

  prove every index: Int { is_out_by(laps, withdrawals, lap, shown, index) } by {
    if withdrawals.skips(last_lap, index) and not withdrawals.skips(lap, index) {
      if index < next {
        withdrawals.counts_range(lap, index, next)
      } else {
        before.withdrawals.counts_range(lap, next, index)
      }
    }
  }
}

proof fn change_keeps_turns(before: Source, after: Source, next: Int, from: Int, to: Int) {
  spec lap = after.changed_in
  spec shown = after.changed_after

  require before.stands_at(lap, next, shown), before.when_exhausted == after.when_exhausted
  require are_withdrawn_from(before.withdrawals, after.withdrawals, lap, next, from, to)
  require after.laps.keeps_laps_of(before.laps, lap), before.size() <= after.size()

  claim after.keeps_turns_of(before, shown)

  before.has_settled_by(lap, next, shown)
  prove every index in 0..before.size() {
    every occurrence in 0..=Size.largest() {
      if before.has(index, occurrence) and before.turn_for(index, occurrence) < shown {
        after.has(index, occurrence)
          and after.turn_for(index, occurrence) == before.turn_for(index, occurrence)
      }
    }
  } by {
    debut = before.laps.debut(index)
    own = debut + occurrence
    before.has_turn_in(own, index)
    if own > lap { before.laps.are_apart(lap, own) }
    if own == lap and index >= next { before.withdrawals.counts_range(lap, next, index) }
    after.laps.has_from_debut(index, debut)
    before.laps.has_from_debut(index, after.laps.debut(index))
    after.laps.has_from_debut(index, after.laps.debut(index))
    after.withdrawals.keeps_as(own, before.withdrawals, own, index)
  }
}

proof fn growing_adds_turns(before: Source, after: Source) {
  require identical(after.withdrawals, before.withdrawals), after.size() >= before.size()
  require after.when_exhausted == before.when_exhausted, after.changed_after >= before.changed_after
  require after.changed_in >= before.changed_in
  require after.laps.start(after.changed_in) == before.laps.start(after.changed_in)
  claim after.item_turns() >= before.item_turns()

  before.counts_withdrawn(0)
  after.counts_withdrawn(0)
  before.laps.are_apart(before.changed_in, after.changed_in)
  after.withdrawals.counts_range(after.changed_in, before.size(), after.size())
}

// The turns before a list's last change don't depend on what it does when it runs out.
proof fn choice_keeps_turns(before: Source, after: Source) {
  require identical(after.laps, before.laps), identical(after.withdrawals, before.withdrawals)
  require after.changed_in == before.changed_in, after.changed_after == before.changed_after
  claim after.goes_on_from(before, before.changed_after)

  prove every index in 0..before.size() {
    every occurrence in 0..=Size.largest() {
      if before.has(index, occurrence)
          and before.turn_for(index, occurrence) < before.changed_after {
        after.has(index, occurrence)
          and after.turn_for(index, occurrence) == before.turn_for(index, occurrence)
      }
    }
  } by {
    lap = before.laps.debut(index) + occurrence
    before.has_turn_in(lap, index)
    if lap > before.changed_in { before.laps.are_apart(before.changed_in, lap) }
  }
}
