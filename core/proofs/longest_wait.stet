// Shows how many turns a list can have to wait for its own, whatever the shares become.
//
// Each turn adds a gap to a balance, and only time takes that off again. Until the list is due,
// there's time for `gap` turns, and room in the balances for 3 from each list. Then it can be
// overtaken once for each list, and after that time all but stops, which leaves only that room.
// So each list accounts for 3, then 1, then 3 × 64/55 turns, which is less than 8 in all.

part of wait

// A list with its frozen positions, and whether it has had any of them under this ratio.
pub spec data Tally { list: Waiting, places: Int, has_shown: Bool }

// A ratio at the end of the frozen part.
pub spec data Snapshot { tallies: [Tally], instant: Instant }

pub spec fn lists_of(tallies: [Tally]) -> [Waiting] { tallies.map(tally => tally.list) }

pub spec fn total_places(tallies: [Tally]) -> Int { tallies.sum(tally => tally.places) }

// Whether it's one that a layout could have, and gives a source at least one turn in `gap`.
pub spec fn Snapshot.has_gap(self, source: Int, gap: Int) -> Bool {
  are_at(lists_of(@tallies), @instant)
    and (every tally in @tallies { tally.list.is_present or not tally.has_shown })
    and 0 <= source < @tallies.size
    and @tallies[source].list.share > 0
    and total_share(lists_of(@tallies)) <= gap * @tallies[source].list.share
}

// The turns that a list has had since, if the round has begun again so many times.
pub spec fn turns_since(before: Waiting, after: Waiting, rounds: Int) -> Int {
  rounds * after.share + after.turns_over - before.turns_over
}

// Whether it's the same ratio later on, and the list has had no more positions than turns.
pub spec fn Tally.follows(self, before: Tally, rounds: Int) -> Bool {
  @list.share == before.list.share
    and @list.first_wait == before.list.first_wait
    and 0 <= @places - before.places <= turns_since(before.list, @list, rounds)
    and @has_shown == (before.has_shown or @places > before.places)
}

// Whether it's the start of the next ratio. `lists` are those of the last.
pub spec fn Tally.takes_over(self, before: Tally, lists: [Waiting]) -> Bool {
  @places == before.places
    and not @has_shown
    and @list.turns_over == 0
    and before.list.carries_over(@list.first_wait, lists)
}

// Whether a source that has waited since the lists had `start` positions is on time. `since` is the
// moment at which it began to wait, or 0 if that was under an earlier ratio.
pub spec fn Snapshot.is_on_time(self, source: Int, gap: Int, start: Int, since: Int) -> Bool {
  opaque

  own = @tallies.get(source)?.list else return false
  is_coming(@tallies, own, gap, start, since)
    or is_next(@tallies, own, due_by(@tallies.size, gap, start))
}

// The most positions that the lists can have by the time it's due, in parts of a gap.
spec fn due_by(count: Int, gap: Int, start: Int) -> Int {
  (start + gap + 3 * count) * whole_gap + 2 * (whole_gap + whole_gap / 16)
}

spec fn is_coming(tallies: [Tally], own: Waiting, gap: Int, start: Int, since: Int) -> Bool {
  left = if since > 0 { whole_gap } else { max(own.left_at(since), 0) }
  own.left_at(since) < whole_gap
    and total_reach(tallies, since) + gap * left + whole_gap + whole_gap / 16
      <= due_by(tallies.size, gap, start)
}

// The least room that a turn uses up while time all but stops, in 64ths of a gap. It uses a whole
// gap, but a new ratio may then give back the time that the round has had.
const room_in_64ths = 64 - start_in_64ths

// Whether it's due, and the other lists have had no more turns since than that allows.
spec fn is_next(tallies: [Tally], own: Waiting, due: Int) -> Bool {
  count = tallies.size
  earlier = total_earlier(tallies) * whole_gap
  own.is_due()
    and (own.first_wait.overtaken >= count or earlier <= due + own.first_wait.overtaken * whole_gap)
    and room_in_64ths * earlier + 64 * total_room(tallies)
      <= room_in_64ths * (due + count * whole_gap) + 64 * 3 * count * whole_gap
}

// The positions that a list has, and those that its balance has room for at a moment.
spec fn Tally.reach_at(self, moment: Int) -> Int {
  room = most_balance - @list.balance_at(moment)
  @places * whole_gap + if @has_shown { room } else { max(room, 0) }
}

spec fn total_reach(tallies: [Tally], moment: Int) -> Int {
  tallies.sum(tally => tally.reach_at(moment))
}

// The positions from before this round, and the room that the balances had then.
spec fn total_earlier(tallies: [Tally]) -> Int {
  tallies.sum(tally => tally.places - if tally.has_shown { tally.list.turns_over } else { 0 })
}

spec fn total_room(tallies: [Tally]) -> Int {
  tallies.sum(tally => most_balance - tally.list.first_wait.left - tally.list.first_wait.gain)
}

pub proof fn Snapshot.starts_on_time(self, source: Int, gap: Int) {
  require @has_gap(source, gap)
  claim @is_on_time(source, gap, total_places(@tallies), @instant.to)

  lists = lists_of(@tallies)
  own = lists[source]
  has_little_room(@tallies, @instant.now, @instant.to)
  prove gap > 0 and gap * max(own.left_at(@instant.to), 0) <= gap * whole_gap
}

// It stays on time while it waits for the same turn.
pub proof fn Snapshot.stays_on_time(
  self,
  before: Snapshot,
  rounds: Int,
  source: Int,
  gap: Int,
  start: Int,
  since: Int,
  same_moment: Int,
) {
  require before.has_gap(source, gap),
    before.is_on_time(source, gap, start, since),
    @has_gap(source, gap)
  require same_moment == since - rounds * whole_round,
    rounds >= 0,
    @tallies.size == before.tallies.size
  require every at, tally in @tallies { tally.follows(before.tallies[at], rounds) }
  require turns_since(before.tallies[source].list, @tallies[source].list, rounds) == 0
  claim @is_on_time(source, gap, start, same_moment)

  was = lists_of(before.tallies)[source]
  own = lists_of(@tallies)[source]
  sums_are_in_order(lists_of(@tallies))
  uses_room(before.tallies, @tallies, rounds, since)
  if is_coming(before.tallies, was, gap, start, since) {
    prove own.left_at(same_moment) == was.left_at(since)
    prove gap > 0 and gap * max(was.left_at(since), 0) <= gap * whole_gap
    prove is_coming(@tallies, own, gap, start, same_moment)
  } else {
    prove rounds == 0 and own.is_due()
    prove is_next(@tallies, own, due_by(@tallies.size, gap, start))
  }
}

// A new ratio leaves it on time.
pub proof fn Snapshot.hands_on_in_time(
  self,
  next: Snapshot,
  source: Int,
  gap: Int,
  start: Int,
  since: Int,
) {
  require @has_gap(source, gap),
    @is_on_time(source, gap, start, since),
    @tallies[source].list.is_present
  require next.tallies.size == @tallies.size
  require every at, tally in next.tallies { tally.takes_over(@tallies[at], lists_of(@tallies)) }
  claim next.is_on_time(source, gap, start, 0)

  if is_coming(@tallies, @tallies[source].list, gap, start, since) {
    @comes_closer(next.tallies, source, gap, start, since)
  } else {
    @stays_next(next.tallies, source, gap, due_by(@tallies.size, gap, start))
  }
}

pub proof fn Snapshot.has_not_waited_long(self, source: Int, gap: Int, start: Int, since: Int) {
  require @has_gap(source, gap), @is_on_time(source, gap, start, since)
  claim total_places(@tallies) - start <= gap + 8 * @tallies.size + 2

  if is_coming(@tallies, @tallies[source].list, gap, start, since) {
    @is_not_due_late(source, gap, start, since)
  } else {
    prove lists_of(@tallies)[source].is_due()
    turns_fit_room(@tallies, @instant.now)
  }
}

proof fn Snapshot.is_not_due_late(self, source: Int, gap: Int, start: Int, since: Int) {
  require @has_gap(source, gap), is_coming(@tallies, @tallies[source].list, gap, start, since)
  claim total_places(@tallies) * whole_gap <= due_by(@tallies.size, gap, start)

  lists = lists_of(@tallies)
  own = lists[source]
  shares = total_share(lists)
  sums_are_in_order(lists)
  reaches_steadily(@tallies, since, @instant.now)
  time = max(@instant.from - since, 0)
  left = max(own.left_at(since), 0)
  prove gap > 0 and own.share * time <= left <= whole_gap
  prove shares * time <= gap * own.share * time <= gap * left <= gap * whole_gap
  prove shares * max(@instant.now - since, 0) <= shares * (time + @instant.to - @instant.from)
}

proof fn Snapshot.comes_closer(self, next: [Tally], source: Int, gap: Int, start: Int, since: Int) {
  require @has_gap(source, gap), is_coming(@tallies, @tallies[source].list, gap, start, since)
  require @tallies[source].list.is_present, next.size == @tallies.size
  require every at, tally in next { tally.takes_over(@tallies[at], lists_of(@tallies)) }
  claim is_coming(next, next[source].list, gap, start, 0)
    or is_next(next, next[source].list, due_by(next.size, gap, start))

  lists = lists_of(@tallies)
  own = lists[source]
  moment = moment_reached(lists)
  left = next[source].list.first_wait.left
  hands_on_room(@tallies, next, lists)
  if left > 0 {
    time = max(moment - since, 0)
    reaches_steadily(@tallies, since, moment)
    prove total_share(lists) * time <= gap * own.share * time
    prove gap * (left + own.share * time)
      <= gap * if since > 0 { whole_gap } else { own.left_at(since) }
  } else {
    @is_not_due_late(source, gap, start, since)
    has_limits(next)
  }
}

proof fn Snapshot.stays_next(self, next: [Tally], source: Int, gap: Int, due: Int) {
  require @has_gap(source, gap), is_next(@tallies, @tallies[source].list, due)
  require @tallies[source].list.is_present, next.size == @tallies.size
  require every at, tally in next { tally.takes_over(@tallies[at], lists_of(@tallies)) }
  claim is_next(next, next[source].list, due)

  lists = lists_of(@tallies)
  own = lists[source]
  moment = moment_reached(lists)
  sums_are_in_order(lists)
  hands_on_room(@tallies, next, lists)
  turns_fit_room(@tallies, @instant.now)
  has_limits(next)
  if own.overtaken_among(lists) == lists.size {
    // It has been overtaken enough, so as little time goes by as can.
    prove moment == earliest_moment(lists)
    has_moment(lists, @instant.now)
    prove 64 * total_share(lists) * moment
      <= 64 * total_share(lists) * @instant.now
      <= start_in_64ths * whole_round
    if present_turns(lists) == 0 { needs_no_time(lists) }
  }
}

proof fn needs_no_time(lists: [Waiting]) {
  require are_sound(lists), present_turns(lists) == 0
  claim earliest_moment(lists) == 0

  if lists.size > 0 { needs_no_time(lists[..lists.size - 1]) }
}

// Each of the lemmas below adds up something that holds of every list.

proof fn has_limits(tallies: [Tally]) {
  claim 0 <= total_room(tallies) <= 3 * tallies.size * whole_gap

  if tallies.size > 0 { has_limits(tallies[..tallies.size - 1]) }
}

proof fn has_little_room(tallies: [Tally], now: Int, later: Int) {
  require now <= later,
    every tally in tallies { tally.list.share >= 0 and tally.list.is_in_step_at(now) }
  claim total_reach(tallies, later)
    <= (total_places(tallies) + 3 * tallies.size) * whole_gap
      + total_share(lists_of(tallies)) * (later - now)

  if tallies.size > 0 { has_little_room(tallies[..tallies.size - 1], now, later) }
}

proof fn reaches_steadily(tallies: [Tally], since: Int, moment: Int) {
  require every tally in tallies {
    tally.list.share >= 0 and (tally.list.is_in_step_at(moment) or not tally.has_shown)
  }

  claim total_places(tallies) * whole_gap
    <= total_reach(tallies, moment)
    <= total_reach(tallies, since) + total_share(lists_of(tallies)) * max(moment - since, 0)

  if tallies.size > 0 { reaches_steadily(tallies[..tallies.size - 1], since, moment) }
}

proof fn uses_room(before: [Tally], after: [Tally], rounds: Int, since: Int) {
  require before.size == after.size, every at, tally in after { tally.follows(before[at], rounds) }
  require every tally in before { tally.list.turns_over >= 0 }
  claim total_reach(after, since - rounds * whole_round) <= total_reach(before, since)
  claim total_room(after) == total_room(before)
  claim if rounds == 0 { total_earlier(after) <= total_earlier(before) }

  last = before.size - 1
  if last >= 0 { uses_room(before[..last], after[..last], rounds, since) }
}

proof fn turns_fit_room(tallies: [Tally], now: Int) {
  require every tally in tallies {
    tally.list.turns_over >= 0
      and tally.list.is_in_step_at(now)
      and (tally.list.is_present or not tally.has_shown)
  }

  spec lists = lists_of(tallies)
  claim total_places(tallies) <= total_earlier(tallies) + present_turns(lists)
  claim present_turns(lists) * whole_gap <= total_room(tallies) + total_share(lists) * now

  if tallies.size > 0 { turns_fit_room(tallies[..tallies.size - 1], now) }
}

proof fn hands_on_room(before: [Tally], after: [Tally], lists: [Waiting]) {
  spec moment = moment_reached(lists)

  require before.size == after.size,
    every at, tally in after { tally.takes_over(before[at], lists) }
  require moment >= 0,
    every tally in before {
      tally.list.share >= 0
        and tally.list.turns_over >= 0
        and (tally.list.is_present or not tally.has_shown)
    }

  claim total_earlier(after) == total_places(before)
    and total_reach(after, 0) <= total_reach(before, moment)
  claim total_room(after) + present_turns(lists_of(before)) * whole_gap
    <= total_room(before) + total_share(lists_of(before)) * moment

  last = before.size - 1
  if last >= 0 { hands_on_room(before[..last], after[..last], lists) }
}
