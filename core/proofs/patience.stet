// Measures how many more turns a list can have to wait for its own, whatever the shares become.
//
// Each turn uses up a whole wait that its list has served. The lists serve one between them for
// each place that goes by, and only so many places go by before the waiting list is due. After
// that, the others can only use up what they've served already.

part of wait

// What the lists have served of their waits, between them.
spec fn served(lists: [Waiting], moment: Int) -> Int {
  lists.sum(list => whole_wait - list.left_at(moment))
}

spec fn served_at_start(lists: [Waiting]) -> Int { lists.sum(list => whole_wait - list.first_wait) }

pub spec fn total_share(lists: [Waiting]) -> Int { lists.sum(list => list.share) }

// The first moment that's after each turn that's over.
spec fn first_moment(lists: [Waiting]) -> Int {
  claim result >= 0

  last = lists.last() else return 0
  earlier = first_moment(lists[..lists.size - 1])
  if last.share <= 0 or last.turns_over <= 0 { return earlier }
  max(earlier, (last.left_at(0) - whole_wait) / last.share + 1)
}

// The measure itself, which counts `whole_wait` for each turn. A list that was already due when its
// ratio was set needs less in reserve.
pub spec fn patience(lists: [Waiting], source: Int, gap: Int) -> Int {
  opaque

  own = lists.get(source) else return 0
  reserve = if own.left_at(0) == 0 { served_at_start(lists) } else { (lists.size + 2) * whole_wait }
  outlook(lists, own, gap, min(first_moment(lists), own.due())) + reserve
}

spec fn outlook(lists: [Waiting], own: Waiting, gap: Int, moment: Int) -> Int {
  gap * own.left_at(moment) + served(lists, moment)
}

// The last moment at which its next turn isn't overdue.
spec fn Waiting.due(self) -> Int {
  if @share > 0 { @left_at(0) / @share } else { 0 }
}

pub spec fn are_sound(lists: [Waiting]) -> Bool {
  every list in lists {
    0 <= list.turns_over <= list.share <= whole_wait and 0 <= list.first_wait < whole_wait
  }
}

// Whether a source has at least one turn in `gap`.
pub spec fn has_gap(lists: [Waiting], source: Int, gap: Int) -> Bool {
  are_sound(lists)
    and 0 <= source < lists.size
    and lists[source].share > 0
    and total_share(lists) <= gap * lists[source].share
}

// Whether no list is overdue at `from`, and each turn that's over was before `to`, which is little
// more than a tick later.
pub spec fn is_within_tick(lists: [Waiting], from: Int, to: Int) -> Bool {
  0 <= from <= to
    and (every list in lists { list.left_at(from) >= 0 })
    and is_after_turns(lists, to)
    and total_share(lists) * (to - from)
      <= whole_wait / 16 + if are_as_new(lists) { whole_wait } else { whole_wait / 16 }
}

pub proof fn patience_is_bounded(lists: [Waiting], source: Int, gap: Int, from: Int, to: Int) {
  require has_gap(lists, source, gap), is_within_tick(lists, from, to)
  claim -whole_wait / 8 <= patience(lists, source, gap)
  claim patience(lists, source, gap) <= (gap + 2 * lists.size + 3) * whole_wait + whole_wait / 16

  own = lists[source]
  first = first_moment(lists)
  now = min(first, own.due())
  is_first(lists, to)
  is_due(own, from)
  is_due(own, now)
  has_limits(lists, from)
  has_limits(lists, to)
  has_limits(lists, first)
  serves_steadily(lists, from, to)
  serves_steadily(lists, now, to)
  prove served(lists, now) <= served(lists, to)
  if now < first { serves_steadily(lists, from, now) }
  prove served(lists, now) >= -total_share(lists) * (to - from)
  prove gap > 0
  prove 0 <= own.left_at(now)
  prove if own.left_at(0) == 0 { now == 0 and not are_as_new(lists) }
  prove own.left_at(now) <= whole_wait
  prove 0 <= gap * own.left_at(now) <= gap * whole_wait
}

// Whether each list has had at least the turns that are `taken`, and the round has begun again so
// many times.
pub spec fn has_moved_on(before: [Waiting], after: [Waiting], rounds: Int, taken: [Int]) -> Bool {
  before.size == after.size == taken.size and every at, list in after {
    list.share == before[at].share
      and list.first_wait == before[at].first_wait
      and 0 <= taken[at] <= rounds * list.share + list.turns_over - before[at].turns_over
  }
}

// Each turn of another list wears it down.
pub proof fn turns_wear_patience(
  before: [Waiting],
  after: [Waiting],
  rounds: Int,
  taken: [Int],
  source: Int,
  gap: Int,
) {
  require has_gap(before, source, gap), are_sound(after), rounds >= 0
  require has_moved_on(before, after, rounds, taken)
  require before[source].turns_over == rounds * before[source].share + after[source].turns_over
  claim patience(after, source, gap) + whole_wait * taken.sum() <= patience(before, source, gap)

  was = before[source]
  own = after[source]
  shift = rounds * whole_wait
  first = first_moment(after)
  now = min(first, own.due())
  is_first(after, first)
  prove every at, list in before { list.left_at(first + shift) <= after[at].left_at(first) }
  is_first(before, first + shift)
  prove was.left_at(0) == own.left_at(0) + shift * own.share
  prove was.due() == own.due() + shift by {
    is_due(own, own.due())
    is_due(was, own.due() + shift)
    is_due(was, own.due() + shift + 1)
  }

  outlook_improves(before, source, gap, min(first_moment(before), was.due()), now + shift)
  prove was.left_at(now + shift) == own.left_at(now)
  uses_what_is_served(before, after, rounds, taken, now)
  has_limits(after, 0)
  prove if was.left_at(0) == 0 { own.left_at(0) == 0 }
}

// Whether a new ratio starts each list with what was left of its wait.
pub spec fn has_restarted(before: [Waiting], after: [Waiting], now: Int) -> Bool {
  before.size == after.size and every at, list in after {
    list.turns_over == 0 and list.first_wait == max(before[at].left_at(now), 0)
  }
}

// And no new ratio builds it up again.
pub proof fn new_shares_add_no_patience(
  before: [Waiting],
  after: [Waiting],
  now: Int,
  source: Int,
  gap: Int,
  from: Int,
  to: Int,
) {
  require has_gap(before, source, gap),
    has_gap(after, source, gap),
    is_within_tick(before, from, to)
  require has_restarted(before, after, now), is_after_turns(before, now)
  require before[source].left_at(now) >= 0 or (now > 0 and not is_after_turns(before, now - 1))
  claim patience(after, source, gap) <= patience(before, source, gap)

  was = before[source]
  own = after[source]
  first = first_moment(before)
  start = min(first, was.due())
  is_first(before, now)
  is_first(before, to)
  is_first(after, 0)
  is_due(was, now)
  is_due(was, from)
  is_due(was, start)
  has_limits(after, 0)
  has_limits(before, 0)
  keeps_what_is_served(before, after, now)
  prove gap > 0 and first_moment(after) == 0 and own.due() >= 0
  prove patience(after, source, gap)
    == gap * own.first_wait
      + served(after, 0)
      + if own.first_wait == 0 { served(after, 0) } else { (before.size + 2) * whole_wait }
  if was.left_at(now) >= 0 {
    outlook_improves(before, source, gap, start, now)
    prove if was.left_at(0) == 0 { now == 0 and own.first_wait == 0 }
  } else {
    // Another list's turn at the same tick has gone first.
    prove now == first and start == was.due() and own.first_wait == 0
    serves_steadily(before, start, now)
    prove total_share(before) * (now - start) <= total_share(before) * (to - from)
    prove gap * was.left_at(start) >= 0
    prove if was.left_at(0) == 0 { start == 0 and not are_as_new(before) }
    has_used_a_wait(before, now - 1)
  }
}

proof fn is_first(lists: [Waiting], other: Int) {
  require are_sound(lists)

  spec first = first_moment(lists)
  claim is_after_turns(lists, other) == (other >= first)
  claim is_after_turns(lists, first)

  if lists.last() is some(last) {
    earlier = lists[..lists.size - 1]
    is_first(earlier, other)
    is_first(earlier, first)
    if last.turns_over > 0 {
      own = (last.left_at(0) - whole_wait) / last.share + 1
      prove (last.left_at(other) < whole_wait) == (other >= own)
      prove last.left_at(first) < whole_wait
    }
  }
}

proof fn is_due(list: Waiting, moment: Int) {
  require list.share > 0, list.left_at(0) >= 0
  claim (list.left_at(moment) >= 0) == (moment <= list.due())
  claim list.due() >= 0 and list.left_at(list.due()) < list.share
}

proof fn serves_steadily(lists: [Waiting], from: Int, to: Int) {
  claim served(lists, to) == served(lists, from) + total_share(lists) * (to - from)

  if lists.size > 0 { serves_steadily(lists[..lists.size - 1], from, to) }
}

proof fn outlook_improves(lists: [Waiting], source: Int, gap: Int, from: Int, to: Int) {
  require has_gap(lists, source, gap), from <= to
  claim outlook(lists, lists[source], gap, to) <= outlook(lists, lists[source], gap, from)

  serves_steadily(lists, from, to)
  prove total_share(lists) * (to - from) <= gap * lists[source].share * (to - from)
}

proof fn has_limits(lists: [Waiting], moment: Int) {
  require are_sound(lists)
  claim total_share(lists) >= 0 and 0 <= served_at_start(lists) <= lists.size * whole_wait
  claim served(lists, 0) <= served_at_start(lists)
  claim if is_after_turns(lists, moment) { served(lists, moment) >= 0 }
  claim if every list in lists { list.left_at(moment) >= 0 } {
    served(lists, moment) <= lists.size * whole_wait
  }

  if lists.size > 0 { has_limits(lists[..lists.size - 1], moment) }
}

proof fn has_used_a_wait(lists: [Waiting], moment: Int) {
  require are_sound(lists), moment >= 0, not is_after_turns(lists, moment)
  claim served(lists, 0) + whole_wait <= served_at_start(lists)

  earlier = lists[..lists.size - 1]
  has_limits(earlier, 0)
  if not is_after_turns(earlier, moment) { has_used_a_wait(earlier, moment) }
}

proof fn uses_what_is_served(
  before: [Waiting],
  after: [Waiting],
  rounds: Int,
  taken: [Int],
  moment: Int,
) {
  require has_moved_on(before, after, rounds, taken)
  claim served(after, moment) + whole_wait * taken.sum()
    <= served(before, moment + rounds * whole_wait)
  claim served_at_start(after) == served_at_start(before)

  last = before.size - 1
  if last >= 0 {
    uses_what_is_served(before[..last], after[..last], rounds, taken[..last], moment)
  }
}

proof fn keeps_what_is_served(before: [Waiting], after: [Waiting], now: Int) {
  require has_restarted(before, after, now)
  claim served_at_start(after) == served(after, 0) <= served(before, now)

  last = before.size - 1
  if last >= 0 { keeps_what_is_served(before[..last], after[..last], now) }
}
