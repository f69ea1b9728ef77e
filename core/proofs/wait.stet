// Shows that few turns are ever left uncounted. Each is the turn of a list that was nearly due, and
// no list becomes so until they're counted.

part of wait

pub spec fn as_waiting(lists: [Progress]) -> [Waiting] {
  lists.map(list => Waiting {
    share: list.share,
    first_wait: list.first_wait,
    turns_over: list.turns_over,
    is_present: list.is_present,
  })
}

pub spec fn total_share(lists: [Waiting]) -> Int { lists.sum(list => list.share) }

pub spec fn first_waits(lists: [Waiting]) -> [Int] { lists.map(list => list.first_wait) }

pub spec fn nearly_due(waits: [Int]) -> Int { waits.count(wait => wait < whole_wait / 8) }

pub spec fn are_sound(lists: [Waiting]) -> Bool {
  every list in lists {
    0 <= list.turns_over <= list.share and 0 <= list.first_wait < whole_wait
  }
}

// Whether no list is overdue at `from`, and each turn that's over was before `to`, which is little
// more than a tick later.
pub spec fn is_within_tick(lists: [Waiting], from: Int, to: Int) -> Bool {
  0 <= from <= to
    and (every list in lists { list.left_at(from) >= 0 and list.left_at(to) < whole_wait })
    and total_share(lists) * (to - from)
      <= whole_wait / 16 + if are_as_new(lists) { whole_wait } else { whole_wait / 16 }
}

pub proof fn leaves_few_uncounted(
  lists: [Waiting],
  uncounted: Int,
  waits: [Int],
  from: Int,
  to: Int,
) {
  require are_sound(lists), is_within_tick(lists, from, to), waits.size == lists.size
  require every list in lists { list.share > 0 or list.first_wait == half_wait }
  require uncounted >= 0, uncounted + nearly_due(first_waits(lists)) <= lists.size
  require every at, wait in waits {
    wait == half_wait or wait == lists[at].kept_at(moment_reached(lists, uncounted))
  }

  claim 0 <= left_uncounted(lists, uncounted) <= lists.size - nearly_due(waits)

  if present_share(lists) <= 0 {
    uses_nearly_due(lists, waits)
  } else if is_held_up(lists) {
    has_only_begun(lists, from, to)
    uses_nearly_due(lists, waits)
  }
}

// A round that's held up is still at its first tick.
proof fn has_only_begun(lists: [Waiting], from: Int, to: Int) {
  require are_sound(lists), is_within_tick(lists, from, to), is_held_up(lists)
  require every list in lists { list.share > 0 or list.first_wait == half_wait }
  claim every list in lists {
    list.turns_over == 0 or list.left_at(0) < whole_wait + whole_wait / 8
  }
}

proof fn uses_nearly_due(lists: [Waiting], waits: [Int]) {
  require are_sound(lists), waits.size == lists.size
  require every list in lists {
    not list.is_present or list.turns_over == 0 or list.left_at(0) < whole_wait + whole_wait / 8
  }

  require every at, wait in waits { wait == half_wait or wait == lists[at].kept_at(0) }
  claim present_turns(lists) + nearly_due(waits) <= nearly_due(first_waits(lists))

  last = lists.size - 1
  if last >= 0 { uses_nearly_due(lists[..last], waits[..last]) }
}

proof fn sums_are_in_order(lists: [Waiting]) {
  require are_sound(lists)
  claim 0 <= present_turns(lists) <= present_share(lists) <= total_share(lists)
  claim every list in lists {
    list.share <= if list.is_present { present_share(lists) } else { total_share(lists) }
  }

  if lists.size > 0 { sums_are_in_order(lists[..lists.size - 1]) }
}
