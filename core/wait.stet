// How long a list in a ratio has to wait for its next turn.

part rules/wait, proofs/wait, proofs/patience

// A wait is a fraction of the gap between a list's turns, and this is a whole gap. It's 64 times
// the longest gap that there can be, so a single position always shortens a wait.
pub const whole_wait = 1 << 62

// Each list in a new feed waits half a gap for its first turn.
pub const half_wait = whole_wait / 2

pub type Wait = Int where 0 <= it < whole_wait

// How far one list has got through a ratio's round. It waited `first_wait` for the first of its
// turns, and `turns_over` of them have been taken or passed over. It `is_present` unless it has had
// no items to show since the ratio was set.
pub data Progress { share: Size, first_wait: Wait, turns_over: Size, is_present: Bool }
  where turns_over <= share

// Returns the moment that a round has reached, where `whole_wait` is its end.
//
// That's somewhere between the last turn and the next. Always choosing either would favor some
// lists when the shares change often, so it goes by the number of turns that are over.
pub fn moment_reached(lists: [Progress]) -> Int {
  proved require lists.sum(list => list.share) <= Size.largest()
  claim is_reached(lists, result)

  var earliest: i128 = 0, latest: i128 = whole_wait, turns: Size = 0, shares: Size = 0
  for at, list in lists {
    invariant 0 <= earliest <= whole_wait and 0 <= latest <= whole_wait
    invariant turns <= shares <= lists[..at].sum(each => each.share)
    invariant every each in lists[..at] { each.wait_at(Int(earliest)) < whole_wait }
    invariant earliest == 0
      or any each in lists[..at] { each.wait_at(Int(earliest) - 1) >= whole_wait }
    invariant every each in lists[..at] {
      if each.is_present { each.wait_at(Int(latest)) >= 0 }
    }

    if list.turns_over > 0 {
      earliest = max(earliest, (list.wait_at(0) - whole_wait) / list.share + 1)
    }

    if list.is_present and list.share > 0 {
      latest = min(latest, list.wait_at(0) / list.share)
      turns += list.turns_over
      shares += list.share
    }
  }

  by_count = if shares == 0 { 0 } else { i128(turns) * whole_wait / shares }
  Int(max(earliest, min(by_count, latest)))
}

// Returns the wait for its next turn, which is negative if that's overdue.
pub fn Progress.wait_at(self, moment: Int) -> i128 {
  i128(@turns_over) * whole_wait + @first_wait - i128(@share) * moment
}
