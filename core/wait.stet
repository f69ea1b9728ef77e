// How long a list in a ratio has to wait for its next turn.

// A wait is a fraction of the gap between a list's turns, and this is a whole gap. It's 64 times
// the longest gap that there can be, so a single position always shortens a wait.
pub const whole_wait = 1 << 62

// Each list in a new feed waits half a gap for its first turn.
pub const half_wait = whole_wait / 2

pub type Wait = Int where 0 <= it < whole_wait

// How far one list has got through a ratio's round. It waited `first_wait` for the first of its
// turns, and `turns_over` of them have been taken or passed over. It `is_present` unless it has had
// no items to show since the ratio was set.
pub data Progress { share: Size, first_wait: Wait, turns_over: Size, is_present: Bool }
  where turns_over <= share

// Returns the moment that a round has reached, where `whole_wait` is its end.
//
// That's somewhere between the last turn and the next. Always choosing either would favor some
// lists when the shares change often, so it goes by the number of turns that are over.
pub fn moment_reached(lists: [Progress]) -> Int {
  proved require lists.sum(list => list.share) <= Size.largest()

  var earliest: i128 = 0, latest: i128 = whole_wait, turns: Size = 0, shares: Size = 0
  for list in lists {
    if list.turns_over > 0 {
      earliest = max(earliest, (list.wait_at(0) - whole_wait) / list.share + 1)
    }

    if list.is_present and list.share > 0 {
      latest = min(latest, list.wait_at(0) / list.share)
      turns += list.turns_over
      shares += list.share
    }
  }

  if shares == 0 { return Int(earliest) }
  Int(max(earliest, min(i128(turns) * whole_wait / shares, latest)))
}

// Returns the wait for its next turn, which is negative if that's overdue.
pub fn Progress.wait_at(self, moment: Int) -> i128 {
  i128(@turns_over) * whole_wait + @first_wait - i128(@share) * moment
}
