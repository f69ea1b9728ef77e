// How long a list in a ratio has to wait for its next turn.

part rules/wait, proofs/wait, proofs/patience

// A wait is a fraction of the gap between a list's turns, and this is a whole gap. It's 64 times
// the longest gap that there can be, so a single position always shortens a wait.
pub const whole_wait = 1 << 62

// Each list in a new feed waits half a gap for its first turn.
pub const half_wait = whole_wait / 2

pub type Wait = Int where 0 <= it < whole_wait

// How far one list has got through a ratio's round. It waited `first_wait` for the first of its
// turns, and `turns_over` of them have been taken or passed over. It `is_present` unless it has had
// no items to show since the ratio was set.
pub data Progress { share: Size, first_wait: Wait, turns_over: Size, is_present: Bool }
  where turns_over <= share

// What one ratio hands to the next: what's left of each list's wait, and any turns that haven't yet
// been counted toward those.
pub data Carry { waits: List<Wait>, uncounted: Size }

// Each turn shortens the wait of every list by its share of a gap, as if the lists that aren't
// present had no shares. `uncounted` is what the last ratio handed to this one.
pub fn carry_over(lists: [Progress], uncounted: Size) -> Carry {
  var turns: i128 = uncounted, shares: i128 = 0, is_held_up = false
  for list in lists {
    if not list.is_present { continue }
    turns += list.turns_over
    shares += list.share
    if list.turns_over == 0 and list.first_wait == 0 { is_held_up = true }
  }

  // While a list that was already due hasn't had its turn, no other may become due and go first.
  if is_held_up or shares == 0 {
    return Carry { waits: lists.map(list => list.wait_at(0)), uncounted: Size(turns) }
  }

  // Two rounds use up any wait. Rounding up means that no turn counts for less than it should.
  moment = (min(turns, 2 * shares) * whole_wait + shares - 1) / shares
  Carry { waits: lists.map(list => list.wait_at(moment)), uncounted: 0 }
}

// Returns the wait for its next turn at a moment, where `whole_wait` is the end of the round. A
// list that's overdue doesn't make up the time, and one whose last turn was early waits just a gap.
fn Progress.wait_at(self, moment: i128) -> Wait {
  left = i128(@turns_over) * whole_wait + @first_wait - @share * moment
  Wait(left.clamp(0, whole_wait - 1))
}
