// How long a list in a ratio has to wait for its next turn.

part rules/wait, proofs/wait, proofs/patience

// A wait is a fraction of the gap between a list's turns, and this is a whole gap. It's 64 times
// the longest gap that there can be, so a single position always shortens a wait.
pub const whole_wait = 1 << 62

// Each list in a new feed waits half a gap for its first turn.
pub const half_wait = whole_wait / 2

pub type Wait = Int where 0 <= it < whole_wait

// How far one list has got through a ratio's round. It waited `first_wait` for the first of its
// turns, and `turns_over` of them have been taken or passed over. It `is_present` unless it has had
// no items to show since the ratio was set.
pub data Progress { share: Size, first_wait: Wait, turns_over: Size, is_present: Bool }
  where turns_over <= share

// What one ratio hands to the next: what's left of each list's wait, and any turns that haven't yet
// been counted toward those.
pub data Carry { waits: List<Wait>, uncounted: Size }

// Each turn shortens the wait of every list by its share of a gap, as if the lists that aren't
// present had no shares. `uncounted` is what the last ratio handed to this one.
pub fn carry_over(lists: [Progress], uncounted: Size) -> Carry {
  spec all = as_waiting(lists)

  proved require total_share(all) <= Size.largest() and uncounted <= lists.size
  proved require left_uncounted(all, uncounted) <= lists.size

  claim result.waits.size == lists.size and result.uncounted == left_uncounted(all, uncounted)
  claim every at, wait in result.waits { wait == all[at].kept_at(moment_reached(all, uncounted)) }

  proof sums_are_in_order(all)
  var turns: i128 = uncounted, shares: i128 = 0, is_anyone_due = false
  for at, list in lists {
    invariant turns == uncounted + present_turns(all[..at]) and shares == present_share(all[..at])
    invariant 0 <= turns - uncounted <= shares <= at * Size.largest()
    invariant is_anyone_due == is_held_up(all[..at])

    if not list.is_present { continue }
    turns += list.turns_over
    shares += list.share
    if list.turns_over == 0 and list.first_wait == 0 { is_anyone_due = true }
  }

  // While a list that was already due hasn't had its turn, no other may become due and go first.
  if is_anyone_due or shares == 0 {
    return Carry { waits: lists.map(list => list.wait_at(0)), uncounted: Size(turns) }
  }

  // Two rounds use up any wait. Rounding up means that no turn counts for less than it should.
  moment = (min(turns, 2 * shares) * whole_wait + shares - 1) / shares
  Carry { waits: lists.map(list => list.wait_at(moment)), uncounted: 0 }
}

// Returns the wait for its next turn at a moment, where `whole_wait` is the end of the round. A
// list that's overdue doesn't make up the time, and one whose last turn was early waits just a gap.
fn Progress.wait_at(self, moment: i128) -> Wait {
  require 0 <= moment <= 2 * i128(whole_wait)

  left = i128(@turns_over) * whole_wait + @first_wait - @share * moment
  Wait(left.clamp(0, whole_wait - 1))
}
