// How long a list in a ratio has to wait for its next turn.
//
// A new ratio takes the same time off every list's wait, and forgets no early or late turn. So two
// lists get turns in the proportion of their shares, whatever that time is. It's chosen to match
// the turns that were taken, as nearly as it can without putting any list far out of step.
// NOTES.md goes through the arithmetic in order.

part rules/wait, proofs/balance_limits, proofs/longest_wait, proofs/proportion

// A wait is a fraction of the gap between a list's turns, and this is a whole gap. It's 64 times
// the longest gap that there can be, so a single position always shortens a wait.
pub const whole_gap = 1 << 62

pub const half_gap = whole_gap / 2

// A moment is a fraction of a round, and this is the one at which the round ends. A round has a gap
// for each of a list's shares, so with the same scale for both, `share * moment` is a wait.
pub const whole_round = whole_gap

// A list's balance is what's left of its wait, plus what its early turns have gained it. No list's
// goes outside these limits, which are the least and the most that a Wait can hold. The most is
// just under a gap of wait, plus a gap of gain, and `2 * whole_gap` wouldn't fit in an Int. With
// wider limits, wide swings would be closer, but a proportion could be off by more than 3
// positions.
const least_balance = -whole_gap
const most_balance = (whole_gap - 1) + whole_gap

// Where a list stands when a ratio is set.
pub data Wait {
  // What's left of the wait for its next turn. It's negative if the list is overdue.
  left: Int,
  // What its early turns have gained it. That can't be added to `left`, or it could wait for more
  // than a gap, so it's set against later turns that are late.
  gain: Int = 0,
  // How many turns have gone by since it was due, up to the number of lists.
  overtaken: Size = 0,
} where -whole_gap <= left < whole_gap and 0 <= gain <= whole_gap and (left >= 0 or gain == 0)

// Each list in a new feed waits half a gap for its first turn.
pub const new_wait = Wait { left: half_gap }

// How far one list has got through a ratio's round. It waited `first_wait` for the first of its
// turns, and `turns_over` of them have been taken or passed over. It `is_present` unless it has had
// no items to show since the ratio was set.
pub data Progress { share: Size, first_wait: Wait, turns_over: Size, is_present: Bool }
  where turns_over <= share

// Returns the wait that each list takes into a new ratio.
pub fn carry_over(lists: [Progress]) -> List<Wait> {
  spec all = as_waiting(lists)

  proved require total_share(all) <= Size.largest() and earliest_moment(all) <= latest_moment(all)

  claim result.size == lists.size
  claim every at, wait in result { all[at].carries_over(wait, all) }

  proof sums_are_in_order(all)
  var turns: i128 = 0, shares: i128 = 0, earliest: i128 = 0, latest: i128 = whole_round
  for at, list in lists {
    invariant turns == present_turns(all[..at]) and shares == present_share(all[..at])
    invariant 0 <= turns <= shares <= at * Size.largest()
    invariant earliest == earliest_moment(all[..at]) and latest == latest_moment(all[..at])

    if not list.is_present or list.share == 0 { continue }
    turns += list.turns_over
    shares += list.share
    earliest = max(earliest, (list.balance_at(0) - most_balance + list.share - 1) / list.share)
    latest = min(latest, (list.balance_at(0) - least_balance) / list.share)
  }

  // Other lists could keep becoming due and going first. So once a list has been overtaken by as
  // many turns as there are lists, as little time goes by as can, until it has had its own.
  overtaken = lists.map(list => list.overtaken_after(turns, most: lists.size))
  moment = if shares == 0 or overtaken.has(lists.size) {
    earliest
  } else {
    max(min((turns * whole_round + shares - 1) / shares, latest), earliest)
  }

  proof keeps_balances(all, moment)
  List.filled_by(lists.size, at => lists[at].wait_at(moment, overtaken[at]))
}

// Each of the list's turns has added a gap, and the time up to this moment takes its share off.
fn Progress.balance_at(self, moment: i128) -> i128 {
  require 0 <= moment <= whole_round

  i128(@turns_over) * whole_gap + @first_wait.left + @first_wait.gain - @share * moment
}

fn Progress.overtaken_after(self, turns: i128, most: Size) -> Size {
  require 0 <= turns <= Size.largest()

  is_due = @is_present and @turns_over == 0 and @first_wait.left <= 0
  if is_due { Size(min(@first_wait.overtaken + turns, most)) } else { 0 }
}

fn Progress.wait_at(self, moment: i128, overtaken: Size) -> Wait {
  proved require 0 <= moment <= whole_round
  proved require not @is_present or least_balance <= @balance_at(moment) <= most_balance

  // A list that has had nothing to show had no say in the moment, and has no turns to make up.
  balance = if @is_present {
    @balance_at(moment)
  } else {
    @balance_at(moment).clamp(0, most_balance)
  }

  left = min((balance - @first_wait.gain).clamp(0, whole_gap - 1), balance)
  Wait { left: Int(left), gain: Int(balance - left), overtaken }
}
