// What a ratio hands to the next, as NOTES.md gives it. Only claims use this.

part of wait

// A list waited `first_wait` for its first turn of the round, and `turns_over` have been taken or
// passed over since. It `is_present` unless it has had nothing to show since the ratio was set.
pub spec data Waiting { share: Int, first_wait: Wait, turns_over: Int, is_present: Bool }

// What's left of the wait for its next turn at a moment, plus its gain. A round has a gap for each
// of the list's shares, and ends at the moment `whole_round`.
pub spec fn Waiting.balance_at(self, moment: Int) -> Int {
  @turns_over * whole_gap + @first_wait.left + @first_wait.gain - @share * moment
}

// Whether this is the wait that one of these lists takes into a new ratio.
pub spec fn Waiting.carries_over(self, wait: Wait, lists: [Waiting]) -> Bool {
  reached = @balance_at(moment_reached(lists))
  balance = if @is_present { reached } else { max(min(reached, most_balance), 0) }
  wait.left + wait.gain == balance
    and wait.left == min(max(min(balance - @first_wait.gain, whole_gap - 1), 0), balance)
    and wait.overtaken == @overtaken_among(lists)
}

// The moment that the turns so far have brought the round to.
pub spec fn moment_reached(lists: [Waiting]) -> Int {
  opaque

  shares = present_share(lists)
  if shares <= 0 or is_held_up(lists) { return earliest_moment(lists) }
  by_turns = (present_turns(lists) * whole_round + shares - 1) / shares
  max(min(by_turns, latest_moment(lists)), earliest_moment(lists))
}

// The first moment at which no list that's present has too high a balance.
pub spec fn earliest_moment(lists: [Waiting]) -> Int {
  claim result >= 0

  list = lists.last() else return 0
  others = earliest_moment(lists[..lists.size - 1])
  if not list.is_present or list.share <= 0 { return others }
  max(others, (list.balance_at(0) - most_balance + list.share - 1) / list.share)
}

// The last at which none has too low a one.
pub spec fn latest_moment(lists: [Waiting]) -> Int {
  claim result <= whole_round

  list = lists.last() else return whole_round
  others = latest_moment(lists[..lists.size - 1])
  if not list.is_present or list.share <= 0 { return others }
  min(others, (list.balance_at(0) - least_balance) / list.share)
}

// Whether it was due when the round began, and has yet to have its turn.
pub spec fn Waiting.is_due(self) -> Bool { @turns_over == 0 and @first_wait.left <= 0 }

spec fn Waiting.overtaken_among(self, lists: [Waiting]) -> Int {
  if @is_present and @is_due() {
    min(@first_wait.overtaken + present_turns(lists), lists.size)
  } else {
    0
  }
}

spec fn is_held_up(lists: [Waiting]) -> Bool {
  any list in lists { list.overtaken_among(lists) == lists.size }
}

spec fn present_share(lists: [Waiting]) -> Int {
  lists.sum(list => if list.is_present { list.share } else { 0 })
}

spec fn present_turns(lists: [Waiting]) -> Int {
  lists.sum(list => if list.is_present { list.turns_over } else { 0 })
}

// Whether each list began the round as it would in a new feed.
pub spec fn are_as_new(lists: [Waiting]) -> Bool {
  every list in lists { list.first_wait == new_wait }
}
