// What a ratio hands to the next, as NOTES.md gives it. Only claims use this.

part of wait

// A list waited `first_wait` for its first turn of the round, and `turns_over` have been taken or
// passed over since. It `is_present` unless it has had nothing to show since the ratio was set.
pub spec data Waiting { share: Int, first_wait: Int, turns_over: Int, is_present: Bool }

// What's left of the wait for its next turn at a moment, which is negative if that turn is overdue.
// A round has a gap for each of the list's shares, and ends at the moment `whole_wait`.
pub spec fn Waiting.left_at(self, moment: Int) -> Int {
  @turns_over * whole_wait + @first_wait - @share * moment
}

// The wait that it takes into a new ratio.
pub spec fn Waiting.kept_at(self, moment: Int) -> Int {
  max(min(@left_at(moment), whole_wait - 1), 0)
}

// The moment that the turns so far have brought the round to, rounded up.
pub spec fn moment_reached(lists: [Waiting], uncounted: Int) -> Int {
  shares = present_share(lists)
  if shares <= 0 or is_held_up(lists) { return 0 }
  ((uncounted + present_turns(lists)) * whole_wait + shares - 1) / shares
}

// The turns that it leaves for later.
pub spec fn left_uncounted(lists: [Waiting], uncounted: Int) -> Int {
  if present_share(lists) <= 0 or is_held_up(lists) { uncounted + present_turns(lists) } else { 0 }
}

// Whether a list that was due when the round began has yet to have its turn.
spec fn is_held_up(lists: [Waiting]) -> Bool {
  any list in lists { list.is_present and list.left_at(0) == 0 }
}

spec fn present_share(lists: [Waiting]) -> Int {
  lists.sum(list => if list.is_present { list.share } else { 0 })
}

spec fn present_turns(lists: [Waiting]) -> Int {
  lists.sum(list => if list.is_present { list.turns_over } else { 0 })
}

// Whether each list waited half a gap for its first turn, as in a new feed.
pub spec fn are_as_new(lists: [Waiting]) -> Bool {
  every list in lists { list.first_wait == half_wait }
}
