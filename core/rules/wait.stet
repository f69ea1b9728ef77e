// How far each list in a ratio has got with its wait. Only claims use this.

part of wait

// A list waited `first_wait` for its first turn of the round, and `turns_over` have been taken or
// passed over since.
pub spec data Waiting { share: Int, first_wait: Int, turns_over: Int }

// What's left of the wait for its next turn at a moment, which is negative if that turn is overdue.
// A round has a gap for each of the list's shares, and ends at the moment `whole_wait`.
pub spec fn Waiting.left_at(self, moment: Int) -> Int {
  @turns_over * whole_wait + @first_wait - @share * moment
}

// Whether a moment is in the round, and after each turn that's over.
pub spec fn is_after_turns(lists: [Waiting], moment: Int) -> Bool {
  moment >= 0 and every list in lists { list.left_at(moment) < whole_wait }
}

// Whether each list waited half a gap for its first turn, as in a new feed.
pub spec fn are_as_new(lists: [Waiting]) -> Bool {
  every list in lists { list.first_wait == half_wait }
}
