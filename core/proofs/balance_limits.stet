// Shows that there's always a moment at which every list's balance is within its limits.

part of wait

pub spec fn as_waiting(lists: [Progress]) -> [Waiting] {
  lists.map(list => Waiting {
    share: list.share,
    first_wait: list.first_wait,
    turns_over: list.turns_over,
    is_present: list.is_present,
  })
}

pub spec fn total_share(lists: [Waiting]) -> Int { lists.sum(list => list.share) }

pub spec fn are_sound(lists: [Waiting]) -> Bool {
  every list in lists { 0 <= list.turns_over <= list.share }
}

// How long it is from a moment until the one that the list's next turn aims for.
internal spec fn Waiting.left_at(self, moment: Int) -> Int {
  @turns_over * whole_gap + max(@first_wait.left, 0) - @share * moment
}

internal spec fn Waiting.is_in_step_at(self, moment: Int) -> Bool {
  least_balance <= @balance_at(moment) <= most_balance
}

// Three moments around the end of the frozen part. No turn that's to come aims for one before
// `from`, and each that's over aimed for one before `to`.
pub spec data Instant { from: Int, now: Int, to: Int }

internal spec fn Waiting.is_at(self, instant: Instant) -> Bool {
  @left_at(instant.from) >= 0 and @is_in_step_at(instant.now) and @left_at(instant.to) < whole_gap
}

// Whether they're within about a place of each other, in a round of this many. The extra sixteenth
// of a place covers rounding them to moments.
pub spec fn Instant.is_brief(self, places: Int) -> Bool {
  0 <= @from <= @now <= min(@to, whole_round)
    and places * (@to - @from) <= whole_round + whole_round / 16
}

// How far a round can get while a list is due, in 64ths of a place. That list's turn is in one of
// the first two ticks, which are a sixteenth of a place each, and so make 8. Rounding their end up
// to a moment adds at most 1, since even in the longest round a place has 64 moments.
const start_in_64ths = 9

// Whether a round of this many places has got no further than that.
pub spec fn Instant.is_at_start(self, places: Int) -> Bool {
  64 * places * @now <= start_in_64ths * whole_round
}

pub spec fn are_at(lists: [Waiting], instant: Instant) -> Bool {
  are_sound(lists) and instant.is_brief(total_share(lists)) and every list in lists {
    list.is_at(instant) and (instant.is_at_start(total_share(lists)) or not list.is_due())
  }
}

pub proof fn has_moment(lists: [Waiting], moment: Int) {
  require 0 <= moment <= whole_round, every list in lists { list.is_in_step_at(moment) }
  claim earliest_moment(lists) <= moment <= latest_moment(lists)

  if lists.size > 0 { has_moment(lists[..lists.size - 1], moment) }
}

proof fn keeps_balances(lists: [Waiting], moment: Int) {
  require are_sound(lists), earliest_moment(lists) <= moment <= latest_moment(lists)
  claim every list in lists { list.is_in_step_at(moment) or not list.is_present }

  if lists.size > 0 { keeps_balances(lists[..lists.size - 1], moment) }
}

// So the moment that a new ratio goes by is one of those.
proof fn reaches_sound_moment(lists: [Waiting], instant: Instant) {
  require are_at(lists, instant)
  claim moment_reached(lists) >= 0
  claim every list in lists {
    list.is_in_step_at(moment_reached(lists)) or not list.is_present
  }

  has_moment(lists, instant.now)
  keeps_balances(lists, moment_reached(lists))
}

proof fn sums_are_in_order(lists: [Waiting]) {
  require are_sound(lists)
  claim 0 <= present_turns(lists) <= present_share(lists) <= total_share(lists)
  claim every list in lists {
    list.share <= if list.is_present { present_share(lists) } else { total_share(lists) }
  }

  if lists.size > 0 { sums_are_in_order(lists[..lists.size - 1]) }
}
