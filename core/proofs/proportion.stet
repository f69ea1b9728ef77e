// Shows that two lists keep the proportion that their shares give them.
//
// Each of a list's positions adds a gap to its balance, and time takes its share off again. The
// time is the same for both lists, and each balance stays within 3 gaps of where it was.

part of wait

// Two lists, and how many positions each has had since the count began.
pub spec data Pair { own: Waiting, other: Waiting, own_places: Int, other_places: Int }

// Whether both are in the ratio, which gives the first at most `most` turns to `per` of the
// other's.
pub spec fn Pair.has_shares(self, most: Int, per: Int) -> Bool {
  @own.share > 0 and @other.share > 0 and per > 0 and @own.share * per <= @other.share * most
}

// Each is below 0 by the turns that time has given its list by a moment, give or take its balance
// when the count began. That's taken to be the least for the first list, and the most for the
// other.
pub spec fn Pair.own_at(self, moment: Int) -> Int {
  @own.balance_at(moment) - @own_places * whole_gap - least_balance
}

pub spec fn Pair.other_at(self, moment: Int) -> Int {
  @other.balance_at(moment) - @other_places * whole_gap - most_balance
}

// `since` is the moment at which the count began, or 0 if that was under an earlier ratio.
pub spec fn Pair.is_in_proportion(self, most: Int, per: Int, since: Int) -> Bool {
  opaque

  @other_places >= 0
    and @other_at(since) * most <= @own_at(since) * per
    and (since <= 0 or @own_at(since) >= 0)
}

// Under one ratio, their positions are their turns.
pub proof fn Pair.stays_in_proportion(
  self,
  before: Pair,
  rounds: Int,
  most: Int,
  per: Int,
  since: Int,
  same_moment: Int,
) {
  require before.is_in_proportion(most, per, since),
    rounds >= 0,
    same_moment == since - rounds * whole_round
  require @own.share == before.own.share, @own.first_wait == before.own.first_wait
  require @other.share == before.other.share, @other.first_wait == before.other.first_wait
  require @own_places - before.own_places == turns_since(before.own, @own, rounds)
  require @other_places - before.other_places == turns_since(before.other, @other, rounds)
  require @other_places >= before.other_places
  claim @is_in_proportion(most, per, same_moment)

  prove @own_at(same_moment) == before.own_at(since)
    and @other_at(same_moment) == before.other_at(since)
}

// A new ratio starts each with the balance that it had at one moment of the last.
pub proof fn Pair.hands_on_proportion(
  self,
  next: Pair,
  lists: [Waiting],
  instant: Instant,
  other: Int,
  most: Int,
  per: Int,
  since: Int,
) {
  require @is_in_proportion(most, per, since),
    @has_shares(most, per),
    @own.is_present,
    @other.is_present
  require are_at(lists, instant), 0 <= other < lists.size, lists[other] == @other
  require @own.carries_over(next.own.first_wait, lists),
    @other.carries_over(next.other.first_wait, lists)
  require next.own.turns_over == 0, next.other.turns_over == 0
  require next.own_places == @own_places, next.other_places == @other_places
  claim next.is_in_proportion(most, per, 0)

  // That moment leaves both balances within their limits.
  reaches_sound_moment(lists, instant)
  moment = moment_reached(lists)
  @is_in_proportion_at(moment, most, per, since)
}

pub proof fn Pair.ends_in_proportion(self, now: Int, most: Int, per: Int, since: Int) {
  require @is_in_proportion(most, per, since), @has_shares(most, per)
  require now >= 0, @own.is_in_step_at(now), @other.is_in_step_at(now)
  claim (@own_places - 3) * per <= (@other_places + 3) * most

  @is_in_proportion_at(now, most, per, since)
  prove @own_at(now) * per <= (3 - @own_places) * whole_gap * per
  prove @other_at(now) * most >= (-3 - @other_places) * whole_gap * most
}

proof fn Pair.is_in_proportion_at(self, moment: Int, most: Int, per: Int, since: Int) {
  require @is_in_proportion(most, per, since), @has_shares(most, per)
  require moment >= 0, @other.is_in_step_at(moment)
  claim @other_at(moment) * most <= @own_at(moment) * per and @other_places >= 0

  if moment >= since {
    prove @own.share * per * (moment - since) <= @other.share * most * (moment - since)
  } else {
    prove most > 0 and @other_at(moment) <= 0 <= @own_at(moment)
  }
}
