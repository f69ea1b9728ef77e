// Shows that no series of changes upsets the proportion between two lists in a ratio.
// proportion.stet has the arithmetic, and this shows that a layout follows it.

part of layout

// At most `most` turns of `source` to `per` of `other`.
pub spec data Proportion { most: Int, source: Int, per: Int, other: Int }

// Whether two lists that haven't run out have kept within a proportion since `start`.
pub spec fn Layout.keeps_within(self, limit: Proportion, start: Layout, since: Int) -> Bool {
  @mixes_within(limit) and @pair(limit, start).is_in_proportion(limit.most, limit.per, since)
}

// Whether both have turns left, in a ratio that's within it.
pub spec fn Layout.mixes_within(self, limit: Proportion) -> Bool {
  @pattern.gives_at_most(limit.most, limit.source, limit.per, limit.other)
    and @has_turns_left(limit.source)
    and @has_turns_left(limit.other)
}

// The moment at which the frozen part ends.
pub spec fn Layout.last_moment(self) -> Int { @instant().now }

pub proof fn Layout.starts_within(self, limit: Proportion) {
  require @mixes_within(limit)
  claim @keeps_within(limit, self, @last_moment())

  @has_pair(limit, self)
}

pub proof fn Layout.stays_within(
  self,
  before: Layout,
  limit: Proportion,
  start: Layout,
  since: Int,
) {
  require before.keeps_within(limit, start, since), @mixes_within(limit)
  require @is_frozen_from(before) or @is_rewoven_from(before)
  claim @keeps_within(limit, start, @moment_after(before, since))

  @has_pair(limit, start)
  before.has_pair(limit, start)
  if @has_round_of(before) {
    @goes_on_within(before, limit, start, since)
  } else {
    @takes_over(before, limit.source)
    @takes_over(before, limit.other)
    before.pair(limit, start).hands_on_proportion(
      @pair(limit, start),
      before.waits(),
      before.instant(),
      limit.other,
      limit.most,
      limit.per,
      since,
    )
  }
}

pub proof fn Layout.ends_within(self, limit: Proportion, start: Layout, since: Int) {
  require @keeps_within(limit, start, since)
  claim (@frozen_places(limit.source) - start.frozen_places(limit.source) - 3) * limit.per
    <= (@frozen_places(limit.other) - start.frozen_places(limit.other) + 3) * limit.most

  @has_pair(limit, start)
  @pair(limit, start).ends_in_proportion(@last_moment(), limit.most, limit.per, since)
}

proof fn Layout.goes_on_within(self, before: Layout, limit: Proportion, start: Layout, since: Int) {
  require before.keeps_within(limit, start, since), @mixes_within(limit), @has_round_of(before)
  claim @pair(limit, start).is_in_proportion(limit.most, limit.per, @moment_after(before, since))

  rounds = @rounds_since(before)
  @has_pair(limit, start)
  @follows(before, limit.source)
  @follows(before, limit.other)
  prove @moment_after(before, since) == since - rounds * whole_round
  @pair(limit, start).stays_in_proportion(
    before.pair(limit, start),
    rounds,
    limit.most,
    limit.per,
    since,
    @moment_after(before, since),
  )
}

spec fn Layout.pair(self, limit: Proportion, start: Layout) -> Pair {
  absent = Waiting { share: 0, first_wait: new_wait, turns_over: 0, is_present: false }
  Pair {
    own: @waits().get(limit.source) else absent,
    other: @waits().get(limit.other) else absent,
    own_places: @frozen_places(limit.source) - start.frozen_places(limit.source),
    other_places: @frozen_places(limit.other) - start.frozen_places(limit.other),
  }
}

proof fn Layout.has_pair(self, limit: Proportion, start: Layout) {
  require @mixes_within(limit)

  spec pair = @pair(limit, start)
  claim 0 <= limit.source < @source_count() and 0 <= limit.other < @source_count()
  claim pair.has_shares(limit.most, limit.per) and pair.own.is_present and pair.other.is_present
  claim are_at(@waits(), @instant()) and @last_moment() >= 0
  claim pair.own.is_in_step_at(@last_moment()) and pair.other.is_in_step_at(@last_moment())

  @pattern.divides_alike(@round, @sources.size, limit.most, limit.source, limit.per, limit.other)
  @waits_fit()
  @counts_as_present(limit.source)
  @counts_as_present(limit.other)
}
