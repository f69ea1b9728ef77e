// What reweaving needs of a change, and what each change does.

part of layout

spec fn Layout.allows(self, change: Change) -> Bool {
  match change {
    :grow(source, count) =>
      source < @sources.size and count <= Size.largest() - @sources[source].size()
    :withdraw(source, _, to) => source < @sources.size and to <= @sources[source].size()
    :choose(source, _) => source < @sources.size
    :set_pins(pins, pattern) => {
      schedule = Schedule { ..@schedule, pins }
      schedule.fits(@sources.size) and schedule.is_made_from(pattern, @round)
    }
    :start_round(schedule, pattern) =>
      schedule.fits(@sources.size) and schedule.is_made_from(pattern, round: pattern)
  }
}

// Whether this is what a layout has become by a change.
spec fn Layout.has_made(self, change: Change, before: Layout) -> Bool {
  @sources.size == before.sources.size and match change {
    :grow(source, count) => @changes_only(source, before)
      and @sources[source].size() == before.sources[source].size() + count
      and @sources[source].when_exhausted == before.sources[source].when_exhausted
      and @has_withdrawals_of(before)
      and @carries_on_from(before)
    :withdraw(source, from, to) => @changes_only(source, before)
      and @sources[source].size() == before.sources[source].size()
      and @sources[source].when_exhausted == before.sources[source].when_exhausted
      and @has_withdrawn_more(before, source, from, to - from)
      and @keeps_place_of(before)
    :choose(source, choice) => @changes_only(source, before)
      and @sources[source].size() == before.sources[source].size()
      and @sources[source].when_exhausted == choice
      and @has_withdrawals_of(before)
      and @keeps_place_of(before)
    :set_pins(_, pattern) =>
      identical(@sources, before.sources) and @pattern == pattern and @carries_on_from(before)
    :start_round(schedule, pattern) => identical(@sources, before.sources)
      and identical(@schedule, schedule)
      and @pattern == pattern
      and @has_started(pattern)
  }
}

// Whether the pattern and all the other lists are as they were.
spec fn Layout.changes_only(self, source: Int, before: Layout) -> Bool {
  0 <= source < @sources.size == before.sources.size
    and @pattern == before.pattern
    and every other, list in @sources { other == source or identical(list, before.sources[other]) }
}
