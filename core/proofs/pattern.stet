// Shows that a schedule has just the turns that its pattern gives.

part of pattern

// Whether it has a pattern's pins, and the same round, with the runs or shares that `round` has.
internal spec fn Schedule.is_made_from(self, pattern: Pattern, round: Pattern) -> Bool {
  pattern.is_valid_for(@timetables.size)
    and @pins == pattern.pins
    and pattern.has_same_round(round)
    and @has_round_of(round)
}

internal spec fn Schedule.has_round_of(self, pattern: Pattern) -> Bool {
  pattern.is_valid_for(@timetables.size)
    and (if @total_share is some(total) {
      pattern.order is :spread and total == pattern.round_size()
    } else {
      pattern.order is :as_written
    })
    and every source, timetable in @timetables {
      pattern.gives(source, timetable, @ticks_in_place())
    }
}

// A list that isn't in a ratio counts as having the wait that it would start one with.
internal spec fn wait_in(timetable: Timetable) -> Wait { timetable.first_wait() else new_wait }

internal spec fn Schedule.is_as_new(self) -> Bool {
  every timetable in @timetables { wait_in(timetable) == new_wait }
}

internal spec fn Schedule.ticks_in_place(self) -> Int {
  if @is_as_new() { 1 } else { fine_ticks }
}

// What has_same_round returns.
internal spec fn Schedule.is_in_step_with(self, other: Schedule) -> Bool {
  total = @total_share else return other.total_share is none and @timetables == other.timetables
  other_total = other.total_share else return false
  (total == 0) == (other_total == 0)
    and @timetables.size == other.timetables.size
    and every source, timetable in @timetables {
      timetable.turns * other_total == other.timetables[source].turns * total
    }
}

spec fn Pattern.gives(self, source: Int, timetable: Timetable, ticks_in_place: Int) -> Bool {
  timetable.turns == @share(source) and match @order {
    :as_written => timetable.ticks == @counts.size and timetable.has_runs(runs_of(@counts, source))
    :spread => timetable.ticks == ticks_in_place * @round_size()
      and timetable.first_wait() is some(wait)
      and (timetable.turns > 0 or wait == new_wait)
  }
}

// Each `(tick, count)` of one source.
spec fn runs_of(counts: [(Int, Int)], source: Int) -> [(Int, Int)] {
  claim result.sum(run => run.1) == share_in(counts, source)

  last = counts.last() else return []
  earlier = runs_of(counts[..counts.size - 1], source)
  if last.0 == source { earlier + [(counts.size - 1, last.1)] } else { earlier }
}

internal proof fn Schedule.keeps_ticks(
  self,
  pattern: Pattern,
  source: Int,
  turn: Int,
  lists: [Waiting],
) {
  require lists.size == @timetables.size
  require every at, list in lists { list.first_wait == wait_in(@timetables[at]) }
  require @has_round_of(pattern), 0 <= source < @timetables.size, 0 <= turn < pattern.share(source)
  claim @timetables[source].due_at(turn) == pattern.tick_of(source, turn, lists)

  if pattern.order is :as_written {
    @timetables[source].falls_in_run(runs_of(pattern.counts, source), turn)
    finds_same_run(pattern.counts, source, turn)
  } else {
    prove are_as_new(lists) == @is_as_new()
    @timetables[source].falls_at_aim(turn)
  }
}

proof fn finds_same_run(counts: [(Int, Int)], source: Int, turn: Int) {
  require 0 <= turn < share_in(counts, source)
  claim tick_in(runs_of(counts, source), turn) == run_with(counts, source, turn)

  earlier = counts[..counts.size - 1]
  if turn < share_in(earlier, source) { finds_same_run(earlier, source, turn) }
}

// Comparing the schedules is a way to compare the rounds.
internal proof fn Schedule.compares_rounds(
  self,
  pattern: Pattern,
  other: Schedule,
  others: Pattern,
) {
  require @has_round_of(pattern), other.has_round_of(others)
  require @timetables.size == other.timetables.size
  claim @is_in_step_with(other) == pattern.has_same_round(others)

  // Each run of a cycle can be read back from its source's timetable.
  if @is_in_step_with(other) and pattern.order is :as_written {
    prove every at, pair in pattern.counts { others.counts[at] == pair } by {
      own = runs_of(pattern.counts, pair.0)
      @timetables[pair.0].has_only_these_runs(own, runs_of(others.counts, pair.0))
      lists_each_run(pattern.counts, pair.0)
      lists_each_run(others.counts, pair.0)
    }
  }
}

// Patterns with the same round can stand in for each other.
internal proof fn Pattern.compares_alike(self, a: Pattern, b: Pattern) {
  require a.has_same_round(b)
  claim @has_same_round(a) == @has_same_round(b)
}

// A ratio's timetables repeat after a round of any shares in the same proportion.
internal proof fn Schedule.has_period(self, pattern: Pattern, round: Pattern, mixed: Int) {
  require @is_made_from(pattern, round), pattern.is_ratio()
  require 0 <= mixed < @timetables.size, @timetables[mixed].turns > 0

  spec period = @ticks_in_place() * pattern.round_size()
  claim period > 0 and pattern.share(mixed) > 0
  claim every source, timetable in @timetables {
    timetable.first_wait() is some(wait)
      and (wait == new_wait or period >= fine_ticks)
      and pattern.share(source) >= 0
      and period * timetable.turns == pattern.share(source) * timetable.ticks
  }
}

// Shares in the same proportion mix the same lists, with the same gaps.
internal proof fn Pattern.mixes_alike(
  self,
  other: Pattern,
  source_count: Int,
  source: Int,
  gap: Int,
) {
  require @has_same_round(other), @is_valid_for(source_count), other.is_valid_for(source_count)
  require @gives_one_in(gap, source)
  claim other.gives_one_in(gap, source) and @mixes_same_lists(other) and other.round_size() > 0

  prove other.round_size() > 0
  prove @share(source) * other.round_size() == other.share(source) * @round_size()
  prove @round_size() * other.share(source) <= gap * @share(source) * other.share(source)
}

internal proof fn Pattern.divides_alike(
  self,
  alike: Pattern,
  source_count: Int,
  most: Int,
  source: Int,
  per: Int,
  other: Int,
) {
  require @has_same_round(alike), @is_valid_for(source_count), alike.is_valid_for(source_count)
  require @gives_at_most(most, source, per, other)
  claim alike.gives_at_most(most, source, per, other)
  claim 0 <= source < source_count and 0 <= other < source_count
}

proof fn lists_each_run(counts: [(Int, Int)], source: Int) {
  claim every run in runs_of(counts, source) {
    0 <= run.0 < counts.size and counts[run.0].0 == source and counts[run.0].1 == run.1
  }

  claim every at, pair in counts {
    if pair.0 == source {
      any run in runs_of(counts, source) { run.0 == at }
    }
  }

  if counts.size > 0 { lists_each_run(counts[..counts.size - 1], source) }
}

internal proof fn Pattern.shares_add_up(self, source_count: Int) {
  require @is_valid_for(source_count), source_count >= 0
  claim range_list(0, source_count).sum(source => @share(source)) == @round_size()

  counts_add_up(@counts, source_count)
}

proof fn counts_add_up(counts: [(Int, Int)], source_count: Int) {
  require every pair in counts { 0 <= pair.0 < source_count }
  claim range_list(0, source_count).sum(source => share_in(counts, source))
    == counts.sum(pair => pair.1)

  if counts.last() is some(last) {
    earlier = counts[..counts.size - 1]
    counts_add_up(earlier, source_count)
    sum_differs_at(
      range_list(0, source_count),
      last.0,
      source => share_in(counts, source),
      source => share_in(earlier, source),
    )
  }
}

internal proof fn Pattern.reach_has_room(self, source_count: Int, source: Int, turns: Int) {
  require @is_valid_for(source_count), 0 <= source < source_count, turns >= 0
  claim @reach(source, turns) >= turns

  in_rounds = (if @share(source) > 0 { turns / @share(source) + 2 } else { 0 }) * @round_size()

  pins_leave_room(@pins, source, turns, in_rounds)
}

proof fn pins_leave_room(pins: [Every], source: Int, turns: Int, in_rounds: Int) {
  require every pin in pins { pin.period >= 2 }
  require turns >= 0, is_pinned(pins, source) or in_rounds >= turns
  claim reach_under(pins, source, turns, in_rounds) >= turns

  if pins.last() is some(pin) and pin.source != source {
    pins_leave_room(pins[..pins.size - 1], source, turns, in_rounds)
  }
}
