// Which item goes where, worked out from the lists' sizes alone.

part rules/layout
part proofs/layout
part proofs/reweave
part proofs/order
part proofs/stock
part proofs/size
part proofs/turns
part proofs/reach
part proofs/longest_wait_in_layout
part proofs/proportion_in_layout
part proofs/choice

import ./history { History }
import ./merge { Lane, Merge, Turn }
import ./pattern { Every, Pattern, Schedule, Standing, is_pinned, wait_in, whose_turn_under }
import ./plan { Plan }
import ./playlist { Playlist, Showing, WhenExhausted }
import ./presence { Presence }
import ./problem { Problem }
import ./rules/slot { Slot, round_start }
import ./timetable { instant_is_brief, instant_of }
import ./wait {
  Instant, Pair, Progress, Snapshot, Tally, Waiting, lists_of, total_places, turns_since,
  whole_round, are_as_new, are_at, as_waiting, carry_over, earliest_moment, has_moment,
  latest_moment, new_wait, total_share,
}

// What a layout needs to know about a list. Its size is checked when it's given to a layout.
pub data Extent { size: Int, when_exhausted: WhenExhausted = :drops_out }

// Where the item at some position comes from: a list, and an index in it. `occurrence` counts the
// times that the item has appeared earlier in the feed, so it's 0 until the list starts again.
pub data Origin { source: Int, index: Int, occurrence: Int = 0 }

// The positions of a feed without its items, for lists that are kept elsewhere.
pub type Layout {
  sources: List<Playlist>,
  schedule: Schedule,
  history: History,
  end: Size,
  frozen_size: Size,
  presences: List<Presence>,
  // Only the proofs need these: the pattern that was given last, the one that began its round, and
  // where that round stood when the latest plan began.
  pattern: ProofOnly<Pattern>,
  round: ProofOnly<Pattern>,
  resumed_after: ProofOnly<Slot>,
}
  claim @schedule.is_made_from(@pattern, @round) and is_planned(@history, @schedule, @resumed_after)
  claim @schedule.fits(@sources.size) and supplies_match(@history, @sources)
  claim @history.latest_start() <= @frozen_size <= @end and is_end(@history, @sources, @end)
  claim every at, timetable in @schedule.timetables {
    @history.turns_in_round(at) == timetable.turns
  }

  claim @presences.size == @sources.size
    and every at, presence in @presences { presence.shown_before <= @history.shown_at_start(at) }

  // Only frozen turns came before a list's last change.
  claim every at, source in @sources { source.last_change.shown <= @history.shown_at_start(at) }

pub fn Layout.new(extents: [Extent], pattern: Pattern) -> Layout fails Problem {
  claim succeeds
    == (pattern.is_valid_for(extents.size)
      and every extent in extents { 0 <= extent.size <= Size.largest() })
  claim if succeeds {
    result.frozen() == 0 and every source: Int { result.extent(source) == extents.get(source) }
  }

  claim if succeeds { result.has_no_withdrawals() }
  claim if succeeds {
    result.pattern_in_force() == pattern and result.has_started(pattern) and result.waits_afresh()
  }

  for source, extent in extents {
    invariant every earlier in extents[..source] { 0 <= earlier.size <= Size.largest() }

    if extent.size < 0 { fail :negative_size(source) }
    if extent.size > Size.largest() { fail :list_too_long(source) }
  }

  schedule = pattern.schedule(extents.size)
  sources = extents.map(extent => Playlist.new(extent.size, extent.when_exhausted))
  zeros = List.filled(sources.size, Size(0))
  history = History.new(sources.size, plan_for(schedule, sources, shown: zeros, missed: zeros))
  layout = Layout {
    end: end_of(history, sources),
    sources,
    schedule,
    history,
    frozen_size: 0,
    presences: List.filled(sources.size, Presence { shown_before: 0 }),
    pattern: proof_only(pattern),
    round: proof_only(pattern),
    resumed_after: proof_only(round_start()),
  }

  proof layout.resumes_at_start()
  layout
}

// Returns the number of positions. That's none if the feed goes on for all 2^56 that there can be,
// as it does when a list repeats and none ends it.
pub fn Layout.size(self) -> Size? {
  if @end < Size.largest() { @end } else { none }
}

// The number of lists.
pub spec fn Layout.source_count(self) -> Int {
  claim every source: Int { (@extent(source) is not none) == (0 <= source < result) }

  @sources.size
}

// Returns the number of positions that can no longer change.
pub fn Layout.frozen(self) -> Size { @frozen_size }

// Returns what's known of one list, or none if there's no such source.
pub fn Layout.extent(self, source: Int) -> Extent? {
  own = try @sources.get(source)
  Extent { size: own.size(), when_exhausted: own.when_exhausted }
}

// Whether an item has been withdrawn. One that doesn't exist hasn't.
pub fn Layout.is_withdrawn(self, source: Int, index: Int) -> Bool {
  own = @sources.get(source) else return false
  own.is_withdrawn(index)
}

// Returns how many of a list's items have been withdrawn, or none if there's no such source.
pub fn Layout.withdrawn_count(self, source: Int) -> Size? {
  own = try @sources.get(source)
  own.withdrawn_count()
}

// Returns where a position's item comes from, or none if the feed has no such position.
pub fn Layout.locate(self, position: Int) -> Origin? {
  claim never panics
  claim terminates
  claim (result is not none) == (0 <= position < (@size() else Size.largest()))
  claim if result is some(origin) { @shows(position, origin) }

  if not 0 <= position < @end { return none }
  turn = @history.turn_at(position)
  showing = @sources[turn.source].showing_at(turn.number)
  Origin { source: turn.source, index: showing.index, occurrence: showing.occurrence }
}

// Returns where an item appears, or none if it doesn't.
pub fn Layout.position_of(self, origin: Origin) -> Size? {
  claim never panics
  claim terminates
  claim if result is some(position) { @shows(position, origin) }
  claim every position: Int {
    if @shows(position, origin) { result == position }
  }

  source = try @sources.get(origin.source)
  showing = Showing { index: try Size.of(origin.index), occurrence: try Size.of(origin.occurrence) }
  position =
    @history.position_of(Turn { source: origin.source, number: try source.turn_of(showing) })
  if position < @end { Size(position) } else { none }
}

// Fixes the first `count` positions for good. Those that are already frozen stay so.
pub fn Layout.freeze(edit self, count: Int) fails Problem {
  claim fails == not 0 <= count <= ((old self).size() else Size.largest())
  claim identical(self, Layout {
    ..old self,
    frozen_size: if fails { old @frozen_size } else { max(old @frozen_size, count) },
  })

  if not 0 <= count <= @end { fail :cannot_freeze(count) }
  @frozen_size = max(@frozen_size, count)
}

// Records that a list has `count` more items at its end, and reweaves what isn't frozen.
pub fn Layout.grow(edit self, source: Int, count: Int) fails Problem {
  claim succeeds
    == ((old self).extent(source) is some(extent) and 0 <= count <= Size.largest() - extent.size)
  claim if fails { identical(self, old self) }
  claim if succeeds {
    every other: Int {
      if (old self).extent(other) is some(was) {
        @extent(other) is some(now)
          and now.when_exhausted == was.when_exhausted
          and now.size == was.size + if other == source { count } else { 0 }
      } else {
        @extent(other) is none
      }
    }
  }

  claim @frozen() == (old self).frozen()
  claim every position in 0..@frozen() { @locate(position) == (old self).locate(position) }
  claim @pattern_in_force() == (old self).pattern_in_force()
  claim @carries_on_from(old self) and @has_withdrawals_of(old self)

  if not 0 <= source < @sources.size { fail :unknown_source(source) }
  if count < 0 { fail :negative_size(source) }
  if count > Size.largest() - @sources[source].size() { fail :list_too_long(source) }
  if count > 0 { @reweave(:grow(source, count)) }
}

// Withdraws `count` of a list's items from `index` on, and reweaves what isn't frozen. They keep
// their indexes and any frozen positions.
pub fn Layout.withdraw(edit self, source: Int, index: Int, count: Int) fails Problem {
  claim succeeds
    == ((old self).extent(source) is some(extent)
      and index >= 0
      and 0 <= count <= extent.size - index)
  claim if fails or (old self).has_withdrawn(source, index, index + count) {
    identical(self, old self)
  }

  claim if succeeds { @has_withdrawn_more(old self, source, index, count) }
  claim every other: Int { @extent(other) == (old self).extent(other) }
  claim @frozen() == (old self).frozen()
  claim every position in 0..@frozen() { @locate(position) == (old self).locate(position) }
  claim @pattern_in_force() == (old self).pattern_in_force()
  claim @keeps_place_of(old self)

  if not 0 <= source < @sources.size { fail :unknown_source(source) }
  if index < 0 or count < 0 { fail :negative_range(source) }
  if count > @sources[source].size() - index { fail :range_past_end(source) }
  if @sources[source].keeps_any(index, index + count) {
    @reweave(:withdraw(source, index, index + count))
  }
}

// Changes what a list does when it next runs out, and reweaves what isn't frozen. The list goes on
// from its last frozen item, and unless it repeats, shows only items that have never appeared.
pub fn Layout.set_when_exhausted(edit self, source: Int, when_exhausted: WhenExhausted)
    fails Problem {
  claim succeeds == ((old self).extent(source) is not none)
  claim if fails or (old self).extent(source)?.when_exhausted == when_exhausted {
    identical(self, old self)
  }

  claim if succeeds { @extent(source)?.when_exhausted == when_exhausted }
  claim @differs_in_choice_from(old self, source)

  if not 0 <= source < @sources.size { fail :unknown_source(source) }
  if when_exhausted != @sources[source].when_exhausted { @reweave(:choose(source, when_exhausted)) }
}

// Reweaves what isn't frozen by another pattern. The same runs, or shares in the same proportion,
// carry on. If one ratio replaces another, each list keeps the part of its wait that it has served.
// Any other cycle or ratio starts from its first turn.
pub fn Layout.set_pattern(edit self, pattern: Pattern) fails Problem {
  claim succeeds == pattern.is_valid_for((old self).source_count())
  claim if fails { identical(self, old self) }
  claim every source: Int { @extent(source) == (old self).extent(source) }
  claim @frozen() == (old self).frozen()
  claim every position in 0..@frozen() { @locate(position) == (old self).locate(position) }
  claim @has_withdrawals_of(old self)
  claim if succeeds { @has_switched_to(pattern, old self) }
  claim if pattern.means_same_as((old self).pattern_in_force()) {
    every position: Int { @locate(position) == (old self).locate(position) }
  }

  var schedule = pattern.schedule(@sources.size)
  proof schedule.compares_rounds(pattern, @schedule, @round)
  proof pattern.compares_alike(@pattern, @round)
  if not schedule.has_same_round(@schedule) {
    if @schedule.is_ratio() and schedule.is_ratio() {
      proof @waits_fit()
      schedule.set_waits(carry_over(@progress()), proof_only(pattern))
    }

    @reweave(:start_round(schedule, proof_only(pattern)))
  } else if schedule.pins != @schedule.pins {
    @reweave(:set_pins(schedule.pins, proof_only(pattern)))
  } else {
    @pattern = proof_only(pattern)
  }
}

// A change that has been checked, and that makes a difference.
type Change =
  | grow(source: Size, count: Size)
  | withdraw(source: Size, from: Size, to: Size)
  | choose(source: Size, when_exhausted: WhenExhausted)
  // The pattern has other `with_every`s, but its round carries on.
  | set_pins(pins: List<Every>, pattern: ProofOnly<Pattern>)
  // It has another cycle or ratio.
  | start_round(schedule: Schedule, pattern: ProofOnly<Pattern>)

// Makes a change at the end of the frozen part, and plans the rest of the feed again.
fn Layout.reweave(edit self, take change: Change) {
  proved require @allows(change)
  claim @frozen() == (old self).frozen()
  claim every position in 0..@frozen() { @locate(position) == (old self).locate(position) }
  claim @has_made(old change, old self)

  spec before = self
  shown = @history.shown_before(@frozen_size)

  // A round that carries on has already had some of each list's turns.
  starts_round = change is :start_round(_, _)
  missed = if starts_round {
    List.filled(shown.size, Size(0))
  } else {
    @history.missed_at(@frozen_size)
  }

  proof shown_items_exist(self, shown)
  proof @shown_adds_up(shown)
  proof if not starts_round { @hands_over_round(missed) }

  match take change {
    :grow(source, count) => @sources[source].grow(count, shown[source])
    :withdraw(source, from, to) => {
      @presences[source].before_withdrawal(@sources[source], shown[source])
      @sources[source].withdraw(from, to, shown[source])
    }
    :choose(source, choice) => @sources[source].set_when_exhausted(choice, shown[source])
    :set_pins(pins, pattern) => {
      @schedule.pins = pins
      @pattern = pattern
    }
    :start_round(schedule, pattern) => {
      @schedule = schedule
      @presences = shown.map(count => Presence { shown_before: count })
      @pattern = pattern
      @round = pattern
    }
  }

  plan = plan_for(@schedule, @sources, shown, missed)
  @history.hand_over(@frozen_size, shown, plan)
  @end = end_of(@history, @sources)
  @resumed_after =
    proof_only(if starts_round { round_start() } else { before.cursor_at(@frozen_size) })
  proof @locates_as(before)
  proof @resumes_at_start()
  proof if starts_round { @begins_round() }
}

// Returns how far each list has got through the round, at the end of the frozen part.
fn Layout.progress(self) -> List<Progress> {
  claim as_waiting(result) == @waits()

  missed = @history.missed_at(@frozen_size)
  List.filled_by(@sources.size, source => Progress {
    share: @schedule.timetables[source].turns,
    first_wait: @schedule.timetables[source].first_wait() else new_wait,
    turns_over: missed[source],
    is_present: @presences[source].is_present(@sources[source]),
  })
}

// Plans the rest of a feed in which each source has had `shown` turns.
fn plan_for(schedule: Schedule, sources: [Playlist], shown: [Size], missed: [Size]) -> Plan {
  proved require schedule.fits(sources.size)
  proved require shown.size == sources.size and missed.size == sources.size
  proved require every at, source in sources {
    shown[at] <= source.supply() and missed[at] <= schedule.timetables[at].turns
  }

  claim every at, timetable in schedule.timetables { result.turns_in_round(at) == timetable.turns }
  claim result.source_count() == sources.size
  claim every at, source in sources { result.supply(at) == source.supply() - shown[at] }
  claim result.has_pins(schedule.pins, shown.sum(), shown)
  claim every at, lane in result.merge.lanes {
    identical(lane.timetable, schedule.timetables[at]) and lane.missed == missed[at]
  }

  // A pin counts the places of the sources that flow around it from the start of the feed, so that
  // reweaving doesn't move it.
  var lanes = List<Lane>(), counted: i128 = 0
  for at, timetable in schedule.timetables {
    invariant lanes.size == at and counted == shown_under(schedule, [], shown, at)
    invariant every i, lane in lanes {
      identical(lane.timetable, schedule.timetables[i])
        and lane.missed == missed[i]
        and lane.supply == if lane.timetable.turns > 0 { sources[i].supply() - shown[i] } else { 0 }
    }

    is_merged = timetable.turns > 0
    supply = if is_merged { sources[at].supply() - shown[at] } else { 0 }
    lanes.push(Lane { timetable, supply, missed: missed[at] })
    if is_merged { counted += shown[at] }
  }

  var plan = Plan.new(Merge.new(lanes))
  for at, pin in schedule.pins {
    invariant every i, source in sources {
      plan.supply(i)
        == if schedule.timetables[i].turns > 0 or is_pinned(schedule.pins[..at], i) {
          source.supply() - shown[i]
        } else {
          0
        }
    }

    invariant counted == shown_under(schedule, schedule.pins[..at], shown, shown.size)
    invariant plan.has_pins(schedule.pins[..at], counted, shown)

    proof counts_next_pin(schedule, shown, at, shown.size)
    counted += shown[pin.source]
    supply = sources[pin.source].supply() - shown[pin.source]
    between = pin.period - 1
    plan.add_pin(pin.source, supply, between, lead: Size(between - counted % pin.period))
  }

  proof counts_all_pins(schedule, shown, shown.size)
  plan
}

// The feed stops at the first turn that a list which ends it can't fill. That's the extra turn at
// the end of such a list's supply.
fn end_of(history: History, sources: [Playlist]) -> Size {
  proved require supplies_match(history, sources)
  proved require every at, source in sources {
    if has_end_marker(source) { history.shown_at_start(at) <= source.item_turns() }
  }

  claim is_end(history, sources, result)

  limit = min(history.size(), Size.largest())
  ending = sources.map(
    source => source.when_exhausted is :ends_feed and source.item_turns() < Size.largest()
  )
  Size(min(limit, history.first_last_turn(ending) else limit))
}
