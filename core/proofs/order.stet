// Shows that each list goes through its items in order, lap after lap.

part of layout

// What the reader has seen of a list is the turns that it has had.
proof fn Layout.counts_turns(self, position: Int, source: Int) {
  require 0 <= position <= @end, 0 <= source < @sources.size
  claim @history.is_count_before(position, source, @places_before(position, source))
  decreases position

  if position == 0 {
    prove every n in 0..@history.supply(source) { @history.place(source, n) >= 0 }
  } else if @locate(position - 1) is some(origin) {
    @counts_turns(position - 1, source)
    turn = @sources[origin.source].turn_for(origin.index, origin.occurrence)
    @history.counts_past(origin.source, turn, source, @places_before(position - 1, source))
  }
}

// An item is shown on its list's next turn.
proof fn Layout.shows_next_turn(self, position: Int, origin: Origin) {
  require @shows(position, origin)
  claim @sources[origin.source].turn_for(origin.index, origin.occurrence)
    == @places_before(position, origin.source)

  @counts_turns(position, origin.source)
  turn = @sources[origin.source].turn_for(origin.index, origin.occurrence)
  @history.counts_past(origin.source, turn, origin.source, @places_before(position, origin.source))
}

proof fn Layout.showed_last_turn(self, position: Int, source: Int) {
  require 0 <= position <= @end, 0 <= source < @sources.size
  claim if @last_shown_before(position, source) is some(last) {
    @sources[source].has(last.index, last.occurrence)
      and last.occurrence <= Size.largest()
      and @sources[source].turn_for(last.index, last.occurrence) + 1
        == @places_before(position, source)
  } else {
    @places_before(position, source) == 0
  }

  decreases position

  if position > 0 and @locate(position - 1) is some(origin) {
    @showed_last_turn(position - 1, source)
    @shows_next_turn(position - 1, origin)
  }
}

pub proof fn Layout.shows_next_item(self, position: Int, origin: Origin) {
  require @shows(position, origin)

  spec own = @sources[origin.source]
  spec next = @next_index(position, origin.source)
  claim (next <= origin.index and @has_withdrawn(origin.source, next, origin.index))
    or (next <= origin.index
      and origin.occurrence == 0
      and (position < @frozen() or own.when_exhausted is not :repeats))
    or (origin.occurrence > 0
      and @has_withdrawn(origin.source, 0, origin.index)
      and (position < @frozen()
        or (own.when_exhausted is :repeats and @has_withdrawn(origin.source, next, own.size()))))

  @shows_next_turn(position, origin)
  @showed_last_turn(position, origin.source)
  if @last_shown_before(position, origin.source) is some(last) {
    own.goes_on_in_order(last.index, last.occurrence, origin.index, origin.occurrence)
    if position >= @frozen() {
      @history.counts_at_least_start(
        position,
        origin.source,
        @places_before(position, origin.source),
      )
    }
  } else {
    own.starts_in_order(origin.index, origin.occurrence)
  }
}

// An item's appearances so far are those that were due on its list's turns so far.
proof fn Layout.counts_appearances(self, position: Int, source: Int, index: Int) {
  require 0 <= position <= @end, 0 <= source < @sources.size, 0 <= index < @sources[source].size()

  spec own = @sources[source]
  spec times = @times_shown_before(position, source, index)
  spec turns = @places_before(position, source)
  claim times == 0 or (own.has(index, times - 1) and own.turn_for(index, times - 1) < turns)
  claim not own.has(index, times) or own.turn_for(index, times) >= turns

  decreases position

  own.has_item_for(index, 0)
  if position > 0 and @locate(position - 1) is some(origin) {
    @counts_appearances(position - 1, source, index)
    if origin.source == source {
      @shows_next_turn(position - 1, origin)
      earlier = @times_shown_before(position - 1, source, index)
      if origin.index == index {
        own.is_next_appearance(index, earlier, origin.occurrence)
        if own.has(index, times) { own.turns_are_apart(index, earlier, index, times) }
      } else if own.has(index, earlier) {
        own.turns_are_apart(index, earlier, origin.index, origin.occurrence)
      }
    }
  }
}

pub proof fn Layout.shows_next_appearance(self, position: Int, origin: Origin) {
  require @shows(position, origin)
  claim origin.occurrence == @times_shown_before(position, origin.source, origin.index)

  @shows_next_turn(position, origin)
  @counts_appearances(position, origin.source, origin.index)
  times = @times_shown_before(position, origin.source, origin.index)
  @sources[origin.source].is_next_appearance(origin.index, times, origin.occurrence)
}

// An item's appearances come in the order of their numbers.
pub proof fn Layout.shows_appearances_in_order(
  self,
  first: Int,
  a: Origin,
  second: Int,
  b: Origin,
) {
  require @shows(first, a), @shows(second, b), first < second
  claim a.source != b.source or a.index != b.index or a.occurrence < b.occurrence

  if a.source == b.source {
    own = @sources[a.source]
    own.turns_are_apart(b.index, b.occurrence, a.index, a.occurrence)
    @history.places_are_apart(
      b.source,
      own.turn_for(b.index, b.occurrence),
      a.source,
      own.turn_for(a.index, a.occurrence),
    )
  }
}

// Past the frozen part, only a list that repeats shows an item again.
pub proof fn Layout.repeats_for_a_reason(self, position: Int, origin: Origin) {
  require @locate(position) == origin, origin.occurrence > 0, position >= @frozen()
  claim @extent(origin.source)?.when_exhausted == :repeats

  own = @sources[origin.source]
  @history.counts_at_start(origin.source)
  if own.when_exhausted is not :repeats { own.shows_only_new(origin.index, origin.occurrence) }
}
