// Shows that a list's choice makes no difference until it runs out or would show an item again.

part of layout

pub proof fn Layout.agrees_until_run_out(self, before: Layout, source: Int, position: Int) {
  require @differs_in_choice_from(before, source), @frozen() <= position < Size.largest()
  require every earlier in @frozen()..=position {
    not @runs_out_at(earlier, source) and not before.runs_out_at(earlier, source)
  }

  claim every earlier in 0..=position { @locate(earlier) == before.locate(earlier) }
  claim @locate(position) is none or @cursor_at(position + 1) == before.cursor_at(position + 1)
  decreases position

  if position > @frozen() { @agrees_until_run_out(before, source, position - 1) }
  if position == @frozen() or @locate(position - 1) is not none {
    // Either may be the one that passes the list over, and the lemma starts from the other.
    prove @is_level_with(before, source, position) and before.is_level_with(self, source, position)
    if @takes_turns(position, source) or not before.takes_turns(position, source) {
      @fills_alike(before, source, position)
    } else {
      before.fills_alike(self, source, position)
    }
  }
}

// Whether two layouts, which may differ in one list's choice, have got to a position the same way.
spec fn Layout.is_level_with(self, other: Layout, source: Int, position: Int) -> Bool {
  @frozen() == other.frozen()
    and @frozen() <= position <= min(@end, other.end)
    and position < Size.largest()
    and (every earlier in 0..position { @locate(earlier) == other.locate(earlier) })
    and @cursor_at(position) == other.cursor_at(position)
    and @source_count() == other.source_count()
    and (every list in 0..@source_count() {
      @size_of(list) == other.size_of(list)
        and (list == source or @extent(list) == other.extent(list))
    })
    and @has_withdrawals_of(other)
    and @pattern == other.pattern
    and @round == other.round
    and every at, list in @waits() { list.first_wait == other.waits()[at].first_wait }
}

proof fn Layout.fills_alike(self, other: Layout, source: Int, position: Int) {
  require @is_level_with(other, source, position), not @runs_out_at(position, source)
  require other.is_level_with(self, source, position), not other.runs_out_at(position, source)
  require @takes_turns(position, source) or not other.takes_turns(position, source)
  claim @locate(position) == other.locate(position)
  claim @locate(position) is none or @cursor_at(position + 1) == other.cursor_at(position + 1)

  @gives_same_turn(other, source, position)
  @takes_its_turn(position)
  other.takes_its_turn(position)
  if @whose_turn(position) is some(list) and 0 <= list < @source_count() {
    @stands_alike(other, source, position, list)
  }

  if @locate(position) is some(own) and other.locate(position) is some(others) {
    @shows_same_item(other, source, position, own, others)
  }
}

proof fn Layout.gives_same_turn(self, other: Layout, source: Int, position: Int) {
  require @is_level_with(other, source, position), not @runs_out_at(position, source)
  require @takes_turns(position, source) or not other.takes_turns(position, source)

  spec turn = @whose_turn(position)
  spec next = @next_in_round(position)
  spec others_next = other.next_in_round(position)
  claim turn == other.whose_turn(position)
  claim next == others_next
    or (turn != next?.source and (turn is none or turn != others_next?.source))

  lists = @standings_at(position)
  others = other.standings_at(position)
  prove every at, list in lists {
    list == others[at] or (at == source and list.places == others[at].places and list.takes_turns)
  } by {
    @stands_alike(other, source, position, at)
  }

  if 0 <= source < @source_count() { @stands_alike(other, source, position, source) }
  @has_same_next(other, source, position)
  other.goes_round(position)
  if @takes_turns(position, source) == other.takes_turns(position, source) {
    prove lists == others
  } else {
    passes_over_one(
      @schedule.pins,
      position,
      lists,
      others,
      next?.source,
      others_next?.source,
      source,
    )
  }
}

// The round's next turn is the same, unless it's that of a list which only one of them passes over.
proof fn Layout.has_same_next(self, other: Layout, source: Int, position: Int) {
  require @is_level_with(other, source, position)
  require @takes_turns(position, source) or not other.takes_turns(position, source)
  claim @next_in_round(position) == other.next_in_round(position)
    or (@next_in_round(position)?.source == source and not other.takes_turns(position, source))

  @goes_round(position)
  other.goes_round(position)
  prove are_as_new(@waits()) == are_as_new(other.waits())
  if @next_in_round(position) is some(slot) {
    @stands_alike(other, source, position, slot.source)
    prove other.can_take(position, slot) == other.takes_turns(position, slot.source)
  }

  if other.next_in_round(position) is some(slot) {
    @stands_alike(other, source, position, slot.source)
    prove @can_take(position, slot)
  }
}

proof fn Layout.stands_alike(self, other: Layout, source: Int, position: Int, list: Int) {
  require @is_level_with(other, source, position), 0 <= list < @source_count()
  claim @places_before(position, list) == other.places_before(position, list)
  claim @stock_of(list) == other.stock_of(list)
  claim list == source or @takes_turns(position, list) == other.takes_turns(position, list)

  @has_same_past(other, position, list)
  @has_no_fewer_unseen(other, list, @size_of(list))
  other.has_no_fewer_unseen(self, list, @size_of(list))
}

// Each shows the list's next item that isn't withdrawn, or else its first new one.
proof fn Layout.shows_same_item(
  self,
  other: Layout,
  source: Int,
  position: Int,
  own: Origin,
  others: Origin,
) {
  require @is_level_with(other, source, position), own.source == others.source
  require @locate(position) == own, other.locate(position) == others
  require other.is_level_with(self, source, position)
  require own.source != source or (own.occurrence == 0 and others.occurrence == 0)
  claim own == others

  @has_same_past(other, position, own.source)
  @shows_next_item(position, own)
  other.shows_next_item(position, others)
  @shows_no_withdrawn_item(position, own)
  other.shows_no_withdrawn_item(position, others)
  @shows_next_appearance(position, own)
  other.shows_next_appearance(position, others)
  if own.occurrence > 0 { @repeats_for_a_reason(position, own) }
  if others.occurrence > 0 { other.repeats_for_a_reason(position, others) }
  if own.occurrence == 0 and others.occurrence == 0 {
    @shows_first_new_item(other, source, position, own, others)
    other.shows_first_new_item(self, source, position, others, own)
  }

  @has_shown_alike(other, position, own.source, own.index)
}

// A list can't go past an item that has never appeared, and isn't withdrawn.
proof fn Layout.shows_first_new_item(
  self,
  other: Layout,
  source: Int,
  position: Int,
  own: Origin,
  others: Origin,
) {
  require @is_level_with(other, source, position), own.source == others.source
  require @shows(position, own),
    other.shows(position, others),
    own.occurrence == 0,
    others.occurrence == 0
  claim own.index <= others.index

  if own.index > others.index {
    other.shows_no_withdrawn_item(position, others)
    @shows_earlier_item(position, own, others)
    prove every earlier in 0..position { not @shows(earlier, others) } by {
      if @shows(earlier, others) and @locate(earlier) is some(found) {
        @shows_one_item(earlier, found, others)
      }
    }
  }
}

// Passing over a list changes only the places that it would have had.
proof fn passes_over_one(
  pins: [Every],
  place: Int,
  lists: [Standing],
  others: [Standing],
  from_round: Int?,
  others_from_round: Int?,
  source: Int,
) {
  require lists.size == others.size, from_round == others_from_round or from_round == source
  require every at, list in lists {
    list == others[at] or (at == source and list.places == others[at].places and list.takes_turns)
  }

  spec turn = whose_turn_under(pins, place, lists, from_round)
  claim turn == source or turn == whose_turn_under(pins, place, others, others_from_round)
  claim if turn is some(list) { turn == from_round or is_pinned(pins, list) }

  decreases pins.size

  if pins.last() is some(pin) and lists.get(pin.source) is some(list) {
    passes_over_one(
      pins[..pins.size - 1],
      place - list.places,
      lists,
      others,
      from_round,
      others_from_round,
      source,
    )
  }
}
