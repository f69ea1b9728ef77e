// Joins what's known of the turns' positions to what's known of the items that they show.

part of layout

// Whether an item appears at a position. Both locate and position_of are proved to agree with this.
pub spec fn Layout.shows(self, position: Int, origin: Origin) -> Bool {
  source = @sources.get(origin.source) else return false
  turn = source.turn_for(origin.index, origin.occurrence)
  0 <= position < @end
    and source.has(origin.index, origin.occurrence)
    and origin.occurrence <= Size.largest()
    and @history.has(origin.source, turn)
    and @history.place(origin.source, turn) == position
}

// Whether nothing has changed, except that more may be frozen.
pub spec fn Layout.is_frozen_from(self, before: Layout) -> Bool {
  @frozen_size >= before.frozen_size
    and identical(@sources, before.sources)
    and identical(@schedule, before.schedule)
    and identical(@history, before.history)
    and @end == before.end
    and @presences == before.presences
    and @pattern == before.pattern
    and @round == before.round
    and @resumed_after == before.resumed_after
}

// Whether all that was frozen still is, and has the same items.
spec fn Layout.keeps_frozen_part_of(self, before: Layout) -> Bool {
  @frozen_size == before.frozen_size and every position in 0..@frozen_size {
    every origin: Origin {
      if before.shows(position, origin) { @shows(position, origin) }
    }
  }
}

pub proof fn Layout.shows_one_item(self, position: Int, a: Origin, b: Origin) {
  require @shows(position, a), @shows(position, b)
  claim a == b

  first = @sources[a.source].turn_for(a.index, a.occurrence)
  second = @sources[b.source].turn_for(b.index, b.occurrence)
  @history.places_are_apart(a.source, first, b.source, second)
  @history.places_are_apart(b.source, second, a.source, first)
  @sources[a.source].turns_are_apart(a.index, a.occurrence, b.index, b.occurrence)
}

proof fn Layout.locates_as(self, before: Layout) {
  require @keeps_frozen_part_of(before)
  claim every position in 0..@frozen() { @locate(position) == before.locate(position) }

  prove every position in 0..@frozen() { @locate(position) == before.locate(position) } by {
    if before.locate(position) is some(was) and @locate(position) is some(now) {
      @shows_one_item(position, was, now)
    }
  }
}

// An item's first appearance comes after that of each item before it in its list, unless that one
// was withdrawn before it had any.
pub proof fn Layout.shows_earlier_item(self, position: Int, later: Origin, earlier: Origin) {
  require @shows(position, later), later.occurrence == 0
  require earlier.source == later.source, 0 <= earlier.index < later.index, earlier.occurrence == 0
  claim (any before in 0..position { @shows(before, earlier) })
    or (@is_withdrawn(earlier.source, earlier.index)
      and every other: Int { not @shows(other, earlier) })

  source = @sources[later.source]
  source.has_item_for(earlier.index, 0)
  if source.has(earlier.index, 0) {
    source.turns_are_apart(earlier.index, 0, later.index, 0)
    turn = source.turn_for(earlier.index, 0)
    @history.places_are_apart(later.source, turn, later.source, source.turn_for(later.index, 0))
    @history.place_is_inside(later.source, turn)
    prove @shows(@history.place(later.source, turn), earlier)
  }
}

pub proof fn Layout.shows_every_item(self, origin: Origin) {
  require @size() is not none
  require every source: Int {
    if @extent(source) is some(extent) { extent.when_exhausted is :drops_out }
  }

  require @extent(origin.source) is some(extent)
    and 0 <= origin.index < extent.size
    and origin.occurrence == 0
  require not @is_withdrawn(origin.source, origin.index)
  claim any position in 0..Size.largest() { @shows(position, origin) }

  @sources[origin.source].has_item_for(origin.index, 0)
  turn = @sources[origin.source].turn_for(origin.index, 0)
  @uses_supply(origin.source)
  @history.place_is_inside(origin.source, turn)
  prove @shows(@history.place(origin.source, turn), origin)
}

spec fn supplies_match(history: History, sources: [Playlist]) -> Bool {
  history.source_count() == sources.size
    and every at, source in sources { history.supply(at) == source.supply() }
}

// Whether a source has a turn that it can't fill, at which the feed has to end.
spec fn has_end_marker(source: Playlist) -> Bool {
  source.when_exhausted is :ends_feed and source.item_turns() < Size.largest()
}

// Whether this is the first position that the feed can't have.
spec fn is_end(history: History, sources: [Playlist], end: Int) -> Bool {
  limit = min(history.limit(), Size.largest())
  end <= limit
    and (every at, source in sources {
      if has_end_marker(source) { end <= history.place(at, source.item_turns()) }
    })
    and (end == limit or any at, source in sources {
      has_end_marker(source) and end == history.place(at, source.item_turns())
    })
}

// A list has had no more frozen turns than it has items for.
proof fn shown_items_exist(layout: Layout, shown: [Size]) {
  require layout.history.can_hand_over(layout.frozen_size, shown)
  claim shown.size == layout.sources.size
  claim every at, source in layout.sources {
    layout.history.is_count_before(layout.frozen_size, at, shown[at])
      and source.last_change.shown <= shown[at] <= source.item_turns()
  }

  prove every at, source in layout.sources {
    layout.history.is_count_before(layout.frozen_size, at, shown[at])
      and source.last_change.shown <= shown[at] <= source.item_turns()
  } by {
    layout.history.counts_at_hand_over(layout.frozen_size, shown, at)
  }
}
