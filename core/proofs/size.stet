// Shows why a feed stops where it does, and what it has shown by then.

part of layout

// Each position belongs to one list.
proof fn Layout.places_add_up(self, position: Int) {
  require 0 <= position <= @end
  claim places_of_first(self, position, @sources.size) == position
  decreases position

  if position > 0 { @places_add_up(position - 1) }
  adds_one_place(self, position, @sources.size)
}

spec fn places_of_first(layout: Layout, position: Int, count: Int) -> Int {
  if count <= 0 { return 0 }
  places_of_first(layout, position, count - 1) + layout.places_before(position, count - 1)
}

proof fn adds_one_place(layout: Layout, position: Int, count: Int) {
  require 0 <= position <= layout.end, count >= 0
  claim places_of_first(layout, position, count)
    == if position > 0 and layout.locate(position - 1) is some(origin) {
      places_of_first(layout, position - 1, count) + if origin.source < count { 1 } else { 0 }
    } else {
      0
    }

  decreases count

  if count > 0 { adds_one_place(layout, position, count - 1) }
}

// A list that doesn't repeat never has more positions than it has items for.
proof fn Layout.places_fit_items(self, position: Int, source: Int) {
  require 0 <= position <= @end, 0 <= source < @sources.size
  claim @places_before(position, source) <= @sources[source].item_turns()

  @counts_turns(position, source)
}

// A feed that no list has ended goes on until each has had all its turns.
proof fn Layout.uses_supply(self, source: Int) {
  require @end == @history.limit(), 0 <= source < @sources.size
  claim @places_before(@end, source) == @sources[source].supply()

  @counts_turns(@end, source)
  count = @places_before(@end, source)
  if @history.has(source, count) { @history.place_is_inside(source, count) }
}

proof fn places_against_items(layout: Layout, count: Int) {
  require not layout.has_ending_list(), not layout.has_repeating_items()
  require 0 <= count <= layout.sources.size

  spec places = places_of_first(layout, layout.end, count)
  spec items = range_list(0, count).sum(source => layout.stock_of(source))
  claim places <= items and (layout.size() is none or places == items)

  decreases count

  if count > 0 {
    places_against_items(layout, count - 1)
    layout.counts_stock(count - 1)
    layout.places_fit_items(layout.end, count - 1)
    if layout.size() is not none { layout.uses_supply(count - 1) }
  }
}

pub proof fn Layout.sizes_add_up(self) {
  require not @has_ending_list(), not @has_repeating_items()
  claim if @size() is some(size) { size == @item_count() } else { @item_count() >= Size.largest() }

  places_against_items(self, @sources.size)
  @places_add_up(@end)
}

// Either a list has ended the feed after all of its own items, or every list has run out.
pub proof fn Layout.stops_for_a_reason(self) {
  require @size() is not none
  claim if @has_ending_list() {
    any source in 0..@source_count() {
      @ends_feed(source) and @places_before(@end, source) == @stock_of(source)
    }
  } else {
    not @has_repeating_items()
  }

  if @end == @history.limit() {
    prove every source in 0..@sources.size {
      not @ends_feed(source) and not @repeats_items(source)
    } by {
      @counts_stock(source)
      @uses_supply(source)
    }
  } else {
    prove every at, source in @sources {
      if has_end_marker(source) and @end == @history.place(at, source.item_turns()) {
        @ends_feed(at) and @places_before(@end, at) == @stock_of(at)
      }
    } by {
      @counts_stock(at)
      @counts_turns(@end, at)
      @history.counts_past(at, source.item_turns(), at, @places_before(@end, at))
    }
  }
}
