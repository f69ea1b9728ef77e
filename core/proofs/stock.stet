// Joins what a reader can count of a list's withdrawn items to the turns that it takes.

part of layout

pub proof fn Layout.shows_no_withdrawn_item(self, position: Int, origin: Origin) {
  require @shows(position, origin), position >= @frozen()
  claim not @is_withdrawn(origin.source, origin.index)

  @history.counts_at_start(origin.source)
  @sources[origin.source].has_item_for(origin.index, origin.occurrence)
}

pub proof fn Layout.counts_withdrawn(self, source: Int, index: Int) {
  require 0 <= source < @source_count(), Int.min_value() <= index <= Int.max_value()
  claim @withdrawn_count(source) is some(count)
    and count == @size_of(source) - @kept_from(source, 0)
  claim if @is_withdrawn(source, index) { 0 <= index < @size_of(source) }

  @counts_kept(source, 0)
  @sources[source].counts_withdrawn(0)
}

proof fn Layout.counts_kept(self, source: Int, index: Int) {
  require 0 <= source < @sources.size, 0 <= index <= @sources[source].size()
  claim @kept_from(source, index) == @sources[source].kept_from(index)
  decreases @sources[source].size() - index

  @sources[source].counts_withdrawn(index)
  if index < @sources[source].size() { @counts_kept(source, index + 1) }
}

proof fn Layout.counts_stock(self, source: Int) {
  require 0 <= source < @sources.size

  spec own = @sources[source]
  claim @repeats_items(source) == own.repeats_items()
  claim own.repeats_items() or min(@stock_of(source), Size.largest()) == own.item_turns()

  @counts_kept(source, 0)
  own.counts_withdrawn(0)
  if not own.repeats_items() {
    @counts_turns(@frozen_size, source)
    @history.counts_at_least_start(@frozen_size, source, @frozen_places(source))
    @counts_unseen(source, own.size())
    own.counts_item_turns(@frozen_places(source))
  }
}

proof fn Layout.counts_unseen(self, source: Int, count: Int) {
  require 0 <= source < @sources.size, 0 <= count <= @sources[source].size()

  spec own = @sources[source]
  claim @unseen_at(@frozen_size, source, count) == own.unseen_after(@frozen_places(source), count)

  decreases count

  if count > 0 {
    index = count - 1
    times = @times_shown_before(@frozen_size, source, index)
    @counts_unseen(source, index)
    @counts_appearances(@frozen_size, source, index)
    own.has_item_for(index, 0)
    if times > 0 and own.has(index, 0) { own.turns_are_apart(index, 0, index, times - 1) }
  }
}

// If nothing has been withdrawn from a list, each of its positions has a new item or is a repeat.
pub proof fn Layout.has_whole_stock(self, source: Int, position: Int) {
  require 0 <= source < @source_count(), 0 <= position <= @frozen(), @withdrawn_count(source) == 0
  claim @places_before(position, source) + @unseen_at(position, source, @size_of(source))
    == @size_of(source) + @repeats_before(position, source)
  decreases position

  @sources[source].keeps_all()
  @sees_one_item(source, position, @size_of(source))
  if position > 0 { @has_whole_stock(source, position - 1) }
}

proof fn Layout.sees_one_item(self, source: Int, position: Int, count: Int) {
  require 0 <= position <= @end, 0 <= count <= @size_of(source), 0 <= source < @source_count()
  require every index in 0..count { not @is_withdrawn(source, index) }
  claim @unseen_at(position, source, count)
    == if position > 0 and @locate(position - 1) is some(origin) {
      @unseen_at(position - 1, source, count)
        - if origin.source == source and origin.index < count and origin.occurrence == 0 {
          1
        } else {
          0
        }
    } else {
      count
    }

  decreases count

  if count > 0 { @sees_one_item(source, position, count - 1) }
  if position > 0 and @locate(position - 1) is some(origin) {
    @shows_next_appearance(position - 1, origin)
  }
}
