// Shows that no list waits for ever, even in a feed that has no end.

part of layout

// A turn that's among a list's next `turns` is within their reach.
proof fn Layout.is_not_late(self, source: Int, number: Int, turns: Int) {
  require @history.has(source, number), turns >= 0, number < @history.shown_at_start(source) + turns
  claim @history.place(source, number) < @frozen_size + @pattern.reach(source, turns)

  plan = @history.latest_plan()
  own = number - @history.shown_at_start(source)
  @pattern.reach_has_room(@sources.size, source, turns)
  @history.counts_at_start(source)
  if own >= 0 {
    share = @pattern.share(source)
    if plan.merge.has(source, own) { @is_merged_in_time(Turn { source, number: own }, turns) }
    plan.is_not_late(
      @schedule.pins,
      @history.latest_start(),
      @history.latest_shown(),
      Turn { source, number: own },
      turns,
      (if share > 0 { turns / share + 2 } else { 0 }) * @pattern.round_size(),
    )
  }
}

proof fn Layout.is_merged_in_time(self, turn: Turn, turns: Int) {
  require @history.latest_plan().merge.has(turn.source, turn.number), turn.number < turns

  spec share = @pattern.share(turn.source)
  spec merge = @history.latest_plan().merge
  claim share > 0
    and merge.place(turn.source, turn.number) < (turns / share + 2) * @pattern.round_size()

  count = @sources.size
  @pattern.shares_add_up(count)
  if @pattern.is_ratio() {
    shares = range_list(0, count).map(source => @pattern.share(source))
    period = @schedule.ticks_in_place() * @pattern.round_size()
    @schedule.has_period(@pattern, @round, turn.source)
    merge.is_within_periods(@resumed_after, shares, period, turn, turns / share + 2, count)
  } else {
    has_whole_round(self, count)
    merge.is_not_late(turn.source, turn.number, turns)
  }
}

proof fn has_whole_round(layout: Layout, count: Int) {
  require 0 <= count <= layout.sources.size
  claim layout.history.latest_plan().merge.round_size(count)
    == range_list(0, count).sum(source => layout.round.share(source))
  decreases count

  if count > 0 { has_whole_round(layout, count - 1) }
}

pub proof fn Layout.reaches_item(self, source: Int, index: Int) {
  require 0 <= index < @size_of(source), @deadline(source, index) <= Size.largest()
  require not @is_withdrawn(source, index)
  claim (@has_ending_list() and @size() is some(size) and size < @deadline(source, index))
    or any position in 0..@deadline(source, index) { @shows(position, Origin { source, index }) }

  own = @sources[source]
  turn = own.turn_for(index, 0)
  own.has_item_for(index, 0)
  own.debuts_in_time(index)
  @pattern.reach_has_room(@sources.size, source, index + 1)
  @history.counts_at_start(source)
  @is_only_count(@history.latest_start(), source, @history.shown_at_start(source))
  @is_not_late(source, turn, index + 1)
  @history.place_is_inside(source, turn)
  if @history.place(source, turn) < @end {
    prove @shows(@history.place(source, turn), Origin { source, index })
  }
}

pub proof fn Layout.reaches_end(self, source: Int) {
  require @ends_feed(source), @deadline(source, @stock_of(source)) <= Size.largest()
  claim @size() is some(size) and size < @deadline(source, @stock_of(source))

  @counts_stock(source)
  @pattern.reach_has_room(@sources.size, source, @stock_of(source) + 1)
  @is_not_late(source, @stock_of(source), @stock_of(source) + 1)
}
