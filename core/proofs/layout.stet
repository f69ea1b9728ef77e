part of layout

spec fn supplies_match(history: History, sources: [Source]) -> Bool {
  history.source_count() == sources.size
    and every at, source in sources { history.supply(at) == source.supply() }
}

// Whether a source has a turn that it can't fill, at which the feed has to end.
spec fn has_end_marker(source: Source) -> Bool {
  source.when_exhausted is :ends_feed and source.size() < Size.largest()
}

// Whether this is the first position that the feed can't have.
spec fn is_end(history: History, sources: [Source], end: Int) -> Bool {
  limit = min(history.limit(), Size.largest())
  end <= limit
    and (every at, source in sources {
      if has_end_marker(source) { end <= history.place(at, source.size()) }
    })
    and (end == limit or any at, source in sources {
      has_end_marker(source) and end == history.place(at, source.size())
    })
}

// A list that doesn't repeat has had no more frozen turns than it has items.
proof fn shown_items_exist(layout: Layout, shown: [Size]) {
  require layout.history.can_hand_over(layout.frozen_size, shown)
  claim shown.size == layout.sources.size
  claim every at, source in layout.sources {
    layout.history.is_count_before(layout.frozen_size, at, shown[at])
      and (source.when_exhausted is :repeats or shown[at] <= source.size())
  }

  prove every at in 0..layout.sources.size {
    layout.history.is_count_before(layout.frozen_size, at, shown[at])
  } by {
    layout.history.counts_at_hand_over(layout.frozen_size, shown, at)
  }
}
