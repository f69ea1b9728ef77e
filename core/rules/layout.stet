// What a reader has seen before a position, worked out from `locate` alone. Only claims use these.

part of layout

// Counts the positions that a list has had.
pub spec fn Layout.places_before(self, position: Int, source: Int) -> Int {
  claim 0 <= result <= max(position, 0)

  if not 0 < position <= Size.largest() { return 0 }
  is_own = @locate(position - 1)?.source == source
  @places_before(position - 1, source) + if is_own { 1 } else { 0 }
}

// Counts the times that an item has appeared.
pub spec fn Layout.times_shown_before(self, position: Int, source: Int, index: Int) -> Int {
  claim 0 <= result <= max(position, 0)

  if not 0 < position <= Size.largest() { return 0 }
  is_own =
    @locate(position - 1) is some(origin) and origin.source == source and origin.index == index
  @times_shown_before(position - 1, source, index) + if is_own { 1 } else { 0 }
}

// The list's latest item, or none if it hasn't had a position yet.
pub spec fn Layout.last_shown_before(self, position: Int, source: Int) -> Origin? {
  if not 0 < position <= Size.largest() { return none }
  origin = @locate(position - 1)
  if origin?.source == source { origin } else { @last_shown_before(position - 1, source) }
}
