// Whether a list has had something to show since the cycle or ratio was set. If it hasn't, the next
// ratio leaves it out when it works out the waits, or its share would slow the other lists.

import ./playlist { Playlist }

// What has to be remembered of a list to tell that.
pub data Presence {
  // How many turns it had taken when the cycle or ratio was set.
  shown_before: Size,
  // Whether a withdrawal has since found it with no further turn, but with a frozen item to repeat.
  had_item_to_repeat: Bool = false,
}

// The list's supply has the turns that it has taken and those that it can still fill. That leaves
// out an item that's withdrawn, which is right unless the item was frozen and would have repeated.
pub fn Presence.is_present(self, list: Playlist) -> Bool {
  list.supply() > @shown_before or (@had_item_to_repeat and list.when_exhausted is :repeats)
}

// Remembers what a withdrawal after `shown` turns could hide. This takes a search of the list's
// withdrawn ranges, which is why it isn't done for every list whenever a pattern is set.
pub fn Presence.before_withdrawal(edit self, list: Playlist, shown: Size) {
  claim @shown_before == old @shown_before

  if shown == @shown_before and list.has_item_to_repeat(shown) { @had_item_to_repeat = true }
}
