import ./playlist { WhenExhausted }

test "a list with no items is present only if it ends the feed" {
  when_exhausted = each(WhenExhausted.all)
  expect Presence { shown_before: 0 }.is_present(Playlist.new(0, when_exhausted))
    == (when_exhausted is :ends_feed)
}

test "a repeating list that loses all its items stays present only if one was frozen" {
  shown = each(0, 1)
  var list = Playlist.new(2, :repeats), presence = Presence { shown_before: shown }
  presence.before_withdrawal(list, shown)
  list.withdraw(0, 2, shown)
  expect presence.is_present(list) == (shown > 0)
}
