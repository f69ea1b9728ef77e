// Writes each turn's index, with a ' for each earlier appearance.
fn Playlist.turns(self, most: Size) -> Text {
  var words = List<Text>()
  for turn in 0..min(most, @item_turns()) {
    showing = @showing_at(turn)
    expect @turn_of(showing) == turn
    words.push("{showing.index}{"'".repeat(showing.occurrence)}")
  }

  words.join(" ")
}

test "a withdrawn item keeps only the turns that it has had" {
  var list = Playlist.new(6, :drops_out)
  list.withdraw(1, 4, shown: 2)
  expect list.turns(9) == "0 1 4 5" and list.withdrawn_count() == 3
  expect list.turn_of(Showing { index: 2, occurrence: 0 }) is none
}

test "a repeating list skips a withdrawn item in the rest of its lap, and in every later one" {
  var list = Playlist.new(4, :repeats)
  list.withdraw(1, 3, shown: 6)
  expect list.turns(10) == "0 1 2 3 0' 1' 3' 0'' 3'' 0'''"
}

test "new items join the lap that the list was in, even if it had nothing left" {
  var list = Playlist.new(2, :repeats)
  list.withdraw(0, 2, shown: 3)
  expect list.turns(9) == "0 1 0'"
  list.grow(1, shown: 3)
  expect list.turns(5) == "0 1 0' 2 2'"
}

test "a list that stops repeating goes straight on to its new items" {
  var list = Playlist.new(3, :repeats)
  list.set_when_exhausted(:drops_out, shown: 4)
  expect list.turns(9) == "0 1 2 0'"
  expect list.turn_of(Showing { index: 0, occurrence: 2 }) is none
  list.grow(1, shown: 4)
  list.set_when_exhausted(:repeats, shown: 5)
  expect list.turns(10) == "0 1 2 0' 3 0'' 1' 2' 3' 0'''"
}

test "a list that has just finished a lap doesn't start another once it stops repeating" {
  var list = Playlist.new(2, :repeats)
  list.set_when_exhausted(:ends_feed, shown: 4)
  expect list.turns(9) == "0 1 0' 1'" and list.supply() == 5
}
