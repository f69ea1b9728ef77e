// Writes each turn's index, with a ' for each earlier appearance.
fn Source.turns(self, most: Size) -> Text {
  var words = List<Text>()
  for turn in 0..min(most, @item_turns()) {
    showing = @showing_at(turn)
    expect @turn_of(showing) == turn
    words.push("{showing.index}{"'".repeat(showing.occurrence)}")
  }

  words.join(" ")
}

test "a withdrawn item keeps only the turns that it has had" {
  var source = Source.new(6, :drops_out)
  source.withdraw(1, 4, shown: 2)
  expect source.turns(9) == "0 1 4 5" and source.withdrawn_count() == 3
  expect source.turn_of(Showing { index: 2, occurrence: 0 }) is none
}

test "a repeating list skips a withdrawn item in the rest of its lap, and in every later one" {
  var source = Source.new(4, :repeats)
  source.withdraw(1, 3, shown: 6)
  expect source.turns(10) == "0 1 2 3 0' 1' 3' 0'' 3'' 0'''"
}

test "new items join the lap that the list was in, even if it had nothing left" {
  var source = Source.new(2, :repeats)
  source.withdraw(0, 2, shown: 3)
  expect source.turns(9) == "0 1 0'"
  source.grow(1, shown: 3)
  expect source.turns(5) == "0 1 0' 2 2'"
}

test "a list that stops repeating goes straight on to its new items" {
  var source = Source.new(3, :repeats)
  source.set_when_exhausted(:drops_out, shown: 4)
  expect source.turns(9) == "0 1 2 0'"
  expect source.turn_of(Showing { index: 0, occurrence: 2 }) is none
  source.grow(1, shown: 4)
  source.set_when_exhausted(:repeats, shown: 5)
  expect source.turns(10) == "0 1 2 0' 3 0'' 1' 2' 3' 0'''"
}

test "a list that has just finished a lap doesn't start another once it stops repeating" {
  var source = Source.new(2, :repeats)
  source.set_when_exhausted(:ends_feed, shown: 4)
  expect source.turns(9) == "0 1 0' 1'" and source.supply() == 5
}
