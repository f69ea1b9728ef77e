// Why a call was refused. A refused call changes nothing.
pub type Problem =
  // There's no list with this number.
  | unknown_source(Int)
  // The pattern never gives this list a turn, so its items would be lost.
  | left_out(Int)
  // The pattern has a run or a share of less than 1.
  | bad_count(Int)
  // The pattern's runs or shares add up to more than 2^56.
  | round_too_long
  // `with_every` was given a period of less than 2, or more than 2^56.
  | bad_period(Int)
  // This list has its own places from `with_every`, and is named elsewhere in the pattern too.
  | named_twice(Int)
  // This many positions can't be frozen, since the feed doesn't have them.
  | cannot_freeze(Int)
  // This list would have more than 2^56 items.
  | list_too_long(Int)
  // This list was given a negative size, or a negative number of new items.
  | negative_size(Int)
  // Items were to be withdrawn from this list at a negative index, or in a negative number.
  | negative_range(Int)
  // The items that were to be withdrawn go past the end of this list.
  | range_past_end(Int)

Problem is Shown {
  fn text(self) -> Text {
    match self {
      :unknown_source(source) => "there's no source {source}"
      :left_out(source) => "the pattern never gives source {source} a turn"
      :bad_count(count) => "a pattern's counts have to be at least 1, but one is {count}"
      :round_too_long => "a pattern's counts can't add up to more than 2^56"
      :bad_period(period) => "a period has to be from 2 to 2^56, but one is {period}"
      :named_twice(source) => "source {source} has fixed places, so it can't have other turns too"
      :cannot_freeze(count) => "the feed doesn't have {count} positions to freeze"
      :list_too_long(source) => "source {source} can't have more than 2^56 items"
      :negative_size(source) => "source {source} can't be given a negative number of items"
      :negative_range(source) => "a withdrawal from source {source} has a negative index or count"
      :range_past_end(source) => "a withdrawal goes past the end of source {source}"
    }
  }
}
