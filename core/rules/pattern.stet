// What a pattern means, as README.md and NOTES.md give it. Only claims use these, and they share
// nothing with the code that they judge.

part of pattern

// Whether the pattern has to be accepted for this many lists. Any other has to be refused.
pub spec fn Pattern.is_valid_for(self, source_count: Int) -> Bool {
  @has_valid_counts(source_count)
    and (every at, pin in @pins {
      0 <= pin.source < source_count
        and 2 <= pin.period <= Size.largest()
        and not is_counted(@counts, pin.source)
        and not is_pinned(@pins[..at], pin.source)
    })
    and every source in 0..source_count { is_counted(@counts, source) or is_pinned(@pins, source) }
}

spec fn Pattern.has_valid_counts(self, source_count: Int) -> Bool {
  @round_size() <= Size.largest()
    and every pair in @counts { 0 <= pair.0 < source_count and pair.1 >= 1 }
}

// Whether a source is named in a cycle's runs or a ratio's shares.
spec fn is_counted(counts: [(Int, Int)], source: Int) -> Bool {
  any pair in counts { pair.0 == source }
}

// Whether a source is named by a `with_every`.
internal spec fn is_pinned(pins: [Every], source: Int) -> Bool {
  any pin in pins { pin.source == source }
}

// The number of turns in a round.
pub spec fn Pattern.round_size(self) -> Int { @counts.sum(pair => pair.1) }

// The number of a round's turns that are one source's.
pub spec fn Pattern.share(self, source: Int) -> Int { share_in(@counts, source) }

spec fn share_in(counts: [(Int, Int)], source: Int) -> Int {
  counts.sum(pair => if pair.0 == source { pair.1 } else { 0 })
}

// When in the round a source has one of its turns. In a cycle, that's the number of the run which
// has the turn. In a ratio, it's the place that the turn aims for, in sixteenths if any list's
// first wait isn't that of a new feed. An overdue list then goes two sixteenths early, and only
// such a list has a turn in the first.
pub spec fn Pattern.tick_of(self, source: Int, turn: Int, lists: [Waiting]) -> Int {
  list = lists.get(source) else return 0
  if not 0 <= turn < @share(source) { return 0 }
  match @order {
    :as_written => run_with(@counts, source, turn)
    :spread if are_as_new(lists) => (2 * turn + 1) * @round_size() / (2 * @share(source))
    :spread => {
      left = list.first_wait.left
      aim = (turn * whole_gap + max(left, 0)) * 16 * @round_size() / (whole_gap * @share(source))
      if left < 0 { max(aim - 2, 0) } else { max(aim, 1) }
    }
  }
}

pub spec fn Pattern.is_ratio(self) -> Bool { @order is :spread }

spec fn run_with(runs: [(Int, Int)], source: Int, turn: Int) -> Int {
  if runs.size == 0 { return 0 }
  earlier = runs[..runs.size - 1]
  if turn < share_in(earlier, source) { run_with(earlier, source, turn) } else { earlier.size }
}

// Whether two cycles have the same runs, or two ratios have shares in the same proportion.
pub spec fn Pattern.has_same_round(self, other: Pattern) -> Bool {
  @order == other.order and match @order {
    :as_written => @counts == other.counts
    :spread => (@round_size() == 0) == (other.round_size() == 0) and every source: Int {
      @share(source) * other.round_size() == other.share(source) * @round_size()
    }
  }
}

// Whether two patterns differ at most in how their shares are written.
pub spec fn Pattern.means_same_as(self, other: Pattern) -> Bool {
  @has_same_round(other) and @pins == other.pins
}

// Whether this is a ratio that gives a source at least one turn in `gap`.
pub spec fn Pattern.gives_one_in(self, gap: Int, source: Int) -> Bool {
  @is_ratio() and @share(source) > 0 and @round_size() <= gap * @share(source)
}

// Whether this is a ratio of both sources, with at most `most` turns of one to `per` of the other.
pub spec fn Pattern.gives_at_most(self, most: Int, source: Int, per: Int, other: Int) -> Bool {
  @is_ratio()
    and @share(source) > 0
    and @share(other) > 0
    and per > 0
    and @share(source) * per <= @share(other) * most
}

// Whether the same lists have shares in both patterns.
pub spec fn Pattern.mixes_same_lists(self, other: Pattern) -> Bool {
  every source: Int { (@share(source) > 0) == (other.share(source) > 0) }
}

// How a list stands at some place in the feed: how many places it has had, and whether it takes its
// turns or is passed over.
pub spec data Standing { places: Int, takes_turns: Bool }

// Whose turn it is at a place, if the next turn in the cycle or ratio is `from_round`'s.
pub spec fn Pattern.whose_turn(self, place: Int, lists: [Standing], from_round: Int?) -> Int? {
  whose_turn_under(@pins, place, lists, from_round)
}

// The last `with_every` gets each nth place, and any that the rest of the pattern can't fill. The
// rest counts only the places that it leaves.
internal spec fn whose_turn_under(
  pins: [Every],
  place: Int,
  lists: [Standing],
  from_round: Int?,
) -> Int? {
  pin = pins.last() else return from_round
  list = lists.get(pin.source) else return none
  rest = whose_turn_under(pins[..pins.size - 1], place - list.places, lists, from_round)
  is_nth = pin.period > 0 and (place + 1) % pin.period == 0
  if list.takes_turns and (is_nth or rest is none) { pin.source } else { rest }
}

// A number of places within which a list has had so many turns, wherever the pattern stood. In a
// cycle or a ratio, that's the rounds that they need and one to spare, stretched by each
// `with_every`.
pub spec fn Pattern.reach(self, source: Int, turns: Int) -> Int {
  rounds = if @share(source) > 0 { turns / @share(source) + 2 } else { 0 }
  reach_under(@pins, source, turns, rounds * @round_size())
}

internal spec fn reach_under(pins: [Every], source: Int, turns: Int, in_rounds: Int) -> Int {
  pin = pins.last() else return in_rounds
  if pin.source == source { return turns * pin.period }
  rest = reach_under(pins[..pins.size - 1], source, turns, in_rounds)
  rest + rest / max(pin.period - 1, 1) + 1
}
