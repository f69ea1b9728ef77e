// Compares a Layout and a Feed with a feed that's generated one place at a time, through any series
// of changes.

import random
import weave { Extent, Feed, Layout, Origin, Pattern, Source, WhenExhausted }

// How far each comparison looks past the frozen part.
const horizon = 40

const most_sources = 9

// Waits count in these parts of a gap, and moments in these parts of a round.
const whole: i128 = 1 << 62

// What's left of a list's wait, what its early turns have gained it, and how many turns have gone
// by since it was due.
data Wait { left: i128 = whole / 2, gain: i128 = 0, overtaken: Int = 0 }

const new_waits = [Wait {}; most_sources]

type SourceCount = Int where 1 <= it <= most_sources
type Few = Int where 0 <= it <= 7
type Count = Int where 1 <= it <= 5
type Period = Int where 2 <= it <= 6
type Role = turns(Count) | every(Period)

// Stands for one of a feed's sources, which is its remainder by their number.
type Pick = Int where 0 <= it < most_sources

// Generates a pattern that's always valid. `first` is the source that it names first, and `extra`
// has further turns, which are left out for a source that has fixed places.
data Draft { is_ratio: Bool, first: Pick, roles: [Role; most_sources], extra: [(Pick, Count)?; 2] }

// `pins` has each `(period, source)`, in the order in which they're added to the pattern.
data Recipe { is_ratio: Bool, counts: List<(Int, Int)> = [], pins: List<(Int, Int)> = [] }

fn Draft.recipe(self, source_count: Int) -> Recipe {
  var recipe = Recipe { is_ratio: @is_ratio }
  for at in 0..source_count {
    source = (@first + at) % source_count
    match @roles[source] {
      :turns(count) => recipe.counts.push((source, count))
      :every(period) => recipe.pins.push((period, source))
    }
  }

  for more in @extra {
    if more is some((pick, count)) and @roles[pick % source_count] is :turns(_) {
      recipe.counts.push((pick % source_count, count))
    }
  }

  recipe
}

fn Recipe.pattern(self) -> Pattern {
  var pattern = if @is_ratio { Pattern.ratio(@counts) } else { Pattern.cycle(@counts) }
  for (period, source) in @pins { pattern = pattern.with_every(period, source) }
  pattern
}

// Writes out whose turn it is at each place in one round.
fn Recipe.round(self, waits: [Wait]) -> List<Int> {
  if not @is_ratio {
    return @counts.flat_map(((source, count)) => List.filled(count, source))
  }

  total = @counts.sum(pair => pair.1)
  var aims = List<(i128, Int)>()
  for source in 0..most_sources {
    share = @share(source)
    for turn in 0..share {
      sixteenths = (turn * whole + max(waits[source].left, 0)) * total * 16 / (share * whole)
      aim = if waits == new_waits {
        sixteenths / 16
      } else if waits[source].left < 0 {
        max(sixteenths - 2, 0)
      } else {
        max(sixteenths, 1)
      }

      aims.push((aim, source))
    }
  }

  aims.sorted().map(aim => aim.1)
}

fn Recipe.share(self, source: Int) -> Int {
  @counts.filter(pair => pair.0 == source).sum(pair => pair.1)
}

// A ratio is the same however its shares are listed, and whatever their scale.
fn Recipe.has_same_round(self, other: Recipe) -> Bool {
  if @is_ratio != other.is_ratio { return false }
  if @is_ratio { @lowest_terms() == other.lowest_terms() } else { @counts == other.counts }
}

fn Recipe.lowest_terms(self) -> List<Int> {
  var divisor = 0
  for source in 0..most_sources { divisor = divisor.gcd(@share(source)) }
  List.filled_by(most_sources, source => if divisor == 0 { 0 } else { @share(source) / divisor })
}

// `shown` is the feed so far, and `cursor` is the next turn in the round. When the cycle or ratio
// was set, the feed had got to `round_began`, and the items in `gone` were already withdrawn.
data Model {
  extents: List<Extent>,
  recipe: Recipe,
  shown: List<Origin> = [],
  cursor: Int = 0,
  waits: [Wait; most_sources] = new_waits,
  withdrawn: Set<Item> = Set(),
  round_began: Int = 0,
  gone: Set<Item> = Set(),
}

fn Model.start_round(edit self) {
  @cursor = 0
  @round_began = @shown.size
  @gone = @withdrawn
}

// Whether a list has had something to show since the cycle or ratio was set, going by the choice
// that it has now. An item that was withdrawn before it was ever frozen counts as if it had never
// been there.
fn Model.is_present(self, source: Int) -> Bool {
  extent = @extents[source]
  if extent.when_exhausted is :ends_feed { return true }
  if @shown[@round_began..].any(origin => origin.source == source) { return true }
  from = if extent.when_exhausted is :repeats { 0 } else { @first_unseen(source) }
  items_of(source, from, extent.size - from).any(item => {
    was_frozen = @shown.any(origin => (origin.source, origin.index) == item)
    not @gone.has(item) and (was_frozen or not @withdrawn.has(item))
  })
}

fn Model.set_recipe(edit self, recipe: Recipe) {
  if recipe.has_same_round(@recipe) {
    @recipe.pins = recipe.pins
  } else {
    if @recipe.is_ratio and recipe.is_ratio { @carry_waits(recipe) } else { @waits = new_waits }

    @recipe = recipe
    @start_round()
  }
}

// Gives each list that's in both ratios what's left of its wait.
fn Model.carry_waits(edit self, next: Recipe) {
  round = @recipe.round(@waits)
  over = round[..@cursor]
  present = round.filter(source => @is_present(source))
  turns = over.count(source => present.has(source))
  balances = List.filled_by(most_sources, source => {
    @waits[source].left + @waits[source].gain + over.count(other => other == source) * whole
  })

  overtaken = List.filled_by(most_sources, source => {
    is_due = present.has(source) and @waits[source].left <= 0 and not over.has(source)
    if is_due { min(@waits[source].overtaken + turns, @extents.size) } else { 0 }
  })

  var now: i128 = 0
  if present.size > 0 and not overtaken.has(@extents.size) {
    now = -(-turns * whole).floor_div(present.size)
  }

  // The moment moves just far enough to keep each balance from -1 to just under 2.
  for source in present {
    now = min(now, (balances[source] + whole).floor_div(@recipe.share(source)))
  }

  for source in present {
    now = max(now, (balances[source] - 2 * whole).floor_div(@recipe.share(source)) + 1)
  }

  for source in 0..most_sources {
    share = @recipe.share(source)
    var balance = balances[source] - share * now
    if present.has(source) {
      expect -whole <= balance < 2 * whole
    } else {
      balance = balance.clamp(0, 2 * whole - 1)
    }

    left = if balance < 0 { balance } else { (balance - @waits[source].gain).clamp(0, whole - 1) }
    is_in_both = share > 0 and next.share(source) > 0
    @waits[source] = if is_in_both {
      Wait { left, gain: balance - left, overtaken: overtaken[source] }
    } else {
      Wait {}
    }
  }
}

// Adds one place, or returns false if the feed is over.
fn Model.advance(edit self) -> Bool {
  source = @choose(@recipe.pins, @shown.size) else return false
  index = @next_index(source) else return false
  occurrence = @shown.count(origin => origin.source == source and origin.index == index)
  @shown.push(Origin { source, index, occurrence })
  true
}

// Chooses a source for a place, which is the `counted`th that the last of these pins has seen.
fn Model.choose(edit self, pins: [(Int, Int)], counted: Int) -> Int? {
  (period, source) = pins.last() else return @choose_from_round()
  if (counted + 1) % period == 0 and @takes_turns(source) { return source }
  own = @shown.count(origin => origin.source == source)
  if @choose(pins[..pins.size - 1], counted - own) is some(inner) { return inner }
  if @takes_turns(source) { source } else { none }
}

fn Model.choose_from_round(edit self) -> Int? {
  round = @recipe.round(@waits)
  for passed in 0..round.size {
    at = (@cursor + passed) % round.size
    if @takes_turns(round[at]) {
      @cursor = at + 1
      return round[at]
    }
  }

  none
}

fn Model.takes_turns(self, source: Int) -> Bool {
  @next_index(source) is not none or @extents[source].when_exhausted is :ends_feed
}

// Returns the list's next item that isn't withdrawn, or none if it has run out. Unless it repeats,
// that has to be one that has never appeared.
fn Model.next_index(self, source: Int) -> Int? {
  if @extents[source].when_exhausted is not :repeats {
    return @first_kept(source, @first_unseen(source))
  }

  @first_kept(source, @last_index(source) + 1) else @first_kept(source, 0)
}

// Returns the index from which none of the list's items has appeared.
fn Model.first_unseen(self, source: Int) -> Int {
  (@shown.filter(origin => origin.source == source).map(origin => origin.index).max() else -1) + 1
}

fn Model.last_index(self, source: Int) -> Int {
  @shown.last_where(origin => origin.source == source)?.index else -1
}

fn Model.first_kept(self, source: Int, from: Int) -> Int? {
  for index in from..@extents[source].size {
    if not @withdrawn.has((source, index)) { return index }
  }

  none
}

// Returns what's frozen, and then the future as far as the horizon.
fn Model.feed(self) -> List<Origin> {
  var ahead = copy self
  for _ in 0..horizon {
    if not ahead.advance() { break }
  }

  ahead.shown
}

fn check_layout(layout: Layout, model: Model) {
  feed = model.feed()
  for position, origin in feed {
    expect layout.locate(position) == origin
    expect layout.position_of(origin) == position
  }

  expect layout.frozen() == model.shown.size
  is_over = feed.size < model.shown.size + horizon
  if is_over {
    expect layout.size() == feed.size and layout.locate(feed.size) is none
  }

  // Whatever the model hasn't shown is past the horizon, or isn't in the feed at all.
  for source, extent in model.extents {
    expect layout.extent(source) == extent
    expect layout.withdrawn_count(source) == model.withdrawn.count(item => item.0 == source)
    for index in 0..=extent.size {
      is_withdrawn = model.withdrawn.has((source, index))
      expect layout.is_withdrawn(source, index) == is_withdrawn
      occurrence = feed.count(origin => origin.source == source and origin.index == index)
      origin = Origin { source, index, occurrence }
      if layout.position_of(origin) is some(position) {
        expect position >= feed.size and layout.locate(position) == origin and not is_withdrawn
      }
    }
  }
}

// Each item of the Feed is its own source and index.
type Item = (Int, Int)

fn items_of(source: Int, from: Int, count: Int) -> List<Item> {
  List.filled_by(count, at => (source, from + at))
}

fn feed_of(extents: [Extent], pattern: Pattern) -> Feed<Item> {
  sources = List.filled_by(extents.size, source => Source {
    items: items_of(source, 0, extents[source].size),
    when_exhausted: extents[source].when_exhausted,
  })

  Feed.new(sources, pattern)
}

fn check_feed(feed: Feed<Item>, model: Model) {
  origins = model.feed()
  items = origins.map(origin => (origin.source, origin.index))
  for position, origin in origins {
    expect feed.locate(position) == origin and feed.position_of(origin) == position
    expect feed.get(position) == items[position]
  }

  frozen = model.shown.size
  expect feed.frozen() == frozen
  expect feed.page(0, frozen) == items[..frozen] and feed.page(frozen, horizon) == items[frozen..]
  if items.size < frozen + horizon { expect feed.size() == items.size }
  for source, extent in model.extents {
    expect feed.items(source) is some(own) and own == items_of(source, 0, extent.size)
    expect feed.withdrawn_count(source) == model.withdrawn.count(item => item.0 == source)
    for index in -1..=extent.size {
      expect feed.is_withdrawn(source, index) == model.withdrawn.has((source, index))
    }
  }
}

// Asks for one change of each kind that has to be refused.
fn check_refusals(edit layout: Layout, edit feed: Feed<Item>, model: Model) {
  too_many = (layout.size() else Size.largest()) + 1
  for count in [-1, too_many] {
    expect layout.freeze(count) fails :cannot_freeze(count)
    expect feed.freeze(count) fails :cannot_freeze(count)
  }

  for unknown in [-1, model.extents.size] {
    expect layout.grow(unknown, 1) fails :unknown_source(unknown)
    expect feed.append(unknown, items_of(unknown, 0, 1)) fails :unknown_source(unknown)
    expect layout.withdraw(unknown, 0, 0) fails :unknown_source(unknown)
    expect feed.withdraw(unknown, 0, 0) fails :unknown_source(unknown)
    expect layout.set_when_exhausted(unknown, :repeats) fails :unknown_source(unknown)
    expect feed.set_when_exhausted(unknown, :repeats) fails :unknown_source(unknown)
    pattern = model.recipe.pattern().with_every(2, unknown)
    expect layout.set_pattern(pattern) fails :unknown_source(unknown)
    expect feed.set_pattern(pattern) fails :unknown_source(unknown)
  }

  for source, extent in model.extents {
    expect layout.withdraw(source, -1, 2) fails :negative_range(source)
    expect feed.withdraw(source, 1, -1) fails :negative_range(source)
    expect layout.withdraw(source, 0, extent.size + 1) fails :range_past_end(source)
    expect feed.withdraw(source, 0, extent.size + 1) fails :range_past_end(source)
  }
}

// `show` freezes some more positions, as many as there are. `withdraw` says how far from the end
// of the list its range starts, and takes as many items as there are.
type Step =
  | show(Few)
  | grow(Pick, Few)
  | withdraw(Pick, Size, Few)
  | choose(Pick, WhenExhausted)
  | set_pattern(Draft)
  | refuse

fn check_steps(extents: [Extent], draft: Draft, steps: [Step]) {
  recipe = draft.recipe(extents.size)
  var layout = Layout.new(extents, recipe.pattern()), feed = feed_of(extents, recipe.pattern())
  var model = Model { extents, recipe }
  model.start_round()
  check_layout(layout, model)
  check_feed(feed, model)
  for step in steps {
    match step {
      :show(count) => {
        for _ in 0..min(count, model.feed().size - model.shown.size) { expect model.advance() }
        layout.freeze(model.shown.size)
        feed.freeze(model.shown.size)
      }
      :grow(pick, count) => {
        source = pick % extents.size
        layout.grow(source, count)
        feed.append(source, items_of(source, model.extents[source].size, count))
        model.extents[source].size += count
      }
      :withdraw(pick, from_end, most) => {
        source = pick % extents.size
        size = model.extents[source].size
        index = size - from_end % (size + 1)
        count = min(most, size - index)
        was = model.feed()
        layout.withdraw(source, index, count)
        feed.withdraw(source, index, count)
        model.withdrawn.extend(items_of(source, index, count))

        // No position moves before the first one that loses its item.
        for position in model.shown.size..was.size {
          if model.withdrawn.has((was[position].source, was[position].index)) { break }
          expect layout.locate(position) == was[position]
        }
      }
      :choose(pick, when_exhausted) => {
        source = pick % extents.size
        was = layout
        layout.set_when_exhausted(source, when_exhausted)
        feed.set_when_exhausted(source, when_exhausted)

        // No position moves before the list runs out or would show an item again.
        model.extents[source].when_exhausted = :repeats
        repeating = model.feed()
        model.extents[source].when_exhausted = :ends_feed
        for position, origin in model.feed() {
          if position >= model.shown.size and repeating.get(position) != origin { break }
          expect layout.locate(position) == was.locate(position)
        }

        model.extents[source].when_exhausted = when_exhausted
      }
      :set_pattern(next_draft) => {
        next = next_draft.recipe(extents.size)
        layout.set_pattern(next.pattern())
        feed.set_pattern(next.pattern())
        model.set_recipe(next)
      }
      :refuse => check_refusals(edit layout, edit feed, model)
    }

    check_layout(layout, model)
    check_feed(feed, model)
  }
}

test "a layout and a feed agree with the model" (
  source_count: SourceCount,
  lists: [(Few, WhenExhausted); most_sources],
  draft: Draft,
  steps: List<Step>,
) {
  extents = lists.map(((size, when_exhausted)) => Extent { size, when_exhausted })
  check_steps(extents[..source_count], draft, steps)
}

// Generated steps seldom run for long, and a list that ends the feed often stops them early. So
// these sessions have odds of their own. Each list starts with fewer than `size_below` items and
// one of the `choices`, and a step grows or shows fewer than `grow_below` or `show_below`.
data Session {
  steps: Size,
  odds: Odds,
  is_always_ratio: Bool = false,
  choices: List<WhenExhausted> = usual_choices,
  size_below: Int = 5,
  grow_below: Int = 5,
  show_below: Int = 8,
}

// How likely each kind of step is, compared with the others.
data Odds { set_pattern: Int, grow: Int, withdraw: Int = 0, choose: Int = 0, show: Int }

const usual_choices: List<WhenExhausted> = [:drops_out, :drops_out, :repeats, :repeats, :ends_feed]

fn Session.check(self, source_count: Size, seed: Int) {
  var rng = random.new(seed)
  extents = List.filled_by(source_count, _ => Extent {
    size: rng.below(@size_below),
    when_exhausted: random_choice(edit rng, @choices),
  })

  steps = List.filled_by(@steps, _ => @random_step(edit rng, source_count))
  check_steps(extents, random_draft(edit rng), steps)
}

fn Session.random_step(self, edit rng: random.Rng, source_count: Size) -> Step {
  Odds { set_pattern, grow, withdraw, choose, show } = @odds
  roll = rng.below(set_pattern + grow + withdraw + choose + show)
  if roll < set_pattern {
    draft = random_draft(edit rng)
    :set_pattern(Draft { ..draft, is_ratio: draft.is_ratio or @is_always_ratio })
  } else if roll < set_pattern + grow {
    :grow(rng.below(source_count), rng.below(@grow_below))
  } else if roll < set_pattern + grow + withdraw {
    :withdraw(rng.below(source_count), rng.below(10), rng.below(8))
  } else if roll < set_pattern + grow + withdraw + choose {
    :choose(rng.below(source_count), random_choice(edit rng, @choices))
  } else {
    :show(rng.below(@show_below))
  }
}

test "a layout and a feed agree with the model through long sessions" {
  session = Session {
    steps: 50,
    odds: Odds { set_pattern: 1, grow: 4, show: 5 },
    choices: [:drops_out, :drops_out, :drops_out, :repeats, :repeats, :ends_feed],
  }

  session.check(source_count: each(2, 4, most_sources), seed: each(0..60))
}

test "a layout and a feed agree with the model while the ratio keeps changing" {
  session = Session {
    steps: 60,
    odds: Odds { set_pattern: 2, grow: 1, show: 2 },
    is_always_ratio: true,
    choices: [:drops_out],
    size_below: 12,
    show_below: 4,
  }

  session.check(source_count: each(2, 3, 5), seed: each(0..30))
}

test "a layout and a feed agree with the model while items keep being withdrawn" {
  session = Session {
    steps: 60,
    odds: Odds { set_pattern: 2, grow: 2, withdraw: 3, show: 3 },
    is_always_ratio: each(false, true),
    size_below: 8,
    grow_below: 4,
  }

  session.check(source_count: each(1, 2, 3, 5), seed: each(0..30))
}

// The lists are short, and little is frozen at a time, so many have no turn under a ratio.
test "a layout and a feed agree with the model while the choices keep changing" {
  session = Session {
    steps: 100,
    odds: Odds { set_pattern: 2, grow: 1, withdraw: 2, choose: 3, show: 4 },
    is_always_ratio: each(false, true),
    show_below: 5,
  }

  session.check(source_count: each(1, 2, 3, 5), seed: each(0..30))
}

// Random steps seldom withdraw the last of a list's items before its first turn under a ratio.
test "a layout and a feed agree with the model on which lists a new ratio leaves out" {
  var rng = random.new(each(0..40))
  size = each(1, 2, 3)
  from_end = each(1..=size)
  extents = [Extent { size, when_exhausted: :repeats }, Extent { size: 60 }, Extent { size: 60 }]
  drafts = List.filled_by(3, _ => {
    Draft { ..random_draft(edit rng), is_ratio: true, roles: random_shares(edit rng) }
  })

  check_steps(extents, drafts[0], [
    :show(each(0, 7)),
    :show(rng.below(8)),
    :set_pattern(drafts[1]),
    :choose(0, random_choice(edit rng)),
    :withdraw(0, from_end, size),
    :choose(0, random_choice(edit rng)),
    :show(1 + rng.below(3)),
    :set_pattern(drafts[2]),
  ])
}

fn random_shares(edit rng: random.Rng) -> [Role; most_sources] {
  var roles = [Role.turns(1); most_sources]
  for edit role in roles { role = :turns(1 + rng.below(5)) }
  roles
}

fn random_choice(edit rng: random.Rng, choices: [WhenExhausted] = usual_choices) -> WhenExhausted {
  if choices is [only] { only } else { choices[rng.below(choices.size)] }
}

fn random_draft(edit rng: random.Rng) -> Draft {
  // Some drafts give most of their lists fixed places.
  pinned_in_4 = if rng.below(4) == 0 { 3 } else { 1 }
  var roles = [Role.turns(1); most_sources]
  for edit role in roles {
    is_pinned = rng.below(4) < pinned_in_4
    role = if is_pinned { :every(2 + rng.below(5)) } else { :turns(1 + rng.below(5)) }
  }

  Draft {
    is_ratio: rng.below(2) == 0,
    first: rng.below(most_sources),
    roles,
    extra: [(rng.below(most_sources), 1 + rng.below(5)), none],
  }
}
