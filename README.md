# weave
weave is a Stet package that reads several lists as one feed, such as three articles and then a picture, with a notice at every twentieth place. It finds the item at any position, and the position of any item, by arithmetic, even after some of the lists have run out. As items arrive or are withdrawn, you can freeze what has been shown, so that only the future is rewoven.

## Making and reading a feed
Add the package to your project with `stet add PATH_TO_THIS_FOLDER feeds/weave`. Then give `Feed.new` your lists and a pattern, and read it a page at a time.

```stet
import feeds/weave { Feed, Origin, Pattern, Source }

// A source's number is its place in the list that's given to Feed.new.
const articles = 0
const pictures = 1
const notices = 2

fn main() {
  var feed = Feed<Text>.new(
    [
      Source { items: List.filled_by(30, n => "a{n}"), when_exhausted: :ends_feed },
      Source { items: ["p0"], when_exhausted: :drops_out },
      Source { items: ["notice"], when_exhausted: :repeats },
    ],
    // Three articles, then a picture, with a notice at every twentieth place.
    Pattern.cycle([(articles, 3), (pictures, 1)]).with_every(20, notices),
  )

  Console.print(feed.page(0, 8).join(" "))  // a0 a1 a2 p0 a3 a4 a5 a6

  // Freeze what the reader has seen before you append, or it may be rewoven too.
  feed.freeze(8)
  feed.append(pictures, ["p1", "p2"])
  Console.print(feed.page(0, 12).join(" "))  // a0 a1 a2 p0 a3 a4 a5 a6 a7 a8 p1 a9

  if feed.position_of(Origin { source: notices, index: 0 }) is some(position) {
    Console.print("The notice is at {position}.")  // The notice is at 19.
  }
}
```
demo/main.stet is a longer example, which also changes the pattern.

### Patterns
A pattern says whose turn it is at each place. It has to name every list, and one that's given to `with_every` can't be named again.

| Pattern | What it does |
|-|-|
| `Pattern.cycle([(a, 3), (b, 1)])` | It repeats the runs as they're written: a a a b. A list may have several runs. |
| `Pattern.ratio([(a, 3), (b, 2)])` | It spreads each list evenly, by its share: a b a b a. The shares may be huge, such as the lists' own sizes. |
| `pattern.with_every(20, c)` | It gives c positions 19, 39 and so on, and the rest of the pattern flows around them. They stay put when another list drops out or the feed is rewoven, as long as there's something to put between them. |

**Lists with equal shares come in one block.** Shares of 4, 1 and 1 give a a a b c a. If one list of 1,000 items and 1,000 lists of one are mixed by their sizes, you get 500 of the big list, then 1,000 positions without it, and then its other 500.

If you call `with_every` twice, the earlier one counts only the places that the later one leaves, so its places move when the later one's list drops out.

### When a list runs out
Each list has a choice of what happens at its next turn once it has nothing left to show.

| `when_exhausted` | What happens |
|-|-|
| `:drops_out` (the default) | The turn is passed over, and the other lists carry on. |
| `:repeats` | The list starts another lap from its first item, so the feed never ends unless another list ends it. It's passed over while it's empty or all its items are withdrawn. |
| `:ends_feed` | The feed ends there, and the other lists' remaining items wait. Appending to this list continues it. |

### Reading
Positions and indexes count from 0.

| Call | What it returns |
|-|-|
| `get(position)` | The item there, or none. |
| `page(from, count)` | Copies of the items at `count` positions, leaving out any that are before the start or past the end. So `page(-2, 5)` has three items. |
| `size()` | The number of positions, or none if the feed is endless. |
| `locate(position)` | An `Origin { source, index, occurrence }`, or none. `occurrence` counts that item's earlier appearances. |
| `position_of(origin)` | Where an item appears, or none. Leave out `occurrence` for its first appearance. |
| `frozen()` | The number of positions that can no longer change. |
| `items(source)` | One of the lists. |
| `is_withdrawn(source, index)` | Whether an item is withdrawn. One that doesn't exist isn't. |
| `withdrawn_count(source)` | How many of a list's items are withdrawn, or none if there's no such list. |

## Changing a feed
`freeze(count)` fixes the first `count` positions for good. The four calls below reweave all that isn't frozen, so freeze what the reader has seen before you make one. A call that's refused fails with a `Problem`, and changes nothing.

Unless you set a new cycle or ratio, the pattern carries on from its last frozen turn. A list that had dropped out rejoins at its next turn, if it then has something to show or ends the feed, and doesn't make up the turns that it missed.

### Appending items
`feed.append(pictures, ["p1", "p2"])` adds items to the end of a list.

### Withdrawing items
`feed.withdraw(articles, 3, 2)` withdraws two articles, from index 3 on. The range has to be within the list. It may be empty, or have items that are already withdrawn.

Withdrawn items leave no holes, since each of the list's turns shows its next item that isn't withdrawn, in this lap and every later one. A list with only withdrawn items left has run out.

Nothing is renumbered, so `items` still has the withdrawn items, and new ones are numbered after them. A withdrawn item also keeps its frozen positions, and `get` and `page` still give it there. To draw a placeholder, pass the source and index that `locate` returns to `is_withdrawn`.

### Changing what a list does when it runs out
You can change a list's choice at any time. After the last batch of pictures, say, `feed.set_when_exhausted(pictures, :drops_out)` lets through the articles that were waiting for more.

A list that stops repeating shows only items that have never appeared, and has run out if it has none. An item that it skips doesn't count that lap in its `occurrence`. A list that's set to repeat goes on from its last frozen item.

### Changing the pattern
`feed.set_pattern(pattern)` weaves the rest of the feed by another pattern.

- A cycle with the same runs, or a ratio with shares in the same proportion, carries on where it was, whatever happens to each `with_every`.
- When one ratio replaces another, each list keeps the part of its wait that it has served, and its turns are evenly spaced from its next one on. A list that comes from a `with_every` starts as it would in a new feed.
- Any other cycle starts from its first turn, and so does a ratio that replaces a cycle.

If you do this often, read "If the pattern keeps changing" below.

## Lists that are kept elsewhere
If your lists are in a database, or have different types, use a `Layout`, which needs only their sizes. Make one with `Layout.new([Extent { size, when_exhausted }, …], pattern)`. It has the calls above that involve no items. `grow(source, count)` takes the place of `append`, and `extent(source)`, which gives a list's size and its current choice, takes the place of `items`. A negative size or `count` is refused.

## Costs and limits
**Sizes.** Positions, a list's size and the sum of a pattern's counts can go up to 2^56. A feed that would be longer is cut off there, and counts as endless. An item whose turn would come later has no position.

**Translating.** A translation goes through the lists once for each step of its searches, however far along the position is. In bench/main.stet, going there and back among a trillion items takes 0.5 to 4 µs with three lists, and 0.2 ms with a thousand. A change costs a few translations, and a new choice about as much as an append.

**A page costs a whole translation for each item.** Reading 100,000 items takes 10 to 15 s from a thousand lists, and two minutes from 10,000 lists in the ratio of their sizes. Reading one list of a million items, with every tenth withdrawn, takes 37 s. `page` has no limit, and holds all that it returns in memory, so give it a modest `count` if the feed may be endless.

**Many withdrawals are slow.** A list keeps its withdrawn items as ranges, and joins neighboring ones if they take effect in the same lap. Translating one of its items, appending to it, withdrawing from it or changing its choice goes through those ranges. With 10,000 scattered ranges, going there and back takes about 6 µs, and any of those changes about 20 µs on average. With 100,000, they take ten times as long.

So the total time for withdrawals grows with the square of their number. Withdrawing every tenth item takes 18 s for 100,000 of them, and 82 s for 200,000. A repeating list of five notices, which gains one and loses its oldest on each page, takes 34 s for 100,000 pages. A list with nothing withdrawn has none of these costs, `is_withdrawn` is a binary search, and `withdrawn_count` takes constant time.

**A long session's memory grows without limit,** since nothing that's frozen is ever let go.
- The first change after each new freeze keeps a few words for each list. With 1,000 lists, 10,000 pages take 390 MB if there's an append after each, and 860 MB if there's a new ratio.
- A pattern that's set is kept once any of it is frozen, at two words for each run of a cycle, unless it means the same as the last.
- A withdrawal keeps a few words, however long its range is.
- A list keeps a few words for each lap in which it stopped repeating and skipped to a new item. Translating one of its items goes through those, as it does through its ranges.

## If the pattern keeps changing
You can set a ratio of the same lists as often as you like, but other changes can hold a list back for ever if they keep coming before its turn does.

- **New cycles can hide a list.** If you set the cycles "24 a, one b" and "25 a, one b" by turns, before each page of 10, b never appears.
- **So can moving it in and out of a `with_every`.** b never appears if it's at every twentieth place on even pages of 10, and in the ratio 24:1 on odd ones.
- **So can changing its period.** With b at every (20 + k)th place for page k, in pages of 10, it gets 27 of the first 10,000 positions, and none after position 1,790.

### How long a list in a ratio can wait
A list's *gap* is the sum of the shares divided by its own, rounded up. Before a list with items left has its next turn, the other lists in the ratio get at most its longest gap under the ratios that were set, plus 8 for each list in the feed, plus 2. So with 24:1 and 25:1 by turns, the second list never waits more than 44 positions. With a few lists, the wait is usually within a position or two of the gap. The places that a `with_every` takes come on top of that.

### The mix
Take two lists that stay in the ratio and don't run out. In any stretch of the feed, the proportion between their numbers of positions is between the lowest and the highest that the ratios give them, give or take 3 positions of each. That doesn't add up over time, and holds whatever the other lists do. So with 100:200 and 101:200 by turns, a stretch in which the second list has 997 positions has from 494 to 508 of the first's.

Within that range, each list gets about the number of positions that the shares in force give it, usually to within one in a hundred. With wide swings after every item or two, and a dozen or more lists with equal shares, expect it to be off by a fifth or so. That isn't a hard limit. With dozens of equal shares, about one random feed in a thousand is further off, by up to a half, since the proportions and the limit on a wait come first.

## What's proved
These hold for any number of lists and any pattern, after any series of changes, and none relies on a check at run time. proved.stet states most of them, and the claims in weave.stet say what each change does. core/rules/ defines their terms, apart from a few, such as where a round stands, that core/proofs/turns.stet takes from a layout's insides.

**Positions and items**
- Translating a position to its source and back returns the same position, and so does the other way round.
- Every position before the feed's end has an item that exists, and `get` and `page` return the ones that `locate` names. `page` leaves out only the positions that the feed doesn't have.
- `occurrence` is the number of times that an item has appeared before.

**Order**
- A list starts from its first item, and each of its positions has the item after its last one. It skips only items that are withdrawn, or on its way to a new one, items that have already appeared.
- Past the frozen part, an item that has already appeared comes again only if its list is now set to repeat. Such a list skips only withdrawn items, and starts again only after its last item. A list that's never set to repeat shows no item twice.

**The pattern and the end**
- Each position that isn't frozen goes to the list whose turn it is. Only a list that has dropped out, or has nothing to repeat, is passed over.
- The feed ends just where no list is left, or at the first turn that a list which ends it can't fill.
- If no list ends the feed, its size is the frozen positions plus the items that have no frozen position and aren't withdrawn. It's endless only if a list repeats and has items that aren't withdrawn, or if that size would be 2^56 or more.

**Nothing is lost**
- If every list drops out and the feed has a size, then every item appears that isn't withdrawn.
- Whatever the lists do when they run out, each item that isn't withdrawn appears by a deadline, unless a list has ended the feed before then. Counting from the end of the frozen part, the deadline allows the rounds that the list needs to get from its first item to that one, at most two more, and the places that each `with_every` takes. A list with fixed places is allowed a period for each item in place of the rounds.
- So in the example's pattern, if no list ends the feed, every item of a list of up to 10^15 appears unless it's withdrawn, however the notices repeat, while up to 10^15 positions are frozen.

**Changes**
- A frozen position keeps its item and its origin, whatever is done afterward, and freezing moves nothing.
- Each call freezes, appends, withdraws or sets just what it's asked to, and leaves the lists' other items, withdrawals and choices alone. A withdrawal with nothing new changes nothing, and nor does the choice that a list already has.
- A withdrawn item never appears past what was frozen when it was withdrawn. Only an item that exists is withdrawn, and `withdrawn_count` counts each of them once.
- A new choice moves no position before that list next runs out, or by either choice would show an item again.
- The pattern carries on, or starts afresh, as "Changing a feed" says, and waits are carried over by the arithmetic in NOTES.md. The same runs, or shares in the same proportion, move no position if the `with_every`s are the same too.
- The limit in "How long a list in a ratio can wait" holds however often you freeze, append, withdraw, change a choice or set another ratio of the same lists.
- The proportions in the first paragraph of "The mix" hold through the same changes, even if other lists run out, are refilled or move in and out of a `with_every`.
- Every valid pattern, freeze, append, withdrawal and choice is accepted. Any other fails, and changes nothing. No call panics or loops for ever, whatever numbers it's given.

### Where the proofs stop
- The positions are proved on `Layout`, and a `Feed` is proved to answer as its layout does. What involves a `Feed` is proved for feeds of Text.
- The deadline is for the feed as it stands, so a later change can put it off. It says nothing of an item whose deadline is past position 2^56.
- The limit on a wait stops applying if a withdrawal or a new choice leaves the list with no turn to come. The proportions cover only a stretch that leaves both lists with a turn to come.
- While the ratio keeps changing, nothing is proved about where a proportion falls between the lowest and the highest, or about how many positions a list gets if it runs out.
- Running out of memory isn't covered.

## What's only tested
- Which `Problem` a refusal gives, and its message, are only tested, and so are feeds of items other than Text.
- tests/mix.tests checks that each list gets about the number of positions that changing shares give it. It finds two lists within one position of that, up to nine within one in a hundred of the feed's positions under random shares, and dozens with equal shares within a fifth of their own.
- A new ratio leaves out the lists that have had nothing to show when it works out the waits, and which those are is only tested. Neither the limit on a wait nor the proportions depend on it.
- Tests check that a withdrawal moves no position before the first one that loses its item, and that with nothing frozen, setting a ratio gives the feed that would have been made with it.
- Tests check that a position is found without generating the ones before it. They translate and freeze far along in feeds of up to 2^56 positions, and make each of `Layout`'s translations and changes on 100,000 lists. They also withdraw ranges of up to 2^56 items and skip to a new item in each of 10,000 laps, and test/withdrawals.stet makes 10,000 withdrawals from a repeating list. The speed itself is only measured.
- tests/model.tests checks that core/rules/ says what this page and NOTES.md do. It has a second reading of them, which generates a feed one place at a time. Both `Layout` and `Feed` are compared with it, for one to nine lists, through changes, withdrawals, new choices and refusals.
