# weave
A Stet package that reads several lists as one feed, through a repeating pattern or a ratio. It finds the item at any position, and the position of any item, by arithmetic, even after some of the lists have run out. As items arrive or are withdrawn, you can freeze what has been shown, so that only the future is rewoven.

Add it to your project with `stet add PATH_TO_THIS_FOLDER feeds/weave`.

```stet
import feeds/weave { Feed, Origin, Pattern, Source }

// A source's number is its place in the list that's given to Feed.new.
const articles = 0
const pictures = 1
const notices = 2

fn main() {
  var feed = Feed<Text>.new(
    [
      Source { items: List.filled_by(30, n => "a{n}"), when_exhausted: :ends_feed },
      Source { items: ["p0"], when_exhausted: :drops_out },
      Source { items: ["notice"], when_exhausted: :repeats },
    ],
    // Three articles, then a picture, with a notice at every twentieth place.
    Pattern.cycle([(articles, 3), (pictures, 1)]).with_every(20, notices),
  )

  Console.print(feed.page(0, 8).join(" "))  // a0 a1 a2 p0 a3 a4 a5 a6

  // Freeze what the reader has seen before you append, or it may be rewoven too.
  feed.freeze(8)
  feed.append(pictures, ["p1", "p2"])
  Console.print(feed.page(0, 12).join(" "))  // a0 a1 a2 p0 a3 a4 a5 a6 a7 a8 p1 a9

  if feed.position_of(Origin { source: notices, index: 0 }) is some(position) {
    Console.print("The notice is at {position}.")  // The notice is at 19.
  }
}
```
demo/main.stet is a longer example, which also changes the pattern.

## Patterns
| Pattern | What it does |
|-|-|
| `Pattern.cycle([(a, 3), (b, 1)])` | Repeats the runs as they're written: a a a b. A list may have several runs. |
| `Pattern.ratio([(a, 3), (b, 2)])` | Spreads each list evenly: a b a b a. The shares may be huge, such as the lists' own sizes. Lists with equal shares have their turns together. |
| `pattern.with_every(20, c)` | Gives c positions 19, 39 and so on, and the rest of the pattern flows around them. They stay put when another list drops out or the feed is rewoven, as long as there's something to put between them. If you call it again, the earlier one counts only the places that the later one leaves, so its places move when the later one's list drops out. |

A pattern has to name every list. One that's given to `with_every` can't be named again.

### Changing the pattern
You can set new shares as often as you like. When one ratio replaces another, each list keeps the part of its wait that it has served, and its turns are evenly spaced from its next one on. Shares in the same proportion as before move nothing, and appending, withdrawing, changing what a list does when it runs out or changing only a `with_every` loses no list its place. A list that comes from a `with_every` starts as it would in a new feed. A new cycle starts from its first turn, and so does a ratio that replaces a cycle.

**How long a list can wait.** Its *gap* is the sum of the shares divided by its own, rounded up. Before a list with items left has its next turn, the other lists in the ratio get at most its longest gap under the ratios that were set, plus 8 for each list in the feed, plus 2. So with 24:1 and 25:1 by turns, the second list never waits more than 44 positions. With a few lists, the wait is usually within a position or two of the gap. The places that a `with_every` takes come on top of that.

**The mix.** Take two lists that stay in the ratio and don't run out. In any stretch of the feed, the proportion between their numbers of positions is between the lowest and the highest that the ratios give them, give or take 3 positions of each. That doesn't add up over time, and holds whatever the other lists do. So with 100:200 and 101:200 by turns, a stretch in which the second list has 997 positions has from 494 to 508 of the first's.

Within that range, each list gets about the number of positions that the shares in force give it, usually to within one in a hundred. With wide swings after every item or two, and a dozen or more lists with equal shares, expect it to be off by a fifth or so. That isn't a hard limit. With dozens of equal shares, about one random feed in a thousand is further off, by up to a half, since the proportions and the limit on a wait come first.

## When a list runs out
| `when_exhausted` | What happens on its next turn |
|-|-|
| `:drops_out` (the default) | The turn is passed over, and the other lists carry on. |
| `:repeats` | It starts again from its first item, or is passed over while it's empty. The feed then never ends, unless another list ends it. |
| `:ends_feed` | The feed ends there, and the other lists' remaining items wait. Appending to this list continues it. |

You can change your mind at any time. After the last batch of pictures, say, `feed.set_when_exhausted(pictures, :drops_out)` lets the remaining articles through.

- **A list that stops repeating** shows only items that have never appeared, and has run out if it has none. Its frozen repeats stay.
- **A list that's set to repeat** goes on from its last frozen item. An item that it skipped doesn't count that lap in its `occurrence`.
- **No position moves** before the list next runs out, or would show an item again.
- **A list that had dropped out** repeats or ends the feed at its next turn, and doesn't make up the ones that it missed.
- **The pattern carries on** as it does after an append. Sizes, indexes and withdrawals stay as they are, and `size()` follows the new choice.

## Withdrawing items
`feed.withdraw(articles, 3, 2)` withdraws two articles, from index 3 on. They leave no holes: each of the list's turns shows its next item that isn't withdrawn, and the pattern carries on as it does after an append.

- **Indexes stay.** Nothing is renumbered. `items` still has the withdrawn items, and new ones are numbered after them. `size()` counts only positions.
- **What's frozen stays.** A withdrawn item keeps its frozen positions, and `get` and `page` still give it there. To draw a placeholder, pass what `locate` returns to `is_withdrawn`.
- **A list with only withdrawn items left has run out.** One that repeats skips them in the rest of its lap and in every later one, and is passed over if it has no others.

## Calls
Positions and indexes count from 0. A call that's refused fails with a `Problem`.

| Call | What it does |
|-|-|
| `get(position)` | Returns the item there, or none. |
| `page(from, count)` | Returns copies of the items at `count` positions, leaving out any that are before the start or past the end. So `page(-2, 5)` has three items. |
| `size()` | Returns the number of positions, or none if the feed is endless. |
| `locate(position)` | Returns an `Origin { source, index, occurrence }`, or none. `occurrence` counts that item's earlier appearances. |
| `position_of(origin)` | Returns where an item appears, or none. Leave out `occurrence` for its first appearance. |
| `freeze(count)`, `frozen()` | Fixes the first `count` positions for good, and says how many are fixed. |
| `append(source, items)` | Adds to a list, and reweaves what isn't frozen. A list that had dropped out rejoins at its next turn, and doesn't make up the ones that it missed. |
| `withdraw(source, index, count)` | Withdraws `count` items from `index` on, and reweaves what isn't frozen. The range has to be within the list. It may be empty, or have items that are already withdrawn. |
| `is_withdrawn(source, index)` | Says whether an item is withdrawn. One that doesn't exist isn't. |
| `withdrawn_count(source)` | Returns how many of a list's items are withdrawn, or none if there's no such list. |
| `set_when_exhausted(source, when_exhausted)` | Changes what a list does when it runs out, and reweaves what isn't frozen. The choice that it already has changes nothing. |
| `set_pattern(pattern)` | Reweaves what isn't frozen by another pattern. |
| `items(source)` | Returns one of the lists. |

If your lists are in a database, or have different types, use a `Layout`, which needs only their sizes. Make one with `Layout.new([Extent { size, when_exhausted }, …], pattern)`. It has the calls above that involve no items, with `grow(source, count)` in place of `append` and `extent(source)`, which gives a list's size and its current choice, in place of `items`. A negative size or `count` is refused.

## Costs and limits
A translation goes through the lists once for each step of its searches, however far along the position is. In bench/main.stet, going there and back among a trillion items takes 0.5 to 4 µs with three lists, and 0.2 ms with a thousand. A change costs a few translations, and `set_when_exhausted` about as much as an append. `page` costs one for each item, so reading 100,000 items from a thousand lists takes 10 to 15 s. The first change after each new freeze also keeps a few words for each list, for good. A pattern that's set is kept too once any of it is frozen, at two words for each run of a cycle, unless it means the same as the last.

A withdrawal keeps a few words for good, however long its range is. Neighboring ranges are joined if they take effect in the same lap. Translating one of a list's items, appending to the list, withdrawing from it or changing its choice goes through that list's ranges, so it takes time in proportion to their number. With 10,000 scattered ranges, going there and back takes about 6 µs, and any of those changes about 20 µs on average. With 100,000, those take ten times as long. `is_withdrawn` is a binary search, and `withdrawn_count` takes constant time. A list with nothing withdrawn has none of these costs. A list also keeps a few words for each lap in which it stopped repeating and skipped to a new item, and translating one of its items goes through those in the same way.

Positions, a list's size and the sum of a pattern's counts can go up to 2^56. A feed that would be longer is cut off there, and counts as endless. An item whose turn would come later has no position. `page` has no limit, and holds all that it returns in memory, so give it a modest `count` if the feed may be endless.

## What's proved
These hold for any number of lists and any pattern, after any series of changes. proved.stet states most of them, and the claims in weave.stet say what each change does. The terms that they use, such as what a pattern means, are defined in core/rules/.

**Positions and items**
- Translating a position to its source and back returns the same position, and so does the other way round.
- Every position before the feed's end has an item that exists, and `get` returns the one that `locate` names.
- `page` returns just what `get` does, and leaves out only the positions that the feed doesn't have.

**Order**
- A list starts from its first item, and each of its positions has the item after its last one, skipping only items that are withdrawn, or on its way to a new one, items that have already appeared.
- Past the frozen part, a list that's now set to repeat skips only withdrawn items, and starts again only after its last item.
- Past the frozen part, an item that has already appeared comes again only if its list is now set to repeat. So a list that's never set to repeat shows none twice, whatever else is done.
- `occurrence` is the number of times that an item has appeared before.

**The pattern and the end**
- Each position that isn't frozen goes to the list whose turn it is, by the cycle or ratio and each `with_every`. Only a list that has dropped out, or has nothing to repeat, is passed over.
- The feed ends just where no list is left, or at the first turn that a list which ends it can't fill.
- If no list ends the feed, its size is the frozen positions plus the items that are left. Those are the items that have no frozen position and aren't withdrawn, even in a list that once repeated.
- Such a feed is endless only if a list repeats and has items that aren't withdrawn, or if that size would be 2^56 or more.

**Nothing is lost**
- If every list drops out and the feed has a size, then every item appears that isn't withdrawn.
- Whatever the lists do when they run out, each item that isn't withdrawn appears by a deadline, unless a list has ended the feed before then. Counting from the end of the frozen part, the deadline allows the rounds that the list needs to get from its first item to that one, at most two more, and the places that each `with_every` takes. A list with fixed places is allowed a period for each item in place of the rounds. This says nothing of an item whose deadline is past position 2^56.
- So in the pattern at the top of this page, if no list ends the feed, every item of a list of up to 10^15 appears unless it's withdrawn, however the notices repeat, while up to 10^15 positions are frozen.

**Withdrawals**
- A withdrawn item stays withdrawn, and never appears past what was frozen when it was withdrawn, whatever is done afterward.
- `withdraw` withdraws just its range, and changes no list's size or contents. If the range has nothing new, it changes nothing. No other call withdraws an item.
- Only an item that exists is withdrawn, and `withdrawn_count` counts each of them once.

**A new choice of what a list does when it runs out**
- `set_when_exhausted` gives just that list the choice, and no other call changes one. So past the frozen part, the rules above go by what you last chose.
- It moves no position before that list next runs out, or by either choice would show an item again.
- It changes no list's size, contents or withdrawals. If the list already has that choice, it changes nothing.

**Changes**
- A frozen position keeps its item and its origin, whatever is frozen, appended, withdrawn or set afterward.
- `freeze` fixes as many positions as it's asked to, and moves nothing.
- After an append, a withdrawal or a new choice, the round carries on from its last frozen turn.
- So it does after a pattern with the same runs, or with shares in the same proportion. If its `with_every`s are the same too, no position changes.
- When one ratio replaces another, each list that's in both starts with what was left of its wait. NOTES.md's arithmetic for that is proved, but which lists it leaves out is only tested. Any other list, and any other new cycle or ratio, starts as it would in a new feed.
- While a list in a ratio has items left, it waits no longer than "How long a list can wait" says. That holds however often you freeze, append, withdraw, change a choice or set another ratio of the same lists.
- Two lists that stay in a ratio and don't run out keep their proportion, as "The mix" says. That holds through the same changes, even if other lists run out, are refilled or move in and out of a `with_every`. It covers a stretch that leaves both lists with a turn to come.
- Every valid pattern, freeze, append, withdrawal and choice is accepted. Any other fails, and changes nothing.
- No call panics or loops for ever, whatever numbers it's given.

### Where the proofs stop
- The positions are proved on `Layout`, and a `Feed` is proved to answer as its layout does. What involves a `Feed` is proved for feeds of Text.
- The deadline is for the feed as it stands. The limit on a list's wait holds through changes, but only from one ratio to another with the same lists in it. You can hold a list back for ever if, before its turn comes, you keep setting new cycles, changing the period of its `with_every`, or moving it in and out of one.
- While the ratio keeps changing, nothing is proved about where a proportion falls between the lowest and the highest, or about how many positions a list gets if it runs out.
- Running out of memory isn't covered.

No rule relies on a check at run time.

## What's only tested
- Which `Problem` a refusal gives, and its message.
- Feeds of items other than Text.
- That each list gets about the number of positions that changing shares give it. tests/mix.tests finds two lists within one position of it, up to nine within one in a hundred of the feed's positions under random shares, and dozens with equal shares within a fifth of their own.
- Which lists a new ratio finds to have had nothing to show, and leaves out when it works out the waits. That includes going by the choice then in force, and treating items that were withdrawn before they were frozen as if they had never been there. Neither the limit on a wait nor the proportions depend on that.
- That a withdrawal moves no position before the first one that loses its item.
- That with nothing frozen, setting a ratio gives the feed that would have been made with it.
- That a position is found without generating the ones before it. Tests translate and freeze far along in feeds of up to 2^56 positions, and make each of `Layout`'s translations and changes on 100,000 lists. They also withdraw ranges of up to 2^56 items and skip to a new item in each of 10,000 laps, and test/withdrawals.stet makes 10,000 withdrawals from a repeating list. The speed itself is only measured.
- That core/rules/ says what this page and NOTES.md do. tests/model.tests has a second reading of them, which generates a feed one place at a time. Both `Layout` and `Feed` are compared with it, for one to nine lists, through changes, withdrawals, new choices and refusals.
