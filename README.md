# weave
A Stet package that reads several lists as one feed, through a repeating pattern or a ratio. It finds the item at any position, and the position of any item, by arithmetic, even after some of the lists have run out. As more items arrive, you can freeze what has been shown, so that only the future is rewoven.

Add it to your project with `stet add PATH_TO_THIS_FOLDER feeds/weave`.

```stet
import feeds/weave { Feed, Origin, Pattern, Source }

// A source's number is its place in the list that's given to Feed.new.
const articles = 0
const pictures = 1
const notices = 2

fn main() {
  var feed = Feed<Text>.new(
    [
      Source { items: List.filled_by(30, n => "a{n}"), when_exhausted: :ends_feed },
      Source { items: ["p0"], when_exhausted: :drops_out },
      Source { items: ["notice"], when_exhausted: :repeats },
    ],
    // Three articles, then a picture, with a notice at every twentieth place.
    Pattern.cycle([(articles, 3), (pictures, 1)]).with_every(20, notices),
  )

  Console.print(feed.page(0, 8).join(" "))  // a0 a1 a2 p0 a3 a4 a5 a6

  // Freeze what the reader has seen before you append, or it may be rewoven too.
  feed.freeze(8)
  feed.append(pictures, ["p1", "p2"])
  Console.print(feed.page(0, 12).join(" "))  // a0 a1 a2 p0 a3 a4 a5 a6 a7 a8 p1 a9

  if feed.position_of(Origin { source: notices, index: 0 }) is some(position) {
    Console.print("The notice is at {position}.")  // The notice is at 19.
  }
}
```
demo/main.stet is a longer example, which also changes the pattern.

## Patterns
| Pattern | What it does |
|-|-|
| `Pattern.cycle([(a, 3), (b, 1)])` | Repeats the runs as they're written: a a a b. A list may have several runs. |
| `Pattern.ratio([(a, 3), (b, 2)])` | Mixes the lists evenly: a b a b a. The shares may be huge, such as the lists' own sizes. |
| `pattern.with_every(20, c)` | Gives c positions 19, 39 and so on, and the rest of the pattern flows around them. They stay put when another list drops out or the feed is rewoven, as long as there's something to put between them. If you call it again, the earlier one counts only the places that the later one leaves. |

A pattern has to name every list. One that's given to `with_every` can't be named again.

## When a list runs out
| `when_exhausted` | What happens on its next turn |
|-|-|
| `:drops_out` (the default) | The turn is passed over, and the other lists carry on. |
| `:repeats` | It starts again from its first item. The feed then never ends, unless another list ends it. |
| `:ends_feed` | The feed ends there, and the other lists' remaining items wait. Appending to this list continues it. |

## Calls
Positions and indexes count from 0. A call that's refused fails with a `Problem`.

| Call | What it does |
|-|-|
| `get(position)` | Returns the item there, or none. |
| `page(from, count)` | Returns copies of up to `count` items. |
| `size()` | Returns the number of positions, or none if the feed is endless. |
| `locate(position)` | Returns an `Origin { source, index, occurrence }`, or none. `occurrence` counts that item's earlier appearances. |
| `position_of(origin)` | Returns where an item appears, or none. Leave out `occurrence` for its first appearance. |
| `freeze(count)`, `frozen()` | Fixes the first `count` positions for good, and says how many are fixed. |
| `append(source, items)` | Adds to a list, and reweaves what isn't frozen. |
| `set_pattern(pattern)` | Reweaves what isn't frozen by another pattern. |
| `items(source)` | Returns one of the lists. |

If your lists are in a database, or have different types, use a `Layout`, which needs only their sizes. Make one with `Layout.new([Extent { size, when_exhausted }, …], pattern)`. It has the calls above that involve no items, with `grow(source, count)` in place of `append` and `extent(source)` in place of `items`.

## Costs and limits
A translation takes time in proportion to the number of lists, plus some binary searches, however far along the position is. In bench/main.stet, going there and back among a trillion items takes 0.5 to 4 µs with three lists, and 0.2 ms with a thousand. A change costs a few translations, and one more for each list that can end the feed. The first change after each new freeze also keeps a few words for each list, for good.

Positions, a list's size and the sum of a pattern's counts can go up to 2^56. A feed that would be longer is cut off there, and counts as endless.

## What's proved
These hold for any pattern, after any series of changes. proved.stet states most of them.
- Translating a position to its source and back returns the same position, and so does the other way round.
- Every position before the feed's end has an item that exists, and `get` returns the one that `locate` names.
- If an item appears, then each one before it in its list has appeared earlier.
- No item appears twice, unless its list repeats.
- If every list drops out and the feed has a size, then every item appears.
- A frozen position keeps its item and its origin, whatever is frozen, appended or set afterward.
- A change that's refused changes nothing, and no call panics.

The positions are proved on `Layout`, which a `Feed` passes its calls to. What involves items is proved for feeds of Text.

## What's only tested
- That the feed follows the pattern, ends in the right place and repeats a list in order, and that `occurrence` counts properly. tests/model.tests compares all of that with a feed that's generated one place at a time.
- That no item is lost in a feed where some list repeats or ends it, apart from those past the end.
- `page`, and which patterns are refused.

The speed is only measured.
