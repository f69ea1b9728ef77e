# Notes

## Open questions about the spec
There are none.

## Rules that must always hold
1. Each list's items appear in their own order, and each of its turns shows the next, so there are no holes. An item is skipped only if it's withdrawn, or has already appeared and its list has stopped repeating. So every item appears, unless it was withdrawn before it was frozen, or the feed ends or is cut off at 2^56 positions before it. Past the frozen part, an item comes again only if its list is now set to repeat, and a withdrawn item never appears past what was frozen when it was withdrawn.
2. Translating a position to its source and back gives the same position, and so does the other way round.
3. What has been frozen never changes, whatever is appended, withdrawn or set.
4. The feed follows its pattern. Past the frozen part, a list that runs out drops out, repeats or ends the feed, as its owner last chose.
5. Finding a position doesn't generate the positions before it. Time and memory may grow with the number of withdrawals, but not with the length of a range or how far along a position is.
6. A valid call is accepted. Any other fails with a `Problem`, and changes nothing.
7. A page has the same items as `get` gives, from the feed's start up to its end.
8. A change moves nothing early. Shares in the same proportion move no position, a withdrawal moves none before the first that loses its item, and a new choice moves none before its list next runs out or would show an item again.
9. However often one ratio replaces another, a list with items left keeps getting its turns. Two lists that stay in it and don't run out keep a proportion between the lowest and the highest that the ratios give them, give or take 3 positions of each, whatever the other lists do.
10. An item keeps its index for good, so a list's size and contents include its withdrawn items.

## Other rules
These are the ones that neither SPEC.md nor README.md gives.
- A feed's lists are fixed when it's made. A list may start empty.
- The feed's end wins over SPEC.md's "exactly once". Items that arrive late for the list that ended it continue the feed as if they had always been there.
- A repeating list's new items join the lap that it was in at the end of the frozen part, so they come before it starts again.
- A run or a share has to be at least 1, and a period at least 2. A list that's named twice in a ratio gets both shares.
- `with_every` counts places from the start of the feed, even if it's set later.
- When nothing is left to flow around a `with_every`, its list fills every place. So a repeating list fills the rest of a feed that nothing ends, and a cycle needs no runs if every list has a `with_every`.
- Freezing fewer positions than are already frozen does nothing, and freezing more than the feed has is refused.
- A withdrawal is refused for an unknown list, a negative index or count, or a range that goes past the list's end, even an empty one. A choice is refused only for an unknown list.
- A call that's wrong in several ways is refused for the first that's found. A list's number is checked before the numbers that go with it, and a pattern's runs or shares are checked in their order, before its `with_every`s.

### The arithmetic for waits
This says exactly where a ratio puts each turn, and what one ratio hands to the next.

**Terms**
1. A ratio whose shares add up to W repeats in *rounds* of W places. A list with share w has w turns in each, and a *gap* of W / w places.
2. A list's *wait* is how long it is until its next turn, as a fraction of its gap. It's always under a gap, and if it's below 0 the list is *overdue*. Its *gain* is what its early turns have earned it beyond that, and its *balance* is its wait plus its gain.
3. Waits count in 2^-62 of a gap, and time in 2^-62 of a round.

**Where the turns go**

4. Each list starts a ratio with a first wait. That's ½ in a new feed, and for any list that didn't have a share in a ratio just before.
5. A list's turn n, counting from 0, *aims* for place (n + its first wait) × its gap. Turns go in order of their aims, and a tie goes to the lower source number.
6. Aims are rounded down to a whole place if every list starts as in a new feed. Otherwise they're rounded down to a sixteenth of a place, and two more things apply. An overdue list aims as if it had no wait, and then two sixteenths earlier, but not before its round begins. Any other list's turn in a round's first sixteenth moves to the second.

**When one ratio replaces another**

7. *Find which lists count.* A list counts if it has had something to show since the old ratio was set. That goes by the choice now in force, whatever was chosen in between, and an item that was withdrawn before it was ever frozen is treated as if it had never been there. So a list counts if it ends the feed, has a frozen position under the old ratio, or has an item still to show. One that now repeats also counts if it had a frozen item to repeat when the old ratio was set, even if all its items have been withdrawn since, under whatever choice.
8. *Find the time that has gone by.* Take the turns of the old ratio's round up to the last frozen one, including those that were passed over. Each turn of a list that counts stands for 1 / W of a round, where W now leaves out the lists that don't count. The total is rounded up.
9. *Keep the balances within their limits.* Each of the round's turns so far adds a gap to its own list's balance, whether or not that list counts, and a round's worth of time takes w gaps off it. The time is the same for all lists, and is moved just far enough to keep the balance of every list that counts between -1 and just under 2 gaps. Any other list has no say in that, and its balance is just cut to between 0 and just under 2 gaps.
10. *Don't let a list that's due be overtaken for ever.* A list that counts, and that started the round with no wait or overdue, adds up the turns of the lists that count, from one ratio to the next, until it has its own. Once those are as many as the feed has lists, the time is instead the least that step 9 allows. That keeps other lists from becoming due and going first.
11. *Split each balance into a wait and a gain,* so that no early or late turn is forgotten. A list keeps the gain that it had, and the rest is its wait. Whatever would make that a gap or more is added to the gain. A wait that would go below 0 uses up the gain first, and after that the list is overdue. A list that's in both ratios starts the new one with this wait and gain.
