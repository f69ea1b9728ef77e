# Notes

## Open questions about the spec
- **Is "a fifth or so" a hard limit for wide swings?** It's read here as what to expect. With dozens of equal shares that swing widely after every item or two, about one random feed in a thousand is further off, by up to a half, since the proportions and the limit on a wait come first. Wider limits on the balances would make that rarer, but the proportions would then allow more than 3 positions.

## Rules that must always hold
1. Each list's items appear in their own order, and none is skipped unless it's withdrawn, or has already appeared and its list has stopped repeating.
2. Each item appears, unless it was withdrawn before it was frozen, or the feed ends or is cut off at 2^56 positions before it. Past the frozen part, an item that has already appeared comes again only if its list is now set to repeat.
3. Translating a position to its source and back gives the same position, and so does the other way round.
4. What has been frozen never changes, whatever is appended or withdrawn, and whichever pattern or choice of what a list does when it runs out is set.
5. The feed follows its pattern. Past the frozen part, a list that runs out drops out, repeats or ends the feed, as its owner last chose.
6. Finding a position doesn't generate the positions before it.
7. A valid call is accepted. Any other fails with a `Problem`, and changes nothing.
8. A page has the same items as `get` gives, from the feed's start up to its end.
9. Setting shares in the same proportion changes no position.
10. However often one ratio replaces another, a list with items left keeps getting its turns. Two lists that stay in it and don't run out keep a proportion between the lowest and the highest that the ratios give them, give or take 3 positions of each, whatever the other lists do.
11. A withdrawn item never appears past what was frozen when it was withdrawn.
12. Withdrawing loses no other item and leaves no hole: each turn shows its list's next item that isn't withdrawn. No position moves before the first one that loses its item.
13. Withdrawing renumbers nothing. A list's size and contents include its withdrawn items.
14. Time and memory may grow with the number of withdrawals, but not with the length of a range or how far along a position is.
15. A new choice for a list moves no position before that list next runs out or would show an item again, and leaves its size, indexes and withdrawals as they are.

## Other rules
- The feed's end wins over "exactly once": the other lists' remaining items have no position until the list that ended it gets more. The end comes at the first turn that its list can't fill, so items that arrive late continue the feed as if they had always been there.
- A `with_every` pushes the other items along, and doesn't take their turns.
- A pattern that leaves a list out is refused, since that list's items would never appear.
- Lists with equal shares have their turns together in a new ratio, so shares of 4, 1 and 1 give a a a b c a.
- `page` leaves out positions before the start, and has no limit.
- In a ratio whose shares add up to W, a list with share w has a gap of W / w places, and its turn n aims for place (n + its first wait) × its gap. In a new feed each first wait is ½. Turns go in order of their aims, and a tie goes to the lower source number.
- Aims are rounded down to a whole place if every list starts as in a new feed, and otherwise to a sixteenth of one. An overdue list aims as if it had no wait, and then two sixteenths earlier, but not before its round begins. Any other list's turn in a round's first sixteenth moves to the second.
- When one ratio replaces another, a list that's in both starts with what was left of its wait, as a fraction of its gap, and any other starts with ½. A list's own turn adds a gap to its wait, and a round's worth of time takes w gaps off it.
- No early or late turn is forgotten. What's left of a wait is always under a gap, and any more is kept as the list's gain. A wait that would go below 0 uses up the gain first, and after that the list is overdue. Its balance is its wait plus its gain.
- Each turn of the old ratio's round, up to the last frozen one, stands for 1 / W of a round. That time is then moved just far enough to keep every balance between -1 and just under 2 gaps, and is the same for all lists.
- A turn that was passed over counts for that too. But a list that has had nothing to show since the old ratio was set is left out of W, its turns stand for no time, and it has no say in how far the time is moved. Its own balance is just cut to between 0 and just under 2 gaps. For this, an item that was withdrawn before it was ever frozen counts as if it had never been there.
- A new ratio goes by the choice then in force to decide whether a list has had nothing to show, whatever was chosen in between. A list that ends the feed always counts, and so does one that has a frozen position under the old ratio.
- A repeating list whose items are all withdrawn before its first turn under a ratio still counts, if one that it was going to repeat had been frozen.
- A list whose items are all withdrawn while it has dropped out, and that's then set to repeat, counts just as if it had been set to repeat first.
- Waits count in 2^-62 of a gap. The time that the turns stand for is rounded up to 2^-62 of a round.
- A list that starts a round with no wait, or overdue, counts the turns that go by without its own, from one ratio to the next. Once those are as many as the feed has lists, a new ratio takes off the least time that the balances allow. That keeps other lists from becoming due and going first.
- A list that's named twice in a ratio gets both shares. A run or a share has to be at least 1, and a period at least 2.
- When all that flows around a `with_every` has dropped out, its list fills every place. So a repeating list fills the rest of a feed that nothing ends.
- A list with only withdrawn items left has run out. One that repeats is passed over while it's empty or all its items are withdrawn.
- A withdrawn item keeps its frozen positions, which still give the item and translate both ways.
- A repeating list skips a withdrawn item in the rest of its lap, and in every later lap. `occurrence` counts only the times that an item has really appeared.
- A withdrawal is refused for an unknown list, a negative index or count, or a range that goes past the list's end, even an empty one. Otherwise a count of 0 is fine, and so are items that are already withdrawn, which count once.
- An item that doesn't exist isn't withdrawn, and an unknown list has no count of withdrawn items.
- After an append, a withdrawal or a new choice, the round carries on from just after its last frozen item. A list that had dropped out rejoins at its next turn, and doesn't make up the ones that it missed.
- A repeating list's new items join the lap that it was in at the end of the frozen part, so they come before it starts again.
- A new cycle starts from its first turn, just after the frozen part, and so does a ratio that replaces a cycle. A cycle with the same runs as before, or a ratio with shares in the same proportion, carries on where it was, whatever happens to each `with_every`.
- `with_every` counts places from the start of the feed, even if it's set later.
- Freezing fewer positions than are already frozen does nothing, and freezing more than the feed has is refused.
- A feed's lists are fixed when it's made. A list may start empty.
- Any choice of what a list does when it runs out can replace any other. One that stops repeating skips to its items that have never appeared, and has run out if it has none. If it's set to repeat again, it goes on from its last frozen item, so it skips nothing unless one of those new items was frozen. One that had dropped out, and now repeats or ends the feed, does so at its next turn.
- Giving a list the choice that it already has changes nothing. A choice is refused only for an unknown list.
