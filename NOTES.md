# Notes

## Open questions about the spec
None.

## Rules that must always hold
1. Each list's items appear in their own order, and none is skipped.
2. Each item appears exactly once, unless its list repeats, or the feed ends or is cut off at 2^56 positions before it.
3. Translating a position to its source and back gives the same position, and so does the other way round.
4. What has been frozen never changes, whatever is appended and whichever pattern is set.
5. The feed follows its pattern, and a list that runs out drops out, repeats or ends the feed, as its owner chose.
6. Finding a position doesn't generate the positions before it.
7. A valid call is accepted. Any other fails with a `Problem`, and changes nothing.
8. A page has the same items as `get` gives, from the feed's start up to its end.
9. Setting shares in the same proportion changes no position.
10. However often one ratio replaces another, a list with items left keeps getting its turns, at about the rate that the shares in force give it.

## Other rules
- The feed's end wins over "exactly once": the other lists' remaining items have no position until the list that ended it gets more. The end comes at the first turn that its list can't fill, so items that arrive late continue the feed as if they had always been there.
- A `with_every` pushes the other items along, and doesn't take their turns.
- A pattern that leaves a list out is refused, since that list's items would never appear.
- Lists with equal shares have their turns together in a new ratio, so shares of 4, 1 and 1 give a a a b c a.
- `page` leaves out positions before the start, and has no limit.
- In a ratio whose shares add up to W, a list with share w has a gap of W / w places, and its turn n aims for place (n + its first wait) × its gap. In a new feed each first wait is ½. Aims are rounded down to a whole place if every first wait is ½, and otherwise to a sixteenth of one. Turns go in order of their aims, and a tie goes to the lower source number.
- When one ratio replaces another, the first wait of a list that's in both is what was left of its wait at the end of the frozen part, as a fraction of its gap. That's 0 if its turn was overdue. Any other list's is ½. A list that has dropped out keeps its place too, as if it had taken the turns that were passed over.
- Waits count in 2^-62 of a gap, and are all measured from one moment, which counts in 2^-62 of a round. It's as far through the round as the share of its turns that are over, rounded down, leaving out each list that has had nothing to show since the ratio was set. But it's no later than the next aim of a list that isn't left out, and, above all, it's after the aim of each turn that's over. Aims aren't rounded for this.
- A list that's named twice in a ratio gets both shares. A run or a share has to be at least 1, and a period at least 2.
- When all that flows around a `with_every` has dropped out, its list fills every place. So a repeating list fills the rest of a feed that nothing ends.
- An empty list that repeats is passed over until it has items.
- After an append, the round carries on from just after its last frozen item. A list that had dropped out rejoins at its next turn, and doesn't make up the ones that it missed.
- A repeating list's new items join the lap that it was in at the end of the frozen part, so they come before it starts again.
- A new cycle starts from its first turn, just after the frozen part, and so does a ratio that replaces a cycle. A cycle with the same runs as before, or a ratio with shares in the same proportion, carries on where it was, whatever happens to each `with_every`.
- `with_every` counts places from the start of the feed, even if it's set later.
- Freezing fewer positions than are already frozen does nothing, and freezing more than the feed has is refused.
- A feed's lists, and what each does when it runs out, are fixed when it's made. A list may start empty.
