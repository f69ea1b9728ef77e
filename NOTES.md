# Notes

## Open questions about the spec
- **"Each appears exactly once" can't hold once a list ends the feed,** since the other lists may still have items. Here the end wins: those items have no position until the list that ended the feed gets more. None is skipped or shown twice.
- **When does a list end the feed:** straight after its last item, or at the first turn that it can't fill? Here it's the second, so that items which arrive late continue the feed as if they had always been there.
- **Does "a notice at every twentieth place" push the other items along, or take their turn?** Here it pushes them along, and stays at every twentieth place when other lists drop out.
- **May a pattern leave a list out?** Here it's refused, since that list's items would never appear.

## Rules that must always hold
1. Each list's items appear in their own order, and none is skipped.
2. Each item appears exactly once, unless its list repeats or the feed ends before it.
3. Translating a position to its source and back gives the same position, and so does the other way round.
4. What has been frozen never changes, whatever is appended and whichever pattern is set.
5. The feed follows its pattern, and a list that runs out drops out, repeats or ends the feed, as its owner chose.
6. Finding a position doesn't generate the positions before it.
7. A call that's refused changes nothing.
