# Reviews
Both of the bugs below have since been fixed, and tests/ratio.tests has inputs from each.

## 2027-01-09, of commit 3c6d898
One bug was found.

### What I tried
All of it was through a caller that added the package with `stet add`.
- 10,000 random sessions of 80 changes, on one to six lists, against a new model of NOTES.md that generates one place at a time. They mixed freezes, appends, withdrawals, new choices, cycles, ratios and nested `with_every`s. Every position agreed, and translated back.
- The README's example, a feed with no lists, the last positions before 2^56, and the largest and smallest numbers as arguments. All were right.
- A million changes of a feed of records (2 s), a cycle of a million runs, 100,000 lists that run out at different times, and up to 200,000 withdrawals. The times are as README.md gives them.
- Rates under changing ratios, on 2 to 32 lists and pages of 1 to 20. Where no list runs out, the worst that I found was 14% off. Where lists run out and are refilled, it's the bug below.

### Bug: a tiny change of ratio wrecks the mix, if another list keeps running out and being refilled
**Input.** a and c have 3,000 items each, and b starts empty. They all drop out, in the ratio 100:175:200. For each k from 0 to 2,999:
1. Set the ratio to 100:175:200 if k is even, and to 101:175:200 if it's odd.
2. If k is a multiple of 3, append one item to b.
3. Freeze k + 1 positions.

**The right answer.** b has its 1,000 items, and c has about twice as many of the other positions as a, since both ratios say so and neither list runs out. Either ratio by itself does that: a gets 667 or 671, and c gets 1,333 or 1,329. Rule 10 in NOTES.md promises about the rate that the shares give. README.md allows some error, but says that even wide swings put it off by only "a fifth or so".

**What it did.** a and c get 1,000 each, and the feed settles into b c a b c a. So a change of 1% in one share gives a half as many again as it's due, with no warning. 1000:1750:2000 and 1000:1750:2001 do the same.

It's worse with more lists that are refilled, and it happens with longer pages too. Below, x and y have 3,000 items, and x's share goes up by 1 on every odd page. The other lists start empty, and get one item each on page 0 and at the interval given. Each page goes by the three steps above, until 3,000 positions are frozen.

| Shares, in the lists' order | Page | Refilled | x and y, if the ratio stays | x and y, as it did |
|-|-|-|-|-|
| eight of 1000, x 100, y 500 | 2 | every 5 pages | 100 and 500 | 299 and 301 |
| fifteen of 2000, x 1000, y 100 | 1 | every 19 pages | 573 and 57 | 473 and 157 |
| x 200, y 1000, thirty of 100 | 10 | every 4 pages | 143 and 715 | 223 and 527 |

Appending before the ratio is set mends the first input, but not the table's, which then give 150 and 450, 473 and 157, and 149 and 601. My model of NOTES.md's rules for waits also falls into b c a on the first input, so a test against those rules won't show this.

### For the owner to decide
README.md or NOTES.md allows each of these, but a user could be hurt by it.
- **Should a new cycle be able to hide a list?** With the cycles "24 a, one b" and "25 a, one b" by turns, before each page of 10, b gets none of 10,000 positions, where about 390 might be expected. It also gets none if it's at every twentieth place on even pages, and in the ratio 24:1 on odd ones.
- **Should a changing period be able to?** With the cycle "one a", and b at every (20 + k)th place for page k, in pages of 10, b gets 27 of 10,000 positions and none after position 1,790.
- **Are many withdrawals fast enough?** Their total time grows with the square of their number. Withdrawing every tenth item takes 18 s for 100,000 of them, and 82 s for 200,000. A repeating list of five notices, which gains one and loses its oldest on each page of 10, takes 34 s for 100,000 pages, though it never has more than six that aren't withdrawn.

## 2027-01-09, of commit 2683a92
One more bug was found. The code hasn't changed since the review above, so its bug is still open too.

### What I tried
I looked where that review didn't, mostly through a caller that added the package with `stet add`.
- Rates under changing ratios with up to about 1,000 lists, many of them with equal shares, none of which runs out. That's the bug below. A search among up to 20 lists with unrelated shares found nothing worse than a quarter off.
- 4,000 random sessions on 2 to 12 lists, each replayed in four ways that should give the same feed: changing a choice and changing it back, appending an item and withdrawing it, splitting each call into single items, and withdrawing under another choice. Each position went to the same list.
- Items that are optional, unique, empty records, floats, bytes, lists and other feeds, a feed's own items appended to it, and a copy of a feed changed apart from the original. All were right, natively and as JavaScript. The package's 128 tests also pass with `--js` and `--wasm`.
- The memory of long sessions, and the time to read a whole feed. The figures are below.

### Bug: a tiny change of ratio wrecks the mix if many lists have equal shares, though none runs out
**Input.** There are 59 lists of 6,000 items, which all drop out. The first, x, has a share of 1500, the next forty have 200 each, and the last eighteen have 400 each. For each k from 0 to 5,999:
1. Set that ratio if k is even, and the same with x at 1501 if it's odd.
2. Freeze k + 1 positions.

**The right answer.** x has 9% of the shares, so it gets about 539 of the 6,000 positions. Either ratio by itself gives it 538 or 539. Rule 10 in NOTES.md promises about that rate. README.md allows "a fifth or so" for wide swings, and warns of more only where lists run out and are refilled.

**What it did.** x gets 937, which is 74% too many, from a change of 0.07% in one share. It doesn't wear off: with longer lists, x gets 9,337 of 60,000, where 5,389 are due. Nothing is appended or runs out, so a cure for the bug above may leave this one.

x can also get too few, and it happens with longer pages. Below, the share that's marked * goes up by 1 on every odd page, and each list has as many items as there are positions.

| Shares, in the lists' order | Page | Positions | x, by either ratio alone | x, as it did |
|-|-|-|-|-|
| 24 of 600, x 2000, 1500, 300*, 51 more of 300 | 1 | 6,000 | 357 | 713 |
| x 1000, 20 of 100, 3000* | 1 | 6,000 | 1,000 | 700 |
| x 2500*, 2500, 50 of 100, 6 of 2500 | 10 | 6,000 | 600 | 873 |
| x 10000*, 900 of 100 | 20 | 1,000 | 100 | 411 |

The first three rows stay far off over 60,000 positions. The last is off only in its first round, but that's 50 pages, and 311 of the lists get nothing in them, where either ratio alone shows them all.

### For the owner to decide
README.md allows each of these, but a user could be hurt by it.
- **Should lists with equal shares come in one block?** README.md suggests the lists' own sizes as shares. With one list of 1,000 items and 1,000 lists of one, that gives 500 of the big list, then 1,000 positions without it, then its other 500. An even mix would give it every second position.
- **Should `page` cost a whole translation for each item?** Reading all 99,961 items of 10,000 lists, in the ratio of their sizes, takes two minutes. Reading one list of a million items with every tenth withdrawn takes 37 s.
- **Should a long session's memory grow without limit?** With 1,000 lists, 10,000 pages with one append after each take 390 MB. With a new ratio after each they take 860 MB, which is about eleven words for each list on each page. Nothing that's frozen can be let go.
