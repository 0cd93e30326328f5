# Reviews

## 2027-01-08: after withdrawals (d434ce4)
**No bug was found in the program.** README.md understated what a withdrawal can cost (point 4 below).

### What was tried
All of it ran in a separate project that added the package with `stet add`.
- 24,000 generated cases, with about 59,000 withdrawals, against a new model in Python's exact fractions. Every order, crossing, range, leader, mark, end, reason and refusal agreed, after each withdrawal and in the ranking that was started from. The cases had up to 30 items, many ties, identical items, scores at the limits of an Int, each mix of scales or none, ranges of one weight, repeated withdrawals, unknown indexes, and counts from 0 to 2^56.
- A million items built to meet at 1/2, with two withdrawn, gave the known crossing, order and leaders in 0.7 s.
- Ranking 3,000 unrelated items, or 4 million that agree, is as fast as before the ticket, within noise.
- README.md's example prints what it says. Callers that say `must terminate` or `must only panic explicitly` are accepted.

### For the owner to decide
Items are (price, quality). "Fitted" means that both scales are, with lower price and higher quality better.

1. **Should an offer that's in the list ever be impossible to withdraw?** This is NOTES.md's question 2, and takes a length above 3 billion.
   - With (0, 0), (4000000001, 4000000000), (5000000000, 5000000000), fitted, withdrawing 1 and then 2 works. Withdrawing 2 first fails with `ScalesTooLong`, though the ticket says that the order doesn't matter.
   - With (0, 0), (1, 2), (5000000000, 4999999999), (4999999999, 5000000000), fitted, withdrawing 2 fails and so does withdrawing 3. The ranking without both is well within the limit.
2. **Should a withdrawal reorder the others?** This is question 1. With the ticket's four offers, fitted, the order at 3/5 is 1, 2, 3, 0. Withdrawing item 0, which is last there, makes it 2, 1, 3. So a losing supplier can change the winner by pulling out.
3. **Must many withdrawals be cheap?** Ranking 5,000 unrelated items takes 1.7 s, and withdrawing 100 of them takes 169 s. Even withdrawing an item a second time takes 1.8 s. README.md gives this cost, and the ticket sets no limit. A call that withdraws several items at once would answer this and point 1.
4. **Is a warning enough where a withdrawal costs far more than the ranking did?** Take 20,000 items with unrelated scores below a million, and one priced at a billion, fitted, from 1/4 to 3/4. Ranking them takes 0.1 s and 14 MB. Withdrawing the dear one takes 27 s and 2.2 GB, since the new ends bring the others' crossings into the range. Ranking the 20,000 afresh costs the same, so it follows from point 2.
5. **Does the new field break "existing callers need no change"?** A caller with `RuledOut { item, by_first, by_second } = out` compiled before the ticket, and now needs `..`. A printed `RuledOut` gains `withdrawn: false`. Building and comparing one work as before. README.md mentions the pattern.

The cost of identical items and the rounding of `to_float` are still there. The scales ticket settled both.

## 2027-01-08: a second look (59aab11)
**No bug was found.** This review looked where the one above didn't.

### What was tried
- **Longer lists.** 600 generated cases of 35 to 94 items agreed with a new model in exact fractions, before and after withdrawing up to three leaders. That covered 361,068 crossings, each read out by `fraction()` and `to_float()`, rebuilt by `Weight.from_parts` and given to `order_at`. Scores included those near 2^31, 2^53 and the limits of an Int. The 129 cases that were refused were rightly refused.
- **Other builds.** A caller that runs those cases prints the same bytes as a development build, a plain build, a release and JavaScript. The package's 95 tests pass as Wasm. A caller's `claim never panics` is proved, as README.md says.
- **Using the answers.** Equal weights such as 1/2 and 2/4 stay equal inside lists, ranges and crossings. Keeping old rankings for undo works, as do carrying on after a refused withdrawal and withdrawing from one ranking in five tasks. Items can be borrowed text, unique values or part of a list.
- **Awkward shapes.** With a million items, no call took over a second, with counts from 10 to 999,999. The items were all identical, equal in either score, rated 1 to 5, nearly all beyond best, in 500,000 ties at one weight, or all passed by one item.

Running out of memory wasn't tried.

### For the owner to decide
The five points above are still open, and the words mean the same here.

6. **Point 1 can happen with three ordinary offers. Is it still acceptable?** Take drives as (cents, bytes), fitted: (8999, 1000000000000), (17950, 2000000000000), (649999, 30720000000000). They're ranked, but withdrawing item 0 fails with `ScalesTooLong`, though the other two would simply cross at 1/2. Withdrawing 1 and then 0 works. So does withdrawing 0 with the sizes in gigabytes, but neither the refusal nor README.md suggests a larger unit.
7. **Should finding just the leaders be cheap?** 30,000 offers with unrelated scores, a price below a million and a quality from 0 to 100, take about 100 s and 8 GB to rank without scales. They have five leaders. The spec asks for a sweep of every swap, and README.md warns of the cost. But its advice, to narrow the range, doesn't help a buyer who wants the leaders over the whole dial.
8. **Should README.md say that `top_ranges` can cost far more for a large count?** Its table is for a count of 10, which it doesn't say. Take its last row: n = 10,000 items of (0, 0), and then (-1 - k, 2n - k) for each k from 0 to n - 1, without scales. `top_ranges(10)` takes under 0.1 s, and `top_ranges(n)` takes 4.5 s. With n = 40,000 that's 1 s and 55 s, where ranking takes 14 s. The scales ticket accepted the cost of identical items.
9. **Should weights be easier to sort and to save?** The compiler refuses `sorted()` on weights, a weight as a key, and a list of crossings in a string or in `json.encode`. README.md warns against sorting by `to_float()`, but not by `fraction()`, which compiles and compares numerators first. For the ticket's four offers, fitted, `sorted_by(w => w.fraction())` puts the crossings' weights in the order 1/2, 1/4, 2/3.

Two more answers may surprise a buyer, but the scales ticket settled both. With (100, 10), (100, 90), fitted, the worse offer is listed as a leader, in [0, 0]. With (99, 81), (50, 100), on stated scales of 200 to 100 and 40 to 80, the offer that's dearer and worse leads at every weight, since both are beyond best.
