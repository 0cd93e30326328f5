# Reviews

## 2027-01-08: after withdrawals (d434ce4)
**No bug was found in the program.** README.md understated what a withdrawal can cost (point 4 below).

### What was tried
All of it ran in a separate project that added the package with `stet add`.
- 24,000 generated cases, with about 59,000 withdrawals, against a new model in Python's exact fractions. Every order, crossing, range, leader, mark, end, reason and refusal agreed, after each withdrawal and in the ranking that was started from. The cases had up to 30 items, many ties, identical items, scores at the limits of an Int, each mix of scales or none, ranges of one weight, repeated withdrawals, unknown indexes, and counts from 0 to 2^56.
- A million items built to meet at 1/2, with two withdrawn, gave the known crossing, order and leaders in 0.7 s.
- Ranking 3,000 unrelated items, or 4 million that agree, is as fast as before the ticket, within noise.
- README.md's example prints what it says. Callers that say `must terminate` or `must only panic explicitly` are accepted.

### For the owner to decide
Items are (price, quality). "Fitted" means that both scales are, with lower price and higher quality better.

1. **Should an offer that's in the list ever be impossible to withdraw?** This is NOTES.md's question 2, and takes a length above 3 billion.
   - With (0, 0), (4000000001, 4000000000), (5000000000, 5000000000), fitted, withdrawing 1 and then 2 works. Withdrawing 2 first fails with `ScalesTooLong`, though the ticket says that the order doesn't matter.
   - With (0, 0), (1, 2), (5000000000, 4999999999), (4999999999, 5000000000), fitted, withdrawing 2 fails and so does withdrawing 3. The ranking without both is well within the limit.
2. **Should a withdrawal reorder the others?** This is question 1. With the ticket's four offers, fitted, the order at 3/5 is 1, 2, 3, 0. Withdrawing item 0, which is last there, makes it 2, 1, 3. So a losing supplier can change the winner by pulling out.
3. **Must many withdrawals be cheap?** Ranking 5,000 unrelated items takes 1.7 s, and withdrawing 100 of them takes 169 s. Even withdrawing an item a second time takes 1.8 s. README.md gives this cost, and the ticket sets no limit. A call that withdraws several items at once would answer this and point 1.
4. **Is a warning enough where a withdrawal costs far more than the ranking did?** Take 20,000 items with unrelated scores below a million, and one priced at a billion, fitted, from 1/4 to 3/4. Ranking them takes 0.1 s and 14 MB. Withdrawing the dear one takes 27 s and 2.2 GB, since the new ends bring the others' crossings into the range. Ranking the 20,000 afresh costs the same, so it follows from point 2.
5. **Does the new field break "existing callers need no change"?** A caller with `RuledOut { item, by_first, by_second } = out` compiled before the ticket, and now needs `..`. A printed `RuledOut` gains `withdrawn: false`. Building and comparing one work as before. README.md mentions the pattern.

The cost of identical items and the rounding of `to_float` are still there. The scales ticket settled both.
