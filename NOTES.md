# Notes

## Open questions
None.

## Rules that always hold
Rules 1 to 4 are about the items that aren't ruled out. With scales, their exact marks take the place of their scores.

1. The order that I'm given for a weight w is the one that I'd get by sorting my items by (1 - w) × first + w × second, highest first. Items with equal blends, whether they're identical or exactly at a crossing, are in the order that I gave them.
2. I'm told of every crossing in my range, at its exact weight, and of none that doesn't happen. All that happens at one weight is one crossing. A tie at an end of my range is one too, with the orders before and after it that the blend would give if the dial could turn further.
3. Once an item has passed another, it never falls behind it again.
4. An item's ranges cover exactly the weights at which it's among the top few. So a range may leave out either of its ends, and an item can be among the top few at just one weight, or drop out for just one.
5. A mark is exactly (score - worst) / (best - worst). It's 1 for a score beyond best, and on a fitted scale whose ends are equal. A fitted scale's ends are the worst and best scores of the items that aren't ruled out, and with no such items it has no ends.
6. An item is ruled out just if it's worse than a stated worst, or I've withdrawn it. It's then in no order, tie or range, at any weight, and has no marks, so adding such an item changes nothing about the others but their indexes. It's listed once, in input order, with all of its reasons.
7. Every answer names an item by its index in my whole list, whatever is ruled out.
8. Changing a score's unit or its zero, along with any stated ends, changes no mark, order, crossing or range, nor whether I'm refused.
9. A withdrawal gives me a new ranking over the same range, and calls no score function. The ranking that I started from keeps its answers.
10. The ranking that I end with depends only on which items I withdrew, and not on their order, on repeats, or on whether they went at once or one by one. If they go at once, only the items that finally remain are held to the limit, and they're ranked just once.
11. No score is too large, and no two crossings are too close, for an exact answer. The one limit is on marks. A ranking or a withdrawal is over it just if the denominators of the remaining items' marks, in lowest terms, have a least common multiple above 2^63 - 1.
12. A weight is a fraction from 0 to 1, and any other is refused.
13. A refusal names the weights, numbers or ends that it's about, and the range that applied.
14. Every call ends, and none panics.
15. A ranking's memory stays in proportion to my items and the total size of its ties.

## Other rules
- A range of a single weight is allowed, and so is a list with no items.
- Nobody is among the top 0, and every remaining item is among the top n if no more than n remain.
