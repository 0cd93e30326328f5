# Notes

## Open questions
None.

## Rules that always hold
Rules 1 to 6 are about the items that aren't ruled out. With scales, their exact marks take the place of their scores.

1. The order that I'm given for a weight is the one that I'd get by sorting my items at that weight.
2. I'm told of every crossing in my range, at its exact weight, and of none that doesn't happen.
3. All that happens at one weight is one crossing.
4. Once an item has passed another, it never falls behind it again.
5. Items with identical scores stay in the order that I gave them.
6. An item's ranges cover exactly the weights at which it's among the top few.
7. No score is too large, and no two crossings are too close, for an exact answer. The one limit is on marks. A ranking or a withdrawal is over it just if the denominators of the remaining items' marks, in lowest terms, have a least common multiple above 2^63 - 1.
8. Every call ends, and none panics.
9. A refusal names the weights, numbers or ends that it's about, and the range that applied.
10. A ranking's memory stays in proportion to my items and the total size of its ties.
11. At weight w, the blend is (1 - w) × first + w × second, and the highest comes first. A weight is a fraction from 0 to 1, and any other is refused.
12. Exactly at a crossing, the item that came first in my list is ahead. So a range may leave out either of its ends, and an item can be among the top few at just one weight, or drop out for just one.
13. A tie at an end of my range is a crossing. The orders before and after it are those that the blend would give if the dial could turn further.
14. A mark is exactly (score - worst) / (best - worst). It's 1 for a score beyond best, and on a fitted scale whose ends are equal.
15. A fitted scale's ends are the worst and best scores of the items that aren't ruled out. With no such items, it has no ends.
16. An item is ruled out just if it's worse than a stated worst, or I've withdrawn it. It's then in no order, tie or range, at any weight, and has no marks. It's listed once, in input order, with all of its reasons.
17. Every answer names an item by its index in my whole list, whatever I've withdrawn.
18. Changing a score's unit or its zero, along with any stated ends, changes no mark, order, crossing or range, nor whether I'm refused.
19. Adding an item that's ruled out changes nothing about the others but their indexes.
20. The ranking that I end with doesn't depend on the order in which I withdrew the items, nor on whether they went at once or one by one. Withdrawing one a second time changes nothing.
21. A withdrawal gives me a new ranking over the same range, and calls no score function. The ranking that I started from keeps its answers.
22. If I withdraw several items at once, only those that finally remain are held to the limit, and they're ranked just once.

## Other rules
- A range of a single weight is allowed, and so is a list with no items.
- Nobody is among the top 0, and every remaining item is among the top n if no more than n remain.
- With scales, a backward range is refused first, then a stated scale with equal ends (the first score's before the second's), and then marks that are over the limit.
- An item that a score has ruled out may be withdrawn too, and so may the last remaining item.
- Withdrawing an index that isn't in my list, even a negative one, is refused with that index and the number of items in the whole list. Of several such indexes, the first that I gave is refused, before the limit is checked.
