# Notes

## Open questions
SPEC.md leaves these open. Each says what the package does today.
- **What is the blend, and which way does it rank?** At weight w it is (1 - w) × first + w × second, and the highest comes first. A weight is a fraction from 0 to 1, and any other is refused.
- **Who is ahead exactly at a crossing?** The item that came first in the input, as in a stable sort. So a range may leave out either of its ends, and an item can be among the top few at just one weight, or drop out for just one.
- **Is a tie at an end of the range a crossing?** Yes, the range includes both ends. Two offers with the same first score and different second scores cross at 0. The orders before and after such a crossing are those that the blend would give if the dial could turn further.
- **Must very many identical items be cheap?** They aren't merged, so time and memory grow with a group's size times the number of items that pass it, and 80,000 items can take 4.7 GB. Sweeping each pair of scores once would cure that for `rank`, but the sweep and the top ranges would have to be rewritten and proved again. Keeping no saved orders would cure just the memory, and `order_at` would then sort on every call.
- **Must `to_float` keep weights in order?** It rounds each part first, so 9007199254740998/27021597764222995 gives a higher float than 1/3, though it's lower. Rounding once would keep the order. The library call that does so can't be proved never to panic, so it would take a long division of our own.
- **Must a program that says `must not panic` be able to use the package?** It can't, since Stet doesn't apply the package's claims to that line. The way around that we know of is to replace checks that catch the package's own bugs with silent defaults.

## Rules that always hold
1. The order that I'm given for a weight is the one that I'd get by sorting my items at that weight.
2. I'm told of every crossing in my range, at its exact weight, and of none that doesn't happen.
3. All that happens at one weight is one crossing.
4. Once an item has passed another, it never falls behind it again.
5. Items with identical scores stay in the order that I gave them.
6. An item's ranges cover exactly the weights at which it's among the top few.
7. No score is too large, and no two crossings are too close, for an exact answer.
8. Every call ends, and none panics.
9. A refusal names the weights or numbers that I gave, and the range that applied.
10. A ranking's memory stays in proportion to my items and the total size of its ties.

## Other rules
- A range of a single weight is allowed, and so is a list with no items.
- Nobody is among the top 0, and everybody is among the top n if there are no more than n items.
