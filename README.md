# rankdial
A Stet package that shows how a ranking changes as weight shifts between two scores. It gives every exact crossing point, the order at any weight, and the ranges in which each item leads or is among the top few.

At weight w, from 0 to 1, an item's blend is (1 - w) × first + w × second. The highest blend ranks first, and equal blends rank in input order. A score can be any Int, and nothing is rounded. The scores aren't rescaled, so give them in units that you consider comparable.

## Using it
Add it to your project with `stet add PATH local/rankdial`, where PATH is this folder.

```stet
import local/rankdial { Weight }

data Offer { name: Text, price: Int, quality: Int }

fn main() {
  offers = [
    Offer { name: "Alder", price: 20, quality: 40 },
    Offer { name: "Birch", price: 30, quality: 70 },
    Offer { name: "Cedar", price: 70, quality: 90 },
  ]

  // Higher scores are better, so the price is negated.
  ranking = rankdial.rank(offers, offer => -offer.price, offer => offer.quality)
  for stay in ranking.leaders() { Console.print("{offers[stay.item].name} leads in {stay.range}") }

  order = ranking.order_at(Weight(40, 100))
  Console.print("At 40% quality: {order.map(item => offers[item].name).join(", ")}")
}
```
```text
Alder leads in [0, 1/4]
Birch leads in (1/4, 2/3]
Cedar leads in (2/3, 1]
At 40% quality: Birch, Alder, Cedar
```
A square bracket includes that end, and a round one leaves it out. demo/main.stet also prints the crossings and the top two.

Answers name each item by its index in your list.

| Call | What it gives |
|-|-|
| `rank(items, first, second, from, to)` | A `Ranking` for the weights from `from` to `to`, including both. They default to 0 and 1. It fails with `BackwardRange` if `to` is below `from`. |
| `ranking.order_at(weight)` | The items, best first. It fails with `OutsideRange` if the weight isn't within `ranking.bounds()`. |
| `ranking.crossings()` | One `Crossing` for each weight at which items with different scores tie, even at an end of the range. Each of its `ties` has the `place` where it starts (0 is the top), and its items' order `before` and `after`. |
| `ranking.top_ranges(count)` | For each item, the list of `Range`s in which it's among the best `count`, which is a `Size` (0 to 2^56). A range has `from`, `to`, `includes_from`, `includes_to` and `has(weight)`. |
| `ranking.leaders()` | Each `item` that ever comes first, with its `range`, from low weights to high. |
| `Weight(numerator, denominator)` | A weight. It fails with `InvalidWeight` unless it's from 0 to 1, with a positive denominator. There are also `Weight.zero()` and `Weight.one()`. |
| `Weight.from_parts(first, second)` | The weight that mixes the scores in this proportion, so 3 parts to 1 is 1/4. The parts are u64s. It fails with `InvalidWeight`, as 0/0, if both are 0. |

Weights compare by `==` and `is_below`, and print in lowest terms. `fraction()` gives the numerator and the denominator, and `to_float()` an approximation for drawing. Don't compare or sort by that float: with scores of about 2^52 or more, its last digit can put two weights in the wrong order, or differ for equal ones.

## Cost
`rank` sorts once, and then goes from one meeting of neighbors to the next, reversing all the items that meet at a point in one step. So its time and memory grow with the total size of the ties in the range. With unrelated scores, a quarter of n² pairs cross between 0 and 1, so narrow the range if you have many thousands of such items. bench/main.stet measured these, over the whole dial:

| Items | Crossings | `rank` | `order_at` | `top_ranges` | `crossings` |
|-|-:|-:|-:|-:|-:|
| 1,000 with unrelated scores | 244,366 | 0.07 s | 0.01 ms | under 1 ms | 0.02 s |
| 5,000 with unrelated scores | 6,291,636 | 2.1 s | 0.07 ms | 21 ms | 0.8 s |
| 1,000,000 that meet at one point | 1 | 0.2 s | 5 ms | 18 ms | 0.01 s |
| 10,000 identical ones, passed by 10,000 others | 10,000 | 0.3 s | 0.07 ms | 42 ms | 2 s |

The second ranking takes about 230 MB, or 1.1 GB with its list of crossings.

Identical items aren't merged, so a group of them is paid for each time that it's passed, however few crossings there are. The last ranking takes 300 MB, and one with four times the items takes 4.7 GB. A million items with scores from 0 to 100 take about 40 s and 8.5 GB. If your scores repeat that much, rank one item for each pair of scores, which there takes under 4 s and 0.5 GB. Places and counts are then of those pairs.

## What's proved
These hold for all scores and weights.

**The order**
- The order at a weight is the one that a direct, stable sort gives.
- In those orders, a pair reverses at most once, items with identical scores keep their input order, and no item is above one that beats it on both scores.

**The crossings**
- They're within the range and in rising order, and no two share a weight. Each lists its ties from the top down.
- A tie has exactly the items with one blend at its crossing, and at least two of them have different scores. Its `place` is the number of items with a higher blend.
- A tie's `before` is how a direct sort orders its items at every lower weight, and its `after` at every higher one.
- If two items with different scores tie anywhere in the range, even at an end, they're reported together at that weight, and in no other tie.

**The top few**
- One of an item's `top_ranges(count)` has a weight exactly when that weight is in the ranking's range and a direct sort there puts the item among the first `count`. The same goes for `leaders`, with a count of 1.
- An item's ranges go from low weights to high. None is empty, and there's a gap between each and the next. The leaders are in the order that their ranges begin.

**Refusals**
- `rank` refuses just a backward range, `order_at` just a weight outside the range, `Weight` just a fraction that isn't from 0 to 1 with a positive denominator, and `Weight.from_parts` just two zeros. Each refusal holds the values that were given.

**Ending and memory**
- Every call ends, and none panics.
- A ranking of n items keeps one record for each tie, and there are at most n² of those. Its saved orders hold n entries, and at most one more for every eight items in its ties.

proved.stet states the main ones in a caller's terms, in plain arithmetic on the caller's items.

### Where the proofs stop
- The scoring step of `rank` is generic, so it's proved for the item types and score functions that this project gives it. Your own score functions can still panic or loop.
- Running out of memory isn't ruled out. The limit above counts records, and not bytes, and it leaves out what a call uses as it works.
- A number that doesn't fit a parameter's type, such as a negative `count`, panics in your own code, before the call.
- A program that says `must not panic` can't use the package yet, since Stet doesn't apply these proofs to that line. Put `claim never panics` on the function that calls it instead. `must only panic explicitly` and `must terminate` work.

## What's only tested
- That a range defaults to the whole dial.
- That `leaders` names no item twice.
- That each score function is called once for each item.
- That `order_at` has a saved order near enough to replay from in linear time. No other limit on time is checked, apart from two large inputs.
- Lowest terms, `to_float`, printing, and the words of each refusal.

The answers are also compared with a slow model in big integers (tests/model.tests), on small scores, on scores at the limits of an Int, and on crossings that a float can't tell apart.
