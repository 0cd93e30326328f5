# rankdial
A Stet package that shows how a ranking changes as weight shifts between two scores. It gives every exact crossing point, the order at any weight, and the ranges in which each item leads or is among the top few.

At weight w, from 0 to 1, an item's blend is (1 - w) × first + w × second. The highest blend ranks first, and equal blends rank in input order. A score can be any Int, and nothing is rounded. The scores aren't rescaled, so give them in units that you consider comparable.

## Using it
Add it to your project with `stet add PATH local/rankdial`, where PATH is this folder.

```stet
import local/rankdial { Weight }

data Offer { name: Text, price: Int, quality: Int }

fn main() {
  offers = [
    Offer { name: "Alder", price: 20, quality: 40 },
    Offer { name: "Birch", price: 30, quality: 70 },
    Offer { name: "Cedar", price: 70, quality: 90 },
  ]

  // Higher scores are better, so the price is negated.
  ranking = rankdial.rank(offers, offer => -offer.price, offer => offer.quality)
  for stay in ranking.leaders() { Console.print("{offers[stay.item].name} leads in {stay.range}") }

  order = ranking.order_at(Weight(40, 100))
  Console.print("At 40% quality: {order.map(item => offers[item].name).join(", ")}")
}
```
```text
Alder leads in [0, 1/4]
Birch leads in (1/4, 2/3]
Cedar leads in (2/3, 1]
At 40% quality: Birch, Alder, Cedar
```
A square bracket includes that end, and a round one leaves it out. demo/main.stet also prints the crossings and the top two.

Answers name each item by its index in your list.

| Call | What it gives |
|-|-|
| `rank(items, first, second, from, to)` | A `Ranking` for the weights from `from` to `to`, including both. They default to 0 and 1. It fails with `BackwardRange` if `to` is below `from`. |
| `ranking.order_at(weight)` | The items, best first. It fails with `OutsideRange` if the weight isn't within `ranking.bounds()`. |
| `ranking.crossings()` | One `Crossing` for each weight at which items with different scores tie, even at an end of the range. Each of its `ties` has the `place` where it starts (0 is the top), and its items' order `before` and `after`. |
| `ranking.top_ranges(count)` | For each item, the list of `Range`s in which it's among the best `count`. A range has `from`, `to`, `includes_from`, `includes_to` and `has(weight)`. |
| `ranking.leaders()` | Each `item` that ever comes first, with its `range`, from low weights to high. |
| `Weight(numerator, denominator)` | A weight. It fails with `InvalidWeight` unless it's from 0 to 1, with a positive denominator. There are also `Weight.zero()` and `Weight.one()`. |

Weights compare by `==` and `is_below`, and print in lowest terms. `fraction()` gives the numerator and the denominator, and `to_float()` an approximation.

## Cost
`rank` sorts once, and then goes from one meeting of neighbors to the next, reversing all the items that meet at a point in one step. So its time and memory grow with the total size of the ties in the range. With unrelated scores, a quarter of n² pairs cross between 0 and 1, so narrow the range if you have many thousands of such items. bench/main.stet measured these, over the whole dial:

| Items | Crossings | `rank` | `order_at` | `top_ranges` | `crossings` |
|-|-:|-:|-:|-:|-:|
| 1,000 with unrelated scores | 244,366 | 0.1 s | 0.02 ms | 1 ms | 0.04 s |
| 5,000 with unrelated scores | 6,291,636 | 2.9 s | 0.1 ms | 34 ms | 1.2 s |
| 1,000,000 that meet at one point | 1 | 0.2 s | 10 ms | 43 ms | 0.02 s |

The second ranking takes about 230 MB, or 1.1 GB with its list of crossings.

## What's proved
These hold for all scores and weights, in every call that returns:
- The order at a weight is the one that a direct, stable sort gives, and it's refused only for a weight outside the range.
- In those orders, a pair reverses at most once, items with identical scores keep their input order, and no item is above one that beats it on both scores.
- The crossings are within the range and in rising order, and no two share a weight.
- The items in a tie's `before` have exactly the same blend at its crossing, and at least two of them have different scores.
- If one item has the higher blend at the start of the range and another at the end, some tie's `before` has them both.

proved.stet states the first two in a caller's terms. The scoring step of `rank` is generic, so it's proved for the item types and score functions that this project gives it.

## What's only tested
Most of these are compared with a slow model in big integers (tests/model.tests):
- `top_ranges` and `leaders`.
- A tie's `place`, its `after`, and the order of its `before`; that ties at the very ends of the range are reported; and that no pair's reversal is reported twice.
- That the sweep ends, and that no call panics. A few internal indexes are checked at run time.
- Lowest terms, and printing.
