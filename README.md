# rankdial
A buyer who ranks offers by a blend of price and quality may wonder how much the order depends on the blend. This Stet package gives her the order at any weight, every weight at which offers cross, and the ranges in which each one leads or is among the top few.

At weight w, from 0 to 1, an item's blend is (1 - w) × first + w × second. The highest blend ranks first, and equal blends rank in input order. A score can be any Int, and nothing is rounded.

## Ranking offers
Add the package to your project with `stet add PATH local/rankdial`, where PATH is this folder.

```stet
import local/rankdial { Weight }

data Offer { name: Text, price: Int, quality: Int }

fn main() {
  offers = [
    Offer { name: "Alder", price: 1_000_000, quality: 40 },
    Offer { name: "Birch", price: 1_100_000, quality: 70 },
    Offer { name: "Cedar", price: 1_500_000, quality: 90 },
    Offer { name: "Larch", price: 200_000, quality: 39 },
  ]

  ranking = rankdial.rank_on_scales(
    offers,
    offer => offer.price,
    :fitted(:lower_is_better),
    offer => offer.quality,
    :stated(worst: 40, best: 90),
  )

  for out in ranking.ruled_out() { Console.print("{offers[out.item].name} is ruled out") }
  for crossing in ranking.crossings() { Console.print("Crossing {crossing}") }
  for stay in ranking.leaders() { Console.print("{offers[stay.item].name} leads in {stay.range}") }

  order = ranking.order_at(Weight(40, 100))
  Console.print("At 40% quality: {order.map(item => offers[item].name).join(", ")}")

  for stay in ranking.withdraw(1).leaders() {
    Console.print("Without Birch, {offers[stay.item].name} leads in {stay.range}")
  }
}
```
```text
Larch is ruled out
Crossing at 1/4, place 0: [0, 1] becomes [1, 0]
Crossing at 1/2, place 1: [0, 2] becomes [2, 0]
Crossing at 2/3, place 0: [1, 2] becomes [2, 1]
Alder leads in [0, 1/4]
Birch leads in (1/4, 2/3]
Cedar leads in (2/3, 1]
At 40% quality: Birch, Alder, Cedar
Without Birch, Alder leads in [0, 1/2]
Without Birch, Cedar leads in (1/2, 1]
```
Every answer names an item by its index in your whole list, and place 0 is the top. So at the first crossing, Birch passes Alder for the lead. In a range, a square bracket includes that end, and a round one leaves it out.

### Scales
A scale turns a score into a **mark** from 0 to 1, so that its units don't matter. The mark is exactly (score - worst) / (best - worst), or 1 for a score beyond best. Marks are then blended in place of scores, so items with the same two marks count as identical.
- `:stated(worst: 200, best: 0)` has the ends that you give it, and best may be the lower. An item that's worse than worst is **ruled out**, so it has no marks and is in no order, tie or range, at any weight.
- `:fitted(:higher_is_better)` or `:fitted(:lower_is_better)` runs from the worst to the best score among the items that remain. If those are equal, every mark is 1, and if no item remains, the scale has no ends.

**Adding or withdrawing an item can move a fitted end, and so reorder the others.** A stated scale's ends stay put.

### The calls
| Call | What it does |
|-|-|
| `rank_on_scales(items, first, first_scale, second, second_scale, from, to)` | It returns a `Ranking` for the weights from `from` to `to`, including both. They default to 0 and 1. |
| `rank(items, first, second, from, to)` | It blends the scores as they are, so its ranking has no ends or marks. |
| `ranking.order_at(weight)` | It lists the remaining items, best first. |
| `ranking.crossings()` | It lists a `Crossing` for each `weight` at which items that aren't identical tie, even at an end of the range. Each of its `ties`, from the top down, has the `place` where it starts, and its items' order `before` and `after`. They print with semicolons between them. |
| `ranking.leaders()` | It lists each `item` that ever comes first, with its `range`, from low weights to high. |
| `ranking.top_ranges(count)` | For each item, it lists the `Range`s in which that item is among the best `count`, which is a `Size`. A range has `from`, `to`, `includes_from`, `includes_to` and `has(weight)`. |
| `ranking.bounds()` | It returns `from` and `to`. |
| `ranking.ends()` | It returns a pair with each scale's `Ends`, if it has any. They're its `worst` and its `best`. |
| `ranking.marks()` | It lists the `Marks` of each remaining `item`, in input order. Their `first` and `second` each have a `numerator` and a `denominator`, in lowest terms. |
| `ranking.ruled_out()` | It lists one `RuledOut` for each such `item`, in input order, with its reasons in `by_first`, `by_second` and `withdrawn`. The last defaults to false, but **a pattern has to name it or end in `..`**. |
| `ranking.withdraw(item)` | It returns a new ranking over the same range, with that item ruled out, and calls no score function. The old ranking keeps its answers. You may withdraw the last item, or one that's already ruled out. |
| `ranking.withdraw_all(items)` | It withdraws a list of indexes at once. The list may be empty, be in any order or have repeats. |

### Weights
Make a weight with `Weight(numerator, denominator)`, `Weight.zero()` or `Weight.one()`. `Weight.from_parts(first, second)` mixes the scores in the proportion of two u64s, so 3 parts to 1 is 1/4. Weights compare by `==` and `is_below`, and print in lowest terms. `fraction()` gives those terms, and `to_float()` gives an approximation for drawing.

**Don't compare or sort weights by either of those.** A fraction is a pair, which puts 1/2 before 1/4. With scores of about 2^52 or more, the float can put two weights in the wrong order, or differ for equal ones. Write `weights.sort_with((a, b) => a.is_below(b))`.

**A weight can't be saved directly,** as by `json.encode`, or be a key in a Map or a Set. Use its `fraction()`, and get the weight back with `Weight.from_parts(u64(denominator - numerator), u64(numerator))`.

## Refusals
A call fails with the first of these that applies.

| Refusal | Calls | When it happens |
|-|-|-|
| `InvalidWeight` | `Weight`, `Weight.from_parts` | Its `numerator` and `denominator` aren't a fraction from 0 to 1 with a positive denominator. Two parts of 0 are refused as 0/0. |
| `BackwardRange` | `rank`, `rank_on_scales` | Its `to` is below its `from`. |
| `OutsideRange` | `order_at` | Its `weight` is outside the ranking's `from` and `to`. |
| `EqualEnds` | `rank_on_scales` | A `score`'s stated scale has one `number` at both ends. The first score is checked first. |
| `UnknownItem` | `withdraw`, `withdraw_all` | An `index` is negative, or not below the `item_count` of your whole list. It names the first such that you gave. |
| `ScalesTooLong` | `rank_on_scales`, `withdraw`, `withdraw_all` | The marks are over the limit. Despite the name, a scale may be any length. Its `first` and `second` are the scales' ends, which are optional in type but always there. |

Take both marks of every remaining item, in lowest terms. They're over the limit just if **the least common multiple of all their denominators is above 2^63 - 1**. That doesn't depend on units, and never happens if each scale's ends are at most 3 billion apart. If you're refused, round the scores and any stated ends to a larger unit, such as the nearest gigabyte.

A withdrawal can go over the limit by moving a fitted end, so one order of single withdrawals can be refused partway where another isn't. `withdraw_all` only checks the items that finally remain.

## Cost
A ranking sorts once, and then goes from one meeting of neighbors to the next, so its time and memory grow with the total size of the ties in its range. **Wanting only the leaders still costs the whole ranking.** With n unrelated items, about n²/4 pairs cross between 0 and 1, so narrow the range if you have many thousands. bench/main.stet measured these times over the whole dial.

| Items | Crossings | `rank` | `order_at` | `top_ranges(10)` | `crossings` |
|-|-:|-:|-:|-:|-:|
| 1,000 with unrelated scores | 244,366 | 0.07 s | 0.01 ms | under 1 ms | 0.02 s |
| 5,000 with unrelated scores | 6,291,636 | 2.1 s | 0.07 ms | 21 ms | 0.8 s |
| 1,000,000 that meet at one point | 1 | 0.2 s | 5 ms | 18 ms | 0.01 s |
| 10,000 identical ones, passed by 10,000 others | 10,000 | 0.3 s | 0.07 ms | 42 ms | 2 s |

The second ranking takes about 230 MB, or 1.1 GB with its list of crossings.

- **A large count can cost far more than 10 does.** On the last row, `top_ranges(10_000)` takes about 3 s.
- **Identical items aren't merged,** so a group of them is paid for each time that it's passed. The last ranking takes 300 MB, and one with four times the items takes 4.7 GB. A million items with scores from 0 to 100 take about 40 s and 8.5 GB. Ranking one item for each pair of scores cuts that to 4 s and 0.5 GB, though places and counts are then of those pairs.
- **Scales add a few passes over the items,** and two records for each. A million items, with half ruled out and 73 crossings among the rest, take 0.2 s to rank and 0.1 s for `marks`.
- **Each call that withdraws ranks the remaining items again.** Withdrawing 100 of the 5,000 items takes about 2 s at once, or 3 minutes one by one. It can cost far more than the first ranking if a fitted end moves, and brings many crossings into a narrow range. Among 20,000 items that took 0.1 s to rank from 1/4 to 3/4, withdrawing one outlier took 27 s and 2.2 GB.

## What's proved
These hold for all scores, scales and weights, and after any withdrawals. A direct sort means a stable sort of the remaining items by their blends.

- **The order** at a weight is the one that a direct sort gives. So a pair reverses at most once, identical items keep their input order, and no item is above one that beats it on both scores, or with scales on both marks.
- **The crossings** are within the range, in strictly rising order, and list their ties from the top down. If two items that aren't identical tie anywhere in the range, they're reported together at that weight, and in no other tie.
- **A tie** has exactly the items with one blend, which aren't all identical. Its `place` is the number of items with a higher blend. Its `before` is how a direct sort orders them at every lower weight, and its `after` at every higher one.
- **An item's top ranges** cover exactly the weights in the range at which a direct sort puts it among the first `count`. They rise, none is empty, and there are gaps between them. The same goes for `leaders`, with a count of 1, and those are in the order that their ranges begin.
- **The ruled-out list** has just the items that are worse than a stated worst or are withdrawn, once each, in input order, with the right reasons. None of them is in any order, tie, range, or list of leaders or marks.
- **The ends and marks** are exactly as described under Scales, and a ranking without scales has none. On one scale, a better score never has a lower mark. Converting a score and its ends to another unit or zero leaves its mark alone.
- **Withdrawals** keep the range and the indexes. If none is refused, their order and any repeats make no difference to the ruled-out list, the ends or the numbers that are blended. Nor does making them at once, which is never refused if some order of them isn't.
- **The refusals** happen just when the table says, in that order, and hold the right values.
- **Every call ends,** and none panics.
- **A ranking's memory** has one record for each tie, and with n items there are at most n² of those. Its saved orders hold n entries, and at most one more for every eight items in its ties.

### Where the proofs stop
- The scoring step of `rank` and `rank_on_scales` is generic, so it's proved for the item types and score functions that this project gives it. Your own score functions can still panic or loop.
- Running out of memory isn't ruled out. The bound on memory counts records, and not bytes. It leaves out the records kept for scales and for ruled-out items, and what a call uses as it works.
- A number that doesn't fit a parameter's type, such as a negative `count`, panics in your own code, before the call.
- A program that says `must not panic` can't use the package, since Stet doesn't apply these proofs to that line. Put `claim never panics` on the function that calls it instead. `must only panic explicitly` and `must terminate` work.

## What's only tested
- Two whole rankings agree when a unit or a zero is changed, a ruled-out item is added, or items are withdrawn in another order or at once. A request is also refused alike in any unit. Each ranking and refusal is proved right on its own.
- `Weight.zero()` is 0, `Weight.one()` is 1, and a range defaults to the whole dial.
- `leaders` names no item twice.
- Each score function is called once for each item.
- `fraction()` and `to_float()` read a weight out rightly. The weight itself is proved exact, and so is comparing it.
- Weights and marks are in lowest terms, and each kind of answer and refusal prints as it should.
- `order_at` has a saved order near enough to replay from in linear time. No other limit on time is checked, apart from four large inputs.

The tests also compare the answers with slow models in big integers, on small and extreme scores, on crossings that a float can't tell apart, and at the limit on marks. AGENTS.md says where to find the code, the proofs and the tests.
