# rankdial
A Stet package that shows how a ranking changes as weight shifts between two scores. It gives every exact crossing point, the order at any weight, and the ranges in which each item leads or is among the top few.

At weight w, from 0 to 1, an item's blend is (1 - w) × first + w × second. The highest blend ranks first, and equal blends rank in input order. A score can be any Int, and nothing is rounded. `rank_on_scales` first puts each score on a scale from worst to best, so that its units don't matter. `rank` blends the scores as they are.

## Using it
Add it to your project with `stet add PATH local/rankdial`, where PATH is this folder.

```stet
import local/rankdial { Weight }

data Offer { name: Text, price: Int, quality: Int }

fn main() {
  offers = [
    Offer { name: "Alder", price: 1_000_000, quality: 40 },
    Offer { name: "Birch", price: 1_100_000, quality: 70 },
    Offer { name: "Cedar", price: 1_500_000, quality: 90 },
    Offer { name: "Larch", price: 200_000, quality: 39 },
  ]

  // Beware: with a fitted scale, adding or withdrawing an offer can move an end, and so reorder
  // the others. A stated scale's ends stay put.
  ranking = rankdial.rank_on_scales(
    offers,
    offer => offer.price,
    :fitted(:lower_is_better),
    offer => offer.quality,
    :stated(worst: 40, best: 90),
  )

  for out in ranking.ruled_out() { Console.print("{offers[out.item].name} is ruled out") }
  for stay in ranking.leaders() { Console.print("{offers[stay.item].name} leads in {stay.range}") }

  order = ranking.order_at(Weight(40, 100))
  Console.print("At 40% quality: {order.map(item => offers[item].name).join(", ")}")

  // Birch pulls out. The others keep their indexes, and `ranking` keeps its answers.
  revised = ranking.withdraw(1)
  for stay in revised.leaders() {
    Console.print("Without Birch, {offers[stay.item].name} leads in {stay.range}")
  }
}
```
```text
Larch is ruled out
Alder leads in [0, 1/4]
Birch leads in (1/4, 2/3]
Cedar leads in (2/3, 1]
At 40% quality: Birch, Alder, Cedar
Without Birch, Alder leads in [0, 1/2]
Without Birch, Cedar leads in (1/2, 1]
```
A square bracket includes that end, and a round one leaves it out. demo/main.stet also prints the crossings and the top two.

Answers name each item by its index in your whole list, even if some are ruled out.

| Call | What it gives |
|-|-|
| `rank(items, first, second, from, to)` | A `Ranking` for the weights from `from` to `to`, including both. They default to 0 and 1. It fails with `BackwardRange` if `to` is below `from`. |
| `rank_on_scales(items, first, first_scale, second, second_scale, from, to)` | The same, but blending each item's marks on two `Scale`s. See Scales, below. |
| `ranking.withdraw(item)` | A new `Ranking` over the same range, with the item at that index ruled out. See Withdrawals, below. |
| `ranking.withdraw_all(items)` | The same for a list of indexes, at about the cost of one withdrawal. |
| `ranking.order_at(weight)` | The items that aren't ruled out, best first. It fails with `OutsideRange` if the weight isn't within `ranking.bounds()`. |
| `ranking.crossings()` | One `Crossing` for each weight at which items with different scores tie, even at an end of the range. Each of its `ties` has the `place` where it starts (0 is the top), and its items' order `before` and `after`. |
| `ranking.top_ranges(count)` | For each item, the list of `Range`s in which it's among the best `count`, which is a `Size` (0 to 2^56). A range has `from`, `to`, `includes_from`, `includes_to` and `has(weight)`. |
| `ranking.leaders()` | Each `item` that ever comes first, with its `range`, from low weights to high. |
| `ranking.ends()` | A pair with each scale's `Ends`, if it has any. They're its `worst` and its `best`. |
| `ranking.marks()` | The `Marks` of each remaining `item`, in input order. Its `first` and `second` each have a `numerator` and a `denominator`, in lowest terms. |
| `ranking.ruled_out()` | A `RuledOut` for each such `item`, in input order. `by_first` and `by_second` say which scores did it, and `withdrawn` whether it was withdrawn. That field defaults to false, but a pattern has to name it or end in `..`. |
| `Weight(numerator, denominator)` | A weight. It fails with `InvalidWeight` unless it's from 0 to 1, with a positive denominator. There are also `Weight.zero()` and `Weight.one()`. |
| `Weight.from_parts(first, second)` | The weight that mixes the scores in this proportion, so 3 parts to 1 is 1/4. The parts are u64s. It fails with `InvalidWeight`, as 0/0, if both are 0. |

A tie prints as `place 1: [0, 3, 2] becomes [2, 3, 0]`. A crossing prints as its weight and then its ties, from the top down, as in `at 1/2, place 0: [0, 1] becomes [1, 0]; place 2: [2, 3] becomes [3, 2]`.

Weights compare by `==` and `is_below`, and print in lowest terms. `fraction()` gives the numerator and the denominator, and `to_float()` an approximation for drawing. Don't compare or sort by that float: with scores of about 2^52 or more, its last digit can put two weights in the wrong order, or differ for equal ones. **Don't compare or sort by `fraction()` either.** It's a pair, which compares numerators first, and so puts 1/2 before 1/4. To sort a list of weights, write:

```stet
weights.sort_with((a, b) => a.is_below(b))
```

A weight can't be a key in a Map or a Set, or be encoded directly, as by `json.encode`. Use its `fraction()` for those, which is the same for equal weights. `Weight.from_parts(u64(denominator - numerator), u64(numerator))` gives the weight back.

## Scales
You can mix the two kinds.
- `:stated(worst: 200, best: 0)` has the ends that you give it, and best may be the lower. An item that's worse than worst is **ruled out** at every weight, even 0 and 1. It's in no order or tie, takes no place, and has an empty list of top ranges. One exactly at worst stays.
- `:fitted(:higher_is_better)` or `:fitted(:lower_is_better)` runs from the worst to the best score among the items that aren't ruled out. With no such items, it has no ends.

An item's **mark** is exactly (score - worst) / (best - worst). It's 1 for a score beyond best, and on a fitted scale whose ends are equal. All that this page says of orders, crossings and ranges then holds of the remaining items, with marks in place of scores. So items with the same two marks count as identical and keep their input order, even if one is further beyond best. A ranking without scales has no ends or marks, and only rules out the items that you withdraw.

`rank_on_scales` fails with the first of these that applies:
1. `BackwardRange`, if `to` is below `from`.
2. `EqualEnds`, with the `score` and the `number`, if a stated scale's ends are equal. The first score is checked first.
3. `ScalesTooLong`, with the `first` and `second` scales' ends, if the marks are over the limit.

Take both marks of every remaining item, in lowest terms. They're over the limit just if **the least common multiple of all their denominators is above 2^63 - 1**. With no remaining items they never are, nor if each scale's ends are at most 3 billion apart. The limit doesn't depend on units, so whole gigabytes can be given in bytes. If you're refused, round the scores and any stated ends to a larger unit, such as the nearest gigabyte. Within this limit nothing is rounded, whatever the scores. `rank` has no limit.

## Withdrawals
`withdraw` works with scales or without, and calls no score function. You can withdraw more items from the ranking that it returns, down to the last one.

To withdraw several items, use `withdraw_all([3, 0])`. The list may be empty, be in any order, repeat an index, or name items that are already ruled out. It gives the same answers as withdrawing them one by one, in any order that isn't refused.

A withdrawn item counts as ruled out, so it has no marks, and **fitted scales are fitted again to the items that remain**. An item that a score has already ruled out can be withdrawn too, and is listed once with all of its reasons. Withdrawing an item a second time changes nothing, and the ranking that you end with doesn't depend on the order of your withdrawals.

Both fail with the first of these that applies:
- `UnknownItem`, with the `index` and the `item_count` of your whole list, if an index isn't in that list. `withdraw_all` names the first such that you gave it.
- `ScalesTooLong`, with the new ends, if a fitted end moves so that the marks are over the limit. Marks of 1/2^32 and 1/2^32 fit, for example, but 1/2^32 and 1/(2^32 - 1) don't. Each call is checked on its own, so one order of single withdrawals can be refused partway where another isn't. `withdraw_all` only checks the items that finally remain.

## Cost
`rank` sorts once, and then goes from one meeting of neighbors to the next, reversing all the items that meet at a point in one step. So its time and memory grow with the total size of the ties in the range. With unrelated scores, a quarter of n² pairs cross between 0 and 1, so narrow the range if you have many thousands of such items. bench/main.stet measured these, over the whole dial:

| Items | Crossings | `rank` | `order_at` | `top_ranges(10)` | `crossings` |
|-|-:|-:|-:|-:|-:|
| 1,000 with unrelated scores | 244,366 | 0.07 s | 0.01 ms | under 1 ms | 0.02 s |
| 5,000 with unrelated scores | 6,291,636 | 2.1 s | 0.07 ms | 21 ms | 0.8 s |
| 1,000,000 that meet at one point | 1 | 0.2 s | 5 ms | 18 ms | 0.01 s |
| 10,000 identical ones, passed by 10,000 others | 10,000 | 0.3 s | 0.07 ms | 42 ms | 2 s |

The times for `top_ranges` are for a count of 10, and **a large count can cost far more**. On the last row, a count of 10,000 takes about 3 s.

**Wanting only the leaders still costs the whole ranking,** in time and memory, since every crossing in the range is found first.

The second ranking takes about 230 MB, or 1.1 GB with its list of crossings.

Scales add a few passes over the items, and two records for each. A million items, half of them ruled out, with 73 crossings among the rest, take 0.2 s to rank and 0.1 s for `marks`.

Each call of `withdraw` or `withdraw_all` ranks the remaining items once, so it usually takes about as much time and memory as the first ranking did. Withdrawing 100 of the 5,000 items above takes about 2 s at once, or 3 minutes one by one. A call can take far more if a fitted end moves, and brings many crossings into a narrow range. Among 20,000 unrelated items that took 0.1 s to rank from 1/4 to 3/4, withdrawing one outlier took 27 s and 2.2 GB.

Identical items aren't merged, so a group of them is paid for each time that it's passed, however few crossings there are. The last ranking takes 300 MB, and one with four times the items takes 4.7 GB. A million items with scores from 0 to 100 take about 40 s and 8.5 GB. If your scores repeat that much, rank one item for each pair of scores, which there takes under 4 s and 0.5 GB. Places and counts are then of those pairs. With scales, it's repeated marks that count.

## What's proved
These hold for all scores, scales and weights.

**The order**
- The order at a weight is the one that a direct, stable sort gives.
- In those orders, a pair reverses at most once, items with identical scores keep their input order, and no item is above one that beats it on both scores.

**The crossings**
- They're within the range and in rising order, and no two share a weight. Each lists its ties from the top down.
- A tie has exactly the items with one blend at its crossing, and at least two of them have different scores. Its `place` is the number of items with a higher blend.
- A tie's `before` is how a direct sort orders its items at every lower weight, and its `after` at every higher one.
- If two items with different scores tie anywhere in the range, even at an end, they're reported together at that weight, and in no other tie.

**The top few**
- One of an item's `top_ranges(count)` has a weight exactly when that weight is in the ranking's range and a direct sort there puts the item among the first `count`. The same goes for `leaders`, with a count of 1.
- An item's ranges go from low weights to high. None is empty, and there's a gap between each and the next. The leaders are in the order that their ranges begin.

**Scales**
- Just the items that are worse than a stated worst or are withdrawn are ruled out, and they're listed once each, in input order, with the right reasons. None is in any order, tie, range or list of leaders.
- A stated scale's ends are as given, and a fitted one's are the worst and best scores of the remaining items.
- The marks that are shown, and those that are blended, are exact. So the order is a direct, stable sort of the remaining items by their blended marks, and all that's above holds with marks in place of scores.
- On the same scale, a better score never has a lower mark.
- Converting a score and its scale's ends to another unit, or another zero, leaves its mark alone.

**Withdrawals**
- After any withdrawals, one by one or at once, with scales or without, all that's above holds of the items that remain, over the same range and under the same indexes. With a fitted scale, that's by their new marks, so their order can change.
- A withdrawn item is in no order, tie, range or list of leaders, and has no marks.
- As long as no withdrawal is refused, their order and any repeats make no difference to the ruled-out list, the ends, or the scores or marks that are blended. Nor does making them at once, which is never refused if some order of them isn't.

**Refusals**
- `rank` refuses just a backward range, `order_at` just a weight outside the range, `Weight` just a fraction that isn't from 0 to 1 with a positive denominator, and `Weight.from_parts` just two zeros. Each refusal holds the values that were given.
- `rank_on_scales` refuses just a backward range, a stated scale with equal ends, and marks over the limit, in that order. It names the right weights, number or ends.
- `withdraw` refuses just an index outside your list, and new marks that are over the limit. It names the right numbers or ends. An item in your list is only refused if it still remains and a scale is fitted.
- `withdraw_all` refuses just the first index that's outside your list, or else the marks that finally remain, if they're over the limit. It names the right numbers or ends.

**Ending and memory**
- Every call ends, and none panics.
- A ranking of n items keeps one record for each tie, and there are at most n² of those. Its saved orders hold n entries, and at most one more for every eight items in its ties.

proved.stet, proved_scales.stet and proved_withdrawals.stet state the main ones in a caller's terms, in plain arithmetic on the caller's items.

### Where the proofs stop
- The scoring step of `rank` and `rank_on_scales` is generic, so it's proved for the item types and score functions that this project gives it. Your own score functions can still panic or loop.
- Running out of memory isn't ruled out. The limit above counts records, and not bytes. It leaves out the records kept for scales and for ruled-out items, and what a call uses as it works.
- A number that doesn't fit a parameter's type, such as a negative `count`, panics in your own code, before the call.
- A program that says `must not panic` can't use the package, since Stet doesn't apply these proofs to that line. Put `claim never panics` on the function that calls it instead. `must only panic explicitly` and `must terminate` work.

## What's only tested
- That `Weight.zero()` is 0 and `Weight.one()` is 1, and that a range defaults to the whole dial.
- That two whole rankings on scales agree when a unit or a zero is changed, or a ruled-out item is added, and that a request is refused alike in any unit. Each ranking and refusal is proved right on its own.
- That withdrawing in another order, or at once, gives equal lists of orders, crossings, ranges and marks. Each list is proved right on its own, for the same scores or marks.
- That a ranking without scales shows no ends or marks.
- That `leaders` names no item twice.
- That each score function is called once for each item.
- That `order_at` has a saved order near enough to replay from in linear time. No other limit on time is checked, apart from four large inputs.
- Reading a weight out by `fraction()`, `to_float()` or printing. The weight itself is proved exact, and so is comparing it.
- That weights and marks are in lowest terms, how ranges, marks, ties and crossings print, and the words of each refusal. test/printing.sh prints each kind of answer from a separate program.

The answers are also compared with a slow model in big integers (tests/model.tests), on small scores, on scores at the limits of an Int, and on crossings that a float can't tell apart. tests/marks.tests does the same for scales and withdrawals, on small and extreme scores, and at the limit.
