#!/bin/sh
# Prints every kind of answer and refusal from a separate program. A test inside the package
# wouldn't do, since it can print types that a caller can't.
set -eu
package=$PWD
work=$(mktemp -d)
trap 'rm -rf "$work"' EXIT

stet new "$work/buyer" tool empty
cd "$work/buyer"
stet add "$package" local/rankdial

cat > src/main.stet <<'END'
import local/rankdial { Ranking, Scale, Weight }

fn ranked(scale: Scale, from: Weight = Weight.zero(), to: Weight = Weight.one()) -> Ranking {
  items = [(2, 0), (0, 2), (-2, 0)]
  rankdial.rank_on_scales(items, item => item.0, scale, item => item.1, scale, from, to)
}

fn main() {
  ranking = ranked(:stated(0, 2))
  Console.print("{ranking.crossings()}")
  for crossing in ranking.crossings() {
    Console.print("{crossing}\n{crossing.ties[0]}\n{crossing.ties}")
  }

  Console.print("{ranking.bounds()} {ranking.order_at(Weight.one())} {ranking.top_ranges(1)}")
  Console.print("{ranking.leaders()}\n{ranking.ends()}\n{ranking.marks()}\n{ranking.ruled_out()}")

  _ = Weight(2, 1) catch e { Console.print("{e}") }
  _ = ranked(:stated(0, 2), Weight.one(), Weight.zero()) catch e { Console.print("{e}") }
  _ = ranked(:stated(0, 2), Weight.one()).order_at(Weight.zero()) catch e { Console.print("{e}") }
  _ = ranked(:stated(2, 2)) catch e { Console.print("{e}") }
  _ = ranked(:stated(-1, Int.max_value())) catch e { Console.print("{e}") }
  _ = ranking.withdraw_all([3]) catch e { Console.print("{e}") }
}
END

stet run src/main.stet > printed
diff - printed <<END
[at 1/2, place 0: [0, 1] becomes [1, 0]]
at 1/2, place 0: [0, 1] becomes [1, 0]
place 0: [0, 1] becomes [1, 0]
[place 0: [0, 1] becomes [1, 0]]
(0, 1) [1, 0] [[[0, 1/2]], [(1/2, 1]], []]
[Stay { item: 0, range: [0, 1/2] }, Stay { item: 1, range: (1/2, 1] }]
(some(0 to 2), some(0 to 2))
[Marks { item: 0, first: 1, second: 0 }, Marks { item: 1, first: 0, second: 1 }]
[RuledOut { item: 2, by_first: true, by_second: false, withdrawn: false }]
2/1 isn't a fraction from 0 to 1 with a positive denominator
the range of weights from 1 to 0 runs backward
the ranking covers weights from 1 to 1, and not 0
the first score's scale has 2 as both its worst and its best
the marks on a scale from -1 to 9223372036854775807 and a scale from -1 to 9223372036854775807 \
have denominators with a least common multiple above 2^63 - 1, \
so try rounding the scores to a larger unit
there's no item 3 in a list of 3 items
END
