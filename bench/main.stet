// Times each call on large inputs of several shapes.
import random
import rankdial { Ranking, Weight }

fn timed(label: Str, work: fn() -> Int) {
  start = Clock.monotonic()
  count = work()
  Console.print("  {label}: {count} in {(Clock.monotonic() - start).ms()} ms")
}

fn time_withdrawal(ranking: Ranking, item: Int) {
  timed("ruled out after a withdrawal", () => {
    ranking.withdraw(item).ruled_out().size catch e { panic("{e}") }
  })

  timed("ruled out after 100 at once", () => {
    ranking.withdraw_all(List.filled_by(100, n => item - n)).ruled_out().size catch e {
      panic("{e}")
    }
  })
}

fn measure(title: Str, items: [(Int, Int)]) {
  start = Clock.monotonic()
  ranking = rankdial.rank(items, item => item.0, item => item.1)
  Console.print("{items.size} {title}: ranked in {(Clock.monotonic() - start).ms()} ms")
  timed("places in 101 orders", () => {
    List.filled_by(101, step => ranking.order_at(Weight(step, 100)).size).sum() catch e {
      panic("{e}")
    }
  })

  timed("ranges in the top 10", () => ranking.top_ranges(10).sum(ranges => ranges.size))
  timed("ranges in the top 10,000", () => ranking.top_ranges(10_000).sum(ranges => ranges.size))
  timed("crossings", () => ranking.crossings().size)
  time_withdrawal(ranking, items.size - 1)
}

// The first score's scale is fitted, and the second's rules out half of the items.
fn measure_scales(items: [(Int, Int)]) {
  start = Clock.monotonic()
  ranking = rankdial.rank_on_scales(
    items,
    item => item.0,
    :fitted(:higher_is_better),
    item => item.1,
    :stated(worst: 5 * items.size, best: 10 * items.size),
  )
  Console.print("{items.size} on scales: ranked in {(Clock.monotonic() - start).ms()} ms")
  timed("marks", () => ranking.marks().size)
  timed("crossings", () => ranking.crossings().size)
  time_withdrawal(ranking, items.size - 1)
}

fn main() {
  var rng = random.new(1)
  for size in [1000, 5000] {
    measure("unrelated", List.filled_by(size, _ => (rng.below(1 << 40), rng.below(1 << 40))))
  }

  measure("from 0 to 100", List.filled_by(20_000, _ => (rng.below(101), rng.below(101))))
  measure("from 1 to 5", List.filled_by(1_000_000, _ => (1 + rng.below(5), 1 + rng.below(5))))
  measure("nearly agreeing", List.filled_by(1_000_000, n => (10 * n, 10 * n + rng.below(50))))
  measure("through one point", List.filled_by(1_000_000, n => (n, -n)))

  passers = List.filled_by(10_000, n => (-1 - n, 20_000 - n))
  measure("of which half are identical", List.filled(10_000, (0, 0)) + passers)
  measure_scales(List.filled_by(1_000_000, n => (10 * n, 10 * n + rng.below(50))))
}
