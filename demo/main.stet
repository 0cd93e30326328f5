// A buyer sees how much her choice among offers depends on the blend of price and quality.
import rankdial { Weight }

data Offer { name: Text, price: Int, quality: Int }

const offers: List<Offer> = [
  Offer { name: "Alder", price: 1_000_000, quality: 40 },
  Offer { name: "Birch", price: 1_100_000, quality: 70 },
  Offer { name: "Cedar", price: 1_500_000, quality: 90 },
  Offer { name: "Hazel", price: 1_250_000, quality: 65 },
]

fn names(items: [Size]) -> Text { items.map(item => offers[item].name).join(", ") }

fn main() {
  ranking = rankdial.rank_on_scales(
    offers,
    offer => offer.price,
    :fitted(:lower_is_better),
    offer => offer.quality,
    :stated(worst: 40, best: 90),
  )
  Console.print("At 40% quality: {names(ranking.order_at(Weight(40, 100)))}")

  Console.print("Crossings:")
  for crossing in ranking.crossings() {
    for tie in crossing.ties {
      Console.print("  at {crossing.weight}: {names(tie.before)} -> {names(tie.after)}")
    }
  }

  Console.print("In the lead:")
  for stay in ranking.leaders() { Console.print("  {offers[stay.item].name} {stay.range}") }

  Console.print("In the top two:")
  for item, ranges in ranking.top_ranges(2) {
    shown = if ranges.is_empty() { "never" } else { ranges.map(range => "{range}").join(" ") }
    Console.print("  {offers[item].name} {shown}")
  }
}
