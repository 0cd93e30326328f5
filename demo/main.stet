// A buyer sees how much her choice among offers depends on the blend of price and quality.
import rankdial { Weight }

data Offer { name: Text, price: Int, quality: Int }

const offers: List<Offer> = [
  Offer { name: "Alder", price: 20, quality: 40 },
  Offer { name: "Birch", price: 30, quality: 70 },
  Offer { name: "Cedar", price: 70, quality: 90 },
  Offer { name: "Hazel", price: 45, quality: 65 },
]

fn names(items: [Size]) -> Text { items.map(item => offers[item].name).join(", ") }

fn main() {
  // Higher scores are better, so the price is negated.
  ranking = rankdial.rank(offers, offer => -offer.price, offer => offer.quality)
  Console.print("At 40% quality: {names(ranking.order_at(Weight(40, 100)))}")

  Console.print("Crossings:")
  for crossing in ranking.crossings() {
    for tie in crossing.ties {
      Console.print("  at {crossing.weight}: {names(tie.before)} -> {names(tie.after)}")
    }
  }

  Console.print("In the lead:")
  for stay in ranking.leaders() { Console.print("  {offers[stay.item].name} {stay.range}") }

  Console.print("In the top two:")
  for item, ranges in ranking.top_ranges(2) {
    shown = if ranges.is_empty() { "never" } else { ranges.map(range => "{range}").join(" ") }
    Console.print("  {offers[item].name} {shown}")
  }
}
