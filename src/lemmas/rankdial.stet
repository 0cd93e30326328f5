part of rankdial

// It only matters which items were withdrawn, and not in what order or how often. Every other
// answer is claimed in terms of `ranked()` and the range.
pub proof fn withdrawal_order_is_ignored(a: Ranking, b: Ranking) {
  require a.scored() == b.scored(), a.scales() == b.scales()
  require every item: Size { a.withdrawn().has(item) == b.withdrawn().has(item) }
  claim a.ruled_out() == b.ruled_out() and a.ends() == b.ends() and a.blended() == b.blended()
  claim a.denominator() == b.denominator()

  screenings.screenings_agree(a.scored(), a.scales(), a.withdrawn(), b.withdrawn())
  if (a.marking, b.marking) is (some(one), some(other)) { markings.markings_agree(one, other) }
}

// No withdrawals are over the limit if they leave the items that some ranking has.
pub proof fn ranking_is_within_limit(ranking: Ranking, withdrawn: [Int], refusal: ScalesTooLong) {
  require every item: Size { ranking.withdrawn().has(item) == withdrawn.has(item) }
  claim if ranking.scales() is some(scales) {
    not refusal.is_right_for(remaining_of(ranking.scored(), ranking.scales(), withdrawn), scales)
  }

  screenings.screenings_agree(ranking.scored(), ranking.scales(), ranking.withdrawn(), withdrawn)
}
