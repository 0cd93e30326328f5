part of marking

// Euclid's algorithm, which also shows that the divisor is large if a * x and b * y are small.
spec fn shared_divisor(a: Int, b: Int, x: Int, y: Int) -> Int {
  claim result > 0
  claim if a > 0 and b > 0 { a % result == 0 and b % result == 0 and result <= a }
  claim if a > 0 and b > 0 and x > 0 and a * x == b * y { x * result >= b and y * result >= a }
  decreases a + b

  if a <= 0 or b <= 0 { return 1 }
  if a == b { return a }
  if a > b { shared_divisor(a - b, b, x, y - x) } else { shared_divisor(a, b - a, x - y, y) }
}

proof fn no_multiple_is_less(a: Int, b: Int, n: Int) {
  require is_common_multiple(n, a, b), n <= Int.max_value()
  claim a / a.gcd(b) * b <= n

  divisor = shared_divisor(a, b, n / a, n / b)
  prove divisor <= a.gcd(b)
  prove a / a.gcd(b) <= n / b
}

// No item is there twice, and none misses a stated worst.
spec fn are_screened(remaining: [Entry], first: Scale, second: Scale) -> Bool {
  remaining.all_distinct(entry => entry.index) and every entry in remaining {
    not misses(first, entry.first) and not misses(second, entry.second)
  }
}

// The list with this item in its place, as withdrawn, and with any reasons that it had before.
spec fn listed_with(ruled_out: [RuledOut], item: Size) -> [RuledOut] {
  reasons = ruled_out.first_where(out => out.item == item)
    else RuledOut { item, by_first: false, by_second: false }
  ruled_out.filter(out => out.item < item)
    + [RuledOut { ..reasons, withdrawn: true }]
    + ruled_out.filter(out => out.item > item)
}

// Moving one item from one list to the other gives what screening all the items again would.
pub proof fn withdrawal_moves_one_item(
  scored: [Entry],
  scales: (Scale, Scale)?,
  earlier: [Int],
  item: Size,
) {
  require item < scored.size, every index, entry in scored { entry.index == index }

  spec all = earlier + [item]
  claim remaining_of(scored, scales, all)
    == remaining_of(scored, scales, earlier).filter(entry => entry.index != item)
  claim ruled_out_of(scored, scales, all)
    == listed_with(ruled_out_of(scored, scales, earlier), item)

  one_fewer_remains(scored, scales, earlier, item)
  one_more_is_listed(scored, scales, earlier, item)
}

proof fn one_fewer_remains(scored: [Entry], scales: (Scale, Scale)?, earlier: [Int], item: Size) {
  claim remaining_of(scored, scales, earlier + [item])
    == remaining_of(scored, scales, earlier).filter(entry => entry.index != item)

  if scored.size > 0 {
    one_fewer_remains(scored[..scored.size - 1], scales, earlier, item)
  }
}

proof fn one_more_is_listed(scored: [Entry], scales: (Scale, Scale)?, earlier: [Int], item: Size) {
  require every index, entry in scored { entry.index == index }

  spec listed = ruled_out_of(scored, scales, earlier)
  claim every out in listed { out.item < scored.size }
  claim ruled_out_of(scored, scales, earlier + [item])
    == if item < scored.size { listed_with(listed, item) } else { listed }

  if scored.last() is some(last) {
    rest = scored[..scored.size - 1]
    one_more_is_listed(rest, scales, earlier, item)
    last_is_listed_last(scored, scales, earlier + [item])
    listing_at_end(ruled_out_of(rest, scales, earlier), verdict_on(last, scales, earlier), item)
  }
}

proof fn last_is_listed_last(scored: [Entry], scales: (Scale, Scale)?, withdrawn: [Int]) {
  require scored.size > 0

  spec verdict = verdict_on(scored[scored.size - 1], scales, withdrawn)
  spec rest = ruled_out_of(scored[..scored.size - 1], scales, withdrawn)
  claim ruled_out_of(scored, scales, withdrawn)
    == if has_reason(verdict) { rest + [verdict] } else { rest }
}

proof fn listing_at_end(listed: [RuledOut], last: RuledOut, item: Size) {
  require every out in listed { out.item < last.item }
  claim if item < last.item {
    listed_with(listed + [last], item) == listed_with(listed, item) + [last]
  }

  claim if item == last.item {
    listed_with(listed + [last], item) == listed + [RuledOut { ..last, withdrawn: true }]
  }

  claim if item == last.item {
    listed_with(listed, item)
      == listed + [RuledOut { item, by_first: false, by_second: false, withdrawn: true }]
  }
}

pub proof fn every_item_is_in_one_list(scored: [Entry], scales: (Scale, Scale)?, withdrawn: [Int]) {
  claim remaining_of(scored, scales, withdrawn).size + ruled_out_of(scored, scales, withdrawn).size
    == scored.size

  if scored.size > 0 {
    every_item_is_in_one_list(scored[..scored.size - 1], scales, withdrawn)
  }
}

pub proof fn screenings_agree(
  scored: [Entry],
  scales: (Scale, Scale)?,
  these: [Int],
  those: [Int],
) {
  require every item: Size { these.has(item) == those.has(item) }
  claim remaining_of(scored, scales, these) == remaining_of(scored, scales, those)
  claim ruled_out_of(scored, scales, these) == ruled_out_of(scored, scales, those)

  if scored.size > 0 {
    screenings_agree(scored[..scored.size - 1], scales, these, those)
  }
}

pub proof fn markings_agree(a: Marking, b: Marking, remaining: [Entry], scales: (Scale, Scale)?) {
  require a.is_for(remaining, scales), b.is_for(remaining, scales)
  claim a.ends == b.ends and a.entries == b.entries
  claim scales is none or a.denominator == b.denominator

  if scales is not none {
    prove a.ends == b.ends
    prove a.denominator == b.denominator
  }
}

proof fn fewer_marks_keep_denominator(n: Int, ends: (Ends?, Ends?), all: [Entry], fewer: [Entry]) {
  require is_least_common_denominator(n, ends, all), every entry in fewer { all.has(entry) }
  claim is_common_denominator(n, ends, fewer)
}
