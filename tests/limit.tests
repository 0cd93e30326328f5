// The limit is on the marks of the remaining items, whatever the scales' lengths.
import rankdial { Ends, RuledOut, ScalesTooLong, Weight }
import ./helpers { crossings, ends, higher, leaders, lower, marks, ranked }

const long = 1 << 32
const gigabyte = 1_000_000_000

test "the cheapest of three drives in cents and bytes can be withdrawn" {
  drives = [(8999, 1000000000000), (17950, 2000000000000), (649999, 30720000000000)]
  ranking = ranked(drives, lower, higher).withdraw(0)
  expect ends(ranking) == "649999 to 17950, 2000000000000 to 30720000000000"
  expect marks(ranking) == ["1: 1 0", "2: 0 1"]
  expect leaders(ranking) == ["1 [0, 1/2]", "2 (1/2, 1]"]
}

test "drives rank alike in gigabytes and in bytes, and their ends are in the unit given" {
  unit = each(1, gigabyte)
  drives = [(17950, 2000 * unit), (32999, 4000 * unit), (649999, 30720 * unit)]
  ranking = ranked(drives, lower, higher)
  expect ends(ranking) == "649999 to 17950, {2000 * unit} to {30720 * unit}"
  expect marks(ranking) == ["0: 1 0", "1: 617000/632049 25/359", "2: 0 1"]
  expect ranking.crossings().map(crossing => "{crossing.weight}")
    == ["5402591/21203816", "1/2", "110751500/216303683"]
  expect ranking.order_at(Weight(1, 2)) == [1, 0, 2]
}

test "marks of 0 and 1 are within the limit on scales of any length" {
  expect crossings(ranked([(long, 0), (0, long + 1)], higher, higher))
    == ["at 1/2, place 0: [0, 1] becomes [1, 0]"]

  widest = ranked([(Int.min_value(), 0), (Int.max_value(), 1)], higher, higher)
  expect marks(widest) == ["0: 0 0", "1: 1 1"] and leaders(widest) == ["1 [0, 1]"]
}

test "with no remaining items, no scales are over the limit" {
  ranking = ranked([(-1, 1)][..each(0, 1)], :stated(0, long), :stated(0, long + 1))
  expect ends(ranking) == "0 to 4294967296, 0 to 4294967297"
  expect ranking.order_at(Weight(each(0..=2), 2)).is_empty()
  expect ranked([], lower, :stated(0, Int.min_value())).ends().0 is none
}

test "the marks' denominators can have a least common multiple of 2^63 - 1, and no more" {
  high = Int.max_value()
  expect marks(ranked([(1, 1)], :stated(0, high), :stated(0, 7))) == ["0: 1/{high} 1/7"]
  expect ranked([(0, 1)], :stated(-1, high), :stated(0, 1)) fails ScalesTooLong { .. }
  expect ranked([(1, 1)], :stated(0, long), :stated(0, long + 1)) fails ScalesTooLong {
    first: some(Ends { worst: 0, best: 4294967296 }),
    second: some(Ends { worst: 0, best: 4294967297 }),
  }
}

test "a mark counts in lowest terms, and not at all if its item is ruled out" {
  ranking = ranked([(1, 1), (0, -1)], :stated(-1, Int.max_value()), :stated(0, 1))
  expect marks(ranking) == ["0: 1/{1 << 62} 1"]
  expect ranking.ruled_out() == [RuledOut { item: 1, by_first: false, by_second: true }]
}

test "marks on scales whose ends are 3 billion apart are within the limit" {
  ranking = ranked([(1, 1)], :stated(0, 3000000000), :stated(0, 2999999999))
  expect marks(ranking) == ["0: 1/3000000000 1/2999999999"]
}
