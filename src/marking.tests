fn scored(pairs: [(Int, Int)]) -> List<Entry> {
  List.filled_by(pairs.size, index => Entry {
    index,
    first: pairs[index].0,
    second: pairs[index].1,
  })
}

test "both marks are put over their least common denominator, whatever the unit" {
  unit = each(1, 1000)
  marking = Marking(scored([(unit, 1), (4 * unit, 3)]), :stated(4 * unit, 0), :stated(0, 6))
  expect marking.denominator == 12 and marking.blended == scored([(9, 2), (0, 6)])
  expect marking.marks().map(marks => "{marks.first} {marks.second}") == ["3/4 1/6", "0 1/2"]
}

test "an item that one score rules out doesn't move the other's ends" {
  marking = Marking(scored([(99, 0), (5, 1), (3, 2)]), :fitted(:lower_is_better), :stated(1, 2))
  expect marking.ruled_out == [RuledOut { item: 0, by_first: false, by_second: true }]
  expect marking.ends.0 == Ends { worst: 5, best: 3 }
  expect marking.blended.map(entry => entry.index) == [1, 2]
}

test "a withdrawal fits the scales again, and lists the item in input order" {
  items = scored([(99, 0), (9, 2), (5, 1), (2, 2), (99, 0)])
  original = Marking(items, :fitted(:lower_is_better), :stated(1, 2))
  withdrawal = Withdrawal([1], items.size)
  marking = original.after(withdrawal, proof_only(verdicts_on(items, original.scales, [])))
  expect marking.ruled_out.map(out => (out.item, out.withdrawn))
    == [(0, false), (1, true), (4, false)]
  expect marking.ends.0 == Ends { worst: 5, best: 2 } and marking.denominator == 1
  expect marking.blended
    == [Entry { index: 2, first: 0, second: 0 }, Entry { index: 3, first: 1, second: 1 }]
}
