import ./entry { score }
import ./screening { RuledOut, Screening }

fn scored(pairs: [(Int, Int)]) -> List<Entry> { score(pairs, pair => pair.0, pair => pair.1) }

const fitted_and_stated: (Scale, Scale) = (:fitted(:lower_is_better), :stated(1, 2))

test "both marks are put over their least common denominator, whatever the unit" {
  unit = each(1, 1000)
  marking = Marking(scored([(unit, 1), (4 * unit, 3)]), (:stated(4 * unit, 0), :stated(0, 6)))
  expect marking.denominator == 12 and marking.blended == scored([(9, 2), (0, 6)])
  expect marking.marks().map(marks => "{marks.first} {marks.second}") == ["3/4 1/6", "0 1/2"]
}

test "an item that one score rules out doesn't move the other's ends" {
  (screening, remaining) = Screening.on_scales(scored([(99, 0), (5, 1), (3, 2)]), fitted_and_stated)
  marking = Marking(remaining, fitted_and_stated)
  expect screening.ruled_out == [RuledOut { item: 0, by_first: false, by_second: true }]
  expect marking.ends.0 == Ends { worst: 5, best: 3 }
  expect marking.blended.map(entry => entry.index) == [1, 2]
}

test "a withdrawal fits the scales again" {
  items = scored([(99, 0), (9, 2), (5, 1), (2, 2), (99, 0)])
  (_, remaining) = Screening.on_scales(items, fitted_and_stated)
  marking = Marking(remaining, fitted_and_stated).after(Withdrawal([1], items.size))
  expect marking.ends.0 == Ends { worst: 5, best: 2 } and marking.denominator == 1
  expect marking.blended
    == [Entry { index: 2, first: 0, second: 0 }, Entry { index: 3, first: 1, second: 1 }]
}
