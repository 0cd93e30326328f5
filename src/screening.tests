import ./entry { score }

test "a withdrawn item is listed in input order, among those that a score ruled out" {
  scored = score([(99, 0), (9, 2), (5, 1), (2, 2), (99, 0)], item => item.0, item => item.1)
  (screening, _) = Screening.on_scales(scored, (:fitted(:lower_is_better), :stated(1, 2)))
  ruled_out = screening.after(Withdrawal([1], 5)).ruled_out
  expect ruled_out.map(out => (out.item, out.withdrawn)) == [(0, false), (1, true), (4, false)]
}
