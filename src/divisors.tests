test "a least common multiple is the first multiple of one number that the other divides" {
  (a, b) = (each(1..=12), each(1..=12))
  multiples = List.filled_by(b, times => a * (times + 1))
  expect least_common_multiple(u64(a), u64(b)) == multiples.first_where(n => n % b == 0)
}

test "a least common multiple can be 2^63 - 1, and no more" {
  most = u64(Int.max_value())
  expect least_common_multiple(most, each(1, 49, most)) == Int.max_value()
  expect least_common_multiple(49, most / 49) == Int.max_value()
  expect least_common_multiple(most, 2) is none
  expect least_common_multiple(most + 1, 1) is none and least_common_multiple(1, most + 1) is none
}
