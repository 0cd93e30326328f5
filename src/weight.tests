test "a weight prints in lowest terms" {
  expect "{Weight(6, 8)} {Weight(0, 5)} {Weight(7, 7)}" == "3/4 0 1"
  expect Weight.from_parts(6, 2).fraction() == (1, 4)
  expect Weight(6, 8).to_float() == 0.75
}

test "a fraction that isn't on the dial is refused" {
  (numerator, denominator) = each((-1, 2), (3, 2), (0, 0), (1, 0), (-1, -2), (Int.min_value(), 1))
  expect Weight(numerator, denominator) fails InvalidWeight { .. }
}

test "weights compare as their fractions do" {
  (b, d) = (each(1..=6), each(1..=6))
  for a in 0..=b {
    for c in 0..=d {
      expect Weight(a, b).is_below(Weight(c, d)) == (a * d < c * b)
      expect (Weight(a, b) == Weight(c, d)) == (a * d == c * b)
    }
  }
}

test "weights that a float can't tell apart still differ" {
  most = u64.max_value()
  lower = Weight.from_parts(most - 1, most - 2)
  higher = Weight.from_parts(most, most - 1)
  expect lower.to_float() == higher.to_float()
  expect lower.is_below(higher) and lower != higher
  expect "{higher}" == "18446744073709551614/36893488147419103229"
}

test "a fraction is the same weight, in lowest terms" (first: u32, second: u32, scale: u32) {
  if scale == 0 or (first == 0 and second == 0) { return }
  weight = Weight.from_parts(u64(first) * scale, u64(second) * scale)
  (numerator, denominator) = weight.fraction()
  expect numerator * (i128(first) + second) == denominator * second
  expect denominator > 0 and Int(numerator).gcd(Int(denominator)) == 1
}

test "weights are sorted by `is_below`, and not by their fractions" {
  var weights: List<Weight> = [Weight(2, 3), Weight(1, 4), Weight(1, 2)]
  expect "{weights.sorted_by(weight => weight.fraction())}" == "[1/2, 1/4, 2/3]"
  weights.sort_with((a, b) => a.is_below(b))
  expect "{weights}" == "[1/4, 1/2, 2/3]"
}

test "any weight can be rebuilt from its fraction" (weight: Weight) {
  (numerator, denominator) = weight.fraction()
  expect Weight.from_parts(u64(denominator - numerator), u64(numerator)) == weight
}

test "equal weights have one fraction, which can be a key" {
  weights = [Weight(2, 4), Weight.from_parts(3, 3), Weight(1, 4), Weight(2, 3)]
  expect Set.of(weights.map(weight => weight.fraction())).size == 3
}
