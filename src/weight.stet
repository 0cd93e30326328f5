// Positions of the dial, as exact fractions from 0 to 1.
import u128

// So many parts of the first score to so many of the second, which is the fraction
// second / (first + second). Each part of a crossing is a difference of two Ints, so it fits in a
// u64, where a denominator might not. The parts aren't kept in lowest terms, since a gcd would cost
// more than finding the crossing does.
pub type Weight { first: u64, second: u64 } where first > 0 or second > 0

pub data InvalidWeight { numerator: Int, denominator: Int }

InvalidWeight is Shown {
  fn text(self) -> Text {
    "{@numerator}/{@denominator} isn't a fraction from 0 to 1 with a positive denominator"
  }
}

// The weight that gives this share of the blend to the second score.
pub fn Weight.new(numerator: Int, denominator: Int) -> Weight fails InvalidWeight {
  claim succeeds == (0 <= numerator <= denominator and denominator > 0)
  claim if fails InvalidWeight(refusal) { refusal == InvalidWeight { numerator, denominator } }
  claim if succeeds {
    result.second == numerator and result.first + result.second == denominator
  }

  if denominator <= 0 or numerator < 0 or numerator > denominator {
    fail InvalidWeight { numerator, denominator }
  }

  Weight { first: u64(denominator - numerator), second: u64(numerator) }
}

// The weight that mixes the scores in this proportion, so 3 parts to 1 is 1/4.
pub fn Weight.from_parts(first: u64, second: u64) -> Weight fails InvalidWeight {
  claim succeeds == (first > 0 or second > 0)
  claim if fails InvalidWeight(refusal) {
    refusal == InvalidWeight { numerator: 0, denominator: 0 }
  }

  claim if succeeds { result.first == first and result.second == second }

  if first == 0 and second == 0 { fail InvalidWeight { numerator: 0, denominator: 0 } }

  Weight { first, second }
}

// Only the first score counts.
pub fn Weight.zero() -> Weight { Weight { first: 1, second: 0 } }

// Only the second score counts.
pub fn Weight.one() -> Weight { Weight { first: 0, second: 1 } }

// The proportion in which the two scores are mixed.
pub fn Weight.first_parts(self) -> u64 { @first }
pub fn Weight.second_parts(self) -> u64 { @second }

pub fn Weight.is_below(self, other: Weight) -> Bool {
  claim result == not other.at_most(self)

  u128.mul_wide(@second, other.first) < u128.mul_wide(other.second, @first)
}

// The order of fractions, in arithmetic that has no limit.
pub spec fn Weight.at_most(self, other: Weight) -> Bool {
  @second * other.first <= other.second * @first
}

proof fn at_most_is_transitive(a: Weight, b: Weight, c: Weight) {
  about a.at_most(b), b.at_most(c)
  claim if a.at_most(b) and b.at_most(c) { a.at_most(c) }
}

pub Weight is Equal {
  fn equals(self, other: Weight) -> Bool {
    claim result == (@at_most(other) and other.at_most(self))

    not @is_below(other) and not other.is_below(self)
  }
}

// Returns the numerator and the denominator, in lowest terms.
pub fn Weight.fraction(self) -> (i128, i128) {
  divisor = @first.gcd(@second)
  numerator = i128(@second / divisor)
  (numerator, numerator + i128(@first / divisor))
}

// An approximation, for drawing and not for comparing. Different weights can give the same float,
// and once the parts add up to more than 2^53, its last digit can put them in the wrong order.
pub fn Weight.to_float(self) -> F64 { F64(@second) / (F64(@first) + F64(@second)) }

Weight is Shown {
  fn text(self) -> Text {
    (numerator, denominator) = @fraction()
    if denominator == 1 { "{numerator}" } else { "{numerator}/{denominator}" }
  }
}
