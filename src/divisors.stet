// Greatest common divisors and least common multiples.

part lemmas/divisors

// `u64.gcd` doesn't claim that it returns a divisor, and these may be too large for `Int.gcd`.
pub fn gcd(a: u64, b: u64) -> u64 {
  require b > 0
  claim result > 0 and is_gcd(result, a, b)

  var divisor = b, rest = a % b
  while rest > 0 {
    // Each step of Euclid's algorithm keeps the common divisors.
    invariant divisor > 0 and have_same_divisors(a, b, divisor, rest)
    decreases rest

    (divisor, rest) = (rest, divisor % rest)
  }

  divisor
}

// Returns none if it doesn't fit in an Int.
pub fn least_common_multiple(first: u64, second: u64) -> Int? {
  require first > 0, second > 0
  claim if result is some(multiple) { is_least_common_multiple(multiple, first, second) }
  claim if result is none {
    every n: Int { not is_common_multiple(n, first, second) }
  }

  (a, b) = (try Int.of(first), try Int.of(second))
  prove every n: Int {
    if is_common_multiple(n, a, b) { a / a.gcd(b) * b <= n }
  } by {
    no_multiple_is_less(a, b, n)
  }

  (a / a.gcd(b)).checked_mul(b)
}

pub spec fn divides(divisor: Int, n: Int) -> Bool { divisor > 0 and n % divisor == 0 }

spec fn is_gcd(divisor: Int, a: Int, b: Int) -> Bool { have_same_divisors(a, b, divisor, 0) }

spec fn have_same_divisors(a: Int, b: Int, x: Int, y: Int) -> Bool {
  every d: u64 {
    (divides(d, a) and divides(d, b)) == (divides(d, x) and divides(d, y))
  }
}

spec fn is_common_multiple(n: Int, a: Int, b: Int) -> Bool {
  0 < a <= n and 0 < b <= n and n % a == 0 and n % b == 0
}

spec fn is_least_common_multiple(least: Int, a: Int, b: Int) -> Bool {
  is_common_multiple(least, a, b) and every n: Int {
    if is_common_multiple(n, a, b) { least <= n }
  }
}
