part of divisors

// Euclid's algorithm, which also shows that the divisor is large if a * x and b * y are small.
spec fn shared_divisor(a: Int, b: Int, x: Int, y: Int) -> Int {
  claim result > 0
  claim if a > 0 and b > 0 { a % result == 0 and b % result == 0 and result <= a }
  claim if a > 0 and b > 0 and x > 0 and a * x == b * y { x * result >= b and y * result >= a }
  decreases a + b

  if a <= 0 or b <= 0 { return 1 }
  if a == b { return a }
  if a > b { shared_divisor(a - b, b, x, y - x) } else { shared_divisor(a, b - a, x - y, y) }
}

proof fn no_multiple_is_less(a: Int, b: Int, n: Int) {
  require is_common_multiple(n, a, b), n <= Int.max_value()
  claim a / a.gcd(b) * b <= n

  divisor = shared_divisor(a, b, n / a, n / b)
  prove divisor <= a.gcd(b)
  prove a / a.gcd(b) <= n / b
}
