// Facts about multiples, for the proofs that use common divisors.

// Only 0 is a multiple of 0.
pub spec fn divides(divisor: Int, n: Int) -> Bool {
  opaque
  n == divisor * quotient(n, divisor)
}

pub spec fn quotient(n: Int, divisor: Int) -> Int {
  opaque
  if divisor == 0 { 0 } else { n / divisor }
}

pub proof fn is_multiple(n: Int, divisor: Int, times: Int) {
  require divisor >= 0, n == divisor * times
  claim divides(divisor, n)
  claim divisor == 0 or quotient(n, divisor) == times
}

pub proof fn as_product(n: Int, divisor: Int) {
  require divides(divisor, n)
  claim n == divisor * quotient(n, divisor)
}

pub proof fn by_remainder(n: Int, divisor: Int) {
  require divisor > 0
  claim divides(divisor, n) == (n % divisor == 0)
  claim quotient(n, divisor) == n / divisor
}

// A sum of multiples is a multiple.
pub proof fn combine(divisor: Int, a: Int, a_times: Int, b: Int, b_times: Int) {
  require divisor >= 0, divides(divisor, a), divides(divisor, b)
  claim divides(divisor, a * a_times + b * b_times)

  times = quotient(a, divisor) * a_times + quotient(b, divisor) * b_times
  is_multiple(a * a_times + b * b_times, divisor, times)
}

pub proof fn through(divisor: Int, between: Int, n: Int) {
  require divisor >= 0, divides(divisor, between), divides(between, n)
  claim divides(divisor, n)
}

// A remainder is the least number, from 0 up, that differs from n by a multiple.
pub proof fn least_remainder(n: Int, remainder: Int, divisor: Int) {
  require n >= 0, 0 <= remainder < divisor, divides(divisor, n - remainder)
  claim n % divisor == remainder and remainder <= n and quotient(n - remainder, divisor) >= 0
}
