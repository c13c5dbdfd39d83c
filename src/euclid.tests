type Natural = Int where it >= 0

test "Bezout's identity holds for any two numbers" (a: Natural, b: Natural) {
  found = bezout(a, b)
  expect found.divisor == a.gcd(b)
  expect i128(a) * found.x + i128(b) * found.y == found.divisor
}

test "the largest Fibonacci numbers, which take the most steps, don't overflow" {
  expect bezout(7_540_113_804_746_346_429, 4_660_046_610_375_530_309).divisor == 1
  expect bezout(Int.max_value(), each(1, 2, Int.max_value() - 1)).divisor == 1
}

test "every small congruence has the solutions that counting finds" {
  for modulus in 1..=16 {
    for factor in -20..=20 {
      congruence = Congruence(factor, modulus)
      for target in -20..=20 {
        first = congruence.solve(target)
        for n in 0..40 {
          is_solution = (factor * n - target) % modulus == 0
          expect is_solution == (first == n % congruence.period)
        }
      }
    }
  }
}

test "a large congruence gives back its solution" (factor: Int, n: Natural, modulus: Modulus) {
  congruence = Congruence(factor, modulus)
  target = Int((i128(factor) * n) % modulus)
  expect congruence.solve(target) == n % congruence.period
}

fn first_hit_by_counting(start: Int, step: Int, modulus: Int, window: Int, last: Int) -> Int? {
  for n in 0..=last {
    if (start + i128(n) * step) % modulus <= window { return n }
  }

  none
}

test "the first hit is the one that counting finds, for every small sequence" {
  for modulus in 1..=21 {
    for start in 0..modulus {
      for step in 0..modulus {
        for window in [0, 1, 2, 7, modulus] {
          for last in [0, 1, 4, 30] {
            expect first_hit(start, step, modulus, window, last)
              == first_hit_by_counting(start, step, modulus, window, last)
          }
        }
      }
    }
  }
}

test "the first hit is the one that counting finds, for large sequences" (
  a: Natural,
  b: Natural,
  modulus: Modulus,
  share: u8,
  last: u8,
) {
  window = modulus / (Int(share) + 2)
  expect first_hit(a % modulus, b % modulus, modulus, window, last)
    == first_hit_by_counting(a % modulus, b % modulus, modulus, window, last)
}

test "a hit that's too far to count to solves a congruence" (
  a: Natural,
  b: Natural,
  modulus: Modulus,
) {
  expect first_hit(a % modulus, b % modulus, modulus, 0, Int.max_value())
    == Congruence(b, modulus).solve(-a)
}
