part of euclid

// The next multiplier's size is no more than the whole that it helps to make.
proof fn multiplier_is_small(larger: Int, smaller: Int, earlier: Int, later: Int, whole: Int) {
  require larger >= 0, smaller > 0, earlier >= 0, later >= 0
  require smaller * earlier + larger * later == whole
  claim 0 <= larger / smaller * later and earlier + larger / smaller * later <= whole
}

// A common divisor that's also a sum of multiples of the two numbers is their greatest.
proof fn is_greatest(a: Int, b: Int, found: Bezout, a_times: Int, b_times: Int) {
  require a >= 0, b >= 0, found.divisor >= 0, a * found.x + b * found.y == found.divisor
  require a == found.divisor * a_times, b == found.divisor * b_times
  claim found.divisor == a.gcd(b)

  greatest = a.gcd(b)
  if a > 0 or b > 0 {
    is_multiple(a, found.divisor, a_times)
    combine(greatest, a, found.x, b, found.y)
  }
}

// If the congruence has a solution, the common divisor divides its target.
proof fn Congruence.divides_target(self, target: Int, n: Int) {
  require @is_solved_by(target, n)
  claim divides(@divisor, target)

  is_multiple(@modulus, @divisor, @period)
  combine(@divisor, @factor, n, @factor * n - target, -1)
}

proof fn Congruence.inverse_solves(self, target: Int, n: Int) {
  require divides(@divisor, target), divides(@period, quotient(target, @divisor) * @inverse - n)
  claim @is_solved_by(target, n)

  times = quotient(target, @divisor)
  @repeats(times * @inverse - n)
  combine(@modulus, @factor * @inverse - @divisor, times, @factor * (times * @inverse - n), -1)
}

// Solutions are a whole number of periods apart.
pub proof fn Congruence.repeats(self, n: Int) {
  claim divides(@modulus, @factor * n) == divides(@period, n)

  if divides(@period, n) {
    is_multiple(@factor * n, @modulus, quotient(@factor, @divisor) * quotient(n, @period))
  }

  if divides(@modulus, @factor * n) {
    combine(@modulus, @factor * n, @inverse, @factor * @inverse - @divisor, -n)
    times = quotient(@divisor * n, @modulus)
    prove @divisor * (n - @period * times) == 0
  }
}

proof fn is_inverse(factor: Int, modulus: Int, reduced: Int, found: Bezout, inverse: Int) {
  require modulus > 0, found.divisor > 0, divides(modulus, factor - reduced)
  require reduced * found.x + modulus * found.y == found.divisor
  require reduced % found.divisor == 0, modulus % found.divisor == 0
  require divides(modulus / found.divisor, found.x - inverse)
  claim divides(found.divisor, factor) and divides(modulus, factor * inverse - found.divisor)

  divisor = found.divisor
  period = modulus / divisor
  combine(divisor, factor - reduced, 1, reduced, 1)
  periods = quotient(found.x - inverse, period)
  is_multiple(reduced * inverse - divisor, modulus, -found.y - quotient(reduced, divisor) * periods)
  combine(modulus, factor - reduced, inverse, reduced * inverse - divisor, 1)
}

// A hit comes after some wrap, whose landing is then a hit of the smaller sequence.
proof fn hit_follows_wrap(start: Int, step: Int, modulus: Int, window: Int, n: Int, last: Int) {
  require 0 <= window < start < modulus, 0 <= step < modulus, 0 <= n <= last
  require is_hit(start, step, modulus, window, n)

  spec wraps = (start + n * step) / modulus
  claim step > 0 and 1 <= wraps <= (start + step * last) / modulus
  claim every wrap in 1..=wraps { (wrap * modulus - start - 1) / step + 1 <= n }
  claim is_hit(
    (start - modulus).floor_mod(step),
    (-modulus).floor_mod(step),
    step,
    window,
    wraps - 1,
  )

  landing = (start + n * step) % modulus

  first = (start - modulus).floor_mod(step)
  drift = (-modulus).floor_mod(step)
  least_remainder(first + (wraps - 1) * drift, landing % step, step)
}
