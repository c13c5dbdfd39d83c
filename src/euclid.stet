// The extended Euclidean algorithm, and the congruences that it solves.

pub type Modulus = Int where it >= 1

// The greatest common divisor of two numbers a and b, written as a * x + b * y.
pub data Bezout { divisor: Int, x: Int, y: Int }

// The multipliers never grow past the larger of a and b, so nothing here overflows.
pub fn bezout(a: Int, b: Int) -> Bezout {
  require a >= 0, b >= 0
  claim a * result.x + b * result.y == result.divisor
  tested claim result.divisor == a.gcd(b)

  var current = Bezout { divisor: a, x: 1, y: 0 }, next = Bezout { divisor: b, x: 0, y: 1 }
  while next.divisor != 0 {
    // Each remainder is carried along with the multipliers that make it from a and b.
    invariant a * current.x + b * current.y == current.divisor
    invariant a * next.x + b * next.y == next.divisor

    quotient = current.divisor / next.divisor
    remainder = Bezout {
      divisor: current.divisor - quotient * next.divisor,
      x: current.x - quotient * next.x,
      y: current.y - quotient * next.y,
    }

    (current, next) = (next, remainder)
  }

  current
}

// Solves factor * n = target (mod modulus) for n. The Euclid steps are taken once, so that each
// target only costs a multiplication and a few divisions.
pub type Congruence {
  divisor: Modulus,  // Only a multiple of this can be a target.
  inverse: Int,
  pub readonly period: Modulus,  // The distance from one solution to the next.
}

pub fn Congruence.new(factor: Int, modulus: Modulus) -> Congruence {
  Bezout { divisor, x, .. } = bezout(factor.floor_mod(modulus), modulus)
  period = modulus / divisor
  Congruence { divisor, inverse: x.floor_mod(period), period }
}

// Returns the least solution that isn't negative, if there's a solution.
pub fn Congruence.solve(self, target: Int) -> Int? {
  if target % @divisor != 0 { return none }
  wide_mod(i128(target / @divisor) * @inverse, @period)
}

// Returns the remainder that isn't negative. Most numbers fit the much quicker 64-bit division.
pub fn wide_mod(n: i128, modulus: Modulus) -> Int {
  if Int.of(n) is some(narrow) { narrow.floor_mod(modulus) } else { Int(n.floor_mod(modulus)) }
}

// Returns the least n from 0 to `last` for which (start + n * step) % modulus <= window.
//
// The sequence can only enter the window as it wraps past the modulus. The points where it lands
// after each wrap form a sequence of the same kind, modulo `step`. So as in Euclid's algorithm, the
// modulus is at least halved by every second call.
pub fn first_hit(start: Int, step: Int, modulus: Modulus, window: Int, last: Int) -> Int? {
  require 0 <= start < modulus, 0 <= step < modulus, window >= 0, last >= 0

  if start <= window { return 0 }

  // Reflecting the sequence about the window's middle turns a long step into a short one.
  if step > modulus / 2 {
    return first_hit(modulus - start + window, modulus - step, modulus, window, last)
  }

  wraps = Int((start + i128(step) * last) / modulus)
  if wraps == 0 { return none }
  first_landing = (start - modulus).floor_mod(step)
  wrap = 1 + try first_hit(first_landing, (-modulus).floor_mod(step), step, window, wraps - 1)
  Int((i128(wrap) * modulus - start - 1) / step + 1)
}
