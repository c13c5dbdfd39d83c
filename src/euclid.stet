// The extended Euclidean algorithm, and the congruences that it solves.
import ./multiples { combine, divides, is_multiple, least_remainder, quotient }

part proofs/euclid

pub type Modulus = Int where it >= 1

// The greatest common divisor of two numbers a and b, written as a * x + b * y.
pub data Bezout { divisor: Int, x: Int, y: Int }

// The multipliers never grow past the larger of a and b, so nothing here overflows.
pub fn bezout(a: Int, b: Int) -> Bezout {
  require a >= 0, b >= 0
  claim a * result.x + b * result.y == result.divisor
  claim result.divisor == a.gcd(b)
  claim never panics
  claim terminates

  var current = Bezout { divisor: a, x: 1, y: 0 }, next = Bezout { divisor: b, x: 0, y: 1 }
  spec var sign = 1
  while next.divisor != 0 {
    // Each remainder is carried along with the multipliers that make it from a and b.
    invariant a * current.x + b * current.y == current.divisor
    invariant a * next.x + b * next.y == next.divisor
    invariant current.divisor >= 0 and next.divisor >= 0

    // The multipliers alternate in sign, and their sizes make a and b back from the remainders.
    invariant sign == 1 or sign == -1
    invariant if sign == 1 {
      current.x >= 0 and next.x <= 0 and current.y <= 0 and next.y >= 0
    } else {
      current.x <= 0 and next.x >= 0 and current.y >= 0 and next.y <= 0
    }

    invariant current.divisor * next.y - next.divisor * current.y == sign * a
    invariant next.divisor * current.x - current.divisor * next.x == sign * b

    quotient = current.divisor / next.divisor
    proof multiplier_is_small(current.divisor, next.divisor, sign * current.x, -sign * next.x, b)
    proof multiplier_is_small(current.divisor, next.divisor, -sign * current.y, sign * next.y, a)
    remainder = Bezout {
      divisor: current.divisor - quotient * next.divisor,
      x: current.x - quotient * next.x,
      y: current.y - quotient * next.y,
    }

    (current, next) = (next, remainder)
    spec sign = -sign
  }

  proof is_greatest(a, b, current, sign * next.y, -sign * next.x)

  current
}

// Solves factor * n = target (mod modulus) for n. The Euclid steps are taken once, so that each
// target only costs a multiplication and a few divisions.
pub type Congruence {
  divisor: Modulus,  // Only a multiple of this can be a target.
  inverse: Int,
  pub readonly period: Modulus,  // The distance from one solution to the next.
  pub readonly factor: ProofOnly<Int>,
  pub readonly modulus: ProofOnly<Int>,
}
  claim @modulus == @divisor * @period and divides(@divisor, @factor)
  claim divides(@modulus, @factor * @inverse - @divisor)

pub spec fn Congruence.is_solved_by(self, target: Int, n: Int) -> Bool {
  divides(@modulus, @factor * n - target)
}

pub fn Congruence.new(factor: Int, modulus: Modulus) -> Congruence {
  claim result.factor == factor and result.modulus == modulus and result.period <= modulus
  claim never panics

  reduced = wide_mod(factor, modulus)
  found = bezout(reduced, modulus)
  period = modulus / found.divisor
  inverse = wide_mod(found.x, period)
  proof is_inverse(factor, modulus, reduced, found, inverse)
  Congruence {
    divisor: found.divisor,
    inverse,
    period,
    factor: proof_only(factor),
    modulus: proof_only(modulus),
  }
}

// Returns the least solution that isn't negative, if there's a solution.
pub fn Congruence.solve(self, target: Int) -> Int? {
  claim if result is some(n) { 0 <= n < @period and @is_solved_by(target, n) }
  claim every n: Int {
    if @is_solved_by(target, n) { result is not none }
  } by {
    // A solution means that the common divisor divides the target.
    if @is_solved_by(target, n) { @divides_target(target, n) }
  }

  claim never panics

  if target % @divisor != 0 { return none }
  n = wide_mod(i128(target / @divisor) * @inverse, @period)
  proof @inverse_solves(target, n)
  n
}

// Returns the remainder that isn't negative. Most numbers fit the much quicker 64-bit division.
pub fn wide_mod(n: i128, modulus: Modulus) -> Int {
  claim 0 <= result < modulus
  claim divides(modulus, n - result)

  if Int.of(n) is some(narrow) { narrow.floor_mod(modulus) } else { Int(n.floor_mod(modulus)) }
}

pub spec fn is_hit(start: Int, step: Int, modulus: Int, window: Int, n: Int) -> Bool {
  opaque
  modulus > 0 and (start + n * step) % modulus <= window
}

// Returns the least n from 0 to `last` that's a hit.
//
// The sequence can only enter the window as it wraps past the modulus. The points where it lands
// after each wrap form a sequence of the same kind, modulo `step`. So as in Euclid's algorithm, the
// modulus is at least halved by every second call.
pub fn first_hit(start: Int, step: Int, modulus: Modulus, window: Int, last: Int) -> Int? {
  require 0 <= start < modulus, 0 <= step < modulus, window >= 0, last >= 0
  decreases (modulus, step)
  claim if result is some(first) { 0 <= first <= last }
  claim every n in 0..=last {
    if is_hit(start, step, modulus, window, n) { result is some(first) and first <= n }
  }

  claim never panics except ["deep recursion"]

  if start <= window { return 0 }

  // Reflecting the sequence about the window's middle turns a long step into a short one.
  if step > modulus / 2 {
    return first_hit(modulus - start + window, modulus - step, modulus, window, last)
  }

  wraps = Int((start + i128(step) * last) / modulus)

  if wraps == 0 { return none }
  first_landing = (start - modulus).floor_mod(step)
  earlier_wraps = first_hit(first_landing, (-modulus).floor_mod(step), step, window, wraps - 1)
  prove every n in 0..=last {
    if is_hit(start, step, modulus, window, n) {
      earlier_wraps is some(earlier) and ((1 + earlier) * modulus - start - 1) / step + 1 <= n
    }
  } by {
    hit_follows_wrap(start, step, modulus, window, n, last)
  }

  wrap = 1 + try earlier_wraps
  Int((i128(wrap) * modulus - start - 1) / step + 1)
}
