// Uses common divisors to find the quantities that leave a remainder which the later grades can
// hit.
//
// If the later prices are all multiples of 25, then so is the money that's left for them. That only
// holds for one in every so many quantities of this grade, so the search can stride between those.
import ./euclid { Bezout, Congruence, Modulus, bezout, wide_mod }
import ./notebook { Amount }
import ./unknowns { Remainder, Unknown }

// Holds every (money, weight) that some grades can add up to, whatever their ranges. Its points are
// i * (paid_step, skew) + j * (0, weight_step), for whole numbers i and j. With no total weight,
// it's just the multiples of the prices' greatest common divisor.
pub type Lattice { paid_step: Amount = 0, skew: Amount = 0, weight_step: Amount = 0 }

pub fn Lattice.empty() -> Lattice { Lattice {} }

pub fn Lattice.including(self, unknown: Unknown) -> Lattice {
  Bezout { divisor, x, y } = bezout(@paid_step, unknown.price)
  if divisor == 0 {
    return Lattice { weight_step: @weight_step.gcd(unknown.unit_weight) }
  }

  // Swapping the new grade for the same money's worth of the others changes the weight by this.
  swap_weight =
    i128(@paid_step / divisor) * unknown.unit_weight - i128(unknown.price / divisor) * @skew
  weight_step = if @weight_step > 0 {
    @weight_step.gcd(wide_mod(swap_weight, @weight_step))
  } else {
    // A step beyond 64 bits is replaced by 1. Extra points only mean that more quantities are
    // tried.
    Int.of(swap_weight.abs()) else 1
  }

  skew = i128(x) * @skew + i128(y) * unknown.unit_weight
  Lattice {
    paid_step: divisor,
    skew: if weight_step > 0 { wide_mod(skew, weight_step) } else { Int(skew) },
    weight_step,
  }
}

// Picks out the quantities of one grade that leave a point of the later grades' lattice.
pub type Sieve {
  unknown: Unknown,
  paid_step: Modulus,
  skew: Amount,
  weight_step: Modulus,
  by_price: Congruence,   // Solves for the units that leave a multiple of `paid_step`.
  by_weight: Congruence,  // Solves for how many periods of `by_price` put the weight right too.
  pub readonly stride: Modulus,
}

pub fn Sieve.new(unknown: Unknown, later: Lattice) -> Sieve {
  // A step of 0 asks for an equality and not a congruence, and the bounds already see to that.
  paid_step = max(later.paid_step, 1)
  weight_step = max(later.weight_step, 1)

  by_price = Congruence(unknown.price, paid_step)
  period = i128(by_price.period)
  shift = unknown.unit_weight * period - unknown.price * period / paid_step * later.skew
  by_weight = Congruence(wide_mod(shift, weight_step), weight_step)

  // As above, a stride beyond 64 bits leaves the weight to the bounds.
  stride = by_price.period.checked_mul(by_weight.period)
    else return Sieve(unknown, Lattice { paid_step, weight_step: 1 })
  Sieve { unknown, paid_step, skew: later.skew, weight_step, by_price, by_weight, stride }
}

// Returns the least quantity that passes, which is below `stride`. The others follow at that
// stride.
pub fn Sieve.first(self, remainder: Remainder) -> Amount? {
  units = try @by_price.solve(remainder.paid)
  if @weight_step == 1 { return units }

  paid_steps = (remainder.paid - i128(@unknown.price) * units) / @paid_step
  surplus = remainder.weight - i128(@unknown.unit_weight) * units - paid_steps * @skew
  units + @by_price.period * try @by_weight.solve(wide_mod(surplus, @weight_step))
}

// Two sums of money and weight have the same residue just if they differ by a point of the later
// grades' lattice. So from any one remainder, all the sums that pass have the same residue.
pub fn Sieve.residue(self, sum: Remainder) -> (Int, Int) {
  surplus = sum.weight - i128(sum.paid / @paid_step) * @skew
  (sum.paid % @paid_step, wide_mod(surplus, @weight_step))
}
