// Uses common divisors to find the quantities that leave a remainder which the later grades can
// hit.
//
// If the later prices are all multiples of 25, then so is the money that's left for them. That only
// holds for one in every so many quantities of this grade, so the search can stride between those.
import ./euclid { Bezout, Congruence, Modulus, bezout, wide_mod }
import ./multiples { as_product, combine, divides, is_multiple, quotient }
import ./notebook { Amount }
import ./unknowns { Remainder, Unknown, cost_of, makes_up, weight_of }

part proofs/lattice

// Holds every (money, weight) that some grades can add up to, whatever their ranges. Its points are
// i * (paid_step, skew) + j * (0, weight_step), for whole numbers i and j. With no total weight,
// it's just the multiples of the prices' greatest common divisor.
pub type Lattice { paid_step: Amount = 0, skew: Amount = 0, weight_step: Amount = 0 }
  claim @paid_step > 0 or @skew == 0

pub spec fn Lattice.has(self, paid: Int, weight: Int) -> Bool {
  opaque
  divides(@paid_step, paid) and divides(@weight_step, weight - quotient(paid, @paid_step) * @skew)
}

pub spec fn Lattice.covers(self, other: Lattice) -> Bool {
  every paid: Amount, weight: Amount {
    if other.has(paid, weight) { @has(paid, weight) }
  }
}

pub spec fn Lattice.spans(self, unknowns: [Unknown]) -> Bool {
  every unknown in unknowns { @has(unknown.price, unknown.unit_weight) }
}

pub fn Lattice.empty() -> Lattice { Lattice {} }

pub fn Lattice.including(self, unknown: Unknown) -> Lattice {
  claim result.covers(self) and result.has(unknown.price, unknown.unit_weight)
  claim never panics

  found = bezout(@paid_step, unknown.price)
  Bezout { divisor, x, y } = found
  if divisor == 0 {
    return Lattice { weight_step: @weight_step.gcd(unknown.unit_weight) }
  }

  // Swapping the new grade for the same money's worth of the others changes the weight by this.
  swap_weight =
    i128(@paid_step / divisor) * unknown.unit_weight - i128(unknown.price / divisor) * @skew
  weight_step = common_step(@weight_step, swap_weight)
  proof swaps_make_up(self, unknown, found)

  skew = i128(x) * @skew + i128(y) * unknown.unit_weight
  wider = Lattice {
    paid_step: divisor,
    skew: if weight_step > 0 { wide_mod(skew, weight_step) } else { Int(skew) },
    weight_step,
  }

  proof widens_by_price(self, unknown, found, wider)
  wider
}

fn common_step(step: Amount, swap_weight: i128) -> Amount {
  require swap_weight > i128.min_value()
  claim divides(result, step) and divides(result, swap_weight)
  claim result > 0 or swap_weight == 0

  if step > 0 {
    reduced = wide_mod(swap_weight, step)
    proof {
      gcd_divides(step, reduced)
      combine(step.gcd(reduced), swap_weight - reduced, 1, reduced, 1)
    }

    return step.gcd(reduced)
  }

  // A step beyond 64 bits is replaced by 1. Extra points only mean that more quantities are tried.
  Int.of(swap_weight.abs()) else 1
}

// Picks out the quantities of one grade that leave a point of the later grades' lattice.
pub type Sieve {
  pub readonly unknown: Unknown,
  pub readonly later: Lattice,
  by_price: Congruence,   // Solves for the units that leave a multiple of `paid_step`.
  by_weight: Congruence,  // Solves for how many periods of `by_price` put the weight right too.
  pub readonly stride: Modulus,
} where later.paid_step >= 1 and later.weight_step >= 1
  claim @by_price.factor == @unknown.price and @by_price.modulus == @later.paid_step
  claim @by_weight.modulus == @later.weight_step
  claim divides(
    @later.weight_step,
    weight_shift(@unknown, @later, @by_price.period) - @by_weight.factor,
  )
  claim @stride == @by_price.period * @by_weight.period

// What one period of units weighs, less what the same money's worth of the later grades does.
spec fn weight_shift(unknown: Unknown, later: Lattice, period: Int) -> Int {
  unknown.unit_weight * period - unknown.price * period / max(later.paid_step, 1) * later.skew
}

pub spec fn Sieve.passes(self, paid: Int, weight: Int, units: Int) -> Bool {
  @later.has(paid - @unknown.price * units, weight - @unknown.unit_weight * units)
}

pub fn Sieve.new(unknown: Unknown, later: Lattice) -> Sieve {
  decreases later.weight_step
  claim result.unknown == unknown and result.later.covers(later)
  claim never panics except ["deep recursion"]

  // A step of 0 asks for an equality and not a congruence, and the bounds already see to that.
  paid_step = max(later.paid_step, 1)
  weight_step = max(later.weight_step, 1)

  by_price = Congruence(unknown.price, paid_step)
  period = i128(by_price.period)
  shift = unknown.unit_weight * period - unknown.price * period / paid_step * later.skew
  by_weight = Congruence(wide_mod(shift, weight_step), weight_step)

  // As above, a stride beyond 64 bits leaves the weight to the bounds.
  stride = by_price.period.checked_mul(by_weight.period) else {
    by_money = Lattice { paid_step, weight_step: 1 }
    proof by_money.coarsens(later)
    return Sieve(unknown, by_money)
  }

  points = Lattice { paid_step, skew: later.skew, weight_step }
  Sieve { unknown: copy unknown, later: points, by_price, by_weight, stride }
}

// Returns the least quantity that passes, which is below `stride`. The others follow at that
// stride.
pub fn Sieve.first(self, remainder: Remainder) -> Amount? {
  claim if result is some(first) {
    first < @stride and @passes(remainder.paid, remainder.weight, first)
  }

  claim every n: Amount {
    if @passes(remainder.paid, remainder.weight, n) { result is not none }
  }

  claim never panics

  Remainder { paid, weight } = remainder

  // Any quantity that passes puts the money right, so if none does that, none passes.
  prove every n: Amount {
    if @passes(paid, weight, n) { @by_price.is_solved_by(paid, n) }
  } by {
    @puts_money_right(paid, weight, n)
  }

  units = try @by_price.solve(paid)
  if @later.weight_step == 1 {
    proof { @after_periods(paid, weight, units, 0, 0) }

    return units
  }

  paid_steps = (paid - i128(@unknown.price) * units) / @later.paid_step
  prove -@unknown.price <= paid_steps <= paid
  surplus = weight - i128(@unknown.unit_weight) * units - paid_steps * @later.skew
  target = wide_mod(surplus, @later.weight_step)
  solved = @by_weight.solve(target)
  prove every n: Amount {
    if @passes(paid, weight, n) { solved is not none }
  } by {
    @counts_periods(paid, weight, units, n, target)
  }

  periods = try solved
  proof @after_periods(paid, weight, units, periods, target)
  units + @by_price.period * periods
}

// Two sums of money and weight have the same residue just if they differ by a point of the later
// grades' lattice. So from any one remainder, all the sums that pass have the same residue.
pub fn Sieve.residue(self, sum: Remainder) -> (Int, Int) {
  surplus = sum.weight - i128(sum.paid / @later.paid_step) * @later.skew
  (sum.paid % @later.paid_step, wide_mod(surplus, @later.weight_step))
}
