part of lattice

proof fn has_point(lattice: Lattice, i: Int, weight: Int) {
  require lattice.paid_step > 0 or lattice.skew == 0
  claim lattice.has(i * lattice.paid_step, weight)
    == divides(lattice.weight_step, weight - i * lattice.skew)
}

// A sum of multiples of points is a point.
proof fn Lattice.adds(self, a: (Int, Int), a_times: Int, b: (Int, Int), b_times: Int) {
  require @has(a.0, a.1), @has(b.0, b.1)
  claim @has(a.0 * a_times + b.0 * b_times, a.1 * a_times + b.1 * b_times)

  i = quotient(a.0, @paid_step)
  j = quotient(b.0, @paid_step)
  combine(@weight_step, a.1 - i * @skew, a_times, b.1 - j * @skew, b_times)
  has_point(self, i * a_times + j * b_times, a.1 * a_times + b.1 * b_times)
}

// A lattice that has the two steps of another has all of its points.
proof fn Lattice.takes_in(self, other: Lattice) {
  require @has(other.paid_step, other.skew), @has(0, other.weight_step)
  claim @covers(other)

  prove every paid: Amount, weight: Amount {
    if other.has(paid, weight) { @has(paid, weight) }
  } by {
    i = quotient(paid, other.paid_step)
    j = quotient(weight - i * other.skew, other.weight_step)
    @adds((other.paid_step, other.skew), i, (0, other.weight_step), j)
  }
}

proof fn gcd_divides(a: Int, b: Int) {
  require a >= 0, b >= 0
  claim divides(a.gcd(b), a) and divides(a.gcd(b), b)
}

// The old step and the new grade each differ from a multiple of the new step by some swaps.
proof fn swaps_make_up(before: Lattice, unknown: Unknown, found: Bezout) {
  require found.divisor > 0, found.divisor == before.paid_step.gcd(unknown.price)
  require before.paid_step * found.x + unknown.price * found.y == found.divisor

  spec a = before.paid_step / found.divisor
  spec b = unknown.price / found.divisor
  spec swap = a * unknown.unit_weight - b * before.skew
  spec skew = found.x * before.skew + found.y * unknown.unit_weight
  claim before.paid_step == a * found.divisor and unknown.price == b * found.divisor
  claim unknown.unit_weight - b * skew == found.x * swap
    and before.skew - a * skew == -found.y * swap
  claim if swap == 0 { 0 <= skew <= max(before.skew, unknown.unit_weight) }
}

proof fn widens_by_price(before: Lattice, unknown: Unknown, found: Bezout, after: Lattice) {
  require found.divisor > 0, found.divisor == before.paid_step.gcd(unknown.price)
  require before.paid_step * found.x + unknown.price * found.y == found.divisor

  spec a = before.paid_step / found.divisor
  spec b = unknown.price / found.divisor
  spec swap = a * unknown.unit_weight - b * before.skew
  spec skew = found.x * before.skew + found.y * unknown.unit_weight

  require after.paid_step == found.divisor, divides(after.weight_step, skew - after.skew)
  require divides(after.weight_step, swap), divides(after.weight_step, before.weight_step)

  claim after.covers(before) and after.has(unknown.price, unknown.unit_weight)

  swaps_make_up(before, unknown, found)
  combine(after.weight_step, swap, found.x, skew - after.skew, b)
  combine(after.weight_step, swap, -found.y, skew - after.skew, a)
  after.takes_in(before)
}

// A step that's made smaller, or that becomes 1 in place of 0, only adds points.
proof fn Lattice.coarsens(self, other: Lattice) {
  require @paid_step == max(other.paid_step, 1)
  require @weight_step == 1 or (@weight_step == other.weight_step and @skew == other.skew)
  claim @covers(other)
}

proof fn Lattice.has_sums(self, unknowns: [Unknown], purchase: [Int]) {
  require @spans(unknowns)
  decreases unknowns.size
  claim @has(cost_of(unknowns, purchase), weight_of(unknowns, purchase))

  if unknowns.last() is some(last) {
    rest = unknowns[..unknowns.size - 1]
    @has_sums(rest, purchase)
    sum = (cost_of(rest, purchase), weight_of(rest, purchase))
    @adds(sum, 1, (last.price, last.unit_weight), last.extra(purchase))
  }
}

// The weight that's left over once these units, and whole steps of money, are taken.
spec fn Sieve.surplus(self, paid: Int, weight: Int, units: Int) -> Int {
  steps = quotient(paid - @unknown.price * units, @later.paid_step)
  weight - @unknown.unit_weight * units - steps * @later.skew
}

// From units that put the money right, each period keeps it right, and shifts the weight.
proof fn Sieve.after_periods(self, paid: Int, weight: Int, units: Int, periods: Int, target: Int) {
  require @by_price.is_solved_by(paid, units)
  require divides(@later.weight_step, @surplus(paid, weight, units) - target)
  claim @passes(paid, weight, units + @by_price.period * periods)
    == @by_weight.is_solved_by(target, periods)

  (price, period, paid_step) = (@unknown.price, @by_price.period, @later.paid_step)
  combine(paid_step, price * units - paid, -1, price * units - paid, 0)
  @by_price.repeats(period)
  as_product(price * period, paid_step)

  shift = weight_shift(@unknown, @later, period)
  surplus = @surplus(paid, weight, units)
  steps = quotient(paid - price * units, paid_step) - quotient(price * period, paid_step) * periods
  n = units + period * periods
  has_point(@later, steps, weight - @unknown.unit_weight * n)

  combine(@later.weight_step, surplus - target, 1, shift - @by_weight.factor, -periods)
  opposite(@later.weight_step, surplus - shift * periods, @by_weight.factor * periods - target)
}

// If their sum is a multiple, then both are or neither is.
proof fn opposite(divisor: Int, a: Int, b: Int) {
  require divisor >= 0, divides(divisor, a + b)
  claim divides(divisor, a) == divides(divisor, b)

  if divides(divisor, b) { combine(divisor, a + b, 1, b, -1) }
}

proof fn Sieve.puts_money_right(self, paid: Int, weight: Int, n: Int) {
  require @passes(paid, weight, n)
  claim @by_price.is_solved_by(paid, n)

  combine(@later.paid_step, paid - @unknown.price * n, -1, paid - @unknown.price * n, 0)
}

// Every quantity that passes is some periods from any that puts the money right.
proof fn Sieve.counts_periods(self, paid: Int, weight: Int, units: Int, n: Int, target: Int) {
  require @passes(paid, weight, n), @by_price.is_solved_by(paid, units)
  require divides(@later.weight_step, @surplus(paid, weight, units) - target)

  spec periods = quotient(n - units, @by_price.period)
  claim n == units + @by_price.period * periods and @by_weight.is_solved_by(target, periods)

  @puts_money_right(paid, weight, n)
  combine(@later.paid_step, @unknown.price * n - paid, 1, @unknown.price * units - paid, -1)
  @by_price.repeats(n - units)
  @after_periods(paid, weight, units, periods, target)
}

pub proof fn Sieve.strides_between(self, paid: Int, weight: Int, a: Int, b: Int) {
  require @passes(paid, weight, a), @passes(paid, weight, b)
  claim divides(@stride, b - a)

  @puts_money_right(paid, weight, a)
  target = @surplus(paid, weight, a)
  @after_periods(paid, weight, a, 0, target)
  @counts_periods(paid, weight, a, b, target)
  periods = quotient(b - a, @by_price.period)
  combine(@later.weight_step, @by_weight.factor * periods - target, 1, -target, -1)
  @by_weight.repeats(periods)
  is_multiple(b - a, @stride, quotient(periods, @by_weight.period))
}

// What passes for two remainders adds up to what passes for their sum.
pub proof fn Sieve.adds(self, a: (Int, Int, Int), b: (Int, Int, Int), b_times: Int) {
  require @passes(a.0, a.1, a.2), @passes(b.0, b.1, b.2)
  claim @passes(a.0 + b.0 * b_times, a.1 + b.1 * b_times, a.2 + b.2 * b_times)

  (price, unit_weight) = (@unknown.price, @unknown.unit_weight)
  left_by_a = (a.0 - price * a.2, a.1 - unit_weight * a.2)
  left_by_b = (b.0 - price * b.2, b.1 - unit_weight * b.2)
  @later.adds(left_by_a, 1, left_by_b, b_times)
}

// The sieve passes the quantity of any purchase whose later grades make up what it leaves.
pub proof fn Sieve.passes_purchase(
  self,
  later: [Unknown],
  purchase: [Int],
  paid: Int,
  weight: Int,
) {
  spec extra = @unknown.extra(purchase)

  require @later.spans(later)
  require makes_up(
    later,
    purchase,
    paid - @unknown.price * extra,
    weight - @unknown.unit_weight * extra,
  )

  claim @passes(paid, weight, extra)

  @later.has_sums(later, purchase)
}
