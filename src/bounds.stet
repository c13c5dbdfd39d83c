// Narrows a quantity to those that leave a remainder within the reach of the later grades.
//
// The later grades can only cost so much, and only weigh so much. With both totals there's more to
// say: the weight that's left also limits how dear or cheap the rest can be. All of these are
// bounds on some mix of money and weight, which is called a measure here.
import ./notebook { Amount }
import ./unknowns {
  Remainder, Unknown, are_in_range, cost_of, makes_up, sums_are_amounts, weight_of,
}

part proofs/bounds

// Only this many of the last grades get a measure of their own. Nearly all of a search's steps are
// spent on those, and it keeps a step's cost from growing with the notebook.
pub const inner_grades = 16

// No remainder measures as much as this, so a reach that goes further can stop here.
const beyond_any_remainder = i128(1) << 126

type Factor = Int where it > Int.min_value()

// The factors never have the same sign, which keeps a measure within 127 bits.
data Measure { per_paid: Factor, per_weight: Factor }
  where (per_paid >= 0 and per_weight <= 0) or (per_paid <= 0 and per_weight >= 0)

const by_money = Measure { per_paid: 1, per_weight: 0 }
const by_weight = Measure { per_paid: 0, per_weight: 1 }

fn Measure.of(self, paid: Amount, weight: Amount) -> i128 {
  claim -beyond_any_remainder < result < beyond_any_remainder

  i128(@per_paid) * paid + i128(@per_weight) * weight
}

// Each unit of a grade takes `per_unit` from the remainder's measure, and what it leaves has to be
// from `least` to `most`.
pub type Bound { measure: Measure, per_unit: i128, least: i128, most: i128 } where per_unit >= 0
  claim -beyond_any_remainder <= @least <= 0 <= @most <= beyond_any_remainder

pub spec fn Bound.admits(self, remainder: Remainder, units: Int) -> Bool {
  measured = @measure.per_paid * remainder.paid + @measure.per_weight * remainder.weight
  @least <= measured - @per_unit * units <= @most
}

// It's a bound on this unknown, which leaves the later ones no more than they can reach.
pub spec fn Bound.is_for(self, unknown: Unknown, later: [Unknown]) -> Bool {
  Measure { per_paid, per_weight } = @measure
  @per_unit == per_paid * unknown.price + per_weight * unknown.unit_weight
    and @most == min(reach_of(per_paid, per_weight, later), beyond_any_remainder)
    and -@least == min(reach_of(-per_paid, -per_weight, later), beyond_any_remainder)
    and @can_scale(unknown.span)
}

pub spec fn Bound.can_scale(self, units: Int) -> Bool { @per_unit * units < beyond_any_remainder }

// The first is by money alone, and the second by weight alone, unless nothing is weighed.
pub spec fn are_bounds_for(
  bounds: [Bound],
  unknown: Unknown,
  later: [Unknown],
  total: Remainder,
) -> Bool {
  (every bound in bounds { bound.is_for(unknown, later) })
    and bounds.size > 0
    and bounds[0].measure == by_money
    and if bounds.size > 1 {
      bounds[1].measure == by_weight
    } else {
      total.weight == 0 and unknown.unit_weight == 0
    }
}

fn Bound.new(measure: Measure, per_unit: i128, least: i128, most: i128) -> Bound {
  proved require -beyond_any_remainder <= least <= 0 <= most <= beyond_any_remainder

  if per_unit >= 0 { return Bound { measure, per_unit, least, most } }
  opposite = Measure { per_paid: -measure.per_paid, per_weight: -measure.per_weight }
  Bound { measure: opposite, per_unit: -per_unit, least: -most, most: -least }
}

pub data Interval { low: Amount, high: Amount } where low <= high

// Returns the bounds on each unknown, for a search that takes them in this order. The last one has
// no later grades, so its bounds only allow a quantity that leaves nothing of either total.
pub fn bounds_of(unknowns: [Unknown], remainder: Remainder) -> List<List<Bound>> {
  proved require every unknown in unknowns { unknown.is_within(remainder) }
  claim result.size == unknowns.size
  claim every at, unknown in unknowns {
    are_bounds_for(result[at], unknown, unknowns[at + 1..], remainder)
  }

  claim never panics

  var bounds = List.filled(unknowns.size, List<Bound>())
  add_bounds(edit bounds, unknowns.size, unknowns, by_money, proof_only(remainder))
  if remainder.weight == 0 and unknowns.all(unknown => unknown.unit_weight == 0) { return bounds }

  add_bounds(edit bounds, unknowns.size, unknowns, by_weight, proof_only(remainder))
  for index in max(unknowns.size - inner_grades, 0)..unknowns.size {
    invariant every at, unknown in unknowns {
      bounds[at].size > 1 and are_bounds_for(bounds[at], unknown, unknowns[at + 1..], remainder)
    }

    // By this measure the grade counts for nothing, so its own range can't loosen the bound.
    measure = Measure { per_paid: unknowns[index].unit_weight, per_weight: -unknowns[index].price }
    add_bounds(edit bounds, index, unknowns, measure, proof_only(remainder))
  }

  bounds
}

// Adds a bound by this measure for each of the first `count` unknowns.
fn add_bounds(
  edit bounds: [List<Bound>],
  count: Size,
  unknowns: [Unknown],
  measure: Measure,
  total: ProofOnly<Remainder>,
) {
  require count <= bounds.size, bounds.size == unknowns.size
  proved require every unknown in unknowns { unknown.is_within(total) }
  claim every at in 0..count {
    has_one_more(bounds[at], (old bounds)[at], measure, unknowns, at)
  }

  claim every at in count..bounds.size { bounds[at] == (old bounds)[at] }

  var least = i128(0), most = i128(0)
  for index, unknown in reverse unknowns {
    invariant most == min(
      reach_of(measure.per_paid, measure.per_weight, unknowns[index..]),
      beyond_any_remainder,
    )
    invariant -least == min(
      reach_of(-measure.per_paid, -measure.per_weight, unknowns[index..]),
      beyond_any_remainder,
    )
    invariant every at in 0..bounds.size {
      if index <= at < count {
        has_one_more(bounds[at], (old bounds)[at], measure, unknowns, at)
      } else {
        bounds[at] == (old bounds)[at]
      }
    }

    per_unit = measure.of(unknown.price, unknown.unit_weight)
    proof span_measures_little(measure, unknown, total)
    if index < count { bounds[index].push(Bound(measure, per_unit, least, most)) }
    if per_unit > 0 {
      most = min(most + per_unit * unknown.span, beyond_any_remainder)
    } else {
      least = max(least + per_unit * unknown.span, -beyond_any_remainder)
    }
  }
}

// Returns the part of the interval that meets every bound, if there is one.
pub fn narrow(interval: Interval, bounds: [Bound], remainder: Remainder) -> Interval? {
  proved require every bound in bounds { bound.can_scale(interval.high) }
  claim every n: Int {
    (result is some(kept) and kept.low <= n <= kept.high)
      == (interval.low <= n <= interval.high
        and every bound in bounds { bound.admits(remainder, n) })
  }

  claim if result is some(kept) { interval.low <= kept.low and kept.high <= interval.high }
  claim never panics

  var narrowed = interval
  for at, bound in bounds {
    invariant interval.low <= narrowed.low and narrowed.high <= interval.high
    invariant every n: Int {
      (narrowed.low <= n <= narrowed.high)
        == (interval.low <= n <= interval.high
          and every met in bounds[..at] { met.admits(remainder, n) })
    }

    measured = bound.measure.of(remainder.paid, remainder.weight)
    narrowed =
      try narrowed.with_product_in(bound.per_unit, measured - bound.most, measured - bound.least)
  }

  narrowed
}

// Keeps the numbers whose product with the factor is from `least` to `most`. It only divides if an
// end has to move.
fn Interval.with_product_in(self, factor: i128, least: i128, most: i128) -> Interval? {
  require factor >= 0
  claim every n: Int {
    (result is some(kept) and kept.low <= n <= kept.high)
      == (@low <= n <= @high and least <= factor * n <= most)
  }

  claim if result is some(kept) { @low <= kept.low and kept.high <= @high }

  smallest = factor * @low
  largest = factor * @high
  if largest < least or smallest > most { return none }
  low = if smallest < least { Int((least - 1) / factor + 1) } else { @low }
  high = if largest > most { Int(most / factor) } else { @high }
  if low > high { return none }
  Interval { low, high }
}
