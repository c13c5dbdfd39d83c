// Narrows a quantity to those that leave a remainder within the reach of the later grades.
//
// The later grades can only cost so much, and only weigh so much. With both totals there's more to
// say: the weight that's left also limits how dear or cheap the rest can be. All of these are
// bounds on some mix of money and weight, which is called a measure here.
import ./notebook { Amount }
import ./unknowns { Remainder, Unknown }

// Only this many of the last grades get a measure of their own. Nearly all of a search's steps are
// spent on those, and it keeps a step's cost from growing with the notebook.
pub const inner_grades = 16

// No remainder measures as much as this, so a reach that goes further can stop here.
const beyond_any_remainder = i128(1) << 126

type Factor = Int where it > Int.min_value()

data Measure { per_paid: Factor, per_weight: Factor }

fn Measure.of(self, paid: Amount, weight: Amount) -> i128 {
  i128(@per_paid) * paid + i128(@per_weight) * weight
}

// Each unit of a grade takes `per_unit` from the remainder's measure, and what it leaves has to be
// from `least` to `most`.
pub type Bound { measure: Measure, per_unit: i128, least: i128, most: i128 } where per_unit >= 0

fn Bound.new(measure: Measure, per_unit: i128, least: i128, most: i128) -> Bound {
  if per_unit >= 0 { return Bound { measure, per_unit, least, most } }
  opposite = Measure { per_paid: -measure.per_paid, per_weight: -measure.per_weight }
  Bound { measure: opposite, per_unit: -per_unit, least: -most, most: -least }
}

pub data Interval { low: Amount, high: Amount } where low <= high

// Returns the bounds on each unknown, for a search that takes them in this order. The last one has
// no later grades, so its bounds only allow a quantity that leaves nothing of either total.
pub fn bounds_of(unknowns: [Unknown], remainder: Remainder) -> List<List<Bound>> {
  var bounds = List.filled(unknowns.size, List<Bound>())
  add_bounds(edit bounds, unknowns, Measure { per_paid: 1, per_weight: 0 })
  if remainder.weight == 0 and unknowns.all(unknown => unknown.unit_weight == 0) { return bounds }

  add_bounds(edit bounds, unknowns, Measure { per_paid: 0, per_weight: 1 })
  for index in max(unknowns.size - inner_grades, 0)..unknowns.size {
    // By this measure the grade counts for nothing, so its own range can't loosen the bound.
    measure = Measure { per_paid: unknowns[index].unit_weight, per_weight: -unknowns[index].price }
    add_bounds(edit bounds[..index], unknowns, measure)
  }

  bounds
}

// Adds a bound by this measure for each of the first `bounds.size` unknowns.
fn add_bounds(edit bounds: [List<Bound>], unknowns: [Unknown], measure: Measure) {
  var least = i128(0), most = i128(0)
  for index, unknown in reverse unknowns {
    per_unit = measure.of(unknown.price, unknown.unit_weight)
    if index < bounds.size { bounds[index].push(Bound(measure, per_unit, least, most)) }
    if per_unit > 0 {
      most = min(most + per_unit * unknown.span, beyond_any_remainder)
    } else {
      least = max(least + per_unit * unknown.span, -beyond_any_remainder)
    }
  }
}

// Returns the part of the interval that meets every bound, if there is one.
pub fn narrow(interval: Interval, bounds: [Bound], remainder: Remainder) -> Interval? {
  var narrowed = interval
  for bound in bounds {
    measured = bound.measure.of(remainder.paid, remainder.weight)
    narrowed =
      try narrowed.with_product_in(bound.per_unit, measured - bound.most, measured - bound.least)
  }

  narrowed
}

// Keeps the numbers whose product with the factor is from `least` to `most`. It only divides if an
// end has to move.
fn Interval.with_product_in(self, factor: i128, least: i128, most: i128) -> Interval? {
  require factor >= 0
  claim every n: Int {
    (result is some(kept) and kept.low <= n <= kept.high)
      == (@low <= n <= @high and least <= factor * n <= most)
  }

  smallest = factor * @low
  largest = factor * @high
  if largest < least or smallest > most { return none }
  low = if smallest < least { Int((least - 1) / factor + 1) } else { @low }
  high = if largest > most { Int(most / factor) } else { @high }
  if low > high { return none }
  Interval { low, high }
}
