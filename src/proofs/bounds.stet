part of bounds

// The most that these unknowns can measure together.
spec fn reach_of(per_paid: Int, per_weight: Int, unknowns: [Unknown]) -> Int {
  claim result >= 0

  unknowns.sum(
    unknown => max(per_paid * unknown.price + per_weight * unknown.unit_weight, 0) * unknown.span
  )
}

proof fn within_reach(per_paid: Int, per_weight: Int, unknowns: [Unknown], purchase: [Int]) {
  require are_in_range(unknowns, purchase)
  decreases unknowns.size
  claim per_paid * cost_of(unknowns, purchase) + per_weight * weight_of(unknowns, purchase)
    <= reach_of(per_paid, per_weight, unknowns)

  if unknowns.last() is some(last) {
    within_reach(per_paid, per_weight, unknowns[..unknowns.size - 1], purchase)
    per_unit = per_paid * last.price + per_weight * last.unit_weight
    prove per_unit * last.extra(purchase) <= max(per_unit, 0) * last.span
  }
}

// A bound admits the quantity of any purchase whose later grades make up what it leaves.
pub proof fn Bound.admits_purchase(
  self,
  unknown: Unknown,
  later: [Unknown],
  purchase: [Int],
  remainder: Remainder,
) {
  spec extra = unknown.extra(purchase)
  spec paid = remainder.paid - unknown.price * extra
  spec weight = remainder.weight - unknown.unit_weight * extra

  require @is_for(unknown, later), extra >= 0, makes_up(later, purchase, paid, weight)

  claim @admits(remainder, extra)

  within_reach(@measure.per_paid, @measure.per_weight, later, purchase)
  within_reach(-@measure.per_paid, -@measure.per_weight, later, purchase)
  sums_are_amounts(later, purchase)
}

// A quantity that meets all its bounds overspends neither total, and the last leaves nothing.
pub proof fn stays_within_totals(
  bounds: [Bound],
  unknown: Unknown,
  later: [Unknown],
  total: Remainder,
  remainder: Remainder,
  extra: Int,
) {
  require are_bounds_for(bounds, unknown, later, total), remainder.weight <= total.weight
  require every bound in bounds { bound.admits(remainder, extra) }

  spec paid = remainder.paid - unknown.price * extra
  spec weight = remainder.weight - unknown.unit_weight * extra
  claim paid >= 0 and weight >= 0
  claim if later.size == 0 { paid == 0 and weight == 0 }
}

proof fn span_measures_little(measure: Measure, unknown: Unknown, total: Remainder) {
  require unknown.is_within(total)

  spec per_unit = measure.per_paid * unknown.price + measure.per_weight * unknown.unit_weight
  claim -beyond_any_remainder < per_unit * unknown.span < beyond_any_remainder
}

spec fn has_one_more(
  now: [Bound],
  before: [Bound],
  measure: Measure,
  unknowns: [Unknown],
  at: Int,
) -> Bool {
  0 <= at < unknowns.size
    and now.size == before.size + 1
    and (every k, bound in before { now[k] == bound })
    and now[before.size].is_for(unknowns[at], unknowns[at + 1..])
    and if measure == by_money or measure == by_weight { now[before.size].measure == measure }
}
