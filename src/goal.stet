// What a run of like lots has to leave of the totals, for the later grades to make a purchase.
import ./notebook { Amount }
import ./unknowns { Remainder, Unknown, cost_of, solves, units_within, weight_of }

part proofs/goal

// A remainder, as what's left after as many units of a grade as it has room for, and their number.
// Remainders that differ by some units of that grade then sort next to each other.
data Spot { paid: Amount, weight: Amount, units: Amount }

Spot is Ordered

fn spot_of(remainder: Remainder, unknown: Unknown) -> Spot {
  units = unknown.units_in(remainder)
  rest = remainder.after(unknown, units)
  Spot { paid: rest.paid, weight: rest.weight, units }
}

// It's one lot's goal. The later lots of its run can take up to `slack` more units.
pub type Goal { ends: Frozen<List<Spot>>, slack: Amount = 0 }
  claim @ends.is_sorted()

// The later lots, at this price and unit weight, can bring this much down to one of its ends.
pub spec fn Goal.admits(self, price: Int, unit_weight: Int, paid: Int, weight: Int) -> Bool {
  opaque
  units = units_within(price, unit_weight, paid, weight)
  paid >= 0 and weight >= 0 and any end in @ends {
    end.paid == paid - price * units
      and end.weight == weight - unit_weight * units
      and end.units <= units <= end.units + @slack
  }
}

// It admits what any purchase leaves after the lot at this depth, so it can't rule one out.
pub spec fn Goal.is_met(self, order: [Unknown], total: Remainder, depth: Int) -> Bool {
  opaque
  order.get(depth) is some(lot) and every purchase: List<Int> {
    later = order[depth + 1..]
    if solves(order, total, purchase) {
      @admits(lot.price, lot.unit_weight, cost_of(later, purchase), weight_of(later, purchase))
    }
  }
}

// By each lot's depth in a search's order.
pub type Goals = Map<Int, Goal>

pub spec fn are_met(goals: Goals, order: [Unknown], total: Remainder) -> Bool {
  every depth, goal in goals { goal.is_met(order, total, depth) }
}

// Returns the goal of a run's last lot, which has to leave one of these remainders.
pub fn Goal.new(unknown: Unknown, ends: [Remainder]) -> Goal {
  claim every end in ends {
    result.admits(unknown.price, unknown.unit_weight, end.paid, end.weight)
  }

  Goal { ends: Frozen.of(ends.map(end => spot_of(end, unknown)).sorted()) }
}

// Returns the goal of the lot that comes before this one, whose own goal this is.
pub fn Goal.before(self, lot: Unknown) -> Goal {
  Goal { ends: @ends, slack: @slack.saturating_add(lot.span) }
}

// Returns the fewest units, from `first` up, that leave the goal within reach.
pub fn Goal.least_from(self, unknown: Unknown, remainder: Remainder, first: Amount) -> Amount? {
  spec price = unknown.price
  spec unit_weight = unknown.unit_weight
  claim if result is some(least) { least >= first }
  claim every n: Int {
    if n >= first
        and @admits(
          price,
          unit_weight,
          remainder.paid - price * n,
          remainder.weight - unit_weight * n,
        ) {
      result is some(least) and least <= n
    }
  } by {
    adds_units(
      price,
      unit_weight,
      remainder.paid - price * n,
      remainder.weight - unit_weight * n,
      n,
    )
  }

  claim never panics

  spot = spot_of(remainder, unknown)
  most_left = if unknown.is_free() { 0 } else { spot.units - first }
  if most_left < 0 { return none }
  at = @ends.partition_point(end => end <= Spot { ..spot, units: most_left })
  end = try @ends.get(at - 1)
  if end.paid != spot.paid or end.weight != spot.weight { return none }
  max(first, spot.units - end.units - @slack)
}
