part of goal

// Some more units of a grade only change a remainder's spot by their number.
proof fn adds_units(price: Int, unit_weight: Int, paid: Int, weight: Int, units: Int) {
  require price >= 0, unit_weight >= 0, paid >= 0, weight >= 0, units >= 0

  spec before = units_within(price, unit_weight, paid, weight)
  spec after = units_within(price, unit_weight, paid + price * units, weight + unit_weight * units)
  claim after == if price == 0 and unit_weight == 0 { 0 } else { before + units }
}

// What a lot's goal admits, the goal before it admits with some units of that lot added.
proof fn Goal.admits_more(self, lot: Unknown, paid: Int, weight: Int, units: Int) {
  spec more_paid = paid + lot.price * units
  spec more_weight = weight + lot.unit_weight * units

  require @admits(lot.price, lot.unit_weight, paid, weight), 0 <= units <= lot.span
  require more_paid <= Int.max_value(), more_weight <= Int.max_value()

  claim @before(lot).admits(lot.price, lot.unit_weight, more_paid, more_weight)
}

pub proof fn Goal.is_met_before(self, order: [Unknown], total: Remainder, depth: Int) {
  require 0 < depth < order.size, @is_met(order, total, depth)

  spec lot = order[depth]

  require order[depth - 1].price == lot.price, order[depth - 1].unit_weight == lot.unit_weight

  claim @before(lot).is_met(order, total, depth - 1)

  prove every purchase: List<Int> {
    if solves(order, total, purchase) {
      rest = order[depth..]
      @before(lot)
        .admits(lot.price, lot.unit_weight, cost_of(rest, purchase), weight_of(rest, purchase))
    }
  } by {
    later = order[depth + 1..]
    @admits_more(lot, cost_of(later, purchase), weight_of(later, purchase), lot.extra(purchase))
  }
}
