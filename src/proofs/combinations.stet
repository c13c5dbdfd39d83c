part of combinations

proof fn one_more_unit(unknowns: [Unknown], rates: [Int], number: Int) {
  require unknowns.size > 0, rates.size == unknowns.size, number >= 0

  spec later = ways(unknowns[1..])
  claim worth(rates, extras_in(unknowns, later + number))
    == worth(rates, extras_in(unknowns, number)) + rates[0]
}

proof fn worth_is_sum(
  unknowns: [Unknown],
  prices: [Int],
  unit_weights: [Int],
  extras: [Int],
  purchase: [Int],
) {
  require prices.size == unknowns.size,
    unit_weights.size == unknowns.size,
    extras.size == unknowns.size
  require every at, unknown in unknowns {
    prices[at] == unknown.price
      and unit_weights[at] == unknown.unit_weight
      and extras[at] == unknown.extra(purchase)
  }

  decreases unknowns.size
  claim worth(prices, extras) == cost_of(unknowns, purchase)
  claim worth(unit_weights, extras) == weight_of(unknowns, purchase)

  if unknowns.size > 0 {
    worth_is_sum(unknowns[1..], prices[1..], unit_weights[1..], extras[1..], purchase)
  }
}

proof fn worth_of_one(rates: [Int], extras: [Int], position: Int) {
  require rates.size == extras.size, position < rates.size
  require every at, rate in rates { rate == Int(at == position) }
  decreases rates.size
  claim worth(rates, extras) == if position < 0 { 0 } else { extras[position] }

  if rates.size > 0 { worth_of_one(rates[1..], extras[1..], position - 1) }
}

pub proof fn extras_are_in_range(unknowns: [Unknown], number: Int) {
  require 0 <= number < ways(unknowns)
  decreases unknowns.size
  claim every position, extra in extras_in(unknowns, number) {
    0 <= extra <= unknowns[position].span
  }

  if unknowns.size > 0 {
    extras_are_in_range(unknowns[1..], number % ways(unknowns[1..]))
  }
}

// A purchase that's in range has just one of the combinations.
pub proof fn has_one_combination(unknowns: [Unknown], number: Int, purchase: [Int]) {
  decreases unknowns.size
  claim is_combination(unknowns, number, purchase)
    == (are_in_range(unknowns, purchase) and number == number_of(unknowns, purchase))

  if unknowns.size > 0 {
    (first, later) = (unknowns[0], ways(unknowns[1..]))
    rest = number_of(unknowns[1..], purchase)
    has_one_combination(unknowns[1..], number % later, purchase)
    has_one_combination(unknowns[1..], rest, purchase)
  }
}
