// Numbers the combinations of some unknowns' extra units, in the order that a walk would try them.
import ./unknowns { Remainder, Unknown, are_in_range, cost_of, weight_of }

part proofs/combinations

pub spec fn ways(unknowns: [Unknown]) -> Int {
  claim result >= 1

  if unknowns.size == 0 { 1 } else { (unknowns[0].span + 1) * ways(unknowns[1..]) }
}

// The extra units of each unknown in the combination with this number.
pub spec fn extras_in(unknowns: [Unknown], number: Int) -> [Int] {
  claim result.size == unknowns.size

  if unknowns.size == 0 { return [] }
  later = ways(unknowns[1..])
  [number / later] + extras_in(unknowns[1..], number % later)
}

pub spec fn is_combination(unknowns: [Unknown], number: Int, purchase: [Int]) -> Bool {
  0 <= number < ways(unknowns) and every position, unknown in unknowns {
    unknown.extra(purchase) == extras_in(unknowns, number)[position]
  }
}

pub spec fn number_of(unknowns: [Unknown], purchase: [Int]) -> Int {
  if unknowns.size == 0 { return 0 }
  unknowns[0].extra(purchase) * ways(unknowns[1..]) + number_of(unknowns[1..], purchase)
}

pub spec fn worth(rates: [Int], extras: [Int]) -> Int {
  if rates.size == 0 or extras.size == 0 {
    0
  } else {
    rates[0] * extras[0] + worth(rates[1..], extras[1..])
  }
}

// Returns what each combination is worth, at a rate for each unit of each unknown.
pub fn values_of(unknowns: [Unknown], rates: [Int]) -> List<Int> {
  require rates.size == unknowns.size
  claim result.size == ways(unknowns)
  claim every number, value in result { value == worth(rates, extras_in(unknowns, number)) }

  var values: List<Int> = [0]
  for position, unknown in reverse unknowns {
    invariant values.size == ways(unknowns[position..])
    invariant every number, value in values {
      value == worth(rates[position..], extras_in(unknowns[position..], number))
    }

    later = values.size
    values.reserve(later * unknown.span)
    for index in 0..later * unknown.span {
      invariant values.size == later + index

      proof one_more_unit(unknowns[position..], rates[position..], index)
      values.push(values[index] + rates[position])
    }
  }

  values
}

// Returns what each combination costs and weighs.
pub fn sums_of(unknowns: [Unknown]) -> List<Remainder> {
  claim result.size == ways(unknowns)
  claim every number, sum in result {
    every purchase: List<Int> {
      if is_combination(unknowns, number, purchase) {
        sum.paid == cost_of(unknowns, purchase) and sum.weight == weight_of(unknowns, purchase)
      }
    }
  }

  prices = unknowns.map(unknown => Int(unknown.price))
  unit_weights = unknowns.map(unknown => Int(unknown.unit_weight))
  (costs, weights) = (values_of(unknowns, prices), values_of(unknowns, unit_weights))
  prove every number in 0..costs.size {
    every purchase: List<Int> {
      if is_combination(unknowns, number, purchase) {
        costs[number] == cost_of(unknowns, purchase)
          and weights[number] == weight_of(unknowns, purchase)
      }
    }
  } by {
    worth_is_sum(unknowns, prices, unit_weights, extras_in(unknowns, number), purchase)
  }

  List.filled_by(costs.size, number => Remainder { paid: costs[number], weight: weights[number] })
}

// Returns one unknown's extra units in each combination.
pub fn extras_of(unknowns: [Unknown], position: Size) -> List<u16> {
  require position < unknowns.size
  claim result.size == ways(unknowns)
  claim every number, extra in result { extra == extras_in(unknowns, number)[position] }

  rates = List.filled_by(unknowns.size, other => Int(other == position))
  values = values_of(unknowns, rates)
  prove every number, value in values { value == extras_in(unknowns, number)[position] } by {
    worth_of_one(rates, extras_in(unknowns, number), position)
  }

  values.map(extra => u16(extra))
}
