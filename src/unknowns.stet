// Restates a notebook for the search. The low end of each range is taken as already bought, so what
// is unknown is how many extra units of each grade there were, counting from 0.
import ./notebook { Amount, Notebook }

// The parts of the two totals that haven't been accounted for yet.
pub data Remainder { paid: Amount, weight: Amount }

pub data Unknown {
  grade: Size,  // Its position in the notebook.
  price: Amount,
  unit_weight: Amount,
  span: Amount,  // The most extra units, which never cost or weigh more than the whole remainder.
}

// Returns none if the low ends alone cost or weigh too much.
pub fn remainder_of(notebook: Notebook) -> Remainder? {
  var paid = notebook.paid, weight = notebook.weight
  for grade in notebook.grades {
    paid = try Amount.of(paid - try grade.price.checked_mul(grade.low))
    weight = try Amount.of(weight - try grade.unit_weight.checked_mul(grade.low))
  }

  Remainder { paid, weight }
}

pub fn unknowns_of(notebook: Notebook, remainder: Remainder) -> List<Unknown> {
  var unknowns = List<Unknown>()
  for index, grade in notebook.grades {
    span = min(grade.high - grade.low, grade.most_within(remainder.paid, remainder.weight))
    unknowns.push(Unknown {
      grade: index,
      price: grade.price,
      unit_weight: grade.unit_weight,
      span,
    })
  }

  unknowns
}

pub fn Remainder.after(self, unknown: Unknown, units: Int) -> Remainder {
  Remainder { paid: @paid - unknown.price * units, weight: @weight - unknown.unit_weight * units }
}

pub const modest_bits = 60

// Returns the most that these can cost and weigh together, if the figures are modest. That means
// that there are no more than 2^60 pairs of a cost and a weight up to those.
pub fn modest_reach(unknowns: [Unknown]) -> Remainder? {
  var paid = i128(0), weight = i128(0)
  for unknown in unknowns {
    paid += unknown.price * unknown.span
    weight += unknown.unit_weight * unknown.span
  }

  if max(paid, weight) >= 1 << modest_bits or (paid + 1) * (weight + 1) > 1 << modest_bits {
    return none
  }

  Remainder { paid: Int(paid), weight: Int(weight) }
}

// Returns where the longest run at the end starts that has at most this many combinations.
pub fn start_of_last_run(unknowns: [Unknown], most: Int) -> Size {
  var count = 1
  for index, unknown in reverse unknowns {
    if unknown.span >= most / count { return index + 1 }
    count *= unknown.span + 1
  }

  0
}

// Returns a value for every combination of extra units, in the order that a walk would try them.
// `add_unit` gives the value for one more unit of the unknown at a position.
pub fn combinations<T: Plain>(
  unknowns: [Unknown],
  nothing: T,
  add_unit: fn(T, Size) -> T,
) -> List<T> {
  var values: List<T> = [nothing]
  for position, unknown in reverse unknowns {
    later = values.size
    values.reserve(later * unknown.span)
    for index in 0..later * unknown.span { values.push(add_unit(values[index], position)) }
  }

  values
}

// Returns what each combination costs and weighs.
pub fn sums_of(unknowns: [Unknown]) -> List<Remainder> {
  nothing = Remainder { paid: 0, weight: 0 }
  combinations(unknowns, nothing, (sum, position) => sum.after(unknowns[position], -1))
}
