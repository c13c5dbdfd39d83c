// Restates a notebook for the search. The low end of each range is taken as already bought, so what
// is unknown is how many extra units of each grade there were, counting from 0.
import ./notebook { Amount, Notebook }

// The parts of the two totals that haven't been accounted for yet.
pub data Remainder { paid: Amount, weight: Amount }

pub data Unknown {
  grade: Size,  // Its position in the notebook.
  price: Amount,
  unit_weight: Amount,
  span: Amount,  // The most extra units, which never cost or weigh more than the whole remainder.
}

// Returns none if the low ends alone cost or weigh too much.
pub fn remainder_of(notebook: Notebook) -> Remainder? {
  var paid = notebook.paid, weight = notebook.weight
  for grade in notebook.grades {
    paid = try Amount.of(paid - try grade.price.checked_mul(grade.low))
    weight = try Amount.of(weight - try grade.unit_weight.checked_mul(grade.low))
  }

  Remainder { paid, weight }
}

pub fn unknowns_of(notebook: Notebook, remainder: Remainder) -> List<Unknown> {
  var unknowns = List<Unknown>()
  for index, grade in notebook.grades {
    span = min(grade.high - grade.low, grade.most_within(remainder.paid, remainder.weight))
    unknowns.push(Unknown {
      grade: index,
      price: grade.price,
      unit_weight: grade.unit_weight,
      span,
    })
  }

  unknowns
}

pub fn Remainder.after(self, unknown: Unknown, units: Int) -> Remainder {
  Remainder { paid: @paid - unknown.price * units, weight: @weight - unknown.unit_weight * units }
}
