// Sets a notebook's legible lots aside, so that they add nothing to the cost of each purchase
// that's found, and then puts them back in the tally.
import ./findings { Spread, Tally }
import ./notebook { Amount, Grade, Notebook }

// Returns the other grades, with what the legible lots leave of the totals. Returns none if there
// are no others, or the lots alone cost or weigh too much.
pub fn rest_of(notebook: Notebook) -> Notebook? {
  var grades = List<Grade>(), paid = notebook.paid, weight = notebook.weight
  for grade in notebook.grades {
    if grade.is_legible() {
      paid = try Amount.of(paid - try grade.price.checked_mul(grade.low))
      weight = try Amount.of(weight - try grade.unit_weight.checked_mul(grade.low))
    } else {
      grades.push(grade)
    }
  }

  if grades.is_empty() { none } else { Notebook { grades, paid, weight } }
}

// Takes a tally of the rest's purchases, and returns that of the whole notebook's.
pub fn put_back(notebook: Notebook, tally: Tally) -> Tally {
  if tally.count == 0 { return Tally.empty() }
  var spreads = List<Spread>(), slot = 0
  for grade in notebook.grades {
    if grade.is_legible() {
      spreads.push(Spread { least: grade.low, most: grade.low })
    } else {
      spreads.push(tally.spreads[slot])
      slot += 1
    }
  }

  Tally.of(tally.count, spreads, proof_only(tally.purchases))
}
