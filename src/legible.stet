// Sets a notebook's legible lots aside, so that they add nothing to the cost of each purchase
// that's found, and then puts them back in the tally.
import ./findings { Spread, Tally, is_spread }
import ./notebook { Grade, Notebook, fits, is_part_of_list, is_whole_list }
import ./unknowns { Remainder }

part proofs/legible

// Returns the other grades, with what the legible lots leave of the totals. Returns none if there
// are no others, or the lots alone cost or weigh too much.
pub fn rest_of(notebook: Notebook) -> Notebook? {
  claim if result is some(rest) {
    is_rest_of(rest, notebook) and rest.grades.size <= notebook.grades.size
  }

  claim never panics

  var grades = List<Grade>(), left = Remainder.all_of(notebook)
  for grade in notebook.grades {
    if grade.is_legible() { left = try left.after_low_end(grade) } else { grades.push(grade) }
  }

  if grades.is_empty() { none } else { Notebook { grades, paid: left.paid, weight: left.weight } }
}

// Takes a tally of the rest's purchases, and returns that of the whole notebook's.
pub fn put_back(notebook: Notebook, tally: Tally, rest: ProofOnly<Notebook>) -> Tally {
  proved require is_rest_of(rest, notebook), is_part_of_list(rest, tally.purchases)
  claim is_part_of_list(notebook, result.purchases)
  claim if is_whole_list(rest, tally.purchases) { is_whole_list(notebook, result.purchases) }

  spec purchases = tally.purchases.map(part => whole_of(notebook.grades, part))
  proof lists_alike(notebook, rest, tally)
  if tally.count == 0 { return Tally.empty() }
  var spreads = List<Spread>(), slot = 0
  for at, grade in notebook.grades {
    invariant slot == slot_of(notebook.grades, at) and spreads.size == at
    invariant every done, spread in spreads {
      is_spread(purchases, done, spread.least, spread.most)
    }

    if grade.is_legible() {
      spreads.push(Spread { least: grade.low, most: grade.low })
    } else {
      spreads.push(tally.spreads[slot])
      slot += 1
    }
  }

  Tally.of(tally.count, spreads, proof_only(purchases))
}
