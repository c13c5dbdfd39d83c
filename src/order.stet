// Chooses the order in which the search takes the grades. Any order finds the same purchases.
//
// The last two grades, or three with a total weight, are solved with no wasted step. The work is
// roughly the product of the candidates for the others, so those with the fewest go first.
// Only the quantities that match a grade's readings count, and like lots count as one grade.
import ./bounds { inner_grades }
import ./lots { pools_of }
import ./notebook { Grade, Notebook }
import ./unknowns { Remainder, Unknown, is_remainder_of, restates, still_restates, unknowns_of }

// The search takes these kinds of quantity in this order. The first two are the known ones.
type Kind =
  | legible  // The notebook gives it. These lead, so the rest of a search is the same without them.
  | deduced  // The notebook gives a range, but the totals leave no choice in it but the lowest.
  | open

fn kind_of(lot: Unknown, grade: Grade) -> Kind {
  if grade.is_legible() { :legible } else if lot.span == 0 { :deduced } else { :open }
}

// Returns the notebook's unknowns, in the order that a search takes them.
pub fn order_of(notebook: Notebook, remainder: Remainder) -> List<Unknown> {
  proved require is_remainder_of(notebook, remainder)
  claim restates(notebook, result, remainder)

  var sequence = unknowns_of(notebook, remainder)
  spec as_written = sequence
  arrange(edit sequence, notebook.grades, remainder)
  proof still_restates(notebook, as_written, sequence, remainder)
  sequence
}

fn arrange(edit unknowns: [Unknown], grades: [Grade], total: Remainder) {
  proved require every unknown in unknowns { unknown.slot < grades.size }
  claim is_permutation(unknowns, old unknowns)
  claim never panics

  // This brings like lots together. No two grades have the same name, so the order owes nothing to
  // that of the notebook's lines.
  unknowns.sort_by(lot => {
    grade = grades[lot.slot]
    (Int(kind_of(lot, grade)), lot.price, lot.unit_weight, lot.further_choices(), grade.name[..])
  })

  // Known quantities are in no pool, and stay first. So their prices don't spoil any divisor.
  pools = pools_of(unknowns, total)
  first_open = pools.first()?.start else return
  var pooled = pools.map(pool => pool.unknown)
  put_fewest_first(edit pooled)

  var place_of_pool = List.filled(grades.size, 0)  // By each lot's slot.
  for place, unknown in pooled {
    pool = pools[unknown.slot]
    for lot in unknowns[pool.start..pool.end] { place_of_pool[lot.slot] = place }
  }

  unknowns[first_open..].sort_by(lot => place_of_pool[lot.slot])
}

fn put_fewest_first(edit unknowns: [Unknown]) {
  claim is_permutation(unknowns, old unknowns)

  unknowns.sort_by(unknown => unknown.further_choices())
  for start in max(unknowns.size - inner_grades, 0)..unknowns.size {
    rest = unknowns[start..]
    counts = List.filled_by(rest.size, index => further_candidates(rest, index))
    fewest = counts.find_min_by(count => count) else panic("there's a grade at `start`")
    unknowns.swap(start, start + fewest)
  }
}

// Estimates the candidates after the first, if this grade is taken before the others. A wide range
// has few if the other prices share a divisor that its own price lacks.
fn further_candidates(unknowns: [Unknown], index: Size) -> Int {
  var divisor = 0
  for other, unknown in unknowns {
    if other != index { divisor = divisor.gcd(unknown.price) }
  }

  stride = if divisor == 0 { 1 } else { divisor / divisor.gcd(unknowns[index].price) }
  unknowns[index].further_choices().ceil_div(stride)
}
