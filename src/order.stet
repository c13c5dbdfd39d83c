// Chooses the order in which the search takes the grades. Any order finds the same purchases.
//
// The last two grades, or three with a total weight, are solved with no wasted step. The work is
// roughly the product of the candidates for the others, so those with the fewest go first.
// Only the quantities that match a grade's readings count, and like lots count as one grade.
import ./bounds { inner_grades }
import ./lots { pools_of }
import ./notebook { Grade }
import ./unknowns { Remainder, Unknown }

// No two grades have the same name, so the order owes nothing to that of the notebook's lines.
// Legible lots come before all others, so the rest of the search is the same without them.
pub fn arrange(edit unknowns: [Unknown], grades: [Grade], total: Remainder) {
  proved require every unknown in unknowns { unknown.slot < grades.size }
  claim is_permutation(unknowns, old unknowns)
  claim never panics

  unknowns.sort_by(lot => {
    grade = grades[lot.slot]
    rank = if grade.is_legible() { 0 } else if lot.span == 0 { 1 } else { 2 }
    (rank, lot.price, lot.unit_weight, lot.further_choices(), grade.name[..])
  })

  pools = pools_of(unknowns, total)
  var pooled = pools.map(pool => pool.unknown)
  put_fewest_first(edit pooled)

  // Known quantities are in no pool, and stay first. So their prices don't spoil any divisor.
  var ranks = List.filled(grades.size, -1)
  for rank, unknown in pooled {
    pool = pools[unknown.slot]
    for lot in unknowns[pool.start..pool.end] { ranks[lot.slot] = rank }
  }

  unknowns.sort_by(lot => ranks[lot.slot])
}

fn put_fewest_first(edit unknowns: [Unknown]) {
  claim is_permutation(unknowns, old unknowns)

  unknowns.sort_by(unknown => unknown.further_choices())
  for start in max(unknowns.size - inner_grades, 0)..unknowns.size {
    rest = unknowns[start..]
    counts = List.filled_by(rest.size, index => further_candidates(rest, index))
    fewest = counts.find_min_by(count => count) else panic("there's a grade at `start`")
    unknowns.swap(start, start + fewest)
  }
}

// Estimates the candidates after the first, if this grade is taken before the others. A wide range
// has few if the other prices share a divisor that its own price lacks.
fn further_candidates(unknowns: [Unknown], index: Size) -> Int {
  var divisor = 0
  for other, unknown in unknowns {
    if other != index { divisor = divisor.gcd(unknown.price) }
  }

  stride = if divisor == 0 { 1 } else { divisor / divisor.gcd(unknowns[index].price) }
  unknowns[index].further_choices().ceil_div(stride)
}
