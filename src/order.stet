// Chooses the order in which the search takes the grades. Any order finds the same purchases.
//
// The last two grades, or three with a total weight, are solved with no wasted step. The work is
// roughly the product of the candidates for the others, so those with the fewest go first.
// Only the quantities that match a grade's readings count.
import ./bounds { inner_grades }
import ./unknowns { Unknown }

pub fn arrange(edit unknowns: [Unknown]) {
  claim is_permutation(unknowns, old unknowns)
  claim never panics

  unknowns.sort_by(unknown => unknown.further_choices())
  for start in max(unknowns.size - inner_grades, 0)..unknowns.size {
    rest = unknowns[start..]
    counts = List.filled_by(rest.size, index => further_candidates(rest, index))
    fewest = counts.find_min_by(count => count) else panic("there's a grade at `start`")
    unknowns.swap(start, start + fewest)
  }
}

// Estimates the candidates after the first, if this grade is taken before the others. A wide range
// has few if the other prices share a divisor that its own price lacks. Only a known quantity gets
// 0, so those come first, and their prices don't spoil the others' divisor.
fn further_candidates(unknowns: [Unknown], index: Size) -> Int {
  var divisor = 0
  for other, unknown in unknowns {
    if other != index { divisor = divisor.gcd(unknown.price) }
  }

  stride = if divisor == 0 { 1 } else { divisor / divisor.gcd(unknowns[index].price) }
  unknowns[index].further_choices().ceil_div(stride)
}
