// Divides a search's grades, in its order, into the five runs that a lookup needs.
//
//   stem     walked as the search walks them, by strides and bounds
//   middle   every combination is tried after each stem
//   pivots   one grade, or two with a total weight, whose quantities are read from a key
//   upper    every combination of these and the lower grades is in a table, sorted by its key
//   lower
import ./keys { pivot_count }
import ./lots { are_alike }
import ./pairs { most_items }
import ./unknowns { Unknown, start_of_last_run }

// A longer middle would save few stems, and the bounds would rule less out.
const most_middles = 256

// Where each run after the stem starts.
pub data Layout { middle: Size, pivots: Size, upper: Size, lower: Size }
  where 1 <= middle <= pivots < upper <= lower and upper <= pivots + 2

// Returns the layout with its pivots here, unless a run would have too many combinations.
pub fn Layout.at(unknowns: [Unknown], pivots: Size) -> Layout? {
  // Known quantities come first in a search's order, and stay in the stem.
  earliest = max(unknowns.count(unknown => unknown.span == 0), 1)
  if pivots < earliest or pivots >= unknowns.size { return none }

  // The totals can't tell like lots apart, so only one of those can be a pivot.
  is_alone = unknowns.get(pivots + 1) is some(next) and are_alike(unknowns[pivots], next)
  upper = pivots + if is_alone { 1 } else { pivot_count(unknowns[earliest..]) }
  if upper > unknowns.size { return none }
  if unknowns[pivots..upper].any(unknown => unknown.span >= most_items) { return none }

  // The two halves of the table are as even as they can be.
  splits = List.filled_by(unknowns.size + 1 - upper, index => upper + index)
  lower = try splits.min_by(split => larger_count(unknowns[upper..split], unknowns[split..]))
  if larger_count(unknowns[upper..lower], unknowns[lower..]) > F64(most_items) { return none }

  before = unknowns[earliest..pivots]
  middle = start_of_last_run(before, most_middles)
  is_one_wide_grade = middle == before.size and middle > 0 and before[middle - 1].span < most_items
  Layout { middle: earliest + middle - Int(is_one_wide_grade), pivots, upper, lower }
}

fn larger_count(a: [Unknown], b: [Unknown]) -> F64 { max(count_of(a), count_of(b)) }

// The number of combinations, which may be far too large for an Int.
pub fn count_of(unknowns: [Unknown]) -> F64 {
  var count = 1.0
  for unknown in unknowns { count *= F64(unknown.span) + 1.0 }
  count
}
