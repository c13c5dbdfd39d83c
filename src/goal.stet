// What a run of like lots has to leave of the totals, for the later grades to make a purchase.
import ./notebook { Amount }
import ./unknowns { Remainder, Unknown }

// A remainder, as what's left after as many units of a grade as it has room for, and their number.
// Remainders that differ by some units of that grade then sort next to each other.
type Spot = (Amount, Amount, Amount)

fn spot_of(remainder: Remainder, unknown: Unknown) -> Spot {
  units = unknown.units_in(remainder)
  rest = remainder.after(unknown, units)
  (rest.paid, rest.weight, units)
}

// It's one lot's goal. The later lots of its run can take up to `slack` more units.
pub type Goal { ends: Frozen<List<Spot>>, slack: Amount = 0 }

// By each lot's depth in a search's order.
pub type Goals = Map<Int, Goal>

// Returns the goal of a run's last lot, which has to leave one of these remainders.
pub fn Goal.new(unknown: Unknown, ends: [Remainder]) -> Goal {
  Goal { ends: Frozen.of(ends.map(end => spot_of(end, unknown)).sorted()) }
}

// Returns the goal of the lot that comes before this one, whose own goal this is.
pub fn Goal.before(self, lot: Unknown) -> Goal {
  Goal { ends: @ends, slack: @slack.saturating_add(lot.span) }
}

// Returns the fewest units, from `first` up, that leave the goal within reach.
pub fn Goal.least_from(self, unknown: Unknown, remainder: Remainder, first: Amount) -> Amount? {
  (paid, weight, units) = spot_of(remainder, unknown)
  most_left = if unknown.is_free() { 0 } else { units - first }
  at = @ends.partition_point(end => end <= (paid, weight, most_left))
  end = try @ends.get(at - 1)
  if end.0 != paid or end.1 != weight { return none }
  max(first, units - end.2 - @slack)
}
