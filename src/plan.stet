// Works out, before the search starts, all that each of its levels needs to rule quantities out.
import ./bounds { Bound, Interval }
import ./notebook { Amount, Notebook }
import ./unknowns { Remainder, Unknown }

pub type Level { pub readonly unknown: Unknown, bounds: List<Bound> }

// The numbers of extra units that are worth trying.
pub data Candidates { first: Amount, last: Amount } where first <= last

pub fn Candidates.rest(self) -> Candidates? {
  if @first == @last { none } else { Candidates { ..self, first: @first + 1 } }
}

pub fn levels_of(notebook: Notebook, remainder: Remainder) -> List<Level> {
  order = unknowns.unknowns_of(notebook, remainder)
  var levels = List<Level>()
  for depth, level_bounds in take bounds.bounds_of(order, remainder) {
    levels.push(Level { unknown: order[depth], bounds: level_bounds })
  }

  levels
}

// Includes every quantity that can lead to a purchase, and usually few others.
pub fn Level.candidates(self, remainder: Remainder) -> Candidates? {
  interval = try bounds.narrow(Interval { low: 0, high: @unknown.span }, @bounds, remainder)
  Candidates { first: interval.low, last: interval.high }
}
