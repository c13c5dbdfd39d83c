// Works out, before the search starts, all that each of its levels needs to rule quantities out.
import ./bounds { Bound, Interval }
import ./euclid { Modulus }
import ./lattice { Lattice, Sieve }
import ./notebook { Amount, Notebook }
import ./order
import ./unknowns { Remainder, Unknown }

pub type Level { pub readonly unknown: Unknown, sieve: Sieve, bounds: List<Bound> }

// The numbers of extra units that are worth trying: `first`, and each stride from it up to `most`.
pub data Candidates { first: Amount, most: Amount, stride: Modulus } where first <= most

// Leaves out the first `count` of them.
pub fn Candidates.skip(self, count: Amount) -> Candidates? {
  first = @first + i128(count) * @stride
  if first > @most { none } else { Candidates { ..self, first: Int(first) } }
}

pub fn levels_of(notebook: Notebook, remainder: Remainder) -> List<Level> {
  var sequence = unknowns.unknowns_of(notebook, remainder)
  order.arrange(edit sequence)
  all_bounds = bounds.bounds_of(sequence, remainder)
  var levels = List<Level>(), later = Lattice.empty()
  for depth, unknown in reverse sequence {
    levels.push(Level { unknown, sieve: Sieve(unknown, later), bounds: all_bounds[depth] })
    later = later.including(unknown)
  }

  levels.reverse()
  levels
}

// Includes every quantity that can lead to a purchase, and usually few others.
pub fn Level.candidates(self, remainder: Remainder) -> Candidates? {
  first = try @sieve.first(remainder)
  if first > @unknown.span { return none }
  interval = try bounds.narrow(Interval { low: first, high: @unknown.span }, @bounds, remainder)
  candidates = Candidates { first, most: interval.high, stride: @sieve.stride }
  if interval.low == first { return candidates }
  candidates.skip((interval.low - first).ceil_div(@sieve.stride))
}
