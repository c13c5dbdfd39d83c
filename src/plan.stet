// Works out, before the search starts, all that each of its levels needs to rule quantities out.
import ./bounds { Bound, Interval }
import ./euclid { Modulus }
import ./lattice { Lattice, Sieve }
import ./notebook { Amount, Notebook }
import ./order
import ./unknowns { Remainder, Unknown }

pub type Level {
  pub readonly unknown: Unknown,
  pub readonly sieve: Sieve,
  bounds: List<Bound>,
  lookahead: Lookahead?,
}

pub fn Level.looks_ahead(self) -> Bool { @lookahead is not none }

// When the next level's stride is longer than its span, the first quantity that passes its sieve is
// usually out of range. That quantity moves by a fixed drift, modulo the stride, from each of this
// level's candidates to the next, so Euclid steps can find the next time that it's in range.
data Lookahead { sieve: Sieve, span: Amount, drift: Amount }

// The numbers of extra units that are worth trying: `first`, and each stride from it up to `most`.
pub data Candidates { first: Amount, most: Amount, stride: Modulus } where first <= most

// Leaves out the first `count` of them.
fn Candidates.skip(self, count: Amount) -> Candidates? {
  first = @first + i128(count) * @stride
  if first > @most { none } else { Candidates { ..self, first: Int(first) } }
}

pub fn levels_of(notebook: Notebook, remainder: Remainder) -> List<Level> {
  var sequence = unknowns.unknowns_of(notebook, remainder)
  order.arrange(edit sequence)
  var all_bounds = bounds.bounds_of(sequence, remainder)
  var levels = List<Level>(), later = Lattice.empty()
  for depth, unknown in reverse sequence {
    sieve = Sieve(unknown, later)
    lookahead = if levels.last() is some(next) {
      lookahead_to(next, unknown, sieve.stride)
    } else {
      none
    }

    levels.push(Level { unknown, sieve, bounds: replace(edit all_bounds[depth], []), lookahead })
    later = later.including(unknown)
  }

  levels.reverse()
  levels
}

// Returns none if there are too few dead ends for a jump to save time.
fn lookahead_to(next: Level, unknown: Unknown, stride: Modulus) -> Lookahead? {
  if stride > unknown.span or next.unknown.span >= next.sieve.stride / 4 { return none }

  // One stride of this grade stands in for this many units of the next, modulo that one's stride.
  one_stride = Remainder { paid: unknown.price * stride, weight: unknown.unit_weight * stride }
  displaced = try next.sieve.first(one_stride)
  Lookahead {
    sieve: next.sieve,
    span: next.unknown.span,
    drift: (-displaced).floor_mod(next.sieve.stride),
  }
}

// Includes every quantity that can lead to a purchase, and usually few others.
pub fn Level.candidates(self, remainder: Remainder) -> Candidates? {
  first = try @sieve.first(remainder)
  if first > @unknown.span { return none }
  interval = try bounds.narrow(Interval { low: first, high: @unknown.span }, @bounds, remainder)
  candidates = Candidates { first, most: interval.high, stride: @sieve.stride }
  too_few = if interval.low == first { 0 } else { (interval.low - first).ceil_div(@sieve.stride) }
  @skip_dead_ends(try candidates.skip(too_few), remainder)
}

// Returns the candidates that are left once the first has been tried.
pub fn Level.after_first(self, candidates: Candidates, remainder: Remainder) -> Candidates? {
  @skip_dead_ends(try candidates.skip(1), remainder)
}

fn Level.skip_dead_ends(self, candidates: Candidates, remainder: Remainder) -> Candidates? {
  next = @lookahead else return candidates

  // This is only none where a lattice outgrew 64 bits. The candidates are then tried one by one.
  start = next.sieve.first(remainder.after(@unknown, candidates.first)) else return candidates
  last = (candidates.most - candidates.first) / candidates.stride
  candidates.skip(try euclid.first_hit(start, next.drift, next.sieve.stride, next.span, last))
}
