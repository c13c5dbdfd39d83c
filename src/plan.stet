// Works out, before the search starts, all that each of its levels needs to rule quantities out.
// It's candidates.stet that puts a level to use at each step.
import ./bounds { Bound, are_bounds_for }
import ./euclid { Modulus, wide_mod }
import ./goal { Goal, Goals, are_met }
import ./lattice { Lattice, Sieve }
import ./multiples { combine, divides }
import ./notebook { Amount }
import ./unknowns { Remainder, Unknown, makes_up }

pub type Level {
  pub readonly unknown: Unknown,
  pub readonly sieve: Sieve,
  pub readonly bounds: List<Bound>,
  pub readonly lookahead: Lookahead?,
  pub readonly goal: Goal?,
  pub readonly later: ProofOnly<List<Unknown>>,
  pub readonly total: ProofOnly<Remainder>,  // What the whole search has to make up.
}
  claim @unknown.is_within(@total)
  claim @sieve.unknown == @unknown and @sieve.later.spans(@later)
  claim are_bounds_for(@bounds, @unknown, @later, @total)
  claim if @lookahead is some(next) { next.is_for(@unknown, @sieve.stride, @later) }

// The purchase's extra units of this grade and the later ones make up the remainder, and this
// grade's quantity matches its readings and meets any goal.
pub spec fn Level.can_complete(self, remainder: Remainder, purchase: [Int]) -> Bool {
  extra = @unknown.extra(purchase)
  paid_left = remainder.paid - @unknown.price * extra
  weight_left = remainder.weight - @unknown.unit_weight * extra
  0 <= extra <= @unknown.span
    and @unknown.readings.are_matched_by(@unknown.low + extra)
    and makes_up(@later, purchase, paid_left, weight_left)
    and if @goal is some(goal) {
      goal.admits(@unknown.price, @unknown.unit_weight, paid_left, weight_left)
    }
}

pub spec fn Level.leaves_enough(self, remainder: Remainder, units: Int) -> Bool {
  paid_left = remainder.paid - @unknown.price * units
  weight_left = remainder.weight - @unknown.unit_weight * units
  if @later.size == 0 {
    paid_left == 0 and weight_left == 0
  } else {
    paid_left >= 0 and weight_left >= 0
  }
}

pub fn Level.looks_ahead(self) -> Bool { @lookahead is not none }

// When the next level's stride is longer than its span, the first quantity that passes its sieve is
// usually out of range. That quantity moves by a fixed drift, modulo the stride, from each of this
// level's candidates to the next, so Euclid steps can find the next time that it's in range.
pub data Lookahead { sieve: Sieve, span: Amount, drift: Amount, displaced: ProofOnly<Int> }

pub spec fn Lookahead.is_for(self, unknown: Unknown, stride: Int, later: [Unknown]) -> Bool {
  later.size > 0
    and @sieve.unknown == later[0]
    and @span == later[0].span
    and @sieve.later.spans(later[1..])
    and @sieve.passes(unknown.price * stride, unknown.unit_weight * stride, @displaced)
    and @drift < @sieve.stride
    and divides(@sieve.stride, @displaced + @drift)
}

// These are levels for the first of the unknowns, in order.
pub spec fn are_levels_for(levels: [Level], order: [Unknown], total: Remainder) -> Bool {
  levels.size <= order.size and every depth, level in levels {
    level.unknown == order[depth]
      and level.later == order[depth + 1..]
      and level.total == total
      and if level.goal is some(goal) { goal.is_met(order, total, depth) }
  }
}

pub fn levels_of(sequence: [Unknown], remainder: Remainder, goals: Goals) -> List<Level> {
  proved require every unknown in sequence { unknown.is_within(remainder) }
  proved require are_met(goals, sequence, remainder)
  claim result.size == sequence.size and are_levels_for(result, sequence, remainder)
  claim never panics except ["deep recursion"]

  var all_bounds = bounds.bounds_of(sequence, remainder)
  var levels = List<Level>(), later = Lattice.empty()
  for depth, unknown in reverse sequence {
    // The lattice has every sum of the grades that come later.
    invariant later.spans(sequence[depth..])
    invariant levels.size == sequence.size - depth and all_bounds.size == sequence.size

    invariant every back, level in levels {
      at = sequence.size - 1 - back
      level.unknown == sequence[at]
        and level.later == sequence[at + 1..]
        and level.total == remainder
        and level.goal == goals.get(at)
    }

    sieve = Sieve(unknown, later)
    lookahead = if levels.last() is some(next) {
      lookahead_to(next, unknown, sieve.stride)
    } else {
      none
    }

    levels.push(Level {
      unknown,
      sieve,
      bounds: replace(edit all_bounds[depth], []),
      lookahead,
      goal: goals.get(depth),
      later: proof_only(sequence[depth + 1..]),
      total: proof_only(remainder),
    })

    later = later.including(unknown)
  }

  levels.reverse()
  levels
}

// Returns none if there are too few dead ends for a jump to save time.
fn lookahead_to(next: Level, unknown: Unknown, stride: Modulus) -> Lookahead? {
  proved require unknown.is_within(next.total)
  claim if result is some(lookahead) {
    lookahead.is_for(unknown, stride, [next.unknown] + next.later)
  }

  if stride > unknown.span or next.unknown.span >= next.sieve.stride / 4 { return none }

  // One stride of this grade stands in for this many units of the next, modulo that one's stride.
  one_stride = Remainder { paid: unknown.price * stride, weight: unknown.unit_weight * stride }
  displaced = try next.sieve.first(one_stride)
  drift = wide_mod(-displaced, next.sieve.stride)
  proof combine(next.sieve.stride, -displaced - drift, -1, -displaced - drift, 0)
  Lookahead { sieve: next.sieve, span: next.unknown.span, drift, displaced: proof_only(displaced) }
}
