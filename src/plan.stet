// Works out, before the search starts, all that each of its levels needs to rule quantities out.
import random
import ./bounds { Bound, Interval, are_bounds_for, stays_within_totals }
import ./euclid { Modulus, is_hit, wide_mod }
import ./goal { Goal, Goals, are_met }
import ./multiples { combine, divides, is_multiple, quotient }
import ./lattice { Lattice, Sieve }
import ./notebook { Amount }
import ./unknowns { Remainder, Unknown, makes_up }

part proofs/plan

pub type Level {
  pub readonly unknown: Unknown,
  pub readonly sieve: Sieve,
  bounds: List<Bound>,
  lookahead: Lookahead?,
  pub readonly goal: Goal?,
  pub readonly later: ProofOnly<List<Unknown>>,
  pub readonly total: ProofOnly<Remainder>,  // What the whole search has to make up.
}
  claim @unknown.is_within(@total)
  claim @sieve.unknown == @unknown and @sieve.later.spans(@later)
  claim are_bounds_for(@bounds, @unknown, @later, @total)
  claim if @lookahead is some(next) { next.is_for(@unknown, @sieve.stride, @later) }

// The purchase's extra units of this grade and the later ones make up the remainder, and this
// grade's quantity matches its readings and meets any goal.
pub spec fn Level.can_complete(self, remainder: Remainder, purchase: [Int]) -> Bool {
  extra = @unknown.extra(purchase)
  paid_left = remainder.paid - @unknown.price * extra
  weight_left = remainder.weight - @unknown.unit_weight * extra
  0 <= extra <= @unknown.span
    and @unknown.readings.are_matched_by(@unknown.low + extra)
    and makes_up(@later, purchase, paid_left, weight_left)
    and if @goal is some(goal) {
      goal.admits(@unknown.price, @unknown.unit_weight, paid_left, weight_left)
    }
}

// No candidate is out of range or overspends a total, and at the last level each uses up both.
pub spec fn Level.can_afford(self, candidates: Candidates, remainder: Remainder) -> Bool {
  opaque
  candidates.stride == @sieve.stride
    and candidates.most <= @unknown.span
    and every n in candidates.first..=candidates.most { @leaves_enough(remainder, n) }
}

pub spec fn Level.leaves_enough(self, remainder: Remainder, units: Int) -> Bool {
  paid_left = remainder.paid - @unknown.price * units
  weight_left = remainder.weight - @unknown.unit_weight * units
  if @later.size == 0 {
    paid_left == 0 and weight_left == 0
  } else {
    paid_left >= 0 and weight_left >= 0
  }
}

pub fn Level.looks_ahead(self) -> Bool { @lookahead is not none }

// When the next level's stride is longer than its span, the first quantity that passes its sieve is
// usually out of range. That quantity moves by a fixed drift, modulo the stride, from each of this
// level's candidates to the next, so Euclid steps can find the next time that it's in range.
data Lookahead { sieve: Sieve, span: Amount, drift: Amount, displaced: ProofOnly<Int> }

spec fn Lookahead.is_for(self, unknown: Unknown, stride: Int, later: [Unknown]) -> Bool {
  later.size > 0
    and @sieve.unknown == later[0]
    and @span == later[0].span
    and @sieve.later.spans(later[1..])
    and @sieve.passes(unknown.price * stride, unknown.unit_weight * stride, @displaced)
    and @drift < @sieve.stride
    and divides(@sieve.stride, @displaced + @drift)
}

// The numbers of extra units that are worth trying: `first`, and each stride from it up to `most`.
pub data Candidates { first: Amount, most: Amount, stride: Modulus } where first <= most

pub spec fn Candidates.has(self, n: Int) -> Bool {
  @first <= n <= @most and divides(@stride, n - @first)
}

spec fn Candidates.strides_to(self, n: Int) -> Int { quotient(n - @first, @stride) }

// Every one of these is one of the others.
pub spec fn Candidates.are_among(self, others: Candidates) -> Bool {
  @most == others.most and @stride == others.stride and others.has(@first) and every n: Int {
    if @has(n) { others.has(n) }
  }
}

fn Candidates.last_index(self) -> Amount { (@most - @first) / @stride }

// Leaves out the first `count` of them.
fn Candidates.skip(self, count: Amount) -> Candidates? {
  claim if result is some(rest) {
    rest.are_among(self) and rest.first == @first + count * @stride
  }

  claim every n: Int {
    if @has(n) and count <= @strides_to(n) { result is some(rest) and rest.has(n) }
  }

  first = @first + i128(count) * @stride
  if first > @most { none } else { Candidates { ..self, first: Int(first) } }
}

// These are levels for the first of the unknowns, in order.
pub spec fn are_levels_for(levels: [Level], order: [Unknown], total: Remainder) -> Bool {
  levels.size <= order.size and every depth, level in levels {
    level.unknown == order[depth]
      and level.later == order[depth + 1..]
      and level.total == total
      and if level.goal is some(goal) { goal.is_met(order, total, depth) }
  }
}

pub fn levels_of(sequence: [Unknown], remainder: Remainder, goals: Goals) -> List<Level> {
  proved require every unknown in sequence { unknown.is_within(remainder) }
  proved require are_met(goals, sequence, remainder)
  claim result.size == sequence.size and are_levels_for(result, sequence, remainder)
  claim never panics except ["deep recursion"]

  var all_bounds = bounds.bounds_of(sequence, remainder)
  var levels = List<Level>(), later = Lattice.empty()
  for depth, unknown in reverse sequence {
    // The lattice has every sum of the grades that come later.
    invariant later.spans(sequence[depth..])
    invariant levels.size == sequence.size - depth and all_bounds.size == sequence.size

    invariant every back, level in levels {
      at = sequence.size - 1 - back
      level.unknown == sequence[at]
        and level.later == sequence[at + 1..]
        and level.total == remainder
        and level.goal == goals.get(at)
    }

    sieve = Sieve(unknown, later)
    lookahead = if levels.last() is some(next) {
      lookahead_to(next, unknown, sieve.stride)
    } else {
      none
    }

    levels.push(Level {
      unknown,
      sieve,
      bounds: replace(edit all_bounds[depth], []),
      lookahead,
      goal: goals.get(depth),
      later: proof_only(sequence[depth + 1..]),
      total: proof_only(remainder),
    })

    later = later.including(unknown)
  }

  levels.reverse()
  levels
}

// Returns none if there are too few dead ends for a jump to save time.
fn lookahead_to(next: Level, unknown: Unknown, stride: Modulus) -> Lookahead? {
  proved require unknown.is_within(next.total)
  claim if result is some(lookahead) {
    lookahead.is_for(unknown, stride, [next.unknown] + next.later)
  }

  if stride > unknown.span or next.unknown.span >= next.sieve.stride / 4 { return none }

  // One stride of this grade stands in for this many units of the next, modulo that one's stride.
  one_stride = Remainder { paid: unknown.price * stride, weight: unknown.unit_weight * stride }
  displaced = try next.sieve.first(one_stride)
  drift = wide_mod(-displaced, next.sieve.stride)
  proof combine(next.sieve.stride, -displaced - drift, -1, -displaced - drift, 0)
  Lookahead { sieve: next.sieve, span: next.unknown.span, drift, displaced: proof_only(displaced) }
}

// Includes every quantity that can lead to a purchase, and usually few others.
pub fn Level.candidates(self, remainder: Remainder) -> Candidates? {
  proved require remainder.weight <= @total.weight
  claim every purchase: List<Int> {
    if @can_complete(remainder, purchase) {
      result is some(found) and found.has(@unknown.extra(purchase))
    }
  }

  claim if result is some(found) { @can_afford(found, remainder) }
  claim never panics except ["deep recursion"]

  prove every purchase: List<Int> {
    if @can_complete(remainder, purchase) {
      extra = @unknown.extra(purchase)
      @sieve.passes(remainder.paid, remainder.weight, extra)
        and every bound in @bounds { bound.admits(remainder, extra) }
    }
  } by {
    @is_not_ruled_out(remainder, purchase)
  }

  first = try @sieve.first(remainder)
  prove every purchase: List<Int> {
    if @can_complete(remainder, purchase) {
      first <= @unknown.extra(purchase) and divides(@sieve.stride, @unknown.extra(purchase) - first)
    }
  } by {
    @strides_to(remainder, purchase, first)
  }

  if first > @unknown.span { return none }
  interval = try bounds.narrow(Interval { low: first, high: @unknown.span }, @bounds, remainder)
  prove every n in interval.low..=interval.high { @leaves_enough(remainder, n) } by {
    stays_within_totals(@bounds, @unknown, @later, @total, remainder, n)
  }

  candidates = Candidates { first, most: interval.high, stride: @sieve.stride }
  too_few = if interval.low == first { 0 } else { (interval.low - first).ceil_div(@sieve.stride) }
  prove every purchase: List<Int> {
    if @can_complete(remainder, purchase) {
      candidates.has(@unknown.extra(purchase))
        and too_few <= candidates.strides_to(@unknown.extra(purchase))
    }
  } by {
    prove interval.low <= @unknown.extra(purchase) <= interval.high
  }

  @skip_hopeless(try candidates.skip(too_few), remainder)
}

// Returns the candidates that are left once the first has been tried.
pub fn Level.after_first(self, candidates: Candidates, remainder: Remainder) -> Candidates? {
  proved require @can_afford(candidates, remainder)
  claim every purchase: List<Int> {
    extra = @unknown.extra(purchase)
    if @can_complete(remainder, purchase) and candidates.has(extra) and extra != candidates.first {
      result is some(rest) and rest.has(extra)
    }
  }

  claim if result is some(rest) {
    rest.first > candidates.first and rest.are_among(candidates) and @can_afford(rest, remainder)
  }

  claim never panics except ["deep recursion"]

  @skip_hopeless(try candidates.skip(1), remainder)
}

// Estimates how many of the candidates will be tried. The first is never jumped over.
pub fn Level.likely_count(self, candidates: Candidates) -> F64 {
  others = F64(candidates.last_index()) * @unknown.share_allowed()
  next = @lookahead else return 1.0 + others
  1.0 + others * (F64(next.span) + 1.0) / F64(next.sieve.stride)
}

// Returns what's left by one of the candidates that will be tried, chosen at random.
pub fn Level.try_any(
  self,
  candidates: Candidates,
  remainder: Remainder,
  edit rng: random.Rng,
) -> Remainder {
  proved require @can_afford(candidates, remainder)
  claim result.weight <= remainder.weight

  later = candidates.skip(rng.between(0, candidates.last_index())) else panic("it's among them")
  aimed = @skip_to_goal(later, remainder) else candidates
  chosen = @skip_dead_ends(aimed, remainder) else candidates
  remainder.after(@unknown, chosen.first)
}

inline fn Level.skip_hopeless(self, candidates: Candidates, remainder: Remainder) -> Candidates? {
  proved require @can_afford(candidates, remainder)
  claim every purchase: List<Int> {
    extra = @unknown.extra(purchase)
    if @can_complete(remainder, purchase) and candidates.has(extra) {
      result is some(rest) and rest.has(extra)
    }
  }

  claim if result is some(rest) { rest.are_among(candidates) and @can_afford(rest, remainder) }

  @skip_dead_ends(try @skip_to_goal(try @skip_ruled_out(candidates), remainder), remainder)
}

inline fn Level.skip_to_goal(self, candidates: Candidates, remainder: Remainder) -> Candidates? {
  claim every purchase: List<Int> {
    extra = @unknown.extra(purchase)
    if @can_complete(remainder, purchase) and candidates.has(extra) {
      result is some(rest) and rest.has(extra)
    }
  }

  claim if result is some(rest) { rest.are_among(candidates) }

  proof is_multiple(0, candidates.stride, 0)
  goal = @goal else return candidates
  least = try goal.least_from(@unknown, remainder, candidates.first)
  candidates.skip((least - candidates.first).ceil_div(candidates.stride))
}

// Jumps to the next quantity that the readings allow, and from there to the next candidate. They
// may rule that out too, but it's left to take a step. Jumping until the two meet could go on for
// years, out of the work limit's reach.
inline fn Level.skip_ruled_out(self, candidates: Candidates) -> Candidates? {
  proved require candidates.most <= @unknown.span
  claim every n: Int {
    if candidates.has(n) and @unknown.readings.are_matched_by(@unknown.low + n) {
      result is some(rest) and rest.has(n)
    }
  }

  claim if result is some(rest) { rest.are_among(candidates) }

  proof is_multiple(0, candidates.stride, 0)
  if not @unknown.readings.are_given() { return candidates }
  first = @unknown.low + candidates.first
  allowed = try @unknown.readings.least_in(first, @unknown.low + candidates.most)
  candidates.skip((allowed - first).ceil_div(candidates.stride))
}

fn Level.skip_dead_ends(self, candidates: Candidates, remainder: Remainder) -> Candidates? {
  proved require @can_afford(candidates, remainder)
  claim every purchase: List<Int> {
    extra = @unknown.extra(purchase)
    if @can_complete(remainder, purchase) and candidates.has(extra) {
      result is some(rest) and rest.has(extra)
    }
  }

  claim if result is some(rest) { rest.are_among(candidates) and @can_afford(rest, remainder) }

  proof is_multiple(0, candidates.stride, 0)
  next = @lookahead else return candidates
  prove @leaves_enough(remainder, candidates.first)

  // This is only none where a lattice outgrew 64 bits. The candidates are then tried one by one.
  start = next.sieve.first(remainder.after(@unknown, candidates.first)) else return candidates
  last = candidates.last_index()
  prove every purchase: List<Int> {
    extra = @unknown.extra(purchase)
    if @can_complete(remainder, purchase) and candidates.has(extra) {
      0 <= candidates.strides_to(extra) <= last
        and is_hit(start, next.drift, next.sieve.stride, next.span, candidates.strides_to(extra))
    }
  } by {
    @is_not_dead_end(next, candidates, remainder, start, purchase)
  }

  candidates.skip(try euclid.first_hit(start, next.drift, next.sieve.stride, next.span, last))
}
