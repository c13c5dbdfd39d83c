// Finds the quantities that are worth trying at one level of the search, given what's left of the
// totals. It runs at every step, on what plan.stet has worked out.
import ./bounds { Interval, stays_within_totals }
import ./euclid { Modulus, is_hit }
import ./multiples { combine, divides, is_multiple, quotient }
import ./notebook { Amount }
import ./plan { Level, Lookahead }
import ./unknowns { Remainder }

part proofs/candidates

// The numbers of extra units that are worth trying: `first`, and each stride from it up to `most`.
pub data Candidates { first: Amount, most: Amount, stride: Modulus } where first <= most

pub spec fn Candidates.has(self, n: Int) -> Bool {
  @first <= n <= @most and divides(@stride, n - @first)
}

spec fn Candidates.strides_to(self, n: Int) -> Int { quotient(n - @first, @stride) }

// Every one of these is one of the others.
pub spec fn Candidates.are_among(self, others: Candidates) -> Bool {
  @most == others.most and @stride == others.stride and others.has(@first) and every n: Int {
    if @has(n) { others.has(n) }
  }
}

pub fn Candidates.last_index(self) -> Amount { (@most - @first) / @stride }

// Leaves out the first `count` of them.
pub fn Candidates.skip(self, count: Amount) -> Candidates? {
  claim if result is some(rest) {
    rest.are_among(self) and rest.first == @first + count * @stride
  }

  claim every n: Int {
    if @has(n) and count <= @strides_to(n) { result is some(rest) and rest.has(n) }
  }

  first = @first + i128(count) * @stride
  if first > @most { none } else { Candidates { ..self, first: Int(first) } }
}

// No candidate is out of range or overspends a total, and at the last level each uses up both.
pub spec fn Candidates.are_affordable(self, level: Level, remainder: Remainder) -> Bool {
  opaque
  @stride == level.sieve.stride
    and @most <= level.unknown.span
    and every n in @first..=@most { level.leaves_enough(remainder, n) }
}

// Each of these that can lead to a purchase is still among those that are left.
pub spec fn Candidates.lose_no_purchase(
  self,
  left: Candidates?,
  level: Level,
  remainder: Remainder,
) -> Bool {
  every purchase: List<Int> {
    extra = level.unknown.extra(purchase)
    if level.can_complete(remainder, purchase) and @has(extra) {
      left is some(rest) and rest.has(extra)
    }
  }
}

// Includes every quantity that can lead to a purchase, and usually few others.
pub fn Candidates.at(level: Level, remainder: Remainder) -> Candidates? {
  proved require remainder.weight <= level.total.weight
  claim every purchase: List<Int> {
    if level.can_complete(remainder, purchase) {
      result is some(found) and found.has(level.unknown.extra(purchase))
    }
  }

  claim if result is some(found) { found.are_affordable(level, remainder) }
  claim never panics except ["deep recursion"]

  prove every purchase: List<Int> {
    if level.can_complete(remainder, purchase) {
      extra = level.unknown.extra(purchase)
      level.sieve.passes(remainder.paid, remainder.weight, extra)
        and every bound in level.bounds { bound.admits(remainder, extra) }
    }
  } by {
    is_not_ruled_out(level, remainder, purchase)
  }

  first = try level.sieve.first(remainder)
  prove every purchase: List<Int> {
    if level.can_complete(remainder, purchase) {
      first <= level.unknown.extra(purchase)
        and divides(level.sieve.stride, level.unknown.extra(purchase) - first)
    }
  } by {
    is_on_stride(level, remainder, purchase, first)
  }

  if first > level.unknown.span { return none }
  interval =
    try bounds.narrow(Interval { low: first, high: level.unknown.span }, level.bounds, remainder)
  prove every n in interval.low..=interval.high { level.leaves_enough(remainder, n) } by {
    stays_within_totals(level.bounds, level.unknown, level.later, level.total, remainder, n)
  }

  candidates = Candidates { first, most: interval.high, stride: level.sieve.stride }
  too_few = if interval.low == first {
    0
  } else {
    (interval.low - first).ceil_div(level.sieve.stride)
  }

  prove every purchase: List<Int> {
    if level.can_complete(remainder, purchase) {
      candidates.has(level.unknown.extra(purchase))
        and too_few <= candidates.strides_to(level.unknown.extra(purchase))
    }
  } by {
    prove interval.low <= level.unknown.extra(purchase) <= interval.high
  }

  in_bounds = try candidates.skip(too_few)
  in_bounds.skip_hopeless(level, remainder)
}

// Returns the candidates that are left once the first has been tried.
pub fn Candidates.after_first(self, level: Level, remainder: Remainder) -> Candidates? {
  proved require @are_affordable(level, remainder)
  claim every purchase: List<Int> {
    extra = level.unknown.extra(purchase)
    if level.can_complete(remainder, purchase) and @has(extra) and extra != @first {
      result is some(rest) and rest.has(extra)
    }
  }

  claim if result is some(rest) {
    rest.first > @first and rest.are_among(self) and rest.are_affordable(level, remainder)
  }

  claim never panics except ["deep recursion"]

  others = try @skip(1)
  others.skip_hopeless(level, remainder)
}

inline fn Candidates.skip_hopeless(self, level: Level, remainder: Remainder) -> Candidates? {
  proved require @are_affordable(level, remainder)
  claim @lose_no_purchase(result, level, remainder)
  claim if result is some(rest) {
    rest.are_among(self) and rest.are_affordable(level, remainder)
  }

  allowed = try @skip_ruled_out(level)
  aimed = try allowed.skip_to_goal(level, remainder)
  aimed.skip_dead_ends(level, remainder)
}

pub inline fn Candidates.skip_to_goal(self, level: Level, remainder: Remainder) -> Candidates? {
  claim @lose_no_purchase(result, level, remainder)
  claim if result is some(rest) { rest.are_among(self) }

  proof @are_among_themselves()
  goal = level.goal else return self
  least = try goal.least_from(level.unknown, remainder, @first)
  @skip((least - @first).ceil_div(@stride))
}

// Jumps to the next quantity that the readings allow, and from there to the next candidate. They
// may rule that out too, but it's left to take a step. Jumping until the two meet could go on for
// years, out of the work limit's reach.
inline fn Candidates.skip_ruled_out(self, level: Level) -> Candidates? {
  proved require @most <= level.unknown.span
  claim every n: Int {
    if @has(n) and level.unknown.readings.are_matched_by(level.unknown.low + n) {
      result is some(rest) and rest.has(n)
    }
  }

  claim if result is some(rest) { rest.are_among(self) }

  proof @are_among_themselves()
  if not level.unknown.readings.are_given() { return self }
  first = level.unknown.low + @first
  allowed = try level.unknown.readings.least_in(first, level.unknown.low + @most)
  @skip((allowed - first).ceil_div(@stride))
}

pub fn Candidates.skip_dead_ends(self, level: Level, remainder: Remainder) -> Candidates? {
  proved require @are_affordable(level, remainder)
  claim @lose_no_purchase(result, level, remainder)
  claim if result is some(rest) {
    rest.are_among(self) and rest.are_affordable(level, remainder)
  }

  proof @are_among_themselves()
  next = level.lookahead else return self
  prove level.leaves_enough(remainder, @first)

  // This is only none where a lattice outgrew 64 bits. The candidates are then tried one by one.
  start = next.sieve.first(remainder.after(level.unknown, @first)) else return self
  last = @last_index()
  prove every purchase: List<Int> {
    extra = level.unknown.extra(purchase)
    if level.can_complete(remainder, purchase) and @has(extra) {
      0 <= @strides_to(extra) <= last
        and is_hit(start, next.drift, next.sieve.stride, next.span, @strides_to(extra))
    }
  } by {
    @is_not_dead_end(level, next, remainder, start, purchase)
  }

  @skip(try euclid.first_hit(start, next.drift, next.sieve.stride, next.span, last))
}
