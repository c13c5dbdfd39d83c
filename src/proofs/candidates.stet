part of candidates

proof fn is_not_ruled_out(level: Level, remainder: Remainder, purchase: [Int]) {
  require level.can_complete(remainder, purchase)

  spec extra = level.unknown.extra(purchase)
  claim level.sieve.passes(remainder.paid, remainder.weight, extra)
  claim every bound in level.bounds { bound.admits(remainder, extra) } by {
    bound.admits_purchase(level.unknown, level.later, purchase, remainder)
  }

  level.sieve.passes_purchase(level.later, purchase, remainder.paid, remainder.weight)
}

proof fn is_on_stride(level: Level, remainder: Remainder, purchase: [Int], first: Int) {
  require level.can_complete(remainder, purchase), 0 <= first < level.sieve.stride
  require level.sieve.passes(remainder.paid, remainder.weight, first)
  claim first <= level.unknown.extra(purchase)
    and divides(level.sieve.stride, level.unknown.extra(purchase) - first)

  is_not_ruled_out(level, remainder, purchase)
  level.sieve.strides_between(
    remainder.paid,
    remainder.weight,
    first,
    level.unknown.extra(purchase),
  )
}

// A skip that has nothing to do returns the candidates as they are. That the first is one of them
// needs 0 to be a multiple of the stride, which a function's proof doesn't work out for itself.
pub proof fn Candidates.are_among_themselves(self) { claim @are_among(self) }

// A candidate is some strides from the first, and is kept if no more than those are skipped.
proof fn Candidates.counts_strides(self, n: Int, count: Int) {
  require @has(n), count >= 0

  spec strides = @strides_to(n)
  claim n == @first + strides * @stride and 0 <= strides <= (@most - @first) / @stride
  claim if count <= strides {
    @first + count * @stride <= n and divides(@stride, n - (@first + count * @stride))
  }
}

// If a candidate leads to a purchase, the next grade's first quantity is in range there.
proof fn Candidates.is_not_dead_end(
  self,
  level: Level,
  next: Lookahead,
  remainder: Remainder,
  start: Int,
  purchase: [Int],
) {
  spec extra = level.unknown.extra(purchase)
  spec paid = remainder.paid - level.unknown.price * @first
  spec weight = remainder.weight - level.unknown.unit_weight * @first

  require next.is_for(level.unknown, level.sieve.stride, level.later), @stride == level.sieve.stride
  require level.can_complete(remainder, purchase), @has(extra)
  require start >= 0, next.sieve.passes(paid, weight, start)

  claim is_hit(start, next.drift, next.sieve.stride, next.span, @strides_to(extra))

  (strides, stride) = (@strides_to(extra), next.sieve.stride)
  @counts_strides(extra, 0)
  paid_left = remainder.paid - level.unknown.price * extra
  weight_left = remainder.weight - level.unknown.unit_weight * extra
  next.sieve.passes_purchase(level.later[1..], purchase, paid_left, weight_left)

  units = level.later[0].extra(purchase)
  one_stride = (
    level.unknown.price * level.sieve.stride,
    level.unknown.unit_weight * level.sieve.stride,
    Int(next.displaced),
  )
  next.sieve.adds((paid_left, weight_left, units), one_stride, strides)
  next.sieve.strides_between(paid, weight, start, units + next.displaced * strides)
  combine(
    stride,
    units + next.displaced * strides - start,
    -1,
    next.displaced + next.drift,
    strides,
  )
}
