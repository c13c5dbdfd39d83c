part of plan

proof fn Level.is_not_ruled_out(self, remainder: Remainder, purchase: [Int]) {
  require @can_complete(remainder, purchase)

  spec extra = @unknown.extra(purchase)
  claim @sieve.passes(remainder.paid, remainder.weight, extra)
  claim every bound in @bounds { bound.admits(remainder, extra) } by {
    bound.admits_purchase(@unknown, @later, purchase, remainder)
  }

  @sieve.passes_purchase(@later, purchase, remainder.paid, remainder.weight)
}

proof fn Level.strides_to(self, remainder: Remainder, purchase: [Int], first: Int) {
  require @can_complete(remainder, purchase), 0 <= first < @sieve.stride
  require @sieve.passes(remainder.paid, remainder.weight, first)
  claim first <= @unknown.extra(purchase)
    and divides(@sieve.stride, @unknown.extra(purchase) - first)

  @is_not_ruled_out(remainder, purchase)
  @sieve.strides_between(remainder.paid, remainder.weight, first, @unknown.extra(purchase))
}

// A candidate is some strides from the first, and is kept if no more than those are skipped.
proof fn Candidates.counts_strides(self, n: Int, count: Int) {
  require @has(n), count >= 0

  spec strides = @strides_to(n)
  claim n == @first + strides * @stride and 0 <= strides <= (@most - @first) / @stride
  claim if count <= strides {
    @first + count * @stride <= n and divides(@stride, n - (@first + count * @stride))
  }
}

// If a candidate leads to a purchase, the next grade's first quantity is in range there.
proof fn Level.is_not_dead_end(
  self,
  next: Lookahead,
  candidates: Candidates,
  remainder: Remainder,
  start: Int,
  purchase: [Int],
) {
  spec extra = @unknown.extra(purchase)
  spec paid = remainder.paid - @unknown.price * candidates.first
  spec weight = remainder.weight - @unknown.unit_weight * candidates.first

  require next.is_for(@unknown, @sieve.stride, @later), candidates.stride == @sieve.stride
  require @can_complete(remainder, purchase), candidates.has(extra)
  require start >= 0, next.sieve.passes(paid, weight, start)

  claim is_hit(start, next.drift, next.sieve.stride, next.span, candidates.strides_to(extra))

  (strides, stride) = (candidates.strides_to(extra), next.sieve.stride)
  candidates.counts_strides(extra, 0)
  paid_left = remainder.paid - @unknown.price * extra
  weight_left = remainder.weight - @unknown.unit_weight * extra
  next.sieve.passes_purchase(@later[1..], purchase, paid_left, weight_left)

  units = @later[0].extra(purchase)
  one_stride =
    (@unknown.price * @sieve.stride, @unknown.unit_weight * @sieve.stride, Int(next.displaced))
  next.sieve.adds((paid_left, weight_left, units), one_stride, strides)
  next.sieve.strides_between(paid, weight, start, units + next.displaced * strides)
  combine(
    stride,
    units + next.displaced * strides - start,
    -1,
    next.displaced + next.drift,
    strides,
  )
}
