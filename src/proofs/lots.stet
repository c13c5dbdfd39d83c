part of lots

spec fn extras_of(lots: [Unknown], purchase: [Int]) -> Int { lots.sum(lot => lot.extra(purchase)) }

// Free lots may have more units than a pool has room for, but then their number makes no
// difference.
spec fn pooled_extra(unknown: Unknown, lots: [Unknown], purchase: [Int]) -> Int {
  min(extras_of(lots, purchase), unknown.span)
}

// Whatever these lots cost and weigh in a purchase, so does one of the unknown's quantities.
spec fn stands_for(unknown: Unknown, lots: [Unknown], total: Remainder) -> Bool {
  opaque
  every purchase: List<Int> {
    extra = pooled_extra(unknown, lots, purchase)
    if are_in_range(lots, purchase)
        and match_readings(lots, purchase)
        and cost_of(lots, purchase) <= total.paid
        and weight_of(lots, purchase) <= total.weight {
      extra >= 0
        and unknown.readings.are_matched_by(unknown.low + extra)
        and unknown.price * extra == cost_of(lots, purchase)
        and unknown.unit_weight * extra == weight_of(lots, purchase)
    }
  }
}

spec fn Pool.is_of(self, order: [Unknown], total: Remainder) -> Bool {
  @end <= order.size
    and (every depth in @start..@end { are_alike(order[depth], @unknown) })
    and stands_for(@unknown, order[@start..@end], total)
}

// They follow one another from the last known quantity up to `end`.
pub spec fn are_pools_of(pools: [Pool], order: [Unknown], total: Remainder, end: Int) -> Bool {
  (every at, pool in pools {
    pool.is_of(order, total)
      and pool.unknown.slot == at
      and pool.end == (pools.get(at + 1)?.start else end)
  })
    and every depth, unknown in order {
      depth >= (pools.first()?.start else end) or unknown.span == 0
    }
}

proof fn like_lots_add_up(lots: [Unknown], first: Unknown, purchase: [Int]) {
  require are_in_range(lots, purchase), every lot in lots { are_alike(lot, first) }
  decreases lots.size
  claim 0 <= extras_of(lots, purchase) <= lots.sum(lot => lot.span)
  claim cost_of(lots, purchase) == first.price * extras_of(lots, purchase)
  claim weight_of(lots, purchase) == first.unit_weight * extras_of(lots, purchase)

  if lots.size > 0 { like_lots_add_up(lots[1..], first, purchase) }
}

pub spec fn pooled_purchase(pools: [Pool], order: [Unknown], purchase: [Int]) -> [Int] {
  opaque

  claim result.size == pools.size

  pools.map(pool => pool.unknown.low + pool.extra(order, purchase))
}

spec fn Pool.extra(self, order: [Unknown], purchase: [Int]) -> Int {
  if @end <= order.size { pooled_extra(@unknown, order[@start..@end], purchase) } else { 0 }
}

// From any pool on, the pools make up just what their lots do.
pub proof fn pools_make_up(
  pools: [Pool],
  pooled: [Unknown],
  order: [Unknown],
  total: Remainder,
  purchase: [Int],
  at: Int,
) {
  require are_pools_of(pools, order, total, order.size), solves(order, total, purchase)
  require pooled.size == pools.size, every k, pool in pools { pooled[k] == pool.unknown }
  require 0 <= at <= pools.size
  decreases pools.size - at

  spec units = pooled_purchase(pools, order, purchase)
  spec lots = order[(pools.get(at)?.start else order.size)..]
  claim makes_up(pooled[at..], units, cost_of(lots, purchase), weight_of(lots, purchase))
  claim match_readings(pooled[at..], units)

  if pools.get(at) is some(pool) {
    pools_make_up(pools, pooled, order, total, purchase, at + 1)
    splits(order, pool.start, purchase)
    splits(lots, pool.end - pool.start, purchase)
    sums_are_amounts(order[..pool.start], purchase)
    sums_are_amounts(order[pool.end..], purchase)
    prove lots[..pool.end - pool.start] == order[pool.start..pool.end]
    prove pool.unknown.extra(units) == pool.extra(order, purchase)
    first_and_rest(pooled[at..], units, cost_of(lots, purchase), weight_of(lots, purchase))
  }
}

// So the pooled notebook has a purchase for each of the real one's.
pub proof fn pools_solve(
  pools: [Pool],
  pooled: [Unknown],
  order: [Unknown],
  total: Remainder,
  purchase: [Int],
) {
  require are_pools_of(pools, order, total, order.size), solves(order, total, purchase)
  require pooled.size == pools.size, every k, pool in pools { pooled[k] == pool.unknown }
  require pools.size > 0
  claim solves(pooled, total, pooled_purchase(pools, order, purchase))

  pools_make_up(pools, pooled, order, total, purchase, 0)
  splits(order, pools[0].start, purchase)
}
