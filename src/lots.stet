// Lots with the same price and unit weight can't be told apart by the totals, which only see how
// many units they have together. So they can be pooled, and taken as one grade.
import ./notebook { Amount }
import ./unknowns {
  Remainder, Unknown, are_in_range, cost_of, first_and_rest, makes_up, match_readings, solves,
  splits, sums_are_amounts, weight_of,
}

part proofs/lots

// The lots from `start` up to `end` in some order, and the one unknown that stands for them. Its
// slot is the pool's position in the list of pools.
pub data Pool { start: Size, end: Size, unknown: Unknown } where start < end

// Pools each run of like lots. The known quantities at the start of the order are left out.
pub fn pools_of(order: [Unknown], total: Remainder) -> List<Pool> {
  claim are_pools_of(result, order, total, order.size)
  claim if every lot in order { lot.is_within(total) } {
    every pool in result { pool.unknown.is_within(total) }
  }

  claim never panics

  var pools = List<Pool>(), start = order.find_where(unknown => unknown.span > 0) else order.size
  while start < order.size {
    invariant pools.size <= start <= order.size and are_pools_of(pools, order, total, start)

    var end = start + 1
    while end < order.size and are_alike(order[end], order[start]) { end += 1 }
    pools.push(Pool { start, end, unknown: pooled(order[start..end], pools.size, total) })
    start = end
  }

  pools
}

pub fn are_alike(a: Unknown, b: Unknown) -> Bool {
  a.price == b.price and a.unit_weight == b.unit_weight
}

// A pool of several lots has no readings, but only as many choices as they have combinations.
fn pooled(lots: [Unknown], slot: Size, total: Remainder) -> Unknown {
  proved require lots.size > 0, every lot in lots { are_alike(lot, lots[0]) }
  claim result.slot == slot and are_alike(result, lots[0]) and stands_for(result, lots, total)
  claim if lots[0].is_within(total) { result.is_within(total) }

  if lots.size == 1 { return Unknown { ..lots[0], slot } }
  var span: Amount = 0, combinations = 1
  for at, lot in lots {
    invariant span == min(lots[..at].sum(done => done.span), Int.max_value()) and combinations >= 1

    span = span.saturating_add(lot.span)
    combinations = combinations.saturating_mul(lot.further_choices().saturating_add(1))
  }

  Unknown { price, unit_weight, .. } = lots[0]
  if not lots[0].is_free() { span = min(span, lots[0].units_in(total)) }
  prove every purchase: List<Int> {
    if are_in_range(lots, purchase)
        and cost_of(lots, purchase) <= total.paid
        and weight_of(lots, purchase) <= total.weight {
      extra = min(extras_of(lots, purchase), span)
      extra >= 0
        and price * extra == cost_of(lots, purchase)
        and unit_weight * extra == weight_of(lots, purchase)
    }
  } by {
    like_lots_add_up(lots, lots[0], purchase)
  }

  further_choices = min(combinations - 1, span)
  Unknown { slot, price, unit_weight, span, ruled_out: span - further_choices }
}
