// Lots with the same price and unit weight can't be told apart by the totals, which only see how
// many units they have together. So they can be pooled, and taken as one grade.
import ./notebook { Amount }
import ./unknowns { Remainder, Unknown, cost_of, solves, weight_of }

// The lots from `start` up to `end` in some order, and the one unknown that stands for them.
pub data Pool { start: Size, end: Size, unknown: Unknown } where start < end

// Pools each run of like lots. The known quantities at the start of the order are left out.
pub fn pools_of(order: [Unknown], total: Remainder) -> List<Pool> {
  var pools = List<Pool>(), start = order.find_where(unknown => unknown.span > 0) else order.size
  while start < order.size {
    lot = order[start]
    end = start
      + 1
      + (order[start + 1..].find_where(next => not are_alike(next, lot))
        else order.size - start - 1)
    pools.push(Pool { start, end, unknown: pooled(order[start..end], pools.size, total) })
    start = end
  }

  pools
}

pub fn are_alike(a: Unknown, b: Unknown) -> Bool {
  a.price == b.price and a.unit_weight == b.unit_weight
}

// A pool of several lots has no readings, but only as many choices as they have combinations.
fn pooled(lots: [Unknown], grade: Size, total: Remainder) -> Unknown {
  if lots.size == 1 { return Unknown { ..lots[0], grade } }
  var span: Amount = 0, combinations = 1
  for lot in lots {
    span = span.saturating_add(lot.span)
    combinations = combinations.saturating_mul(lot.further_choices().saturating_add(1))
  }

  Unknown { price, unit_weight, .. } = lots[0]
  if not lots[0].is_free() { span = min(span, lots[0].units_in(total)) }
  Unknown { grade, price, unit_weight, span, ruled_out: max(span - (combinations - 1), 0) }
}
