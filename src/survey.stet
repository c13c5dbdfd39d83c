// Solves a notebook with its like lots pooled, before the search starts, to give each lot a goal.
//
// Without goals, a search meets the same dead ends again for each way to split a pool's units among
// its lots. With them, it only tries splits that lead to a purchase, unless readings rule that out.
import ./goal { Goal, Goals, are_met }
import ./keys { pivot_count }
import ./lots { Pool, are_alike, pooled_purchase, pools_make_up, pools_of, pools_solve }
import ./unknowns {
  Remainder, Unknown, cost_of, first_and_rest, is_order, makes_up, same_purchase, solves,
  sums_are_amounts, weight_of,
}
import ./walk { Walk }

// A survey may take as many steps as the work limit, within these bounds. The first row has to wait
// for it, and the most take about a tenth of a second.
const least_steps = 1000
const most_steps = 1_000_000

// It's only made if the search would meet each dead end about this many times.
const least_repeats = 32.0

// Returns no goals if a survey isn't worth it, or takes too long.
pub fn goals_of(order: [Unknown], total: Remainder, limit: Int) -> Goals {
  proved require is_order(order, total)
  claim are_met(result, order, total)
  claim never panics except ["deep recursion"]

  var goals = Map<Int, Goal>()
  pools = pools_of(order, total)
  if pools.is_empty() or repeats(order, pools) < least_repeats { return goals }
  pooled = pools.map(pool => pool.unknown)
  purchases = purchases_of(pooled, total, limit.clamp(least_steps, most_steps)) else return goals

  // The bounds alone hold the last pool to what's left.
  var ends = List.filled(purchases.size, total)
  for at in 0..pools.size - 1 {
    pool = pools[at]
    ends = after_first(ends, purchases, pooled[at..])
    prove every purchase: List<Int> {
      if solves(order, total, purchase) { has_sums(ends, order[pool.end..], purchase) }
    } by {
      pools_solve(pools, pooled, order, total, purchase)
      pools_make_up(pools, pooled, order, total, purchase, at + 1)
      prove purchases.has(pooled_purchase(pools, order, purchase))
    }

    add_goals(edit goals, order, pool, ends, proof_only(total))
  }

  goals
}

// Each is what these unknowns make up in one of the purchases.
spec fn are_left(ends: [Remainder], purchases: [List<Int>], later: [Unknown]) -> Bool {
  ends.size == purchases.size
    and every number, end in ends { makes_up(later, purchases[number], end.paid, end.weight) }
}

spec fn has_sums(ends: [Remainder], later: [Unknown], purchase: [Int]) -> Bool {
  any end in ends {
    end.paid == cost_of(later, purchase) and end.weight == weight_of(later, purchase)
  }
}

// Takes each purchase's units of the first pool from its remainder.
fn after_first(ends: [Remainder], purchases: [List<Int>], pooled: [Unknown]) -> List<Remainder> {
  proved require pooled.size > 0, are_left(ends, purchases, pooled)
  proved require every purchase in purchases { pooled[0].slot < purchase.size }
  claim are_left(result, purchases, pooled[1..])
  claim never panics

  var left = List<Remainder>()
  for number, purchase in purchases {
    invariant are_left(left, purchases[..number], pooled[1..])

    proof first_and_rest(pooled, purchase, ends[number].paid, ends[number].weight)
    proof sums_are_amounts(pooled[1..], purchase)
    left.push(ends[number].after(pooled[0], purchase[pooled[0].slot] - pooled[0].low))
  }

  left
}

fn add_goals(
  edit goals: Goals,
  order: [Unknown],
  pool: Pool,
  ends: [Remainder],
  total: ProofOnly<Remainder>,
) {
  proved require are_met(goals, order, total), pool.end <= order.size
  proved require every depth in pool.start..pool.end { are_alike(order[depth], pool.unknown) }
  proved require every purchase: List<Int> {
    if solves(order, total, purchase) { has_sums(ends, order[pool.end..], purchase) }
  }

  claim are_met(goals, order, total)
  claim never panics

  var goal = Goal(pool.unknown, ends)
  for depth in reverse pool.start..pool.end {
    invariant depth <= pool.start or goal.is_met(order, total, depth - 1)

    goals[depth] = goal
    proof {
      if depth > pool.start { goal.is_met_before(order, total, depth) }
    }

    goal = goal.before(order[depth])
  }
}

// Estimates the splits for each choice of the pools' units. The last pools, which the totals
// settle, lead to no dead ends.
fn repeats(order: [Unknown], pools: [Pool]) -> F64 {
  var count = 1.0
  for pool in pools[..max(pools.size - pivot_count(order), 0)] {
    count /= F64(pool.unknown.further_choices()) + 1.0
    for lot in order[pool.start..pool.end] { count *= F64(lot.further_choices()) + 1.0 }
  }

  count
}

// Returns none if it takes more steps than this. Keeping a purchase takes one for each quantity.
fn purchases_of(order: [Unknown], total: Remainder, steps: Int) -> List<List<Int>>? {
  proved require order.size > 0, is_order(order, total)
  claim if result is some(found) {
    (every purchase in found { solves(order, total, purchase) }) and every purchase: List<Int> {
      if solves(order, total, purchase) { found.has(purchase) }
    }
  }

  claim never panics except ["deep recursion"]

  var walk = Walk(copy order, total), steps_left = steps
  var purchases = List<List<Int>>()
  while not walk.is_finished() {
    invariant every purchase: List<Int> {
      if solves(order, total, purchase) {
        purchases.has(purchase) or walk.place.is_before(purchase)
      }
    }

    if steps_left <= 0 { return none }
    steps_left -= 1
    if walk.step().is_complete {
      prove every purchase: List<Int> {
        if walk.place.is_at(order.size, purchase) { purchase == walk.place.purchase }
      } by {
        same_purchase(order, total, purchase, walk.place.purchase)
      }

      purchases.push(walk.place.purchase)
      steps_left -= order.size
    }
  }

  purchases
}
