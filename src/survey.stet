// Solves a notebook with its like lots pooled, before the search starts, to give each lot a goal.
//
// Without goals, a search meets the same dead ends again for each way to split a pool's units among
// its lots. With them, it only tries splits that lead to a purchase, unless readings rule that out.
import ./goal { Goal, Goals }
import ./keys { pivot_count }
import ./lots { Pool, pools_of }
import ./unknowns { Remainder, Unknown }
import ./walk { Walk }

// A survey may take as many steps as the work limit, within these bounds. The first row has to wait
// for it, and the most take about a tenth of a second.
const least_steps = 1000
const most_steps = 1_000_000

// It's only made if the search would meet each dead end about this many times.
const least_repeats = 32.0

// Returns no goals if a survey isn't worth it or takes too long.
pub fn goals_of(order: [Unknown], total: Remainder, limit: Int) -> Goals {
  var goals = Map<Int, Goal>()
  pools = pools_of(order, total)
  if pools.is_empty() or repeats(order, pools) < least_repeats { return goals }
  pooled = pools.map(pool => pool.unknown)
  purchases = purchases_of(pooled, total, limit.clamp(least_steps, most_steps)) else return goals

  var ends = List.filled(purchases.size, total)
  for at, pool in pools[..pools.size - 1] {
    ends = List.filled_by(ends.size, number => {
      ends[number].after(pool.unknown, purchases[number][at] - pool.unknown.low)
    })

    var goal = Goal(pool.unknown, ends)
    for depth in reverse pool.start..pool.end {
      goals[depth] = goal
      goal = goal.before(order[depth])
    }
  }

  goals
}

// Estimates the splits for each choice of the pools' units. The last pools, which the totals
// settle, lead to no dead ends.
fn repeats(order: [Unknown], pools: [Pool]) -> F64 {
  var count = 1.0
  for pool in pools[..max(pools.size - pivot_count(order), 0)] {
    count /= F64(pool.unknown.further_choices()) + 1.0
    for lot in order[pool.start..pool.end] { count *= F64(lot.further_choices()) + 1.0 }
  }

  count
}

// Returns none if it takes more steps than this. Keeping a purchase takes one for each quantity.
fn purchases_of(order: [Unknown], total: Remainder, steps: Int) -> List<List<Int>>? {
  var walk = Walk(copy order, total), steps_left = steps
  var purchases = List<List<Int>>()
  while not walk.is_finished() {
    if steps_left <= 0 { return none }
    steps_left -= 1
    if walk.step().is_complete {
      purchases.push(walk.place.purchase)
      steps_left -= order.size
    }
  }

  purchases
}
