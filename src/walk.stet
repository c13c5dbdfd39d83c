// A depth-first walk over the quantities that a plan's levels offer.
import ./candidates { Candidates }
import ./goal { Goals, are_met }
import ./multiples { is_multiple }
import ./plan { Level, are_levels_for }
import ./unknowns {
  Remainder, Unknown, agree, first_and_rest, is_order, makes_up, match_readings, same_sums, solves,
  splits,
}

part proofs/walk

// Quantities that are still to be tried at one level. There's always at least one.
data Branch { depth: Size, remainder: Remainder, candidates: Candidates }

// How far a walk has got.
pub type Place {
  pub readonly order: List<Unknown>,
  pub readonly total: Remainder,
  pub readonly purchase: List<Int>,  // The latest quantity that was tried for each grade.
  untried: List<Branch> = [],
}

pub Place is Equal

// The purchase is a solution that the walk has yet to reach.
pub spec fn Place.is_before(self, purchase: [Int]) -> Bool {
  opaque
  solves(@order, @total, purchase) and any branch in @untried { @leads_to(branch, purchase) }
}

spec fn Place.leads_to(self, branch: Branch, purchase: [Int]) -> Bool {
  branch.depth < @order.size
    and agree(@order[..branch.depth], purchase, @purchase)
    and branch.candidates.has(@order[branch.depth].extra(purchase))
}

// The purchase is a solution with the quantities that were tried at the first few levels.
pub spec fn Place.is_at(self, levels: Int, purchase: [Int]) -> Bool {
  0 <= levels <= @order.size
    and solves(@order, @total, purchase)
    and agree(@order[..levels], purchase, @purchase)
}

// The quantities that were tried at the first few levels are in range, match their readings, and
// leave this much.
pub spec fn Place.leaves(self, levels: Int, remainder: Remainder) -> Bool {
  0 <= levels <= @order.size
    and match_readings(@order[..levels], @purchase)
    and makes_up(
      @order[..levels],
      @purchase,
      @total.paid - remainder.paid,
      @total.weight - remainder.weight,
    )
}

// Whether nothing is left to try.
pub fn Place.is_end(self) -> Bool {
  claim every purchase: List<Int> {
    if result { not @is_before(purchase) }
  }

  @untried.is_empty()
}

// Some extra units of a grade were tried, and left this remainder for the later levels. The step is
// complete if it was at the last level, and the readings allow its quantity.
pub data Step { remainder: Remainder, is_complete: Bool }

pub type Walk { pub readonly levels: List<Level>, pub readonly place: Place }
  claim are_levels_for(@levels, @place.order, @place.total)
  claim @place.is_sound(@levels)

pub fn Walk.empty() -> Walk {
  claim result.is_finished()

  place = Place { order: [], total: Remainder { paid: 0, weight: 0 }, purchase: [] }
  Walk { levels: [], place }
}

pub fn Walk.new(take order: List<Unknown>, total: Remainder, goals: Goals = Map()) -> Walk {
  require order.size > 0
  proved require is_order(order, total), are_met(goals, order, total)
  claim result.place.order == order and result.place.total == total
  claim result.levels.size == order.size and result.is_at_start()
  claim never panics except ["deep recursion"]

  levels = plan.levels_of(order, total, goals)
  var place = Place { purchase: List.filled(order.size, 0), order, total }
  place.enter(levels, 0, total)
  Walk { levels, place }
}

// It hasn't taken a step, so every solution is still ahead of it.
pub spec fn Walk.is_at_start(self) -> Bool {
  every purchase: List<Int> {
    @place.is_before(purchase) == solves(@place.order, @place.total, purchase)
  }
}

// Returns a walk that goes no deeper than this many levels. This one mustn't have gone deeper yet.
pub fn Walk.first_levels(self, count: Size) -> Walk {
  require count <= @levels.size, @place.untried.all(branch => branch.depth < count)
  claim result.levels.size == count and result.place == @place

  Walk { levels: @levels[..count], place: @place }
}

pub fn Walk.is_finished(self) -> Bool { @place.is_end() }

pub inline fn Walk.step(edit self) -> Step {
  require not @is_finished()
  claim @levels == old @levels
    and @place.order == old @place.order
    and @place.total == old @place.total

  // The only solutions that it passes are those that it stops at, at its last level.
  claim every purchase: List<Int> {
    if result.is_complete and @place.is_at(@levels.size, purchase) {
      (old @place).is_before(purchase) and not @place.is_before(purchase)
    } else {
      @place.is_before(purchase) == (old @place).is_before(purchase)
    }
  }

  claim if result.is_complete { @place.leaves(@levels.size, result.remainder) }
  claim if result.is_complete and @levels.size == @place.order.size {
    result.remainder.paid == 0 and result.remainder.weight == 0
  }

  claim never panics except ["deep recursion"]

  (depth, remainder) = @place.try_next(@levels)
  unknown = @levels[depth].unknown
  if not unknown.readings.allow(@place.purchase[unknown.slot]) {
    return Step { remainder, is_complete: false }
  }

  is_last_level = depth == @levels.size - 1
  if not is_last_level { @place.enter(@levels, depth + 1, remainder) }
  Step { remainder, is_complete: is_last_level }
}

// Tries the deepest branch's first quantity, and returns its depth and what that leaves.
inline fn Place.try_next(edit self, levels: [Level]) -> (Size, Remainder) {
  proved require @untried.size > 0, are_levels_for(levels, @order, @total), @is_sound(levels)
  claim @order == old @order and @total == old @total and @is_sound(levels)
  claim result.0 < levels.size and @has_tried(result.0 + 1)
  claim if @matches_at(result.0) { @leaves(result.0 + 1, result.1) }
  claim if result.0 + 1 == @order.size { result.1.paid == 0 and result.1.weight == 0 }
  claim every purchase: List<Int> {
    if @is_at(result.0 + 1, purchase) {
      (old self).is_before(purchase) and not @is_before(purchase)
    } else {
      @is_before(purchase) == (old self).is_before(purchase)
    }
  }

  spec before = self
  Branch { depth, remainder, candidates } = @untried[@untried.size - 1]
  prove levels[depth].leaves_enough(remainder, candidates.first)
    and candidates.first <= @order[depth].span
  if candidates.after_first(levels[depth], remainder) is some(rest) {
    @untried[@untried.size - 1].candidates = rest
  } else {
    _ = @untried.pop()
  }

  unknown = levels[depth].unknown
  @purchase[unknown.slot] = unknown.low + candidates.first
  left = remainder.after(unknown, candidates.first)
  proof stays_sound(before, self, levels, left)
  prove every purchase: List<Int> {
    if @is_at(depth + 1, purchase) {
      before.is_before(purchase) and not @is_before(purchase)
    } else {
      @is_before(purchase) == before.is_before(purchase)
    }
  } by {
    passes_only_the_tried(before, self, levels, purchase)
  }

  (depth, left)
}

// Adds a branch for the solutions with the quantities that were tried before this depth.
fn Place.enter(edit self, levels: [Level], depth: Size, remainder: Remainder) {
  proved require are_levels_for(levels, @order, @total), @is_sound(levels)
  proved require depth < levels.size, @has_tried(depth), @leaves(depth, remainder)
  claim @order == old @order and @total == old @total and @is_sound(levels)
  claim every purchase: List<Int> {
    @is_before(purchase) == ((old self).is_before(purchase) or (old self).is_at(depth, purchase))
  }

  spec before = self
  prove every purchase: List<Int> {
    if before.is_at(depth, purchase) { levels[depth].can_complete(remainder, purchase) }
  } by {
    before.completes(levels, depth, remainder, purchase)
  }

  candidates = Candidates.at(levels[depth], remainder) else return
  @untried.push(Branch { depth, remainder, candidates })
}
