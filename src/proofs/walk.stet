part of walk

// Each branch starts from the quantities that were tried above it. Those at other branches' depths
// come before any that are left there.
spec fn Place.is_sound(self, levels: [Level]) -> Bool {
  is_order(@order, @total)
    and @purchase.size == @order.size
    and levels.size <= @order.size
    and (every branch in @untried {
      branch.depth < levels.size
        and @leaves(branch.depth, branch.remainder)
        and branch.candidates.are_affordable(levels[branch.depth], branch.remainder)
    })
    and every j, deeper in @untried {
      every i in 0..j { @untried[i].depth < deeper.depth and @is_past(@untried[i]) }
    }
}

spec fn Place.is_past(self, branch: Branch) -> Bool {
  branch.depth < @order.size and @order[branch.depth].extra(@purchase) < branch.candidates.first
}

spec fn Place.matches_at(self, depth: Int) -> Bool {
  @order.get(depth) is some(unknown)
    and unknown.readings.are_matched_by(unknown.low + unknown.extra(@purchase))
}

spec fn Place.has_tried(self, levels: Int) -> Bool {
  every branch in @untried { branch.depth < levels and @is_past(branch) }
}

// This place comes from that one by trying its last branch's first quantity.
spec fn Place.follows(self, before: Place, levels: [Level]) -> Bool {
  last = before.untried.size - 1
  if last < 0 or before.untried[last].depth >= min(levels.size, before.order.size) { return false }
  Branch { depth, remainder, candidates } = before.untried[last]
  unknown = before.order[depth]
  is_kept = @untried.size == last + 1
  @order == before.order
    and @total == before.total
    and @purchase.size == before.purchase.size
    and (every grade, quantity in @purchase {
      quantity
        == if grade == unknown.slot {
          unknown.low + candidates.first
        } else {
          before.purchase[grade]
        }
    })
    and (is_kept or @untried.size == last)
    and (every i in 0..last { @untried[i] == before.untried[i] })
    and (not is_kept
      or (@untried[last].depth == depth
        and @untried[last].remainder == remainder
        and @untried[last].candidates.first > candidates.first
        and @untried[last].candidates.are_among(candidates)
        and @untried[last].candidates.are_affordable(levels[depth], remainder)))
    and every purchase: List<Int> {
      extra = unknown.extra(purchase)
      if levels[depth].can_complete(remainder, purchase)
          and candidates.has(extra)
          and extra != candidates.first {
        is_kept and @untried[last].candidates.has(extra)
      }
    }
}

proof fn Place.completes(self, levels: [Level], depth: Int, remainder: Remainder, purchase: [Int]) {
  require are_levels_for(levels, @order, @total), 0 <= depth < levels.size
  require @leaves(depth, remainder), @is_at(depth, purchase)
  claim levels[depth].can_complete(remainder, purchase)

  same_sums(@order[..depth], purchase, @purchase)
  splits(@order, depth, purchase)
  first_and_rest(@order[depth..], purchase, remainder.paid, remainder.weight)
}

// Only the quantity at the last branch's depth has changed.
proof fn changes_one(before: Place, after: Place, levels: [Level]) {
  require before.is_sound(levels), after.follows(before, levels)

  spec last = before.untried[before.untried.size - 1]
  claim after.order[last.depth].extra(after.purchase) == last.candidates.first
  claim every depth in 0..last.depth {
    after.order[depth].extra(after.purchase) == after.order[depth].extra(before.purchase)
  }
}

proof fn stays_sound(before: Place, after: Place, levels: [Level], left: Remainder) {
  require before.is_sound(levels), after.follows(before, levels)

  spec last = before.untried[before.untried.size - 1]
  spec unknown = before.order[last.depth]

  require last.candidates.first <= unknown.span
  require left.paid == last.remainder.paid - unknown.price * last.candidates.first
  require left.weight == last.remainder.weight - unknown.unit_weight * last.candidates.first

  claim after.is_sound(levels) and after.has_tried(last.depth + 1)
  claim if after.matches_at(last.depth) { after.leaves(last.depth + 1, left) }

  changes_one(before, after, levels)
  prove every branch in before.untried { after.leaves(branch.depth, branch.remainder) } by {
    same_sums(after.order[..branch.depth], after.purchase, before.purchase)
  }

  prove after.leaves(last.depth, last.remainder)
}

proof fn passes_only_the_tried(before: Place, after: Place, levels: [Level], purchase: List<Int>) {
  require are_levels_for(levels, before.order, before.total), before.is_sound(levels)
  require after.follows(before, levels)

  spec count = before.untried.size
  spec last = before.untried[count - 1]
  claim if after.is_at(last.depth + 1, purchase) {
    before.is_before(purchase) and not after.is_before(purchase)
  } else {
    after.is_before(purchase) == before.is_before(purchase)
  }

  changes_one(before, after, levels)
  last.candidates.are_among_themselves()
  extra = before.order[last.depth].extra(purchase)
  prove every i in 0..count - 1 {
    after.leads_to(after.untried[i], purchase) == before.leads_to(before.untried[i], purchase)
  }

  prove after.is_at(last.depth, purchase) == before.is_at(last.depth, purchase)

  // The walk is now at just the purchases that have the quantity which was tried.
  prove after.is_at(last.depth + 1, purchase)
    == (before.is_at(last.depth, purchase) and extra == last.candidates.first)
  if before.is_at(last.depth, purchase) {
    before.completes(levels, last.depth, last.remainder, purchase)

    // Only the deepest branch leads to this purchase, both before the step and after it.
    prove every i in 0..count - 1 { not before.leads_to(before.untried[i], purchase) } by {
      prove before.is_past(before.untried[i]) and before.untried[i].depth < last.depth
    }

    prove before.is_before(purchase) == last.candidates.has(extra)
    prove after.is_before(purchase)
      == (after.untried.size == count and after.untried[count - 1].candidates.has(extra))
  }
}
