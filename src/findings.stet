// Decides what may be said about the purchases that a search has found.

pub data Spread { least: Int, most: Int } where least <= most

// Sums up the purchases without storing them, since there may be millions.
pub type Tally {
  pub readonly count: Int = 0,
  pub readonly spreads: List<Spread> = [],  // One for each grade, once there's a purchase.
  pub readonly purchases: ProofOnly<List<List<Int>>> = proof_only([]),
}
  claim @count == @purchases.size
  claim if @count == 0 { @spreads.is_empty() }
  claim every purchase in @purchases { purchase.size == @spreads.size }
  claim every grade, spread in @spreads { is_spread(@purchases, grade, spread.least, spread.most) }

// The grade's quantity is from `least` to `most` in every purchase, and reaches both.
pub spec fn is_spread(purchases: [List<Int>], grade: Int, least: Int, most: Int) -> Bool {
  (every purchase in purchases { purchase.get(grade) is some(n) and least <= n <= most })
    and (any purchase in purchases { purchase.get(grade) == least })
    and (any purchase in purchases { purchase.get(grade) == most })
}

pub fn Tally.empty() -> Tally { Tally {} }

// For purchases that were summed up in some other way.
pub fn Tally.of(
  count: Int,
  take spreads: List<Spread>,
  purchases: ProofOnly<List<List<Int>>>,
) -> Tally {
  proved require count == purchases.size, count > 0
  proved require every purchase in purchases { purchase.size == spreads.size }
  proved require every grade, spread in spreads {
    is_spread(purchases, grade, spread.least, spread.most)
  }

  claim result.purchases == purchases

  Tally { count, spreads, purchases }
}

pub fn Tally.add(edit self, purchase: [Int]) {
  require @count == 0 or purchase.size == @spreads.size
  claim @purchases == old @purchases + [purchase]

  if @count == 0 {
    @spreads = purchase.map(quantity => Spread { least: quantity, most: quantity })
  } else {
    for grade, quantity in purchase {
      spread = @spreads[grade]
      @spreads[grade] = Spread {
        least: min(spread.least, quantity),
        most: max(spread.most, quantity),
      }
    }
  }

  @count += 1
  @purchases = proof_only(@purchases + [purchase])
}

// Adds the purchases of another tally.
pub fn Tally.join(edit self, take other: Tally) {
  require @count == 0 or other.count == 0 or other.spreads.size == @spreads.size
  claim @purchases == old @purchases + other.purchases

  if other.count == 0 { return }
  if @count == 0 {
    self = other
    return
  }

  @spreads = List.filled_by(@spreads.size, grade => Spread {
    least: min(@spreads[grade].least, other.spreads[grade].least),
    most: max(@spreads[grade].most, other.spreads[grade].most),
  })

  @count += other.count
  @purchases = proof_only(@purchases + other.purchases)
}

pub type Verdict = impossible | unique | several | partial

spec fn Verdict.sums_up(self, count: Int, is_finished: Bool) -> Bool {
  (self is :partial) == (not is_finished)
    and (self is :unique) == (is_finished and count == 1)
    and (self is :impossible) == (is_finished and count == 0)
}

pub fn Tally.verdict(self, is_finished: Bool) -> Verdict {
  claim result.sums_up(@purchases.size, is_finished)

  if is_finished { final_verdict(@count) } else { :partial }
}

fn final_verdict(count: Int) -> Verdict {
  match count {
    0 => :impossible
    1 => :unique
    else => :several
  }
}

pub type Quantity = certain(Int) | same_so_far(Int) | varies(least: Int, most: Int)

spec fn Quantity.sums_up(self, purchases: [List<Int>], grade: Int, is_finished: Bool) -> Bool {
  match self {
    :certain(n) => is_finished and is_spread(purchases, grade, n, n)
    :same_so_far(n) => not is_finished and is_spread(purchases, grade, n, n)
    :varies(least, most) => least < most and is_spread(purchases, grade, least, most)
  }
}

pub fn Tally.quantity(self, grade: Size, is_finished: Bool) -> Quantity {
  require grade < @spreads.size
  claim result.sums_up(@purchases, grade, is_finished)

  @spreads[grade].quantity(is_finished)
}

fn Spread.quantity(self, is_finished: Bool) -> Quantity {
  if @least < @most { return :varies(@least, @most) }
  if is_finished { :certain(@least) } else { :same_so_far(@least) }
}

// There's a quantity for each grade, unless nothing was found.
pub data Findings { verdict: Verdict, count: Int, quantities: List<Quantity> }

pub spec fn Findings.sum_up(self, purchases: [List<Int>], is_finished: Bool) -> Bool {
  @count == purchases.size
    and @verdict.sums_up(@count, is_finished)
    and (every purchase in purchases { purchase.size == @quantities.size })
    and every grade, quantity in @quantities { quantity.sums_up(purchases, grade, is_finished) }
}

pub fn Tally.findings(self, is_finished: Bool) -> Findings {
  claim result.sum_up(@purchases, is_finished)

  quantities = List.filled_by(@spreads.size, grade => @quantity(grade, is_finished))
  Findings { verdict: @verdict(is_finished), count: @count, quantities }
}
