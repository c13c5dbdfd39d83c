// Decides what may be said about the purchases that a search has found.
import ./notebook { Notebook, fits, is_whole_list }

pub data Spread { least: Int, most: Int } where least <= most

// Sums up the purchases without storing them, since there may be millions.
pub type Tally {
  pub readonly count: Int = 0,
  pub readonly spreads: List<Spread> = [],  // One for each grade, once there's a purchase.
  pub readonly purchases: ProofOnly<List<List<Int>>> = proof_only([]),
}
  claim @count == @purchases.size
  claim if @count == 0 { @spreads.is_empty() }
  claim every purchase in @purchases { purchase.size == @spreads.size }
  claim every grade, spread in @spreads { is_spread(@purchases, grade, spread.least, spread.most) }

// The grade's quantity is from `least` to `most` in every purchase, and reaches both.
pub spec fn is_spread(purchases: [List<Int>], grade: Int, least: Int, most: Int) -> Bool {
  (every purchase in purchases { purchase.get(grade) is some(n) and least <= n <= most })
    and (any purchase in purchases { purchase.get(grade) == least })
    and (any purchase in purchases { purchase.get(grade) == most })
}

pub fn Tally.empty() -> Tally { Tally {} }

// For purchases that were summed up in some other way.
pub fn Tally.of(
  count: Int,
  take spreads: List<Spread>,
  purchases: ProofOnly<List<List<Int>>>,
) -> Tally {
  proved require count == purchases.size, count > 0
  proved require every purchase in purchases { purchase.size == spreads.size }
  proved require every grade, spread in spreads {
    is_spread(purchases, grade, spread.least, spread.most)
  }

  claim result.purchases == purchases

  Tally { count, spreads, purchases }
}

pub fn Tally.add(edit self, purchase: [Int]) {
  require @count == 0 or purchase.size == @spreads.size
  claim @purchases == old @purchases + [purchase]

  if @count == 0 {
    @spreads = purchase.map(quantity => Spread { least: quantity, most: quantity })
  } else {
    for grade, quantity in purchase {
      spread = @spreads[grade]
      @spreads[grade] = Spread {
        least: min(spread.least, quantity),
        most: max(spread.most, quantity),
      }
    }
  }

  @count += 1
  @purchases = proof_only(@purchases + [purchase])
}

// Adds the purchases of another tally.
pub fn Tally.join(edit self, take other: Tally) {
  require @count == 0 or other.count == 0 or other.spreads.size == @spreads.size
  claim @purchases == old @purchases + other.purchases

  if other.count == 0 { return }
  if @count == 0 {
    self = other
    return
  }

  @spreads = List.filled_by(@spreads.size, grade => Spread {
    least: min(@spreads[grade].least, other.spreads[grade].least),
    most: max(@spreads[grade].most, other.spreads[grade].most),
  })

  @count += other.count
  @purchases = proof_only(@purchases + other.purchases)
}

pub type Verdict = impossible | unique | several | partial

spec fn Verdict.sums_up(self, count: Int, is_finished: Bool) -> Bool {
  (self is :partial) == (not is_finished)
    and (self is :unique) == (is_finished and count == 1)
    and (self is :impossible) == (is_finished and count == 0)
}

pub fn Tally.verdict(self, is_finished: Bool) -> Verdict {
  claim result.sums_up(@purchases.size, is_finished)

  if is_finished { final_verdict(@count) } else { :partial }
}

fn final_verdict(count: Int) -> Verdict {
  match count {
    0 => :impossible
    1 => :unique
    else => :several
  }
}

pub type Quantity = certain(Int) | same_so_far(Int) | varies(least: Int, most: Int)

spec fn Quantity.sums_up(self, purchases: [List<Int>], grade: Int, is_finished: Bool) -> Bool {
  match self {
    :certain(n) => is_finished and is_spread(purchases, grade, n, n)
    :same_so_far(n) => not is_finished and is_spread(purchases, grade, n, n)
    :varies(least, most) => least < most and is_spread(purchases, grade, least, most)
  }
}

pub fn Tally.quantity(self, grade: Size, is_finished: Bool) -> Quantity {
  require grade < @spreads.size
  claim result.sums_up(@purchases, grade, is_finished)

  @spreads[grade].quantity(is_finished)
}

fn Spread.quantity(self, is_finished: Bool) -> Quantity {
  if @least < @most { return :varies(@least, @most) }
  if is_finished { :certain(@least) } else { :same_so_far(@least) }
}

// There's a quantity for each grade, unless nothing was found.
pub data Findings { verdict: Verdict, count: Int, quantities: List<Quantity> }

pub spec fn Findings.sum_up(self, purchases: [List<Int>], is_finished: Bool) -> Bool {
  @count == purchases.size
    and @verdict.sums_up(@count, is_finished)
    and (every purchase in purchases { purchase.size == @quantities.size })
    and every grade, quantity in @quantities { quantity.sums_up(purchases, grade, is_finished) }
}

pub fn Tally.findings(self, is_finished: Bool) -> Findings {
  claim result.sum_up(@purchases, is_finished)

  quantities = List.filled_by(@spreads.size, grade => @quantity(grade, is_finished))
  Findings { verdict: @verdict(is_finished), count: @count, quantities }
}

// What the buyer is told holds of all possible purchases, and not just of those that were found.
pub spec fn Findings.are_true_of(self, notebook: Notebook) -> Bool {
  @verdict.is_true_of(notebook) and every grade, quantity in @quantities {
    if @verdict is :partial {
      quantity is not :certain(_)
    } else {
      quantity.is_true_of(notebook, grade)
    }
  }
}

pub spec fn Verdict.is_true_of(self, notebook: Notebook) -> Bool {
  has_one = any purchase: List<Int> { fits(notebook, purchase) }
  has_two = any a: List<Int>, b: List<Int> { fits(notebook, a) and fits(notebook, b) and a != b }
  match self {
    :impossible => not has_one
    :unique => has_one and not has_two
    :several => has_two
    :partial => true
  }
}

spec fn Quantity.is_true_of(self, notebook: Notebook, grade: Int) -> Bool {
  match self {
    :certain(n) => every purchase: List<Int> {
      if fits(notebook, purchase) { purchase.get(grade) == n }
    }
    :same_so_far(_) => false
    :varies(least, most) => least < most
      and (every purchase: List<Int> {
        if fits(notebook, purchase) { purchase.get(grade) is some(n) and least <= n <= most }
      })
      and (any purchase: List<Int> { fits(notebook, purchase) and purchase.get(grade) == least })
      and (any purchase: List<Int> { fits(notebook, purchase) and purchase.get(grade) == most })
  }
}

pub proof fn only_a_whole_list_settles_it(
  findings: Findings,
  tally: Tally,
  notebook: Notebook,
  is_finished: Bool,
) {
  spec purchases = tally.purchases

  require findings.sum_up(purchases, is_finished),
    not is_finished or is_whole_list(notebook, purchases)

  claim findings.are_true_of(notebook)

  if is_finished {
    prove every purchase in purchases {
      fits(notebook, purchase) and purchases.count_of(purchase) == 1
    }

    prove every purchase: List<Int> {
      if fits(notebook, purchase) { purchases.has(purchase) }
    }

    if purchases.size > 1 { prove purchases[..2].count_of(purchases[0]) <= 1 }

    prove findings.verdict.is_true_of(notebook)
  }
}
