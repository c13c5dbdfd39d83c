// Decides what may be said about the purchases that a search has found.
import ./search { Search }

pub data Spread { least: Int, most: Int } where least <= most

// Sums up the purchases without storing them, since there may be millions.
pub type Tally {
  pub readonly count: Int = 0,
  spreads: List<Spread> = [],  // One for each grade, once there's a purchase.
  purchases: ProofOnly<List<List<Int>>> = proof_only([]),
}
  claim @count == @purchases.size
  claim if @count == 0 { @spreads.is_empty() }
  claim every purchase in @purchases { purchase.size == @spreads.size }
  claim every grade, spread in @spreads { is_spread(@purchases, grade, spread.least, spread.most) }

// The grade's quantity is from `least` to `most` in every purchase, and reaches both.
spec fn is_spread(purchases: [List<Int>], grade: Int, least: Int, most: Int) -> Bool {
  (every purchase in purchases { purchase.get(grade) is some(n) and least <= n <= most })
    and (any purchase in purchases { purchase.get(grade) == least })
    and (any purchase in purchases { purchase.get(grade) == most })
}

pub fn Tally.empty() -> Tally { Tally {} }

pub fn Tally.add(edit self, purchase: [Int]) {
  require @count == 0 or purchase.size == @spreads.size
  claim @purchases == old @purchases + [purchase]

  if @count == 0 {
    @spreads = purchase.map(quantity => Spread { least: quantity, most: quantity })
  } else {
    for grade, quantity in purchase {
      spread = @spreads[grade]
      @spreads[grade] = Spread {
        least: min(spread.least, quantity),
        most: max(spread.most, quantity),
      }
    }
  }

  @count += 1
  @purchases = proof_only(@purchases + [purchase])
}

pub type Verdict = impossible | unique | several | partial

pub fn Tally.verdict(self, search: Search) -> Verdict {
  claim (result is :partial) == (not search.is_finished())
  claim (result is :unique) == (search.is_finished() and @purchases.size == 1)
  claim (result is :impossible) == (search.is_finished() and @purchases.size == 0)

  if search.is_finished() { final_verdict(@count) } else { :partial }
}

fn final_verdict(count: Int) -> Verdict {
  match count {
    0 => :impossible
    1 => :unique
    else => :several
  }
}

pub type Quantity = certain(Int) | same_so_far(Int) | varies(least: Int, most: Int)

pub fn Tally.quantity(self, grade: Size, search: Search) -> Quantity {
  require grade < @spreads.size
  claim match result {
    :certain(n) => search.is_finished() and every purchase in @purchases { purchase[grade] == n }
    :same_so_far(n) => not search.is_finished()
      and every purchase in @purchases { purchase[grade] == n }
    :varies(least, most) => least < most and is_spread(@purchases, grade, least, most)
  }

  @spreads[grade].quantity(search.is_finished())
}

fn Spread.quantity(self, is_finished: Bool) -> Quantity {
  if @least < @most { return :varies(@least, @most) }
  if is_finished { :certain(@least) } else { :same_so_far(@least) }
}

// There's a quantity for each grade, unless nothing was found.
pub data Findings { verdict: Verdict, count: Int, quantities: List<Quantity> }

pub fn Tally.findings(self, search: Search) -> Findings {
  quantities = List.filled_by(@spreads.size, grade => @quantity(grade, search))
  Findings { verdict: @verdict(search), count: @count, quantities }
}

// For a lookup, which always runs to its end.
pub fn Findings.of_whole_list(count: Int, spreads: [Spread]) -> Findings {
  quantities = spreads.map(spread => spread.quantity(is_finished: true))
  Findings { verdict: final_verdict(count), count, quantities }
}
