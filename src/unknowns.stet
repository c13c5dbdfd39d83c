// Restates a notebook for the search. The low end of each range is taken as already bought, so what
// is unknown is how many extra units of each grade there were, counting from 0.
import ./notebook { Amount, Grade, Notebook, fits, most_units }
import ./readings { Readings }

part proofs/unknowns

// The parts of the two totals that haven't been accounted for yet.
pub data Remainder { paid: Amount, weight: Amount }

// The quantity of one grade, or of a pool of like lots that stands in for a grade (lots.stet). It's
// called known if its span is 0.
pub data Unknown {
  // Where its quantity is in a purchase. That's a grade's position in the notebook, or a pool's
  // among the pools.
  slot: Size,
  price: Amount,
  unit_weight: Amount,
  low: Amount = 0,
  span: Amount,  // The most extra units, which never cost or weigh more than the whole remainder.
  readings: Readings = Readings {},
  // About how many of the extras from 1 to `span` it can't have. For a grade, the readings rule out
  // at least this many. For a pool, its lots have too few combinations to make them up.
  ruled_out: Amount = 0,
} where ruled_out <= span

// How many quantities above the lowest are left to choose from. A grade has at most this many.
pub fn Unknown.further_choices(self) -> Amount { @span - @ruled_out }

// Roughly what share of the quantities in range are left to choose from.
pub fn Unknown.share_allowed(self) -> F64 { (F64(@further_choices()) + 1.0) / (F64(@span) + 1.0) }

// It adds to neither total.
pub fn Unknown.is_free(self) -> Bool { @price == 0 and @unit_weight == 0 }

// Returns how many units it takes to use up as much of this as they can. Free ones use up nothing,
// so for those it's 0.
pub fn Unknown.units_in(self, remainder: Remainder) -> Amount {
  claim result == units_within(@price, @unit_weight, remainder.paid, remainder.weight)
  claim @price * result <= remainder.paid and @unit_weight * result <= remainder.weight

  most_units(@price, @unit_weight, remainder.paid, remainder.weight) else 0
}

pub spec fn units_within(price: Int, unit_weight: Int, paid: Int, weight: Int) -> Int {
  if price <= 0 {
    return if unit_weight <= 0 { 0 } else { weight / unit_weight }
  }

  if unit_weight <= 0 { paid / price } else { min(paid / price, weight / unit_weight) }
}

pub spec fn Unknown.extra(self, purchase: [Int]) -> Int { (purchase.get(@slot) else 0) - @low }

pub spec fn are_in_range(unknowns: [Unknown], purchase: [Int]) -> Bool {
  every unknown in unknowns { 0 <= unknown.extra(purchase) <= unknown.span }
}

pub spec fn match_readings(unknowns: [Unknown], purchase: [Int]) -> Bool {
  every unknown in unknowns {
    unknown.readings.are_matched_by(unknown.low + unknown.extra(purchase))
  }
}

pub fn are_allowed(unknowns: [Unknown], purchase: [Int]) -> Bool {
  claim result == match_readings(unknowns, purchase)

  unknowns.all(unknown => unknown.readings.allow(purchase[unknown.slot]))
}

pub spec fn cost_of(unknowns: [Unknown], purchase: [Int]) -> Int {
  unknowns.sum(unknown => unknown.price * unknown.extra(purchase))
}

pub spec fn weight_of(unknowns: [Unknown], purchase: [Int]) -> Int {
  unknowns.sum(unknown => unknown.unit_weight * unknown.extra(purchase))
}

// The purchase's extra units of these grades are in range, and cost and weigh just this much.
pub spec fn makes_up(unknowns: [Unknown], purchase: [Int], paid: Int, weight: Int) -> Bool {
  are_in_range(unknowns, purchase)
    and cost_of(unknowns, purchase) == paid
    and weight_of(unknowns, purchase) == weight
}

pub spec fn agree(unknowns: [Unknown], a: [Int], b: [Int]) -> Bool {
  every unknown in unknowns { unknown.extra(a) == unknown.extra(b) }
}

pub spec fn solves(order: [Unknown], total: Remainder, purchase: [Int]) -> Bool {
  purchase.size == order.size
    and makes_up(order, purchase, total.paid, total.weight)
    and match_readings(order, purchase)
}

// There's one unknown for each grade.
pub spec fn is_order(order: [Unknown], total: Remainder) -> Bool {
  opaque
  order.all_distinct(unknown => unknown.slot)
    and (every unknown in order { unknown.slot < order.size and unknown.is_within(total) })
    and every grade in 0..order.size {
      any unknown in order { unknown.slot == grade }
    }
}

pub spec fn restates(notebook: Notebook, order: [Unknown], total: Remainder) -> Bool {
  order.size == notebook.grades.size
    and is_order(order, total)
    and every purchase: List<Int> { fits(notebook, purchase) == solves(order, total, purchase) }
}

pub spec fn Unknown.is_within(self, total: Remainder) -> Bool {
  @low + @span <= Int.max_value()
    and @price * @span <= total.paid
    and @unit_weight * @span <= total.weight
}

spec fn cost_of_lows(grades: [Grade]) -> Int { grades.sum(grade => grade.price * grade.low) }

spec fn weight_of_lows(grades: [Grade]) -> Int {
  grades.sum(grade => grade.unit_weight * grade.low)
}

pub spec fn is_remainder_of(notebook: Notebook, total: Remainder) -> Bool {
  total.paid == notebook.paid - cost_of_lows(notebook.grades)
    and total.weight == notebook.weight - weight_of_lows(notebook.grades)
}

pub fn Remainder.all_of(notebook: Notebook) -> Remainder {
  Remainder { paid: notebook.paid, weight: notebook.weight }
}

// Takes away the least quantity in a grade's range. Returns none if that costs or weighs too much.
pub fn Remainder.after_low_end(self, grade: Grade) -> Remainder? {
  paid = try Amount.of(@paid - try grade.price.checked_mul(grade.low))
  weight = try Amount.of(@weight - try grade.unit_weight.checked_mul(grade.low))
  Remainder { paid, weight }
}

// Returns none if the low ends alone cost or weigh too much.
pub fn remainder_of(notebook: Notebook) -> Remainder? {
  claim if result is some(total) { is_remainder_of(notebook, total) }
  claim every purchase: List<Int> {
    if fits(notebook, purchase) { result is not none }
  }

  claim never panics

  var left = Remainder.all_of(notebook)
  for at, grade in notebook.grades {
    prove every purchase: List<Int> {
      if fits(notebook, purchase) {
        grade.price * grade.low <= left.paid and grade.unit_weight * grade.low <= left.weight
      }
    } by {
      low_ends_leave_room(notebook, purchase, at + 1)
    }

    left = try left.after_low_end(grade)
  }

  left
}

pub fn unknowns_of(notebook: Notebook, remainder: Remainder) -> List<Unknown> {
  claim if is_remainder_of(notebook, remainder) { restates(notebook, result, remainder) }
  claim never panics

  var unknowns = List<Unknown>()
  for index, grade in notebook.grades {
    invariant every i, unknown in unknowns {
      unknown.slot == i
        and unknown.stands_for(notebook.grades[i], remainder)
        and unknown.is_within(remainder)
    }

    span = span_of(grade, remainder)
    unknowns.push(Unknown {
      slot: index,
      price: grade.price,
      unit_weight: grade.unit_weight,
      low: grade.low,
      span,
      readings: grade.readings,
      ruled_out: grade.readings.ruled_out(grade.low, grade.low + span),
    })
  }

  prove every purchase: List<Int> {
    if is_remainder_of(notebook, remainder) and purchase.size == unknowns.size {
      fits(notebook, purchase) == solves(unknowns, remainder, purchase)
    }
  } by {
    in_grade_order(notebook, unknowns, remainder, purchase)
  }

  unknowns
}

// A span ends on a quantity that the readings allow, or else is 0. So the bounds are tight, and
// only a grade with no span has no further choices.
fn span_of(grade: Grade, remainder: Remainder) -> Amount {
  claim is_span_of(grade, remainder, result)

  most = min(grade.high - grade.low, grade.most_within(remainder.paid, remainder.weight))
  (_, greatest) = grade.readings.ends_in(grade.low, grade.low + most) else return 0
  greatest - grade.low
}

pub fn Remainder.after(self, unknown: Unknown, units: Int) -> Remainder {
  Remainder { paid: @paid - unknown.price * units, weight: @weight - unknown.unit_weight * units }
}

pub const modest_bits = 60

// Returns the most that these can cost and weigh together, if the figures are modest. That means
// that there are no more than 2^60 pairs of a cost and a weight up to those.
pub fn modest_reach(unknowns: [Unknown]) -> Remainder? {
  claim if result is some(reach) {
    reach.weight == unknowns.sum(unknown => unknown.unit_weight * unknown.span)
  }

  var paid = i128(0), weight = i128(0)
  for unknown in unknowns {
    paid += unknown.price * unknown.span
    weight += unknown.unit_weight * unknown.span
  }

  if max(paid, weight) >= 1 << modest_bits or (paid + 1) * (weight + 1) > 1 << modest_bits {
    return none
  }

  Remainder { paid: Int(paid), weight: Int(weight) }
}

// Returns where the longest run at the end starts that has at most this many combinations.
pub fn start_of_last_run(unknowns: [Unknown], most: Int) -> Size {
  var count = 1
  for index, unknown in reverse unknowns {
    if unknown.span >= most / count { return index + 1 }
    count *= unknown.span + 1
  }

  0
}
