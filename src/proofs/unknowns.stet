part of unknowns

proof fn low_ends_leave_room(notebook: Notebook, purchase: [Int], count: Int) {
  require fits(notebook, purchase), 0 <= count <= purchase.size
  claim cost_of_lows(notebook.grades[..count]) <= notebook.paid
  claim weight_of_lows(notebook.grades[..count]) <= notebook.weight

  grades = notebook.grades
  lows_are_least(grades, purchase, count, grades.size)
}

proof fn lows_are_least(grades: [Grade], purchase: [Int], count: Int, size: Int) {
  require 0 <= count <= size <= grades.size, purchase.size == grades.size
  require every i, grade in grades { grade.low <= purchase[i] }
  decreases size
  claim cost_of_lows(grades[..count]) <= range_list(0, size).sum(i => grades[i].price * purchase[i])
  claim weight_of_lows(grades[..count])
    <= range_list(0, size).sum(i => grades[i].unit_weight * purchase[i])

  if size > 0 {
    lows_are_least(grades, purchase, min(count, size - 1), size - 1)
    last = grades[size - 1]
    prove 0 <= last.unit_weight * last.low <= last.unit_weight * purchase[size - 1]
  }
}

spec fn Unknown.stands_for(self, grade: Grade, total: Remainder) -> Bool {
  @price == grade.price
    and @unit_weight == grade.unit_weight
    and @low == grade.low
    and @readings == grade.readings
    and is_span_of(grade, total, @span)
}

// It leaves out only the extra units that the range, the totals or the readings do.
spec fn is_span_of(grade: Grade, total: Remainder, span: Int) -> Bool {
  most = min(grade.high - grade.low, grade.most_within(total.paid, total.weight))
  span <= most and every quantity in grade.low..=grade.low + most {
    if grade.readings.are_matched_by(quantity) { quantity <= grade.low + span }
  }
}

// A purchase is its low ends and its extra units.
proof fn sums_split(
  grades: [Grade],
  unknowns: [Unknown],
  total: Remainder,
  purchase: [Int],
  size: Int,
) {
  require 0 <= size <= grades.size, unknowns.size == grades.size, purchase.size == grades.size
  require every i, unknown in unknowns {
    unknown.slot == i and unknown.stands_for(grades[i], total)
  }

  decreases size
  claim range_list(0, size).sum(i => grades[i].price * purchase[i])
    == cost_of_lows(grades[..size]) + cost_of(unknowns[..size], purchase)
  claim range_list(0, size).sum(i => grades[i].unit_weight * purchase[i])
    == weight_of_lows(grades[..size]) + weight_of(unknowns[..size], purchase)

  if size > 0 { sums_split(grades, unknowns, total, purchase, size - 1) }
}

proof fn one_is_within_sums(unknowns: [Unknown], purchase: [Int], at: Int) {
  require 0 <= at < unknowns.size, every unknown in unknowns { unknown.extra(purchase) >= 0 }
  claim unknowns[at].price * unknowns[at].extra(purchase) <= cost_of(unknowns, purchase)
  claim unknowns[at].unit_weight * unknowns[at].extra(purchase) <= weight_of(unknowns, purchase)
}

proof fn in_grade_order(
  notebook: Notebook,
  unknowns: [Unknown],
  total: Remainder,
  purchase: [Int],
) {
  spec grades = notebook.grades

  require is_remainder_of(notebook, total), unknowns.size == grades.size
  require every i, unknown in unknowns {
    unknown.slot == i and unknown.stands_for(grades[i], total)
  }

  require purchase.size == grades.size, every quantity in purchase { quantity <= Int.max_value() }

  claim fits(notebook, purchase) == solves(unknowns, total, purchase)

  sums_split(grades, unknowns, total, purchase, grades.size)
  if fits(notebook, purchase) {
    prove every at, unknown in unknowns { 0 <= unknown.extra(purchase) <= unknown.span } by {
      one_is_within_sums(unknowns, purchase, at)
    }
  }
}

// The order of the unknowns makes no difference.
pub proof fn still_restates(
  notebook: Notebook,
  before: [Unknown],
  after: [Unknown],
  total: Remainder,
) {
  require restates(notebook, before, total), is_permutation(after, before)
  claim restates(notebook, after, total)

  permutation_size(after, before)
  permutation_has_same_items(after, before)
  permutation_distinct(after, before, unknown => unknown.slot)
  prove every purchase: List<Int> {
    makes_up(after, purchase, total.paid, total.weight)
      == makes_up(before, purchase, total.paid, total.weight)
  }

  prove every purchase: List<Int> {
    match_readings(after, purchase) == match_readings(before, purchase)
  }
}

pub proof fn sums_are_amounts(unknowns: [Unknown], purchase: [Int]) {
  require are_in_range(unknowns, purchase)
  claim cost_of(unknowns, purchase) >= 0 and weight_of(unknowns, purchase) >= 0
}

pub proof fn first_and_rest(unknowns: [Unknown], purchase: [Int], paid: Int, weight: Int) {
  require unknowns.size > 0

  spec first = unknowns[0]
  spec extra = first.extra(purchase)
  claim makes_up(unknowns, purchase, paid, weight)
    == (0 <= extra <= first.span
      and makes_up(
        unknowns[1..],
        purchase,
        paid - first.price * extra,
        weight - first.unit_weight * extra,
      ))
}

pub proof fn splits(unknowns: [Unknown], at: Int, purchase: [Int]) {
  require 0 <= at <= unknowns.size

  spec (front, back) = (unknowns[..at], unknowns[at..])
  claim cost_of(unknowns, purchase) == cost_of(front, purchase) + cost_of(back, purchase)
  claim weight_of(unknowns, purchase) == weight_of(front, purchase) + weight_of(back, purchase)
  claim are_in_range(unknowns, purchase)
    == (are_in_range(front, purchase) and are_in_range(back, purchase))
  claim match_readings(unknowns, purchase)
    == (match_readings(front, purchase) and match_readings(back, purchase))
}

pub proof fn same_sums(unknowns: [Unknown], a: [Int], b: [Int]) {
  require agree(unknowns, a, b)
  claim cost_of(unknowns, a) == cost_of(unknowns, b)
    and weight_of(unknowns, a) == weight_of(unknowns, b)
  claim are_in_range(unknowns, a) == are_in_range(unknowns, b)
  claim match_readings(unknowns, a) == match_readings(unknowns, b)
}

pub proof fn same_purchase(order: [Unknown], total: Remainder, a: [Int], b: [Int]) {
  require is_order(order, total), a.size == order.size, b.size == order.size, agree(order, a, b)
  claim a == b
}

pub proof fn weighs_at_most_spans(unknowns: [Unknown], purchase: [Int]) {
  require are_in_range(unknowns, purchase)
  claim weight_of(unknowns, purchase) <= unknowns.sum(unknown => unknown.unit_weight * unknown.span)
}
