// What the buyer's notebook says, and what it means for a purchase to fit it.
//
// Every figure here is a whole number. Prices share one scale with the amount paid, and unit
// weights share another with the total weight.
import ./readings { Readings }

pub type Amount = Int where it >= 0

pub data Grade {
  name: Text,
  price: Amount,
  unit_weight: Amount,
  low: Amount,  // The plausible quantities, including both ends.
  high: Amount,
  readings: Readings = Readings {},
} where low <= high

// Its range and its readings leave just one quantity.
pub fn Grade.is_legible(self) -> Bool { @low == @high and @readings.allow(@low) }

// Returns the most units at this price and unit weight that cost and weigh no more than this.
// Returns none if they're free, since neither total limits them then.
pub fn most_units(price: Amount, unit_weight: Amount, paid: Amount, weight: Amount) -> Amount? {
  if price == 0 and unit_weight == 0 { return none }
  by_price = if price > 0 { paid / price } else { Int.max_value() }
  if unit_weight > 0 { min(by_price, weight / unit_weight) } else { by_price }
}

// The totals allow no larger quantity, whatever the range says. They allow any of a free grade.
pub fn Grade.most_within(self, paid: Amount, weight: Amount) -> Amount {
  most_units(@price, @unit_weight, paid, weight) else Int.max_value()
}

// If there's no total weight, `weight` and every unit weight are 0, which any purchase satisfies.
pub data Notebook { grades: List<Grade>, paid: Amount, weight: Amount } where grades.size > 0

// A purchase has one quantity for each grade, in the notebook's order.
pub spec fn fits(notebook: Notebook, purchase: [Int]) -> Bool {
  grades = notebook.grades
  purchase.size == grades.size
    and (every i, grade in grades { grade.low <= purchase[i] <= grade.high })
    and (every i, grade in grades { grade.readings.are_matched_by(purchase[i]) })
    and range_list(0, grades.size).sum(i => grades[i].price * purchase[i]) == notebook.paid
    and range_list(0, grades.size).sum(i => grades[i].unit_weight * purchase[i]) == notebook.weight
}

// Every purchase in the list fits, and none is there twice.
pub spec fn is_part_of_list(notebook: Notebook, purchases: [List<Int>]) -> Bool {
  every purchase: List<Int> {
    purchases.count_of(purchase) <= Int(fits(notebook, purchase))
  }
}

// The list has each purchase that fits just once, and has no other.
pub spec fn is_whole_list(notebook: Notebook, purchases: [List<Int>]) -> Bool {
  every purchase: List<Int> {
    purchases.count_of(purchase) == Int(fits(notebook, purchase))
  }
}

pub fn Notebook.allows(self, purchase: [Int]) -> Bool {
  claim result == fits(self, purchase)
  claim never panics

  if purchase.size != @grades.size { return false }
  var paid = i128(0), weight = i128(0)
  for i, grade in @grades {
    invariant paid == range_list(0, i).sum(k => @grades[k].price * purchase[k])
    invariant weight == range_list(0, i).sum(k => @grades[k].unit_weight * purchase[k])

    quantity = purchase[i]
    if quantity < grade.low or quantity > grade.high { return false }
    if not grade.readings.allow(quantity) { return false }
    paid += i128(grade.price) * quantity
    weight += i128(grade.unit_weight) * quantity

    // Stopping here keeps the sums within 128 bits.
    if paid > @paid or weight > @weight { return false }
  }

  paid == @paid and weight == @weight
}

pub proof fn no_quantity_passes_its_totals(notebook: Notebook, purchase: List<Int>, at: Int) {
  require fits(notebook, purchase), 0 <= at < purchase.size
  claim purchase[at] <= notebook.grades[at].most_within(notebook.paid, notebook.weight)

  // No grade costs more than the whole purchase.
  prove notebook.grades[at].price * purchase[at] <= notebook.paid

  // Nor does one weigh more.
  prove notebook.grades[at].unit_weight * purchase[at] <= notebook.weight
}
