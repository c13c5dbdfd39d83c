part of legible

spec fn has_one_quantity(grade: Grade) -> Bool {
  grade.low == grade.high and grade.readings.are_matched_by(grade.low)
}

// Where the grade at this position comes among those that aren't legible.
spec fn slot_of(grades: [Grade], at: Int) -> Int {
  decreases at
  claim 0 <= result <= max(at, 0)

  grade = grades.get(at - 1) else return 0
  slot_of(grades, at - 1) + Int(not has_one_quantity(grade))
}

// What the legible lots among the first few grades cost and weigh.
spec fn legible_cost(grades: [Grade], count: Int) -> Int {
  decreases count

  grade = grades.get(count - 1) else return 0
  legible_cost(grades, count - 1)
    + if has_one_quantity(grade) { grade.price * grade.low } else { 0 }
}

spec fn legible_weight(grades: [Grade], count: Int) -> Int {
  decreases count

  grade = grades.get(count - 1) else return 0
  legible_weight(grades, count - 1)
    + if has_one_quantity(grade) { grade.unit_weight * grade.low } else { 0 }
}

// These are the grades that aren't legible, among the first few.
spec fn are_others(others: [Grade], grades: [Grade], count: Int) -> Bool {
  others.size == slot_of(grades, count) and every at in 0..count {
    grades.get(at) is some(grade)
      and (has_one_quantity(grade) or others.get(slot_of(grades, at)) == grade)
  }
}

pub spec fn is_rest_of(rest: Notebook, notebook: Notebook) -> Bool {
  grades = notebook.grades
  are_others(rest.grades, grades, grades.size)
    and rest.paid == notebook.paid - legible_cost(grades, grades.size)
    and rest.weight == notebook.weight - legible_weight(grades, grades.size)
}

// A purchase of the rest, with the legible quantities put back.
spec fn whole_of(grades: [Grade], part: [Int]) -> List<Int> {
  opaque

  claim result.size == grades.size and every at, grade in grades {
    result[at]
      == if has_one_quantity(grade) { grade.low } else { part.get(slot_of(grades, at)) else 0 }
  }

  range_list(0, grades.size).map(at => {
    if has_one_quantity(grades[at]) {
      Int(grades[at].low)
    } else {
      part.get(slot_of(grades, at)) else 0
    }
  })
}

// A purchase's first few quantities, without the legible ones.
spec fn part_of(grades: [Grade], whole: [Int], count: Int) -> List<Int> {
  decreases count
  claim result.size == slot_of(grades, count)
  claim every at in 0..count {
    if count <= grades.size and not has_one_quantity(grades[at]) {
      result.get(slot_of(grades, at)) == (whole.get(at) else 0)
    }
  }

  grade = grades.get(count - 1) else return []
  before = part_of(grades, whole, count - 1)
  if has_one_quantity(grade) { before } else { before + [whole.get(count - 1) else 0] }
}

spec fn is_allowed(grade: Grade, quantity: Int) -> Bool {
  grade.low <= quantity <= grade.high and grade.readings.are_matched_by(quantity)
}

// Up to any grade, a purchase of the rest and the whole one say the same.
proof fn agree_so_far(notebook: Notebook, rest: Notebook, part: List<Int>, count: Int) {
  spec grades = notebook.grades

  require is_rest_of(rest, notebook), part.size == rest.grades.size, 0 <= count <= grades.size
  require slot_of(grades, count) <= part.size
  decreases count

  spec whole = whole_of(grades, part)
  spec slots = slot_of(grades, count)
  claim part_of(grades, whole, count) == part[..slots]
  claim (every i in 0..count { is_allowed(grades[i], whole[i]) })
    == every i in 0..slots { is_allowed(rest.grades[i], part[i]) }
  claim range_list(0, count).sum(i => grades[i].price * whole[i])
    == legible_cost(grades, count) + range_list(0, slots).sum(i => rest.grades[i].price * part[i])
  claim range_list(0, count).sum(i => grades[i].unit_weight * whole[i])
    == legible_weight(grades, count)
      + range_list(0, slots).sum(i => rest.grades[i].unit_weight * part[i])

  if count > 0 { agree_so_far(notebook, rest, part, count - 1) }
}

proof fn fits_alike(notebook: Notebook, rest: Notebook, part: List<Int>) {
  require is_rest_of(rest, notebook), part.size == rest.grades.size

  spec whole = whole_of(notebook.grades, part)
  claim fits(notebook, whole) == fits(rest, part)
  claim part_of(notebook.grades, whole, notebook.grades.size) == part

  agree_so_far(notebook, rest, part, notebook.grades.size)
}

// Putting the legible quantities back makes no two purchases the same.
proof fn counts_alike(notebook: Notebook, rest: Notebook, parts: [List<Int>], whole: List<Int>) {
  spec grades = notebook.grades

  require is_rest_of(rest, notebook), every part in parts { part.size == rest.grades.size }
  decreases parts.size

  spec part = part_of(grades, whole, grades.size)
  claim parts.map(each => whole_of(grades, each)).count_of(whole)
    == if whole == whole_of(grades, part) { parts.count_of(part) } else { 0 }

  if parts.last() is some(last) {
    counts_alike(notebook, rest, parts[..parts.size - 1], whole)
    fits_alike(notebook, rest, last)
  }
}

proof fn lists_alike(notebook: Notebook, rest: Notebook, tally: Tally) {
  spec grades = notebook.grades
  spec parts = tally.purchases

  require is_rest_of(rest, notebook), is_part_of_list(rest, parts)

  spec wholes = parts.map(each => whole_of(grades, each))
  claim every each in parts { each.size == rest.grades.size }
  claim is_part_of_list(notebook, wholes)
  claim if is_whole_list(rest, parts) { is_whole_list(notebook, wholes) }

  prove every whole: List<Int> {
    part = part_of(grades, whole, grades.size)
    wholes.count_of(whole)
      == (if whole == whole_of(grades, part) { parts.count_of(part) } else { 0 })
  } by {
    counts_alike(notebook, rest, parts, whole)
  }

  prove every whole: List<Int> {
    part = part_of(grades, whole, grades.size)
    fits(notebook, whole) == (whole == whole_of(grades, part) and fits(rest, part))
  } by {
    fits_alike(notebook, rest, part_of(grades, whole, grades.size))
  }
}
