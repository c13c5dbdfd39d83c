part of listing

// A quantity's byte at this many places from its right end.
spec fn digit_at(quantity: Int, place: Int) -> u8 {
  decreases place
  claim result == ' ' or '0' <= result <= '9'

  if place <= 0 { return '0' + u8(max(quantity, 0) % 10) }
  if quantity < 10 { ' ' } else { digit_at(quantity / 10, place - 1) }
}

proof fn digits_are_decimal(quantity: Int, place: Int) {
  require quantity >= 0, place >= 0
  decreases place

  spec digits = decimal(quantity)
  claim digit_at(quantity, place)
    == if place < digits.size { digits[digits.size - 1 - place] } else { ' ' }

  if place > 0 and quantity >= 10 { digits_are_decimal(quantity / 10, place - 1) }
}

proof fn smaller_is_no_longer(smaller: Int, larger: Int) {
  require 0 <= smaller <= larger
  decreases larger
  claim decimal(smaller).size <= decimal(larger).size

  if smaller >= 10 { smaller_is_no_longer(smaller / 10, larger / 10) }
}

proof fn Listing.has_room_for(self, notebook: Notebook, purchase: List<Int>, grade: Int) {
  require @is_for(notebook), fits(notebook, purchase), 0 <= grade < purchase.size
  claim decimal(purchase[grade]).size <= @columns[grade].width

  no_quantity_passes_its_totals(notebook, purchase, grade)
  smaller_is_no_longer(purchase[grade], largest_quantity(notebook, notebook.grades[grade]))
}

proof fn Listing.reads_as_decimal(self, notebook: Notebook, purchase: List<Int>, grade: Int) {
  require @is_for(notebook), fits(notebook, purchase), 0 <= grade < purchase.size

  spec digits = decimal(purchase[grade])
  spec spaces = @columns[grade].end - @start_of(grade) - digits.size
  claim spaces >= if grade == 0 { 0 } else { gap }
  claim @row_of(purchase)[@start_of(grade)..@columns[grade].end]
    == repeated_byte(' ', spaces) + digits

  column = @columns[grade]
  @has_room_for(notebook, purchase, grade)
  prove every at in @start_of(grade)..column.end {
    @byte_of(purchase, at) == (repeated_byte(' ', spaces) + digits)[at - @start_of(grade)]
  } by {
    digits_are_decimal(purchase[grade], column.end - 1 - at)
  }
}

pub proof fn Listing.shows_same_part(self, row: [u8], unknowns: [Unknown], a: [Int], b: [Int]) {
  require @shows_part(row, unknowns, a), agree(unknowns, a, b)
  claim @shows_part(row, unknowns, b)
}

// Rows that lie one after another.
pub proof fn Listing.are_rows(self, bytes: [u8], purchases: [List<Int>]) {
  require bytes.size == purchases.size * @row_size
  require every number, purchase in purchases {
    every at in 0..@row_size { bytes.get(number * @row_size + at) == @byte_of(purchase, at) }
  }

  decreases purchases.size
  claim bytes == @rows_of(purchases)

  if purchases.last() is some(last) {
    count = purchases.size - 1
    @are_rows(bytes[..count * @row_size], purchases[..count])
  }
}
