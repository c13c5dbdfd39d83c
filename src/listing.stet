// The table of purchases, with a column for each grade. Rows are printed as they're found, so each
// column is made wide enough for the largest quantity that the notebook allows.
import unicode
import ./notebook { Amount, Grade, Notebook, fits, no_quantity_passes_its_totals }

import ./unknowns { Unknown, agree }

part proofs/listing

const gap = 2

// A brief report has no table, so its purchases are only tallied.
pub type Style = full | brief

// `end` is where the column ends in a row.
data Column { width: Size, end: Size }

// A row's size includes its newline.
pub type Listing { pub readonly heading: Text, columns: List<Column>, pub readonly row_size: Size }
  claim are_side_by_side(@columns) and @columns.size > 0
  claim @row_size == @columns[@columns.size - 1].end + 1

spec fn are_side_by_side(columns: [Column]) -> Bool {
  every j, column in columns {
    column.end - column.width == (if j == 0 { 0 } else { columns[j - 1].end + gap })
      and every i in 0..j { columns[i].end + gap <= column.end - column.width }
  }
}

// There's a column for each grade, with room for its largest quantity.
pub spec fn Listing.is_for(self, notebook: Notebook) -> Bool {
  @columns.size == notebook.grades.size and every at, grade in notebook.grades {
    decimal(largest_quantity(notebook, grade)).size <= @columns[at].width
  }
}

pub spec fn Listing.grade_at(self, at: Int) -> Int? {
  opaque

  claim if result is some(grade) { 0 <= grade < @columns.size and at < @row_size - 1 }

  @columns.find_where(column => column.end - column.width <= at < column.end)
}

pub spec fn Listing.blank_at(self, at: Int) -> u8 {
  if at == @row_size - 1 { '\n' } else { ' ' }
}

// The byte at this place in a row, if its column has this quantity.
pub spec fn Listing.byte_for(self, quantity: Int, at: Int) -> u8 {
  claim if @grade_at(at) is none {
    result == @blank_at(at)
  } else {
    result == ' ' or '0' <= result <= '9'
  }

  grade = @grade_at(at) else return @blank_at(at)
  digit_at(quantity, @columns[grade].end - 1 - at)
}

pub spec fn Listing.byte_of(self, purchase: [Int], at: Int) -> u8 {
  @byte_for(purchase.get(@grade_at(at) else 0) else 0, at)
}

pub spec fn Listing.row_of(self, purchase: [Int]) -> [u8] {
  opaque

  claim result.size == @row_size and every at, byte in result { byte == @byte_of(purchase, at) }

  range_list(0, @row_size).map(at => @byte_of(purchase, at))
}

pub spec fn Listing.rows_of(self, purchases: [List<Int>]) -> [u8] {
  purchases.flat_map(purchase => @row_of(purchase))
}

// There's no heading unless there's a row.
pub spec fn Listing.table_of(self, purchases: [List<Int>]) -> [u8] {
  if purchases.size == 0 { [] } else { @heading.bytes + @rows_of(purchases) }
}

spec fn Listing.start_of(self, grade: Int) -> Int {
  if 0 < grade <= @columns.size { @columns[grade - 1].end } else { 0 }
}

// A row has each quantity's decimal digits in turn, with only spaces between, and then a newline.
pub proof fn a_row_shows_its_purchase(listing: Listing, notebook: Notebook, purchase: List<Int>) {
  require listing.is_for(notebook), fits(notebook, purchase)

  spec row = listing.row_of(purchase)
  claim every grade, quantity in purchase {
    cell = row[listing.start_of(grade)..listing.start_of(grade + 1)]
    spaces = cell.size - decimal(quantity).size
    cell == repeated_byte(' ', spaces) + decimal(quantity) and (grade == 0 or spaces > 0)
  } by {
    listing.reads_as_decimal(notebook, purchase, grade)
  }

  claim row[listing.start_of(purchase.size)..] == "\n"
}

fn largest_quantity(notebook: Notebook, grade: Grade) -> Int {
  min(grade.high, grade.most_within(notebook.paid, notebook.weight))
}

// A brief list's rows are never printed, so their columns leave no room for names.
pub fn Listing.new(notebook: Notebook, style: Style = :full) -> Listing {
  claim result.is_for(notebook)

  var names = List<Text>(), columns = List<Column>(), start = 0
  for at, grade in notebook.grades {
    invariant columns.size == at and are_side_by_side(columns)
    invariant start == if at == 0 { 0 } else { columns[at - 1].end + gap }

    name: Str = if style is :full { grade.name } else { "" }
    width = max(unicode.display_width(name), "{largest_quantity(notebook, grade)}".size)
    names.push(unicode.pad_start(name, width))
    columns.push(Column { width, end: start + width })
    start += width + gap
  }

  Listing { heading: names.join(" ".repeat(gap)) + "\n", columns, row_size: start - gap + 1 }
}

pub fn Listing.grade_count(self) -> Size { @columns.size }

pub fn Listing.clear(self, edit row: [u8]) {
  claim every at in 0..@row_size { row[at] == @blank_at(at) }

  row.fill(' ')
  row[@row_size - 1] = '\n'
}

fn Listing.write_cell(self, edit row: [u8], grade: Size, quantity: Amount) {
  require row.size >= @row_size
  claim every at in 0..@row_size {
    row[at] == if @grade_at(at) == grade { @byte_for(quantity, at) } else { (old row)[at] }
  }

  column = @columns[grade]
  write_right_aligned(edit row[column.end - column.width..column.end], quantity)
}

// Rewrites a row, which may be blank or show another purchase. A purchase that doesn't fit can't be
// given a row here.
pub fn Listing.write_row(self, edit row: [u8], notebook: Notebook, purchase: [Int]) {
  proved require fits(notebook, purchase), @is_for(notebook), @has_blank_gaps(row)
  claim row == @row_of(purchase) and @has_blank_gaps(row)
  claim never panics

  for grade in 0..@columns.size {
    proof @has_room_for(notebook, purchase, grade)
    @write_cell(edit row, grade, purchase[grade])
  }
}

pub spec fn Listing.has_blank_gaps(self, row: [u8]) -> Bool {
  row.size == @row_size and every at, byte in row {
    if @grade_at(at) is none { byte == @blank_at(at) }
  }
}

pub fn Listing.blank_row(self) -> List<u8> {
  claim @has_blank_gaps(result)

  var row = List.filled(@row_size, u8(0))
  @clear(edit row)
  row
}

// The byte at this place in a row that only has these grades filled in.
pub spec fn Listing.byte_of_part(self, unknowns: [Unknown], purchase: [Int], at: Int) -> u8 {
  if @is_among(unknowns, at) { @byte_of(purchase, at) } else { @blank_at(at) }
}

spec fn Listing.is_among(self, unknowns: [Unknown], at: Int) -> Bool {
  @grade_at(at) is some(grade) and any unknown in unknowns { unknown.slot == grade }
}

pub spec fn Listing.shows_part(self, row: [u8], unknowns: [Unknown], purchase: [Int]) -> Bool {
  row.size >= @row_size
    and every at in 0..@row_size { row[at] == @byte_of_part(unknowns, purchase, at) }
}

pub spec fn Listing.is_blank_outside(self, row: [u8], unknowns: [Unknown]) -> Bool {
  row.size >= @row_size
    and every at in 0..@row_size { @is_among(unknowns, at) or row[at] == @blank_at(at) }
}

// Rewrites just these grades' quantities, in a row that has no others.
pub fn Listing.write_part(self, edit row: [u8], unknowns: [Unknown], purchase: [Int]) {
  proved require @is_blank_outside(row, unknowns)
  claim @is_blank_outside(row, unknowns) and @shows_part(row, unknowns, purchase)

  for position, unknown in unknowns {
    invariant every at in 0..@row_size {
      if @is_among(unknowns[..position], at) { row[at] == @byte_of(purchase, at) }
    }

    @write_cell(edit row, unknown.slot, purchase[unknown.slot])
  }
}

fn write_right_aligned(edit cell: [u8], quantity: Amount) {
  claim every at, byte in cell { byte == digit_at(quantity, cell.size - 1 - at) }

  var rest = quantity, at = cell.size
  loop {
    invariant rest >= 0 and at <= cell.size
    invariant decimal(quantity).size == decimal(rest).size + cell.size - at
    invariant every left in 0..at {
      digit_at(rest, at - 1 - left) == digit_at(quantity, cell.size - 1 - left)
    }

    at -= 1
    cell[at] = '0' + u8(rest % 10)
    rest /= 10
    if rest == 0 { break }
  }

  cell[..at].fill(' ')
}
