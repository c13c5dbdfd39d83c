// The table of purchases, with a column for each grade. Rows are printed as they're found, so each
// column is made wide enough for the largest quantity that the notebook allows.
import unicode
import ./notebook { Notebook, fits }

const gap = 2

// `end` is where the column ends in a row.
data Column { width: Size, end: Size }

pub type Listing { pub readonly heading: Text, columns: List<Column>, row: List<u8> }

pub fn Listing.new(notebook: Notebook) -> Listing {
  var names = List<Text>(), columns = List<Column>(), start = 0
  for grade in notebook.grades {
    largest = min(grade.high, grade.most_within(notebook.paid, notebook.weight))
    width = max(unicode.display_width(grade.name), "{largest}".size)
    names.push(unicode.pad_start(grade.name, width))
    columns.push(Column { width, end: start + width })
    start += width + gap
  }

  var row = List.filled(start - gap, u8(' '))
  row.push('\n')
  Listing { heading: names.join(" ".repeat(gap)) + "\n", columns, row }
}

// The bytes in a row, with its newline.
pub fn Listing.row_size(self) -> Size { @row.size }

pub fn Listing.clear(self, edit row: [u8]) {
  row.fill(' ')
  row[@row.size - 1] = '\n'
}

pub fn Listing.write_cell(self, edit row: [u8], grade: Size, quantity: Int) {
  column = @columns[grade]
  write_right_aligned(edit row[column.end - column.width..column.end], quantity)
}

// A purchase that doesn't fit can't be printed here.
pub fn Listing.print_row<E>(
  edit self,
  notebook: Notebook,
  purchase: [Int],
  print: fn([u8]) fails E,
) {
  proved require fits(notebook, purchase)

  for grade, column in @columns {
    write_right_aligned(edit @row[column.end - column.width..column.end], purchase[grade])
  }

  print(@row)
}

fn write_right_aligned(edit cell: [u8], quantity: Int) {
  var rest = quantity, at = cell.size
  loop {
    at -= 1
    cell[at] = '0' + u8(rest % 10)
    rest /= 10
    if rest == 0 { break }
  }

  cell[..at].fill(' ')
}
