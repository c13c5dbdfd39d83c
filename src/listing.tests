import ./reader { read_notebook }

test "a column is as wide as its name or its largest quantity, and a row leaves nothing behind" {
  notebook = read_notebook("paid 1000\ngrade a 1 ?\ngrade цагаан 1 ?\ngrade 白 500 ?")
  listing = Listing(notebook)
  var row = listing.blank_row(), rows = List<u8>()
  for purchase in [[1000, 0, 0], [7, 493, 1]] {
    listing.write_row(edit row, notebook, purchase)
    rows.extend(row)
  }

  expect listing.heading == "   a  цагаан  白\n"
  expect rows.utf8() == "1000       0   0\n   7     493   1\n"
}
