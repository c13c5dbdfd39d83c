import ./reader { read_notebook }

test "a column is as wide as its name or its largest quantity, and a row leaves nothing behind" {
  notebook = read_notebook("paid 1000\ngrade a 1 ?\ngrade цагаан 1 ?\ngrade 白 500 ?")
  var listing = Listing(notebook), rows = List<u8>()
  listing.print_row(notebook, [1000, 0, 0], row => rows.extend(row))
  listing.print_row(notebook, [7, 493, 1], row => rows.extend(row))
  expect listing.heading == "   a  цагаан  白\n"
  expect rows.utf8() == "1000       0   0\n   7     493   1\n"
}
