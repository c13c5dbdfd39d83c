import ./reader { read_notebook }

const reach = Remainder { paid: 999, weight: 99 }

// The lower grades are c and then a, whose columns are in different blocks. The middle is d.
fn sample() -> (Listing, Pieces) {
  grades = "grade a 5 9..11\ngrade {"b".repeat(60)} 1 ?\ngrade c 7 0..1\ngrade d 3 4..5"
  notebook = read_notebook("paid 999\nweight 99\n{grades}")
  [a, _, c, d] = unknowns.unknowns_of(notebook, reach) else panic("there are four")
  listing = Listing(notebook)
  (listing, Pieces([[d], [], [], [], [c, a]], listing, reach, shift: 0))
}

fn hit(middle: u64, lower: u64) -> Hit { (middle << middle_shift) | lower }

test "a row has the stem's quantities, and those of each piece" {
  (listing, pieces) = sample()
  var stem_row = [u8(0); 2 * block_size], rows = List.filled(3 * listing.row_size, u8(0))
  listing.clear(edit stem_row)
  listing.write_part(
    edit stem_row,
    [Unknown { slot: 1, price: 1, unit_weight: 1, span: 99 }],
    [0, 8, 0, 0],
  )
  pieces.write_rows([hit(0, 5), hit(1, 0)], stem_row, edit rows)
  gap = " ".repeat(61)
  expect rows[..2 * listing.row_size].utf8() == "11{gap}8  1  4\n 9{gap}8  0  5\n"
}

test "only a hit that matches both totals is kept, and counts toward the spreads" {
  (_, pieces) = sample()
  var hits = [hit(0, 0), hit(0, 2), hit(1, 3), hit(1, 1)], used = Used.nothing()
  total = total_of(Remainder { paid: 10, weight: 2 }, reach)
  expect pieces.keep_fitting(edit hits, total, edit used) == 2
  expect hits[..2] == [hit(0, 2), hit(1, 3)]
  expect pieces.keep_fitting(edit hits, total + each(-100, -1, 1, 100), edit used) == 0

  untouched = Spread { least: 8, most: 8 }
  var spreads = List.filled(4, untouched)
  pieces.set_spreads(edit spreads, used, proof_only([[11, 8, 0, 4], [9, 8, 1, 5]]))
  expect spreads == [
    Spread { least: 9, most: 11 },
    untouched,
    Spread { least: 0, most: 1 },
    Spread { least: 4, most: 5 },
  ]
}
