import ./notebook { Notebook }
import ./reader { read_notebook }

const reach = Remainder { paid: 999, weight: 99 }

// The pieces are for the last grade and the first, whose columns are in different blocks.
fn sample() -> (Notebook, Pieces) {
  notebook = read_notebook(
    "paid 999\nweight 99\ngrade a 5 9..11\ngrade {"b".repeat(60)} 1 ?\ngrade c 7 0..1"
  )

  all = unknowns.unknowns_of(notebook, reach)
  (notebook, Pieces([all[2], all[0]], notebook.grades, Listing(notebook), reach))
}

test "each piece is a row with only its own grades filled in" {
  (notebook, pieces) = sample()
  for piece, (c, a) in [(0, 9), (0, 10), (0, 11), (1, 9), (1, 10), (1, 11)] {
    row = concat([pieces.blocks[piece], pieces.blocks[6 + piece]])
    expect row[..Listing(notebook).row_size()].utf8() == "{"{a}".pad_start(2)}{" ".repeat(64)}{c}\n"
    expect pieces.totals[piece] == (5 * (a - 9) + 7 * c) * 100 + (a - 9) + c
  }
}

test "the spreads cover just the pieces that were used" {
  var spreads: List<Spread?> = [none, none, none]
  sample().1.widen(edit spreads, [false, false, false, false, true, true])
  expect spreads == [Spread { least: 1, most: 2 }, none, Spread { least: 1, most: 1 }]
}
