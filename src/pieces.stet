// Parts of rows, made ahead of time for every combination of a few grades.
//
// A piece is a row with only those grades filled in. Every digit has the one bit that a space has,
// so the bitwise or of some pieces is a row with all of their quantities.
import ./findings { Spread }
import ./listing { Listing }
import ./notebook { Grade }
import ./unknowns { Remainder, Unknown, sums_of }

// Rows are padded to whole blocks, and joined a block at a time.
pub const block_size = 64
pub type Block = [u8; block_size]

pub fn blocks_in_row(listing: Listing) -> Size { listing.row_size().ceil_div(block_size) }

pub type Pieces {
  unknowns: List<Unknown>,
  pub readonly blocks: List<Block>,  // The first block of every piece, then the second, and so on.
  pub readonly totals: List<Int>,    // What each piece costs and weighs, as `joined` gives it.
}

// Joins money and weight in one number. These add up as their parts do, and differ if their parts
// do, as long as they stay within the reach.
pub fn joined(sum: Remainder, reach: Remainder) -> Int {
  require sum.paid <= reach.paid, sum.weight <= reach.weight

  sum.paid * (reach.weight + 1) + sum.weight
}

pub fn Pieces.new(
  take unknowns: List<Unknown>,
  grades: [Grade],
  listing: Listing,
  reach: Remainder,
) -> Pieces {
  totals = sums_of(unknowns).map(sum => joined(sum, reach))
  var row = List.filled(blocks_in_row(listing) * block_size, u8(0))
  var blocks = List.filled(blocks_in_row(listing) * totals.size, [u8(0); block_size])
  var extras = List.filled(unknowns.size, 0), changed = 0
  listing.clear(edit row)
  for piece in 0..totals.size {
    for position in changed..unknowns.size {
      grade = unknowns[position].grade
      listing.write_cell(edit row, grade, grades[grade].low + extras[position])
    }

    for block in 0..row.size / block_size {
      blocks[block * totals.size + piece].copy_from(row.chunk(block, block_size))
    }

    changed = advance(edit extras, unknowns)
  }

  Pieces { unknowns, blocks, totals }
}

// Moves to the next combination, as an odometer does, and returns the first position that changed.
fn advance(edit extras: [Int], unknowns: [Unknown]) -> Size {
  for position, unknown in reverse unknowns {
    if extras[position] < unknown.span {
      extras[position] += 1
      return position
    }

    extras[position] = 0
  }

  0
}

// Widens each grade's spread of extra units to cover the pieces that were used.
pub fn Pieces.widen(self, edit spreads: [Spread?], is_used: [Bool]) {
  var extras = List.filled(@unknowns.size, 0)
  for piece in 0..@totals.size {
    if is_used[piece] {
      for position, unknown in @unknowns { include(edit spreads[unknown.grade], extras[position]) }
    }

    _ = advance(edit extras, @unknowns)
  }
}

pub fn include(edit spread: Spread?, extra: Int) {
  so_far = spread else Spread { least: extra, most: extra }
  spread = Spread { least: min(so_far.least, extra), most: max(so_far.most, extra) }
}
