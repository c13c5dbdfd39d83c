// Parts of rows, made ahead of time for every combination of a few grades.
//
// A piece is a row with only those grades filled in. Every digit has the one bit that a space has,
// so the bitwise or of some pieces is a row with all of their quantities.
import ./combinations { sums_of }
import ./findings { Spread }
import ./keys { Shift, most_shift }
import ./listing { Listing }
import ./notebook { Grade }
import ./pairs { key_shift, most_items, position_bits }
import ./unknowns { Remainder, Unknown, modest_bits }

// Rows are padded to whole blocks, and joined a block at a time.
pub const block_size = 64
type Block = [u8; block_size]

pub fn blocks_in_row(listing: Listing) -> Size { listing.row_size.ceil_div(block_size) }

// There are pieces for the middle, each pivot, the upper grades and the lower ones.
const run_count = 5

// Every run has room for the most pieces, so that no index needs a guard. Room that isn't used is
// never touched, and takes no memory. The little extra keeps the runs apart in the cache.
const run_room = most_items + 200
const room = run_count * run_room

// Joins money and weight in one number. These add up as their parts do, and differ if their parts
// do, as long as they stay within the reach.
pub type Total = Int where 0 <= it < 1 << modest_bits

pub fn total_of(sum: Remainder, reach: Remainder) -> Total {
  require sum.paid <= reach.paid, sum.weight <= reach.weight

  sum.paid * (reach.weight + 1) + sum.weight
}

pub type Pieces {
  runs: [List<Unknown>; run_count],
  sizes: [Size; run_count],
  totals: List<Total>,
  blocks: List<List<Block>>,  // The first block of every piece, then the second, and so on.
  row_size: Size,
}

pub fn Pieces.new(
  take runs: [List<Unknown>; run_count],
  grades: [Grade],
  listing: Listing,
  reach: Remainder,
) -> Pieces {
  var totals = List<Total>.filled(room, 0), sizes: [Size; run_count] = [0; run_count]
  var blocks = List.filled_by(blocks_in_row(listing), _ => List.filled(room, [u8(0); block_size]))
  var row = List.filled(blocks.size * block_size, u8(0))
  for run, unknowns in runs {
    var extras = List.filled(unknowns.size, 0), changed = 0
    listing.clear(edit row)
    sums = sums_of(unknowns)
    sizes[run] = sums.size
    for piece, sum in sums {
      for position in changed..unknowns.size {
        grade = unknowns[position].grade
        listing.write_cell(edit row, grade, grades[grade].low + extras[position])
      }

      totals[run * run_room + piece] = total_of(sum, reach)
      for block in 0..blocks.size {
        blocks[block][run * run_room + piece].copy_from(row.chunk(block, block_size))
      }

      changed = advance(edit extras, unknowns)
    }
  }

  Pieces { runs, sizes, totals, blocks, row_size: listing.row_size }
}

// Moves to the next combination, as an odometer does, and returns the first position that changed.
fn advance(edit extras: [Int], unknowns: [Unknown]) -> Size {
  for position, unknown in reverse unknowns {
    if extras[position] < unknown.span {
      extras[position] += 1
      return position
    }

    extras[position] = 0
  }

  0
}

// A hit picks a piece from each run. From its top bits down, it has the middle, the first pivot,
// the second pivot in `shift` bits, and the upper and lower grades.
pub type Hit = u64
pub const middle_shift = key_shift + position_bits + most_shift

inline fn picks(hit: Hit, shift: Shift) -> [Int; run_count] {
  pivots = hit >> key_shift
  [
    Int(hit >> middle_shift),
    run_room + Int((pivots >> shift) & (most_items - 1)),
    2 * run_room + Int(pivots & ((u64(1) << shift) - 1) & (most_items - 1)),
    3 * run_room + Int((hit >> position_bits) & (most_items - 1)),
    4 * run_room + Int(hit & (most_items - 1)),
  ]
}

// Which pieces have been in a row.
pub type Used { flags: List<u8> }

pub fn Used.nothing() -> Used { Used { flags: List.filled(room, u8(0)) } }

// Keeps the hits whose pieces add up to the total, and returns how many there are.
pub fn Pieces.keep_fitting(
  self,
  edit hits: [Hit],
  shift: Shift,
  total: Total,
  edit used: Used,
) -> Size {
  totals = @totals[..room]
  edit flags = used.flags[..room]
  var count: Size = 0
  for index in 0..hits.size {
    hit = hits[index]
    picked = picks(hit, shift)
    var sum = 0
    for run in 0..run_count { sum += totals[picked[run]] }
    if sum != total { continue }
    for run in 0..run_count { flags[picked[run]] = 1 }
    hits[count] = hit
    count += 1
  }

  count
}

// Writes a row for each hit. There has to be room for another block after the last.
pub fn Pieces.write_rows(self, hits: [Hit], shift: Shift, stem_row: [u8], edit rows: [u8]) {
  // A row's last block runs into the next row, so the first blocks are written last.
  for block, pieces in reverse @blocks {
    stem = stem_row.chunk(block, block_size)
    write_blocks(hits, shift, stem, pieces, @row_size, edit rows[block * block_size..])
  }
}

simd fn write_blocks(
  hits: [Hit],
  shift: Shift,
  stem: [u8],
  pieces: [Block],
  row_size: Size,
  edit rows: [u8],
) {
  require stem.size == block_size, pieces.size == room

  var start: Block = [0; block_size], at: Size = 0
  start.copy_from(stem)
  for hit in hits {
    picked = picks(hit, shift)
    var text = copy start
    for run in 0..run_count {
      for k in 0..block_size { text[k] |= pieces[picked[run]][k] }
    }

    rows[at..at + block_size].copy_from(text)
    at += row_size
  }
}

// Widens each grade's spread of extra units to cover the pieces that were used.
pub fn Pieces.widen(self, edit spreads: [Spread?], used: Used) {
  for run, unknowns in @runs {
    var extras = List.filled(unknowns.size, 0)
    for flag in used.flags.chunk(run, run_room)[..@sizes[run]] {
      if flag == 1 {
        for position, unknown in unknowns { include(edit spreads[unknown.grade], extras[position]) }
      }

      _ = advance(edit extras, unknowns)
    }
  }
}

pub fn include(edit spread: Spread?, extra: Int) {
  so_far = spread else Spread { least: extra, most: extra }
  spread = Spread { least: min(so_far.least, extra), most: max(so_far.most, extra) }
}
