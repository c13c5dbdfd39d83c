// Parts of rows, made ahead of time for every combination of a few grades.
//
// A piece is a row with only those grades filled in. Every digit has the one bit that a space has,
// so the bitwise or of some pieces is a row with all of their quantities.
import ./combinations {
  extras_in, extras_of, has_one_combination, is_combination, number_of, sums_of, ways,
}
import ./findings { Spread, is_spread }
import ./keys { Shift, most_shift }
import ./listing { Listing }
import ./pairs { key_shift, most_items, position_bits }
import ./unknowns {
  Remainder, Unknown, agree, are_allowed, are_in_range, cost_of, match_readings, modest_bits,
  same_sums, weight_of,
}

part proofs/pieces

// Rows are padded to whole blocks, and joined a block at a time.
pub const block_size = 64
type Block = [u8; block_size]

pub fn blocks_in_row(listing: Listing) -> Size { listing.row_size.ceil_div(block_size) }

// Returns a row with no quantities, padded to whole blocks.
pub fn blank_blocks(listing: Listing) -> List<u8> {
  claim result.size == blocks_in_row(listing) * block_size
  claim every unknowns: List<Unknown> { listing.is_blank_outside(result, unknowns) }

  var row = List.filled(blocks_in_row(listing) * block_size, u8(0))
  listing.clear(edit row)
  row
}

// There are pieces for the middle, each pivot, the upper grades and the lower ones.
pub const run_count = 5

// Every run has room for the most pieces, so that no index needs a guard. Room that isn't used is
// never touched, and takes no memory. The little extra keeps the runs apart in the cache.
const run_room = most_items + 200
const room = run_count * run_room

// Joins money and weight in one number. These add up as their parts do, and differ if their parts
// do, as long as they stay within the reach.
pub type Total = Int where 0 <= it < 1 << modest_bits

// A piece that the readings rule out has this in place of its total, so no row with it adds up.
const out_of_reach = 1 << modest_bits
type PieceTotal = Int where 0 <= it <= out_of_reach

pub fn total_of(sum: Remainder, reach: Remainder) -> Total {
  require sum.paid <= reach.paid, sum.weight <= reach.weight

  sum.paid * (reach.weight + 1) + sum.weight
}

pub spec fn total_for(unknowns: [Unknown], purchase: [Int], reach: Remainder) -> Int {
  cost_of(unknowns, purchase) * (reach.weight + 1) + weight_of(unknowns, purchase)
}

pub type Pieces {
  pub readonly runs: [List<Unknown>; run_count],
  pub readonly listing: Listing,
  pub readonly reach: Remainder,  // The most that the runs can cost and weigh together.
  pub readonly shift: Shift,
  // For each grade of each run, its extra units in each piece.
  extras: List<List<List<u16>>>,
  totals: List<PieceTotal>,
  blocks: List<List<Block>>,  // The first block of every piece, then the second, and so on.
}
  claim has_room(@totals, @blocks, @listing) and @extras.size == run_count
  claim every run, unknowns in @runs {
    ways(unknowns) <= most_items
      and are_extras(@extras[run], unknowns)
      and are_made(@totals, @blocks, run, ways(unknowns), unknowns, @listing, @reach)
  }

pub fn Pieces.new(
  take runs: [List<Unknown>; run_count],
  take listing: Listing,
  reach: Remainder,
  shift: Shift,
) -> Pieces {
  claim result.runs == runs
    and result.listing == listing
    and result.reach == reach
    and result.shift == shift

  extras = runs.map(unknowns => extras_for(unknowns))
  var totals = List<PieceTotal>.filled(room, 0)
  var blocks = List.filled_by(blocks_in_row(listing), _ => List.filled(room, [u8(0); block_size]))
  for run, unknowns in runs {
    invariant every done in 0..run {
      ways(runs[done]) <= most_items
        and are_made(totals, blocks, done, ways(runs[done]), runs[done], listing, reach)
    }

    make_run(edit totals, edit blocks, run, unknowns, extras[run], listing, reach)
  }

  Pieces { runs, listing, reach, shift, extras, totals, blocks }
}

fn extras_for(unknowns: [Unknown]) -> List<List<u16>> {
  claim are_extras(result, unknowns)

  List.filled_by(unknowns.size, position => extras_of(unknowns, position))
}

fn make_run(
  edit totals: [PieceTotal],
  edit blocks: [List<Block>],
  run: Size,
  unknowns: [Unknown],
  extras: [List<u16>],
  listing: Listing,
  reach: Remainder,
) {
  proved require run < run_count, has_room(totals, blocks, listing), are_extras(extras, unknowns)
  claim has_room(totals, blocks, listing) and ways(unknowns) <= most_items
  claim are_made(totals, blocks, run, ways(unknowns), unknowns, listing, reach)
  claim are_same_below(run * run_room, totals, blocks, old totals, old blocks)

  sums = sums_of(unknowns)
  if sums.size > most_items { panic("a layout's runs have no more combinations than this") }
  var row = blank_blocks(listing), quantities = List.filled(listing.grade_count(), 0)
  for piece, sum in sums {
    fill_in(edit quantities, unknowns, extras, piece)
    listing.write_part(edit row, unknowns, quantities)
    prove every purchase: List<Int> {
      if is_combination(unknowns, piece, purchase) { listing.shows_part(row, unknowns, purchase) }
    } by {
      listing.shows_same_part(row, unknowns, quantities, purchase)
    }

    spec (totals_before, blocks_before) = (totals, blocks)
    prove every purchase: List<Int> {
      if is_combination(unknowns, piece, purchase) {
        match_readings(unknowns, purchase) == match_readings(unknowns, quantities)
      }
    }

    total = if are_allowed(unknowns, quantities) { total_of(sum, reach) } else { out_of_reach }
    store(edit totals, edit blocks, run * run_room + piece, total, row)
    prove is_made(totals, blocks, run * run_room + piece, piece, unknowns, listing, reach)
    proof stay_made(
      totals, blocks, totals_before, blocks_before, run, piece, unknowns, listing, reach,
    )
  }
}

fn fill_in(edit quantities: [Int], unknowns: [Unknown], extras: [List<u16>], piece: Size) {
  proved require are_extras(extras, unknowns), piece < ways(unknowns)
  claim every purchase: List<Int> {
    if is_combination(unknowns, piece, purchase) { agree(unknowns, quantities, purchase) }
  }

  for position, unknown in unknowns {
    quantities[unknown.slot] = unknown.low + extras[position][piece]
  }
}

fn store(
  edit totals: [PieceTotal],
  edit blocks: [List<Block>],
  index: Size,
  total: PieceTotal,
  row: [u8],
) {
  proved require totals.size == room, index < room, row.size == blocks.size * block_size
  proved require every pieces in blocks { pieces.size == room }
  claim every pieces in blocks { pieces.size == room }
  claim totals[index] == total and every at, byte in row { byte_in(blocks, index, at) == byte }
  claim are_same_below(index, totals, blocks, old totals, old blocks)

  totals[index] = total
  for block in 0..blocks.size { blocks[block][index].copy_from(row.chunk(block, block_size)) }
}

// A hit picks a piece from each run. From its top bits down, it has the middle, the first pivot,
// the second pivot in `shift` bits, and the upper and lower grades.
pub type Hit = u64
pub const middle_shift = key_shift + position_bits + most_shift

pub inline fn pick(hit: Hit, shift: Shift, run: Int) -> Int {
  claim 0 <= result < most_items

  pivots = hit >> key_shift
  match run {
    0 => Int(hit >> middle_shift)
    1 => Int((pivots >> shift) & (most_items - 1))
    2 => Int(pivots & ((u64(1) << shift) - 1) & (most_items - 1))
    3 => Int((hit >> position_bits) & (most_items - 1))
    else => Int(hit & (most_items - 1))
  }
}

// Returns where each of a hit's pieces is kept.
inline fn picks(hit: Hit, shift: Shift) -> [Int; run_count] {
  claim every run, index in result { index == run * run_room + pick(hit, shift, run) }

  [
    pick(hit, shift, 0),
    run_room + pick(hit, shift, 1),
    2 * run_room + pick(hit, shift, 2),
    3 * run_room + pick(hit, shift, 3),
    4 * run_room + pick(hit, shift, 4),
  ]
}

// The hit's pieces have the purchase's quantities.
pub spec fn Pieces.are_picked(self, hit: Hit, purchase: [Int]) -> Bool {
  every run, unknowns in @runs { is_combination(unknowns, pick(hit, @shift, run), purchase) }
}

pub spec fn Pieces.grades(self) -> [Unknown] {
  @runs[0] + @runs[1] + @runs[2] + @runs[3] + @runs[4]
}

pub spec fn Pieces.total_of_hit(self, hit: Hit) -> Int {
  opaque
  @total_at(hit, 0) + @total_at(hit, 1) + @total_at(hit, 2) + @total_at(hit, 3) + @total_at(hit, 4)
}

// Which pieces have been in a row.
pub type Used { flags: List<u8> }
  claim @flags.size == room

pub spec fn Used.has(self, run: Int, piece: Int) -> Bool { @flags.get(run * run_room + piece) == 1 }

pub fn Used.nothing() -> Used {
  claim every run in 0..run_count {
    every piece in 0..most_items { not result.has(run, piece) }
  }

  Used { flags: List.filled(room, u8(0)) }
}

// Keeps the hits whose pieces add up to the total, and returns how many there are.
pub fn Pieces.keep_fitting(self, edit hits: [Hit], total: Total, edit used: Used) -> Size {
  claim result <= hits.size
  claim every hit: Hit {
    hits[..result].count_of(hit)
      == if @total_of_hit(hit) == total { (old hits).count_of(hit) } else { 0 }
  }

  claim @adds_to_used(used, old used, hits[..result])

  shift = @shift
  totals = @totals[..room]
  edit flags = used.flags[..room]
  var count: Size = 0
  for index in 0..hits.size {
    invariant count <= index
      and every later in index..hits.size { hits[later] == (old hits)[later] }
    invariant every hit: Hit {
      hits[..count].count_of(hit)
        == if @total_of_hit(hit) == total { (old hits)[..index].count_of(hit) } else { 0 }
    }

    // The flags that it has set are those of the hits that it has kept.
    invariant are_flagged(flags, (old used).flags, hits[..count], shift)

    hit = hits[index]
    picked = picks(hit, shift)
    var sum = 0
    for run in 0..run_count { sum += totals[picked[run]] }
    if sum != total { continue }

    spec kept = hits[..count]
    for run in 0..run_count { flags[picked[run]] = 1 }
    hits[count] = hit
    prove hits[..count + 1] == kept + [hit]
    count += 1
  }

  count
}

// Writes a row for each hit. There has to be room for another block after the last.
pub fn Pieces.write_rows(self, hits: [Hit], stem_row: [u8], edit rows: [u8]) {
  claim every number, hit in hits {
    every at in 0..@listing.row_size {
      rows.get(number * @listing.row_size + at) == @joined_byte(hit, stem_row, at)
    }
  }

  // A row's last block runs into the next row, so the first blocks are written last.
  for block in reverse 0..@blocks.size {
    invariant every number, hit in hits {
      every at in block * block_size..@listing.row_size {
        rows.get(number * @listing.row_size + at) == @joined_byte(hit, stem_row, at)
      }
    }

    @write_blocks(hits, block, stem_row, edit rows)
  }
}

simd fn Pieces.write_blocks(self, hits: [Hit], block: Size, stem_row: [u8], edit rows: [u8]) {
  spec offset = block * block_size
  proved require block < @blocks.size
  claim @are_written(rows, old rows, hits, hits.size, stem_row, offset)

  (shift, row_size) = (@shift, @listing.row_size)
  pieces = @blocks[block][..room]
  var start: Block = [0; block_size], at: Size = block * block_size
  start.copy_from(stem_row.chunk(block, block_size))
  for number, hit in hits {
    invariant at == number * row_size + offset
    invariant @are_written(rows, old rows, hits, number, stem_row, offset)

    text = joined(start, pieces, picks(hit, shift))
    rows[at..at + block_size].copy_from(text)
    at += row_size
  }
}

inline fn joined(start: Block, pieces: [Block], picked: [Int; run_count]) -> Block {
  proved require every index in picked { 0 <= index < pieces.size }
  claim every k, byte in result {
    byte
      == start[k]
        | pieces[picked[0]][k]
        | pieces[picked[1]][k]
        | pieces[picked[2]][k]
        | pieces[picked[3]][k]
        | pieces[picked[4]][k]
  }

  var text = copy start
  for k in 0..block_size {
    text[k] = start[k]
      | pieces[picked[0]][k]
      | pieces[picked[1]][k]
      | pieces[picked[2]][k]
      | pieces[picked[3]][k]
      | pieces[picked[4]][k]
  }

  text
}

// The used pieces are just those that these purchases have.
pub spec fn Pieces.are_used_by(self, used: Used, purchases: [List<Int>]) -> Bool {
  opaque
  every run, unknowns in @runs {
    (every purchase in purchases { are_in_range(unknowns, purchase) })
      and every piece in 0..ways(unknowns) {
        used.has(run, piece)
          == any purchase in purchases { is_combination(unknowns, piece, purchase) }
      }
  }
}

// Sets the spread of each grade in the runs, from the pieces that were used.
pub fn Pieces.set_spreads(
  self,
  edit spreads: [Spread],
  used: Used,
  purchases: ProofOnly<List<List<Int>>>,
) {
  proved require @are_used_by(used, purchases), purchases.size > 0
  proved require every purchase in purchases { purchase.size == spreads.size }
  claim every grade, spread in spreads {
    is_spread(purchases, grade, spread.least, spread.most)
      or (spread == (old spreads)[grade] and every unknowns in @runs {
        every unknown in unknowns { unknown.slot != grade }
      })
  }

  for run, unknowns in @runs {
    for position, unknown in unknowns {
      invariant every grade, spread in spreads {
        is_spread(purchases, grade, spread.least, spread.most)
          or (spread == (old spreads)[grade]
            and (every done in 0..run {
              every other in @runs[done] { other.slot != grade }
            })
            and every done in 0..position { unknowns[done].slot != grade })
      }

      extras = @extras[run][position]
      (least, most) = spread_of_flagged(extras, used.flags.chunk(run, run_room)[..extras.size])
      spreads[unknown.slot] = Spread { least: unknown.low + least, most: unknown.low + most }
      proof @spread_is_true(used, purchases, run, position, least, most)
    }
  }
}

simd fn spread_of_flagged(extras: [u16], flags: [u8]) -> (u16, u16) {
  require flags.size == extras.size
  claim is_spread_of_flagged(extras, flags, extras.size, result.0, result.1)

  var least = u16.max_value(), most = u16(0)
  for piece, extra in extras {
    least = min(least, if flags[piece] == 1 { extra } else { u16.max_value() })
    most = max(most, if flags[piece] == 1 { extra } else { 0 })
  }

  (least, most)
}
