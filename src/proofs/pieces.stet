part of pieces

spec fn has_room(totals: [PieceTotal], blocks: [List<Block>], listing: Listing) -> Bool {
  totals.size == room
    and blocks.size == blocks_in_row(listing)
    and every pieces in blocks { pieces.size == room }
}

spec fn are_extras(extras: [List<u16>], unknowns: [Unknown]) -> Bool {
  extras.size == unknowns.size and every position, column in extras {
    column.size == ways(unknowns)
      and every piece, extra in column { extra == extras_in(unknowns, piece)[position] }
  }
}

spec fn byte_in(blocks: [List<Block>], index: Int, at: Int) -> u8 {
  if at < 0 or at / block_size >= blocks.size { return 0 }
  block = blocks[at / block_size].get(index) else return 0
  block[at % block_size]
}

spec fn kept_total(unknowns: [Unknown], purchase: [Int], reach: Remainder) -> Int {
  if match_readings(unknowns, purchase) {
    total_for(unknowns, purchase, reach)
  } else {
    out_of_reach
  }
}

// The total and the text that are kept at this index are those of this combination.
spec fn is_made(
  totals: [PieceTotal],
  blocks: [List<Block>],
  index: Int,
  piece: Int,
  unknowns: [Unknown],
  listing: Listing,
  reach: Remainder,
) -> Bool {
  opaque
  every purchase: List<Int> {
    if is_combination(unknowns, piece, purchase) {
      totals.get(index) is some(total)
        and total == kept_total(unknowns, purchase, reach)
        and every at in 0..listing.row_size {
          byte_in(blocks, index, at) == listing.byte_of_part(unknowns, purchase, at)
        }
    }
  }
}

spec fn are_made(
  totals: [PieceTotal],
  blocks: [List<Block>],
  run: Int,
  count: Int,
  unknowns: [Unknown],
  listing: Listing,
  reach: Remainder,
) -> Bool {
  every piece in 0..count {
    is_made(totals, blocks, run * run_room + piece, piece, unknowns, listing, reach)
  }
}

spec fn are_same_below(
  end: Int,
  totals: [PieceTotal],
  blocks: [List<Block>],
  old_totals: [PieceTotal],
  old_blocks: [List<Block>],
) -> Bool {
  blocks.size == old_blocks.size and every index in 0..end {
    totals.get(index) == old_totals.get(index)
      and every number, pieces in blocks { pieces.get(index) == old_blocks[number].get(index) }
  }
}

proof fn stay_made(
  totals: [PieceTotal],
  blocks: [List<Block>],
  old_totals: [PieceTotal],
  old_blocks: [List<Block>],
  run: Int,
  count: Int,
  unknowns: [Unknown],
  listing: Listing,
  reach: Remainder,
) {
  require run >= 0, are_made(old_totals, old_blocks, run, count, unknowns, listing, reach)
  require are_same_below(run * run_room + count, totals, blocks, old_totals, old_blocks)
  claim every piece in 0..count {
    is_made(totals, blocks, run * run_room + piece, piece, unknowns, listing, reach)
  }
}

spec fn Pieces.total_at(self, hit: Hit, run: Int) -> Int {
  require 0 <= run < run_count

  @totals[run * run_room + pick(hit, @shift, run)]
}

pub proof fn Pieces.sums_of_runs(self, purchase: [Int]) {
  claim cost_of(@grades(), purchase)
    == cost_of(@runs[0], purchase)
      + cost_of(@runs[1], purchase)
      + cost_of(@runs[2], purchase)
      + cost_of(@runs[3], purchase)
      + cost_of(@runs[4], purchase)
  claim weight_of(@grades(), purchase)
    == weight_of(@runs[0], purchase)
      + weight_of(@runs[1], purchase)
      + weight_of(@runs[2], purchase)
      + weight_of(@runs[3], purchase)
      + weight_of(@runs[4], purchase)
  claim are_in_range(@grades(), purchase)
    == every unknowns in @runs { are_in_range(unknowns, purchase) }
  claim match_readings(@grades(), purchase)
    == every unknowns in @runs { match_readings(unknowns, purchase) }
}

proof fn Pieces.has_made(self, hit: Hit, purchase: List<Int>, run: Int) {
  require 0 <= run < run_count, @are_picked(hit, purchase)

  spec index = run * run_room + pick(hit, @shift, run)
  claim @total_at(hit, run) == kept_total(@runs[run], purchase, @reach)
  claim every at in 0..@listing.row_size {
    byte_in(@blocks, index, at) == @listing.byte_of_part(@runs[run], purchase, at)
  }

  prove is_made(@totals, @blocks, index, pick(hit, @shift, run), @runs[run], @listing, @reach)
}

pub proof fn Pieces.add_up(self, hit: Hit, purchase: List<Int>) {
  require @are_picked(hit, purchase)
  claim if match_readings(@grades(), purchase) {
    @total_of_hit(hit) == total_for(@grades(), purchase, @reach)
  } else {
    @total_of_hit(hit) >= out_of_reach
  }

  @sums_of_runs(purchase)
  prove every run in 0..run_count {
    @total_at(hit, run) == kept_total(@runs[run], purchase, @reach)
  } by {
    @has_made(hit, purchase, run)
  }
}

spec fn are_flagged(flags: [u8], old_flags: [u8], hits: [Hit], shift: Shift) -> Bool {
  every run in 0..run_count {
    every piece in 0..most_items {
      (flags.get(run * run_room + piece) == 1)
        == (old_flags.get(run * run_room + piece) == 1
          or any hit in hits { pick(hit, shift, run) == piece })
    }
  }
}

pub spec fn Pieces.adds_to_used(self, used: Used, before: Used, hits: [Hit]) -> Bool {
  opaque
  are_flagged(used.flags, before.flags, hits, @shift)
}

pub proof fn Pieces.use_more(
  self,
  used: Used,
  before: Used,
  hits: [Hit],
  earlier: [List<Int>],
  added: [List<Int>],
) {
  require @are_used_by(before, earlier), @adds_to_used(used, before, hits)
  require added.size == hits.size, every number, hit in hits { @are_picked(hit, added[number]) }
  claim @are_used_by(used, earlier + added)

  prove every run, unknowns in @runs {
    every number, hit in hits {
      every piece in 0..ways(unknowns) {
        are_in_range(unknowns, added[number])
          and (pick(hit, @shift, run) == piece) == is_combination(unknowns, piece, added[number])
      }
    }
  } by {
    has_one_combination(unknowns, piece, added[number])
  }

  prove every run, unknowns in @runs {
    every piece in 0..ways(unknowns) {
      (any hit in hits { pick(hit, @shift, run) == piece })
        == any purchase in added { is_combination(unknowns, piece, purchase) }
    }
  }
}

spec fn Pieces.byte_at(self, hit: Hit, run: Int, at: Int) -> u8 {
  require 0 <= run < run_count

  byte_in(@blocks, run * run_room + pick(hit, @shift, run), at)
}

pub spec fn Pieces.joined_byte(self, hit: Hit, stem_row: [u8], at: Int) -> u8 {
  opaque
  (stem_row.get(at) else 0)
    | @byte_at(hit, 0, at)
    | @byte_at(hit, 1, at)
    | @byte_at(hit, 2, at)
    | @byte_at(hit, 3, at)
    | @byte_at(hit, 4, at)
}

// The first `count` rows have their blocks at this offset, and every row keeps its later bytes.
spec fn Pieces.are_written(
  self,
  rows: [u8],
  old_rows: [u8],
  hits: [Hit],
  count: Int,
  stem_row: [u8],
  offset: Int,
) -> Bool {
  every number, hit in hits {
    every at in offset..@listing.row_size {
      index = number * @listing.row_size + at
      if at >= offset + block_size {
        rows.get(index) == old_rows.get(index)
      } else {
        number >= count or rows.get(index) == @joined_byte(hit, stem_row, at)
      }
    }
  }
}

// If every grade is in the stem or in a run, the pieces and the stem make the purchase's row.
pub proof fn Pieces.join_into_row(
  self,
  hit: Hit,
  purchase: List<Int>,
  stem: [Unknown],
  stem_row: [u8],
  at: Int,
) {
  require @are_picked(hit, purchase),
    @listing.shows_part(stem_row, stem, purchase),
    0 <= at < @listing.row_size
  require every grade in 0..@listing.grade_count() {
    any unknown in stem + @grades() { unknown.slot == grade }
  }

  claim @joined_byte(hit, stem_row, at) == @listing.byte_of(purchase, at)

  (whole, blank) = (@listing.byte_of(purchase, at), @listing.blank_at(at))
  prove every run in 0..run_count {
    @byte_at(hit, run, at) == @listing.byte_of_part(@runs[run], purchase, at)
  } by {
    @has_made(hit, purchase, run)
  }

  bytes = [
    stem_row[at],
    @byte_at(hit, 0, at),
    @byte_at(hit, 1, at),
    @byte_at(hit, 2, at),
    @byte_at(hit, 3, at),
    @byte_at(hit, 4, at),
  ]
  prove every byte in bytes { byte == whole or byte == blank }
  prove bytes.has(whole)

  or_keeps_whole(bytes, whole, blank)
}

proof fn or_keeps_whole(bytes: [u8; 6], whole: u8, blank: u8) {
  require whole | blank == whole,
    bytes.has(whole),
    every byte in bytes { byte == whole or byte == blank }
  claim bytes[0] | bytes[1] | bytes[2] | bytes[3] | bytes[4] | bytes[5] == whole
}

// These are the least and most extra units among the first `count` pieces that are flagged.
spec fn is_spread_of_flagged(
  extras: [u16],
  flags: [u8],
  count: Int,
  least: Int,
  most: Int,
) -> Bool {
  0 <= count <= extras.size
    and extras.size == flags.size
    and (every piece in 0..count {
      if flags[piece] == 1 { least <= extras[piece] <= most }
    })
    and (least == u16.max_value()
      or any piece in 0..count { flags[piece] == 1 and extras[piece] == least })
    and (most == 0 or any piece in 0..count { flags[piece] == 1 and extras[piece] == most })
}

proof fn Pieces.spread_is_true(
  self,
  used: Used,
  purchases: [List<Int>],
  run: Int,
  position: Int,
  least: u16,
  most: u16,
) {
  require 0 <= run < run_count,
    0 <= position < @runs[run].size,
    @are_used_by(used, purchases),
    purchases.size > 0

  spec unknown = @runs[run][position]
  spec extras = @extras[run][position]
  spec flags = used.flags[run * run_room..run * run_room + extras.size]

  require every purchase in purchases { unknown.slot < purchase.size }
  require is_spread_of_flagged(extras, flags, extras.size, least, most)

  claim is_spread(purchases, unknown.slot, unknown.low + least, unknown.low + most)

  unknowns = @runs[run]

  prove every purchase in purchases { least <= unknown.extra(purchase) <= most } by {
    piece = number_of(unknowns, purchase)
    has_one_combination(unknowns, piece, purchase)
  }
}
