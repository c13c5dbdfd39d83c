// Lists the same purchases as the search, in the same order, by looking the last grades up in a
// table. layout.stet names the runs of grades.
//
// What a stem and a middle leave of the totals has a key. Take away the key of a pair from the
// table, and if the pivots can make up the rest, their quantities are left. So the pairs that can
// complete a purchase lie together in the table, in a window as wide as the pivots' ranges.
import arrays
import ./findings { Spread }
import ./keys { Key, Keying, Pivots }
import ./layout { Layout }
import ./listing { Listing }
import ./notebook { Grade }
import ./pairs { Pairs, key_shift, most_items, position_bits }
import ./pieces { Block, Pieces, block_size, blocks_in_row, include, joined }
import ./unknowns { Remainder, Unknown, modest_reach, sums_of }
import ./walk { Walk }

pub type Lookup {
  grades: List<Grade>,
  listing: Listing,
  stem: List<Unknown>,
  reach: Remainder,        // The most that the grades after the stem can cost and weigh.
  inner_reach: Remainder,  // The same for those after the middle.
  keying: Keying,
  middles: List<Middle>,
  table: Pairs,         // Its keys are negated, so that the pivots' quantities rise along it.
  pieces: [Pieces; 5],  // For the middle, each pivot, and the upper and lower grades.
}

data Middle { sum: Remainder, key: Key }

// Returns none if the grades can't be given keys.
pub fn Lookup.new(grades: [Grade], listing: Listing, order: [Unknown], layout: Layout) -> Lookup? {
  Layout { middle, pivots, upper, lower } = layout
  reach = try modest_reach(order[middle..])
  keying = try Keying.new(Pivots.of(order[pivots..upper]), order[middle..])
  middle_keys = keying.keys(order[middle..pivots])
  middle_sums = sums_of(order[middle..pivots])
  runs = [
    order[middle..pivots],
    order[pivots..pivots + 1],
    order[pivots + 1..upper],
    order[upper..lower],
    order[lower..],
  ]

  Lookup {
    grades,
    listing,
    stem: order[..middle],
    reach,
    inner_reach: try modest_reach(order[pivots..]),
    keying,
    middles: List.filled_by(middle_keys.size, i => Middle {
      sum: middle_sums[i],
      key: middle_keys[i],
    }),
    table: Pairs(negated_keys(keying, runs[3]), negated_keys(keying, runs[4]), keying.modulus),
    pieces: arrays.map(runs, run => Pieces(run, grades, listing, reach)),
  }
}

fn negated_keys(keying: Keying, run: [Unknown]) -> List<Key> {
  keying.keys(run).map(key => keys.subtract(0, key, keying.modulus))
}

// The pairs from `start` to `end` in the table may complete this middle. A pair's key, less `base`,
// would then be the pivots' quantities.
data Window { base: Int, middle: u16, start: u32, end: u32 }

// Adds the windows for each middle that could follow a stem.
fn Lookup.add_windows(self, edit windows: List<Window>, remainder: Remainder) {
  key = @keying.key(remainder.paid, remainder.weight) else return
  modulus = @keying.modulus
  for index, middle in @middles {
    paid = remainder.paid - middle.sum.paid
    weight = remainder.weight - middle.sum.weight
    if not (0 <= paid <= @inner_reach.paid and 0 <= weight <= @inner_reach.weight) { continue }

    low = keys.subtract(middle.key, key, modulus)
    high = low + @keying.widest
    (start, end) = @table.around(low, min(high, modulus - 1))
    windows.push(Window { base: low, middle: u16(index), start, end })
    if high >= modulus {
      // The keys wrap around, so the window goes on at the start of the table.
      (_, wrapped_end) = @table.around(0, high - modulus)
      windows.push(Window { base: low - modulus, middle: u16(index), start: 0, end: wrapped_end })
    }
  }
}

// A share of the work, with a bounded number of pairs in its windows.
pub type Batch {
  stems: List<Stem> = [],
  extras: List<Int> = [],  // The extra units of each stem's grades.
  windows: List<Window> = [],
  pairs: Size = 0,
}

// `total` is what the stem leaves, as `joined` gives it. Its windows follow the last stem's.
data Stem { total: Int, windows_end: Size }

// Walks the stems, and cuts their windows into batches.
pub type Batches {
  walk: Walk,
  extras: List<Int>,  // For each grade, in the notebook's order.
  total: Int = 0,
  windows: List<Window> = [],
  next_window: Size = 0,
}

// The walk is a search's, which hasn't taken a step yet.
pub fn Lookup.batches(self, walk: Walk) -> Batches {
  Batches { walk: walk.first_levels(@stem.size), extras: List.filled(@grades.size, 0) }
}

pub fn Batches.next(edit self, lookup: Lookup, most_pairs: Size) -> Batch? {
  require most_pairs > 0

  var batch = Batch {}
  while batch.pairs < most_pairs and batch.windows.size < most_pairs {
    if @next_window < @windows.size {
      @add_stem(edit batch, lookup, most_pairs)
    } else if @walk.is_finished() {
      break
    } else {
      @take_step(lookup)
    }
  }

  if batch.stems.is_empty() { none } else { batch }
}

fn Batches.take_step(edit self, lookup: Lookup) {
  step = @walk.step()
  @extras[step.grade] = step.extra
  if not step.is_last_level { return }
  @total = joined(step.remainder, lookup.reach)
  @windows.clear()
  @next_window = 0
  lookup.add_windows(edit @windows, step.remainder)
}

// Moves as much of the current stem to the batch as there's room for.
fn Batches.add_stem(edit self, edit batch: Batch, lookup: Lookup, most_pairs: Size) {
  var end = @next_window, room = most_pairs - batch.pairs
  while end < @windows.size and @windows[end].end - @windows[end].start <= room {
    room -= @windows[end].end - @windows[end].start
    end += 1
  }

  batch.windows.extend(@windows[@next_window..end])
  if end < @windows.size {
    cut = @windows[end].start + u32(room)
    batch.windows.push(Window { ..@windows[end], end: cut })
    @windows[end].start = cut
    room = 0
  }

  @next_window = end
  batch.pairs = most_pairs - room
  batch.stems.push(Stem { total: @total, windows_end: batch.windows.size })
  for unknown in lookup.stem { batch.extras.push(@extras[unknown.grade]) }
}

// Which quantities have been in a purchase.
pub type Found {
  pub readonly count: Int = 0,
  stem_spreads: List<Spread?>,  // Of extra units, for each grade in the notebook's order.
  is_used: List<Bool>,          // For each piece of each of the five runs.
}

pub fn Lookup.nothing_found(self) -> Found {
  Found {
    stem_spreads: List<Spread?>.filled(@grades.size, none),
    is_used: List.filled(5 * most_items, false),
  }
}

// Returns each grade's least and greatest quantity, or nothing if no purchase was found.
pub fn Lookup.spreads(self, found: Found) -> List<Spread> {
  var spreads = found.stem_spreads
  for run in 0..5 {
    @pieces[run].widen(edit spreads, found.is_used.chunk(run, most_items))
  }

  var quantities = List<Spread>()
  for index, grade in @grades {
    extra = spreads[index] else return []
    quantities.push(Spread { least: grade.low + extra.least, most: grade.low + extra.most })
  }

  quantities
}

// A hit is a pair whose key has been replaced by the pivots' quantities, with its middle above
// them.
const middle_shift = key_shift + position_bits + keys.most_shift

// Returns the rows for the purchases in a batch, and adds them to what's been found.
pub fn Lookup.rows(self, batch: Batch, edit found: Found) -> List<u8> {
  var hits = List.filled(batch.pairs, u64(0))
  var stem_row = List.filled(blocks_in_row(@listing) * block_size, u8(0))
  var rows = List.filled(batch.pairs * @listing.row_size() + block_size, u8(0))
  var first_window = 0, size = 0
  @listing.clear(edit stem_row)
  for index, stem in batch.stems {
    count = @find_hits(batch.windows[first_window..stem.windows_end], edit hits)
    first_window = stem.windows_end
    if count == 0 { continue }

    extras = batch.extras.chunk(index, @stem.size)
    for position, unknown in @stem {
      @listing.write_cell(
        edit stem_row,
        unknown.grade,
        @grades[unknown.grade].low + extras[position],
      )
    }

    written =
      @write_rows(hits[..count], stem.total, stem_row, edit rows[size..], edit found.is_used)
    if written == 0 { continue }
    size += written * @listing.row_size()
    found.count += written
    for position, unknown in @stem {
      include(edit found.stem_spreads[unknown.grade], extras[position])
    }
  }

  rows.truncate(size)
  rows
}

// Keeps the pairs that put both pivots in range, and returns how many there are.
fn Lookup.find_hits(self, windows: [Window], edit hits: [u64]) -> Size {
  end = u64(@keying.widest + 1) << key_shift
  second_mask = u64((1 << @keying.shift) - 1) << key_shift
  second_most = (u64(@keying.widest) << key_shift) & second_mask
  sorted = @table.sorted[..]
  var count: Size = 0
  for window in windows {
    base = window.base << key_shift
    middle = u64(window.middle) << middle_shift
    for pair in sorted[window.start..window.end] {
      // A key below the base wraps to a huge one. Whether a pair is kept is too random for a
      // branch.
      hit = u64.wrap(pair -% base)
      hits[count] = hit | middle
      count += Int((hit < end) & ((hit & second_mask) <= second_most))
    }
  }

  count
}

// Writes a row for each hit whose pieces add up to the total, and returns how many did.
simd fn Lookup.write_rows(
  self,
  hits: [u64],
  total: Int,
  stem_row: [u8],
  edit rows: [u8],
  edit is_used: [Bool],
) -> Size {
  require is_used.size == 5 * most_items

  row_size = @listing.row_size()
  shift = @keying.shift
  var count: Size = 0, at: Size = 0
  for hit in hits {
    pivots = Int(hit >> key_shift) & ((1 << (middle_shift - key_shift)) - 1)
    picks = [
      Int(hit >> middle_shift),
      (pivots >> shift) & (most_items - 1),
      pivots & ((1 << shift) - 1) & (most_items - 1),
      Int(hit >> position_bits) & (most_items - 1),
      Int(hit & (most_items - 1)),
    ]

    var sum = 0
    for run in 0..5 { sum += @pieces[run].totals[picks[run]] }
    if sum != total { continue }

    for run in 0..5 { is_used[run * most_items + picks[run]] = true }
    for block in 0..stem_row.size / block_size {
      var text: Block = [0; block_size]
      text.copy_from(stem_row.chunk(block, block_size))
      for run in 0..5 {
        piece = @pieces[run].blocks[block * @pieces[run].totals.size + picks[run]]
        for k in 0..block_size { text[k] |= piece[k] }
      }

      rows[at + block * block_size..at + (block + 1) * block_size].copy_from(text)
    }

    at += row_size
    count += 1
  }

  count
}
