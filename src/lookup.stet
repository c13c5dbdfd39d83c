// Lists the same purchases as the search, in the same order, by looking the last grades up in a
// table. layout.stet names the runs of grades.
//
// What a stem and a middle leave of the totals has a key. Take away the key of a pair from the
// table, and if the pivots can make up the rest, their quantities are left. So the pairs that can
// complete a purchase lie together in the table, in a window as wide as the pivots' ranges.
import hint
import ./findings { Spread }
import ./keys { Key, Keying, Pivots }
import ./layout { Layout }
import ./listing { Listing }
import ./notebook { Grade }
import ./pairs { Pairs, key_shift }
import ./pieces {
  Hit, Pieces, Total, Used, block_size, blocks_in_row, include, middle_shift, total_of,
}
import ./unknowns { Remainder, Unknown, modest_reach, sums_of }
import ./walk { Walk }

pub type Lookup {
  grades: List<Grade>,
  listing: Listing,
  stem: List<Unknown>,
  reach: Remainder,        // The most that the grades after the stem can cost and weigh.
  inner_reach: Remainder,  // The same for those after the middle.
  keying: Keying,
  middles: List<Middle>,
  table: Pairs,  // Its keys are negated, so that the pivots' quantities rise along it.
  pieces: Pieces,
}

data Middle { sum: Remainder, key: Key }

// Returns none if the grades can't be given keys.
pub fn Lookup.new(grades: [Grade], listing: Listing, order: [Unknown], layout: Layout) -> Lookup? {
  Layout { middle, pivots, upper, lower } = layout
  reach = try modest_reach(order[middle..])
  keying = try Keying.new(Pivots.of(order[pivots..upper]), order[middle..])
  middle_keys = keying.keys(order[middle..pivots])
  middle_sums = sums_of(order[middle..pivots])
  runs: [List<Unknown>; 5] = [
    order[middle..pivots],
    order[pivots..pivots + 1],
    order[pivots + 1..upper],
    order[upper..lower],
    order[lower..],
  ]

  Lookup {
    grades,
    listing,
    stem: order[..middle],
    reach,
    inner_reach: try modest_reach(order[pivots..]),
    keying,
    middles: List.filled_by(middle_keys.size, i => Middle {
      sum: middle_sums[i],
      key: middle_keys[i],
    }),
    table: Pairs(negated_keys(keying, runs[3]), negated_keys(keying, runs[4]), keying.modulus),
    pieces: Pieces(runs, grades, listing, reach),
  }
}

fn negated_keys(keying: Keying, run: [Unknown]) -> List<Key> {
  keying.keys(run).map(key => keys.subtract(0, key, keying.modulus))
}

type Base = Int where -(1 << keys.key_bits) <= it < 1 << keys.key_bits

// The pairs from `start` to `end` in the table may complete this middle. A pair's key, less `base`,
// would then be the pivots' quantities.
data Window { base: Base, middle: u16, start: u32, end: u32 }

// Adds the windows for each middle that could follow a stem.
fn Lookup.add_windows(self, edit windows: List<Window>, remainder: Remainder) {
  key = @keying.key(remainder.paid, remainder.weight) else return
  modulus = @keying.modulus
  for index, middle in @middles {
    paid = remainder.paid - middle.sum.paid
    weight = remainder.weight - middle.sum.weight
    if not (0 <= paid <= @inner_reach.paid and 0 <= weight <= @inner_reach.weight) { continue }

    low = keys.subtract(middle.key, key, modulus)
    high = low + @keying.widest
    (start, end) = @table.around(low, min(high, modulus - 1))
    windows.push(Window { base: low, middle: u16(index), start, end })
    if high >= modulus {
      // The keys wrap around, so the window goes on at the start of the table.
      (_, wrapped_end) = @table.around(0, high - modulus)
      windows.push(Window { base: low - modulus, middle: u16(index), start: 0, end: wrapped_end })
    }
  }
}

// A share of the work, with a bounded number of pairs in its windows.
pub type Batch {
  stems: List<Stem> = [],
  extras: List<Int> = [],  // The extra units of each stem's grades.
  windows: List<Window> = [],
  pairs: Size = 0,
}

// `total` is what the stem leaves. Its windows follow the last stem's.
data Stem { total: Total, windows_end: Size }

// Walks the stems, and cuts their windows into batches.
pub type Batches {
  walk: Walk,
  extras: List<Int>,  // For each grade, in the notebook's order.
  total: Total = 0,
  windows: List<Window> = [],
  next_window: Size = 0,
}

// The walk is a search's, which hasn't taken a step yet.
pub fn Lookup.batches(self, walk: Walk) -> Batches {
  Batches { walk: walk.first_levels(@stem.size), extras: List.filled(@grades.size, 0) }
}

pub fn Batches.next(edit self, lookup: Lookup, most_pairs: Size) -> Batch? {
  require most_pairs > 0

  var batch = Batch {}
  while batch.pairs < most_pairs and batch.windows.size < most_pairs {
    if @next_window < @windows.size {
      @add_stem(edit batch, lookup, most_pairs)
    } else if @walk.is_finished() {
      break
    } else {
      @take_step(lookup)
    }
  }

  if batch.stems.is_empty() { none } else { batch }
}

fn Batches.take_step(edit self, lookup: Lookup) {
  step = @walk.step()
  @extras[step.grade] = step.extra
  if not step.is_last_level { return }
  @total = total_of(step.remainder, lookup.reach)
  @windows.clear()
  @next_window = 0
  lookup.add_windows(edit @windows, step.remainder)
}

// Moves as much of the current stem to the batch as there's room for.
fn Batches.add_stem(edit self, edit batch: Batch, lookup: Lookup, most_pairs: Size) {
  var end = @next_window, room = most_pairs - batch.pairs
  while end < @windows.size and @windows[end].end - @windows[end].start <= room {
    room -= @windows[end].end - @windows[end].start
    end += 1
  }

  batch.windows.extend(@windows[@next_window..end])
  if end < @windows.size {
    cut = @windows[end].start + u32(room)
    batch.windows.push(Window { ..@windows[end], end: cut })
    @windows[end].start = cut
    room = 0
  }

  @next_window = end
  batch.pairs = most_pairs - room
  batch.stems.push(Stem { total: @total, windows_end: batch.windows.size })
  for unknown in lookup.stem { batch.extras.push(@extras[unknown.grade]) }
}

// Which quantities have been in a purchase.
pub type Found {
  pub readonly count: Int = 0,
  stem_spreads: List<Spread?>,  // Of extra units, for each grade in the notebook's order.
  used: Used,
}

pub fn Lookup.nothing_found(self) -> Found {
  Found { stem_spreads: List<Spread?>.filled(@grades.size, none), used: Used.nothing() }
}

// Returns each grade's least and greatest quantity, or nothing if no purchase was found.
pub fn Lookup.spreads(self, found: Found) -> List<Spread> {
  var spreads = found.stem_spreads
  @pieces.widen(edit spreads, found.used)
  var quantities = List<Spread>()
  for index, grade in @grades {
    extra = spreads[index] else return []
    quantities.push(Spread { least: grade.low + extra.least, most: grade.low + extra.most })
  }

  quantities
}

// Returns the rows for the purchases in a batch, and adds them to what's been found.
pub fn Lookup.rows(self, batch: Batch, edit found: Found) -> List<u8> {
  var hits = List.filled(batch.pairs, u64(0)), ends = List<Size>(), count = 0, first_window = 0
  for stem in batch.stems {
    edit room = hits[count..]
    in_range = @find_hits(batch.windows[first_window..stem.windows_end], edit room)
    count += @pieces.keep_fitting(edit room[..in_range], @keying.shift, stem.total, edit found.used)
    ends.push(count)
    first_window = stem.windows_end
  }

  row_size = @listing.row_size()
  var rows = List.filled(count * row_size + block_size, u8(0)), start = 0
  var stem_row = List.filled(blocks_in_row(@listing) * block_size, u8(0))
  @listing.clear(edit stem_row)
  for index, end in ends {
    if end == start { continue }
    for position, extra in batch.extras.chunk(index, @stem.size) {
      grade = @stem[position].grade
      @listing.write_cell(edit stem_row, grade, @grades[grade].low + extra)
      include(edit found.stem_spreads[grade], extra)
    }

    @pieces.write_rows(hits[start..end], @keying.shift, stem_row, edit rows[start * row_size..])
    start = end
  }

  found.count += count
  rows.truncate(count * row_size)
  rows
}

// Keeps the pairs that put both pivots in range, and returns how many there are. Taking the base
// from a pair's key leaves the pivots' quantities in its place.
fn Lookup.find_hits(self, windows: [Window], edit hits: [Hit]) -> Size {
  hint.no_inline()

  // A quantity that's out of range sets the top bit of its field, in a hit or in `last` less the
  // hit.
  last = ((@keying.widest + 1) << key_shift) - 1
  top_bits = Int.min_value() | ((1 << @keying.shift >> 1) << key_shift)
  sorted = @table.sorted[..]
  var count: Size = 0
  for window in windows {
    base = window.base << key_shift
    middle = u64(window.middle) << middle_shift
    for pair in sorted[window.start..window.end] {
      // Whether a pair is kept is too random for a branch.
      hit = pair - base
      hits[count] = u64.wrap(hit) | middle
      count += Int((hit | (last - hit)) & top_bits == 0)
    }
  }

  count
}
