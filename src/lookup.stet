// Lists the same purchases as the search, in the same order, by looking the last grades up in a
// table. layout.stet names the runs of grades.
//
// What a stem and a middle leave of the totals has a key. Take away the key of a pair from the
// table, and if the pivots can make up the rest, their quantities are left. So the pairs that can
// complete a purchase lie together in the table, in a window as wide as the pivots' ranges.
import ./findings { Findings, Spread }
import ./keys { Key, Keying, Pivots }
import ./layout { Layout }
import ./listing { Listing }
import ./notebook { Grade }
import ./pairs { Pairs }
import ./pieces { Hit, Pieces, Total, Used, block_size, blocks_in_row, include, total_of }
import ./unknowns { Remainder, Unknown, modest_reach }
import ./walk { Walk }
import ./windows { Windows }

pub type Lookup {
  grades: List<Grade>,
  listing: Listing,
  stem: List<Unknown>,
  reach: Remainder,  // The most that the grades after the stem can cost and weigh.
  keying: Keying,
  middle_keys: List<Key>,
  table: Pairs,  // Its keys are negated, so that the pivots' quantities rise along it.
  pieces: Pieces,
}

// Returns none if the grades can't be given keys.
pub fn Lookup.new(grades: [Grade], listing: Listing, order: [Unknown], layout: Layout) -> Lookup? {
  Layout { middle, pivots, upper, lower } = layout
  reach = try modest_reach(order[middle..])
  keying = try Keying.new(Pivots.of(order[pivots..upper]), order[middle..])
  runs: [List<Unknown>; 5] = [
    order[middle..pivots],
    order[pivots..pivots + 1],
    order[pivots + 1..upper],
    order[upper..lower],
    order[lower..],
  ]

  upper_keys = keying.negated_keys(runs[3])
  lower_keys = keying.negated_keys(runs[4])
  Lookup {
    grades,
    listing,
    stem: order[..middle],
    reach,
    keying,
    middle_keys: keying.keys(runs[0]),
    table: Pairs(upper_keys, lower_keys, keying.modulus, keying.widest),
    pieces: Pieces(runs, grades, listing, reach),
  }
}

// What one lister has listed. There's a spread of extra units for each grade in the notebook.
pub data Found { count: Int, spreads: List<Spread?>, has_walked_all: Bool = false }

// Pairs are looked at, and rows made, this many at a time, so that they stay in the nearest cache.
const most_hits = 512

// Looking through a window takes about as long as making this many bytes of rows.
const window_work = 32

// Walks the stems, and makes the rows for the ones that it's asked to. Each core has its own.
pub type Lister {
  walk: Walk,
  pub readonly stems_walked: Int = 0,
  pub readonly work: Int = 0,  // In bytes of rows, or the time that those would take.
  stem_row: List<u8>,
  windows: Windows,
  hits: List<Hit>,
  rows: List<u8>,  // It only grows as it's needed, and the rows are its first `rows_size` bytes.
  rows_size: Size = 0,
  buffer_size: Size,
  found: Found,  // Its spreads leave out the pieces, which `used` has.
  used: Used,
}

// The walk is a search's, which hasn't taken a step yet. The lister holds back this many bytes of
// rows, or a little more.
pub fn Lister.new(lookup: Lookup, walk: Walk, buffer_size: Size) -> Lister {
  var stem_row = List.filled(blocks_in_row(lookup.listing) * block_size, u8(0))
  lookup.listing.clear(edit stem_row)
  var rows = List<u8>()
  rows.reserve(buffer_size + most_hits * lookup.listing.row_size + block_size)
  Lister {
    walk: walk.first_levels(lookup.stem.size),
    stem_row,
    windows: Windows(lookup.middle_keys.size),
    hits: List.filled(most_hits, u64(0)),
    rows,
    buffer_size,
    found: Found { count: 0, spreads: List<Spread?>.filled(lookup.grades.size, none) },
    used: Used.nothing(),
  }
}

pub fn Lister.is_finished(self) -> Bool { @walk.is_finished() }

// Lists the purchases for the stems from `start` up to `end`, which count from the walk's first.
pub fn Lister.list<E>(edit self, lookup: Lookup, start: Int, end: Int, write: fn([u8]) fails E) {
  require start >= @stems_walked

  while @stems_walked < end and not @walk.is_finished() {
    step = @walk.step()
    if not step.is_last_level { continue }
    if @stems_walked >= start { @list_stem(lookup, step.remainder, write) }
    @stems_walked += 1
  }

  @flush(write)
}

fn Lister.flush<E>(edit self, write: fn([u8]) fails E) {
  if @rows_size > 0 { write(@rows[..@rows_size]) }
  @work += @rows_size
  @rows_size = 0
}

fn Lister.list_stem<E>(edit self, lookup: Lookup, remainder: Remainder, write: fn([u8]) fails E) {
  total = total_of(remainder, lookup.reach)
  row_size = lookup.listing.row_size
  shift = lookup.keying.shift
  @work += window_work * (lookup.middle_keys.size + 1)
  key = lookup.keying.key(remainder.paid, remainder.weight) else return
  @windows.open(key, lookup.middle_keys, lookup.keying, lookup.table)
  while not @windows.is_finished() {
    in_range = @windows.find_hits(lookup.keying, lookup.table, edit @hits)
    count = lookup.pieces.keep_fitting(edit @hits[..in_range], shift, total, edit @used)
    if count == 0 { continue }

    for unknown in lookup.stem {
      quantity = @walk.place.purchase[unknown.grade]
      lookup.listing.write_cell(edit @stem_row, unknown.grade, quantity)
      include(edit @found.spreads[unknown.grade], quantity - unknown.low)
    }

    if @rows_size > @buffer_size { @flush(write) }
    @rows.grow_to(@rows_size + count * row_size + block_size, 0)
    lookup.pieces.write_rows(@hits[..count], shift, @stem_row, edit @rows[@rows_size..])
    @rows_size += count * row_size
    @found.count += count
  }
}

pub fn Lister.share(self, lookup: Lookup) -> Found {
  var found = Found { ..@found, has_walked_all: @is_finished() }
  lookup.pieces.widen(edit found.spreads, @used)
  found
}

type TooMany {}

// Whether there are no more purchases than this. It stops as soon as it has found more.
pub fn Lookup.has_at_most(self, most: Int, walk: Walk) -> Bool {
  var lister = Lister(self, walk, 0), count = 0
  lister.list(self, 0, Int.max_value(), rows => {
    count += rows.size / @listing.row_size
    if count > most { fail TooMany {} }
  }) catch TooMany(_) {
    return false
  }

  true
}

// Adds up what some listers found, which between them listed every stem.
pub fn Lookup.findings(self, shares: [Found]) -> Findings {
  require shares.any(share => share.has_walked_all)

  count = shares.sum(share => share.count)
  var spreads = List<Spread>()
  for index, grade in @grades {
    extras = shares.filter_map(share => share.spreads[index])
    least = extras.map(extra => extra.least).min() else break
    most = extras.map(extra => extra.most).max() else break
    spreads.push(Spread { least: grade.low + least, most: grade.low + most })
  }

  Findings.of_whole_list(count, spreads)
}
