// Lists the same purchases as the search, in the same order, by looking the last grades up in a
// table. layout.stet names the runs of grades.
//
// What a stem and a middle leave of the totals has a key. Take away the key of a pair from the
// table, and if the pivots can make up the rest, their quantities are left. So the pairs that can
// complete a purchase lie together in the table, in a window as wide as the pivots' ranges.
import ./combinations {
  extras_are_in_range, extras_in, has_one_combination, is_combination, number_of, ways,
}
import ./findings { Tally, is_spread }
import ./keys { Key, Keying, Pivots }
import ./layout { Layout }
import ./listing { Listing }
import ./pairs { Pairs, is_sum, key_of, key_shift, lower_of, most_items, position_bits, upper_of }
import ./pieces {
  Hit, Pieces, Total, Used, blank_blocks, block_size, middle_shift, pick, run_count, total_of,
}
import ./row_buffer { RowBuffer }
import ./share { Share, lie_between }
import ./unknowns {
  Remainder, Unknown, agree, are_in_range, cost_of, is_order, makes_up, match_readings,
  modest_reach, same_purchase, same_sums, splits, sums_are_amounts, weighs_at_most_spans, weight_of,
}
import ./walk { Place, Walk }
import ./windows {
  Windows, base_for, has_narrow_pivots, has_pivots_in_range, middle_of, pair_for, times_in_table,
}

part proofs/lookup

pub type Lookup {
  stem: List<Unknown>,
  keying: Keying,
  middle_keys: List<Key>,
  table: Pairs,  // Its keys are negated, so that the pivots' quantities rise along it.
  pub readonly pieces: Pieces,
  upper_keys: ProofOnly<List<Key>>,
  lower_keys: ProofOnly<List<Key>>,
}
  claim @stem.size > 0 and @pieces.shift == @keying.shift
  claim @pieces.reach.weight == @pieces.grades().sum(unknown => unknown.unit_weight * unknown.span)
  claim are_pivots(@keying.pivots, @pieces.runs[1], @pieces.runs[2])
  claim @keying.are_keys(@middle_keys, @pieces.runs[0], 1)
  claim @keying.are_keys(@upper_keys, @pieces.runs[3], -1)
  claim @keying.are_keys(@lower_keys, @pieces.runs[4], -1)
  claim @table.is_of(@upper_keys, @lower_keys, @keying.modulus)
  claim @table.keys_end == @keying.modulus + @keying.widest

// It takes the grades in the same order as the walk at this place.
pub spec fn Lookup.is_for(self, place: Place) -> Bool {
  place.order == @stem + @pieces.grades() and @pieces.listing.grade_count() == place.order.size
}

// Returns none if the grades can't be given keys.
pub fn Lookup.new(listing: Listing, place: Place, layout: Layout) -> Lookup? {
  require listing.grade_count() == place.order.size
  claim if result is some(lookup) { lookup.is_for(place) and lookup.pieces.listing == listing }

  order = place.order
  Layout { middle, pivots, upper, lower } = layout
  reach = try modest_reach(order[middle..])
  keying = try Keying.new(Pivots.of(order[pivots..upper]), order[middle..])
  runs: [List<Unknown>; run_count] = [
    order[middle..pivots],
    order[pivots..pivots + 1],
    order[pivots + 1..upper],
    order[upper..lower],
    order[lower..],
  ]

  upper_keys = keying.negated_keys(runs[3])
  lower_keys = keying.negated_keys(runs[4])
  Lookup {
    stem: order[..middle],
    keying,
    middle_keys: keying.keys(runs[0]),
    table: Pairs(upper_keys, lower_keys, keying.modulus, keying.widest),
    pieces: Pieces(runs, listing, reach, keying.shift),
    upper_keys: proof_only(upper_keys),
    lower_keys: proof_only(lower_keys),
  }
}

// Returns how many of each would be looked at, for a stem that leaves this remainder.
pub fn Lookup.windows_and_pairs(self, remainder: Remainder) -> (Int, Int) {
  key = @keying.key(remainder.paid, remainder.weight) else return (0, 0)
  var windows = Windows(@middle_keys.size)
  windows.open(key, @middle_keys, @keying, @table)
  (@middle_keys.size, windows.pairs_left())
}

// Pairs are looked at, and rows made, this many at a time, so that they stay in the nearest cache.
const most_hits = 512

// Looking through a window takes about as long as making this many bytes of rows.
const window_work = 32

// A lister always tallies its purchases. One that only counts them fails with `TooMany` as soon as
// it has found more than `most`.
pub type Task = make_rows | count(most: Int?)

pub data TooMany {}

// Walks the stems, and lists the purchases of the ones that it's asked to. Each core has its own.
pub type Lister {
  walk: Walk,
  pub readonly stems_walked: Int = 0,
  stems_listed: Int = 0,
  pub readonly purchases_listed: Int = 0,
  pub readonly task: Task,
  stem_row: List<u8>,
  windows: Windows,
  hits: List<Hit>,
  pub readonly rows: RowBuffer,
}

pub spec fn Lister.is_for(self, lookup: Lookup) -> Bool {
  lookup.is_for(@walk.place)
    and @walk.levels.size == lookup.stem.size
    and lookup.pieces.listing.is_blank_outside(@stem_row, lookup.stem)
}

// The walk is a search's, which hasn't taken a step yet. The lister holds back this many bytes of
// rows, or a little more.
pub fn Lister.new(lookup: Lookup, walk: Walk, task: Task, buffer_size: Size = 0) -> Lister {
  proved require lookup.is_for(walk.place)
  claim result.is_for(lookup) and result.task == task

  Lister {
    walk: walk.first_levels(lookup.stem.size),
    task,
    stem_row: blank_blocks(lookup.pieces.listing),
    windows: Windows(lookup.middle_keys.size),
    hits: List.filled(most_hits, u64(0)),
    rows: RowBuffer(buffer_size, most_hits * lookup.pieces.listing.row_size + block_size),
  }
}

pub fn Lister.is_finished(self) -> Bool { @walk.is_finished() }

// In bytes of rows, or the time that those would take. Rows count even if they aren't made, so that
// cores share the stems out as evenly.
pub fn Lister.work(self, lookup: Lookup) -> Int {
  @purchases_listed * lookup.pieces.listing.row_size
    + @stems_listed * window_work * (lookup.middle_keys.size + 1)
}

// What's known so far of the purchases in one share.
type ShareSoFar {
  count: Int = 0,
  stems: Tally = Tally.empty(),  // Its spreads are only meaningful for the stem's grades.
  used: Used = Used.nothing(),
  purchases: ProofOnly<List<List<Int>>> = proof_only([]),
}

// Lists the purchases for the stems from `start` up to `end`, which count from the walk's first.
pub fn Lister.list<E>(
  edit self,
  lookup: Lookup,
  start: Int,
  end: Int,
  write: fn([u8]) fails E,
) -> Share {
  require start >= @stems_walked
  proved require @is_for(lookup)
  claim if succeeds {
    @is_for(lookup) and @task == old @task and @rows.added() == @rows.written
  }

  // What's tallied is just what was written, unless nothing is to be.
  claim if succeeds and @task is :make_rows {
    @rows.written == (old @rows).added() + lookup.pieces.listing.rows_of(result.tally.purchases)
  }

  claim if succeeds and @task is :count(_) { @rows.written == (old @rows).added() }

  while @stems_walked < start and not @walk.is_finished() {
    if @walk.step().is_complete { @stems_walked += 1 }
  }

  from = copy @walk.place
  var listed = ShareSoFar {}
  while @stems_walked < end and not @walk.is_finished() {
    // It has listed just the purchases that the walk has passed since the share began.
    invariant lie_between(listed.purchases, from, @walk.place)
    invariant @rows.added() == match @task {
      :make_rows => (old @rows).added() + lookup.pieces.listing.rows_of(listed.purchases)
      :count(_) => (old @rows).added()
    }

    step = @walk.step()
    if not step.is_complete { continue }
    @list_stem(lookup, step.remainder, edit listed, write)
    @stems_walked += 1
    @stems_listed += 1
  }

  @purchases_listed += listed.count
  share = Share(from, @walk.place, listed.tally(lookup, proof_only(@walk.place)))
  @rows.flush(write)
  share
}

fn Lister.list_stem<E>(
  edit self,
  lookup: Lookup,
  remainder: Remainder,
  edit listed: ShareSoFar,
  write: fn([u8]) fails E,
) {
  spec place = old @walk.place
  spec listing = lookup.pieces.listing
  proved require @is_for(lookup),
    listed.is_true_for(lookup),
    place.leaves(lookup.stem.size, remainder)
  claim @walk == old @walk and @task == old @task and @is_for(lookup)
  claim if succeeds { listed.is_true_for(lookup) }
  claim if succeeds {
    every purchase: List<Int> {
      listed.purchases.count_of(purchase)
        == (old listed).purchases.count_of(purchase) + Int(place.is_at(lookup.stem.size, purchase))
    }
  }

  claim if @task is :count(_) { @rows.added() == (old @rows).added() }
  claim if succeeds and @task is :make_rows {
    grow_together(
      listing,
      (old @rows).added(),
      @rows.added(),
      (old listed).purchases,
      listed.purchases,
    )
  }

  total = total_of(remainder, lookup.pieces.reach)
  found_key = lookup.keying.key(remainder.paid, remainder.weight)
  prove every purchase: List<Int> {
    if place.is_at(lookup.stem.size, purchase) { found_key is not none }
  } by {
    lookup.has_key(place, remainder, purchase)
  }

  key = found_key else return
  @windows.open(key, lookup.middle_keys, lookup.keying, lookup.table)
  spec stem = Stem { place, remainder, key, total }
  proof lookup.starts_stem(stem, @windows)
  while not @windows.is_finished() {
    // Each of the stem's purchases has been listed once, or else its hit is still in a window.
    invariant every purchase: List<Int> {
      listed.purchases.count_of(purchase) + lookup.times_left(stem, @windows, purchase)
        == (old listed).purchases.count_of(purchase) + Int(place.is_at(lookup.stem.size, purchase))
    }

    invariant if @task is :make_rows {
      grow_together(
        listing,
        (old @rows).added(),
        @rows.added(),
        (old listed).purchases,
        listed.purchases,
      )
    }

    spec (used_before, purchases_before, rows_before) =
      (listed.used, listed.purchases, @rows.added())
    count =
      find_purchases(edit @windows, edit @hits, edit listed.used, lookup, total, proof_only(stem))
    spec added = lookup.purchases_of(place, @hits[..count])
    proof lookup.pieces.use_more(listed.used, used_before, @hits[..count], purchases_before, added)
    if count == 0 { continue }
    listed.add(@walk.place, count, proof_only(added), proof_only(lookup))
    if @task is :count(limit) {
      if limit is some(most) and @purchases_listed + listed.count > most { fail TooMany {} }
      continue
    }

    lookup.pieces.listing.write_part(edit @stem_row, lookup.stem, @walk.place.purchase)
    @rows.flush_if_full(write)
    add_rows(edit @rows, lookup, @hits[..count], @stem_row, proof_only(stem))
    proof still_together(
      listing,
      (old @rows).added(),
      rows_before,
      @rows.added(),
      (old listed).purchases,
      purchases_before,
      added,
    )
  }

  proof lookup.ends_stem(stem, @windows)
}

// Goes on through a stem's windows, and returns how many purchases' hits it has put first in
// `hits`.
inline fn find_purchases(
  edit windows: Windows,
  edit hits: [Hit],
  edit used: Used,
  lookup: Lookup,
  total: Total,
  stem: ProofOnly<Stem>,
) -> Size {
  proved require lookup.is_at(stem), total == stem.total, lookup.are_open(stem, windows)
  claim result <= hits.size and lookup.are_open(stem, windows)
  claim lookup.are_purchases(stem, hits[..result])
    and lookup.pieces.adds_to_used(used, old used, hits[..result])
  claim every purchase: List<Int> {
    lookup.purchases_of(stem.place, hits[..result]).count_of(purchase)
        + lookup.times_left(stem, windows, purchase)
      == lookup.times_left(stem, old windows, purchase)
  }

  in_range = windows.find_hits(lookup.keying, lookup.table, edit hits)
  spec found = hits[..in_range]
  count = lookup.pieces.keep_fitting(edit hits[..in_range], total, edit used)
  proof lookup.lists_more(stem, old windows, windows, found, hits[..count])
  count
}

inline fn add_rows(
  edit rows: RowBuffer,
  lookup: Lookup,
  hits: [Hit],
  stem_row: [u8],
  stem: ProofOnly<Stem>,
) {
  spec listing = lookup.pieces.listing
  proved require lookup.is_at(stem), lookup.are_purchases(stem, hits)
  proved require listing.shows_part(stem_row, lookup.stem, stem.place.purchase)
  claim rows.added() == (old rows).added() + listing.rows_of(lookup.purchases_of(stem.place, hits))

  spec start = rows.added().size
  rows.add_rows(lookup.pieces, hits, stem_row)
  proof lookup.makes_rows(
    stem,
    hits,
    lookup.purchases_of(stem.place, hits),
    stem_row,
    rows.added()[start..],
  )
}

// Adds some purchases that have the stem at this place.
fn ShareSoFar.add(
  edit self,
  place: Place,
  count: Size,
  added: ProofOnly<List<List<Int>>>,
  lookup: ProofOnly<Lookup>,
) {
  proved require lookup.is_for(place),
    place.purchase.size == place.order.size,
    @has_stems_for(lookup)
  proved require count == added.size,
    count > 0,
    every purchase in added { place.is_at(lookup.stem.size, purchase) }
  claim @has_stems_for(lookup) and @purchases == old @purchases + added and @used == old @used

  @stems.add(place.purchase)
  @count += count
  @purchases = proof_only(@purchases + added)
  proof lookup.keeps_stems(place, old self, self, added)
}

fn ShareSoFar.tally(self, lookup: Lookup, place: ProofOnly<Place>) -> Tally {
  proved require @is_true_for(lookup), lookup.is_for(place), is_order(place.order, place.total)
  claim result.purchases == @purchases

  if @count == 0 { return Tally.empty() }
  var spreads = copy @stems.spreads
  proof @has_stem_spreads(lookup, place)
  lookup.pieces.set_spreads(edit spreads, @used, @purchases)

  Tally.of(@count, spreads, @purchases)
}

// Goes on through the stems without writing them, for about this much work.
pub fn Lister.count_for(edit self, lookup: Lookup, work: Int) fails TooMany {
  proved require @is_for(lookup)
  claim if succeeds { @is_for(lookup) }

  goal = @work(lookup) + work
  var stems = 1
  while @work(lookup) < goal and not @is_finished() {
    _ = @list(lookup, @stems_walked, @stems_walked + stems, _ => {})
    stems *= 2
  }
}
