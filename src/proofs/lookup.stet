part of lookup

spec fn are_pivots(pivots: Pivots, first: [Unknown], second: [Unknown]) -> Bool {
  first == [pivots.first]
    and (second == [pivots.second] or (second.size == 0 and pivots.second.span == 0))
}

// A stem that's being listed, and what it leaves for the pieces.
spec data Stem { place: Place, remainder: Remainder, key: Key, total: Total }

spec fn Lookup.is_at(self, stem: Stem) -> Bool {
  Stem { place, remainder, key, total } = stem
  @is_for(place)
    and is_order(place.order, place.total)
    and place.purchase.size == place.order.size
    and place.leaves(@stem.size, remainder)
    and key < @keying.modulus
    and @keying.is_key(key, remainder.paid, remainder.weight)
    and remainder.weight <= @pieces.reach.weight
    and total == remainder.paid * (@pieces.reach.weight + 1) + remainder.weight
}

spec fn Lookup.piece_of(self, run: Int, purchase: [Int]) -> Int {
  require 0 <= run < run_count

  number_of(@pieces.runs[run], purchase)
}

// The pivots' quantities side by side.
spec fn Lookup.pivots_key(self, purchase: [Int]) -> Int {
  @piece_of(1, purchase) * (1 << @keying.shift) + @piece_of(2, purchase)
}

spec fn packed(middle: Int, pivots_key: Int, upper: Int, lower: Int) -> Hit {
  opaque
  u64.of((middle << middle_shift) + (pivots_key << key_shift) + (upper << position_bits) + lower)
    else 0
}

spec fn Lookup.hit_of(self, purchase: [Int]) -> Hit {
  opaque
  packed(
    @piece_of(0, purchase),
    @pivots_key(purchase),
    @piece_of(3, purchase),
    @piece_of(4, purchase),
  )
}

spec fn Lookup.extras_picked(self, hit: Hit, run: Int) -> [Int] {
  require 0 <= run < run_count

  extras_in(@pieces.runs[run], pick(hit, @pieces.shift, run))
}

// The extra units of every grade, in the walk's order.
spec fn Lookup.extras_of(self, place: Place, hit: Hit) -> [Int] {
  @stem.map(unknown => unknown.extra(place.purchase))
    + @extras_picked(hit, 0)
    + @extras_picked(hit, 1)
    + @extras_picked(hit, 2)
    + @extras_picked(hit, 3)
    + @extras_picked(hit, 4)
}

spec fn purchase_with(order: [Unknown], extras: [Int]) -> [Int] {
  opaque

  claim result.size == order.size and every quantity in result { 0 <= quantity <= Int.max_value() }

  range_list(0, order.size).map(grade => quantity_with(order, extras, grade))
}

spec fn quantity_with(order: [Unknown], extras: [Int], grade: Int) -> Int {
  claim 0 <= result <= Int.max_value()

  depth = order.find_where(unknown => unknown.slot == grade) else return 0
  min(max(order[depth].low + (extras.get(depth) else 0), 0), Int.max_value())
}

proof fn has_its_extras(order: [Unknown], total: Remainder, extras: [Int]) {
  require is_order(order, total), extras.size == order.size
  require every depth, extra in extras { 0 <= extra <= order[depth].span }
  claim every depth, unknown in order {
    unknown.extra(purchase_with(order, extras)) == extras[depth]
  }
}

spec fn Lookup.purchase_of(self, place: Place, hit: Hit) -> [Int] {
  purchase_with(place.order, @extras_of(place, hit))
}

spec fn Lookup.purchases_of(self, place: Place, hits: [Hit]) -> [List<Int>] {
  hits.map(hit => @purchase_of(place, hit))
}

spec fn Lookup.times_found(self, stem: Stem, hit: Hit) -> Int {
  times_in_table(stem.key, @middle_keys, @keying, @table, hit)
}

proof fn Lookup.can_open_windows(self) {
  claim has_narrow_pivots(@keying) and every key in @middle_keys { key < @keying.modulus }
  claim ways(@pieces.runs[1]) == @keying.pivots.first.span + 1
  claim ways(@pieces.runs[2]) == @keying.pivots.second.span + 1
  claim every unknowns in @pieces.runs { ways(unknowns) <= most_items }
}

// A purchase has this stem just if the runs make up what the stem leaves.
proof fn Lookup.splits_at_stem(self, place: Place, remainder: Remainder, purchase: [Int]) {
  require @is_for(place), place.leaves(@stem.size, remainder)
  claim place.is_at(@stem.size, purchase)
    == (purchase.size == place.order.size
      and agree(@stem, purchase, place.purchase)
      and match_readings(@pieces.grades(), purchase)
      and makes_up(@pieces.grades(), purchase, remainder.paid, remainder.weight))

  splits(place.order, @stem.size, purchase)
  if agree(@stem, purchase, place.purchase) { same_sums(@stem, purchase, place.purchase) }
}

spec fn Lookup.key_for(self, purchase: [Int]) -> Int {
  (@middle_keys.get(@piece_of(0, purchase)) else 0)
    + @pivots_key(purchase)
    - (@upper_keys.get(@piece_of(3, purchase)) else 0)
    - (@lower_keys.get(@piece_of(4, purchase)) else 0)
}

proof fn Lookup.has_pieces(self, purchase: [Int]) {
  require are_in_range(@pieces.grades(), purchase)
  claim every run, unknowns in @pieces.runs {
    is_combination(unknowns, @piece_of(run, purchase), purchase)
  } by {
    has_one_combination(unknowns, @piece_of(run, purchase), purchase)
  }
}

proof fn Lookup.has_key(self, place: Place, remainder: Remainder, purchase: List<Int>) {
  require @is_for(place), place.leaves(@stem.size, remainder), place.is_at(@stem.size, purchase)
  claim @keying.is_key(@key_for(purchase), remainder.paid, remainder.weight)
  claim Int.min_value() <= @key_for(purchase) <= Int.max_value()

  @splits_at_stem(place, remainder, purchase)
  @has_pieces(purchase)
  @pieces.sums_of_runs(purchase)
  @can_open_windows()
  (runs, pivots) = (@pieces.runs, @keying.pivots)
  (first, second) = (@piece_of(1, purchase), @piece_of(2, purchase))
  prove is_combination(runs[0], @piece_of(0, purchase), purchase)
  prove is_combination(runs[1], first, purchase) and is_combination(runs[2], second, purchase)
  prove is_combination(runs[3], @piece_of(3, purchase), purchase)
  prove is_combination(runs[4], @piece_of(4, purchase), purchase)
  prove cost_of(runs[1], purchase) == pivots.first.price * first
    and weight_of(runs[1], purchase) == pivots.first.unit_weight * first
  prove cost_of(runs[2], purchase) == pivots.second.price * second
    and weight_of(runs[2], purchase) == pivots.second.unit_weight * second
  @keying.of_pivots(first, second)

  middle = (
    Int(@middle_keys[@piece_of(0, purchase)]),
    cost_of(runs[0], purchase),
    weight_of(runs[0], purchase),
  )
  both = (
    @pivots_key(purchase),
    cost_of(runs[1], purchase) + cost_of(runs[2], purchase),
    weight_of(runs[1], purchase) + weight_of(runs[2], purchase),
  )
  upper = (
    Int(@upper_keys[@piece_of(3, purchase)]),
    -cost_of(runs[3], purchase),
    -weight_of(runs[3], purchase),
  )
  lower = (
    Int(@lower_keys[@piece_of(4, purchase)]),
    -cost_of(runs[4], purchase),
    -weight_of(runs[4], purchase),
  )
  @keying.adds(middle, both, 1)
  @keying.adds(upper, lower, 1)
  @keying.adds(
    (middle.0 + both.0, middle.1 + both.1, middle.2 + both.2),
    (upper.0 + lower.0, upper.1 + lower.1, upper.2 + lower.2),
    -1,
  )
}

// A hit's fields can be read back from it.
proof fn unpacks(
  keying: Keying,
  middle: Int,
  first: Int,
  second: Int,
  upper: Int,
  lower: Int,
  base: Int,
) {
  require has_narrow_pivots(keying),
    0 <= first <= keying.pivots.first.span,
    0 <= second <= keying.pivots.second.span
  require 0 <= middle < most_items, 0 <= upper < most_items, 0 <= lower < most_items, base >= 0

  spec key = first * (1 << keying.shift) + second
  spec hit = packed(middle, key, upper, lower)
  claim has_pivots_in_range(keying, hit) and middle_of(hit) == middle
  claim pair_for(hit, base) == ((key + base) << key_shift) + (upper << position_bits) + lower
  claim pick(hit, keying.shift, 0) == middle
    and pick(hit, keying.shift, 3) == upper
    and pick(hit, keying.shift, 4) == lower
  claim pick(hit, keying.shift, 1) == first
  claim pick(hit, keying.shift, 2) == second

  prove 0 <= key < 1 << 28 and keying.has_in_range(key)
  prove hit == (middle << middle_shift) + (key << key_shift) + (upper << position_bits) + lower
}

// A hit whose pivots are in range has nothing but its fields.
proof fn repacks(keying: Keying, hit: Hit, base: Int) {
  require has_narrow_pivots(keying), has_pivots_in_range(keying, hit)

  spec (first, second) = (pick(hit, keying.shift, 1), pick(hit, keying.shift, 2))
  spec key = first * (1 << keying.shift) + second
  claim first <= keying.pivots.first.span and second <= keying.pivots.second.span
  claim hit == packed(
    pick(hit, keying.shift, 0),
    key,
    pick(hit, keying.shift, 3),
    pick(hit, keying.shift, 4),
  )

  whole_key = (Int(hit) >> key_shift) % (1 << 28)
  prove keying.has_in_range(whole_key)
  prove first == whole_key >> keying.shift
  prove second == whole_key & ((1 << keying.shift) - 1)
}

// The hit for a purchase is in the table, and passes the check of its total.
proof fn Lookup.finds(self, stem: Stem, purchase: List<Int>) {
  require @is_at(stem), stem.place.is_at(@stem.size, purchase)

  spec hit = @hit_of(purchase)
  claim @pieces.are_picked(hit, purchase) and @pieces.total_of_hit(hit) == stem.total
  claim @times_found(stem, hit) == 1

  @splits_at_stem(stem.place, stem.remainder, purchase)
  @has_pieces(purchase)
  @can_open_windows()
  prove every run, unknowns in @pieces.runs { 0 <= @piece_of(run, purchase) < ways(unknowns) }
  (middle, upper, lower) = (@piece_of(0, purchase), @piece_of(3, purchase), @piece_of(4, purchase))
  base = base_for(@middle_keys[middle], stem.key, @keying.modulus)
  unpacks(@keying, middle, @piece_of(1, purchase), @piece_of(2, purchase), upper, lower, base)
  prove every run in 0..run_count { pick(hit, @pieces.shift, run) == @piece_of(run, purchase) }
  @pieces.add_up(hit, purchase)

  @has_key(stem.place, stem.remainder, purchase)
  (paid, weight) = (Int(stem.remainder.paid), Int(stem.remainder.weight))
  @keying.adds((@key_for(purchase), paid, weight), (Int(stem.key), paid, weight), -1)
  @keying.wraps(@key_for(purchase) - stem.key, 0, 0, Int(@middle_keys[middle] < stem.key))
  @keying.of_nothing(base + @pivots_key(purchase) - @upper_keys[upper] - @lower_keys[lower])
  pair = pair_for(hit, base)
  prove key_of(pair) == base + @pivots_key(purchase)
    and upper_of(pair) == upper
    and lower_of(pair) == lower
  prove is_sum(@upper_keys, @lower_keys, @keying.modulus, pair)
  @table.has_pair(@upper_keys, @lower_keys, @keying.modulus, pair)
}

// Any hit that's in the table picks pieces that were made.
proof fn Lookup.picks_pieces(self, stem: Stem, hit: Hit) {
  require @is_at(stem), @times_found(stem, hit) > 0
  claim every run, unknowns in @pieces.runs { pick(hit, @pieces.shift, run) < ways(unknowns) }
  claim has_pivots_in_range(@keying, hit)

  @can_open_windows()
  shift = @keying.shift
  prove middle_of(hit) == pick(hit, shift, 0) and middle_of(hit) < @middle_keys.size
  base = base_for(@middle_keys[middle_of(hit)], stem.key, @keying.modulus)
  repacks(@keying, hit, base)
  (upper, lower) = (pick(hit, shift, 3), pick(hit, shift, 4))
  key = pick(hit, shift, 1) * (1 << shift) + pick(hit, shift, 2)
  pair = pair_for(hit, base)
  prove key_of(pair) == base + key and upper_of(pair) == upper and lower_of(pair) == lower
  @table.has_pair(@upper_keys, @lower_keys, @keying.modulus, pair)
}

// Where a run starts in the walk's order.
spec fn Lookup.start_of(self, run: Int) -> Int {
  require 0 <= run <= run_count

  if run == 0 { @stem.size } else { @start_of(run - 1) + @pieces.runs[run - 1].size }
}

proof fn Lookup.lies_in_order(self, place: Place, hit: Hit, run: Int, position: Int) {
  require @is_for(place), 0 <= run < run_count, 0 <= position < @pieces.runs[run].size

  spec depth = @start_of(run) + position
  claim place.order.get(depth) == @pieces.runs[run][position]
  claim @extras_of(place, hit).get(depth) == @extras_picked(hit, run)[position]
}

proof fn Lookup.makes_purchase(self, stem: Stem, hit: Hit) {
  require @is_at(stem),
    every run, unknowns in @pieces.runs { pick(hit, @pieces.shift, run) < ways(unknowns) }

  spec purchase = @purchase_of(stem.place, hit)
  claim @pieces.are_picked(hit, purchase) and agree(@stem, purchase, stem.place.purchase)

  (place, runs) = (stem.place, @pieces.runs)
  extras = @extras_of(place, hit)
  extras_are_in_range(runs[0], pick(hit, @pieces.shift, 0))
  extras_are_in_range(runs[1], pick(hit, @pieces.shift, 1))
  extras_are_in_range(runs[2], pick(hit, @pieces.shift, 2))
  extras_are_in_range(runs[3], pick(hit, @pieces.shift, 3))
  extras_are_in_range(runs[4], pick(hit, @pieces.shift, 4))
  prove place.order[..@stem.size] == @stem
  has_its_extras(place.order, place.total, extras)
  prove every depth, unknown in @stem {
    unknown.extra(purchase) == unknown.extra(place.purchase)
  } by {
    prove place.order[depth] == unknown and extras[depth] == unknown.extra(place.purchase)
  }

  prove every run, unknowns in runs {
    every position, unknown in unknowns {
      unknown.extra(purchase) == @extras_picked(hit, run)[position]
    }
  } by {
    @lies_in_order(place, hit, run, position)
  }
}

// A hit that's in the table, and passes the check of its total, is that of a purchase.
proof fn Lookup.is_right(self, stem: Stem, hit: Hit) {
  require @is_at(stem), @times_found(stem, hit) > 0, @pieces.total_of_hit(hit) == stem.total

  spec purchase = @purchase_of(stem.place, hit)
  claim stem.place.is_at(@stem.size, purchase)
    and @pieces.are_picked(hit, purchase)
    and @hit_of(purchase) == hit

  @picks_pieces(stem, hit)
  @makes_purchase(stem, hit)
  prove every run, unknowns in @pieces.runs {
    are_in_range(unknowns, purchase) and @piece_of(run, purchase) == pick(hit, @pieces.shift, run)
  } by {
    has_one_combination(unknowns, pick(hit, @pieces.shift, run), purchase)
  }

  repacks(@keying, hit, 0)
  @pieces.add_up(hit, purchase)
  sums_are_amounts(@pieces.grades(), purchase)
  weighs_at_most_spans(@pieces.grades(), purchase)
  totals_tell(
    cost_of(@pieces.grades(), purchase),
    weight_of(@pieces.grades(), purchase),
    stem.remainder,
    @pieces.reach.weight,
  )
  @splits_at_stem(stem.place, stem.remainder, purchase)
}

proof fn totals_tell(paid: Int, weight: Int, remainder: Remainder, most: Int) {
  require 0 <= weight <= most, remainder.weight <= most
  require paid * (most + 1) + weight == remainder.paid * (most + 1) + remainder.weight
  claim paid == remainder.paid and weight == remainder.weight
}

proof fn Lookup.one_purchase_for_each_hit(self, stem: Stem, a: List<Int>, b: List<Int>) {
  require @is_at(stem),
    stem.place.is_at(@stem.size, a),
    stem.place.is_at(@stem.size, b),
    @hit_of(a) == @hit_of(b)
  claim a == b

  @finds(stem, a)
  @finds(stem, b)
  prove every unknowns in @pieces.runs { agree(unknowns, a, b) }
  same_purchase(stem.place.order, stem.place.total, a, b)
}

proof fn Lookup.counts_by_hits(self, stem: Stem, hits: [Hit], purchase: List<Int>) {
  require @is_at(stem)
  require every hit in hits {
    @times_found(stem, hit) > 0 and @pieces.total_of_hit(hit) == stem.total
  }

  decreases hits.size
  claim @purchases_of(stem.place, hits).count_of(purchase)
    == if stem.place.is_at(@stem.size, purchase) { hits.count_of(@hit_of(purchase)) } else { 0 }

  if hits.last() is some(last) {
    @counts_by_hits(stem, hits[..hits.size - 1], purchase)
    @is_right(stem, last)
    if stem.place.is_at(@stem.size, purchase) and @hit_of(purchase) == last {
      @one_purchase_for_each_hit(stem, purchase, @purchase_of(stem.place, last))
    }
  }
}

// The windows are this stem's, and have no hit left that the table doesn't give it.
spec fn Lookup.are_open(self, stem: Stem, windows: Windows) -> Bool {
  opaque
  windows.are_open(@keying, @table) and every hit: Hit {
    windows.times_left(@keying, @table, hit) <= @times_found(stem, hit)
  }
}

// How many more times the windows will find this purchase.
spec fn Lookup.times_left(self, stem: Stem, windows: Windows, purchase: [Int]) -> Int {
  opaque
  if stem.place.is_at(@stem.size, purchase) {
    windows.times_left(@keying, @table, @hit_of(purchase))
  } else {
    0
  }
}

spec fn Lookup.are_purchases(self, stem: Stem, hits: [Hit]) -> Bool {
  added = @purchases_of(stem.place, hits)
  every number, hit in hits {
    @pieces.are_picked(hit, added[number]) and stem.place.is_at(@stem.size, added[number])
  }
}

proof fn Lookup.starts_stem(self, stem: Stem, windows: Windows) {
  require @is_at(stem), windows.are_open(@keying, @table)
  require every hit: Hit {
    windows.times_left(@keying, @table, hit) == @times_found(stem, hit)
  }

  claim @are_open(stem, windows)
  claim every purchase: List<Int> {
    @times_left(stem, windows, purchase) == Int(stem.place.is_at(@stem.size, purchase))
  } by {
    if stem.place.is_at(@stem.size, purchase) { @finds(stem, purchase) }
  }
}

proof fn Lookup.lists_more(
  self,
  stem: Stem,
  old_windows: Windows,
  windows: Windows,
  found: [Hit],
  kept: [Hit],
) {
  require @is_at(stem), @are_open(stem, old_windows), windows.are_open(@keying, @table)
  require every hit: Hit {
    found.count_of(hit) + windows.times_left(@keying, @table, hit)
      == old_windows.times_left(@keying, @table, hit)
  }

  require every hit: Hit {
    kept.count_of(hit)
      == if @pieces.total_of_hit(hit) == stem.total { found.count_of(hit) } else { 0 }
  }

  spec added = @purchases_of(stem.place, kept)
  claim @are_open(stem, windows) and @are_purchases(stem, kept)
  claim every purchase: List<Int> {
    added.count_of(purchase) + @times_left(stem, windows, purchase)
      == @times_left(stem, old_windows, purchase)
  } by {
    @counts_by_hits(stem, kept, purchase)
    if stem.place.is_at(@stem.size, purchase) { @finds(stem, purchase) }
  }

  prove every hit in kept {
    @times_found(stem, hit) > 0 and @pieces.total_of_hit(hit) == stem.total
  } by {
    windows.leave_nothing(@keying, @table, hit)
  }

  prove every number, hit in kept {
    @pieces.are_picked(hit, added[number]) and stem.place.is_at(@stem.size, added[number])
  } by {
    @is_right(stem, hit)
  }
}

proof fn Lookup.ends_stem(self, stem: Stem, windows: Windows) {
  require windows.is_finished()
  claim every purchase: List<Int> { @times_left(stem, windows, purchase) == 0 }
}

proof fn Lookup.makes_rows(
  self,
  stem: Stem,
  hits: [Hit],
  added: [List<Int>],
  stem_row: [u8],
  rows: [u8],
) {
  spec listing = @pieces.listing

  require @is_at(stem),
    added == @purchases_of(stem.place, hits),
    listing.shows_part(stem_row, @stem, stem.place.purchase)
  require every number, hit in hits {
    @pieces.are_picked(hit, added[number]) and stem.place.is_at(@stem.size, added[number])
  }

  require rows.size == hits.size * listing.row_size
  require every number, hit in hits {
    every at in 0..listing.row_size {
      rows.get(number * listing.row_size + at) == @pieces.joined_byte(hit, stem_row, at)
    }
  }

  claim rows == listing.rows_of(added)

  prove every number, purchase in added {
    every at in 0..listing.row_size {
      rows.get(number * listing.row_size + at) == listing.byte_of(purchase, at)
    }
  } by {
    listing.shows_same_part(stem_row, @stem, stem.place.purchase, purchase)
    @pieces.join_into_row(hits[number], purchase, @stem, stem_row, at)
  }

  listing.are_rows(rows, added)
}

// The rows that were added are those of the purchases that were.
spec fn grow_together(
  listing: Listing,
  old_rows: [u8],
  rows: [u8],
  old_purchases: [List<Int>],
  purchases: [List<Int>],
) -> Bool {
  old_purchases.size <= purchases.size
    and purchases[..old_purchases.size] == old_purchases
    and rows == old_rows + listing.rows_of(purchases[old_purchases.size..])
}

proof fn still_together(
  listing: Listing,
  old_rows: [u8],
  before: [u8],
  rows: [u8],
  old_purchases: [List<Int>],
  purchases: [List<Int>],
  added: [List<Int>],
) {
  require grow_together(listing, old_rows, before, old_purchases, purchases)
  require rows == before + listing.rows_of(added)
  claim grow_together(listing, old_rows, rows, old_purchases, purchases + added)

  prove (purchases + added)[old_purchases.size..] == purchases[old_purchases.size..] + added
}

// The tallied stems are just those of the purchases.
spec fn are_stems_of(
  stems: [List<Int>],
  purchases: [List<Int>],
  stem: [Unknown],
  size: Int,
) -> Bool {
  opaque
  (every purchase in purchases {
    purchase.size == size and any other in stems { agree(stem, purchase, other) }
  })
    and every other in stems {
      other.size == size and any purchase in purchases { agree(stem, purchase, other) }
    }
}

spec fn ShareSoFar.is_true_for(self, lookup: Lookup) -> Bool {
  @has_stems_for(lookup) and lookup.pieces.are_used_by(@used, @purchases)
}

spec fn ShareSoFar.has_stems_for(self, lookup: Lookup) -> Bool {
  @count == @purchases.size
    and are_stems_of(@stems.purchases, @purchases, lookup.stem, lookup.pieces.listing.grade_count())
}

proof fn Lookup.keeps_stems(
  self,
  place: Place,
  before: ShareSoFar,
  now: ShareSoFar,
  added: [List<Int>],
) {
  require @is_for(place), place.purchase.size == place.order.size, before.has_stems_for(self)
  require added.size > 0, every purchase in added { place.is_at(@stem.size, purchase) }
  require now.purchases == before.purchases + added,
    now.stems.purchases == before.stems.purchases + [place.purchase]
  claim are_stems_of(now.stems.purchases, now.purchases, @stem, place.order.size)

  prove agree(@stem, now.purchases[before.purchases.size], place.purchase)
}

proof fn ShareSoFar.has_stem_spreads(self, lookup: Lookup, place: Place) {
  require @is_true_for(lookup), @count > 0, lookup.is_for(place), is_order(place.order, place.total)
  claim @stems.spreads.size == place.order.size
    and every purchase in @purchases { purchase.size == place.order.size }
  claim every unknown in lookup.stem {
    @stems.spreads.get(unknown.slot) is some(spread)
      and is_spread(@purchases, unknown.slot, spread.least, spread.most)
  }

  prove any other in @stems.purchases { agree(lookup.stem, @purchases[0], other) }
  prove @stems.spreads.size == place.order.size
  prove every depth, unknown in lookup.stem {
    @stems.spreads.get(unknown.slot) is some(spread)
      and is_spread(@purchases, unknown.slot, spread.least, spread.most)
  } by {
    prove place.order[depth] == unknown and unknown.slot < place.order.size
    spread = @stems.spreads[unknown.slot]
    prove is_spread(@stems.purchases, unknown.slot, spread.least, spread.most)
    prove every purchase in @purchases {
      any other in @stems.purchases { other[unknown.slot] == purchase[unknown.slot] }
    }

    prove every other in @stems.purchases {
      any purchase in @purchases { other[unknown.slot] == purchase[unknown.slot] }
    }
  }
}
