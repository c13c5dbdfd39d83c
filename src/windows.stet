// Finds the pairs in the table that can complete a stem and a middle.
import ./keys { Key, Keying }
import ./pairs { Pair, Pairs, key_of, key_shift, lanes, most_items }
import ./pieces { Hit, middle_shift }

part proofs/windows

pub spec fn middle_of(hit: Hit) -> Int { Int(hit) >> middle_shift }

spec fn below_middle(hit: Hit) -> Int { Int(hit) & ((1 << middle_shift) - 1) }

// The pair that gives this hit, in a window with this base.
pub spec fn pair_for(hit: Hit, base: Int) -> Int { below_middle(hit) + (base << key_shift) }

pub spec fn has_pivots_in_range(keying: Keying, hit: Hit) -> Bool {
  is_in_range(keying, below_middle(hit))
}

pub spec fn has_narrow_pivots(keying: Keying) -> Bool {
  keying.pivots.first.span < most_items and keying.pivots.second.span < most_items
}

// How many pairs in the whole table give this hit, for the stem whose remainder has this key.
pub spec fn times_in_table(
  key: Key,
  middle_keys: [Key],
  keying: Keying,
  table: Pairs,
  hit: Hit,
) -> Int {
  middle_key = middle_keys.get(middle_of(hit)) else return 0
  hits_from(table, keying, base_for(middle_key, key, keying.modulus), 0, hit)
}

pub spec fn base_for(middle_key: Int, key: Int, modulus: Int) -> Int {
  if middle_key < key { middle_key - key + modulus } else { middle_key - key }
}

// The pairs from `start` to `end` in the table may complete a middle. A pair's key, less `base`,
// would then be the pivots' quantities.
data Window { base: Key, start: u32, end: u32 }

// One stem's windows, with one for each middle. Those before `next` have been looked through.
pub type Windows { all: List<Window>, next: Size }
  claim @next <= @all.size <= most_items

// How many more times it will find this hit.
pub spec fn Windows.times_left(self, keying: Keying, table: Pairs, hit: Hit) -> Int {
  opaque
  left_from(@all, table, keying, @next, @all.get(@next)?.start else 0, hit)
}

pub spec fn Windows.are_open(self, keying: Keying, table: Pairs) -> Bool {
  opaque
  every window in @all { window.ends_after_its_keys(table, keying) }
}

pub fn Windows.new(middles: Size) -> Windows {
  require middles <= most_items

  Windows { all: List.filled(middles, Window { base: 0, start: 0, end: 0 }), next: middles }
}

pub fn Windows.is_finished(self) -> Bool { @next == @all.size }

// How many pairs are still to be looked at.
pub fn Windows.pairs_left(self) -> Int {
  @all[@next..].sum(window => Int(window.end) - Int(window.start))
}

pub proof fn Windows.leave_nothing(self, keying: Keying, table: Pairs, hit: Hit) {
  claim @times_left(keying, table, hit) >= 0
  claim if @is_finished() { @times_left(keying, table, hit) == 0 }
}

// Starts on the stem whose remainder has this key.
pub fn Windows.open(edit self, key: Key, middle_keys: [Key], keying: Keying, table: Pairs) {
  require middle_keys.size == @all.size
  proved require key < keying.modulus,
    every middle_key in middle_keys { middle_key < keying.modulus }
  proved require table.keys_end == keying.modulus + keying.widest
  claim @are_open(keying, table)
  claim every hit: Hit {
    @times_left(keying, table, hit) == times_in_table(key, middle_keys, keying, table, hit)
  }

  modulus = keying.modulus
  widest = keying.widest
  for middle, edit window in @all {
    base = keys.subtract(middle_keys[middle], key, modulus)
    (start, end) = table.around(base, base + widest)
    window = Window { base, start, end }
  }

  @next = 0
  prove every hit: Hit {
    if @all.get(middle_of(hit)) is some(window) {
      hits_from(table, keying, window.base, window.start, hit)
        == hits_from(table, keying, window.base, 0, hit)
    }
  } by {
    if @all.get(middle_of(hit)) is some(window) {
      none_outside(table, keying, window.base, 0, window.start, hit)
    }
  }
}

// The table is too large for the nearest caches, so a window is fetched this far ahead.
const prefetch_distance = 8

// For each mask of lanes, their numbers, followed by zeros.
const lanes_in_mask: List<[u8; lanes]> = List.filled_by(1 << lanes, mask => {
  var numbers = [u8(0); lanes], count = 0
  for lane in 0..lanes {
    if (mask >> lane) & 1 == 0 { continue }
    numbers[count] = u8(lane)
    count += 1
  }

  numbers
})

// Goes on through the windows until `hits` may be full, and returns how many pairs it found that
// put both pivots in range. It may read past a window's end, but no pair there is in range.
pub simd fn Windows.find_hits(edit self, keying: Keying, table: Pairs, edit hits: [Hit]) -> Size {
  require hits.size >= lanes
  proved require @are_open(keying, table), has_narrow_pivots(keying)
  claim @are_open(keying, table) and result <= hits.size
  claim every hit: Hit {
    hits[..result].count_of(hit) + @times_left(keying, table, hit)
      == (old self).times_left(keying, table, hit)
  }

  // A quantity that's out of range sets the top bit of its field, in a hit or in `last` less the
  // hit.
  last = ((keying.widest + 1) << key_shift) - 1
  top_bits = Int.min_value() | ((1 << keying.shift >> 1) << key_shift)
  sorted = table.sorted[..]
  orders = lanes_in_mask[..1 << lanes]
  spec all = @all
  edit windows = @all[..]
  var count: Size = 0
  for middle in @next..windows.size {
    later = windows[min(middle + prefetch_distance, windows.size - 1)].start
    for line in 0..3 { sorted.prefetch(later + line * lanes) }

    Window { base, start, end } = windows[middle]
    var at = Int(start)
    while at < end {
      invariant every hit: Hit {
        hits[..count].count_of(hit) + left_from(all, table, keying, middle, at, hit)
          == (old self).times_left(keying, table, hit)
      }

      if count > hits.size - lanes {
        windows[middle].start = u32(at)
        @next = middle
        return count
      }

      spec before = hits[..count]
      pairs = sorted[at..at + lanes]
      (kept, kept_count) = sift(pairs, base, middle, (last, top_bits), orders, proof_only(keying))
      hits[count..count + lanes].copy_from(kept)
      prove hits[..count + kept_count] == before + kept[..kept_count]
      prove every hit: Hit {
        left_from(all, table, keying, middle, at, hit)
          == hits_among(pairs, keying, base, middle, hit)
            + left_from(all, table, keying, middle, at + lanes, hit)
      }

      count += kept_count
      at += lanes
    }

    prove every hit: Hit { hits_from(table, keying, base, at, hit) == 0 } by {
      none_outside(table, keying, base, at, max(at, sorted.size), hit)
    }
  }

  @next = windows.size
  count
}

// Returns the hits among a few pairs, followed by some filler, and how many there are.
inline fn sift(
  pairs: [Pair],
  base: Key,
  middle: Size,
  range: (Int, Int),
  orders: [[u8; lanes]],
  keying: ProofOnly<Keying>,
) -> ([Hit; lanes], Size) {
  require pairs.size == lanes, orders.size == 1 << lanes
  proved require has_narrow_pivots(keying), middle < most_items, orders == lanes_in_mask
  proved require range.0 == last_in_range(keying), range.1 == top_bits_of(keying)
  claim result.1 <= lanes
  claim every hit: Hit {
    result.0[..result.1].count_of(hit) == hits_among(pairs, keying, base, middle, hit)
  }

  // This leaves the pivots' quantities in place of each key.
  (last, top_bits) = range
  var found = [0; lanes], mask = u8(0), kept = [u64(0); lanes]
  for k in 0..lanes { found[k] = pairs[k] - (base << key_shift) }
  prove every k in 0..lanes {
    ((found[k] | (last - found[k])) & top_bits == 0) == is_in_range(keying, found[k])
      and if is_in_range(keying, found[k]) { 0 <= found[k] < 1 << middle_shift }
  } by {
    top_bits_tell(keying, found[k])
  }

  for k in 0..lanes {
    invariant every lane in 0..lanes {
      ((mask >> lane) & 1 == 1) == (lane < k and is_in_range(keying, found[lane]))
    }

    mask |= if (found[k] | (last - found[k])) & top_bits == 0 { u8(1) << k } else { 0 }
  }

  order = orders[mask]
  middle_bits = u64(middle) << middle_shift
  for k in 0..lanes {
    invariant every done in 0..k {
      kept[done] == u64.wrap(found[Int(order[done] & (lanes - 1))]) | middle_bits
    }

    kept[k] = u64.wrap(found[Int(order[k] & (lanes - 1))]) | middle_bits
  }

  prove every lane in 0..lanes {
    if (mask >> lane) & 1 == 1 {
      kept.get(lanes_below(mask, lane)) is some(hit)
        and hit == (middle << middle_shift) + found[lane]
    }
  } by {
    lanes_are_listed(mask, lane)
    sets_middle(found[lane], middle)
  }

  prove every hit: Hit {
    kept[..mask.count_ones()].count_of(hit) == hits_among(pairs, keying, base, middle, hit)
  } by {
    keeps_lanes(pairs, keying, base, middle, mask, kept, hit, lanes)
  }

  (kept, mask.count_ones())
}
