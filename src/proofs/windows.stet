part of windows

// How many pairs from this place in the table would give the hit, in a window with this base.
spec fn hits_from(table: Pairs, keying: Keying, base: Int, start: Int, hit: Hit) -> Int {
  if has_pivots_in_range(keying, hit) { table.count_from(start, pair_for(hit, base)) } else { 0 }
}

// How often the hit is still to be found, from this place in this middle's window.
spec fn left_from(
  all: [Window],
  table: Pairs,
  keying: Keying,
  middle: Int,
  at: Int,
  hit: Hit,
) -> Int {
  window = all.get(middle_of(hit)) else return 0
  if middle_of(hit) < middle { return 0 }
  hits_from(
    table,
    keying,
    window.base,
    if middle_of(hit) == middle { at } else { window.start },
    hit,
  )
}

spec fn Window.ends_after_its_keys(self, table: Pairs, keying: Keying) -> Bool {
  every at, pair in table.sorted {
    if @base <= key_of(pair) <= @base + keying.widest { at < @end }
  }
}

proof fn none_outside(table: Pairs, keying: Keying, base: Int, from: Int, to: Int, hit: Hit) {
  require 0 <= from <= to
  require every at, pair in table.sorted {
    if base <= key_of(pair) <= base + keying.widest { at < from or at >= to }
  }

  claim hits_from(table, keying, base, from, hit) == hits_from(table, keying, base, to, hit)
}

spec fn last_in_range(keying: Keying) -> Int { ((keying.widest + 1) << key_shift) - 1 }

spec fn top_bits_of(keying: Keying) -> Int {
  Int.min_value() | ((1 << keying.shift >> 1) << key_shift)
}

// What's left of a pair has both pivots in range.
spec fn is_in_range(keying: Keying, found: Int) -> Bool {
  opaque
  found >= 0 and keying.has_in_range(found >> key_shift)
}

proof fn top_bits_tell(keying: Keying, found: Int) {
  require has_narrow_pivots(keying), -(1 << 62) <= found <= 1 << 62
  claim ((found | (last_in_range(keying) - found)) & top_bits_of(keying) == 0)
    == is_in_range(keying, found)
  claim if is_in_range(keying, found) { 0 <= found < 1 << middle_shift }

  (rest, top_bits) = (last_in_range(keying) - found, top_bits_of(keying))
  prove ((found | rest) & top_bits == 0) == (found & top_bits == 0 and rest & top_bits == 0) by bits
  top_bits_are_clear(keying, rest)
  both_halves_tell(keying, found >> key_shift)
}

// The key isn't negative, and its second field is in the lower half of what that can hold.
spec fn is_in_lower_half(keying: Keying, key: Int) -> Bool {
  key >= 0 and 2 * (key % (1 << keying.shift)) < 1 << keying.shift
}

proof fn top_bits_are_clear(keying: Keying, n: Int) {
  require Int.min_value() <= n <= Int.max_value()
  claim (n & top_bits_of(keying) == 0) == is_in_lower_half(keying, n >> key_shift)
}

proof fn both_halves_tell(keying: Keying, key: Int) {
  claim (is_in_lower_half(keying, key) and is_in_lower_half(keying, keying.widest - key))
    == (key >= 0 and keying.has_in_range(key))
}

proof fn sets_middle(found: Int, middle: Int) {
  require 0 <= found < 1 << middle_shift, 0 <= middle < most_items
  claim u64.wrap(found) | (u64(middle) << middle_shift) == (middle << middle_shift) + found
}

spec fn lanes_below(mask: u8, lane: Int) -> Int {
  if 0 <= lane <= lanes { (Int(mask) & ((1 << lane) - 1)).count_ones() } else { 0 }
}

// Each lane in a mask comes after as many others as are below it.
proof fn lanes_are_listed(mask: u8, lane: Int) {
  require 0 <= lane < lanes, (mask >> lane) & 1 == 1
  claim lanes_in_mask[mask][lanes_below(mask, lane)] == lane
}

proof fn counts_lanes(mask: u8, lane: Int) {
  require 0 <= lane < lanes
  claim lanes_below(mask, lane + 1) == lanes_below(mask, lane) + Int((mask >> lane) & 1)

  claim 0 <= lanes_below(mask, lane) <= lane
}

proof fn keeps_lanes(
  pairs: [Int],
  keying: Keying,
  base: Int,
  middle: Int,
  mask: u8,
  kept: [Hit],
  hit: Hit,
  count: Int,
) {
  require pairs.size == lanes, kept.size == lanes, 0 <= count <= lanes, 0 <= middle < most_items
  require every lane, pair in pairs {
    found = pair - (base << key_shift)
    if (mask >> lane) & 1 == 1 {
      is_in_range(keying, found)
        and 0 <= found < 1 << middle_shift
        and kept.get(lanes_below(mask, lane)) is some(kept_hit)
        and kept_hit == (middle << middle_shift) + found
    } else {
      not is_in_range(keying, found)
    }
  }

  decreases count
  claim 0 <= lanes_below(mask, count) <= count
  claim kept[..lanes_below(mask, count)].count_of(hit)
    == hits_among(pairs[..count], keying, base, middle, hit)

  if count > 0 {
    keeps_lanes(pairs, keying, base, middle, mask, kept, hit, count - 1)
    counts_lanes(mask, count - 1)
  }
}

spec fn hits_among(pairs: [Int], keying: Keying, base: Int, middle: Int, hit: Hit) -> Int {
  if middle_of(hit) != middle or not has_pivots_in_range(keying, hit) { return 0 }
  pairs.count(other => other == pair_for(hit, base))
}
