// Finds the pairs in the table that can complete a stem and a middle.
import ./keys { Key, Keying }
import ./pairs { Pairs, key_shift, lanes }
import ./pieces { Hit, middle_shift }

// The pairs from `start` to `end` in the table may complete a middle. A pair's key, less `base`,
// would then be the pivots' quantities.
data Window { base: Key, start: u32, end: u32 }

// One stem's windows, with one for each middle. Those before `next` have been looked through.
pub type Windows { all: List<Window>, next: Size }

pub fn Windows.new(middles: Size) -> Windows {
  Windows { all: List.filled(middles, Window { base: 0, start: 0, end: 0 }), next: middles }
}

pub fn Windows.is_finished(self) -> Bool { @next == @all.size }

// Starts on the stem whose remainder has this key.
pub fn Windows.open(edit self, key: Key, middle_keys: [Key], keying: Keying, table: Pairs) {
  require middle_keys.size == @all.size

  modulus = keying.modulus
  widest = keying.widest
  for middle, edit window in @all {
    base = keys.subtract(middle_keys[middle], key, modulus)
    (start, end) = table.around(base, base + widest)
    window = Window { base, start, end }
  }

  @next = 0
}

// The table is too large for the nearest caches, so a window is fetched this far ahead.
const prefetch_distance = 8

// For each mask of lanes, their numbers, followed by zeros.
const lanes_in_mask: List<[u8; lanes]> = List.filled_by(1 << lanes, mask => {
  var numbers = [u8(0); lanes], count = 0
  for lane in 0..lanes {
    if (mask >> lane) & 1 == 0 { continue }
    numbers[count] = u8(lane)
    count += 1
  }

  numbers
})

// Goes on through the windows until `hits` may be full, and returns how many pairs it found that
// put both pivots in range. It may read past a window's end, but no pair there is in range.
pub simd fn Windows.find_hits(edit self, keying: Keying, table: Pairs, edit hits: [Hit]) -> Size {
  require hits.size >= lanes

  // A quantity that's out of range sets the top bit of its field, in a hit or in `last` less the
  // hit.
  last = ((keying.widest + 1) << key_shift) - 1
  top_bits = Int.min_value() | ((1 << keying.shift >> 1) << key_shift)
  sorted = table.sorted[..]
  orders = lanes_in_mask[..1 << lanes]
  edit windows = @all[..]
  var count: Size = 0
  for middle in @next..windows.size {
    later = windows[min(middle + prefetch_distance, windows.size - 1)].start
    for line in 0..3 { sorted.prefetch(later + line * lanes) }

    Window { base, start, end } = windows[middle]
    middle_bits = u64(middle) << middle_shift
    for at in Int(start)..end by lanes {
      if count > hits.size - lanes {
        windows[middle].start = u32(at)
        @next = middle
        return count
      }

      // This leaves the pivots' quantities in place of each key.
      pairs = sorted[at..at + lanes]
      var found = [0; lanes], mask = u8(0), kept = [u64(0); lanes]
      for k in 0..lanes { found[k] = pairs[k] - (base << key_shift) }
      for k in 0..lanes {
        mask |= if (found[k] | (last - found[k])) & top_bits == 0 { u8(1) << k } else { 0 }
      }

      order = orders[mask]
      for k in 0..lanes {
        kept[k] = u64.wrap(found[Int(order[k] & (lanes - 1))]) | middle_bits
      }

      hits[count..count + lanes].copy_from(kept)
      count += mask.count_ones()
    }
  }

  @next = windows.size
  count
}
