// Every pair of an item from one list and an item from another, sorted by the sum of their keys.
import ./euclid { Modulus }
import ./keys { Key }

pub const position_bits = 12
pub const most_items = 1 << position_bits

// A pair is one Int, with its key above its positions in the two lists. So pairs with the same key
// are in the order of the lists.
pub const key_shift = 2 * position_bits

type Pair = Int where 0 <= it < 1 << (keys.key_bits + key_shift)

// An insertion sort is quicker for a bucket that has no more pairs than this.
const small_bucket = 48

pub type Pairs {
  pub readonly sorted: List<Pair>,
  bucket_starts: List<u32>,
  bucket_shift: Int where 0 <= it < 64,  // A key's bucket is its higher bits.
}

pub fn Pairs.new(upper: [Key], lower: [Key], modulus: Modulus) -> Pairs {
  require upper.size <= most_items, lower.size <= most_items

  count = upper.size * lower.size
  bucket_shift = (modulus / count).bit_width()

  // Each bucket's count goes two places on, and its cursor one, which then ends as the next start.
  var bucket_starts = List.filled((modulus >> bucket_shift) + 3, u32(0))
  for high in upper {
    for low in lower {
      bucket_starts[(keys.add(high, low, modulus) >> bucket_shift) + 2] += 1
    }
  }

  var total = u32(0), fullest = u32(0)
  for edit start in bucket_starts {
    fullest = max(fullest, start)
    total += start
    start = total
  }

  var sorted = List<Pair>.filled(count, 0)
  for i, high in upper {
    for j, low in lower {
      key = keys.add(high, low, modulus)
      edit cursor = bucket_starts[(key >> bucket_shift) + 1]
      sorted[cursor] = (key << key_shift) | (i << position_bits) | j
      cursor += 1
    }
  }

  if fullest > small_bucket {
    for bucket in 1..bucket_starts.size {
      edit pairs = sorted[bucket_starts[bucket - 1]..bucket_starts[bucket]]
      if pairs.size > small_bucket and not pairs.is_sorted() { pairs.sort() }
    }
  }

  insertion_sort(edit sorted)
  Pairs { sorted, bucket_starts, bucket_shift }
}

fn insertion_sort(edit items: [Pair]) {
  for next in 1..items.size {
    item = items[next]
    var at = next
    while at > 0 and items[at - 1] > item {
      items[at] = items[at - 1]
      at -= 1
    }

    items[at] = item
  }
}

// Returns the start and end of a run of `sorted` that has every key from `low` to `high`, and
// usually only a few others.
pub fn Pairs.around(self, low: Key, high: Key) -> (u32, u32) {
  (@bucket_starts[low >> @bucket_shift], @bucket_starts[(high >> @bucket_shift) + 1])
}
