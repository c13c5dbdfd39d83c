// Every pair of an item from one list and an item from another, sorted by the sum of their keys.
import parallel
import ./euclid { Modulus }
import ./keys { Key }

pub const position_bits = 12
pub const most_items = 1 << position_bits

// A pair is one Int, with its key above its positions in the two lists. So pairs with the same key
// are in the order of the lists.
pub const key_shift = 2 * position_bits

type Pair = Int where 0 <= it < 1 << (keys.key_bits + key_shift)

// The table is read this many pairs at a time, so it ends with that many whose keys are too large.
pub const lanes = 8
const padding = (1 << (keys.key_bits + key_shift)) - 1

// The keys are cut into buckets of a few pairs each. A slice is this many buckets, whose pairs are
// sorted together while they're in the nearest cache.
const bucket_bits = 9
const slice_buckets = 1 << bucket_bits

// The radix sort also looks at this many bits below a key's bucket.
const fine_bits = 9

// An insertion sort finishes the job, unless a bucket has more pairs than this.
const small_bucket = 64

// The slices are shared among this many cores, if each gets enough to be worth starting.
const most_parts = 3
const part_slices = 4

type BucketShift = Int where 0 <= it <= keys.key_bits + 2

pub type Pairs {
  pub readonly sorted: List<Pair>,
  bucket_starts: List<u32>,
  bucket_shift: BucketShift,  // A key's bucket is its higher bits.
}

// The keys wrap around at the modulus. So that a run needn't, the pairs whose keys are below
// `overlap` come again at the end, with the modulus added.
pub fn Pairs.new(upper: [Key], lower: [Key], modulus: Modulus, overlap: Key) -> Pairs {
  require upper.size <= most_items, lower.size <= most_items
  require overlap < modulus < 1 << (keys.key_bits - 1)

  keys_end = modulus + overlap
  source = Source(upper, lower, modulus, keys_end)
  count = source.count_below(keys_end)
  bucket_shift = (4 * keys_end / count).bit_width()
  slice_keys = slice_buckets << bucket_shift
  slices = keys_end.ceil_div(slice_keys)
  parts = (slices / part_slices).clamp(1, most_parts)
  cuts = List.filled_by(parts + 1, part => min(slices * part / parts * slice_keys, keys_end))

  var sorted = List<Pair>.filled(count + lanes, 0), bucket_starts: List<u32> = [0]
  bounds = cuts.map(key => source.count_below(key))
  bucket_ends = parallel.map_parts(edit sorted, bounds, (part, edit pairs) => {
    source.sort_range(cuts[part], cuts[part + 1], bucket_shift, edit pairs)
  })

  bucket_starts.reserve(slices * slice_buckets)
  for part, ends in bucket_ends {
    for end in ends { bucket_starts.push(u32(bounds[part] + end)) }
  }

  sorted[count..].fill(padding)
  Pairs { sorted, bucket_starts, bucket_shift }
}

// An upper item and a lower one add up to their pair. The lower ones are sorted, so those that put
// an upper item's pairs in a range of keys lie together. They repeat, from a modulus below 0.
type Source { uppers: List<Int>, lowers: List<Int> }

fn Source.new(upper: [Key], lower: [Key], modulus: Modulus, keys_end: Int) -> Source {
  var lowers = List.filled_by(lower.size, j => ((lower[j] - modulus) << key_shift) + j)
  lowers.sort_by_int(item => item)

  // The last one is beyond every range.
  while lowers[lowers.size - 1] >> key_shift < keys_end {
    lowers.push(lowers[lowers.size - lower.size] + (modulus << key_shift))
  }

  uppers = List.filled_by(upper.size, i => (upper[i] << key_shift) + (i << position_bits))
  Source { uppers, lowers }
}

// For each upper item, returns the first lower one that makes this key or more.
fn Source.cursors_at(self, key: Int) -> List<Size> {
  @uppers.map(high => Size(@lowers.partition_point(low => low < (key << key_shift) - high)))
}

fn Source.count_below(self, key: Int) -> Int { @cursors_at(key).sum() - @cursors_at(0).sum() }

// Fills `sorted` with the pairs whose keys are from `start`, which begins a slice, up to `end`.
// Returns where each bucket ends there.
fn Source.sort_range(
  self,
  start: Int,
  end: Int,
  bucket_shift: BucketShift,
  edit sorted: [Pair],
) -> List<u32> {
  slice_keys = slice_buckets << bucket_shift
  slices = (end - start).ceil_div(slice_keys)
  var bucket_ends = List.filled(slices * slice_buckets, u32(0))
  var cursors = @cursors_at(start), spare = List<Pair>(), size = 0
  for slice in 0..slices {
    slice_end = min(start + (slice + 1) * slice_keys, end)
    count = @gather(edit cursors, slice_end, edit sorted[size..])
    spare.grow_to(count, 0)
    edit ends = bucket_ends.chunk(slice, slice_buckets)
    sort_slice(edit sorted[size..size + count], bucket_shift, edit spare[..count], edit ends)
    for edit bucket_end in ends { bucket_end += u32(size) }
    size += count
  }

  bucket_ends
}

// Moves the cursors up to the key `end`, stores the pairs that they pass, and returns how many.
fn Source.gather(self, edit cursors: [Size], end: Int, edit pairs: [Pair]) -> Size {
  lowers = @lowers[..]
  var count: Size = 0
  for i, high in @uppers {
    var cursor = cursors[i]
    limit = (end << key_shift) - high
    while lowers[cursor] < limit {
      pairs[count] = high + lowers[cursor]
      count += 1
      cursor += 1
    }

    cursors[i] = cursor
  }

  count
}

// Sorts one slice's pairs, and notes where each bucket ends.
fn sort_slice(edit pairs: [Pair], bucket_shift: BucketShift, edit spare: [Pair], edit ends: [u32]) {
  require ends.size == slice_buckets

  coarse_shift = key_shift + bucket_shift
  fine_shift = max(coarse_shift - fine_bits, key_shift)
  var fine_ends = [u32(0); 1 << fine_bits]
  for pair in pairs {
    fine_ends[(pair >> fine_shift) & ((1 << fine_bits) - 1)] += 1
    ends[(pair >> coarse_shift) & (slice_buckets - 1)] += 1
  }

  fullest = ends.max() else 0
  scatter<fine_bits>(pairs, fine_shift, edit fine_ends, edit spare)
  scatter<bucket_bits>(spare, coarse_shift, edit ends, edit pairs)
  if bucket_shift <= fine_bits { return }
  if fullest > small_bucket { pairs.sort() } else { insertion_sort(edit pairs) }
}

// One pass of a radix sort. `places` comes with each digit's count, and is left with its end.
inline fn scatter<bits>(from: [Pair], shift: Int, edit places: [u32], edit to: [Pair]) {
  require places.size == 1 << bits, 0 <= shift < 64

  var total = u32(0)
  for edit place in places { total += replace(edit place, total) }
  for pair in from {
    edit place = places[(pair >> shift) & ((1 << bits) - 1)]
    to[place] = pair
    place += 1
  }
}

fn insertion_sort(edit items: [Pair]) {
  for next in 1..items.size {
    item = items[next]
    if items[next - 1] <= item { continue }
    var at = next
    while at > 0 and items[at - 1] > item {
      items[at] = items[at - 1]
      at -= 1
    }

    items[at] = item
  }
}

// Returns the start and end of a run of `sorted` that has every key from `low` to `high`, and
// usually only a few others.
pub inline fn Pairs.around(self, low: Int, high: Int) -> (u32, u32) {
  (@bucket_starts[low >> @bucket_shift], @bucket_starts[(high >> @bucket_shift) + 1])
}
