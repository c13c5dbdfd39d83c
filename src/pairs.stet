// Every pair of an item from one list and an item from another, sorted by the sum of their keys.
import hint
import ./euclid { Modulus }
import ./keys { Key }

pub const position_bits = 12
pub const most_items = 1 << position_bits

// A pair is one Int, with its key above its positions in the two lists. So pairs with the same key
// are in the order of the lists.
pub const key_shift = 2 * position_bits

type Pair = Int where 0 <= it < 1 << (keys.key_bits + key_shift)

// The table is read this many pairs at a time, so it ends with that many whose keys are too large.
pub const lanes = 8
const padding = (1 << (keys.key_bits + key_shift)) - 1

// The keys are cut into buckets of a few pairs each. A slice is this many buckets, whose pairs are
// sorted together while they're in the nearest cache.
const bucket_bits = 10
const slice_buckets = 1 << bucket_bits

// The radix sort also looks at this many bits below a key's bucket.
const fine_bits = 8

// An insertion sort finishes the job, unless a bucket has more pairs than this.
const small_bucket = 64

type BucketShift = Int where 0 <= it <= keys.key_bits + 2

pub type Pairs {
  pub readonly sorted: List<Pair>,
  bucket_starts: List<u32>,
  bucket_shift: BucketShift,  // A key's bucket is its higher bits.
}

// The keys wrap around at the modulus. So that a run needn't, the pairs whose keys are below
// `overlap` come again at the end, with the modulus added.
pub fn Pairs.new(upper: [Key], lower: [Key], modulus: Modulus, overlap: Key) -> Pairs {
  require upper.size <= most_items, lower.size <= most_items
  require overlap < modulus < 1 << (keys.key_bits - 1)

  keys_end = modulus + overlap
  var source = Source(upper, lower, modulus, keys_end)
  count = source.count_below(keys_end)
  bucket_shift = (2 * keys_end / count).bit_width()
  slices = ((keys_end - 1) >> bucket_shift) / slice_buckets + 1

  var sorted = List<Pair>.filled(count + lanes, 0), size = 0
  var bucket_starts = List.filled(slices * slice_buckets + 1, u32(0))
  var gathered = List<Pair>(), spare = List<Pair>()
  for slice in 0..slices {
    source.take_below(min((slice + 1) << (bucket_bits + bucket_shift), keys_end), edit gathered)
    spare.grow_to(gathered.size, 0)
    edit ends = bucket_starts[1..].chunk(slice, slice_buckets)
    edit part = sorted[size..size + gathered.size]
    sort_slice(gathered, bucket_shift, edit spare, edit part, edit ends)
    for edit end in ends { end += u32(size) }
    size += gathered.size
  }

  sorted[count..].fill(padding)
  Pairs { sorted, bucket_starts, bucket_shift }
}

// Gives the pairs a range of keys at a time. With the lower items sorted, the ones that put an
// upper item's pairs in a range lie together.
type Source {
  uppers: List<Int>,    // An upper item and a lower one add up to their pair.
  lowers: List<Int>,    // They repeat, with keys that start a modulus below 0.
  cursors: List<Size>,  // For each upper item, the first lower one that hasn't been taken.
}

fn Source.new(upper: [Key], lower: [Key], modulus: Modulus, keys_end: Int) -> Source {
  var lowers = List.filled_by(lower.size, j => ((lower[j] - modulus) << key_shift) + j)
  lowers.sort_by_int(item => item)

  // The last one is beyond every range.
  while lowers[lowers.size - 1] >> key_shift < keys_end {
    lowers.push(lowers[lowers.size - lower.size] + (modulus << key_shift))
  }

  uppers = List.filled_by(upper.size, i => (upper[i] << key_shift) + (i << position_bits))
  cursors = uppers.map(high => Size(lowers.partition_point(low => high + low < 0)))
  Source { uppers, lowers, cursors }
}

fn Source.count_below(self, end: Int) -> Int {
  ends = @uppers.sum(high => @lowers.partition_point(low => low < (end << key_shift) - high))
  ends - @cursors.sum()
}

// Replaces `pairs` with those that are left whose keys are below `end`.
fn Source.take_below(edit self, end: Int, edit pairs: List<Pair>) {
  hint.no_inline()
  pairs.clear()
  for i, high in @uppers {
    var cursor = @cursors[i]
    limit = (end << key_shift) - high
    while @lowers[cursor] < limit {
      pairs.push(high + @lowers[cursor])
      cursor += 1
    }

    @cursors[i] = cursor
  }
}

// Sorts one slice's pairs into `sorted`, and notes where each bucket ends there.
fn sort_slice(
  pairs: [Pair],
  bucket_shift: BucketShift,
  edit spare: [Pair],
  edit sorted: [Pair],
  edit ends: [u32],
) {
  require ends.size == slice_buckets

  hint.no_inline()

  coarse_shift = key_shift + bucket_shift
  fine_shift = max(coarse_shift - fine_bits, key_shift)
  var fine_ends = [u32(0); 1 << fine_bits]
  for pair in pairs {
    fine_ends[(pair >> fine_shift) & ((1 << fine_bits) - 1)] += 1
    ends[(pair >> coarse_shift) & (slice_buckets - 1)] += 1
  }

  fullest = ends.max() else 0
  scatter<fine_bits>(pairs, fine_shift, edit fine_ends, edit spare)
  scatter<bucket_bits>(spare[..pairs.size], coarse_shift, edit ends, edit sorted)
  if bucket_shift <= fine_bits { return }
  if fullest > small_bucket { sorted.sort() } else { insertion_sort(edit sorted) }
}

// One pass of a radix sort. `places` comes with each digit's count, and is left with its end.
inline fn scatter<bits>(from: [Pair], shift: Int, edit places: [u32], edit to: [Pair]) {
  require places.size == 1 << bits, 0 <= shift < 64

  var total = u32(0)
  for edit place in places { total += replace(edit place, total) }
  for pair in from {
    edit place = places[(pair >> shift) & ((1 << bits) - 1)]
    to[place] = pair
    place += 1
  }
}

fn insertion_sort(edit items: [Pair]) {
  for next in 1..items.size {
    item = items[next]
    if items[next - 1] <= item { continue }
    var at = next
    while at > 0 and items[at - 1] > item {
      items[at] = items[at - 1]
      at -= 1
    }

    items[at] = item
  }
}

// Returns the start and end of a run of `sorted` that has every key from `low` to `high`, and
// usually only a few others.
pub inline fn Pairs.around(self, low: Int, high: Int) -> (u32, u32) {
  (@bucket_starts[low >> @bucket_shift], @bucket_starts[(high >> @bucket_shift) + 1])
}
