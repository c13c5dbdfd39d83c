// Every pair of an item from one list and an item from another, sorted by the sum of their keys.
import hint
import ./euclid { Modulus }
import ./keys { Key }

pub const position_bits = 12
pub const most_items = 1 << position_bits

// A pair is one Int, with its key above its positions in the two lists. So pairs with the same key
// are in the order of the lists.
pub const key_shift = 2 * position_bits

type Pair = Int where 0 <= it < 1 << (keys.key_bits + key_shift)

// The keys are cut into buckets of a few pairs each. A slice is this many buckets, whose pairs are
// sorted together while they're in the nearest cache.
const bucket_bits = 10
const slice_buckets = 1 << bucket_bits

// The radix sort also looks at this many bits below a key's bucket.
const fine_bits = 8

// An insertion sort finishes the job, unless a bucket has more pairs than this.
const small_bucket = 64

type BucketShift = Int where 0 <= it <= keys.key_bits + 2

pub type Pairs {
  pub readonly sorted: List<Pair>,
  bucket_starts: List<u32>,
  bucket_shift: BucketShift,  // A key's bucket is its higher bits.
}

pub fn Pairs.new(upper: [Key], lower: [Key], modulus: Modulus) -> Pairs {
  require upper.size <= most_items, lower.size <= most_items

  count = upper.size * lower.size
  bucket_shift = (2 * modulus / count).bit_width()
  slices = ((modulus - 1) >> bucket_shift) / slice_buckets + 1
  var sorted = List<Pair>.filled(count, 0), starts = List.filled(slices * slice_buckets + 1, u32(0))
  var source = Source(upper, lower, modulus)
  var gathered = List<Pair>()
  var spare = List<Pair>()
  var size = 0
  for slice in 0..slices {
    source.take_below(min((slice + 1) << (bucket_bits + bucket_shift), modulus), edit gathered)
    spare.grow_to(gathered.size, 0)
    edit ends = starts[1..].chunk(slice, slice_buckets)
    sort_slice(
      gathered,
      bucket_shift,
      edit spare,
      edit sorted[size..size + gathered.size],
      edit ends,
    )
    for edit end in ends { end += u32(size) }
    size += gathered.size
  }

  Pairs { sorted, bucket_starts: starts, bucket_shift }
}

// Gives the pairs a range of keys at a time. With the lower items sorted, the ones that put an
// upper item's pairs in a range lie together.
type Source {
  uppers: List<Int>,    // An upper item and a lower one add up to their pair.
  lowers: List<Int>,    // They're here twice, the first time with the modulus taken off their keys.
  cursors: List<Size>,  // For each upper item, the first lower one that hasn't been taken.
}

fn Source.new(upper: [Key], lower: [Key], modulus: Modulus) -> Source {
  var lowers = List.filled_by(lower.size, j => ((lower[j] - modulus) << key_shift) + j)
  lowers.sort_by_int(item => item)
  lowers.append(lowers.map(item => item + (modulus << key_shift)))
  lowers.push(modulus << key_shift)  // This ends every range.
  uppers = List.filled_by(upper.size, i => (upper[i] << key_shift) + (i << position_bits))
  cursors = uppers.map(high => Size(lowers.partition_point(low => high + low < 0)))
  Source { uppers, lowers, cursors }
}

// Replaces `pairs` with those that are left whose keys are below `end`.
fn Source.take_below(edit self, end: Int, edit pairs: List<Pair>) {
  hint.no_inline()
  pairs.clear()
  for i, high in @uppers {
    var cursor = @cursors[i]
    limit = (end << key_shift) - high
    while @lowers[cursor] < limit {
      pairs.push(high + @lowers[cursor])
      cursor += 1
    }

    @cursors[i] = cursor
  }
}

// Sorts one slice's pairs into `sorted`, and notes where each bucket ends there.
fn sort_slice(
  pairs: [Pair],
  bucket_shift: BucketShift,
  edit spare: [Pair],
  edit sorted: [Pair],
  edit ends: [u32],
) {
  require ends.size == slice_buckets

  hint.no_inline()

  coarse_shift = key_shift + bucket_shift
  fine_shift = max(coarse_shift - fine_bits, key_shift)
  var fine_ends = [u32(0); 1 << fine_bits]
  for pair in pairs {
    fine_ends[(pair >> fine_shift) & ((1 << fine_bits) - 1)] += 1
    ends[(pair >> coarse_shift) & (slice_buckets - 1)] += 1
  }

  fullest = ends.max() else 0
  scatter<fine_bits>(pairs, fine_shift, edit fine_ends, edit spare)
  scatter<bucket_bits>(spare[..pairs.size], coarse_shift, edit ends, edit sorted)
  if bucket_shift <= fine_bits { return }
  if fullest > small_bucket { sorted.sort() } else { insertion_sort(edit sorted) }
}

// One pass of a radix sort. `places` comes with each digit's count, and is left with its end.
inline fn scatter<bits>(from: [Pair], shift: Int, edit places: [u32], edit to: [Pair]) {
  require places.size == 1 << bits, 0 <= shift < 64

  var total = u32(0)
  for edit place in places { total += replace(edit place, total) }
  for pair in from {
    edit place = places[(pair >> shift) & ((1 << bits) - 1)]
    to[place] = pair
    place += 1
  }
}

fn insertion_sort(edit items: [Pair]) {
  for next in 1..items.size {
    item = items[next]
    if items[next - 1] <= item { continue }
    var at = next
    while at > 0 and items[at - 1] > item {
      items[at] = items[at - 1]
      at -= 1
    }

    items[at] = item
  }
}

// Returns the start and end of a run of `sorted` that has every key from `low` to `high`, and
// usually only a few others.
pub fn Pairs.around(self, low: Key, high: Key) -> (u32, u32) {
  (@bucket_starts[low >> @bucket_shift], @bucket_starts[(high >> @bucket_shift) + 1])
}
