// Every pair of an item from one list and an item from another, sorted by the sum of their keys.
import parallel
import ./euclid { Modulus }
import ./keys { Key }
import ./multiples { as_product, divides }

part proofs/pairs

pub const position_bits = 12
pub const most_items = 1 << position_bits

// A pair is one Int, with its key above its positions in the two lists. So pairs with the same key
// are in the order of the lists.
pub const key_shift = 2 * position_bits

pub type Pair = Int where 0 <= it < 1 << (keys.key_bits + key_shift)

pub spec fn key_of(pair: Int) -> Int { pair >> key_shift }

pub spec fn upper_of(pair: Int) -> Int { (pair >> position_bits) & (most_items - 1) }

pub spec fn lower_of(pair: Int) -> Int { pair & (most_items - 1) }

// The pair's key is the sum of its items' keys, give or take a multiple of the modulus.
pub spec fn is_sum(upper: [Key], lower: [Key], modulus: Int, pair: Int) -> Bool {
  upper.get(upper_of(pair)) is some(high)
    and lower.get(lower_of(pair)) is some(low)
    and divides(modulus, key_of(pair) - high - low)
}

// The table is read this many pairs at a time, so it ends with that many whose keys are too large.
pub const lanes = 8
const padding = (1 << (keys.key_bits + key_shift)) - 1

// A radix sort goes by this many bits below a key's bucket, and then by as many of the bucket's.
const radix_bits = 9
const radix = 1 << radix_bits

// The keys are cut into buckets of a few pairs each. A slice is this many buckets, whose pairs are
// sorted together while they're in the nearest cache.
const slice_buckets = radix

// An insertion sort finishes the job, unless a bucket has more pairs than this.
const small_bucket = 64

// The slices are shared among this many cores, if each gets enough to be worth starting.
const most_parts = 3
const part_slices = 4

type BucketShift = Int where 0 <= it <= keys.key_bits + 2

pub type Pairs {
  pub readonly sorted: List<Pair>,
  bucket_starts: List<u32>,
  bucket_shift: BucketShift,  // A key's bucket is its higher bits.
  pub readonly keys_end: ProofOnly<Int>,
}
  claim 0 <= @keys_end < key_of(padding)
  claim every bucket, start in @bucket_starts {
    start <= @sorted.size - lanes and every at, pair in @sorted {
      (at < start) == (key_of(pair) < @keys_end and bucket_of(pair, @bucket_shift) < bucket)
    }
  }

// It has each pair of these lists' items once for each key that's their sum, and no other items.
pub spec fn Pairs.is_of(self, upper: [Key], lower: [Key], modulus: Int) -> Bool {
  opaque
  every pair: Int {
    if 0 <= pair and key_of(pair) < @keys_end {
      Int(is_sum(upper, lower, modulus, pair)) <= @count_from(0, pair)
        and @count_from(0, pair) <= Int(upper_of(pair) < upper.size and lower_of(pair) < lower.size)
    }
  }
}

pub spec fn Pairs.count_from(self, start: Int, pair: Int) -> Int {
  @sorted[min(max(start, 0), @sorted.size)..].count(other => other == pair)
}

// The keys wrap around at the modulus. So that a run needn't, the pairs whose keys are below
// `overlap` come again at the end, with the modulus added.
pub fn Pairs.new(upper: [Key], lower: [Key], modulus: Modulus, overlap: Key) -> Pairs {
  require upper.size <= most_items, lower.size <= most_items
  require overlap < modulus < 1 << (keys.key_bits - 1)
  proved require (every key in upper { key < modulus }), (every key in lower { key < modulus })
  claim result.keys_end == modulus + overlap and result.is_of(upper, lower, modulus)

  keys_end = modulus + overlap
  source = Source(upper, lower, modulus, keys_end)
  count = source.count_below(keys_end)
  bucket_shift: BucketShift = (4 * keys_end / count).bit_width()
  slices = keys_end.ceil_div(slice_buckets << bucket_shift)
  parts = (slices / part_slices).clamp(1, most_parts)
  cuts = List.filled_by(parts + 1, part => Size(slices * part / parts))
  prove cuts[0] == 0
    and cuts[parts] == slices
    and every part in 0..parts { cuts[part] <= cuts[part + 1] }

  var sorted = List<Pair>.filled(count + lanes, 0), bucket_starts: List<u32> = [0]
  bounds = cuts.map(slice => source.count_below(source.slice_start(slice, bucket_shift)))
  prove bounds[0] == 0 and bounds[parts] == count
  bucket_ends = parallel.map_parts(edit sorted, bounds, (part, edit pairs) => {
    source.sort_range(cuts[part], cuts[part + 1], bucket_shift, edit pairs)
  })

  bucket_starts.reserve(slices * slice_buckets)
  prove every part in 0..parts {
    source.is_sorted_range(
      sorted[bounds[part]..bounds[part + 1]],
      bucket_ends[part],
      cuts[part],
      cuts[part + 1],
      bucket_shift,
    )
  }

  for part, ends in bucket_ends {
    invariant bucket_starts.size > 0 and bucket_starts[0] == 0
    invariant source.is_sorted_range(
      sorted[..bounds[part]],
      bucket_starts[1..],
      0,
      cuts[part],
      bucket_shift,
    )

    spec before = bucket_starts
    for at, end in ends {
      invariant bucket_starts.size == before.size + at and bucket_starts[..before.size] == before
      invariant every k in before.size..bucket_starts.size {
        bucket_starts[k] == bounds[part] + ends[k - before.size]
      }

      bucket_starts.push(u32(bounds[part] + end))
    }

    proof source.sorted_ranges_join(
      sorted[..bounds[part + 1]],
      bucket_starts[1..],
      bounds[part],
      ends,
      (0, cuts[part], cuts[part + 1]),
      bucket_shift,
    )
  }

  sorted[count..].fill(padding)
  proof source.makes_table(sorted, bucket_starts, slices, bucket_shift, upper, lower, modulus)
  Pairs { sorted, bucket_starts, bucket_shift, keys_end: proof_only(keys_end) }
}

// An upper item and a lower one add up to their pair. The lower ones are sorted, so those that put
// an upper item's pairs in a range of keys lie together. They repeat, from a modulus below 0.
type Source { uppers: List<Int>, lowers: List<Int>, keys_end: Int }
  claim is_rising(@lowers) and every low in @lowers { has_position_below(low, most_items) }
  claim @uppers.size <= most_items
  claim every i, high in @uppers { high >= 0 and upper_of(high) == i and lower_of(high) == 0 }

fn Source.new(upper: [Key], lower: [Key], modulus: Modulus, keys_end: Int) -> Source {
  proved require upper.size <= most_items, lower.size <= most_items, 0 <= keys_end < 2 * modulus
  proved require (every key in upper { key < modulus }), (every key in lower { key < modulus })
  claim result.keys_end == keys_end and result.is_of(upper, lower, modulus)

  var lowers = List.filled_by(lower.size, j => ((lower[j] - modulus) << key_shift) + j)
  lowers.sort_by_int(item => item)

  // The last one is beyond every range.
  while lowers[lowers.size - 1] >> key_shift < keys_end {
    invariant is_rising(lowers)
      and (lower.size == 0 or repeats(lowers, lower.size, modulus << key_shift))
    invariant (lower.size > 0 or lowers.size == 0)
      and every low in lowers { has_position_below(low, lower.size) }

    lowers.push(lowers[lowers.size - lower.size] + (modulus << key_shift))
  }

  uppers = List.filled_by(upper.size, i => (upper[i] << key_shift) + (i << position_bits))
  Source { uppers, lowers, keys_end }
}

// Returns a slice's first key.
fn Source.slice_start(self, slice: Size, bucket_shift: BucketShift) -> Int {
  claim result == @start_of(slice, bucket_shift)

  min(slice * (slice_buckets << bucket_shift), @keys_end)
}

// For each upper item, returns the first lower one that makes this key or more.
fn Source.cursors_at(self, key: Int) -> List<Size> {
  claim @are_cursors(result, key)

  @uppers.map(high => first_at_least(@lowers, (key << key_shift) - high))
}

fn first_at_least(items: [Int], least: Int) -> Size {
  claim result <= items.size
  claim if is_rising(items) {
    every at, item in items { (at < result) == (item < least) }
  }

  items.partition_point(item => item < least)
}

fn Source.count_below(self, key: Int) -> Int {
  claim result == @rank(key) - @rank(0)

  (cursors, first) = (@cursors_at(key), @cursors_at(0))
  proof @cursors_rank(cursors, key)
  cursors.sum() - first.sum()
}

// Fills `sorted` with the pairs in the slices from `start` up to `end`. Returns where each bucket
// ends there.
fn Source.sort_range(
  self,
  start: Size,
  end: Size,
  bucket_shift: BucketShift,
  edit sorted: [Pair],
) -> List<u32> {
  require start <= end
  claim if sorted.size
      == @rank(@start_of(end, bucket_shift)) - @rank(@start_of(start, bucket_shift)) {
    @is_sorted_range(sorted, result, start, end, bucket_shift)
  }

  var bucket_ends = List<u32>(), spare = List<Pair>(), size: Size = 0
  var cursors = @cursors_at(@slice_start(start, bucket_shift))
  bucket_ends.reserve((end - start) * slice_buckets)
  for slice in start..end {
    invariant size == @rank(@start_of(slice, bucket_shift)) - @rank(@start_of(start, bucket_shift))
    invariant size <= sorted.size
      and @is_sorted_range(sorted[..size], bucket_ends, start, slice, bucket_shift)

    spec slice_start = @start_of(slice, bucket_shift)
    slice_end = @slice_start(slice + 1, bucket_shift)

    count = @gather(edit cursors, proof_only(slice_start), slice_end, edit sorted[size..])
    spec gathered = sorted[size..size + count]
    proof {
      @cursors_rank(cursors, slice_end)
      @stays_in_slice(gathered, slice, bucket_shift)
    }

    spare.grow_to(count, 0)
    ends = sort_slice(
      edit sorted[size..size + count],
      proof_only(slice),
      bucket_shift,
      edit spare[..count],
    )
    proof @holds_in_any_order(gathered, sorted[size..size + count], slice_start, slice_end)
    bucket_ends.extend(ends.map(bucket_end => bucket_end + u32(size)))
    proof @sorted_ranges_join(
      sorted[..size + count],
      bucket_ends,
      size,
      ends,
      (start, slice, slice + 1),
      bucket_shift,
    )
    size += count
  }

  bucket_ends
}

// Moves the cursors up to the key `end`, stores the pairs that they pass, and returns how many.
fn Source.gather(
  self,
  edit cursors: [Size],
  start: ProofOnly<Int>,
  end: Int,
  edit pairs: [Pair],
) -> Size {
  proved require @are_cursors(cursors, start), start <= end
  claim @are_cursors(cursors, end) and result == cursors.sum() - (old cursors).sum()
  claim result <= pairs.size and @holds(pairs[..result], start, end)

  lowers = @lowers[..]
  var count: Size = 0
  for i, high in @uppers {
    var cursor = cursors[i]
    spec count_before = count
    limit = (end << key_shift) - high
    while lowers[cursor] < limit {
      invariant count == count_before + cursor - cursors[i] and count <= pairs.size
      invariant cursors[i] <= cursor <= lowers.size and every at in 0..cursor { lowers[at] < limit }
      invariant @has_gathered(pairs[..count], start, end, i, cursor)

      pairs[count] = high + lowers[cursor]
      count += 1
      cursor += 1
    }

    cursors[i] = cursor
  }

  count
}

// Sorts one slice's pairs, and returns where each bucket ends.
fn sort_slice(
  edit pairs: [Pair],
  slice: ProofOnly<Int>,
  bucket_shift: BucketShift,
  edit spare: [Pair],
) -> [u32; radix] {
  proved require is_slice(pairs, bucket_shift, slice), spare.size == pairs.size
  claim is_permutation(pairs, old pairs)
  claim are_bucketed(pairs, result, bucket_shift, slice * slice_buckets)

  coarse_shift = key_shift + bucket_shift
  fine_shift = max(coarse_shift - radix_bits, key_shift)
  var fine_ends = [u32(0); radix], ends = [u32(0); radix]
  for at, pair in pairs {
    invariant are_counts(fine_ends, pairs[..at], fine_shift)
      and are_counts(ends, pairs[..at], coarse_shift)

    fine_ends[(pair >> fine_shift) & (radix - 1)] += 1
    ends[(pair >> coarse_shift) & (radix - 1)] += 1
  }

  fullest = ends.max() else 0
  scatter(pairs, fine_shift, edit fine_ends, edit spare)
  spec counted = spare
  scatter(spare, coarse_shift, edit ends, edit pairs)
  if bucket_shift > radix_bits {
    if fullest > small_bucket { pairs.sort() } else { insertion_sort(edit pairs) }
  }

  proof slice_is_bucketed(counted, pairs, ends, bucket_shift, slice)
  ends
}

// One pass of a radix sort. `places` comes with each digit's count, and is left with its end.
inline fn scatter(from: [Pair], shift: Int, edit places: [u32], edit to: [Pair]) {
  require places.size == radix, 0 <= shift < 64
  proved require are_counts(places, from, shift), to.size == from.size
  claim is_permutation(to, from) and digits_rise(to, shift)
  claim every digit, end in places { end == count_before(from, shift, digit + 1) }

  var total = u32(0)
  for digit, edit place in places {
    invariant total == count_before(from, shift, digit)
    invariant every other in 0..radix {
      places[other]
        == if other < digit {
          count_before(from, shift, other)
        } else {
          count_with(from, shift, other)
        }
    }

    total += replace(edit place, total)
  }

  for done, pair in from {
    invariant are_scattered(from, done, shift, places, to)

    spec before = (places, to)
    edit place = places[(pair >> shift) & (radix - 1)]
    to[place] = pair
    place += 1
    proof scatters_one_more(from, done, shift, before, places, to)
  }

  proof scattering_sorts(from, shift, places, to, radix)
  prove count_before(from, shift, radix) == from.size
}

fn insertion_sort(edit items: [Pair]) {
  claim is_permutation(items, old items) and is_sorted(items)

  for next in 1..items.size {
    invariant is_permutation(items, old items) and is_sorted(items[..min(next, items.size)])

    item = items[next]
    if items[next - 1] <= item { continue }
    var at = next
    while at > 0 and items[at - 1] > item {
      invariant 0 <= at <= next and is_permutation(items.with_item_at(at, item), old items)

      items[at] = items[at - 1]
      at -= 1
    }

    items[at] = item
  }
}

// Returns the start and end of a run of `sorted` that has every key from `low` to `high`, and
// usually only a few others.
pub inline fn Pairs.around(self, low: Int, high: Int) -> (u32, u32) {
  claim result.1 <= @sorted.size - lanes
  claim every at, pair in @sorted {
    if low <= key_of(pair) <= high < @keys_end { result.0 <= at < result.1 }
  }

  (@bucket_starts[low >> @bucket_shift], @bucket_starts[(high >> @bucket_shift) + 1])
}
