part of pairs

spec fn bucket_of(pair: Int, bucket_shift: BucketShift) -> Int {
  opaque
  pair >> key_shift >> bucket_shift
}

// The pairs are in these buckets, which count from `first`, and each ends where it says.
spec fn are_bucketed(pairs: [Pair], ends: [u32], bucket_shift: BucketShift, first: Int) -> Bool {
  opaque
  (every end in ends { end <= pairs.size }) and every at, pair in pairs {
    first <= bucket_of(pair, bucket_shift) < first + ends.size and every bucket, end in ends {
      (at < end) == (bucket_of(pair, bucket_shift) <= first + bucket)
    }
  }
}

spec fn upper_item(upper: [Key], i: Int) -> Int {
  ((upper.get(i) else 0) << key_shift) + (i << position_bits)
}

spec fn Source.has(self, pair: Int) -> Bool {
  opaque
  pair >= 0 and upper_of(pair) < @uppers.size and @lowers.has(pair - @uppers[upper_of(pair)])
}

// These are the pairs whose keys are from `start` up to `end`, once each.
spec fn Source.holds(self, pairs: [Pair], start: Int, end: Int) -> Bool {
  opaque
  every pair: Pair {
    pairs.count_of(pair) == Int(@has(pair) and start <= key_of(pair) < end)
  }
}

proof fn Source.holds_in_any_order(self, before: [Pair], after: [Pair], start: Int, end: Int) {
  require @holds(before, start, end), is_permutation(after, before)
  claim @holds(after, start, end)
}

proof fn Source.stays_in_slice(self, pairs: [Pair], slice: Int, bucket_shift: BucketShift) {
  require slice >= 0
  require @holds(pairs, @start_of(slice, bucket_shift), @start_of(slice + 1, bucket_shift))
  claim is_slice(pairs, bucket_shift, slice)
}

spec fn is_slice(pairs: [Pair], bucket_shift: BucketShift, slice: Int) -> Bool {
  every pair in pairs {
    slice * slice_buckets <= bucket_of(pair, bucket_shift) < (slice + 1) * slice_buckets
  }
}

// The cursor is at the first lower item that makes this key or more with an upper one.
spec fn Source.is_cursor(self, cursor: Int, high: Int, key: Int) -> Bool {
  0 <= cursor <= @lowers.size
    and every at, low in @lowers { (at < cursor) == (high + low < key << key_shift) }
}

spec fn Source.are_cursors(self, cursors: [Size], key: Int) -> Bool {
  cursors.size == @uppers.size and every i, high in @uppers { @is_cursor(cursors[i], high, key) }
}

// How many pairs have a smaller key, counting those that are below 0.
spec fn Source.rank(self, key: Int) -> Int {
  opaque
  @uppers.sum(high => @lowers.count(low => high + low < key << key_shift))
}

proof fn Source.cursors_rank(self, cursors: [Size], key: Int) {
  require @are_cursors(cursors, key)
  claim cursors.sum() == @rank(key)

  prove every i, high in @uppers {
    cursors[i] == @lowers.count(low => high + low < key << key_shift)
  } by {
    prove @lowers[..cursors[i]].count(low => high + low < key << key_shift) == cursors[i]
  }
}

// It has the range's pairs for the upper items before `i`, and for that one up to the cursor.
spec fn Source.has_gathered(
  self,
  pairs: [Pair],
  start: Int,
  end: Int,
  i: Int,
  cursor: Int,
) -> Bool {
  opaque
  every pair: Pair {
    pairs.count_of(pair)
      == Int(@has(pair) and start <= key_of(pair) < end and @is_passed(pair, i, cursor))
  }
}

spec fn Source.is_passed(self, pair: Int, i: Int, cursor: Int) -> Bool {
  upper_of(pair) < i
    or (upper_of(pair) == i
      and i < @uppers.size
      and 0 < cursor <= @lowers.size
      and pair <= @uppers[i] + @lowers[cursor - 1])
}

spec fn Source.start_of(self, slice: Int, bucket_shift: BucketShift) -> Int {
  min(slice * (slice_buckets << bucket_shift), @keys_end)
}

// These are the pairs of the slices from `start` up to `end`, in their buckets.
spec fn Source.is_sorted_range(
  self,
  pairs: [Pair],
  ends: [u32],
  start: Int,
  end: Int,
  bucket_shift: BucketShift,
) -> Bool {
  ends.size == (end - start) * slice_buckets
    and @holds(pairs, @start_of(start, bucket_shift), @start_of(end, bucket_shift))
    and are_bucketed(pairs, ends, bucket_shift, start * slice_buckets)
}

proof fn Source.sorted_ranges_join(
  self,
  pairs: [Pair],
  ends: [u32],
  cut: Int,
  later_ends: [u32],
  slices: (Int, Int, Int),
  bucket_shift: BucketShift,
) {
  spec (start, middle, end) = (slices.0, slices.1, slices.2)
  spec earlier = ends.size - later_ends.size

  require 0 <= cut <= pairs.size, earlier >= 0
  require @is_sorted_range(pairs[..cut], ends[..earlier], start, middle, bucket_shift)
  require @is_sorted_range(pairs[cut..], later_ends, middle, end, bucket_shift)
  require every bucket in earlier..ends.size { ends[bucket] == later_ends[bucket - earlier] + cut }

  claim @is_sorted_range(pairs, ends, start, end, bucket_shift)
}

proof fn Source.makes_table(
  self,
  sorted: [Pair],
  starts: [u32],
  slices: Int,
  bucket_shift: BucketShift,
  upper: [Key],
  lower: [Key],
  modulus: Int,
) {
  spec count = sorted.size - lanes

  require @is_of(upper, lower, modulus),
    @keys_end < key_of(padding),
    @start_of(slices, bucket_shift) == @keys_end
  require count >= 0, every at in count..sorted.size { sorted[at] == padding }
  require starts.size > 0,
    starts[0] == 0,
    @is_sorted_range(sorted[..count], starts[1..], 0, slices, bucket_shift)

  claim every bucket, start in starts {
    start <= count and every at, pair in sorted {
      (at < start) == (key_of(pair) < @keys_end and bucket_of(pair, bucket_shift) < bucket)
    }
  }

  claim every pair: Int {
    if 0 <= pair and key_of(pair) < @keys_end {
      Int(is_sum(upper, lower, modulus, pair)) <= sorted.count(other => other == pair)
        and sorted.count(other => other == pair)
          <= Int(upper_of(pair) < upper.size and lower_of(pair) < lower.size)
    }
  } by {
    if 0 <= pair and key_of(pair) < @keys_end {
      has_each_sum(self, upper, lower, modulus, pair)
      prove sorted[count..].count(other => other == pair) == 0
      prove sorted[..count].count(other => other == pair) == sorted[..count].count_of(Pair(pair))
    }
  }

  prove every pair in sorted[..count] { key_of(pair) < @keys_end } by {
    prove sorted[..count].count_of(pair) > 0
  }
}

spec fn is_rising(items: [Int]) -> Bool {
  every j, item in items {
    every i in 0..j { items[i] < item }
  }
}

// It's one of the lower keys, give or take some moduli, above its position.
spec fn has_position_below(item: Int, count: Int) -> Bool {
  item - (item >> key_shift << key_shift) < count
}

// Each item comes again with the modulus added, unless that would be past the last.
spec fn repeats(lowers: [Int], count: Int, period: Int) -> Bool {
  0 < count <= lowers.size
    and (every at in count..lowers.size { lowers[at] == lowers[at - count] + period })
    and lowers[lowers.size - count] + period > lowers[lowers.size - 1]
}

proof fn comes_again(lowers: [Int], count: Int, period: Int, item: Int) {
  require is_rising(lowers), repeats(lowers, count, period), lowers.has(item)
  claim lowers.has(item + period) or item + period > lowers[lowers.size - 1]
}

proof fn has_each_sum(source: Source, upper: [Key], lower: [Key], modulus: Int, pair: Int) {
  require source.is_of(upper, lower, modulus), 0 <= pair, key_of(pair) < source.keys_end
  claim if source.has(pair) { upper_of(pair) < upper.size and lower_of(pair) < lower.size }
  claim if is_sum(upper, lower, modulus, pair) { source.has(pair) }

  if is_sum(upper, lower, modulus, pair) {
    j = lower_of(pair)
    first = ((lower[j] - modulus) << key_shift) + j
    comes_again(source.lowers, lower.size, modulus << key_shift, first)

    difference = key_of(pair) - upper[upper_of(pair)] - lower[j]
    as_product(difference, modulus)
  }
}

spec fn Source.is_of(self, upper: [Key], lower: [Key], modulus: Int) -> Bool {
  0 <= @keys_end < 2 * modulus
    and (every key in upper { key < modulus })
    and (every key in lower { key < modulus })
    and @uppers.size == upper.size
    and (every i, high in @uppers { high == upper_item(upper, i) })
    and (every low in @lowers { has_position_below(low, lower.size) })
    and (every j, key in lower { @lowers.has(((key - modulus) << key_shift) + j) })
    and repeats(@lowers, lower.size, modulus << key_shift)
    and @lowers[@lowers.size - 1] >= @keys_end << key_shift
}

// What a radix sort's pass goes by.
spec fn digit_in(pair: Pair, shift: Int) -> Int {
  opaque

  claim 0 <= result < radix

  if 0 <= shift < 64 { (pair >> shift) & (radix - 1) } else { 0 }
}

spec fn count_with(pairs: [Pair], shift: Int, digit: Int) -> Int {
  pairs.count(pair => digit_in(pair, shift) == digit)
}

spec fn count_before(pairs: [Pair], shift: Int, digit: Int) -> Int {
  pairs.count(pair => digit_in(pair, shift) < digit)
}

spec fn are_counts(counts: [u32], pairs: [Pair], shift: Int) -> Bool {
  counts.size == radix and every digit, count in counts { count == count_with(pairs, shift, digit) }
}

spec fn digits_rise(pairs: [Pair], shift: Int) -> Bool {
  every j, pair in pairs {
    every i in 0..j { digit_in(pairs[i], shift) <= digit_in(pair, shift) }
  }
}

proof fn counts_add_up(pairs: [Pair], shift: Int, digit: Int, later: Int) {
  require digit < later
  claim count_before(pairs, shift, digit + 1)
    == count_before(pairs, shift, digit) + count_with(pairs, shift, digit)
  claim count_before(pairs, shift, digit + 1) <= count_before(pairs, shift, later) <= pairs.size
}

// The first `done` pairs are with the others that have their digits, and `places` is just after
// them.
spec fn are_scattered(from: [Pair], done: Int, shift: Int, places: [u32], to: [Pair]) -> Bool {
  opaque
  0 <= done <= from.size
    and to.size == from.size
    and places.size == radix
    and every digit, place in places {
      start = count_before(from, shift, digit)
      place == start + count_with(from[..done], shift, digit)
        and place <= to.size
        and to[start..place] == from[..done].filter(pair => digit_in(pair, shift) == digit)
    }
}

proof fn scatters_one_more(
  from: [Pair],
  done: Int,
  shift: Int,
  before: ([u32], [Pair]),
  places: [u32],
  to: [Pair],
) {
  require are_scattered(from, done, shift, before.0, before.1), done < from.size

  spec own = digit_in(from[done], shift)

  require places.size == radix, to.size == from.size, before.0[own] < to.size
  require every digit, place in places { place == before.0[digit] + Int(digit == own) }
  require every at, pair in to {
    pair == if at == before.0[own] { from[done] } else { before.1[at] }
  }

  claim are_scattered(from, done + 1, shift, places, to)

  prove every digit, place in places {
    start = count_before(from, shift, digit)
    place == start + count_with(from[..done + 1], shift, digit)
      and place <= to.size
      and to[start..place] == from[..done + 1].filter(pair => digit_in(pair, shift) == digit)
  } by {
    start = count_before(from, shift, digit)
    prove count_with(from[..done + 1], shift, own) <= count_with(from, shift, own)
    prove count_with(from[..done], shift, digit) <= count_with(from, shift, digit)
    if digit == own {
      prove to[start..place] == before.1[start..before.0[digit]] + [from[done]]
    } else {
      counts_add_up(from, shift, min(digit, own), max(digit, own))
      prove to[start..place] == before.1[start..before.0[digit]]
    }
  }
}

proof fn scattering_sorts(from: [Pair], shift: Int, places: [u32], to: [Pair], digit: Int) {
  require are_scattered(from, from.size, shift, places, to), 0 <= digit <= radix
  decreases digit

  spec front = to[..count_before(from, shift, digit)]
  claim every pair: Pair {
    front.count_of(pair) == if digit_in(pair, shift) < digit { from.count_of(pair) } else { 0 }
  }

  claim digits_rise(front, shift) and every pair in front { digit_in(pair, shift) < digit }

  if digit > 0 {
    scattering_sorts(from, shift, places, to, digit - 1)
    last = from.filter(pair => digit_in(pair, shift) == digit - 1)
    prove front == to[..count_before(from, shift, digit - 1)] + last
  }
}

proof fn rising_digits_end_at_counts(pairs: [Pair], shift: Int, at: Int, digit: Int) {
  require digits_rise(pairs, shift), 0 <= at < pairs.size
  claim (at < count_before(pairs, shift, digit)) == (digit_in(pairs[at], shift) < digit)
}

// Whether they've been sorted in full or only by their buckets, the pairs end where they were
// counted to.
proof fn slice_is_bucketed(
  counted: [Pair],
  pairs: [Pair],
  ends: [u32],
  bucket_shift: BucketShift,
  slice: Int,
) {
  spec shift = key_shift + bucket_shift

  require shift < 64, is_slice(counted, bucket_shift, slice), is_permutation(pairs, counted)
  require ends.size == radix,
    every digit, end in ends { end == count_before(counted, shift, digit + 1) }
  require digits_rise(pairs, shift) or is_sorted(pairs)

  claim are_bucketed(pairs, ends, bucket_shift, slice * slice_buckets)

  prove every pair in pairs {
    digit_in(pair, shift) == bucket_of(pair, bucket_shift) - slice * slice_buckets
  }

  if is_sorted(pairs) {
    prove every j, pair in pairs {
      every i in 0..j { digit_in(pairs[i], shift) <= digit_in(pair, shift) }
    }
  }

  prove every at, pair in pairs {
    every digit, end in ends { (at < end) == (digit_in(pair, shift) <= digit) }
  } by {
    rising_digits_end_at_counts(pairs, shift, at, digit + 1)
  }
}

spec fn is_sorted(pairs: [Pair]) -> Bool {
  every j, pair in pairs {
    every i in 0..j { pairs[i] <= pair }
  }
}

pub proof fn Pairs.has_pair(self, upper: [Key], lower: [Key], modulus: Int, pair: Int) {
  require @is_of(upper, lower, modulus), pair >= 0, key_of(pair) < @keys_end
  claim Int(is_sum(upper, lower, modulus, pair)) <= @count_from(0, pair)
  claim @count_from(0, pair) <= Int(upper_of(pair) < upper.size and lower_of(pair) < lower.size)
}
