import random

fn plain_sorted(upper: [Key], lower: [Key], modulus: Modulus, overlap: Key) -> List<Pair> {
  var triples = List<(Int, Int, Int)>()
  for i, high in upper {
    for j, low in lower {
      key = (high + low) % modulus
      triples.push((key, i, j))
      if key < overlap { triples.push((key + modulus, i, j)) }
    }
  }

  triples.sorted().map(((key, i, j)) => Pair((key * 4096 + i) * 4096 + j))
}

// The keys may be crowded into a small part of their range, which makes some buckets large.
test "the pairs are sorted, and a run has every key that's asked for" (seed: u32) {
  var rng = random.new(seed)
  modulus = 1 + rng.below(1 << rng.below(keys.key_bits - 1))
  crowd = max(modulus >> rng.below(12), 1)
  upper = List<Key>.filled_by(rng.between(1, 60), _ => rng.below(crowd))
  lower =
    List<Key>.filled_by(rng.between(1, 1 << rng.below(9)), _ => modulus - 1 - rng.below(crowd))
  overlap = rng.below(modulus)
  pairs = Pairs(upper, lower, modulus, overlap)
  expect pairs.sorted
    == plain_sorted(upper, lower, modulus, overlap) + List<Pair>.filled(lanes, padding)

  low = rng.below(modulus)
  high = low + rng.between(0, overlap)
  (start, end) = pairs.around(low, high)
  for at, pair in pairs.sorted {
    if low <= pair >> key_shift <= high { expect start <= at < end }
  }
}

test "the pairs are sorted in a table that's large enough to be sorted in parts" {
  var rng = random.new(1)
  modulus = each(5000, 1 << 30)
  upper = List<Key>.filled_by(100, _ => rng.below(modulus))
  lower = List<Key>.filled_by(500, _ => rng.below(modulus))
  pairs = Pairs(upper, lower, modulus, 99)
  expect pairs.bucket_starts.size > 2 * part_slices * slice_buckets
  expect pairs.sorted[..pairs.sorted.size - lanes] == plain_sorted(upper, lower, modulus, 99)
  for at, pair in pairs.sorted[..pairs.sorted.size - lanes] {
    (start, end) = pairs.around(pair >> key_shift, pair >> key_shift)
    expect start <= at < end
  }
}
