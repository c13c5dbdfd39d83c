import random

fn plain_sorted(upper: [Key], lower: [Key], modulus: Modulus) -> List<Pair> {
  var triples = List<(Int, Int, Int)>()
  for i, high in upper {
    for j, low in lower { triples.push(((high + low) % modulus, i, j)) }
  }

  triples.sorted().map(((key, i, j)) => Pair((key * 4096 + i) * 4096 + j))
}

// The keys may be crowded into a small part of their range, which makes some buckets large.
test "the pairs are sorted, and a run has every key that's asked for" (seed: u32) {
  var rng = random.new(seed)
  modulus = 1 + rng.below(1 << rng.below(keys.key_bits + 1))
  crowd = max(modulus >> rng.below(12), 1)
  upper = List<Key>.filled_by(rng.between(1, 60), _ => rng.below(crowd))
  lower =
    List<Key>.filled_by(rng.between(1, 1 << rng.below(9)), _ => modulus - 1 - rng.below(crowd))
  pairs = Pairs(upper, lower, modulus)
  expect pairs.sorted == plain_sorted(upper, lower, modulus)

  low = rng.below(modulus)
  high = rng.between(low, modulus - 1)
  (start, end) = pairs.around(low, high)
  for at, pair in pairs.sorted {
    if low <= pair >> key_shift <= high { expect start <= at < end }
  }
}
