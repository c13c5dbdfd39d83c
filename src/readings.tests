import random
import ./samples { seen, smudged }

// The plain version spells out every quantity, from the reading's text.
fn spellings(text: Str) -> List<Text> {
  if text.is_empty() { return [""] }
  (choices, rest) = match text[0] {
    '[' => (text[1..text.find_or_end(']')], text[text.find_or_end(']') + 1..])
    '?' => ("0123456789", text[1..])
    else => (text[..1], text[1..])
  }

  spellings(rest).flat_map(end => choices.char_list().map(digit => "{digit}{end}"))
}

test "readings allow, jump to and count just the quantities that they spell" (seed: u32) {
  var rng = random.new(seed)
  texts = List.filled_by(rng.between(1, 4), _ => smudged(edit rng, rng.below(2 << rng.below(10))))
  spelled = Set.of(texts.flat_map(text => spellings(text)))
  readings = seen(texts)
  low = rng.below(1 << rng.below(10))
  high = low + rng.below(2 << rng.below(10))
  in_range = List<Amount>.filled_by(high + 1 - low, extra => low + extra)
  allowed = in_range.filter(quantity => spelled.has("{quantity}"))

  expect in_range.filter(quantity => readings.allow(quantity)) == allowed
  expect readings.least_in(low, high) == allowed.min()
  expect readings.ends_in(low, high).map(ends => ends.1) == allowed.max()

  ruled_out = high - low - allowed.count(quantity => quantity > low)
  expect readings.ruled_out(low, high) <= ruled_out
  expect texts.size > 1 or readings.ruled_out(low, high) == ruled_out
}

test "with no readings, any quantity is allowed" {
  top = Int.max_value()
  expect seen([]).allow(each(0, top)) and seen([]).ruled_out(0, top) == 0
  expect seen([]).ends_in(3, top) == (3, top) and seen([]).least_in(4, 3) is none
}

test "the widest readings may repeat without overflow" {
  readings = seen(List.filled(20, "?".repeat(18)))
  expect readings.ends_in(0, Int.max_value()) == (10.pow(17), 10.pow(18) - 1)
  expect readings.ruled_out(0, Int.max_value()) == 0
}
