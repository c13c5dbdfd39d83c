import random

fn add(a: Key, b: Key, modulus: Modulus) -> Key { (a + b) % modulus }

fn unknown(price: Amount, unit_weight: Amount, span: Amount) -> Unknown {
  Unknown { slot: 0, price, unit_weight, span }
}

test "a key is the pivots' quantities side by side, and keys add up" (seed: u32, is_weighed: Bool) {
  var rng = random.new(seed)
  most = 1 << rng.between(1, 24)
  unknowns = List.filled_by(4, _ => {
    unknown(rng.below(most), if is_weighed { rng.below(most) } else { 0 }, rng.between(1, 9))
  })

  pivots = Pivots.of(unknowns[..1 + Int(is_weighed)])
  keying = Keying.new(pivots, unknowns) else {
    expect pivots.determinant() == 0
    return
  }

  expect 2 * pivots.second.span < 1 << keying.shift and keying.widest < keying.modulus
  others = unknowns[2..]
  first = rng.between(0, pivots.first.span)
  second = rng.between(0, pivots.second.span)
  side_by_side = (first << keying.shift) + second
  for index, key in keying.keys(others) {
    sum = Remainder { paid: 0, weight: 0 }
      .after(pivots.first, -first)
      .after(pivots.second, -second)
      .after(others[0], -(index / (others[1].span + 1)))
      .after(others[1], -(index % (others[1].span + 1)))
    expect keying.key(sum.paid, sum.weight) == add(key, side_by_side, keying.modulus)
    expect subtract(add(key, side_by_side, keying.modulus), key, keying.modulus) == side_by_side
  }
}

test "an odd sum of even prices has no key" {
  unknowns = [unknown(6, 0, 9), unknown(10, 0, 9)]
  keying = Keying.new(Pivots.of(unknowns[..1]), unknowns) else panic("6 isn't 0")
  expect keying.key(18, 0) == 3 and keying.key(19, 0) is none
}

test "grades with the same price for their weight can't be pivots" {
  unknowns = [unknown(6, 2, 9), unknown(9, 3, 9)]
  expect Keying.new(Pivots.of(unknowns), unknowns) is none
}

test "the largest modest figures don't overflow" {
  unknowns = [unknown(1 << 41, 1, 1), unknown(1, 1, 32_767), unknown(1 << 43, 1, 1)]
  keying = Keying.new(Pivots.of(unknowns), unknowns) else panic("they're modest")
  expect keying.key((1 << 41) + 32_767, 32_768) == keying.widest
}
