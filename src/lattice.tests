fn unknown(price: Amount, unit_weight: Amount = 0) -> Unknown {
  Unknown { slot: 0, price, unit_weight, span: 0 }
}

test "the stride comes from the later prices' common divisor" {
  sieve = Sieve(unknown(2837), Lattice {}.including(unknown(4250)).including(unknown(3725)))
  expect sieve.stride == 25
  expect sieve.first(Remainder { paid: 2837 * 61 + 4250 * 3, weight: 0 }) == 61 % 25
}

test "nothing passes if a divisor of all the prices doesn't divide the money" {
  sieve = Sieve(unknown(6), Lattice {}.including(unknown(9)))
  expect sieve.first(Remainder { paid: 100, weight: 0 }) is none
}

type Digit = Int where 0 <= it <= 9

// By Cramer's rule, two grades make up a remainder when their determinant divides two others.
test "a quantity passes just when two later grades can make up the rest" (
  figures: [(Digit, Digit); 3],
  paid: u8,
  weight: u8,
) {
  [this, a, b] =
    figures.map(((price, unit_weight)) => unknown(price, unit_weight)) else panic("there are three")
  determinant = a.price * b.unit_weight - b.price * a.unit_weight
  if determinant == 0 { return }

  sieve = Sieve(this, Lattice {}.including(a).including(b))
  first = sieve.first(Remainder { paid, weight })
  for units in 0..100 {
    paid_left = paid - this.price * units
    weight_left = weight - this.unit_weight * units
    can_make_up = [a, b].all(later => {
      (paid_left * later.unit_weight - weight_left * later.price) % determinant == 0
    })

    expect can_make_up == (first == units % sieve.stride)
  }
}
