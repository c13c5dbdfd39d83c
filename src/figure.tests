test "a figure keeps its exact value" {
  expect Figure.parse("42.50") == Figure { digits: 425, places: 1 }
  expect Figure.parse("1200") == Figure { digits: 1200, places: 0 }
  expect Figure.parse("100.000000000000000000000") == Figure { digits: 100, places: 0 }
  expect Figure.parse("00.007") == Figure { digits: 7, places: 3 }
}

test "anything but plain digits and a point is refused" {
  expect Figure.parse(
    each("", ".", "5.", ".5", "1.2.3", "-1", "+1", "1,200", "1e3", "$4")
  ) fails :malformed
}

test "a figure beyond 64 bits is refused, and not rounded" {
  expect Figure.parse("92233720368547758.07").digits == Int.max_value()
  expect Figure.parse("92233720368547758.08") fails :too_large
  expect Figure.parse("9.2").scaled(18) == 9_200_000_000_000_000_000
  expect Figure.parse("9.3").scaled(18) is none
  expect Figure.parse("0").scaled(40) == 0
}

test "any amount in ten-thousandths reads back" (units: Amount) {
  expect Figure.parse("{units / 10_000}.{(units % 10_000).zero_pad(4)}").scaled(4) == units
}
