part of reading

spec fn holds(place: Int, digit: Int) -> Bool {
  opaque
  0 <= digit <= 9 and (place >> digit) & 1 == 1
}

// Each place holds its digit of the number, which has no others.
spec fn spell(places: [Digits], n: Int) -> Bool {
  last = places.last() else return n == 0
  n >= 0 and holds(last, n % 10) and spell(places[..places.size - 1], n / 10)
}

spec fn is_written(place: Int, text: [u8]) -> Bool {
  every digit in 0..10 {
    holds(place, digit) == (text == "?" or text.has('0' + u8(digit)))
  }
}

spec fn are_written(places: [Digits], texts: [List<u8>]) -> Bool {
  places.size == texts.size and every at, place in places { is_written(place, texts[at]) }
}

proof fn spells_in_decimal(places: [Digits], n: Int) {
  require places.size > 0, n >= 0, not holds(places[0], 0)
  decreases places.size
  claim spell(places, n)
    == (decimal(n).size == places.size
      and every at, place in places { holds(place, Int(decimal(n)[at]) - 48) })

  if places.size > 1 { spells_in_decimal(places[..places.size - 1], n / 10) }
}

proof fn spells_as_written(places: [Digits], written: [Digits], text: [u8], quantity: Int) {
  require are_written(written, places_of(text)), places.size == written.size, places.size > 0
  require every at, place in places {
    every digit in 0..10 {
      holds(place, digit)
        == (holds(written[at], digit) and (digit > 0 or at > 0 or places.size == 1))
    }
  }

  claim spell(places, quantity) == is_reading_of(text, quantity)

  if quantity >= 0 and places.size > 1 { spells_in_decimal(places, quantity) }
}

// The least that the digits before this place can be, if those up to it are at least `floor`.
spec fn carried(place: Int, floor: Int) -> Int {
  floor / 10 + Int(not any digit in floor % 10..10 { holds(place, digit) })
}

// From `start` on, each floor follows from the next, and the last is `from`.
spec fn are_floors(places: [Digits], floors: [Int], start: Int, floor: Int, from: Int) -> Bool {
  0 <= start <= places.size <= floors.size
    and floor == (if start == places.size { from } else { carried(places[start], floors[start]) })
    and every at in start..places.size {
      floors[at] >= 0
        and floors[at]
          == if at + 1 == places.size { from } else { carried(places[at + 1], floors[at + 1]) }
    }
}

proof fn has_no_carry(places: [Digits], floors: [Int], floor: Int, from: Int, size: Int, n: Int) {
  require are_floors(places, floors, 0, floor, from), 0 <= size <= places.size
  require spell(places[..size], n), n >= if size == 0 { floor } else { floors[size - 1] }
  decreases size
  claim floor <= 0

  if size > 0 { has_no_carry(places, floors, floor, from, size - 1, n / 10) }
}

spec fn is_least(places: [Digits], floor: Int, least: Int) -> Bool {
  least >= floor and spell(places, least) and every n: Int {
    if n >= floor and spell(places, n) { least <= n }
  }
}

spec fn held_below(place: Int, end: Int) -> Int {
  decreases end
  claim 0 <= result <= max(end, 0)

  if end <= 0 { 0 } else { held_below(place, end - 1) + Int(holds(place, end - 1)) }
}

spec fn spelled_below(places: [Digits], end: Int) -> Int {
  last = places.last() else return Int(end > 0)
  (earlier, head) = (places[..places.size - 1], end / 10)
  spelled_below(earlier, head) * held_below(last, 10)
    + if spell(earlier, head) { held_below(last, end % 10) } else { 0 }
}

proof fn counts_one_more(places: [Digits], n: Int) {
  require n >= 0
  decreases places.size
  claim spelled_below(places, n + 1) == spelled_below(places, n) + Int(spell(places, n))

  if places.size > 0 { counts_one_more(places[..places.size - 1], n / 10) }
}
