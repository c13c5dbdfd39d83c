// A reading says which digits a smudged quantity may have in each of its places, as in 1?4 or
// [38]6. It can stand for nearly 10^18 quantities, so they're never listed.
import ./notebook { Amount }

part proofs/reading

const most_places = 18

// Has a bit for each digit that a place may hold.
type Digits = Int where 0 < it < 1 << 10

const any_digit = (1 << 10) - 1

fn has_digit(place: Digits, digit: Int) -> Bool {
  claim result == holds(place, digit)

  0 <= digit <= 9 and (place >> digit) & 1 == 1
}

// The first of several places never holds 0.
pub type Reading { places: List<Digits> } where 1 <= places.size <= most_places

pub Reading is Equal

pub spec fn Reading.is_matched_by(self, quantity: Int) -> Bool {
  opaque
  spell(@places, quantity)
}

// The quantity's decimal digits are as many as the text's places, and each is one that its place
// names.
pub spec fn is_reading_of(text: [u8], quantity: Int) -> Bool {
  opaque
  (places, digits) = (places_of(text), decimal(max(quantity, 0)))
  quantity >= 0
    and digits.size == places.size
    and every at, place in places { place == "?" or place.has(digits[at]) }
}

// A place is one character, or runs from a [ to the next ].
spec fn places_of(text: [u8]) -> List<List<u8>> {
  first = text.first() else return []
  size = if first == '[' and text.find(']') is some(end) { end + 1 } else { 1 }
  [text[..size]] + places_of(text[size..])
}

pub type BadReading = malformed | too_long | just_a_question_mark | leading_zero

pub fn Reading.parse(text: [u8]) -> Reading {
  claim every quantity: Int {
    if succeeds {
      result.is_matched_by(quantity) == is_reading_of(text, quantity)
    }
  }

  claim never panics

  if text == "?" { fail BadReading.just_a_question_mark }
  var places = List<Digits>(), rest = text
  spec var done = List<List<u8>>()
  while not rest.is_empty() {
    invariant done + places_of(rest) == places_of(text) and are_written(places, done)

    size = if rest[0] == '[' { (rest.find(']') else fail BadReading.malformed) + 1 } else { 1 }
    places.push(parse_place(rest[..size]) else fail BadReading.malformed)
    spec done = done + [rest[..size]]
    rest = rest[size..]
  }

  if places.is_empty() { fail BadReading.malformed }
  if places.size > most_places { fail BadReading.too_long }
  spec written = places
  if places.size > 1 and has_digit(places[0], 0) {
    if text[0] != '?' { fail BadReading.leading_zero }
    places[0] = any_digit - 1
  }

  prove every quantity: Int { spell(places, quantity) == is_reading_of(text, quantity) } by {
    spells_as_written(places, written, text, quantity)
  }

  Reading { places }
}

fn parse_place(text: [u8]) -> Digits? {
  proved require text.size == 1 or (text.size > 1 and text[0] == '[' and text[text.size - 1] == ']')
  claim if result is some(place) { is_written(place, text) }

  if text == "?" { return any_digit }
  digits = if text.size > 1 { text[1..text.size - 1] } else { text }
  var place = 0
  for at, byte in digits {
    invariant every digit in 0..10 { holds(place, digit) == digits[..at].has('0' + u8(digit)) }

    if not byte.is_digit() { return none }
    place |= 1 << (byte - '0')
  }

  Digits.of(place)
}

pub fn Reading.allows(self, quantity: Amount) -> Bool {
  claim result == @is_matched_by(quantity)

  var rest = quantity
  for at, place in reverse @places {
    invariant rest >= 0 and spell(@places, quantity) == spell(@places[..at], rest)

    if not has_digit(place, rest % 10) { return false }
    rest /= 10
  }

  rest == 0
}

// Returns the least quantity that it allows, from this one up.
pub fn Reading.least_from(self, from: Amount) -> Amount? {
  claim if result is some(least) { least >= from and @is_matched_by(least) }
  claim every quantity: Int {
    if quantity >= from and @is_matched_by(quantity) { result is some(least) and least <= quantity }
  }

  claim never panics

  // The least that the digits up to each place can be. One that's too large carries to the left.
  var floors = [0; most_places], floor = from
  for at, place in reverse @places {
    invariant floor >= 0 and are_floors(@places, floors, at, floor, from)

    floors[at] = floor
    floor = floor / 10 + Int(digit_from(place, floor % 10) is none)
  }

  prove every quantity: Int {
    if quantity >= from and spell(@places, quantity) { floor == 0 }
  } by {
    has_no_carry(@places, floors, floor, from, @places.size, quantity)
  }

  if floor > 0 { return none }
  var quantity = 0
  for at, place in @places {
    invariant is_least(@places[..at], if at == 0 { 0 } else { floors[at - 1] }, quantity)
    invariant 0 <= quantity < 10.power(at)

    proof power_grows_with_exponent(10, at, most_places)
    digit =
      digit_from(place, max(floors[at] - 10 * quantity, 0)) else panic("it would have carried")
    quantity = 10 * quantity + digit
  }

  quantity
}

fn digit_from(place: Digits, from: Amount) -> Int? {
  claim if result is some(least) { from <= least <= 9 and holds(place, least) }
  claim every digit in from..10 {
    if holds(place, digit) { result is some(least) and least <= digit }
  }

  claim from > 0 or result is not none

  if from > 9 or place >> from == 0 { none } else { from + (place >> from).trailing_zeros() }
}

// Counts the quantities that it allows, up to and including this one.
pub fn Reading.count_up_to(self, most: Amount) -> Amount {
  claim result == @matches_below(most + 1)
  claim never panics

  proof counts_one_more(@places, most)
  var count = 1, all = 1, rest = most
  for at, place in reverse @places {
    // The later places have `all` endings, and `count` of those are no greater than that of `most`.
    invariant rest >= 0 and 0 <= count <= all <= 10.power(@places.size - at)
    invariant @matches_below(most + 1)
      == spelled_below(@places[..at], rest) * all
        + if spell(@places[..at], rest) { count } else { 0 }

    proof power_grows_with_exponent(10, @places.size - 1 - at, most_places)
    digit = rest % 10
    count = digits_below(place, digit) * all + if has_digit(place, digit) { count } else { 0 }
    all *= digits_below(place, 10)
    rest /= 10
  }

  if rest > 0 { all } else { count }
}

fn digits_below(place: Digits, end: Int) -> Int {
  proved require 0 <= end <= 10
  claim result == held_below(place, end)

  var count = 0
  for digit in 0..end { count += Int(has_digit(place, digit)) }
  count
}

pub spec fn Reading.matches_below(self, end: Int) -> Int { spelled_below(@places, end) }

pub proof fn Reading.counts_rise(self, low: Int, high: Int) {
  require 0 <= low <= high
  decreases high - low
  claim @matches_below(low) <= @matches_below(high)

  if low < high {
    @counts_rise(low, high - 1)
    counts_one_more(@places, high - 1)
  }
}
