// A reading says which digits a smudged quantity may have in each of its places, as in 1?4 or
// [38]6. It can stand for nearly 10^18 quantities, so they're never listed.
import ./notebook { Amount }

const most_places = 18

// Has a bit for each digit that a place may hold.
type Digits = Int where 0 < it < 1 << 10

const any_digit = (1 << 10) - 1

fn has_digit(place: Digits, digit: Int) -> Bool { 0 <= digit <= 9 and (place >> digit) & 1 == 1 }

// The first of several places never holds 0.
pub type Reading { places: List<Digits> } where 1 <= places.size <= most_places

pub Reading is Equal

pub spec fn Reading.is_matched_by(self, quantity: Int) -> Bool { spell(@places, quantity) }

// Each place holds its digit of the number, which has no others.
spec fn spell(places: [Digits], n: Int) -> Bool {
  last = places.last() else return n == 0
  n >= 0 and has_digit(last, n % 10) and spell(places[..places.size - 1], n / 10)
}

pub type BadReading = malformed | too_long | just_a_question_mark | leading_zero

pub fn Reading.parse(text: [u8]) -> Reading {
  if text == "?" { fail BadReading.just_a_question_mark }
  var places = List<Digits>(), rest = text
  while not rest.is_empty() {
    size = if rest[0] == '[' { (rest.find(']') else fail BadReading.malformed) + 1 } else { 1 }
    places.push(parse_place(rest[..size]) else fail BadReading.malformed)
    rest = rest[size..]
  }

  if places.is_empty() { fail BadReading.malformed }
  if places.size > most_places { fail BadReading.too_long }
  if places.size > 1 and has_digit(places[0], 0) {
    if text[0] != '?' { fail BadReading.leading_zero }
    places[0] = any_digit - 1
  }

  Reading { places }
}

fn parse_place(text: [u8]) -> Digits? {
  if text == "?" { return any_digit }
  var place = 0
  for byte in if text.size > 1 { text[1..text.size - 1] } else { text } {
    if not byte.is_digit() { return none }
    place |= 1 << (byte - '0')
  }

  Digits.of(place)
}

pub fn Reading.allows(self, quantity: Amount) -> Bool {
  var rest = quantity
  for place in reverse @places {
    if not has_digit(place, rest % 10) { return false }
    rest /= 10
  }

  rest == 0
}

// Returns the least quantity that it allows, from this one up.
pub fn Reading.least_from(self, from: Amount) -> Amount? {
  // The least that the digits up to each place can be. One that's too large carries to the left.
  var floors = [0; most_places], floor = from
  for at, place in reverse @places {
    floors[at] = floor
    floor = floor / 10 + Int(digit_from(place, floor % 10) is none)
  }

  if floor > 0 { return none }
  var quantity = 0
  for at, place in @places {
    digit =
      digit_from(place, max(floors[at] - 10 * quantity, 0)) else panic("it would have carried")
    quantity = 10 * quantity + digit
  }

  quantity
}

fn digit_from(place: Digits, from: Amount) -> Int? {
  if from > 9 or place >> from == 0 { none } else { from + (place >> from).trailing_zeros() }
}

// Counts the quantities that it allows, up to and including this one.
pub fn Reading.count_up_to(self, most: Amount) -> Amount {
  var count = 1, all = 1, rest = most
  for place in reverse @places {
    digit = rest % 10
    smaller = (place & ((1 << digit) - 1)).count_ones()
    count = smaller * all + if has_digit(place, digit) { count } else { 0 }
    all *= place.count_ones()
    rest /= 10
  }

  if rest > 0 { all } else { count }
}
