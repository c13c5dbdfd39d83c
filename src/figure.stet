// Decimals as they're written in a notebook, and their exact scaling to whole numbers. How many
// places there are is only known from the input, so these can't be a Decimal.
import ./notebook { Amount }

part proofs/figure

// Its value is digits / 10^places.
pub data Figure { digits: Amount, places: Size }

pub type BadFigure = malformed | too_large

pub spec fn are_digits(text: [u8]) -> Bool {
  text.size > 0 and every byte in text { '0' <= byte <= '9' }
}

spec fn whole_of(text: [u8]) -> [u8] { text[..text.find('.') else text.size] }

spec fn fraction_of(text: [u8]) -> [u8] {
  if text.find('.') is some(point) { text[point + 1..] } else { [] }
}

spec fn written_digits(text: [u8]) -> Int {
  value_of_digits(whole_of(text) + fraction_of(text), 10)
}

pub spec fn is_figure(text: [u8]) -> Bool {
  are_digits(whole_of(text)) and (not text.has('.') or are_digits(fraction_of(text)))
}

// The text's value is exactly digits / 10^places.
pub spec fn is_worth(text: [u8], digits: Int, places: Int) -> Bool {
  is_figure(text)
    and places >= 0
    and written_digits(text) * 10.power(places) == digits * 10.power(fraction_of(text).size)
}

// Reads digits with an optional point between them. Zeros at the end of a fraction are dropped, so
// that they don't force a larger scale.
pub fn Figure.parse(text: Str) -> Figure {
  claim if succeeds { is_worth(text, result.digits, result.places) }
  claim (fails :malformed) == not is_figure(text)
  claim every digits: Amount, places: Size {
    if is_worth(text, digits, places) { succeeds }
  }

  claim never panics

  (whole, after_point) = text.cut('.')
  var fraction = after_point else ""
  if not is_digits(whole) or (after_point is not none and not is_digits(fraction)) {
    fail BadFigure.malformed
  }

  while fraction.strip_suffix("0") is some(shorter) {
    // Dropping a zero leaves the value as it was.
    invariant is_worth(text, value_of_digits(whole + fraction, 10), fraction.size)
    invariant whole.size + fraction.size <= text.size
      and every byte in fraction.bytes { '0' <= byte <= '9' }

    proof zero_at_end(whole + fraction)
    fraction = shorter
  }

  spec value = value_of_digits(whole + fraction, 10)
  prove every digits: Amount, places: Size {
    if is_worth(text, digits, places) { digits >= value }
  } by {
    no_shorter_way(text, value, fraction.size, digits, places)
  }

  Figure { digits: parse_whole("{whole}{fraction}"), places: fraction.size }
}

pub fn parse_whole(text: Str) -> Amount {
  claim if succeeds { are_digits(text) and result == value_of_digits(text, 10) }
  claim (fails :malformed) == not are_digits(text)
  claim if fails :too_large { value_of_digits(text, 10) > Int.max_value() }

  if not is_digits(text) { fail BadFigure.malformed }
  text.parse_digits(10) else fail BadFigure.too_large
}

fn is_digits(text: Str) -> Bool {
  not text.is_empty() and text.bytes.all(byte => byte.is_digit())
}

pub spec fn Figure.scales_to(self, units: Int, places: Int) -> Bool {
  places >= @places and units == @digits * 10.power(places - @places)
}

// Returns the figure in units of 10^-places, or none if that doesn't fit in 64 bits.
pub fn Figure.scaled(self, places: Size) -> Amount? {
  require places >= @places
  claim if result is some(units) { units == @digits * 10.power(places - @places) }
  claim if result is none { @digits * 10.power(places - @places) > Int.max_value() }
  claim never panics

  if @digits == 0 { return 0 }
  @digits.checked_mul(try 10.checked_pow(places - @places))
}

// Scaling a figure leaves it worth just what was written.
pub proof fn scaling_is_exact(text: [u8], figure: Figure, units: Int, places: Int) {
  require is_worth(text, figure.digits, figure.places), figure.scales_to(units, places)
  claim is_worth(text, units, places)

  power_of_sum(10, figure.places, places - figure.places)
}
