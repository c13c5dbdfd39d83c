// Decimals as they're written in a notebook, and their exact scaling to whole numbers. How many
// places there are is only known from the input, so these can't be a Decimal.
import ./notebook { Amount }

// Its value is digits / 10^places.
pub data Figure { digits: Amount, places: Size }

pub type BadFigure = malformed | too_large

// Reads digits with an optional point between them. Zeros at the end of a fraction are dropped, so
// that they don't force a larger scale.
pub fn Figure.parse(text: Str) -> Figure {
  (whole, after_point) = text.cut('.')
  var fraction = after_point else "0"
  if not is_digits(whole) or not is_digits(fraction) { fail BadFigure.malformed }
  while fraction.strip_suffix("0") is some(shorter) { fraction = shorter }
  Figure { digits: parse_whole("{whole}{fraction}"), places: fraction.size }
}

pub fn parse_whole(text: Str) -> Amount {
  if not is_digits(text) { fail BadFigure.malformed }
  text.parse_digits(10) else fail BadFigure.too_large
}

fn is_digits(text: Str) -> Bool {
  not text.is_empty() and text.bytes.all(byte => byte.is_digit())
}

// Returns the figure in units of 10^-places, or none if that doesn't fit in 64 bits.
pub fn Figure.scaled(self, places: Size) -> Amount? {
  require places >= @places
  claim if result is some(units) { units == @digits * 10.power(places - @places) }
  claim if result is none { @digits * 10.power(places - @places) > Int.max_value() }

  if @digits == 0 { return 0 }
  @digits.checked_mul(try 10.checked_pow(places - @places))
}
