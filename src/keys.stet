// Gives each sum of money and weight a key, from which the quantities of two grades can be read.
//
// A key is a multiple of the money plus a multiple of the weight, modulo some number, so keys add
// up as their sums do. Extended Euclid picks the multiples so that a unit of the second grade has
// the key 1, and a unit of the first has 2^shift. If those two grades make up a sum, its key is
// then their quantities side by side. Other sums can have such a key too, but few do.
import ./euclid { Congruence, Modulus, wide_mod }
import ./notebook { Amount }
import ./unknowns { Remainder, Unknown, combinations, modest_reach }

pub const key_bits = 38
pub const most_shift = 16

pub type Key = Int where 0 <= it < 1 << key_bits
pub type Shift = Int where 0 <= it <= most_shift

// The grades whose quantities are read from a key. With no total weight, only one can be.
pub data Pivots { first: Unknown, second: Unknown }

pub fn pivot_count(unknowns: [Unknown]) -> Size {
  if unknowns.any(unknown => unknown.span > 0 and unknown.unit_weight > 0) { 2 } else { 1 }
}

pub fn Pivots.of(unknowns: [Unknown]) -> Pivots {
  // The stand-in has a weight so that it differs from the first grade, but none of it is bought.
  second = unknowns.get(1) else Unknown { grade: 0, price: 0, unit_weight: 1, span: 0 }
  Pivots { first: unknowns[0], second }
}

// It's 0 if the totals can't tell the pivots apart.
pub fn Pivots.determinant(self) -> Int {
  @first.price * @second.unit_weight - @second.price * @first.unit_weight
}

// By Cramer's rule, this is the determinant times the key, before that's reduced.
fn Pivots.mix(self, shift: Shift, paid: Amount, weight: Amount) -> i128 {
  first = i128(paid) * @second.unit_weight - i128(weight) * @second.price
  second = i128(weight) * @first.price - i128(paid) * @first.unit_weight
  first * (1 << shift) + second
}

fn Pivots.common_divisor(self, shift: Shift, unknowns: [Unknown]) -> Modulus {
  var divisor: Modulus = @determinant().abs()
  for unknown in unknowns {
    divisor = divisor.gcd(wide_mod(@mix(shift, unknown.price, unknown.unit_weight), divisor))
  }

  divisor
}

// Leaves room for all that the second quantity could come out as, or it would spill into the first.
// It also leaves a spare bit above the second's span. Of the next few shifts, it takes the one that
// keeps the most sums apart.
fn Pivots.best_shift(self, unknowns: [Unknown], reach: Remainder) -> Shift {
  if @second.span == 0 { return 0 }
  by_price = if @second.price > 0 { reach.paid / @second.price } else { Int.max_value() }
  by_weight = if @second.unit_weight > 0 { reach.weight / @second.unit_weight } else { by_price }
  bits = max(min(by_price, by_weight).bit_width(), @second.span.bit_width() + 1)
  least = min(bits, most_shift)
  shifts = List.filled_by(min(5, most_shift + 1 - least), extra => least + extra)
  shifts.min_by(shift => @common_divisor(shift, unknowns)) else panic("there's at least one")
}

pub type Keying {
  pivots: Pivots,
  divisor: Modulus,  // The mix of any sum of the grades is a multiple of this.
  inverse: Int,
  pub readonly shift: Shift,
  pub readonly modulus: Modulus,
  pub readonly widest: Key,  // The key of both pivots' whole spans.
}

// Makes keys for sums of these unknowns, which include the pivots. Returns none if the figures
// aren't modest, or if the totals can't tell the pivots apart.
pub fn Keying.new(pivots: Pivots, unknowns: [Unknown]) -> Keying? {
  require unknowns.all(unknown => unknown.span > 0)
  require pivots.first.span < 1 << most_shift, pivots.second.span < 1 << (most_shift - 1)

  reach = try modest_reach(unknowns)
  if pivots.determinant() == 0 { return none }
  shift = pivots.best_shift(unknowns, reach)
  divisor = pivots.common_divisor(shift, unknowns)
  widest = (pivots.first.span << shift) + pivots.second.span

  // A larger modulus would leave gaps among the keys, and a smaller one would give more sums the
  // same key.
  var spread = i128(0)
  for unknown in unknowns {
    spread += pivots.mix(shift, unknown.price, unknown.unit_weight).abs() / divisor * unknown.span
  }

  unit = pivots.determinant() / divisor
  var modulus = max(Int(min(spread, 1 << (key_bits - 2))), widest) + 1
  while modulus.gcd(unit) != 1 { modulus += 1 }
  inverse = Congruence(unit, modulus).solve(1) else panic("they have no common divisor")
  Keying { pivots, divisor, inverse, shift, modulus, widest }
}

// Returns none if the common divisor shows that the grades can't make up this sum.
pub fn Keying.key(self, paid: Amount, weight: Amount) -> Key? {
  mix = @pivots.mix(@shift, paid, weight)
  reduced = if @divisor == 1 { mix } else { mix / @divisor }
  if reduced * @divisor != mix { return none }
  wide_mod(i128(wide_mod(reduced, @modulus)) * @inverse, @modulus)
}

// Returns the key of each combination of the unknowns.
pub fn Keying.keys(self, unknowns: [Unknown]) -> List<Key> {
  unit_keys = unknowns.map(unknown => {
    @key(unknown.price, unknown.unit_weight) else panic("the keys were made for this grade")
  })

  combinations(unknowns, Key(0), (key, index) => add(key, unit_keys[index], @modulus))
}

pub fn add(a: Key, b: Key, modulus: Modulus) -> Key {
  if a + b >= modulus { a + b - modulus } else { a + b }
}

pub fn subtract(a: Key, b: Key, modulus: Modulus) -> Key {
  if a < b { a - b + modulus } else { a - b }
}
