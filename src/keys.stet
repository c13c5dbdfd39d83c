// Gives each sum of money and weight a key, from which the quantities of two grades can be read.
//
// A key is a multiple of the money plus a multiple of the weight, modulo some number, so keys add
// up as their sums do. Extended Euclid picks the multiples so that a unit of the second grade has
// the key 1, and a unit of the first has 2^shift. If those two grades make up a sum, its key is
// then their quantities side by side. Other sums can have such a key too, but few do.
import ./combinations { extras_in, is_combination, values_of, ways, worth }
import ./euclid { Congruence, Modulus, wide_mod }
import ./multiples { by_remainder, combine, divides, is_multiple, quotient, through }
import ./notebook { Amount }
import ./unknowns { Remainder, Unknown, cost_of, modest_reach, weight_of }

part proofs/keys

pub const key_bits = 38
pub const most_shift = 16

pub type Key = Int where 0 <= it < 1 << key_bits
pub type Shift = Int where 0 <= it <= most_shift

// The grades whose quantities are read from a key. With no total weight, only one can be.
pub data Pivots { first: Unknown, second: Unknown }

pub fn pivot_count(unknowns: [Unknown]) -> Size {
  if unknowns.any(unknown => unknown.span > 0 and unknown.unit_weight > 0) { 2 } else { 1 }
}

pub fn Pivots.of(unknowns: [Unknown]) -> Pivots {
  // The stand-in has a weight so that it differs from the first grade, but none of it is bought.
  second = unknowns.get(1) else Unknown { slot: 0, price: 0, unit_weight: 1, span: 0 }
  Pivots { first: unknowns[0], second }
}

// It's 0 if the totals can't tell the pivots apart.
pub fn Pivots.determinant(self) -> Int {
  @first.price * @second.unit_weight - @second.price * @first.unit_weight
}

spec fn Pivots.exact_determinant(self) -> Int {
  @first.price * @second.unit_weight - @second.price * @first.unit_weight
}

spec fn Pivots.exact_mix(self, shift: Shift, paid: Int, weight: Int) -> Int {
  first = paid * @second.unit_weight - weight * @second.price
  second = weight * @first.price - paid * @first.unit_weight
  first * (1 << shift) + second
}

// By Cramer's rule, this is the determinant times the key, before that's reduced.
fn Pivots.mix(self, shift: Shift, paid: Amount, weight: Amount) -> i128 {
  first = i128(paid) * @second.unit_weight - i128(weight) * @second.price
  second = i128(weight) * @first.price - i128(paid) * @first.unit_weight
  first * (1 << shift) + second
}

fn Pivots.common_divisor(self, shift: Shift, unknowns: [Unknown]) -> Modulus {
  claim divides(result, @exact_determinant())

  var divisor: Modulus = @determinant().abs()
  for unknown in unknowns {
    common = divisor.gcd(wide_mod(@mix(shift, unknown.price, unknown.unit_weight), divisor))
    proof through(common, divisor, @exact_determinant())
    divisor = common
  }

  divisor
}

// Leaves room for all that the second quantity could come out as, or it would spill into the first.
// It also leaves a spare bit above the second's span. Of the next few shifts, it takes the one that
// keeps the most sums apart. Neither pivot is free, or their determinant would be 0.
fn Pivots.best_shift(self, unknowns: [Unknown], reach: Remainder) -> Shift {
  proved require @second.span < 1 << (most_shift - 1)
  claim 2 * @second.span < 1 << result

  if @second.span == 0 { return 0 }
  bits = max(@second.units_in(reach).bit_width(), @second.span.bit_width() + 1)
  least = min(bits, most_shift)
  shifts = List.filled_by(min(5, most_shift + 1 - least), extra => least + extra)
  shifts.min_by(shift => @common_divisor(shift, unknowns)) else panic("there's at least one")
}

pub type Keying {
  pub readonly pivots: Pivots,
  unit: ProofOnly<Int>,  // The mix of a unit of the second pivot, in divisors.
  divisor: Modulus,      // The mix of any sum of the grades is a multiple of this.
  inverse: Int,
  pub readonly shift: Shift,
  pub readonly modulus: Modulus,
  pub readonly widest: Key,  // The key of both pivots' whole spans.
}
  claim @unit * @divisor == @pivots.exact_determinant() and divides(@modulus, @unit * @inverse - 1)
  claim 2 * @pivots.second.span < 1 << @shift
  claim @widest == @pivots.first.span * (1 << @shift) + @pivots.second.span and @widest < @modulus

// Read as the pivots' quantities side by side, the key has both in range.
pub spec fn Keying.has_in_range(self, key: Int) -> Bool {
  key >> @shift <= @pivots.first.span and key & ((1 << @shift) - 1) <= @pivots.second.span
}

// The sum has this key, give or take a multiple of the modulus.
pub spec fn Keying.is_key(self, key: Int, paid: Int, weight: Int) -> Bool {
  opaque
  divides(@modulus * @divisor, key * @unit * @divisor - @pivots.exact_mix(@shift, paid, weight))
}

// There's a key for each combination of the unknowns, or with a sign of -1, for taking it away.
pub spec fn Keying.are_keys(self, keys: [Key], unknowns: [Unknown], sign: Int) -> Bool {
  opaque
  keys.size == ways(unknowns)
    and (every key in keys { key < @modulus })
    and every number, key in keys {
      every purchase: List<Int> {
        if is_combination(unknowns, number, purchase) {
          @is_key(key, sign * cost_of(unknowns, purchase), sign * weight_of(unknowns, purchase))
        }
      }
    }
}

// Makes keys for sums of these unknowns, which include the pivots. Returns none if the figures
// aren't modest, or if the totals can't tell the pivots apart.
pub fn Keying.new(pivots: Pivots, unknowns: [Unknown]) -> Keying? {
  require unknowns.all(unknown => unknown.span > 0)
  require pivots.first.span < 1 << most_shift, pivots.second.span < 1 << (most_shift - 1)
  claim if result is some(keying) { keying.pivots == pivots }

  reach = try modest_reach(unknowns)
  if pivots.determinant() == 0 { return none }
  shift = pivots.best_shift(unknowns, reach)
  divisor = pivots.common_divisor(shift, unknowns)
  widest = (pivots.first.span << shift) + pivots.second.span

  // A larger modulus would leave gaps among the keys, and a smaller one would give more sums the
  // same key.
  var spread = i128(0)
  for unknown in unknowns {
    spread += pivots.mix(shift, unknown.price, unknown.unit_weight).abs() / divisor * unknown.span
  }

  unit = pivots.determinant() / divisor
  var modulus = max(Int(min(spread, 1 << (key_bits - 2))), widest) + 1
  while modulus.gcd(unit) != 1 { modulus += 1 }
  inverse = Congruence(unit, modulus).solve(1) else panic("they have no common divisor")
  Keying { pivots, unit: proof_only(unit), divisor, inverse, shift, modulus, widest }
}

// Returns none if the common divisor shows that the grades can't make up this sum.
pub fn Keying.key(self, paid: Amount, weight: Amount) -> Key? {
  claim if result is some(key) { key < @modulus and @is_key(key, paid, weight) }
  claim every key: Int {
    if @is_key(key, paid, weight) { result is not none }
  }

  mix = @pivots.mix(@shift, paid, weight)
  reduced = if @divisor == 1 { mix } else { mix / @divisor }
  if reduced * @divisor != mix { return none }
  residue = wide_mod(reduced, @modulus)
  key = wide_mod(i128(residue) * @inverse, @modulus)
  proof @undoes_unit(paid, weight, reduced, residue, key)
  key
}

// Returns the key of each combination of the unknowns.
pub fn Keying.keys(self, unknowns: [Unknown]) -> List<Key> {
  claim @are_keys(result, unknowns, 1)

  unit_keys = unknowns.map(unknown => {
    Int(@key(unknown.price, unknown.unit_weight) else panic("the keys were made for this grade"))
  })

  sums = values_of(unknowns, unit_keys)
  prove every number, sum in sums {
    every purchase: List<Int> {
      if is_combination(unknowns, number, purchase) {
        @is_key(sum % @modulus, cost_of(unknowns, purchase), weight_of(unknowns, purchase))
      }
    }
  } by {
    @adds_units(unknowns, unit_keys, extras_in(unknowns, number), purchase)
    @wraps(sum, cost_of(unknowns, purchase), weight_of(unknowns, purchase), -(sum / @modulus))
  }

  sums.map(sum => Key(sum % @modulus))
}

pub fn Keying.negated_keys(self, unknowns: [Unknown]) -> List<Key> {
  claim @are_keys(result, unknowns, -1)

  keys = @keys(unknowns)
  prove every number, key in keys {
    every purchase: List<Int> {
      if is_combination(unknowns, number, purchase) {
        @is_key(
          subtract(0, key, @modulus),
          -cost_of(unknowns, purchase),
          -weight_of(unknowns, purchase),
        )
      }
    }
  } by {
    @negates(key, cost_of(unknowns, purchase), weight_of(unknowns, purchase))
  }

  keys.map(key => subtract(0, key, @modulus))
}

pub fn subtract(a: Key, b: Key, modulus: Modulus) -> Key {
  if a < b { a - b + modulus } else { a - b }
}
