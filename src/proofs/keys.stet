part of keys

proof fn Keying.undoes_unit(self, paid: Int, weight: Int, reduced: Int, residue: Int, key: Int) {
  require reduced * @divisor == @pivots.exact_mix(@shift, paid, weight)
  require divides(@modulus, reduced - residue), divides(@modulus, residue * @inverse - key)
  claim @is_key(key, paid, weight)

  combine(@modulus, @unit * @inverse - 1, residue, residue * @inverse - key, -@unit)
  combine(@modulus, key * @unit - residue, 1, reduced - residue, -1)
}

// Keys add up as their sums do.
pub proof fn Keying.adds(self, a: (Int, Int, Int), b: (Int, Int, Int), b_times: Int) {
  require @is_key(a.0, a.1, a.2), @is_key(b.0, b.1, b.2)
  claim @is_key(a.0 + b.0 * b_times, a.1 + b.1 * b_times, a.2 + b.2 * b_times)

  mix_a = @pivots.exact_mix(@shift, a.1, a.2)
  mix_b = @pivots.exact_mix(@shift, b.1, b.2)
  combine(
    @modulus * @divisor,
    a.0 * @unit * @divisor - mix_a,
    1,
    b.0 * @unit * @divisor - mix_b,
    b_times,
  )
}

// The keys of nothing are the multiples of the modulus.
pub proof fn Keying.of_nothing(self, key: Int) {
  claim @is_key(key, 0, 0) == divides(@modulus, key)

  if divides(@modulus, key) {
    is_multiple(key * @unit * @divisor, @modulus * @divisor, quotient(key, @modulus) * @unit)
  }

  if @is_key(key, 0, 0) {
    combine(@modulus, key * @unit, @inverse, @unit * @inverse - 1, -key)
  }
}

pub proof fn Keying.wraps(self, key: Int, paid: Int, weight: Int, times: Int) {
  require @is_key(key, paid, weight)
  claim @is_key(key + @modulus * times, paid, weight)

  @adds((key, paid, weight), (Int(@modulus), 0, 0), times)
}

proof fn Keying.adds_units(
  self,
  unknowns: [Unknown],
  rates: [Int],
  extras: [Int],
  purchase: [Int],
) {
  require rates.size == unknowns.size, extras.size == unknowns.size
  require every at, unknown in unknowns {
    @is_key(rates[at], unknown.price, unknown.unit_weight) and extras[at] == unknown.extra(purchase)
  }

  decreases unknowns.size
  claim @is_key(worth(rates, extras), cost_of(unknowns, purchase), weight_of(unknowns, purchase))

  if unknowns.size == 0 {} else {
    (first, rest) = (unknowns[0], unknowns[1..])
    @adds_units(rest, rates[1..], extras[1..], purchase)
    sum = (worth(rates[1..], extras[1..]), cost_of(rest, purchase), weight_of(rest, purchase))
    @adds(sum, (rates[0], first.price, first.unit_weight), extras[0])
  }
}

pub proof fn Keying.negates(self, key: Int, paid: Int, weight: Int) {
  require @is_key(key, paid, weight)
  claim @is_key(-key, -paid, -weight) and @is_key(@modulus - key, -paid, -weight)

  @adds((key, paid, weight), (key, paid, weight), -2)
  @wraps(-key, -paid, -weight, 1)
}

// If the pivots make up a sum, its key is their quantities side by side.
pub proof fn Keying.of_pivots(self, first: Int, second: Int) {
  spec paid = @pivots.first.price * first + @pivots.second.price * second
  spec weight = @pivots.first.unit_weight * first + @pivots.second.unit_weight * second
  claim @is_key(first * (1 << @shift) + second, paid, weight)
}
