// What can still be read of one grade's quantity. It has to match at least one of the readings, if
// there are any.
import ./notebook { Amount }
import ./reading { Reading }

pub data Readings { list: List<Reading> = [] }

pub spec fn Readings.are_matched_by(self, quantity: Int) -> Bool {
  opaque
  @list.size == 0 or any reading in @list { reading.is_matched_by(quantity) }
}

pub fn Readings.are_given(self) -> Bool {
  claim every quantity: Int { result or @are_matched_by(quantity) }

  not @list.is_empty()
}

pub fn Readings.allow(self, quantity: Amount) -> Bool {
  claim result == @are_matched_by(quantity)

  not @are_given() or @list.any(reading => reading.allows(quantity))
}

// Returns the least quantity from `low` to `high` that they allow.
pub fn Readings.least_in(self, low: Amount, high: Amount) -> Amount? {
  claim if result is some(least) { low <= least <= high and @are_matched_by(least) }
  claim every quantity in low..=high {
    if @are_matched_by(quantity) { result is some(least) and least <= quantity }
  }

  claim never panics

  if not @are_given() {
    return if low <= high { low } else { none }
  }

  var least: Amount? = none
  for reading in @list {
    if reading.least_from(low) is some(quantity) and quantity <= (least else high) {
      least = quantity
    }
  }

  least
}

// Returns the least and the greatest, which is found by halving the range.
pub fn Readings.ends_in(self, low: Amount, high: Amount) -> (Amount, Amount)? {
  claim if result is some((least, greatest)) {
    low <= least <= greatest <= high and @are_matched_by(least) and @are_matched_by(greatest)
  }

  claim every quantity in low..=high {
    if @are_matched_by(quantity) {
      result is some((least, greatest)) and least <= quantity <= greatest
    }
  }

  claim never panics
  claim terminates

  least = try @least_in(low, high)
  if not @are_given() { return (least, high) }
  var greatest = least, ceiling = high
  while greatest < ceiling {
    invariant least <= greatest <= ceiling <= high and @are_matched_by(greatest)
    invariant every quantity in low..=high { quantity <= ceiling or not @are_matched_by(quantity) }
    decreases ceiling - greatest

    middle = ceiling - (ceiling - greatest) / 2
    if @least_in(middle, ceiling) is some(quantity) {
      greatest = quantity
    } else {
      ceiling = middle - 1
    }
  }

  (least, greatest)
}

// They rule out at least this many of the quantities above `low`, up to `high`. They may rule out
// more, if they overlap.
pub fn Readings.ruled_out(self, low: Amount, high: Amount) -> Amount {
  require low <= high
  claim result <= high - low
  claim never panics

  if not @are_given() { return 0 }
  var left = high - low
  for reading in @list {
    proof reading.counts_rise(low + 1, high + 1)
    left = max(left - (reading.count_up_to(high) - reading.count_up_to(low)), 0)
  }

  left
}
