part of figure

proof fn zero_at_end(digits: [u8]) {
  require digits.ends_with("0")
  claim value_of_digits(digits, 10) == 10 * value_of_digits(digits[..digits.size - 1], 10)
}

// Dropping zeros from the end of a fraction leaves the fewest digits that can hold its value.
proof fn no_shorter_way(
  text: [u8],
  digits: Int,
  places: Int,
  other_digits: Int,
  other_places: Int,
) {
  require places >= 0, other_places >= 0, digits >= 0, places == 0 or digits % 10 != 0
  require is_worth(text, digits, places), is_worth(text, other_digits, other_places)
  claim other_digits >= digits and other_places >= places

  if other_places < places {
    power_of_sum(10, other_places, places - other_places)
    prove digits == other_digits * 10.power(places - other_places)
  } else {
    power_of_sum(10, places, other_places - places)
  }
}
