fn allowed_by(text: Str) -> List<Int> {
  reading = Reading.parse(text)
  List.filled_by(1200, n => n).filter(n => reading.allows(n))
}

test "a place is a digit, any digit, or one of some digits" {
  expect allowed_by("104") == [104]
  expect allowed_by("1?4") == [104, 114, 124, 134, 144, 154, 164, 174, 184, 194]
  expect allowed_by(each("[17][38]", "[717][83]")) == [13, 18, 73, 78]
}

test "a quantity has no leading zero, but may be 0" {
  expect allowed_by("?4") == [14, 24, 34, 44, 54, 64, 74, 84, 94]
  expect allowed_by("0") == [0] and allowed_by("[06]") == [0, 6]
  expect allowed_by("[0123456789]").size == 10
  expect Reading.parse(each("04", "[06]4", "0?", "[0]0", "[0123456789]4")) fails :leading_zero
}

test "a reading has up to eighteen places, however each is written" {
  reading = Reading.parse(each("?", "[19]").repeat(18))
  expect reading.allows(10.pow(18) - 1) and not reading.allows(10.pow(17) - 1)
  expect not reading.allows(Int.max_value())
  expect Reading.parse(each("?", "1", "[19]").repeat(19)) fails :too_long
}

test "a malformed reading is refused" {
  expect Reading.parse("?") fails :just_a_question_mark
  expect Reading.parse(each("", "[]", "1[]", "[?]", "[1", "1]", "[[1]]", "[1-3]")) fails :malformed
  expect Reading.parse(each("1..4", "1.5", "-1", "1,2", "1*", "x", "\u{661}")) fails :malformed
}

test "a jump carries past the places that have no digit large enough" {
  reading = Reading.parse("[17]?[38]")
  expect [0, 103, 104, 109, 199, 700, 798].map(from => reading.least_from(from) else -1)
    == [103, 103, 108, 113, 703, 703, 798]
  expect reading.least_from(each(799, 1103, Int.max_value())) is none
}

test "the longest reading is jumped through and counted at once" {
  reading = Reading.parse("?".repeat(18))
  expect reading.least_from(0) == 10.pow(17) and reading.least_from(10.pow(18)) is none
  expect reading.count_up_to(Int.max_value()) == 9 * 10.pow(17)
}
