fn tally_of(purchases: [List<Int>]) -> Tally {
  var tally = Tally {}
  for purchase in purchases { tally.add(purchase) }
  tally
}

test "a finished search has no answer, one or several" {
  expect tally_of([]).verdict(is_finished: true) == :impossible
  expect tally_of([[1]]).verdict(is_finished: true) == :unique
  expect tally_of([[1], [2]]).verdict(is_finished: true) == :several
}

test "an unfinished search is partial, whatever it found" {
  expect tally_of(List.filled_by(each(0..3), i => [i])).verdict(is_finished: false) == :partial
}

test "a shared quantity is only certain once the search has finished" {
  tally = tally_of([[4, 7], [4, 2], [4, 9], [4, 7]])
  expect tally.quantity(0, is_finished: true) == :certain(4)
  expect tally.quantity(0, is_finished: false) == :same_so_far(4)
  expect tally.quantity(1, is_finished: each(true, false)) == :varies(2, 9)
}

test "joined tallies say what one tally of all their purchases would" (
  pairs: List<(u8, u8)>,
  cut: u8,
) {
  purchases = pairs.map(((a, b)) => List<Int>.filled_by(2, at => if at == 0 { a } else { b }))
  middle = cut % (purchases.size + 1)
  var tally = tally_of(purchases[..middle])
  tally.join(tally_of(purchases[middle..]))
  expect tally.findings(is_finished: true) == tally_of(purchases).findings(is_finished: true)
}
