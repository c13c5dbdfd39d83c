import ./notebook { Grade, Notebook }

fn search_that(has_finished: Bool) -> Search {
  grade = Grade { name: "white", price: 1, unit_weight: 0, low: 0, high: 9 }
  var search = Search(Notebook { grades: [grade], paid: 5, weight: 0 }, 10)
  if has_finished { _ = search.advance() }
  search
}

fn tally_of(purchases: [List<Int>]) -> Tally {
  var tally = Tally {}
  for purchase in purchases { tally.add(purchase) }
  tally
}

test "a finished search has no answer, one or several" {
  search = search_that(has_finished: true)
  expect tally_of([]).verdict(search) == :impossible
  expect tally_of([[1]]).verdict(search) == :unique
  expect tally_of([[1], [2]]).verdict(search) == :several
}

test "an unfinished search is partial, whatever it found" {
  expect tally_of(List.filled_by(each(0..3), i => [i])).verdict(search_that(has_finished: false))
    == :partial
}

test "a shared quantity is only certain once the search has finished" {
  tally = tally_of([[4, 7], [4, 2], [4, 9], [4, 7]])
  expect tally.quantity(0, search_that(has_finished: true)) == :certain(4)
  expect tally.quantity(0, search_that(has_finished: false)) == :same_so_far(4)
  expect tally.quantity(1, search_that(has_finished: each(true, false))) == :varies(2, 9)
}
