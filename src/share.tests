import sim
import tasks
import ./reader { read_notebook }
import ./search { Search }

// Returns where a search starts, and a share for each of its three purchases.
fn three_shares() -> (Place, List<Share>) {
  var search = Search(read_notebook("paid 2\ngrade a 1 ?\ngrade b 1 ?"), 99), shares = List<Share>()
  start = copy search.walk.place
  while not search.is_finished() {
    from = copy search.walk.place
    var tally = Tally.empty()
    if search.advance() is :found { tally.add(search.purchase()) }
    shares.push(Share(from, search.walk.place, tally))
  }

  (start, shares)
}

// Returns the count that the shares give in this order, or none if they're refused.
fn count_of_joined(order: [Int]) -> Int? {
  (start, shares) = three_shares()
  tasks.isolated(() => {
    var joined = copy shares[order[0]]
    for next in order[1..] { joined.extend(shares[next]) }
    joined.whole(start).count
  }) catch _ {
    return none
  }
}

test "shares that lie end to end make a whole list" { expect count_of_joined([0, 1, 2]) == 3 }

test "there's no verdict if a share is left out, repeated or out of turn" {
  sim.allow_panics(5)
  expect count_of_joined([1, 2]) is none
  expect count_of_joined([0, 2]) is none
  expect count_of_joined([0, 1]) is none
  expect count_of_joined([0, 1, 1, 2]) is none
  expect count_of_joined([0, 2, 1]) is none
}
