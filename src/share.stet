// What one stretch of a lookup listed. Stretches can only be joined end to end, so a share that
// runs from a walk's start to its end has every purchase once, however the cores divided the stems.
import ./findings { Tally }
import ./walk { Place }

pub type Share { pub readonly from: Place, pub readonly to: Place, pub readonly tally: Tally }
  claim lie_between(@tally.purchases, @from, @to)

// These are the solutions that a walk reaches on its way between two places, once each.
pub spec fn lie_between(purchases: [List<Int>], from: Place, to: Place) -> Bool {
  every purchase: List<Int> {
    purchases.count_of(purchase) + Int(to.is_before(purchase)) == Int(from.is_before(purchase))
  }
}

pub fn Share.new(take from: Place, take to: Place, take tally: Tally) -> Share {
  proved require lie_between(tally.purchases, from, to)
  claim result.tally.purchases == tally.purchases

  Share { from, to, tally }
}

pub fn Share.empty_at(place: Place) -> Share { Share(place, place, Tally.empty()) }

pub fn Share.extend(edit self, take next: Share) {
  claim @tally.purchases == old @tally.purchases + next.tally.purchases

  if next.from != @to { panic("each share starts where the one before it ended") }
  @tally.join(next.tally)
  @to = next.to
}

// Returns the tally of a share that goes all the way from this place.
pub fn Share.whole(take self, start: Place) -> Tally {
  claim result.purchases == @tally.purchases
  claim every purchase: List<Int> {
    result.purchases.count_of(purchase) == Int(start.is_before(purchase))
  }

  if @from != start or not @to.is_end() { panic("the shares cover the whole walk") }
  @tally
}
