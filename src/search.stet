// Searches for purchases one step at a time, with a level for each grade.
import ./notebook { Notebook, fits, is_whole_list }
import ./order { order_of }
import ./survey
import ./unknowns { restates, same_purchase }
import ./walk { Walk }

// Trying one quantity of one grade is a step.
pub type Steps = Int where it >= 0

pub type Progress = found | finished | out_of_steps

pub type Search {
  pub readonly notebook: Notebook,
  pub readonly steps_left: Steps,
  pub readonly walk: Walk = Walk.empty(),
  pub readonly found: ProofOnly<List<List<Int>>> = proof_only([]),
}
  // Each purchase that fits has been found once, or else is still ahead. No other has been found.
  claim every purchase: List<Int> {
    @found.count_of(purchase)
      == Int(fits(@notebook, purchase) and not @walk.place.is_before(purchase))
  }
  claim @is_finished()
    or (restates(@notebook, @walk.place.order, @walk.place.total)
      and @walk.levels.size == @notebook.grades.size)

pub fn Search.new(take notebook: Notebook, limit: Steps) -> Search {
  claim result.notebook == notebook and result.steps_left == limit and result.found == []
  claim result.is_finished() or result.walk.is_at_start()
  claim never panics except ["deep recursion"]

  total = unknowns.remainder_of(notebook) else return Search { notebook, steps_left: limit }
  order = order_of(notebook, total)
  walk = Walk(order, total, survey.goals_of(order, total, limit))
  Search { notebook, steps_left: limit, walk }
}

// Uses up some of the limit for work that was done elsewhere. Unlike a smaller limit, this leaves
// the survey's allowance alone, and so changes none of the steps that follow.
pub fn Search.charge(edit self, steps: Steps) {
  proved require steps <= @steps_left
  claim @steps_left == old @steps_left - steps
  claim @notebook == old @notebook and @walk == old @walk and @found == old @found
  claim never panics

  @steps_left -= steps
}

// It's only meaningful just after `advance` has found one.
pub fn Search.purchase(self) -> [Int] { @walk.place.purchase }

pub fn Search.is_finished(self) -> Bool { @walk.is_finished() }

// Runs until the next purchase, or until it only has the steps that it's to keep for later. A
// search that ends on its last allowed step has finished.
pub fn Search.advance(edit self, steps_kept: Steps = 0) -> Progress {
  claim @steps_left >= min(old @steps_left, steps_kept)
  claim @notebook == old @notebook
  claim if result is :found { fits(@notebook, @purchase()) }
  claim @found == if result is :found { old @found + [@purchase()] } else { old @found }
  claim if result is :finished { @is_finished() and is_whole_list(@notebook, @found) }
  claim if result is :out_of_steps { @steps_left <= steps_kept and not @is_finished() }
  claim never panics except ["deep recursion"]
  claim terminates

  while not @is_finished() {
    if @steps_left <= steps_kept { return :out_of_steps }
    @steps_left -= 1

    if @walk.step().is_complete {
      spec place = @walk.place
      prove every purchase: List<Int> {
        if place.is_at(place.order.size, purchase) { purchase == place.purchase }
      } by {
        same_purchase(place.order, place.total, purchase, place.purchase)
      }

      if not @notebook.allows(@walk.place.purchase) {
        panic("a step is only complete if its purchase fits")
      }

      @found = proof_only(@found + [@walk.place.purchase])
      return :found
    }
  }

  :finished
}
