// Searches for purchases one step at a time, with a level for each grade.
import ./notebook { Notebook, fits }
import ./plan
import ./unknowns
import ./walk { Walk }

// Trying one quantity of one grade is a step.
pub type Steps = Int where it >= 0

pub type Progress = found | finished | out_of_steps

pub type Search {
  pub readonly notebook: Notebook,
  pub readonly purchase: List<Int>,  // Only meaningful just after `advance` has found one.
  pub readonly steps_left: Steps,
  pub readonly walk: Walk = Walk.empty(),
}

pub fn Search.new(take notebook: Notebook, limit: Steps) -> Search {
  purchase = List.filled(notebook.grades.size, 0)
  var search = Search { notebook, purchase, steps_left: limit }
  remainder = unknowns.remainder_of(search.notebook) else return search
  search.walk = Walk(plan.levels_of(search.notebook, remainder), remainder)
  search
}

pub fn Search.is_finished(self) -> Bool { @walk.is_finished() }

// Runs until the next purchase. A search that ends on its last allowed step has finished.
pub fn Search.advance(edit self) -> Progress {
  claim if result is :found { fits(@notebook, @purchase) }
  claim if result is :finished { @is_finished() }
  claim if result is :out_of_steps { @steps_left == 0 and not @is_finished() }

  while not @is_finished() {
    if @steps_left == 0 { return :out_of_steps }
    @steps_left -= 1

    step = @walk.step()
    @purchase[step.grade] = @notebook.grades[step.grade].low + step.extra
    if step.is_last_level {
      if not @notebook.allows(@purchase) {
        panic("the last level only offers a quantity that fits")
      }

      return :found
    }
  }

  :finished
}
