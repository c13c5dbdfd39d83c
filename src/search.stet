// A depth-first search for purchases, with one level for each grade.
import ./notebook { Notebook, fits }
import ./plan { Candidates, Level }
import ./unknowns { Remainder }

// Trying one quantity of one grade is a step.
pub type Steps = Int where it >= 0

pub type Progress = found | finished | out_of_steps

// Quantities that are still to be tried at one level. There's always at least one.
data Branch { depth: Size, remainder: Remainder, candidates: Candidates }

pub type Search {
  pub readonly notebook: Notebook,
  pub readonly purchase: List<Int>,  // Only meaningful just after `advance` has found one.
  pub readonly steps_left: Steps,
  levels: List<Level> = [],
  untried: List<Branch> = [],
}

pub fn Search.new(take notebook: Notebook, limit: Steps) -> Search {
  purchase = List.filled(notebook.grades.size, 0)
  var search = Search { notebook, purchase, steps_left: limit }
  remainder = unknowns.remainder_of(search.notebook) else return search
  search.levels = plan.levels_of(search.notebook, remainder)
  search.enter(0, remainder)
  search
}

// Whether nothing is left to try.
pub fn Search.is_finished(self) -> Bool { @untried.is_empty() }

// Runs until the next purchase. A search that ends on its last allowed step has finished.
pub fn Search.advance(edit self) -> Progress {
  claim if result is :found { fits(@notebook, @purchase) }
  claim if result is :finished { @is_finished() }
  claim if result is :out_of_steps { @steps_left == 0 and not @is_finished() }

  while not @untried.is_empty() {
    if @steps_left == 0 { return :out_of_steps }
    @steps_left -= 1

    Branch { depth, remainder, candidates } = @untried[@untried.size - 1]
    if @levels[depth].after_first(candidates, remainder) is some(rest) {
      @untried[@untried.size - 1].candidates = rest
    } else {
      _ = @untried.pop()
    }

    unknown = @levels[depth].unknown
    @purchase[unknown.grade] = @notebook.grades[unknown.grade].low + candidates.first
    if depth == @levels.size - 1 {
      if not @notebook.allows(@purchase) {
        panic("the last level only offers a quantity that fits")
      }

      return :found
    }

    @enter(depth + 1, remainder.after(unknown, candidates.first))
  }

  :finished
}

fn Search.enter(edit self, depth: Size, remainder: Remainder) {
  candidates = @levels[depth].candidates(remainder) else return
  @untried.push(Branch { depth, remainder, candidates })
}
