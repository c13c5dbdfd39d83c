// A depth-first walk over the quantities that a plan's levels offer.
import ./notebook { Amount }
import ./plan { Candidates, Level }
import ./unknowns { Remainder }

// Quantities that are still to be tried at one level. There's always at least one.
data Branch { depth: Size, remainder: Remainder, candidates: Candidates }

// Some extra units of a grade were tried, and left this remainder for the later levels.
pub data Step { grade: Size, extra: Amount, remainder: Remainder, is_last_level: Bool }

pub type Walk { pub readonly levels: List<Level> = [], untried: List<Branch> = [] }

pub fn Walk.empty() -> Walk { Walk {} }

pub fn Walk.new(take levels: List<Level>, remainder: Remainder) -> Walk {
  var walk = Walk { levels }
  walk.enter(0, remainder)
  walk
}

// Returns a walk that goes no deeper than this many levels. This one mustn't have gone deeper yet.
pub fn Walk.first_levels(self, count: Size) -> Walk {
  require @untried.all(branch => branch.depth < count)

  Walk { levels: @levels[..count], untried: @untried }
}

// Whether nothing is left to try.
pub fn Walk.is_finished(self) -> Bool { @untried.is_empty() }

pub fn Walk.step(edit self) -> Step {
  require not @is_finished()

  Branch { depth, remainder, candidates } = @untried[@untried.size - 1]
  if @levels[depth].after_first(candidates, remainder) is some(rest) {
    @untried[@untried.size - 1].candidates = rest
  } else {
    _ = @untried.pop()
  }

  unknown = @levels[depth].unknown
  step = Step {
    grade: unknown.grade,
    extra: candidates.first,
    remainder: remainder.after(unknown, candidates.first),
    is_last_level: depth == @levels.size - 1,
  }

  if not step.is_last_level { @enter(depth + 1, step.remainder) }
  step
}

fn Walk.enter(edit self, depth: Size, remainder: Remainder) {
  candidates = @levels[depth].candidates(remainder) else return
  @untried.push(Branch { depth, remainder, candidates })
}
