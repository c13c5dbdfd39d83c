// Follows a random sample of a walk's branches, to see how much of it the bounds leave.
import random
import ./plan { Candidates, Level }
import ./unknowns { Remainder }
import ./walk { Walk }

// A trial follows this many branches at each level, if it can find them in so many draws.
const sample_size = 64
const most_draws = 1024

// About how many quantities a walk tries at one level, and what a few of them leave.
pub data Stage { steps: F64 = 0.0, remainders: List<Remainder> = [] }

data Branch { remainder: Remainder, candidates: Candidates }

// Returns a stage for each level. The seed is fixed, so it's the same on every run.
pub fn stages_of(walk: Walk) -> List<Stage> {
  levels = walk.levels
  var rng = random.new(0), stages = List.filled(levels.size, Stage {}), branch_count = 1.0
  candidates = levels[0].candidates(walk.place.total) else return stages
  var sample: List<Branch> = [Branch { remainder: walk.place.total, candidates }]
  for depth, level in levels {
    invariant every branch in sample {
      branch.remainder.weight <= walk.place.total.weight
        and if levels.get(depth) is some(owner) {
          owner.can_afford(branch.candidates, branch.remainder)
        }
    }

    counts = sample.map(branch => level.likely_count(branch.candidates))
    edit stage = stages[depth]
    stage.steps = branch_count * counts.sum() / F64(counts.size)
    next = levels.get(depth + 1) else break
    var deeper = List<Branch>(), draws = 0
    while deeper.size < sample_size and draws < most_draws {
      branch = sample[rng.weighted(counts) else panic("each count is at least 1")]
      remainder = level.try_any(branch.candidates, branch.remainder, edit rng)
      draws += 1
      if draws <= sample_size { stage.remainders.push(remainder) }
      if next.candidates(remainder) is some(found) {
        deeper.push(Branch { remainder, candidates: found })
      }
    }

    if deeper.is_empty() { break }
    branch_count = stage.steps * F64(deeper.size) / F64(draws)
    sample = deeper
  }

  stages
}
