// Follows a random sample of a walk's branches, to see how much of it the bounds leave.
import random
import ./candidates { Candidates }
import ./plan { Level }
import ./unknowns { Remainder }
import ./walk { Walk }

// A trial follows this many branches at each level, if it can find them in so many draws.
const sample_size = 64
const most_draws = 1024

// About how many quantities a walk tries at one level, and what a few of them leave.
pub data Stage { steps: F64 = 0.0, remainders: List<Remainder> = [] }

data Branch { remainder: Remainder, candidates: Candidates }

// Returns a stage for each level. The seed is fixed, so it's the same on every run.
pub fn stages_of(walk: Walk) -> List<Stage> {
  levels = walk.levels
  var rng = random.new(0), stages = List.filled(levels.size, Stage {}), branch_count = 1.0
  candidates = Candidates.at(levels[0], walk.place.total) else return stages
  var sample: List<Branch> = [Branch { remainder: walk.place.total, candidates }]
  for depth, level in levels {
    invariant every branch in sample {
      branch.remainder.weight <= walk.place.total.weight
        and if levels.get(depth) is some(owner) {
          branch.candidates.are_affordable(owner, branch.remainder)
        }
    }

    counts = sample.map(branch => branch.likely_count(level))
    edit stage = stages[depth]
    stage.steps = branch_count * counts.sum() / F64(counts.size)
    next = levels.get(depth + 1) else break
    var deeper = List<Branch>(), draws = 0
    while deeper.size < sample_size and draws < most_draws {
      branch = sample[rng.weighted(counts) else panic("each count is at least 1")]
      remainder = branch.try_any(level, edit rng)
      draws += 1
      if draws <= sample_size { stage.remainders.push(remainder) }
      if Candidates.at(next, remainder) is some(found) {
        deeper.push(Branch { remainder, candidates: found })
      }
    }

    if deeper.is_empty() { break }
    branch_count = stage.steps * F64(deeper.size) / F64(draws)
    sample = deeper
  }

  stages
}

// Estimates how many of the candidates will be tried. The first is never jumped over.
fn Branch.likely_count(self, level: Level) -> F64 {
  others = F64(@candidates.last_index()) * level.unknown.share_allowed()
  next = level.lookahead else return 1.0 + others
  1.0 + others * (F64(next.span) + 1.0) / F64(next.sieve.stride)
}

// Returns what's left by one of the candidates that will be tried, chosen at random.
fn Branch.try_any(self, level: Level, edit rng: random.Rng) -> Remainder {
  proved require @candidates.are_affordable(level, @remainder)
  claim result.weight <= @remainder.weight

  // `between` can't draw from all 2^63 of the numbers from 0 up.
  last = @candidates.last_index()
  index = if last < Int.max_value() { rng.between(0, last) } else { Int(rng.next() >> 1) }
  later = @candidates.skip(index) else panic("it's among them")
  aimed = later.skip_to_goal(level, @remainder) else @candidates
  chosen = aimed.skip_dead_ends(level, @remainder) else @candidates
  @remainder.after(level.unknown, chosen.first)
}
