// Says how many steps a walk will take, without taking them.
import ./plan { Level }
import ./unknowns { modest_reach, start_of_last_run, sums_of }

// A tighter bound takes longer to find, so it's only sought if a looser one won't do, and if that
// takes far less time than the steps would.
pub fn surely_finishes(levels: [Level], limit: Int) -> Bool {
  [1, 3000, 200_000].any(sample => sample <= limit / 100 and most_steps(levels, sample) <= limit)
}

// Returns a number that the steps can't exceed, by looking at up to `sample` combinations. It stops
// at the largest Int, which stands for more steps than anyone could wait for.
fn most_steps(levels: [Level], sample: Int) -> Int {
  // With larger figures, a lattice may have been given extra points, and a jump may not be made.
  always_jumps = modest_reach(levels.map(level => level.unknown)) is not none

  // Each level is entered at most once for each quantity that's tried at the one before.
  var entries: List<Int> = [1], steps = 0
  for depth, level in levels {
    candidates = if is_settled(levels, depth) { 0 } else { level.unknown.span / level.sieve.stride }
    var tried = entries[depth].saturating_mul(candidates.saturating_add(1))
    if level.looks_ahead() and always_jumps {
      tried = min(tried, most_passing(levels[..depth + 2], entries, sample))
    }

    entries.push(tried)
    steps = steps.saturating_add(tried)
  }

  steps
}

// The last quantity has to use up both totals, so there's only one, unless it adds to neither.
fn is_settled(levels: [Level], depth: Size) -> Bool {
  unknown = levels[depth].unknown
  depth == levels.size - 1 and (unknown.price > 0 or unknown.unit_weight > 0)
}

// Bounds the ways to choose a quantity at each of these levels that pass the last one's sieve.
// However the first few are chosen, the rest have to add up to one residue.
fn most_passing(levels: [Level], entries: [Int], sample: Int) -> Int {
  unknowns = levels.map(level => level.unknown)
  start = start_of_last_run(unknowns, sample)
  if start >= entries.size { return Int.max_value() }

  sums = sums_of(unknowns[start..])

  // Residues that share a slot are counted together, which can only raise the bound.
  var counts = List.filled(1 << sums.size.bit_width(), u32(0)), commonest = 0
  for sum in sums {
    (paid, weight) = levels[levels.size - 1].sieve.residue(sum)
    edit count = counts[(paid *% 1021 +% weight) & (counts.size - 1)]
    count += 1
    commonest = max(commonest, count)
  }

  entries[start].saturating_mul(commonest)
}

// Estimates the quantities that are tried at each level, if the bounds rule none out.
pub fn likely_steps(levels: [Level]) -> List<F64> {
  var passing = List<F64>(), count = 1.0
  for depth, level in levels {
    if not is_settled(levels, depth) {
      count *= (F64(level.unknown.span) + 1.0) / F64(level.sieve.stride)
    }

    passing.push(count)
  }

  List.filled_by(levels.size, depth => passing[depth + Int(levels[depth].looks_ahead())])
}
