// Says how many steps a walk will take, without taking them.
import ./combinations { sums_of }
import ./keys { Pivots, pivot_count }
import ./plan { Level }
import ./unknowns { modest_reach, start_of_last_run }

pub type Finish = surely | if_purchases_at_most(Int) | perhaps_not

// Says whether a walk will finish within this many steps.
pub fn finish_within(levels: [Level], limit: Int) -> Finish {
  // A tighter bound takes longer to find, so it's only sought if a looser one won't do, and if that
  // takes far less time than the steps would.
  var tried = most_tried(levels, 1)
  for sample in [3000, 200_000] {
    if total(tried) > limit and sample * levels.size <= limit / 100 {
      tried = most_tried(levels, sample)
    }
  }

  if total(tried) <= limit { return :surely }
  exact = exact_levels(levels)
  room = limit - total(tried[..tried.size - exact])
  if exact == 0 or room < 0 { :perhaps_not } else { :if_purchases_at_most(room / exact) }
}

// A bound stops at the largest Int, which stands for more steps than anyone could wait for.
fn total(counts: [Int]) -> Int {
  var sum = 0
  for count in counts { sum = sum.saturating_add(count) }
  sum
}

// With larger figures, a lattice may have been given extra points, and a jump may not be made.
fn has_exact_lattices(levels: [Level]) -> Bool {
  modest_reach(levels.map(level => level.unknown)) is not none
}

// Bounds the quantities that are tried at each level, by looking at up to `sample` combinations.
fn most_tried(levels: [Level], sample: Int) -> List<Int> {
  always_jumps = has_exact_lattices(levels)

  // Each level is entered at most once for each quantity that's tried at the one before.
  var entries: List<Int> = [1]
  for depth, level in levels {
    // From one try to the next is at least a stride, and passes a quantity that the readings allow.
    further = min(level.unknown.span / level.sieve.stride, level.unknown.further_choices())
    others = if is_settled(levels, depth) { 0 } else { further }
    var tried = entries[depth].saturating_mul(others.saturating_add(1))
    if always_jumps and (level.looks_ahead() or level.sieve.stride > 1) {
      sieved = depth + 1 + Int(level.looks_ahead())
      tried = min(tried, most_passing(levels[..sieved], entries, sample))
    }

    entries.push(tried)
  }

  entries[1..]
}

// Returns how many of the last levels take just one step for each purchase, or fewer. If the totals
// settle the last grades, then the sieve and the bounds before them leave no dead end.
// Readings do leave some.
fn exact_levels(levels: [Level]) -> Size {
  unknowns = levels.map(level => level.unknown).filter(unknown => unknown.span > 0)
  settled = pivot_count(unknowns)
  if unknowns.size <= settled or not has_exact_lattices(levels) { return 0 }
  if unknowns.last_items(settled + 1).any(unknown => unknown.readings.are_given()) { return 0 }
  if Pivots.of(unknowns.last_items(settled)).determinant() == 0 { 0 } else { settled + 1 }
}

// The last quantity has to use up both totals, so there's only one, unless it adds to neither.
fn is_settled(levels: [Level], depth: Size) -> Bool {
  unknown = levels[depth].unknown
  depth == levels.size - 1 and (unknown.price > 0 or unknown.unit_weight > 0)
}

// Bounds the ways to choose a quantity at each of these levels that pass the last one's sieve.
// However the first few are chosen, the rest have to add up to one residue.
fn most_passing(levels: [Level], entries: [Int], sample: Int) -> Int {
  unknowns = levels.map(level => level.unknown)
  start = start_of_last_run(unknowns, sample)
  if start >= entries.size { return Int.max_value() }

  sums = sums_of(unknowns[start..])

  // Residues that share a slot are counted together, which can only raise the bound.
  var counts = List.filled(1 << sums.size.bit_width(), u32(0)), commonest = 0
  for sum in sums {
    (paid, weight) = levels[levels.size - 1].sieve.residue(sum)
    edit count = counts[(paid *% 1021 +% weight) & (counts.size - 1)]
    count += 1
    commonest = max(commonest, count)
  }

  entries[start].saturating_mul(commonest)
}

// Estimates the quantities that are tried at each level, if the bounds rule none out.
pub fn likely_steps(levels: [Level]) -> List<F64> {
  var passing = List<F64>(), count = 1.0
  for depth, level in levels {
    if not is_settled(levels, depth) {
      count *= (F64(level.unknown.further_choices()) + 1.0) / F64(level.sieve.stride)
    }

    passing.push(count)
  }

  List.filled_by(levels.size, depth => passing[depth + Int(levels[depth].looks_ahead())])
}
