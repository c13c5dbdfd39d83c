// Decides whether a lookup stands in for the step-by-step search, and with which layout.
//
// It only does if the search would have finished within its work limit. Where that depends on how
// many purchases there are, the shortcut says how many it's good for, and its user has to count
// them. So the choice changes how long an answer takes, and never the answer.
import ./effort
import ./keys { Keying, Pivots }
import ./layout { Layout, count_of }
import ./listing { Listing }
import ./lookup { Lookup }
import ./lots
import ./pieces { blocks_in_row }
import ./search { Search, Steps }
import ./trial
import ./unknowns { Remainder, Unknown }
import ./walk { Walk }

// These keep a lookup's memory to a few tens of megabytes.
const most_pairs = 1 << 20
const most_row_size = 1024

// Roughly how many nanoseconds each kind of work takes.
table Work  | time: F64 {
  step      | 90.0
  start     | 700_000.0
  block     | 60.0  // Making one block of a piece.
  pair      | 15.0  // Putting a pair in the table.
  window    | 8.0
  candidate | 1.0  // Looking at a pair in a window.
}

// The estimates leave out the bounds, so a lookup has to seem this many times quicker.
const estimate_margin = 8.0

// A trial allows for the bounds, but not for a lookup's cores or its cheaper rows. So it only drops
// a lookup that seems this many times slower.
const trial_margin = 3.0

// A lookup can take seconds to reach a row that the bounds take the search straight to. So the
// search looks for the first row, for a small share of any time that the lookup needs beyond this.
const short_wait = 200_000_000.0
const lead_share = 1.0 / 32.0
const most_lead_steps = 10_000_000

pub data Shortcut {
  lookup: Lookup,
  start: Walk,
  lead_steps: Steps,
  most_purchases: Int?,  // With more than these, the search might reach its limit after all.
}

// The search mustn't have taken a step yet.
pub fn for_search(search: Search, listing: Listing) -> Shortcut? {
  claim if result is some(found) {
    found.start == search.walk
      and found.lookup.is_for(search.walk.place)
      and found.lookup.pieces.listing == listing
      and not search.is_finished()
  }

  if search.is_finished() or listing.row_size > most_row_size { return none }
  layout = try quickest_layout(search.walk, listing)
  most_purchases: Int? = match effort.finish_within(search.walk.levels, search.steps_left) {
    :surely => none
    :if_purchases_at_most(most) => most
    :perhaps_not => return none
  }

  lookup = try Lookup.new(listing, search.walk.place, layout)
  time = try time_by_trial(lookup, layout, search.walk)
  Shortcut { lookup, start: search.walk, lead_steps: lead_steps_before(time), most_purchases }
}

data TimedLayout { layout: Layout, time: F64 }

// Returns none if no layout seems enough quicker than the search.
fn quickest_layout(walk: Walk, listing: Listing) -> Layout? {
  Forecast { steps, margin } = forecast_of(walk)
  search_time = steps.sum() * Work.step.time
  if search_time < Work.start.time { return none }

  best = try timed_layouts(walk.place.order, steps, listing).min_by(timed => timed.time)
  if Work.start.time + margin * best.time > search_time { none } else { best.layout }
}

// Returns each layout that a lookup could have, for a search that takes these steps at its levels.
fn timed_layouts(order: [Unknown], steps: [F64], listing: Listing) -> List<TimedLayout> {
  var layouts = List<TimedLayout>()
  for pivots in reverse 0..order.size {
    if count_of(order[min(pivots + 2, order.size)..]) > F64(most_pairs) { break }
    layout = Layout.at(order, pivots) else continue
    time = lookup_time(order, layout, steps, blocks_in_row(listing)) else continue
    layouts.push(TimedLayout { layout, time })
  }

  layouts
}

data Forecast {
  steps: List<F64>,  // About how many the search takes at each level.
  margin: F64,       // A lookup has to seem this many times quicker than those.
}

// Like lots can make millions of purchases from one lucky choice of their pools' units. The
// divisors only tell what to expect on average, so it takes a trial to see that.
fn forecast_of(walk: Walk) -> Forecast {
  pools = lots.pools_of(walk.place.order, walk.place.total)
  if pools.all(pool => pool.end - pool.start == 1) {
    return Forecast { steps: effort.likely_steps(walk.levels), margin: estimate_margin }
  }

  Forecast { steps: trial.stages_of(walk).map(stage => stage.steps), margin: 1.0 }
}

// Returns how long the search may look for the first row, before a lookup that takes this time.
fn lead_steps_before(time: F64) -> Steps {
  (lead_share * (time - short_wait) / Work.step.time).to_int_clamped(0, most_lead_steps)
}

// Returns the time that a lookup spends on its stems, or none if the search would be quicker. The
// bounds may leave that only a step or two after each stem, where a lookup still looks through
// every window.
fn time_by_trial(lookup: Lookup, layout: Layout, walk: Walk) -> F64? {
  stages = trial.stages_of(walk)[layout.middle - 1..]
  stems = stages[0]
  if stems.remainders.is_empty() { return 0.0 }

  sample_time = stems.remainders.sum(remainder => stem_time(lookup, remainder))
  search_time = Work.step.time * stages.sum(stage => stage.steps)
  time = stems.steps * sample_time / F64(stems.remainders.size)
  if time > trial_margin * search_time { none } else { time }
}

fn stem_time(lookup: Lookup, remainder: Remainder) -> F64 {
  (windows, candidates) = lookup.windows_and_pairs(remainder)
  Work.window.time * F64(windows) + Work.candidate.time * F64(candidates)
}

// Leaves out the time to start. Returns none if there can't be a lookup with this layout.
fn lookup_time(order: [Unknown], layout: Layout, steps: [F64], blocks: Size) -> F64? {
  Layout { middle, pivots, upper, lower } = layout
  pairs = count_of(order[upper..])
  if pairs > F64(most_pairs) { return none }
  keying = try Keying.new(Pivots.of(order[pivots..upper]), order[middle..])

  middles = count_of(order[middle..pivots])
  windows = steps[middle - 1] * middles
  candidates = windows * pairs * F64(keying.widest + 1) / F64(keying.modulus)
  pieces = middles
    + count_of(order[upper..lower])
    + count_of(order[lower..])
    + order[pivots..upper].sum(unknown => F64(unknown.span))

  Work.step.time * steps[..middle].sum()
    + Work.block.time * pieces * F64(blocks)
    + Work.pair.time * pairs
    + Work.window.time * windows
    + Work.candidate.time * candidates
}
