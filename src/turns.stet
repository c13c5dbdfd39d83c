// Runs a lookup on several cores, which take turns so that its purchases stay in order.
//
// Each core claims the next few stems and finds their purchases. When all the earlier turns have
// ended, it passes any rows to printer.stet and hands in its tally. Rows never pass between cores,
// so they're written from the cache they were made in.
import cores
import io
import net { ProcessCounters }
import serving
import tasks
import ./findings { Tally }
import ./listing { Listing }
import ./lookup { Lister, Lookup, Task, TooMany }
import ./printer
import ./share { Share }
import ./walk { Walk }

// With more, they would only wait longer for their turns to write.
const most_cores = 3

pub data Pace {
  // A core claims as many stems as are likely to make this many bytes, and has room for twice that.
  turn_bytes: Size = 256 * 1024,
  // Waking a core takes about as long as a turn, so it looks up to this many times before it
  // sleeps.
  looks: Size = 100_000,
}

// Counts the turns that have ended. It has no lock, so cores that look don't hold up one that
// writes.
const ended_turns = serving.Counters.new(1).id(0)
const turn_ended = tasks.Notify.new()

data Turn { number: Int, first_stem: Int }

fn Turn.has_come(self) -> Bool { ProcessCounters.count(ended_turns) == @number }

// What the cores share: whose turn is to be claimed next, and what the earlier turns have made.
type Schedule { next: Turn, bytes_made: Int = 0, so_far: Share }

fn Schedule.claim_stems(edit self, count: Int) -> Turn {
  replace(edit @next, Turn { number: @next.number + 1, first_stem: @next.first_stem + count })
}

// Returns where in the whole list these bytes of rows start.
fn Schedule.place_rows(edit self, size: Size) -> Int {
  replace(edit @bytes_made, @bytes_made + size)
}

fn Schedule.hand_in(edit self, take share: Share) { @so_far.extend(share) }

fn Schedule.all_shares(self) -> Share { @so_far }

locked port Turns = Schedule { claim_stems, place_rows, hand_in, all_shares }

pub type Job =
  | print(rows_printed: Int)     // Prints the rows that the search hasn't printed already.
  | count(most_purchases: Int?)  // Prints nothing, and fails if there are more purchases.

fn Job.task(self) -> Task {
  match self {
    :print(_) => :make_rows
    :count(most) => :count(most)
  }
}

// The walk is a search's, which hasn't taken a step yet.
pub fn run(lookup: Lookup, walk: Walk, job: Job, pace: Pace = Pace {}) -> Tally {
  proved require lookup.is_for(walk.place)
  claim every purchase: List<Int> {
    if succeeds {
      result.purchases.count_of(purchase) == Int(walk.place.is_before(purchase))
    }
  }

  claim before take_turns(_, _, core_job, _) { core_job == job }

  first = Turn { number: ProcessCounters.count(ended_turns), first_stem: 0 }
  tally = with Turns = Schedule { next: first, so_far: Share.empty_at(walk.place) } {
    count = min(cores.count(), most_cores)
    match job {
      :count(_) => cores.each(count, _ => take_turns(lookup, walk, job, pace))
      // The first core has to pass a signal on to the others, so it's left idle.
      :print(_) => printer.hold_signals(() => {
        cores.each(count + 1, core => if core > 0 { take_turns(lookup, walk, job, pace) })
      })
    }

    Turns.all_shares().whole(walk.place)
  }

  // Each core has only counted its own.
  if job is :count(some(most)) and tally.count > most { fail TooMany {} }
  tally
}

fn take_turns(lookup: Lookup, walk: Walk, job: Job, pace: Pace) {
  proved require lookup.is_for(walk.place)
  claim before Lister.list(working, _, _, _, _) {
    (working.task is :make_rows) == (job is :print(_))
  }

  var lister = Lister(lookup, walk, job.task(), 2 * pace.turn_bytes), count = 1
  var waiter = Waiter { looks: pace.looks, most_looks: pace.looks }
  while not lister.is_finished() {
    turn = Turns.claim_stems(count)
    work_before = lister.work(lookup)
    share = lister.list(lookup, turn.first_stem, turn.first_stem + count, rows => {
      // A core only goes on to make more rows if these have been written.
      claim if succeeds { print_rows(rows) returned _ }

      :print(rows_printed) = job else panic("a lister that only counts makes no rows")
      waiter.wait_for(turn)
      print_rows(rows, lookup.pieces.listing, rows_printed)
    })

    // A turn that starts just after the last stem has none, but its share reaches the walk's end.
    if lister.stems_walked < turn.first_stem { break }
    waiter.wait_for(turn)
    Turns.hand_in(share)
    end_turn()
    if not tasks.yield_now() { fail printer.interrupted() }
    count =
      (count * pace.turn_bytes / max(lister.work(lookup) - work_before, 1)).clamp(1, 2 * count)
  }
}

fn print_rows(rows: [u8], listing: Listing, rows_printed: Int) {
  claim if succeeds {
    any Turns.place_rows(size) returned start {
      size == rows.size
        and io.printed()
          == if start == 0 and rows_printed == 0 {
            listing.heading.bytes + rows
          } else {
            rows[min(max(rows_printed * listing.row_size - start, 0), rows.size)..]
          }
    }
  }

  start = Turns.place_rows(rows.size)
  if start == 0 and rows_printed == 0 { printer.print_held(listing.heading) }
  printer.print_held(rows[(rows_printed * listing.row_size - start).clamp(0, rows.size)..])
}

// Looking keeps other work off a CPU. If it's often in vain, the reader is slow or the CPUs are all
// busy, so a core then goes to sleep sooner.
type Waiter { looks: Size, most_looks: Size }

// Fails after a signal, or if another core has failed, since the turn will then never come. It's
// that core's failure which is reported.
fn Waiter.wait_for(edit self, turn: Turn) {
  for look in 0..=@looks {
    if not turn.has_come() { continue }
    if look > 0 { @looks = min(2 * @looks, @most_looks) }
    return
  }

  @looks = max(@looks / 2, @most_looks / 16)
  if not turn_ended.wait_until(forever, () => turn.has_come()) { fail printer.interrupted() }
}

fn end_turn() {
  if not ProcessCounters.take(ended_turns, 1, Int.max_value()) { panic("there's only one counter") }
  ProcessCounters.keep(ended_turns, 1)
  turn_ended.wake_all()
}
