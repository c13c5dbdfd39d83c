// Runs a lookup on several cores, and writes its rows to standard output in order.
//
// Each core claims the next few stems, makes their rows, and writes them when all the earlier stems
// have been written. Rows never pass between cores, so they're written from the cache they were
// made in.
import cores
import io
import net { ProcessCounters }
import serving
import tasks
import ./findings { Tally }
import ./listing { Style }
import ./lookup { Lister, Lookup }
import ./share { Share }
import ./walk { Walk }

// With more, they would only wait longer for their turns to write.
const most_cores = 3

pub data Pace {
  // A core claims as many stems as are likely to make this many bytes, and has room for twice that.
  turn_bytes: Size = 256 * 1024,
  // Waking a core takes about as long as a turn, so it looks up to this many times before it
  // sleeps.
  looks: Size = 100_000,
}

// Counts the turns that have ended. It has no lock, so cores that look don't hold up one that
// writes.
const ended_turns = serving.Counters.new(1).id(0)
const turn_ended = tasks.Notify.new()

data Turn { number: Int, first_stem: Int }

fn Turn.has_come(self) -> Bool { ProcessCounters.count(ended_turns) == @number }

type Progress { next: Turn, has_rows: Bool = false, so_far: Share }

fn Progress.claim_stems(edit self, count: Int) -> Turn {
  replace(edit @next, Turn { number: @next.number + 1, first_stem: @next.first_stem + count })
}

fn Progress.is_first_row(edit self) -> Bool { not replace(edit @has_rows, true) }

fn Progress.hand_in(edit self, take share: Share) { @so_far.extend(share) }

fn Progress.all_shares(self) -> Share { @so_far }

locked port Turns = Progress { claim_stems, is_first_row, hand_in, all_shares }

// The walk is a search's, which hasn't taken a step yet. A brief list writes nothing.
pub fn list(lookup: Lookup, walk: Walk, heading: Str, style: Style, pace: Pace = Pace {}) -> Tally {
  proved require lookup.is_for(walk.place)
  claim every purchase: List<Int> {
    if succeeds {
      result.purchases.count_of(purchase) == Int(walk.place.is_before(purchase))
    }
  }

  claim before take_turns(_, _, _, core_style, _) { core_style == style }

  first = Turn { number: ProcessCounters.count(ended_turns), first_stem: 0 }
  with Turns = Progress { next: first, so_far: Share.empty_at(walk.place) } {
    cores.each(min(cores.count(), most_cores), _ => take_turns(lookup, walk, heading, style, pace))
    Turns.all_shares().whole(walk.place)
  }
}

fn take_turns(lookup: Lookup, walk: Walk, heading: Str, style: Style, pace: Pace) {
  proved require lookup.is_for(walk.place)
  claim before Lister.list(working, _, _, _, _) { working.style == style }

  var lister = Lister(lookup, walk, 2 * pace.turn_bytes, style), count = 1, has_written = false
  var waiter = Waiter { looks: pace.looks, most_looks: pace.looks }
  while not lister.is_finished() {
    turn = Turns.claim_stems(count)
    work_before = lister.work(lookup)
    share = lister.list(lookup, turn.first_stem, turn.first_stem + count, rows => {
      // A core only goes on to make more rows if these have been written.
      claim if succeeds { print_rows(rows) returned _ }

      waiter.wait_for(turn)
      print_rows(rows, heading, edit has_written)
    })

    // A turn that starts just after the last stem has none, but its share reaches the walk's end.
    if lister.stems_walked < turn.first_stem { break }
    waiter.wait_for(turn)
    Turns.hand_in(share)
    end_turn()
    count =
      (count * pace.turn_bytes / max(lister.work(lookup) - work_before, 1)).clamp(1, 2 * count)
  }
}

fn print_rows(rows: [u8], heading: Str, edit has_written: Bool) {
  claim if succeeds {
    io.printed() == if Turns.is_first_row returned true { heading.bytes + rows } else { rows }
  }

  if not has_written and Turns.is_first_row() { io.write_stdout(heading) }
  has_written = true
  io.write_stdout(rows)
}

// Looking keeps other work off a CPU. If it's often in vain, the reader is slow or the CPUs are all
// busy, so a core then goes to sleep sooner.
type Waiter { looks: Size, most_looks: Size }

// Fails if another core has, since the turn will then never come. It's that core's failure which is
// reported.
fn Waiter.wait_for(edit self, turn: Turn) {
  for look in 0..=@looks {
    if not turn.has_come() { continue }
    if look > 0 { @looks = min(2 * @looks, @most_looks) }
    return
  }

  @looks = max(@looks / 2, @most_looks / 16)
  if not turn_ended.wait_until(forever, () => turn.has_come()) {
    fail io.Error { path: "standard output", reason: :canceled }
  }
}

fn end_turn() {
  if not ProcessCounters.take(ended_turns, 1, Int.max_value()) { panic("there's only one counter") }
  ProcessCounters.keep(ended_turns, 1)
  turn_ended.wake_all()
}
