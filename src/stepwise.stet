// Lists a search's purchases step by step, a batch of steps at a time.
import io
import ./findings { Tally }
import ./listing { Listing, Style }
import ./notebook { is_part_of_list, is_whole_list }
import ./printer
import ./search { Search }

// A row reaches its reader within this many steps, or else the search stops for lost output.
pub const batch_steps = 4096

// Long rows are printed sooner.
const most_held_bytes = 256 * 1024

pub type Stepwise {
  pub readonly search: Search,
  pub readonly listing: Listing,
  pub readonly style: Style,
  pub readonly tally: Tally = Tally.empty(),
}
  claim @listing.is_for(@search.notebook) and @tally.purchases == @search.found

pub fn Stepwise.new(take search: Search, style: Style) -> Stepwise {
  proved require search.found == []

  Stepwise { listing: Listing(search.notebook, style), search, style }
}

pub fn Stepwise.can_go_on(self) -> Bool { not @search.is_finished() and @search.steps_left > 0 }

// The table of the purchases so far.
pub spec fn Stepwise.table(self) -> [u8] {
  if @style is :full { @listing.table_of(@tally.purchases) } else { [] }
}

pub spec fn Stepwise.is_same_search(self, before: Stepwise) -> Bool {
  @search.notebook == before.search.notebook
    and @listing == before.listing
    and @style == before.style
}

pub fn Stepwise.take_batch(edit self) fails io.Error {
  claim @is_same_search(old self)

  // What's tallied is just what was printed, unless nothing is to be.
  claim if succeeds {
    io.printed() is some(rows) and (old self).table() + rows == @table()
  }

  // However few rows there are, they aren't held back for long.
  claim if succeeds { old @search.steps_left - @search.steps_left <= 4096 }

  steps_kept = max(@search.steps_left - batch_steps, 0)
  var row = @listing.blank_row(), rows = List<u8>()
  while @search.advance(steps_kept) is :found {
    invariant @is_same_search(old self) and @listing.has_blank_gaps(row)
    invariant @tally.purchases == @search.found and @search.steps_left >= steps_kept
    invariant io.printed() is some(printed) and (old self).table() + printed + rows == @table()

    if @style is :full {
      if @tally.count == 0 { rows.extend(@listing.heading) }
      @listing.write_row(edit row, @search.notebook, @search.purchase())
      rows.extend(row)
    }

    @tally.add(@search.purchase())
    if rows.size >= most_held_bytes {
      printer.print(rows)
      rows.clear()
    }
  }

  printer.print(rows)
}

pub fn Stepwise.finish(edit self) fails io.Error {
  claim @is_same_search(old self)
  claim if succeeds {
    io.printed() is some(rows) and (old self).table() + rows == @table()
  }

  claim if succeeds { is_part_of_list(@search.notebook, @tally.purchases) }
  claim if succeeds {
    if @search.is_finished() {
      is_whole_list(@search.notebook, @tally.purchases)
    } else {
      @search.steps_left == 0
    }
  }

  while @can_go_on() { @take_batch() }
}
