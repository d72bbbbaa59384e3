// Decides how many cells of each column go to each job, and to shutdowns. The "share" of some
// machines is their part of the cluster times the chart's rows.
import ../cluster { Booking, Shutdown }
import ../schedule { Schedule }
import ./usage { Usage }
import ./window { Extent, Footprint, Window }

// What `allot` needs to know of a schedule, whatever the zoom and whichever job is selected. It
// takes sorting, so it's worked out once for each edit and not for each frame.
pub type Survey {
  usage: Usage,
  // Every position, with the most machines first. Among equals the longest comes first, so that the
  // chart changes seldom between the jobs that it shows.
  largest_first: List<Size>,
}

pub fn Survey.new(bookings: [Booking]) -> Survey {
  var positions: List<Size> = List.filled_by(bookings.size, position => position)
  positions.sort_by(at => (-bookings[at].machines, bookings[at].start - bookings[at].end))
  Survey { usage: Usage.new(bookings), largest_first: positions }
}

type Scale { machines: Int, rows: Size }

// A share is a whole number of rows, and a fraction of one that's counted in `1 / scale.machines`.
type Share { floor: Int, fraction: Int, rounds_up: Bool }

fn Scale.share(self, machines: Int) -> Share {
  product = i128(machines) * @rows
  fraction = Int(product % @machines)
  Share { floor: Int(product / @machines), fraction, rounds_up: fraction >= @machines - fraction }
}

fn Share.ceiling(self) -> Int { @floor + @fraction.sign() }

fn Share.is_half_a_row_or_more(self) -> Bool { @floor > 0 or @rounds_up }

// How many cells of a column a pass may fill with jobs. Each leaves room for its shutdowns.
type Bound =
  // The share of the jobs that are best drawn in the column, rounded down. With fewer cells, it
  // would look too idle.
  | least
  // The same share, rounded up.
  | usual
  // The share of the most machines in use during it, rounded up. With more cells, it would hide a
  // gap. This can be above `usual` where a job only reaches a little way into the column.
  | peak

pub type Column {
  // The position of a job for each cell that it has, in no particular order.
  pub readonly positions: List<Size> = [],
  // How many cells go to shutdowns.
  pub readonly down: Size,
  // The value of each Bound here.
  least: Int,
  usual: Int,
  peak: Int,
}

fn Column.is_below(self, bound: Bound) -> Bool {
  @positions.size < match bound {
    :least => @least
    :usual => @usual
    :peak => @peak
  }
}

// A job that's in view.
type Entry { position: Size, machines: Int, share: Share, place: Footprint }

// Shutdowns get their cells first, and then the jobs get theirs in seven passes. Cells are only
// ever added, so where a column is short of room, an earlier pass wins, and so does an earlier job
// in the same pass.
pub fn allot(
  schedule: Schedule,
  survey: Survey,
  selected: Size,
  window: Window,
  rows: Size,
) -> List<Column> {
  scale = Scale { machines: schedule.cluster.machines, rows }
  entries = entries_in_view(schedule, survey.largest_first, selected, window, scale)
  var down = shutdown_cells(schedule.cluster.shutdowns, window, rows)
  for entry in entries {
    if entry.position == selected { make_room(edit down, entry.place, rows) }
  }

  // The major jobs are those that have to be seen, if only at one of their ends.
  major = entries.filter(entry => entry.position == selected or entry.share.is_half_a_row_or_more())

  // The uneven ones have whole rows and a part of another, and the largest part comes first. Ties
  // go by position, so that a job doesn't grow when it's selected.
  uneven = major
    .filter(entry => entry.share.floor > 0 and entry.share.fraction > 0)
    .sorted_by(entry => (-entry.share.fraction, entry.position))

  var columns = empty_columns(entries, down, survey.usage, window, scale)
  give_whole_rows(edit columns, major)
  make_each_seen(edit columns, major)
  draw_out_to_nearest_edges(edit columns, major)
  round_up_large_fractions(edit columns, uneven)
  give_spare_cells(edit columns, entries)
  round_up_for_short_columns(edit columns, uneven)
  top_up_short_columns(edit columns, uneven)
  columns
}

// Pass 1. In a column that a job spans, it has at least its share, rounded down. It's owed that
// whatever else is there, so only the peak holds it back.
fn give_whole_rows(edit columns: List<Column>, major: [Entry]) {
  for entry in major {
    give(edit columns, entry, entry.place.spanned, entry.share.floor, :peak)
  }
}

// Pass 2. The selected job is always seen, and so is one with half a row where there's room. That
// may take a column up to its peak, since it matters more than showing a part of a row as idle.
fn make_each_seen(edit columns: List<Column>, major: [Entry]) {
  for entry in major {
    give(edit columns, entry, entry.place.spanned, 1, :peak)
    give_one_if_unseen(edit columns, entry)
  }
}

// Pass 3. A job's ends go to the nearest edges between columns. It isn't owed a column that it only
// partly fills, so from here on no column is filled past its usual bound.
fn draw_out_to_nearest_edges(edit columns: List<Column>, major: [Entry]) {
  for entry in major {
    give(edit columns, entry, entry.place.nearest, max(entry.share.floor, 1), :usual)
  }
}

// Pass 4. A share is rounded to the nearest row, where the usual bound has room for that.
fn round_up_large_fractions(edit columns: List<Column>, uneven: [Entry]) {
  for entry in uneven {
    if entry.share.rounds_up { round_up_throughout(edit columns, entry) }
  }
}

// Pass 5. The smallest jobs are left out first. They only get the cells that the rounding leaves
// below the usual bound, so that many of them can't hide a gap.
fn give_spare_cells(edit columns: List<Column>, entries: [Entry]) {
  for entry in entries { give(edit columns, entry, entry.place.nearest, 1, :usual) }
}

// Pass 6. A column that's below its least would show a row's worth of busy machines as idle, so a
// job in it is rounded up after all. Its other columns may go up to their usual bound for that.
fn round_up_for_short_columns(edit columns: List<Column>, uneven: [Entry]) {
  for entry in uneven {
    if within(columns, entry.place.nearest).any(column => column.is_below(:least)) {
      round_up_throughout(edit columns, entry)
    }
  }
}

// Pass 7. If a column is still short, a job is rounded up just there. That spoils its rectangle, so
// it stops as soon as the column has its least.
fn top_up_short_columns(edit columns: List<Column>, uneven: [Entry]) {
  for entry in uneven {
    give(edit columns, entry, entry.place.nearest, entry.share.ceiling(), :least)
  }
}

// The selected job comes first, and the rest keep their order.
fn entries_in_view(
  schedule: Schedule,
  largest_first: [Size],
  selected: Size,
  window: Window,
  scale: Scale,
) -> List<Entry> {
  positions = [selected] + largest_first.filter(position => position != selected)
  positions.filter_map(position => {
    booking = schedule.bookings[position]
    place = try window.footprint(booking.start, booking.end)
    Entry { position, machines: booking.machines, share: scale.share(booking.machines), place }
  })
}

// How many cells of each column go to shutdowns.
fn shutdown_cells(shutdowns: [Shutdown], window: Window, rows: Size) -> List<Size> {
  var down: List<Size> = List.filled(window.columns, 0)
  for shutdown in shutdowns {
    place = window.footprint(shutdown.start, shutdown.end) else continue
    wanted = if shutdown.end - shutdown.start < window.minutes_per_column { 1 } else { rows }
    for edit cells in down[place.nearest.first..place.nearest.end] { cells = max(cells, wanted) }
  }

  down
}

// If shutdowns have every cell that the selected job could have, they give up one.
fn make_room(edit down: List<Size>, selected: Footprint, rows: Size) {
  if within(down, selected.touched).any(cells => cells < rows) { return }
  at = selected.nearest.first
  down[at] -= 1

  // On a chart of one row, a shutdown that has lost its only cell is seen in the next column.
  is_lost = down[max(at - 1, 0)..min(at + 2, down.size)].all(cells => cells == 0)
  if is_lost and down.size > 1 {
    down[if at + 1 < down.size { at + 1 } else { at - 1 }] = 1
  }
}

fn empty_columns(
  entries: [Entry],
  down: [Size],
  usage: Usage,
  window: Window,
  scale: Scale,
) -> List<Column> {
  // How the machines of the jobs that are best drawn in a column change from each one to the next.
  var changes = List.filled(window.columns + 1, i128(0)), machines_here: i128 = 0
  for entry in entries {
    changes[entry.place.nearest.first] += entry.machines
    changes[entry.place.nearest.end] -= entry.machines
  }

  List.filled_by(window.columns, at => {
    start = window.start + at * window.minutes_per_column
    peak = usage.peak(start, start + window.minutes_per_column)

    // Jobs that run one after another in a column can add up to more than are ever in use.
    machines_here += changes[at]
    share = scale.share(Int(min(machines_here, i128(peak))))
    room = scale.rows - down[at]
    Column {
      down: down[at],
      least: min(share.floor, room),
      usual: min(share.ceiling(), room),
      peak: min(scale.share(peak).ceiling(), room),
    }
  })
}

fn within<T>(columns: [T], extent: Extent) -> [T] { columns[extent.first..extent.end] }

// Brings a job up to `cells` in each of these columns, as far as the bound allows.
fn give(edit columns: List<Column>, entry: Entry, extent: Extent, cells: Int, bound: Bound) {
  // This runs for every job in view, and with thousands of them, most find no room.
  if not within(columns, extent).any(column => column.is_below(bound)) { return }
  for edit column in columns[extent.first..extent.end] {
    while column.is_below(bound)
        and column.positions.count(position => position == entry.position) < cells {
      column.positions.push(entry.position)
    }
  }
}

// A job that has no cell yet takes one, in any column that it touches if its nearest are full.
fn give_one_if_unseen(edit columns: List<Column>, entry: Entry) {
  if within(columns, entry.place.touched).any(column => column.positions.has(entry.position)) {
    return
  }

  for extent in [entry.place.nearest, entry.place.touched] {
    at = within(columns, extent).find_where(column => column.is_below(:peak)) else continue
    return columns[extent.first + at].positions.push(entry.position)
  }
}

// Rounds a job up in all of its columns or in none, so that it stays a rectangle.
fn round_up_throughout(edit columns: List<Column>, entry: Entry) {
  if within(columns, entry.place.nearest).all(column => column.is_below(:usual)) {
    give(edit columns, entry, entry.place.nearest, entry.share.ceiling(), :usual)
  }
}
