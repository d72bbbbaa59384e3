// Decides how many cells of each column go to each job, and to shutdowns. The "share" of some
// machines is their part of the cluster times the chart's rows.
import ./cluster { Shutdown }
import ./schedule { Schedule }
import ./usage { Usage }
import ./window { Extent, Footprint, Window }

type Scale { machines: Int, rows: Size }

// A share is a whole number of rows, and a fraction of one that's counted in `1 / scale.machines`.
type Share { floor: Int, fraction: Int, rounds_up: Bool }

fn Scale.share(self, machines: Int) -> Share {
  product = i128(machines) * @rows
  fraction = Int(product % @machines)
  Share { floor: Int(product / @machines), fraction, rounds_up: fraction >= @machines - fraction }
}

fn Share.ceiling(self) -> Int { @floor + @fraction.sign() }

// How many cells of a column may go to jobs depends on what they're wanted for.
type Bound = least | usual | peak

pub type Column {
  // The position of a job for each cell that it has, in no particular order.
  pub readonly positions: List<Size> = [],
  // How many cells go to shutdowns.
  pub readonly down: Size,
  // The share of the jobs that are best drawn in this column, rounded down and up.
  least: Int,
  usual: Int,
  // The share of the most machines in use during it, rounded up. It can be more than `usual` where
  // a job only reaches a little way into the column.
  peak: Int,
}

fn Column.is_below(self, bound: Bound) -> Bool {
  @positions.size < match bound {
    :least => @least
    :usual => @usual
    :peak => @peak
  }
}

// A job that's in view.
type Entry { position: Size, machines: Int, share: Share, place: Footprint }

// Cells are only ever added, so each step here comes before those after it when there's no room.
pub fn allot(
  schedule: Schedule,
  usage: Usage,
  selected: Size,
  window: Window,
  rows: Size,
) -> List<Column> {
  scale = Scale { machines: schedule.cluster.machines, rows }
  entries = ([selected] + usage.largest_first.filter(position => position != selected)).filter_map(
    position => {
      booking = schedule.bookings[position]
      place = try window.footprint(booking.start, booking.end)
      Entry { position, machines: booking.machines, share: scale.share(booking.machines), place }
    }
  )

  var down = shutdown_cells(schedule.cluster.shutdowns, window, rows)
  for entry in entries {
    if entry.position == selected { make_room(edit down, entry.place, rows) }
  }

  var columns = empty_columns(entries, down, usage, window, scale)

  // The selected job and those with half a row or more have to be seen, if only at one of their
  // ends.
  major = entries.filter(
    entry => entry.position == selected or entry.share.floor > 0 or entry.share.rounds_up
  )
  for entry in major {
    give(edit columns, entry, entry.place.spanned, entry.share.floor, :peak)
  }

  for entry in major {
    give(edit columns, entry, entry.place.spanned, 1, :peak)
    give_one_if_unseen(edit columns, entry)
  }

  for entry in major {
    give(edit columns, entry, entry.place.nearest, max(entry.share.floor, 1), :usual)
  }

  // A job is rounded up in all of its columns or in none, so that it stays a rectangle, unless a
  // column would then be short. A small job only gets a cell that the rounding leaves.
  uneven = major
    .filter(entry => entry.share.floor > 0 and entry.share.fraction > 0)
    .sorted_by(entry => (-entry.share.fraction, entry.position))
  for entry in uneven {
    if entry.share.rounds_up { round_up_throughout(edit columns, entry) }
  }

  for entry in entries { give(edit columns, entry, entry.place.nearest, 1, :usual) }
  for entry in uneven {
    if within(columns, entry.place.nearest).any(column => column.is_below(:least)) {
      round_up_throughout(edit columns, entry)
    }
  }

  for entry in uneven {
    give(edit columns, entry, entry.place.nearest, entry.share.ceiling(), :least)
  }

  columns
}

// How many cells of each column go to shutdowns.
fn shutdown_cells(shutdowns: [Shutdown], window: Window, rows: Size) -> List<Size> {
  var down: List<Size> = List.filled(window.columns, 0)
  for shutdown in shutdowns {
    place = window.footprint(shutdown.start, shutdown.end) else continue
    wanted = if shutdown.end - shutdown.start < window.minutes_per_column { 1 } else { rows }
    for edit cells in down[place.nearest.first..place.nearest.end] { cells = max(cells, wanted) }
  }

  down
}

// If shutdowns have every cell that the selected job could have, they give up one.
fn make_room(edit down: List<Size>, selected: Footprint, rows: Size) {
  if within(down, selected.touched).any(cells => cells < rows) { return }
  at = selected.nearest.first
  down[at] -= 1

  // On a chart of one row, a shutdown that has lost its only cell is seen in the next column.
  is_lost = down[max(at - 1, 0)..min(at + 2, down.size)].all(cells => cells == 0)
  if is_lost and down.size > 1 {
    down[if at + 1 < down.size { at + 1 } else { at - 1 }] = 1
  }
}

fn empty_columns(
  entries: [Entry],
  down: [Size],
  usage: Usage,
  window: Window,
  scale: Scale,
) -> List<Column> {
  // How the machines of the nearest jobs change from each column to the next.
  var changes = List.filled(window.columns + 1, i128(0)), nearest: i128 = 0
  for entry in entries {
    changes[entry.place.nearest.first] += entry.machines
    changes[entry.place.nearest.end] -= entry.machines
  }

  List.filled_by(window.columns, at => {
    start = window.start + at * window.minutes_per_column
    peak = usage.peak(start, start + window.minutes_per_column)

    // Jobs that run one after another in a column can add up to more than are ever in use.
    nearest += changes[at]
    share = scale.share(Int(min(nearest, i128(peak))))
    room = scale.rows - down[at]
    Column {
      down: down[at],
      least: min(share.floor, room),
      usual: min(share.ceiling(), room),
      peak: min(scale.share(peak).ceiling(), room),
    }
  })
}

fn within<T>(columns: [T], extent: Extent) -> [T] { columns[extent.first..extent.end] }

// Brings a job up to `cells` in each of these columns, as far as the bound allows.
fn give(edit columns: List<Column>, entry: Entry, extent: Extent, cells: Int, bound: Bound) {
  // This runs for every job in view, and with thousands of them, most find no room.
  if not within(columns, extent).any(column => column.is_below(bound)) { return }
  for edit column in columns[extent.first..extent.end] {
    while column.is_below(bound)
        and column.positions.count(position => position == entry.position) < cells {
      column.positions.push(entry.position)
    }
  }
}

fn give_one_if_unseen(edit columns: List<Column>, entry: Entry) {
  if within(columns, entry.place.touched).any(column => column.positions.has(entry.position)) {
    return
  }

  for extent in [entry.place.nearest, entry.place.touched] {
    at = within(columns, extent).find_where(column => column.is_below(:peak)) else continue
    return columns[extent.first + at].positions.push(entry.position)
  }
}

fn round_up_throughout(edit columns: List<Column>, entry: Entry) {
  if within(columns, entry.place.nearest).all(column => column.is_below(:usual)) {
    give(edit columns, entry, entry.place.nearest, entry.share.ceiling(), :usual)
  }
}
