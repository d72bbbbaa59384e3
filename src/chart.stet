// Lays a schedule out on a grid of cells, with time running across and the machines stacked up.
import ./allotment
import ./schedule { Schedule }
import ./usage { Usage }
import ./window { Window }

pub type Cell = idle | down | job(Size)

// The rows go from the lowest machines up.
pub type Chart { pub readonly window: Window, pub readonly rows: List<List<Cell>> }

pub fn Chart.new(
  schedule: Schedule,
  usage: Usage,
  selected: Size,
  window: Window,
  height: Size,
) -> Chart {
  require height > 0 and window.columns > 0

  var rows = List.filled(height, List.filled(window.columns, Cell.idle))
  for at, column in allotment.allot(schedule, usage, selected, window, height) {
    stack = column.ranks.sorted_by(rank => {
      booking = schedule.bookings[rank]
      (booking.start, rank >= schedule.running_count, -booking.end, rank)
    })

    for row, rank in stack { rows[row][at] = :job(rank) }
    for row in height - column.down..height { rows[row][at] = :down }
  }

  Chart { window, rows }
}
