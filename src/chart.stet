// Lays a schedule out on a grid of cells, with time running across and the machines stacked up.
import ./packing { Block }
import ./schedule { Schedule }
import ./window { Extent, Window }

pub type Cell = idle | down | job(Size)

// The rows go from the lowest machines up.
pub type Chart { pub readonly window: Window, pub readonly rows: List<List<Cell>> }

// Every edge is rounded to the nearest cell. A job that this leaves with no cells gets one if it's
// idle there. Shutdowns and the selected job always get one.
pub fn Chart.new(
  schedule: Schedule,
  blocks: [Block],
  selected: Size,
  window: Window,
  height: Size,
) -> Chart {
  require height > 0 and window.columns > 0

  var chart = Chart { window, rows: List.filled(height, List.filled(window.columns, Cell.idle)) }
  shapes = blocks.filter_map(block => chart.shape_of(schedule, block))
  for shape in shapes { chart.paint(shape, only_if_idle: shape.is_too_small()) }

  selected_shapes = shapes.filter(shape => shape.cell == :job(selected))
  for shape in selected_shapes { chart.paint(shape) }

  for shutdown in schedule.cluster.shutdowns {
    columns = window.nearest(shutdown.start, shutdown.end) else continue
    is_short = shutdown.end - shutdown.start < window.minutes_per_column
    rows = Extent { first: if is_short { height - 1 } else { 0 }, end: height }
    chart.paint(Shape { cell: :down, columns, rows })
  }

  // If shutdowns have covered all of the selected job, it takes back just the lowest row.
  if not chart.rows.any(row => row.has(:job(selected))) and selected_shapes.first() is some(shape) {
    chart.paint(Shape { ..shape, rows: Extent { first: 0, end: 1 } })
  }

  chart
}

type Shape { cell: Cell, columns: Extent, rows: Extent }

fn Shape.is_too_small(self) -> Bool { @columns.is_empty() or @rows.is_empty() }

fn Chart.shape_of(self, schedule: Schedule, block: Block) -> Shape? {
  booking = schedule.bookings[block.rank]
  columns = try @columns_of(booking.start, booking.end)
  machines = schedule.cluster.machines
  rows = Extent {
    first: @row_edge(block.band.low, machines),
    end: @row_edge(block.band.high, machines),
  }

  Shape { cell: :job(block.rank), columns, rows }
}

// This is none for a period that's outside the window.
fn Chart.columns_of(self, start: Int, end: Int) -> Extent? {
  if end <= @window.start or start >= @window.end() { return none }
  Extent {
    first: @window.edge(max(start, @window.start)),
    end: @window.edge(min(end, @window.end())),
  }
}

fn Chart.row_edge(self, machine: Int, machines: Int) -> Int {
  machine.mul_div(@rows.size, machines, :half_up) else panic("a machine is within the cluster")
}

fn Chart.paint(edit self, shape: Shape, only_if_idle: Bool = false) {
  rows = shape.rows.shown_in(@rows.size)
  columns = shape.columns.shown_in(@window.columns)
  for edit row in @rows[rows.first..rows.end] {
    for edit cell in row[columns.first..columns.end] {
      if cell is :idle or not only_if_idle { cell = shape.cell }
    }
  }
}
