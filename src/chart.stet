// Lays a schedule out on a grid of cells, with time running across and the machines stacked up.
import ./packing { Block }
import ./schedule { Schedule }

// The part of time that's shown.
pub data Window { start: Int, minutes_per_column: Int, columns: Size }

// Shows everything up to `end` at a zoom of 0, and about half as much at each zoom after that.
// The minute `focus` is kept in view, a quarter of the way across where there's a choice.
pub fn Window.new(end: Int, columns: Size, zoom: Size, focus: Int) -> Window {
  require 0 <= focus < end and columns > 0
  claim result.start <= focus < result.start + result.minutes_per_column * columns
  claim if zoom == 0 {
    result.start == 0 and result.minutes_per_column * columns >= end
  }

  var minutes_per_column = end.ceil_div(columns)
  for _ in 0..zoom { minutes_per_column = minutes_per_column.ceil_div(2) }
  length = minutes_per_column * columns
  Window { start: max(0, min(focus - length / 4, end - length)), minutes_per_column, columns }
}

pub fn Window.end(self) -> Int { @start + @minutes_per_column * @columns }

// The edge between two columns that's nearest to this minute. It may be outside the window.
pub fn Window.edge(self, minute: Int) -> Int {
  (minute - @start + @minutes_per_column / 2).floor_div(@minutes_per_column)
}

// The columns that a period is drawn in, or none if it's outside the window. Its ends go to the
// nearest edges, and if that leaves it no column, it gets the one that holds its middle.
fn Window.nearest(self, start: Int, end: Int) -> Extent? {
  (from, to) = (max(start, @start), min(end, @end()))
  if from >= to { return none }
  if @edge(from) < @edge(to) { return Extent { first: @edge(from), end: @edge(to) } }

  middle = ((from + to) / 2 - @start) / @minutes_per_column
  Extent { first: middle, end: middle + 1 }
}

pub type Cell = idle | down | job(Size)

// Some columns or rows, from `first` up to but not including `end`.
type Extent { first: Int, end: Int }

fn Extent.is_empty(self) -> Bool { @first == @end }

// Cuts it to `count` cells, and gives it one if it was too small to have any.
fn Extent.shown_in(self, count: Size) -> Extent {
  first = @first.clamp(0, count - 1)
  Extent { first, end: @end.clamp(first + 1, count) }
}

// The rows go from the lowest machines up.
pub type Chart { pub readonly window: Window, pub readonly rows: List<List<Cell>> }

// Every edge is rounded to the nearest cell. A job that this leaves with no cells gets one if it's
// idle there. Shutdowns and the selected job always get one.
pub fn Chart.new(
  schedule: Schedule,
  blocks: [Block],
  selected: Size,
  window: Window,
  height: Size,
) -> Chart {
  require height > 0 and window.columns > 0

  var chart = Chart { window, rows: List.filled(height, List.filled(window.columns, Cell.idle)) }
  shapes = blocks.filter_map(block => chart.shape_of(schedule, block))
  for shape in shapes { chart.paint(shape, only_if_idle: shape.is_too_small()) }

  selected_shapes = shapes.filter(shape => shape.cell == :job(selected))
  for shape in selected_shapes { chart.paint(shape) }

  for shutdown in schedule.cluster.shutdowns {
    columns = window.nearest(shutdown.start, shutdown.end) else continue
    is_short = shutdown.end - shutdown.start < window.minutes_per_column
    rows = Extent { first: if is_short { height - 1 } else { 0 }, end: height }
    chart.paint(Shape { cell: :down, columns, rows })
  }

  // If shutdowns have covered all of the selected job, it takes back just the lowest row.
  if not chart.rows.any(row => row.has(:job(selected))) and selected_shapes.first() is some(shape) {
    chart.paint(Shape { ..shape, rows: Extent { first: 0, end: 1 } })
  }

  chart
}

type Shape { cell: Cell, columns: Extent, rows: Extent }

fn Shape.is_too_small(self) -> Bool { @columns.is_empty() or @rows.is_empty() }

fn Chart.shape_of(self, schedule: Schedule, block: Block) -> Shape? {
  booking = schedule.bookings[block.rank]
  columns = try @columns_of(booking.start, booking.end)
  machines = schedule.cluster.machines
  rows = Extent {
    first: @row_edge(block.band.low, machines),
    end: @row_edge(block.band.high, machines),
  }

  Shape { cell: :job(block.rank), columns, rows }
}

// This is none for a period that's outside the window.
fn Chart.columns_of(self, start: Int, end: Int) -> Extent? {
  if end <= @window.start or start >= @window.end() { return none }
  Extent {
    first: @window.edge(max(start, @window.start)),
    end: @window.edge(min(end, @window.end())),
  }
}

fn Chart.row_edge(self, machine: Int, machines: Int) -> Int {
  machine.mul_div(@rows.size, machines, :half_up) else panic("a machine is within the cluster")
}

fn Chart.paint(edit self, shape: Shape, only_if_idle: Bool = false) {
  rows = shape.rows.shown_in(@rows.size)
  columns = shape.columns.shown_in(@window.columns)
  for edit row in @rows[rows.first..rows.end] {
    for edit cell in row[columns.first..columns.end] {
      if cell is :idle or not only_if_idle { cell = shape.cell }
    }
  }
}
