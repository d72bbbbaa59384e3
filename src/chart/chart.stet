// Lays a schedule out on a grid of cells, with time running across and the machines stacked up.
//
// The chart is made by five modules, in this order:
// 1. window.stet chooses the time in view, and says which columns a period falls in.
// 2. usage.stet says how many machines are in use at each time.
// 3. allotment.stet decides how many cells of each column go to each job and to shutdowns.
// 4. This one chooses the rows for those cells.
// 5. ../view/chart_view.stet draws them, with their colors, names and scales.
import ../schedule { Schedule }
import ./allotment { Column, Survey }
import ./window { Window }

pub type Cell = idle | down | job(Size)

// The rows go from the lowest machines up.
pub type Chart { pub readonly window: Window, pub readonly rows: List<List<Cell>> }

// The allotment says how many cells everything has in each column, and this only chooses the rows.
pub fn Chart.new(
  schedule: Schedule,
  survey: Survey,
  selected: Size,
  window: Window,
  height: Size,
) -> Chart {
  require height > 0 and window.columns > 0

  columns = allotment.allot(schedule, survey, selected, window, height)
  var chart = Chart { window, rows: List.filled(height, List.filled(window.columns, Cell.idle)) }

  // Of those that start together, the longest go first, which leaves the idle rows in one piece.
  shapes = shapes_of(columns).sorted_by(
    shape => (
      not schedule.jobs[shape.position].is_running(),
      shape.parts[0].column,
      -schedule.bookings[shape.position].end,
    )
  )
  for shape in shapes {
    if schedule.jobs[shape.position].is_running() {
      chart.stack(shape)
    } else if chart.best_base(shape) is some(base) {
      for part in shape.parts {
        for row in base..base + part.height { chart.rows[row][part.column] = :job(shape.position) }
      }
    } else {
      chart.squeeze_in(shape)
    }
  }

  for at, column in columns {
    chart.paint(at, chart.idle_rows(at).last_items(column.down), :down)
  }

  chart
}

// The cells that a job has in one column.
type Part { column: Size, height: Size }

// A job that's seen, with its parts from left to right.
type Shape { position: Size, parts: List<Part> }

fn shapes_of(columns: [Column]) -> List<Shape> {
  var parts = Map<Size, List<Part>>()
  for at, column in columns {
    for same in column.positions.sorted().chunks_by(position => position) {
      parts.get_or_insert(same[0], []).push(Part { column: at, height: same.size })
    }
  }

  parts.map((position, own) => Shape { position, parts: own })
}

// A row above or below the chart isn't idle.
fn Chart.is_idle(self, row: Int, column: Size) -> Bool {
  @rows.get(row) is some(cells) and cells[column] is :idle
}

fn Chart.idle_rows(self, column: Size) -> List<Int> {
  List.filled_by(@rows.size, row => row).filter(row => @is_idle(row, column))
}

fn Chart.paint(edit self, column: Size, rows: [Int], cell: Cell) {
  for row in rows { @rows[row][column] = cell }
}

fn Chart.stack(edit self, shape: Shape) {
  for part in shape.parts {
    @paint(part.column, @idle_rows(part.column)[..part.height], :job(shape.position))
  }
}

// Finds a row that the whole job can stand on. It's best where the job leaves the least idle space
// just above and below it, so that later jobs fit too, and after that the lowest.
fn Chart.best_base(self, shape: Shape) -> Int? {
  @idle_rows(shape.parts[0].column)
    .filter(base => shape.parts.all(part => @is_clear(base, part)))
    .min_by(
      base => shape.parts.sum(
        part => [base - 1, base + part.height].count(row => @is_idle(row, part.column))
      )
    )
}

fn Chart.is_clear(self, base: Int, part: Part) -> Bool {
  for row in base..base + part.height {
    if not @is_idle(row, part.column) { return false }
  }

  true
}

// Fits a job around the others, a column at a time. It takes rows that are together if it can, and
// after that, those that it had in the column before.
fn Chart.squeeze_in(edit self, shape: Shape) {
  var before = List<Int>()
  for part in shape.parts {
    idle = @idle_rows(part.column)
    choices = List.filled_by(idle.size - part.height + 1, at => copy idle[at..at + part.height])
    before = choices.min_by(
      rows => (not @is_clear(rows[0], part), rows.count(row => not before.has(row)))
    ) else panic("a column has room for all that's allotted to it")
    @paint(part.column, before, :job(shape.position))
  }
}
