// Loads a file, presses keys, and reads the chart that the staff would then see.
import time
import ../app { App }
import ../chart/chart { Cell, Chart }
import ../queues { busy_queue, queue_of }
import ../times { hour }
import ./chart_view
import ./driver { Driver, down, end, frame_after, screen_after }

type DrawnChart { app: App, chart: Chart, lines: List<Text> }

// `queue_of` gives a cluster 64 machines, so the scale of machines takes four columns.
const margin = 4

fn chart_after(keys: Str, lines_of_file: Str, columns: Size = 80, rows: Size = 24) -> DrawnChart {
  var driver = Driver.new(queue_of(lines_of_file), columns, rows)
  lines: List<Text> = driver.press(keys).text().lines().map(line => "{line}")
  app = driver.app

  // The screen doesn't say whose each cell is, so the chart is laid out again and compared with it.
  // Its heading and its scale of time are the other two lines above the queue.
  height = (lines.find_where(line => line.contains("Rank")) else panic("the queue is drawn")) - 2
  window = chart_view.window_for(app, columns) else panic("there's room")
  chart = Chart.new(app.rehearsal.current, app.report.chart_survey, app.selected, window, height)
  for row, cells in chart.rows {
    drawn = lines[height - row].pad_end(columns).char_list()[margin..]
    expect drawn.map(char => char == '·') == cells.map(cell => cell is :idle)
    expect drawn.map(char => char == '░') == cells.map(cell => cell is :down)
  }

  DrawnChart { app, chart, lines }
}

// Its cells, from the lowest up.
fn DrawnChart.column(self, column: Size) -> List<Cell> { @chart.rows.map(row => row[column]) }

fn count(cells: [Cell], wanted: Cell) -> Int { cells.count(cell => cell == wanted) }

// Times are given in hours since midnight on Monday, so 28 is Tue 04:00.
fn minute_at(hours: Int) -> Int { (hours - 8) * hour }

fn DrawnChart.column_at(self, hours: Int) -> List<Cell> {
  @column((minute_at(hours) - @chart.window.start) / @chart.window.minutes_per_column)
}

// The columns in view that are wholly between two minutes.
fn DrawnChart.columns_within(self, from: Int, to: Int) -> List<List<Cell>> {
  window = @chart.window
  var columns = List<List<Cell>>()
  for at in 0..window.columns {
    start = window.start + at * window.minutes_per_column
    if from <= start and start + window.minutes_per_column <= to { columns.push(@column(at)) }
  }

  expect not columns.is_empty()
  columns
}

fn DrawnChart.between(self, from_hours: Int, to_hours: Int) -> List<List<Cell>> {
  @columns_within(minute_at(from_hours), minute_at(to_hours))
}

fn DrawnChart.position(self, name: Str) -> Size {
  @app.rehearsal.current.jobs.find_where(job => job.name == name) else panic("it's in the file")
}

fn DrawnChart.job(self, name: Str) -> Cell { :job(@position(name)) }

fn DrawnChart.shows_every_job(self) -> Bool {
  @app.rehearsal.current.jobs.all(job => @chart.rows.flatten().has(@job(job.name)))
}

fn chart_text_after(keys: Str) -> Text {
  lines = frame_after(keys, columns: 51).text().lines().map(line => "{line.trim_end()}")
  lines[..7].join("\n")
}

const five_jobs = "job ocean ann 32 10h; job genome bob 20 3h; job mesh cy 12 4h; "
  + "job quake di 16 11h; job render ed 16 8h"

fn nightly_shutdowns() -> Text {
  first_night = time.parse("2027-01-12T03:00:00Z") else panic("that's a time")
  shutdowns =
    List.filled_by(90, night => "shutdown {time.date(first_night + 24h * night)} 03:00 15m")
  (shutdowns + List.filled_by(80, at => "job j{at} ann 64 20h")).join(";")
}

test "five large jobs are all seen, whichever is selected" {
  shown = chart_after(down.repeat(each(0..5)), five_jobs, columns: each(80, 120))
  expect shown.shows_every_job()
  for cells in shown.between(13, 17) {
    expect count(cells, shown.job("ocean")) is 2 | 3
    expect count(cells, shown.job("quake")) is 1 | 2
    expect count(cells, shown.job("render")) is 1 | 2
    expect count(cells, :idle) == 0
  }
}

test "a job isn't left out in favor of a smaller one" {
  shown = chart_after("", "job ocean ann 32 5h; job genome bob 12 4h; job probe cy 4 4h")
  for cells in shown.between(9, 11) {
    expect count(cells, shown.job("genome")) == 1
    expect count(cells, shown.job("ocean")) is 2 | 3
    expect count(cells, :idle) >= 1
  }
}

test "of two small jobs of one size, the shorter is left out" {
  shown = chart_after("", "job ocean ann 51 76h; job brief bob 4 20h; job long cy 4 60h")
  expect shown.chart.window.minutes_per_column == hour
  for column in 0..76 {
    expect ["ocean", "long", "brief"].map(name => count(shown.column(column), shown.job(name)))
      == [4, if column < 60 { 1 } else { 0 }, 0]
  }
}

test "selecting a small job leaves the large ones on the chart" {
  file = "job ocean ann 32 11h; job genome bob 16 7h; job probe cy 2 8h"
  shown = chart_after(end, file)
  for cells in shown.between(9, 14) {
    expect ["ocean", "genome", "probe"].map(name => count(cells, shown.job(name))) == [2, 1, 1]
    expect count(cells, :idle) == 1
  }

  expect chart_after(end, file, rows: 30).shows_every_job()
}

test "a small job doesn't grow when it's selected" {
  shown = chart_after(
    end,
    "job a ann 40 3h; job b ann 48 9h; job c ann 48 7h; job d ann 2 10h; job e ann 12 6h; "
      + "job f ann 8 5h; job g ann 8 4h",
  )
  bookings = shown.app.rehearsal.current.bookings
  g = bookings[shown.position("g")]
  expect (g.start, g.end) == (minute_at(18), minute_at(22))
  for column in 0..76 { expect count(shown.column(column), shown.job("g")) <= 1 }
  for name in ["b", "c"] {
    booking = bookings[shown.position(name)]
    for cells in shown.columns_within(booking.start, booking.end) {
      expect count(cells, shown.job(name)) is 3 | 4
    }
  }
}

test "many small jobs don't hide a large gap" {
  small_jobs = List.filled_by(200, at => "job s{at} ann 1 {at % 12 + 1}h").join(";")
  shown = chart_after(end, "{small_jobs}; job big bob 64 4h; job mid cy 40 12h")
  expect count(shown.column_at(28), :idle) is 2 | 3
  expect count(shown.column_at(30), :idle) is 3 | 4
  expect count(shown.column_at(32), :idle) is 4 | 5
  expect shown.lines.any(line => line.contains("with a limit of 6h it starts Tue 12 Jan 05:00"))
}

test "running jobs keep their rows, below a small job that's selected" {
  shown = chart_after(
    each("", "+"),
    "running ocean ann 32 11h 2027-01-11 07:00; running genome bob 16 8h 2027-01-11 07:00; "
      + "job probe cy 2 8h",
  )
  (ocean, genome, probe) = (shown.job("ocean"), shown.job("genome"), shown.job("probe"))
  for cells in shown.between(9, 14) {
    expect cells.filter(cell => cell is not :idle) == [ocean, ocean, genome, probe]
  }

  for name in ["»ocean", "»genome", "▶probe"] {
    expect shown.lines.any(line => line.contains(name))
  }
}

test "a short shutdown that lies across two columns takes one cell, in the one with its middle" {
  (start, drawn_from) = each(("18:50", 19), ("18:40", 18))
  shown = chart_after("", "shutdown 2027-01-11 {start} 30m; job a ann 64 10h; job b bob 64 64h40m")
  expect shown.chart.window.minutes_per_column == hour
  expect count(shown.chart.rows.flatten(), :down) == 1
  expect shown.column_at(drawn_from).has(:down)
}

test "a shutdown that's already over delays nothing, and isn't drawn" {
  shown = chart_after("", "shutdown 2026-01-11 12:00 6h; job ocean ann 64 8h")
  expect shown.lines.any(line => line.contains("ocean") and line.contains("Mon 11 Jan 08:00"))
  expect not shown.chart.rows.flatten().has(:down)
}

test "nightly shutdowns take a cell of each column, and jobs fill most of the rest" {
  shown = chart_after("", nightly_shutdowns())
  for column in 0..76 { expect count(shown.column(column), :down) == 1 }
  expect shown.chart.rows.flatten().count(cell => cell is :job(_)) > 76 * 4 * 3 / 4
}

test "a nightly shutdown takes every row once a column is shorter than it" {
  shown = chart_after("+++++++", nightly_shutdowns())
  expect shown.chart.window.minutes_per_column == 12
  first = shown.chart.rows[0].find(:job(shown.app.selected)) else panic("it's seen")
  expect count(shown.column(first - 1), :down) == 5
}

test "the chart shows a small job in its gap, and is redrawn after a move" {
  expect chart_text_after("") == """
    ─ Machines from Mon 11 Jan 08:00 ──────────────────
     4 ▏qui…····▏wide         ·························
       ▶first   ▏             ·························
       ▶        ▏             ·························
       ▶        ▏             ·························
     0 ▶        ▏             ▏long                  ··
            ▏09:00       ▏12:00        ▏15:00
    """
  expect chart_text_after(down + "t") == """
    ─ Machines from Mon 11 Jan 08:00 ──────────────────
     4 ▶wide         ▏first   ·························
       ▶             ▏        ·························
       ▶             ▏        ·························
       ▶             ▏        ▏qui…····················
     0 ▶             ▏long                  ···········
            ▏09:00       ▏12:00        ▏15:00
    """
}

test "the chart zooms in on the selected job, and back out" {
  expect chart_text_after(down + down + "++").contains("Machines from Mon 11 Jan 12:12")
  expect chart_text_after("-+-") == chart_text_after("")
  expect chart_text_after("++++++++++----") == chart_text_after("")
}

test "the chart colors the jobs that pay as its legend colors later, and those that gain as sooner" {
  runs = frame_after(down + "t").runs().flat_map(row => row)
  (label, name) = each((" later ", "▏first"), (" sooner ", "▏long"))
  key = runs.first_where(run => run.text == label) else panic("it's in the legend")
  job = runs.first_where(run => run.text.starts_with(name)) else panic("it's on the chart")
  expect job.style.background == key.style.background
}

test "the chart draws running jobs from now, in a look that the legend names at any width" {
  frame = frame_after("", busy_queue, columns: each(80, 99, 100))
  expect frame.text().lines()[0].contains("selected  » running  gap  later  sooner  ░ shutdown")
  expect frame.text().lines()[0].contains("rom Mon 11 Jan 08:00")

  // The scale of machines takes four columns.
  for name in ["»ocean", "»geno"] {
    expect frame.text().lines().any(line => line[4..].starts_with(name))
  }
}

test "the legend has no running jobs unless the file does" {
  expect not screen_after("").contains("running")
}
