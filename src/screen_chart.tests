// Loads a file, presses keys, and reads the chart that the staff would then see.
import time
import extra/term_ui as ui
import ./app { App }
import ./chart { Cell, Chart }
import ./chart_view
import ./queue_file
import ./view

type Screen { app: App, chart: Chart, lines: List<Text> }

// Every cluster here has 64 machines, so the scale of machines takes four columns.
const margin = 4

fn screen_after(keys: Str, lines_of_file: Str, columns: Size = 80, rows: Size = 24) -> Screen {
  file = "machines 64\nnow 2027-01-11 08:00\n{lines_of_file.replace(";", "\n")}"
  var app = App.new(queue_file.parse(file)), session = ui.Session.new((columns, rows))
  session.send_keys(keys, uses_alt: false)
  frame = session.render((edit provider) => with ui.View = edit provider { view.show(edit app) })
  lines: List<Text> = frame.text().lines().map(line => "{line}")

  // The screen doesn't say whose each cell is, so the chart is laid out again and compared with it.
  // Its heading and its scale of time are the other two lines above the queue.
  height = (lines.find_where(line => line.contains("Rank")) else panic("the queue is drawn")) - 2
  window = chart_view.window_for(app, columns) else panic("there's room")
  chart = Chart.new(app.rehearsal.current, app.report.blocks, app.selected, window, height)
  for row, cells in chart.rows {
    drawn = lines[height - row].pad_end(columns).char_list()[margin..]
    expect drawn.map(char => char == '·') == cells.map(cell => cell is :idle)
    expect drawn.map(char => char == '░') == cells.map(cell => cell is :down)
  }

  Screen { app, chart, lines }
}

// Its cells, from the lowest up.
fn Screen.column(self, column: Size) -> List<Cell> { @chart.rows.map(row => row[column]) }

fn count(cells: [Cell], wanted: Cell) -> Int { cells.count(cell => cell == wanted) }

fn nightly_shutdowns() -> Text {
  first_night = time.parse("2027-01-12T03:00:00Z") else panic("that's a time")
  shutdowns =
    List.filled_by(90, night => "shutdown {time.date(first_night + 24h * night)} 03:00 15m")
  (shutdowns + List.filled_by(80, at => "job j{at} ann 64 20h")).join(";")
}

test "nightly shutdowns take a cell of each column, and jobs fill most of the rest" {
  screen = screen_after("", nightly_shutdowns())
  for column in 0..76 { expect count(screen.column(column), :down) == 1 }
  expect screen.chart.rows.flatten().count(cell => cell is :job(_)) > 76 * 4 * 3 / 4
}

test "a nightly shutdown takes every row once a column is shorter than it" {
  screen = screen_after("+++++++", nightly_shutdowns())
  expect screen.chart.window.minutes_per_column == 12
  first = screen.chart.rows[0].find(:job(screen.app.selected)) else panic("it's seen")
  expect count(screen.column(first - 1), :down) == 5
}
