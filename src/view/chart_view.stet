// Draws the chart, with its scales of machines and time.
import extra/term_ui as ui
import extra/tui { Frame, Run, Style }
import ../app { App }
import ../chart/chart { Cell, Chart }
import ../chart/window { Window }
import ../report { change_at, loaded_start }
import ../times { Calendar, day, hour }
import ./look { heading, muted, wide_screen }

pub fn show(app: App, columns: Size) {
  window = window_for(app, columns) else return
  date = app.calendar.date_text(window.start)
  has_running_jobs = app.rehearsal.loaded.has_running_jobs()

  // At 80 columns, the legend only has room to name running jobs beside a shorter title.
  title = if has_running_jobs and columns < wide_screen { "From" } else { "Machines from" }
  heading("{title} {date}", legend: legend(has_running_jobs))
  ui.canvas(height: :weighted(3), (edit frame) => draw(edit frame, app))
}

// Neighbors often have the same role, so each role has two shades to tell them apart. The
// numbers are from the terminal's 256 colors.
table Role | label: Str  | edge: Str | ink: u8 | shades: (u8, u8) {
  selected | "selected"  | "▶"       | 231     | (26, 26)
  running  | "» running" | "»"       | 16      | (183, 176)
  in_gap   | "gap"       | "▏"       | 16      | (222, 179)
  later    | "later"     | "▏"       | 16      | (210, 174)
  sooner   | "sooner"    | "▏"       | 16      | (114, 151)
  usual    | ""          | "▏"       | 16      | (250, 146)
}

fn Role.style(self, is_second_shade: Bool = false) -> Style {
  shade = if is_second_shade { @shades.1 } else { @shades.0 }
  Style { color: :numbered(@ink), background: :numbered(shade) }
}

fn role_of(app: App, position: Size) -> Role {
  require position < app.rehearsal.current.jobs.size

  // No job is marked as paying unless it's delayed, and none that's delayed is marked as gaining.
  spec now = app.rehearsal.current.start_of(position)
  spec was = loaded_start(app.rehearsal, position)
  claim (result is :selected) == (position == app.selected)
  claim (result is :running)
    == (position != app.selected and app.rehearsal.current.jobs[position].is_running())
  claim (result is :later) == (position != app.selected and now > was)
  claim (result is :sooner) == (position != app.selected and now < was)
  claim (result is :in_gap)
    == (position != app.selected
      and now == was
      and not app.rehearsal.current.jobs[position].is_running()
      and any above in app.rehearsal.current.bookings[..position] { above.start > now })

  delay = change_at(app.rehearsal, position).delay()
  if position == app.selected { return :selected }
  if app.rehearsal.current.jobs[position].is_running() { return :running }
  if delay > 0 { return :later }
  if delay < 0 { return :sooner }
  if app.report.gap_fillers[position] { :in_gap } else { :usual }
}

fn legend(has_running_jobs: Bool) -> List<Run> {
  Role.all
      .filter(role => role is not :usual and (has_running_jobs or role is not :running))
      .map(role => Run { text: " {role.label} ", style: role.style() })
    + [Run { text: " ░ shutdown ", style: muted }]
}

// The columns on the left that the scale of machines takes.
fn margin(app: App) -> Size { "{app.rehearsal.current.cluster.machines}".size + 2 }

// This is none if a frame so wide has no room for a chart.
pub fn window_for(app: App, frame_columns: Size) -> Window? {
  if frame_columns <= margin(app) { return none }
  focus = app.rehearsal.current.bookings[app.selected].start
  Window.new(app.report.end, frame_columns - margin(app), app.zoom, focus)
}

fn draw(edit frame: Frame, app: App) {
  window = window_for(app, frame.columns) else return
  if frame.rows < 2 { return }

  (left, height) = (margin(app), frame.rows - 1)
  schedule = app.rehearsal.current
  chart = Chart.new(schedule, app.report.chart_survey, app.selected, window, height)
  strips = strips_of(chart)
  names = widest_strips(strips)
  for at, strip in strips {
    run = strip_run(app, strip, names.has(at))
    frame.put(left + strip.column, height - 1 - strip.row, run.text, run.style)
  }

  frame.put(1, height - 1, "0".pad_start(left - 2), muted)
  frame.put(1, 0, "{schedule.cluster.machines}", muted)
  for minute in ticks(app.calendar, window) {
    label = "▏{app.calendar.tick_text(minute)}"
    column = left + window.edge(minute)
    if column + label.char_count() <= frame.columns { frame.put(column, height, label, muted) }
  }
}

// Cells that are side by side in a row, and the same.
type Strip { cell: Cell, row: Size, column: Size, width: Size, is_bottom: Bool }

// The top row comes first.
fn strips_of(chart: Chart) -> List<Strip> {
  var strips = List<Strip>()
  for row, cells in reverse chart.rows {
    var column = 0
    for same in cells.chunks_by(cell => cell) {
      is_bottom = row == 0 or not chart.rows[row - 1][column..column + same.size].has(same[0])
      strips.push(Strip { cell: same[0], row, column, width: same.size, is_bottom })
      column += same.size
    }
  }

  strips
}

// Returns the index of each job's widest strip, which is where its name goes.
fn widest_strips(strips: [Strip]) -> Set<Int> {
  var widest = Map<Int, Int>()
  for at, strip in strips {
    :job(position) = strip.cell else continue
    edit best = widest.get_or_insert(position, at)
    if strip.width > strips[best].width { best = at }
  }

  Set.of(widest.values())
}

// A job's left and bottom edges are drawn, so that it can be made out without color.
fn strip_run(app: App, strip: Strip, has_name: Bool) -> Run {
  match strip.cell {
    :idle => Run { text: "·".repeat(strip.width), style: muted }
    :down => Run { text: "░".repeat(strip.width), style: muted }
    :job(position) => {
      role = role_of(app, position)
      name = if has_name and strip.width > 2 {
        app.rehearsal.current.jobs[position].name
      } else {
        ""
      }

      text = tui.truncate("{role.edge}{name}", strip.width)
      style = role.style(is_second_shade: app.rehearsal.loaded_positions[position] % 2 == 1)
      Run {
        text: text + " ".repeat(strip.width - tui.display_width(text)),
        style: Style { ..style, underline: strip.is_bottom },
      }
    }
  }
}

// A date and the space after it.
const tick_columns = 12

const tick_intervals = [15, 30, hour, 2 * hour, 3 * hour, 4 * hour, 6 * hour, 8 * hour, 12 * hour]

// Returns the round times in the window that are to be labeled.
fn ticks(calendar: Calendar, window: Window) -> List<Int> {
  least = tick_columns * window.minutes_per_column
  interval = tick_intervals.first_where(each => each >= least) else least.round_up(day)
  since_midnight = calendar.minute_of_day(window.start)
  first = window.start - since_midnight + since_midnight.round_up(min(interval, day))

  var minutes = List<Int>()
  for minute in first..min(window.end(), calendar.last_minute() + 1) by interval {
    minutes.push(minute)
  }

  minutes
}
