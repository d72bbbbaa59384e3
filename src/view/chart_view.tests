import extra/tui { Color }
import ../cluster
import ../model { Sample, starts_by_name }

// What a person would call a background, worked out from the terminal's cube of 6 by 6 by 6 colors.
fn hue(color: Color) -> Text {
  :numbered(number) = color else return "none"
  if number >= 232 { return "gray" }

  (red, green, blue) = ((number - 16) / 36, (number - 16) / 6 % 6, (number - 16) % 6)
  if red > green and green == blue { return "red" }
  if green > red and red == blue { return "green" }
  if red > green and green > blue { return "amber" }
  if min(red, blue) > green { return "violet" }
  if blue > red + 1 { "blue" } else { "gray" }
}

fn frame_of(app: App, columns: Int, rows: Int) -> Frame {
  var frame = Frame.new((columns, rows))
  draw(edit frame, app)
  frame
}

// Describes each cell, from the top row down: a job's by its hue, and any other by its character.
fn looks_of(frame: Frame) -> List<List<Text>> {
  frame.runs().map(runs => runs.flat_map(run => run.text.char_list().map(char => {
    if run.style.background is :usual { "{char}" } else { hue(run.style.background) }
  })))
}

test "the legend gives later in red, sooner in green, a gap in amber and the selection in blue" {
  expect legend(false).map(run => "{run.text.trim()}: {hue(run.style.background)}")
    == ["selected: blue", "gap: amber", "later: red", "sooner: green", "░ shutdown: none"]
}

test "the legend gives running jobs in violet, if the file has any" {
  expect legend(true).map(run => "{run.text.trim()}: {hue(run.style.background)}")[1]
    == "» running: violet"
}

test "a role's second shade is another of the same hue" {
  role = each(Role.running, :in_gap, :later, :sooner, :usual)
  (first, second) = (role.style().background, role.style(is_second_shade: true).background)
  expect first != second and hue(first) == hue(second)
}

// What the model says that the five machines look like in this minute, in no particular order.
fn expected_looks(sample: Sample, jobs: [cluster.Job], selected: Size, minute: Int) -> List<Text> {
  if sample.cluster().shutdowns.any(shutdown => shutdown.start <= minute < shutdown.end) {
    return List.filled(5, "░")
  }

  loaded = starts_by_name(sample.cluster(), sample.jobs())
  starts = model.starts(sample.cluster(), jobs)
  var looks = List<Text>()
  for position, job in jobs {
    start = starts[position]
    if minute < start or minute >= start + job.limit { continue }
    look = if position == selected {
      "blue"
    } else if job.started is not none {
      "violet"
    } else if start != loaded[job.name] {
      if start > loaded[job.name] { "red" } else { "green" }
    } else {
      if starts[..position].any(above => above > start) { "amber" } else { "gray" }
    }

    looks.grow_by(job.machines, look)
  }

  looks.grow_to(5, "·")
  looks
}

test "with a cell for each machine and minute, the chart shows just what the model does" (
  sample: Sample,
  rushed: u8,
  selected: u8,
) {
  if sample.requests.is_empty() { return }

  var app = App.new(sample.queue())
  app.go_to(rushed % sample.jobs().size)
  app.rush()
  app.go_to(selected % sample.jobs().size)
  for _ in 0..10 { app.zoom_in() }

  // The scale of machines takes three columns, and that of time the last row.
  window = window_for(app, 33) else panic("there's room")
  rows = looks_of(frame_of(app, 33, 6))[..5]
  expect window.minutes_per_column == 1
  expect rows.any(row => row.has("blue"))
  for column in 0..30 {
    expect rows.map(row => row[3 + column]).sorted()
      == expected_looks(sample, app.rehearsal.current.jobs, app.selected, window.start + column)
        .sorted()
  }
}

test "neighbors differ in shade, and a job's bottom edge is underlined" {
  sample = Sample { requests: [(5, 12), (5, 12), (5, 12)], shutdowns: [] }
  rows = frame_of(App.new(sample.queue()), 39, 3).runs()[..2]
  (top, bottom) = (rows[0].last_items(2), rows[1].last_items(2))
  expect top.map(run => "{run.text.trim()}") == ["▏job1", "▏job2"]
  expect top[0].style.background != top[1].style.background
  expect top.all(run => not run.style.underline) and bottom.all(run => run.style.underline)
}

test "a job's name goes in its widest strip" {
  strips =
    [2, 5, 3].map(width => Strip { cell: :job(7), row: 0, column: 0, width, is_bottom: true })
  expect widest_strips(strips) == Set.of([1])
}

test "the scale marks round times in the window, with room for each label" (
  start: u16,
  scale: u16,
) {
  calendar = Sample { requests: [], shutdowns: [] }.queue().calendar
  window = Window { start, minutes_per_column: Int(scale) + 1, columns: 80 }
  minutes = ticks(calendar, window)
  expect minutes.size >= 2 and minutes.all(minute => window.start <= minute < window.end())

  // The calendar begins at midnight.
  interval = minutes[1] - minutes[0]
  expect interval >= "▏Mon 11 Jan ".char_count() * window.minutes_per_column
  expect interval % 15 == 0 and (day % interval == 0 or interval % day == 0)
  expect minutes.all(minute => minute % min(interval, day) == 0)
}
