import ../cluster { Booking, Cluster, Job, Shutdown }
import ../model { Sample }
import ../queues { schedule_of }

fn chart_of(
  schedule: Schedule,
  selected: Size,
  columns: Size,
  rows: Size,
  zoom: Size = 0,
) -> Chart {
  end = schedule.bookings.map(booking => booking.end).max() else panic("there's a job")
  window = Window.new(end, columns, zoom, schedule.bookings[selected].start)
  Chart.new(schedule, Survey.new(schedule.bookings), selected, window, rows)
}

// Draws the top row first, with each job as its position.
fn picture(chart: Chart) -> List<Text> {
  chart.rows.reversed().map(
    row => row
      .map(cell => match cell {
        :idle => "."
        :down => "#"
        :job(position) => "{position}"
      })
      .join("")
  )
}

test "a small job is seen in the hole that it fills" {
  schedule = schedule_of(3, [(2, 30), (3, 20), (1, 40), (1, 20)], shutdowns: [(60, 80)])
  expect picture(chart_of(schedule, 0, 12, 3)) == ["33.11.##....", "00011.##....", "00011.##2222"]
}

test "a tiny job takes a cell that's spare, and another job's only while it's selected" {
  schedule = schedule_of(100, [(50, 400), (1, 1), (99, 100), (1, 1)])
  expect picture(chart_of(schedule, 0, 5, 2)) == ["1...2", "00002"]
  expect picture(chart_of(schedule, 3, 5, 2)) == ["3...2", "00002"]
}

test "tiny jobs take no more cells than they fill between them" {
  schedule = schedule_of(100, [(1, 10), (1, 40), (2, 20), (100, 10)])
  expect picture(chart_of(schedule, 3, 5, 3)) == ["....3", "....3", "22113"]
}

test "a job stays on its rows when the one below it ends" {
  schedule = schedule_of(3, [(1, 20), (2, 10), (2, 30), (1, 10)])
  expect picture(chart_of(schedule, 0, 4, 3)) == ["1222", "1222", "003."]
}

test "a job is put where it leaves the idle rows together for the next" {
  schedule = schedule_of(4, [(2, 20), (2, 10), (1, 30), (3, 20)])
  expect picture(chart_of(schedule, 0, 4, 4)) == ["1222", "1.33", "0033", "0033"]
}

test "a job that finds the idle rows apart is split only until they're together" {
  jobs = [(1, 30), (1, 20), (1, 10), (1, 20), (1, 30), (2, 40)]
  expect picture(chart_of(schedule_of(3, jobs), 0, 7, 3)) == ["23355..", "1144455", "0005555"]
}

test "a job keeps one height, though the jobs beside it or the selection change" {
  schedule = schedule_of(64, [(32, 10), (20, 3), (12, 4), (16, 11), (16, 8)])
  expect picture(chart_of(schedule, each(0..5), 14, 5))
    == ["11133333333333", "11133333333333", "222244444444..", "0000000000....", "0000000000...."]
}

test "nothing is drawn of a job or a shutdown that only touches the window's edge" {
  schedule = schedule_of(2, [(1, 40), (1, 10), (2, 10)], shutdowns: [(-9, 0), (40, 50)])
  survey = Survey.new(schedule.bookings)
  from_0 = Window { start: 0, minutes_per_column: 10, columns: 4 }
  from_10 = Window { start: 10, minutes_per_column: 10, columns: 4 }
  expect picture(Chart.new(schedule, survey, 0, from_0, 2)) == ["1...", "0000"]
  expect picture(Chart.new(schedule, survey, 0, from_10, 2)) == ["...#", "000#"]
}

test "a shutdown is seen however short it is" {
  schedule = schedule_of(1, [(1, 200), (1, 199)], shutdowns: [(200, 201)])
  expect picture(chart_of(schedule, 0, 4, 1)) == ["00#1"]
}

test "a short shutdown is still seen when the job that waits for it is selected" {
  schedule = schedule_of(1, [(1, 200), (1, 199)], shutdowns: [(200, 201)])
  expect picture(chart_of(schedule, 1, 4, 1)) == ["00#1"]
}

test "on a chart of one row, a shutdown moves aside for a selected job in its column" {
  schedule = schedule_of(1, [(1, 110), (1, 10), (1, 270)], shutdowns: [(120, 130)])
  expect picture(chart_of(schedule, 0, 4, 1)) == ["0#22"]
  expect picture(chart_of(schedule, 1, 4, 1)) == ["01#2"]
}

test "short shutdowns share a cell of the column that they're in, and a longer one takes them all" {
  schedule = schedule_of(1, [(1, 170), (1, 200)], shutdowns: [(170, 175), (180, 190), (300, 400)])
  expect picture(chart_of(schedule, 0, 6, 3)) == ["0#.#11", "00.#11", "00.#11"]
}

// A sample's five machines would make every job a large one, so these queues have up to 64.
type Amount = Int where 1 <= it <= 64
type Minutes = Int where 1 <= it <= 40
type Start = Int where -10 <= it <= 90
type Requests = List<(Amount, Minutes)> where 1 <= it.size <= 10

// With a single row, a shutdown and the selected job may have only one cell between them, so most
// of the rules need two.
type Rows = Int where 2 <= it <= 6
type Zoom = Int where 0 <= it <= 3

type Scene {
  requests: Requests,
  under_way: List<(Amount, Minutes)>,
  shutdowns: List<(Start, Minutes)>,
  columns: model.Length,
  rows: Rows,
  zoom: Zoom,
}

// A running job that a file would be refused for is left out. Halving makes more of them fit.
fn Scene.schedule(self) -> Schedule {
  shutdowns = @shutdowns.map(((start, length)) => Shutdown { start, end: start + length })
  cluster = Cluster { machines: 64, shutdowns }
  var jobs = List<Job>()
  for (amount, limit) in @under_way {
    job = Job { name: "run", owner: "ann", machines: amount.ceil_div(2), limit, started: 0 }
    is_room = jobs.sum(other => other.machines) + job.machines <= 64
    if is_room and cluster.is_up_until(limit) { jobs.push(job) }
  }

  for (machines, limit) in @requests {
    jobs.push(Job { name: "job", owner: "ann", machines, limit })
  }

  Schedule.new(cluster, jobs)
}

// What's drawn in a column, from the lowest row up, and the time that it stands for.
type Seen { start: Int, end: Int, cells: List<Cell> }

fn Seen.count(self, wanted: Cell) -> Int { @cells.count(cell => cell == wanted) }

// How many of its minutes are in this period.
fn Seen.overlap(self, start: Int, end: Int) -> Int { max(min(end, @end) - max(start, @start), 0) }

fn Scene.seen(self, schedule: Schedule, selected: Size) -> List<Seen> {
  chart = chart_of(schedule, selected, @columns, @rows, @zoom)
  List.filled_by(@columns, column => {
    start = chart.window.start + column * chart.window.minutes_per_column
    cells = chart.rows.map(row => row[column])
    Seen { start, end: start + chart.window.minutes_per_column, cells }
  })
}

// A sample adds a cluster of five machines, and any number of jobs.
fn schedules_of(scene: Scene, sample: Sample) -> List<Schedule> {
  [scene.schedule(), Schedule.new(sample.cluster(), sample.jobs())]
}

type AnyColumns = Int where 1 <= it <= 13

test "the selected job is always seen, even on a chart of one row or one cell" (
  scene: Scene,
  sample: Sample,
  columns: AnyColumns,
) {
  rows = each(1, scene.rows)
  for schedule in schedules_of(scene, sample) {
    for selected in 0..schedule.jobs.size {
      chart = chart_of(schedule, selected, columns, rows, scene.zoom)
      expect chart.rows.any(row => row.has(:job(selected)))
    }
  }
}

test "each shutdown in view is seen, from its start to its end" (scene: Scene, sample: Sample) {
  for schedule in schedules_of(scene, sample) {
    for selected in 0..schedule.jobs.size {
      chart = chart_of(schedule, selected, scene.columns, scene.rows, scene.zoom)
      window = chart.window
      for down in schedule.cluster.shutdowns {
        if down.end <= window.start or down.start >= window.end() { continue }
        expect chart.rows.any(row => row.has(:down))
        for column in max(window.edge(down.start), 0)..min(window.edge(down.end), window.columns) {
          expect chart.rows.any(row => row[column] is :down)
        }
      }
    }
  }
}

test "on one row, each shutdown in view is seen within a column of its place" (scene: Scene) {
  schedule = scene.schedule()
  for selected in 0..schedule.jobs.size {
    chart = chart_of(schedule, selected, scene.columns + 1, 1, scene.zoom)
    window = chart.window
    for down in schedule.cluster.shutdowns {
      if down.end <= window.start or down.start >= window.end() { continue }
      first = (down.start - window.start).floor_div(window.minutes_per_column)
      last = (down.end - 1 - window.start) / window.minutes_per_column
      expect chart.rows[0][max(first - 1, 0)..min(last + 2, window.columns)].has(:down)
    }
  }
}

test "shutdowns are drawn where they are, and take every row only if they last a column" (
  scene: Scene,
) {
  schedule = scene.schedule()
  shutdowns = schedule.cluster.shutdowns
  for selected in 0..schedule.jobs.size {
    columns = scene.seen(schedule, selected)
    for column in columns {
      length = column.end - column.start
      here = shutdowns.filter(down => column.overlap(down.start, down.end) > 0)
      long = here.filter(down => down.end - down.start >= length)
      if here.is_empty() { expect column.count(:down) == 0 }
      if long.is_empty() { expect column.count(:down) <= 1 }
      if long.any(down => column.overlap(down.start, down.end) * 2 > length) {
        // The selected job takes one of the cells only if it has no other.
        is_last_resort = columns.sum(other => other.count(:job(selected))) == 1
        expect column.count(:down)
          == scene.rows - if is_last_resort { column.count(:job(selected)) } else { 0 }
      }
    }

    for down in shutdowns {
      during = columns.filter(column => column.overlap(down.start, down.end) > 0)
      expect during.is_empty() or during.any(column => column.cells.has(:down))
    }
  }
}

fn Seen.job_cells(self) -> Int { @cells.count(cell => cell is :job(_)) }

fn Seen.is_spanned_by(self, booking: Booking) -> Bool {
  booking.start <= @start and @end <= booking.end
}

// The machines in use in each of its minutes.
fn Seen.usage(self, bookings: [Booking]) -> List<Int> {
  List.filled_by(
    @end - @start,
    at => bookings
      .filter(booking => booking.start <= @start + at < booking.end)
      .sum(booking => Int(booking.machines)),
  )
}

// A share is a number of 64ths, so a float holds it exactly.
fn Scene.share(self, machines: Int) -> F64 { F64(machines) / 64.0 * F64(@rows) }

test "whichever job is selected, each has its share of a column, to the row" (scene: Scene) {
  schedule = scene.schedule()
  for selected in 0..schedule.jobs.size {
    for column in scene.seen(schedule, selected) {
      for position, booking in schedule.bookings {
        (cells, share) = (F64(column.count(:job(position))), scene.share(booking.machines))
        expect cells <= share.ceil()
        if column.is_spanned_by(booking) { expect cells >= share.floor() }
        if column.overlap(booking.start, booking.end) == 0 { expect cells == 0.0 }
      }
    }
  }
}

test "no row's worth of idle machines is hidden, and none of busy ones is shown as idle" (
  scene: Scene,
) {
  schedule = scene.schedule()
  for selected in 0..schedule.jobs.size {
    for column in scene.seen(schedule, selected) {
      shares = column.usage(schedule.bookings).map(machines => scene.share(machines))
      expect shares.any(share => F64(column.job_cells()) <= share.ceil())
      expect shares.any(share => F64(column.job_cells()) >= share.floor())
    }
  }
}

// Whether a job of this size could have had a cell: one that's spare, one that another job could do
// without and still be seen, or that of a smaller job.
fn Scene.has_room(self, column: Seen, bookings: [Booking], selected: Size, machines: Int) -> Bool {
  is_below_peak = column.usage(bookings).any(used => F64(column.job_cells()) < @share(used))
  column.cells.any(cell => match cell {
    :idle => is_below_peak
    :down => false
    :job(position) => {
      other = bookings[position]
      owed = if column.is_spanned_by(other) { @share(other.machines).floor() } else { 0.0 }
      is_smaller = other.machines < machines and position != selected
      F64(column.count(cell)) > if is_smaller or owed > 0.0 { owed } else { 1.0 }
    }
  })
}

test "a job with over half a row is seen where there's room, and the smallest are left out first" (
  scene: Scene,
) {
  schedule = scene.schedule()
  bookings = schedule.bookings
  for selected in 0..bookings.size {
    columns = scene.seen(schedule, selected)
    for position, booking in bookings {
      is_seen = columns.any(column => column.cells.has(:job(position)))
      for column in columns {
        if column.cells.has(:job(position)) { continue }
        if column.is_spanned_by(booking) {
          expect position != selected
          for cell in column.cells {
            :job(other) = cell else continue
            expect other == selected or bookings[other].machines >= booking.machines
          }
        } else if is_seen or column.overlap(booking.start, booking.end) == 0 {
          continue
        }

        if scene.share(booking.machines) > 0.5 {
          expect not scene.has_room(column, bookings, selected, booking.machines)
        }
      }
    }
  }
}

test "running jobs are drawn lowest" (scene: Scene) {
  schedule = scene.schedule()
  for selected in 0..schedule.jobs.size {
    for column in scene.seen(schedule, selected) {
      expect column.cells.is_sorted_by(
        cell => not (cell is :job(position) and schedule.jobs[position].is_running())
      )
    }
  }
}

test "the largest cluster is drawn as a small one is, if its jobs are larger in proportion" (
  scene: Scene,
) {
  (small, scale) = (scene.schedule(), Int.max_value() / 64)
  large = Schedule.new(
    Cluster { ..small.cluster, machines: 64 * scale },
    small.jobs.map(job => Job { ..job, machines: job.machines * scale }),
  )
  expect scene.seen(large, 0) == scene.seen(small, 0)
}
