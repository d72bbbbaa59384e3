// The state of the interface, and what the user can do to it. It knows nothing about the screen.
import ./cluster { Job, Offer, can_all_run, latest_end }
import ./queue_file { Queue }
import ./rehearsal { Rehearsal, has_extra_hour, worst_end }
import ./report {
  Report, are_true_changes, are_true_costs, is_costliest_first, is_longest_first, is_true_loss,
  lists_each_change, report_on,
}
import ./schedule { Schedule, are_gap_fillers }
import ./search { Search, next_match }
import ./times { Calendar, hour }

// Whether the user is holding the selected job, and if so whether they've moved it yet.
type Grip = empty | lifted | moved

// Why a job can't have another hour.
pub type Obstacle = shutdown | end_of_calendar

type Earlier { rehearsal: Frozen<Rehearsal>, selected: Size }

// The state is copied for every key, so whatever grows with the queue is Frozen.
pub type App {
  pub readonly calendar: Calendar,
  pub readonly rehearsal: Frozen<Rehearsal>,
  pub readonly report: Frozen<Report>,
  // The position of the selected job.
  pub readonly selected: Size = 0,
  // How many times the chart's scale has been doubled.
  pub readonly zoom: Size = 0,
  // What's being typed after a /.
  pub search: Search? = none,
  // Why the last key didn't give the selected job another hour, if it asked for one.
  pub refusal: Obstacle? = none,
  grip: Grip = :empty,
  history: List<Earlier> = [],
}
  // The report is never stale, and what it says is true of the queue that's shown.
  claim @report == report_on(@rehearsal)
  claim lists_each_change(@rehearsal, @report.changes)
  claim are_true_changes(@rehearsal, @report.changes) and is_longest_first(@report.changes)
  claim are_true_costs(@rehearsal, @report.costs) and is_costliest_first(@report.costs)
  claim is_true_loss(@rehearsal, @report.work_lost)
  claim are_gap_fillers(@rehearsal.current.bookings, @report.gap_fillers)
  // Whatever changes the queue leaves a way back to it, unless it's a part of the same carry.
  // `show` is only the last step of the other methods.
  claim every method except [undo, show] {
    @rehearsal == old @rehearsal
      or @history == old @history + [Earlier { rehearsal: old @rehearsal, selected: old @selected }]
      or (old @grip is :moved and @history == old @history)
  }
  // Only an undo drops a way back, and nothing records more than one.
  claim every method except [undo] {
    @history == old @history
      or @history == old @history + [Earlier { rehearsal: old @rehearsal, selected: old @selected }]
  }
  // Only a stop takes a job off its machines, and only going back puts one on them again. Only an
  // extra hour or going back changes a running job's limit.
  claim every method except [stop, extend, undo, reset, show] {
    running_jobs(@rehearsal.current) == running_jobs(old @rehearsal.current)
  }
  // No job is off the end of the chart.
  claim every booking in @rehearsal.current.bookings { booking.end <= @report.end }
  // However the jobs are rearranged, they end on a date that can be written.
  claim latest_end(@rehearsal.loaded.cluster, @rehearsal.loaded.jobs) <= @calendar.last_minute()
  claim worst_end(@rehearsal) <= @calendar.last_minute()
  claim every earlier in @history { worst_end(earlier.rehearsal) <= @calendar.last_minute() }
  claim every booking in @rehearsal.current.bookings { booking.end <= @calendar.last_minute() }
  // A running job is never carried.
  claim @grip is :empty or not @rehearsal.current.jobs[@selected].is_running()
  // The selection is always a job, and so is each one that an undo can bring back.
  claim @selected < @rehearsal.current.jobs.size
  claim every earlier in @history { earlier.selected < earlier.rehearsal.current.jobs.size }
  // Changes are always measured from the queue that was loaded, even after an undo.
  claim every method {
    @rehearsal.loaded == old @rehearsal.loaded and @calendar == old @calendar
  }
  claim every earlier in @history { earlier.rehearsal.loaded == @rehearsal.loaded }

spec fn running_jobs(schedule: Schedule) -> [Job] { schedule.jobs[..schedule.running_count] }

// The history, once the queue that's shown has been recorded in it.
spec fn history_with(app: App) -> List<Earlier> {
  app.history + [Earlier { rehearsal: app.rehearsal, selected: app.selected }]
}

pub fn App.new(queue: Queue) -> App {
  require queue.jobs.any(job => not job.is_running())
  proved require can_all_run(queue.cluster, queue.jobs, queue.calendar.last_minute())

  // The first schedule is that of the whole queue, just as it was given.
  claim result.rehearsal.loaded.cluster == queue.cluster
  claim result.rehearsal.loaded.jobs == queue.jobs and result.calendar == queue.calendar
  claim result.rehearsal.current == result.rehearsal.loaded
  claim result.grip is :empty and result.history.is_empty()
  claim result.selected == result.rehearsal.current.running_count

  rehearsal = Rehearsal.new(Frozen.of(Schedule.new(queue.cluster, queue.jobs)))
  App {
    calendar: queue.calendar,
    selected: rehearsal.current.running_count,
    report: report_on(rehearsal),
    rehearsal: Frozen.of(rehearsal),
  }
}

pub fn App.is_carrying(self) -> Bool { @grip is not :empty }

pub fn App.selected_job(self) -> read Job { @rehearsal.current.jobs[@selected] }

pub fn App.pick_up_or_put_down(edit self) {
  claim if old @grip is :empty and not (old self).selected_job().is_running() {
    @grip is :lifted
  } else {
    @grip is :empty
  }

  claim @rehearsal == old @rehearsal and @history == old @history

  @grip = if @is_carrying() or @selected_job().is_running() { :empty } else { :lifted }
}

// Whether the job at `from` has gone to `to`, with the rest unaltered and in their order.
spec fn has_moved(before: [Job], from: Int, after: [Job], to: Int) -> Bool {
  after[to] == before[from] and after.without(to) == before.without(from)
}

// Whether a move was recorded just if it was the first of its carry, or no part of one.
spec fn is_recorded_once(before: App, after: App) -> Bool {
  match before.grip {
    :empty => after.grip is :empty and after.history == history_with(before)
    :lifted => after.grip is :moved and after.history == history_with(before)
    :moved => after.grip is :moved and after.history == before.history
  }
}

// Selects a position. A job that's being carried goes there too, but stays below those that are
// running.
pub fn App.go_to(edit self, position: Size) {
  require position < @rehearsal.current.jobs.size
  claim if (old self).is_carrying() {
    @selected == max(position, old @rehearsal.current.running_count)
      and has_moved(old @rehearsal.current.jobs, old @selected, @rehearsal.current.jobs, @selected)
  } else {
    @selected == position and @rehearsal == old @rehearsal
  }

  claim if old @grip is :empty or @selected == old @selected {
    @grip == old @grip and @history == old @history
  } else {
    is_recorded_once(old self, self)
  }

  if @is_carrying() {
    @move_to(max(position, @rehearsal.current.running_count))
  } else {
    @selected = position
  }
}

// Selects the next job that matches the text. Returns false if there's none.
pub fn App.find_next(edit self, text: Str) -> Bool {
  require not @is_carrying()
  claim identical(self, App { ..old self, selected: @selected })

  @selected = next_match(@rehearsal.current.jobs, @selected, text) else return false
  true
}

// Moves a waiting job above all of the others that wait.
pub fn App.rush(edit self) {
  claim @selected == min(old @selected, old @rehearsal.current.running_count)
    and has_moved(old @rehearsal.current.jobs, old @selected, @rehearsal.current.jobs, @selected)
  claim @rehearsal.current.bookings[@selected].start
    <= old @rehearsal.current.bookings[@selected].start
  claim if @selected == old @selected {
    @grip == old @grip and @history == old @history and @rehearsal == old @rehearsal
  } else {
    is_recorded_once(old self, self)
  }

  if not @selected_job().is_running() { @move_to(@rehearsal.current.running_count) }
}

fn App.move_to(edit self, position: Size) {
  if position == @selected { return }

  // However far a job is carried, one undo takes it back.
  if @grip is not :moved { @remember() }
  if @grip is :lifted { @grip = :moved }
  @show(Frozen.of(@rehearsal.with_job_moved(@selected, position)), position)
}

// Stops the selected job, if it's running.
pub fn App.stop(edit self) {
  claim if (old self).selected_job().is_running() {
    @rehearsal.current.jobs
        == (old @rehearsal.current.jobs).without(old @selected)
          + [Job { ..old @rehearsal.current.jobs[@selected], started: none }]
      and @selected == @rehearsal.current.jobs.size - 1
      and @history == history_with(old self)
  } else {
    identical(self, old self)
  }

  if not @selected_job().is_running() { return }
  @remember()
  @show(Frozen.of(@rehearsal.with_job_stopped(@selected)), @rehearsal.current.jobs.size - 1)
}

// The selected job's offers, with the smallest cut first.
pub fn App.offers(self) -> List<Offer> {
  claim is_permutation(result, @rehearsal.current.offers[@selected])
  claim every at in 1..result.size { result[at - 1].limit > result[at].limit }

  @rehearsal.current.offers[@selected].reversed()
}

// `choice` is an index into `offers()`.
pub fn App.take_offer(edit self, choice: Size) {
  require choice < @rehearsal.current.offers[@selected].size
  claim @selected == old @selected
  claim @rehearsal.current.jobs[@selected].limit == (old self).offers()[choice].limit
  claim @rehearsal.current.bookings[@selected].start == (old self).offers()[choice].start
  claim @rehearsal.current.jobs.without(@selected)
    == (old @rehearsal.current.jobs).without(@selected)
  claim @grip is :empty and @history == history_with(old self)

  @grip = :empty
  @remember()
  shortened = @rehearsal.with_offer_taken(@selected, @offers().size - 1 - choice)
  @show(Frozen.of(shortened), @selected)
}

// Whether the selected job is running, and the cluster goes down within an hour of its end.
spec fn ends_near_shutdown(app: App) -> Bool {
  schedule = app.rehearsal.current
  job = schedule.jobs[app.selected]
  start = job.started else return false
  end = start + job.limit
  any shutdown in schedule.cluster.shutdowns { end <= shutdown.start < end + 60 }
}

// Adds an hour to the selected job's limit, or else says what's in the way.
pub fn App.extend(edit self) -> Obstacle? {
  claim @grip is :empty
  claim (result == :shutdown) == ends_near_shutdown(old self)
  claim (result is none)
    == (not ends_near_shutdown(old self)
      and worst_end(old @rehearsal) + 60 <= @calendar.last_minute())
  claim if result is none {
    has_extra_hour(old @rehearsal.current.jobs, old @selected, @rehearsal.current.jobs, @selected)
      and @history == history_with(old self)
  } else {
    identical(self, App { ..old self, grip: :empty })
  }

  // A waiting job keeps its rank, and no job above it pays.
  claim if not (old self).selected_job().is_running() {
    @selected == old @selected
      and @rehearsal.current.bookings[..@selected] == (old @rehearsal.current.bookings)[..@selected]
  }

  @grip = :empty
  current = @rehearsal.current
  if @selected_job().is_running()
      and not current.cluster.is_up_until(current.bookings[@selected].end + hour) {
    return :shutdown
  }

  if not current.cluster.is_sure_to_finish(current.jobs, @calendar.last_minute() - hour) {
    return :end_of_calendar
  }

  @remember()
  extended = @rehearsal.with_extra_hour(@selected)
  @show(Frozen.of(extended.rehearsal), extended.position)
  none
}

pub fn App.undo(edit self) {
  claim @grip is :empty
  claim if old @grip is not :lifted and (old @history).last() is some(last) {
    @rehearsal == last.rehearsal
      and @selected == last.selected
      and @history + [last] == old @history
  } else {
    @rehearsal == old @rehearsal and @history == old @history
  }

  // A job that was only lifted is put down, and the edit before it stands.
  if replace(edit @grip, :empty) is :lifted { return }
  earlier = @history.pop() else return
  @show(earlier.rehearsal, earlier.selected)
}

// Goes back to the queue as it was loaded. This can be undone too.
pub fn App.reset(edit self) {
  claim @rehearsal.current.jobs == @rehearsal.loaded.jobs
  claim @rehearsal.current.jobs[@selected].name == old @rehearsal.current.jobs[@selected].name
  claim @grip is :empty
  claim @history == if @rehearsal == old @rehearsal { old @history } else { history_with(old self) }

  @grip = :empty
  if not @rehearsal.is_edited() { return }
  @remember()
  @show(Frozen.of(Rehearsal.new(@rehearsal.loaded)), @rehearsal.loaded_positions[@selected])
}

pub fn App.zoom_in(edit self) {
  claim identical(self, App { ..old self, zoom: @zoom })

  @zoom += 1
}

pub fn App.zoom_out(edit self) {
  claim identical(self, App { ..old self, zoom: @zoom })

  if @zoom > 0 { @zoom -= 1 }
}

fn App.remember(edit self) {
  @history.push(Earlier { rehearsal: @rehearsal, selected: @selected })
}

fn App.show(edit self, rehearsal: Frozen<Rehearsal>, selected: Size) {
  proved require rehearsal.loaded == @rehearsal.loaded and selected < rehearsal.current.jobs.size
  proved require worst_end(rehearsal) <= @calendar.last_minute()
  proved require @grip is :empty or not rehearsal.current.jobs[selected].is_running()

  @report = report_on(rehearsal)
  @rehearsal = rehearsal
  @selected = selected
}
