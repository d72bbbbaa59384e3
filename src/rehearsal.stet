// A queue as the user has rearranged it, beside the queue as it was loaded.
import ./cluster { Job, latest_end }
import ./schedule { Schedule }
import ./timeline { forever }
import ./times { hour }

// A job that no longer starts when it did in the loaded queue.
// `position` is where it is now.
pub data Change { position: Size, old_start: Int, new_start: Int }

// This is negative for a job that starts sooner.
pub fn Change.delay(self) -> Int { @new_start - @old_start }

// How much later one owner's delayed jobs start, added up.
pub data Cost { owner: Text, delay: Int }

spec fn is_same_job(job: Job, loaded: Job) -> Bool {
  if job.is_running() {
    return job == Job { ..loaded, limit: job.limit } and job.limit >= loaded.limit
  }

  job == Job { ..loaded, limit: job.limit, started: none }
}

pub type Rehearsal {
  pub readonly loaded: Frozen<Schedule>,
  pub readonly current: Frozen<Schedule>,
  // For each position in `current`, the position that its job has in `loaded`.
  pub readonly loaded_positions: List<Size>,
}
  claim @current.cluster == @loaded.cluster
  claim @current.jobs.size == @loaded.jobs.size and @loaded_positions.size == @loaded.jobs.size
  // No job is lost or repeated. All that can have changed in one is its limit, and that it was
  // stopped. A running job's limit is never cut.
  claim every position in @loaded_positions { position < @loaded.jobs.size }
  claim every position in 0..@loaded.jobs.size {
    @loaded_positions.count(each => each == position) == 1
  }
  claim every position, job in @current.jobs {
    is_same_job(job, @loaded.jobs[@loaded_positions[position]])
  }

// When the jobs would end at the latest, with the limits that they have now.
pub spec fn worst_end(rehearsal: Rehearsal) -> Int {
  latest_end(rehearsal.current.cluster, rehearsal.current.jobs)
}

// When the job that's now at this position starts in the loaded queue, or started if it's running
// there.
pub spec fn loaded_start(rehearsal: Rehearsal, position: Int) -> Int {
  rehearsal.loaded.start_of(rehearsal.loaded_positions[position])
}

pub fn Rehearsal.new(loaded: Frozen<Schedule>) -> Rehearsal {
  claim result.loaded == loaded and result.current == loaded

  Rehearsal {
    loaded,
    current: loaded,
    loaded_positions: List.filled_by(loaded.jobs.size, position => position),
  }
}

pub fn Rehearsal.is_edited(self) -> Bool { @current.jobs != @loaded.jobs }

// Moves a waiting job from one position to another, and leaves the rest in their order.
pub fn Rehearsal.with_job_moved(self, from: Size, to: Size) -> Rehearsal {
  require max(from, to) < @current.jobs.size
  require not @current.jobs[from].is_running() and not @current.jobs[to].is_running()
  claim result.loaded == @loaded and result.current.running_count == @current.running_count
  claim worst_end(result) == worst_end(self)
  claim result.current.jobs[to] == @current.jobs[from]
  claim result.current.jobs.without(to) == @current.jobs.without(from)

  // Moving a job up never makes it start later, and never disturbs the jobs that stay above it.
  claim if to <= from {
    result.current.bookings[to].start <= @current.bookings[from].start
  }

  claim result.current.bookings[..min(from, to)] == @current.bookings[..min(from, to)]

  var jobs = copy @current.jobs, loaded_positions = copy @loaded_positions
  job = jobs.remove(from)
  jobs.insert(to, job)
  loaded_position = loaded_positions.remove(from)
  loaded_positions.insert(to, loaded_position)
  moved = Schedule.new(@current.cluster, jobs)
  proof schedule.lower_jobs_delay_nothing(moved, @current, min(from, to))
  prove if to <= from { moved.bookings[to].start <= @current.bookings[from].start } by {
    schedule.higher_job_starts_no_later(moved, to, @current, from)
  }

  Rehearsal { loaded: @loaded, current: Frozen.of(moved), loaded_positions }
}

// Frees a running job's machines, and puts it at the bottom of the queue to begin again.
pub fn Rehearsal.with_job_stopped(self, position: Size) -> Rehearsal {
  require position < @current.jobs.size and @current.jobs[position].is_running()
  claim result.loaded == @loaded and result.current.running_count == @current.running_count - 1
  claim result.current.jobs
    == @current.jobs.without(position) + [Job { ..@current.jobs[position], started: none }]
  claim result.is_stopped(@current.jobs.size - 1) and worst_end(result) == worst_end(self)

  var jobs = copy @current.jobs, loaded_positions = copy @loaded_positions
  job = jobs.remove(position)
  jobs.push(Job { ..job, started: none })
  loaded_position = loaded_positions.remove(position)
  loaded_positions.push(loaded_position)
  stopped = Schedule.new(@current.cluster, jobs)
  Rehearsal { loaded: @loaded, current: Frozen.of(stopped), loaded_positions }
}

pub fn Rehearsal.is_stopped(self, position: Size) -> Bool {
  require position < @current.jobs.size
  claim result
    == (@loaded.jobs[@loaded_positions[position]].is_running()
      and not @current.jobs[position].is_running())

  not @current.jobs[position].is_running()
    and @loaded.jobs[@loaded_positions[position]].is_running()
}

// Gives a job the time limit of one of its offers, and schedules the whole queue again.
pub fn Rehearsal.with_offer_taken(self, position: Size, choice: Size) -> Rehearsal {
  require position < @current.jobs.size and choice < @current.offers[position].size
  claim result.loaded == @loaded and result.loaded_positions == @loaded_positions
  claim not @current.jobs[position].is_running()
    and result.current.running_count == @current.running_count
  claim worst_end(result) <= worst_end(self)
  claim result.current.jobs[..position] == @current.jobs[..position]
  claim result.current.jobs[position].limit == @current.offers[position][choice].limit
  claim result.current.jobs.without(position) == @current.jobs.without(position)

  // The suggested limit really produces the start shown, which is sooner, and no job above moves.
  claim result.current.bookings[position].start == @current.offers[position][choice].start
  claim result.current.bookings[position].start < @current.bookings[position].start
  claim result.current.bookings[..position] == @current.bookings[..position]

  offer = @current.offers[position][choice]
  var jobs = copy @current.jobs
  jobs[position].limit = offer.limit
  shortened = Schedule.new(@current.cluster, jobs)
  proof schedule.offer_is_kept(@current, shortened, position, offer)
  Rehearsal { ..self, current: Frozen.of(shortened) }
}

// Whether the job at `from` is now at `to` with 60 minutes more, and nothing else about any job has
// changed. The rest have to be in their order.
pub spec fn has_extra_hour(before: [Job], from: Int, after: [Job], to: Int) -> Bool {
  after[to].limit == before[from].limit + 60
    and after[to] == Job { ..before[from], limit: after[to].limit }
    and after.without(to) == before.without(from)
}

// Adds an hour to a job's limit, and schedules the whole queue again. Also returns the job's new
// position, since one that's running is listed by its end.
pub fn Rehearsal.with_extra_hour(self, position: Size) -> (Rehearsal, Size) {
  require position < @current.jobs.size
  proved require worst_end(self) + hour <= forever
  proved require not @current.jobs[position].is_running()
    or @current.cluster.is_up_until(@current.bookings[position].end + hour)

  claim result.0.loaded == @loaded and result.0.current.running_count == @current.running_count
  claim worst_end(result.0) == worst_end(self) + hour
  claim if @current.jobs[position].is_running() {
    result.1 < @current.jobs.size and result.0.current.jobs[result.1].is_running()
  } else {
    result.1 == position
  }

  claim has_extra_hour(@current.jobs, position, result.0.current.jobs, result.1)
  claim if not @current.jobs[position].is_running() {
    result.0.current.bookings[..position] == @current.bookings[..position]
  }

  var jobs = copy @current.jobs, loaded_positions = copy @loaded_positions
  var job = jobs.remove(position), to = position
  job.limit += hour
  if job.is_running() {
    below = @current.jobs[position + 1..@current.running_count]
    to += below.count(other => other.running_order() < job.running_order())
  }

  jobs.insert(to, job)
  loaded_position = loaded_positions.remove(position)
  loaded_positions.insert(to, loaded_position)
  extended = Schedule.new(@current.cluster, jobs)
  proof schedule.lower_jobs_delay_nothing(extended, @current, position)
  (Rehearsal { loaded: @loaded, current: Frozen.of(extended), loaded_positions }, to)
}

pub fn Rehearsal.change_at(self, position: Size) -> Change {
  require position < @current.jobs.size
  claim result.position == position and result.new_start == @current.start_of(position)
  claim result.old_start == loaded_start(self, position)

  Change {
    position,
    old_start: @loaded.start_of(@loaded_positions[position]),
    new_start: @current.start_of(position),
  }
}

// Whether each job is listed once if its start has changed, and otherwise not at all.
pub spec fn lists_each_change(rehearsal: Rehearsal, changes: [Change]) -> Bool {
  every position in 0..rehearsal.current.jobs.size {
    changes.count(change => change.position == position)
      == if rehearsal.current.start_of(position) != loaded_start(rehearsal, position) {
        1
      } else {
        0
      }
  }
}

// Whether each change gives its job's true old and new starts.
pub spec fn are_true_changes(rehearsal: Rehearsal, changes: [Change]) -> Bool {
  every change in changes {
    change.position < rehearsal.current.jobs.size
      and change.old_start == loaded_start(rehearsal, change.position)
      and change.new_start == rehearsal.current.start_of(change.position)
  }
}

// Whether the longest delay comes first, and the largest gain last.
pub spec fn is_longest_first(changes: [Change]) -> Bool {
  every at in 1..changes.size {
    (above, below) = (changes[at - 1], changes[at])
    above.new_start - above.old_start >= below.new_start - below.old_start
  }
}

pub fn Rehearsal.changes(self) -> List<Change> {
  claim lists_each_change(self, result)
  claim are_true_changes(self, result)
  claim is_longest_first(result)

  var changes = List<Change>()
  for at in 0..@current.jobs.size {
    invariant every position in 0..@current.jobs.size {
      changes.count(change => change.position == position)
        == if position < at and @current.start_of(position) != loaded_start(self, position) {
          1
        } else {
          0
        }
    }

    change = @change_at(at)
    if change.new_start != change.old_start { changes.push(change) }
  }

  changes.sort_by(change => -change.delay())
  changes
}

// Adds up one owner's delays among the first `count` jobs. Their gains don't cancel these.
spec fn total_delay(rehearsal: Rehearsal, owner: Text, count: Int) -> Int {
  range_list(0, count).sum(position => if rehearsal.current.jobs[position].owner == owner {
    max(rehearsal.current.start_of(position) - loaded_start(rehearsal, position), 0)
  } else {
    0
  })
}

// Whether the list has just the owners who pay, each with their total.
pub spec fn are_true_costs(rehearsal: Rehearsal, costs: [Cost]) -> Bool {
  count = rehearsal.current.jobs.size
  are_right = every cost in costs {
    cost.delay > 0 and cost.delay == total_delay(rehearsal, cost.owner, count)
  }

  are_right and every owner: Text {
    if total_delay(rehearsal, owner, count) > 0 {
      any cost in costs { cost.owner == owner }
    }
  }
}

// Whether the largest cost comes first, and no owner comes twice.
pub spec fn is_costliest_first(costs: [Cost]) -> Bool {
  every at, cost in costs {
    every above in costs[..at] { above.delay >= cost.delay and above.owner != cost.owner }
  }
}

pub fn Rehearsal.costs(self) -> List<Cost> {
  claim are_true_costs(self, result)
  claim is_costliest_first(result)

  var delays = Map<Text, Int>()
  for position, job in @current.jobs {
    invariant every owner: Text {
      (delays.get(owner) else 0) == total_delay(self, owner, position)
    }

    invariant every _, total in delays { total > 0 }

    delay = @change_at(position).delay()
    if delay > 0 { delays.get_or_insert(job.owner, 0) += delay }
  }

  delays.map((owner, delay) => Cost { owner, delay }).sorted_by(cost => -cost.delay)
}

// The machine-minutes that a job has had so far.
spec fn work_done(job: Job) -> Int { job.machines * -(job.started else 0) }

spec fn is_rounded_up(hours: Int, minutes: Int) -> Bool { (hours - 1) * 60 < minutes <= hours * 60 }

// On a very large cluster, an amount of work doesn't fit in an Int.
fn machine_minutes(running: Job) -> i128 {
  claim result == work_done(running)

  i128(running.machines) * -(running.started else panic("only a running job has done work"))
}

fn whole_hours(minutes: i128) -> i128 {
  claim is_rounded_up(result, minutes)

  (minutes + hour - 1).floor_div(hour)
}

// The machine-hours that stopping a running job would lose.
pub fn Rehearsal.work_at_stake(self, position: Size) -> i128 {
  require position < @current.jobs.size and @current.jobs[position].is_running()
  claim is_rounded_up(result, work_done(@current.jobs[position]))

  whole_hours(machine_minutes(@current.jobs[position]))
}

// Adds up the work of the stopped jobs among the first `count`.
spec fn minutes_lost(rehearsal: Rehearsal, count: Int) -> Int {
  range_list(0, count).sum(position => if rehearsal.current.jobs[position].is_running() {
    0
  } else {
    work_done(rehearsal.loaded.jobs[rehearsal.loaded_positions[position]])
  })
}

// Whether there's a total just if a job is stopped, and it's the exact one rounded up.
pub spec fn is_true_loss(rehearsal: Rehearsal, lost: i128?) -> Bool {
  count = rehearsal.current.jobs.size
  (lost is not none) == (any position in 0..count { rehearsal.is_stopped(position) })
    and if lost is some(hours) { is_rounded_up(hours, minutes_lost(rehearsal, count)) }
}

// The machine-hours that the stopped jobs have lost, or none if no job is stopped.
pub fn Rehearsal.work_lost(self) -> i128? {
  claim is_true_loss(self, result)

  var minutes: i128 = 0, is_any_stopped = false
  for position in 0..@current.jobs.size {
    invariant minutes == minutes_lost(self, position)

    if not @is_stopped(position) { continue }
    minutes += machine_minutes(@loaded.jobs[@loaded_positions[position]])
    is_any_stopped = true
  }

  if is_any_stopped { whole_hours(minutes) } else { none }
}
