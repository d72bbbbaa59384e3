// A queue as the user has rearranged it, beside the queue as it was loaded.
import ./cluster { Job, can_all_run, latest_end }
import ./schedule { Schedule }
import ./timeline { forever }
import ./times { hour }

spec fn is_same_job(job: Job, loaded: Job) -> Bool {
  if job.is_running() {
    return job == Job { ..loaded, limit: job.limit } and job.limit >= loaded.limit
  }

  job == Job { ..loaded, limit: job.limit, started: none }
}

pub type Rehearsal {
  pub readonly loaded: Frozen<Schedule>,
  pub readonly current: Frozen<Schedule>,
  // For each position in `current`, the position that its job has in `loaded`.
  pub readonly loaded_positions: List<Size>,
}
  claim @current.cluster == @loaded.cluster
  claim @current.jobs.size == @loaded.jobs.size and @loaded_positions.size == @loaded.jobs.size
  // No job is lost or repeated. All that can have changed in one is its limit, and that it was
  // stopped. A running job's limit is never cut.
  claim every position in @loaded_positions { position < @loaded.jobs.size }
  claim every position in 0..@loaded.jobs.size {
    @loaded_positions.count(each => each == position) == 1
  }
  claim every position, job in @current.jobs {
    is_same_job(job, @loaded.jobs[@loaded_positions[position]])
  }

// When the jobs would end at the latest, with the limits that they have now.
pub spec fn worst_end(rehearsal: Rehearsal) -> Int {
  latest_end(rehearsal.current.cluster, rehearsal.current.jobs)
}

pub fn Rehearsal.new(loaded: Frozen<Schedule>) -> Rehearsal {
  claim result.loaded == loaded and result.current == loaded

  Rehearsal {
    loaded,
    current: loaded,
    loaded_positions: List.filled_by(loaded.jobs.size, position => position),
  }
}

pub fn Rehearsal.is_edited(self) -> Bool { @current.jobs != @loaded.jobs }

// Takes out the job at `from`, puts this version of it in at `to`, and schedules the whole queue
// again.
fn Rehearsal.with_job_replaced(self, from: Size, to: Size, take job: Job) -> Rehearsal {
  require max(from, to) < @current.jobs.size
  proved require is_same_job(job, @loaded.jobs[@loaded_positions[from]])
  spec others = @current.jobs.without(from)
  proved require can_all_run(@current.cluster, others[..to] + [job] + others[to..], forever)

  var jobs = copy @current.jobs, loaded_positions = copy @loaded_positions
  jobs.remove(from)
  jobs.insert(to, job)
  loaded_position = loaded_positions.remove(from)
  loaded_positions.insert(to, loaded_position)
  current = Schedule.new(@current.cluster, jobs)
  Rehearsal { loaded: @loaded, current: Frozen.of(current), loaded_positions }
}

// Moves a waiting job from one position to another, and leaves the rest in their order.
pub fn Rehearsal.with_job_moved(self, from: Size, to: Size) -> Rehearsal {
  require max(from, to) < @current.jobs.size
  require not @current.jobs[from].is_running() and not @current.jobs[to].is_running()
  claim result.loaded == @loaded and result.current.running_count == @current.running_count
  claim worst_end(result) == worst_end(self)
  claim result.current.jobs[to] == @current.jobs[from]
  claim result.current.jobs.without(to) == @current.jobs.without(from)

  // Moving a job up never makes it start later, and never disturbs the jobs that stay above it.
  claim if to <= from {
    result.current.bookings[to].start <= @current.bookings[from].start
  }

  claim result.current.bookings[..min(from, to)] == @current.bookings[..min(from, to)]

  moved = @with_job_replaced(from, to, @current.jobs[from])
  proof schedule.lower_jobs_delay_nothing(moved.current, @current, min(from, to))
  prove if to <= from {
    moved.current.bookings[to].start <= @current.bookings[from].start
  } by {
    schedule.higher_job_starts_no_later(moved.current, to, @current, from)
  }

  moved
}

// Frees a running job's machines, and puts it at the bottom of the queue to begin again.
pub fn Rehearsal.with_job_stopped(self, position: Size) -> Rehearsal {
  require position < @current.jobs.size and @current.jobs[position].is_running()
  claim result.loaded == @loaded and result.current.running_count == @current.running_count - 1
  claim result.current.jobs
    == @current.jobs.without(position) + [Job { ..@current.jobs[position], started: none }]
  claim result.is_stopped(@current.jobs.size - 1) and worst_end(result) == worst_end(self)

  stopped = Job { ..@current.jobs[position], started: none }
  @with_job_replaced(position, @current.jobs.size - 1, stopped)
}

pub fn Rehearsal.is_stopped(self, position: Size) -> Bool {
  require position < @current.jobs.size
  claim result
    == (@loaded.jobs[@loaded_positions[position]].is_running()
      and not @current.jobs[position].is_running())

  not @current.jobs[position].is_running()
    and @loaded.jobs[@loaded_positions[position]].is_running()
}

// Gives a job the time limit of one of its offers, and schedules the whole queue again.
pub fn Rehearsal.with_offer_taken(self, position: Size, choice: Size) -> Rehearsal {
  require position < @current.jobs.size and choice < @current.offers[position].size
  claim result.loaded == @loaded and result.loaded_positions == @loaded_positions
  claim not @current.jobs[position].is_running()
    and result.current.running_count == @current.running_count
  claim worst_end(result) <= worst_end(self)
  claim result.current.jobs[..position] == @current.jobs[..position]
  claim result.current.jobs[position].limit == @current.offers[position][choice].limit
  claim result.current.jobs.without(position) == @current.jobs.without(position)

  // The suggested limit really produces the start shown, which is sooner, and no job above moves.
  claim result.current.bookings[position].start == @current.offers[position][choice].start
  claim result.current.bookings[position].start < @current.bookings[position].start
  claim result.current.bookings[..position] == @current.bookings[..position]

  offer = @current.offers[position][choice]
  var jobs = copy @current.jobs
  jobs[position].limit = offer.limit
  shortened = Schedule.new(@current.cluster, jobs)
  proof schedule.offer_is_kept(@current, shortened, position, offer)
  Rehearsal { ..self, current: Frozen.of(shortened) }
}

// Whether the job at `from` is now at `to` with 60 minutes more, and nothing else about any job has
// changed. The rest have to be in their order.
pub spec fn has_extra_hour(before: [Job], from: Int, after: [Job], to: Int) -> Bool {
  after[to].limit == before[from].limit + 60
    and after[to] == Job { ..before[from], limit: after[to].limit }
    and after.without(to) == before.without(from)
}

// A rehearsal in which a job has had an extra hour, and that job's position in it. A running job is
// listed by its end, so it may have moved down.
pub data Extended { rehearsal: Rehearsal, position: Size }

// Adds an hour to a job's limit, and schedules the whole queue again.
pub fn Rehearsal.with_extra_hour(self, position: Size) -> Extended {
  require position < @current.jobs.size
  proved require worst_end(self) + hour <= forever
  proved require not @current.jobs[position].is_running()
    or @current.cluster.is_up_until(@current.bookings[position].end + hour)

  claim result.rehearsal.loaded == @loaded
    and result.rehearsal.current.running_count == @current.running_count
  claim worst_end(result.rehearsal) == worst_end(self) + hour
  claim if @current.jobs[position].is_running() {
    result.position < @current.jobs.size
      and result.rehearsal.current.jobs[result.position].is_running()
  } else {
    result.position == position
  }

  claim has_extra_hour(@current.jobs, position, result.rehearsal.current.jobs, result.position)
  claim if not @current.jobs[position].is_running() {
    result.rehearsal.current.bookings[..position] == @current.bookings[..position]
  }

  var job = copy @current.jobs[position], to = position
  job.limit += hour
  if job.is_running() {
    below = @current.jobs[position + 1..@current.running_count]
    to += below.count(other => other.running_order() < job.running_order())
  }

  extended = @with_job_replaced(position, to, job)
  proof schedule.lower_jobs_delay_nothing(extended.current, @current, position)
  Extended { rehearsal: extended, position: to }
}
