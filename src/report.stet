// Compares a rehearsal with the loaded queue: which starts have changed, who pays, and how much
// work is lost.
import ./chart/allotment { Survey }
import ./cluster { Job }
import ./rehearsal { Rehearsal }
import ./schedule { Schedule }
import ./times { hour }

// A job that no longer starts when it did in the loaded queue. `position` is where it is now.
pub data Change { position: Size, old_start: Int, new_start: Int }

// This is negative for a job that starts sooner.
pub fn Change.delay(self) -> Int { @new_start - @old_start }

// How much later one owner's delayed jobs start, added up.
pub data Cost { owner: Text, delay: Int }

// What the screen says about a rehearsal, worked out once for each edit and not for each frame.
pub data Report {
  changes: List<Change>,
  costs: List<Cost>,
  // In machine-hours. It's none unless a job is stopped.
  work_lost: i128?,
  gap_fillers: List<Bool>,
  chart_survey: Survey,
  // Where the chart ends. It's never before the loaded schedule does, so that the scale holds
  // still.
  end: Int,
}

pub fn report_on(rehearsal: Rehearsal) -> Frozen<Report> {
  Frozen.of(Report {
    changes: changes_in(rehearsal),
    costs: costs_in(rehearsal),
    work_lost: work_lost_in(rehearsal),
    gap_fillers: rehearsal.current.gap_fillers(),
    chart_survey: Survey.new(rehearsal.current.bookings),
    end: max(end_of(rehearsal.current), end_of(rehearsal.loaded)),
  })
}

fn end_of(schedule: Schedule) -> Int {
  schedule.bookings.map(booking => booking.end).max() else panic("an empty queue isn't loaded")
}

// When the job that's now at this position starts in the loaded queue, or started if it's running
// there.
pub spec fn loaded_start(rehearsal: Rehearsal, position: Int) -> Int {
  rehearsal.loaded.start_of(rehearsal.loaded_positions[position])
}

pub fn change_at(rehearsal: Rehearsal, position: Size) -> Change {
  require position < rehearsal.current.jobs.size
  claim result.position == position and result.new_start == rehearsal.current.start_of(position)
  claim result.old_start == loaded_start(rehearsal, position)

  Change {
    position,
    old_start: rehearsal.loaded.start_of(rehearsal.loaded_positions[position]),
    new_start: rehearsal.current.start_of(position),
  }
}

spec fn has_new_start(rehearsal: Rehearsal, position: Int) -> Bool {
  rehearsal.current.start_of(position) != loaded_start(rehearsal, position)
}

// Whether each job is listed once if its start has changed, and otherwise not at all.
pub spec fn lists_each_change(rehearsal: Rehearsal, changes: [Change]) -> Bool {
  every position in 0..rehearsal.current.jobs.size {
    changes.count(change => change.position == position)
      == if has_new_start(rehearsal, position) { 1 } else { 0 }
  }
}

// Whether each change gives its job's true old and new starts.
pub spec fn are_true_changes(rehearsal: Rehearsal, changes: [Change]) -> Bool {
  every change in changes {
    change.position < rehearsal.current.jobs.size
      and change.old_start == loaded_start(rehearsal, change.position)
      and change.new_start == rehearsal.current.start_of(change.position)
  }
}

// Whether the longest delay comes first, and the largest gain last.
pub spec fn is_longest_first(changes: [Change]) -> Bool {
  every at in 1..changes.size {
    (above, below) = (changes[at - 1], changes[at])
    above.new_start - above.old_start >= below.new_start - below.old_start
  }
}

fn changes_in(rehearsal: Rehearsal) -> List<Change> {
  claim lists_each_change(rehearsal, result)
  claim are_true_changes(rehearsal, result)
  claim is_longest_first(result)

  var changes = List<Change>()
  for at in 0..rehearsal.current.jobs.size {
    invariant every position in 0..rehearsal.current.jobs.size {
      changes.count(change => change.position == position)
        == if position < at and has_new_start(rehearsal, position) { 1 } else { 0 }
    }

    change = change_at(rehearsal, at)
    if change.new_start != change.old_start { changes.push(change) }
  }

  changes.sort_by(change => -change.delay())
  changes
}

// Adds up one owner's delays among the first `count` jobs. Their gains don't cancel these.
spec fn total_delay(rehearsal: Rehearsal, owner: Text, count: Int) -> Int {
  range_list(0, count).sum(position => if rehearsal.current.jobs[position].owner == owner {
    max(rehearsal.current.start_of(position) - loaded_start(rehearsal, position), 0)
  } else {
    0
  })
}

// Whether the list has just the owners who pay, each with their total.
pub spec fn are_true_costs(rehearsal: Rehearsal, costs: [Cost]) -> Bool {
  count = rehearsal.current.jobs.size
  are_right = every cost in costs {
    cost.delay > 0 and cost.delay == total_delay(rehearsal, cost.owner, count)
  }

  are_right and every owner: Text {
    if total_delay(rehearsal, owner, count) > 0 {
      any cost in costs { cost.owner == owner }
    }
  }
}

// Whether the largest cost comes first, and no owner comes twice.
pub spec fn is_costliest_first(costs: [Cost]) -> Bool {
  every at, cost in costs {
    every above in costs[..at] { above.delay >= cost.delay and above.owner != cost.owner }
  }
}

fn costs_in(rehearsal: Rehearsal) -> List<Cost> {
  claim are_true_costs(rehearsal, result)
  claim is_costliest_first(result)

  var delays = Map<Text, Int>()
  for position, job in rehearsal.current.jobs {
    invariant every owner: Text {
      (delays.get(owner) else 0) == total_delay(rehearsal, owner, position)
    }

    invariant every _, total in delays { total > 0 }

    delay = change_at(rehearsal, position).delay()
    if delay > 0 { delays.get_or_insert(job.owner, 0) += delay }
  }

  delays.map((owner, delay) => Cost { owner, delay }).sorted_by(cost => -cost.delay)
}

// The machine-minutes that a job has had so far.
spec fn work_done(job: Job) -> Int { job.machines * -(job.started else 0) }

spec fn is_rounded_up(hours: Int, minutes: Int) -> Bool { (hours - 1) * 60 < minutes <= hours * 60 }

// On a very large cluster, an amount of work doesn't fit in an Int.
fn machine_minutes(running: Job) -> i128 {
  claim result == work_done(running)

  i128(running.machines) * -(running.started else panic("only a running job has done work"))
}

fn whole_hours(minutes: i128) -> i128 {
  claim is_rounded_up(result, minutes)

  (minutes + hour - 1).floor_div(hour)
}

// The machine-hours that stopping a running job would lose.
pub fn work_at_stake(rehearsal: Rehearsal, position: Size) -> i128 {
  require position < rehearsal.current.jobs.size and rehearsal.current.jobs[position].is_running()
  claim is_rounded_up(result, work_done(rehearsal.current.jobs[position]))

  whole_hours(machine_minutes(rehearsal.current.jobs[position]))
}

// Adds up the work of the stopped jobs among the first `count`.
spec fn minutes_lost(rehearsal: Rehearsal, count: Int) -> Int {
  range_list(0, count).sum(position => if rehearsal.current.jobs[position].is_running() {
    0
  } else {
    work_done(rehearsal.loaded.jobs[rehearsal.loaded_positions[position]])
  })
}

// Whether there's a total just if a job is stopped, and it's the exact one rounded up.
pub spec fn is_true_loss(rehearsal: Rehearsal, lost: i128?) -> Bool {
  count = rehearsal.current.jobs.size
  (lost is not none) == (any position in 0..count { rehearsal.is_stopped(position) })
    and if lost is some(hours) { is_rounded_up(hours, minutes_lost(rehearsal, count)) }
}

// The machine-hours that the stopped jobs have lost, or none if no job is stopped.
fn work_lost_in(rehearsal: Rehearsal) -> i128? {
  claim is_true_loss(rehearsal, result)

  var minutes: i128 = 0, is_any_stopped = false
  for position in 0..rehearsal.current.jobs.size {
    // The total stays exact, and is only rounded at the end.
    invariant minutes == minutes_lost(rehearsal, position)

    if not rehearsal.is_stopped(position) { continue }
    minutes += machine_minutes(rehearsal.loaded.jobs[rehearsal.loaded_positions[position]])
    is_any_stopped = true
  }

  if is_any_stopped { whole_hours(minutes) } else { none }
}
