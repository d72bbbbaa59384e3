// The things that are scheduled, and what it means for a job to fit among them.
//
// A time is a count of minutes since the rehearsal's beginning. A period includes its start and
// not its end, so one job can start in the minute when another ends.

pub type Machines = Int where it >= 1

// A time limit, in minutes.
pub type Limit = Int where it >= 1

// Every machine is down. It may have begun before the rehearsal, and may overlap another.
pub data Shutdown { start: Int, end: Int } where start < end

pub data Cluster { machines: Machines, shutdowns: List<Shutdown> = [] }

pub data Job {
  name: Text,
  owner: Text,
  machines: Machines,
  limit: Limit,
  // When it started, which is at 0 or before, if it's running. It's none for a job that's waiting.
  started: Int? = none,
  // For a job that was loaded as running, how many `running` lines come before its own.
  file_order: Size = 0,
}

pub fn Job.is_running(self) -> Bool { @started is not none }

// Running jobs are listed by this: the soonest to end first, and ties in file order.
pub fn Job.running_order(self) -> (Int, Size) {
  ((@started else panic("only a running job has an end of its own")) + @limit, @file_order)
}

// The machines that are set aside for a job, until it reaches its time limit. A running job's
// booking starts at 0, since the past can't be scheduled.
pub data Booking { start: Int, end: Int, machines: Machines }

// A shorter time limit for a job, and the start that the job would get with it.
pub data Offer { limit: Limit, start: Int }

pub spec fn is_down(shutdowns: [Shutdown], minute: Int) -> Bool {
  any shutdown in shutdowns { shutdown.start <= minute < shutdown.end }
}

pub spec fn machines_in_use(bookings: [Booking], minute: Int) -> Int {
  bookings.sum(booking => if booking.start <= minute < booking.end { booking.machines } else { 0 })
}

pub spec fn machines_free(cluster: Cluster, bookings: [Booking], minute: Int) -> Int {
  if is_down(cluster.shutdowns, minute) { return 0 }
  cluster.machines - machines_in_use(bookings, minute)
}

// Whether this many machines are free for the whole period, around the bookings.
pub spec fn fits(
  cluster: Cluster,
  bookings: [Booking],
  machines: Int,
  start: Int,
  end: Int,
) -> Bool {
  every minute in start..end { machines_free(cluster, bookings, minute) >= machines }
}

// Whether `start` is the first time at which a job of this size fits around the bookings.
pub spec fn is_first_fit(
  cluster: Cluster,
  bookings: [Booking],
  machines: Int,
  limit: Int,
  start: Int,
) -> Bool {
  start >= 0
    and fits(cluster, bookings, machines, start, start + limit)
    and every sooner in 0..start {
      not fits(cluster, bookings, machines, sooner, sooner + limit)
    }
}

// Whether each offer's limit is below `limit`, and gives just the start that the offer shows, which
// is before `start`. It has to be the longest limit that does.
pub spec fn are_true_offers(
  cluster: Cluster,
  bookings: [Booking],
  machines: Int,
  limit: Int,
  start: Int,
  offers: [Offer],
) -> Bool {
  every offer in offers {
    offer.limit < limit
      and offer.start < start
      and is_first_fit(cluster, bookings, machines, offer.limit, offer.start)
      and not fits(cluster, bookings, machines, offer.start, offer.start + offer.limit + 1)
  }
}

// Whether each offer allows a longer limit than those before it, so that the smallest cut is last.
pub spec fn is_shortest_first(offers: [Offer]) -> Bool {
  every at, offer in offers {
    every before in offers[..at] { before.limit < offer.limit }
  }
}

// Whether every gap before `start` is matched by an offer that starts as soon and lasts as long.
pub spec fn misses_no_gap(
  cluster: Cluster,
  bookings: [Booking],
  machines: Int,
  start: Int,
  offers: [Offer],
) -> Bool {
  every sooner in 0..start {
    every length: Limit {
      if fits(cluster, bookings, machines, sooner, sooner + length) {
        any offer in offers { offer.start <= sooner and offer.limit >= length }
      }
    }
  }
}

// When the last shutdown ends, or 0 if none is left.
pub spec fn last_reopening(shutdowns: [Shutdown]) -> Int {
  claim result >= 0 and every shutdown in shutdowns { shutdown.end <= result }

  last = shutdowns.last() else return 0
  max(last_reopening(shutdowns[..shutdowns.size - 1]), last.end)
}

// When the jobs would end if they ran one at a time after the last shutdown.
pub spec fn latest_end(cluster: Cluster, jobs: [Job]) -> Int {
  last_reopening(cluster.shutdowns) + jobs.sum(job => job.limit)
}

// Whether no shutdown takes any of the time from 0 until `end`.
pub fn Cluster.is_up_until(self, end: Int) -> Bool {
  @shutdowns.all(shutdown => shutdown.end <= 0 or shutdown.start >= end)
}

// In any order, the jobs end no later than if they ran one at a time after the last shutdown.
pub fn Cluster.is_sure_to_finish(self, jobs: [Job], deadline: Int) -> Bool {
  claim result == (latest_end(self, jobs) <= deadline)

  var end = 0
  for at, shutdown in @shutdowns {
    invariant end == last_reopening(@shutdowns[..at])

    end = max(end, shutdown.end)
  }

  for job in jobs { end = end.checked_add(job.limit) else return false }
  end <= deadline
}

// Whether the job is waiting, or else is under way at 0 and will end before any shutdown to come.
pub spec fn can_carry_on(cluster: Cluster, job: Job) -> Bool {
  start = job.started else return true
  start <= 0 < start + job.limit and every shutdown in cluster.shutdowns {
    shutdown.end <= 0 or shutdown.start >= start + job.limit
  }
}

pub spec fn machines_running(jobs: [Job]) -> Int {
  jobs.sum(job => if job.is_running() { job.machines } else { 0 })
}

pub spec fn are_running_first(jobs: [Job]) -> Bool {
  every position, job in jobs {
    if job.is_running() {
      every above in jobs[..position] { above.is_running() }
    }
  }
}

// Whether every job is sure to get or keep its machines and to end by the deadline, whatever the
// order of those that wait, and whichever of the others are stopped.
pub spec fn can_all_run(cluster: Cluster, jobs: [Job], deadline: Int) -> Bool {
  (every job in jobs {
    job.machines <= cluster.machines and can_carry_on(cluster, job)
  })
    and are_running_first(jobs)
    and machines_running(jobs) <= cluster.machines
    and latest_end(cluster, jobs) <= deadline
}
