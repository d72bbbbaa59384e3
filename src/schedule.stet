// Gives each job, from the top of the queue down, the first time at which it fits around the
// shutdowns and the jobs above it. This is known as conservative backfilling.
//
// Running jobs are at the top, so the rest fit around them as around any job above.
import ./cluster {
  Booking, Cluster, Job, Offer, are_true_offers, can_all_run, fits, latest_end, is_first_fit,
  is_shortest_first, machines_in_use, machines_running, misses_no_gap,
}
import ./timeline { Timeline, forever }

// Whether the job gets all that it asked for, as soon as the bookings above it allow. A running job
// has to hold its machines from 0 until its start plus its limit.
spec fn is_booked_right(cluster: Cluster, above: [Booking], job: Job, booking: Booking) -> Bool {
  if job.started is some(start) {
    return booking.machines == job.machines
      and booking.start == 0
      and booking.end == start + job.limit
      and fits(cluster, above, job.machines, 0, booking.end)
  }

  booking.machines == job.machines
    and booking.end == booking.start + job.limit
    and is_first_fit(cluster, above, job.machines, job.limit, booking.start)
}

spec fn are_right_offers(
  cluster: Cluster,
  above: [Booking],
  job: Job,
  start: Int,
  offers: [Offer],
) -> Bool {
  if job.is_running() { return offers.is_empty() }
  are_true_offers(cluster, above, job.machines, job.limit, start, offers)
    and misses_no_gap(cluster, above, job.machines, start, offers)
    and is_shortest_first(offers)
}

// A job's position is its index in these lists. It counts from 0, and running jobs have one too.
pub type Schedule {
  pub readonly cluster: Cluster,
  pub readonly jobs: List<Job>,
  // How many jobs are running, which is also the position of rank 1.
  pub readonly running_count: Size,
  pub readonly bookings: List<Booking>,
  // The shorter limits that would let each job start sooner, with the smallest cut last.
  pub readonly offers: List<List<Offer>>,
}
  claim @bookings.size == @jobs.size and @offers.size == @jobs.size
  claim can_all_run(@cluster, @jobs, forever)
  claim @running_count <= @jobs.size
  claim every position, job in @jobs { job.is_running() == (position < @running_count) }
  claim every booking in @bookings { booking.end <= latest_end(@cluster, @jobs) }
  // No job waits when there's a gap that it could have used.
  claim every position, job in @jobs {
    is_booked_right(@cluster, @bookings[..position], job, @bookings[position])
  }
  // Every offer is true, and no better one is left out.
  claim every position, job in @jobs {
    are_right_offers(
      @cluster,
      @bookings[..position],
      job,
      @bookings[position].start,
      @offers[position],
    )
  }

pub fn Schedule.new(cluster: Cluster, take jobs: List<Job>) -> Schedule {
  proved require can_all_run(cluster, jobs, forever)
  claim result.cluster == cluster and result.jobs == jobs

  // The claims are only about a schedule that's returned, so this says that one always is.
  claim never panics
  claim terminates

  var timeline = Timeline.new(cluster), offers = List<List<Offer>>()
  for at, job in jobs {
    invariant every booking in timeline.bookings { booking.end <= latest_end(cluster, jobs[..at]) }
    invariant at == 0 or not jobs[at - 1].is_running() or every minute: Int {
      machines_in_use(timeline.bookings, minute) <= machines_running(jobs[..at])
    }

    if job.started is some(start) {
      offers.push([])
      timeline.book(Booking { start: 0, end: start + job.limit, machines: job.machines })
      continue
    }

    // At worst, the job waits until the shutdowns and all of the jobs above it are over.
    spec idle_from = latest_end(cluster, jobs[..at])
    prove fits(cluster, timeline.bookings, job.machines, idle_from, idle_from + job.limit)
    placement = timeline.place(job.machines, job.limit)
    start = placement.start
    offers.push(placement.offers)
    timeline.book(Booking { start, end: start + job.limit, machines: job.machines })
  }

  running_count = jobs.find_where(job => not job.is_running()) else jobs.size
  Schedule { cluster, jobs, running_count, bookings: timeline.bookings, offers }
}

pub fn Schedule.has_running_jobs(self) -> Bool { @running_count > 0 }

// The rank that the user sees, which counts the waiting jobs from 1. A running job has none.
pub fn Schedule.rank_of(self, position: Size) -> Int? {
  require position < @jobs.size

  if @jobs[position].is_running() { none } else { position - @running_count + 1 }
}

// When a job will start, or when it really did if it's running.
pub fn Schedule.start_of(self, position: Size) -> Int {
  require position < @jobs.size
  claim if @jobs[position].is_running() {
    @jobs[position].started == result
  } else {
    result == @bookings[position].start
  }

  @jobs[position].started else @bookings[position].start
}

// Whether the list says for each position if its job starts ahead of its turn, before some job
// that's above it.
pub spec fn are_gap_fillers(bookings: [Booking], fillers: [Bool]) -> Bool {
  fillers.size == bookings.size and every position, fills_gap in fillers {
    fills_gap == any above in bookings[..position] { above.start > bookings[position].start }
  }
}

pub fn Schedule.gap_fillers(self) -> List<Bool> {
  claim are_gap_fillers(@bookings, result)

  var fillers = List<Bool>(), last_to_start = 0
  for at, booking in @bookings {
    invariant last_to_start == 0 or 0 <= last_to_start < at
    invariant every above in @bookings[..at] { above.start <= @bookings[last_to_start].start }

    is_ahead = booking.start < @bookings[last_to_start].start
    fillers.push(is_ahead)
    if not is_ahead { last_to_start = at }
  }

  fillers
}

// Running and waiting jobs together never use more machines than exist.
pub proof fn never_overbooks(schedule: Schedule, minute: Int) {
  claim machines_in_use(schedule.bookings, minute) <= schedule.cluster.machines

  top_never_overbooks(schedule, schedule.jobs.size, minute)
}

proof fn top_never_overbooks(schedule: Schedule, count: Int, minute: Int) {
  require 0 <= count <= schedule.jobs.size
  claim machines_in_use(schedule.bookings[..count], minute) <= schedule.cluster.machines
  decreases count

  if count > 0 { top_never_overbooks(schedule, count - 1, minute) }
}

// No job runs into a shutdown, even if it takes the whole of its time limit.
pub proof fn avoids_shutdowns(schedule: Schedule, position: Int, minute: Int) {
  require 0 <= position < schedule.jobs.size
  require minute >= 0 and 0 <= minute - schedule.start_of(position) < schedule.jobs[position].limit
  claim every shutdown in schedule.cluster.shutdowns {
    minute < shutdown.start or minute >= shutdown.end
  }
}

// No job delays one that's ranked above it: the top of a queue gets the same bookings whatever is
// below it, and even if nothing is.
pub proof fn lower_jobs_delay_nothing(one: Schedule, other: Schedule, count: Int) {
  require one.cluster == other.cluster
  require 0 <= count <= min(one.jobs.size, other.jobs.size)
  require one.jobs[..count] == other.jobs[..count]
  claim one.bookings[..count] == other.bookings[..count]
  decreases count

  if count > 0 { lower_jobs_delay_nothing(one, other, count - 1) }
}

// A waiting job starts no later for having fewer of the same jobs above it.
pub proof fn higher_job_starts_no_later(one: Schedule, high: Int, other: Schedule, low: Int) {
  require one.cluster == other.cluster
  require 0 <= high < one.jobs.size and high <= low < other.jobs.size
  require not one.jobs[high].is_running()
  require one.bookings[..high] == other.bookings[..high] and one.jobs[high] == other.jobs[low]
  claim one.bookings[high].start <= other.bookings[low].start

  spec job = one.jobs[high]
  spec start = other.bookings[low].start
  spec few = one.bookings[..high]
  spec many = other.bookings[..low]
  prove many == few + other.bookings[high..low]
  prove fits(one.cluster, few, job.machines, start, start + job.limit)
}

// A job that takes an offer's limit gets that offer's start.
pub proof fn offer_is_kept(before: Schedule, after: Schedule, position: Int, offer: Offer) {
  require 0 <= position < min(before.jobs.size, after.jobs.size)
    and before.offers[position].has(offer)
  require after.cluster == before.cluster and after.jobs[..position] == before.jobs[..position]
  require after.jobs[position] == Job { ..before.jobs[position], limit: offer.limit }
  claim after.bookings[..position] == before.bookings[..position]
  claim after.bookings[position].start == offer.start
  claim offer.start < before.bookings[position].start and offer.limit < before.jobs[position].limit

  lower_jobs_delay_nothing(before, after, position)
}
