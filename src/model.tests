// A slow scheduler that tries every minute, and small queues to try it on.
import ./cluster { Cluster, Job, Offer, Shutdown }
import ./queue_file { Queue }
import ./times { Calendar }

pub type Count = Int where 1 <= it <= 5
pub type Length = Int where 1 <= it <= 12
pub type Time = Int where -5 <= it <= 60

pub type TimeRun = Int where 0 <= it <= 60

// A running job's machines, how long it has run and how long it has left.
pub type UnderWay = (Count, TimeRun, Length)

pub data Sample {
  requests: List<(Count, Length)>,
  shutdowns: List<(Time, Length)>,
  under_way: List<UnderWay> = [],
}

pub fn Sample.cluster(self) -> Cluster {
  shutdowns = @shutdowns.map(((start, length)) => Shutdown { start, end: start + length })
  Cluster { machines: 5, shutdowns }
}

// These are in the file's order. A job that a file would be refused for is left out.
pub fn Sample.running_jobs(self) -> List<Job> {
  var jobs = List<Job>()
  for at, (machines, time_run, time_left) in @under_way {
    if jobs.sum(job => job.machines) + machines > 5 { continue }
    if @shutdowns.any(((start, length)) => start < time_left and start + length > 0) { continue }
    limit = time_run + time_left
    jobs.push(Job { name: "run{at}", owner: "owner{at % 3}", machines, limit, started: -time_run })
  }

  jobs
}

pub fn Sample.jobs(self) -> List<Job> {
  @running_jobs().sorted_by(job => job.limit + (job.started else 0)) + @waiting_jobs()
}

pub fn Sample.waiting_jobs(self) -> List<Job> {
  List.filled_by(@requests.size, at => {
    (machines, limit) = @requests[at]
    Job { name: "job{at}", owner: "owner{at % 3}", machines, limit }
  })
}

// It begins at midnight on Monday 11 January.
pub fn Sample.queue(self) -> Queue {
  beginning = times.parse_moment("2027-01-11", "00:00") else panic("that's a date")
  Queue { calendar: Calendar { beginning }, cluster: @cluster(), jobs: @jobs() }
}

pub fn starts_by_name(cluster: Cluster, jobs: [Job]) -> Map<Text, Int> {
  var by_name = Map<Text, Int>()
  for position, start in starts(cluster, jobs) { by_name[jobs[position].name] = start }
  by_name
}

pub fn starts(cluster: Cluster, jobs: [Job]) -> List<Int> {
  reopening = cluster.shutdowns.sum(shutdown => max(shutdown.end, 0))
  var free = List.filled(reopening + jobs.sum(job => job.limit), Int(cluster.machines))
  for shutdown in cluster.shutdowns {
    for minute in max(shutdown.start, 0)..shutdown.end { free[minute] = 0 }
  }

  for job in jobs {
    started = job.started else continue
    for minute in 0..started + job.limit { free[minute] -= job.machines }
  }

  var found = List<Int>()
  for job in jobs {
    if job.started is some(started) {
      found.push(started)
      continue
    }

    var start = 0
    while free[start..start + job.limit].any(count => count < job.machines) { start += 1 }
    for minute in start..start + job.limit { free[minute] -= job.machines }
    found.push(start)
  }

  found
}

// Tries every shorter limit for one job, and keeps each that gains on those before it. The smallest
// cut comes first.
pub fn offers(cluster: Cluster, jobs: [Job], position: Size) -> List<Offer> {
  var tried = copy jobs, found = List<Offer>(), soonest = starts(cluster, jobs)[position]
  for limit in reverse 1..jobs[position].limit {
    tried[position].limit = limit
    start = starts(cluster, tried)[position]
    if start < soonest { found.push(Offer { limit, start }) }
    soonest = min(soonest, start)
  }

  found
}
