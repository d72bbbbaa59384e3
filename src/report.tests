import ./cluster { Cluster, Shutdown }
import ./model { Sample, starts_by_name }

// These take turns on one machine, so they start at 0, 10, 30 and 70.
fn one_at_a_time() -> Rehearsal {
  jobs: List<Job> = [
    Job { name: "a", owner: "ann", machines: 1, limit: 10 },
    Job { name: "b", owner: "bob", machines: 1, limit: 20 },
    Job { name: "c", owner: "bob", machines: 1, limit: 40 },
    Job { name: "d", owner: "ann", machines: 1, limit: 80 },
  ]

  Rehearsal.new(Frozen.of(Schedule.new(Cluster { machines: 1 }, jobs)))
}

test "a move is compared with the loaded queue, and the longest delay is listed first" {
  expect changes_in(one_at_a_time().with_job_moved(2, 1).with_job_moved(1, 0)) == [
    Change { position: 1, old_start: 0, new_start: 40 },
    Change { position: 2, old_start: 10, new_start: 50 },
    Change { position: 0, old_start: 30, new_start: 0 },
  ]
}

test "moving a job back leaves no changes" {
  back = one_at_a_time().with_job_moved(3, 0).with_job_moved(0, 3)
  expect changes_in(back).is_empty() and costs_in(back).is_empty()
}

test "an owner's delays are added up, and a gain doesn't cancel them" {
  expect costs_in(one_at_a_time().with_job_moved(3, 0))
    == [Cost { owner: "bob", delay: 160 }, Cost { owner: "ann", delay: 80 }]
}

test "a job that takes an offer can push back a job below it" {
  jobs: List<Job> = [
    Job { name: "long", owner: "ann", machines: 1, limit: 90 },
    Job { name: "short", owner: "bob", machines: 1, limit: 20 },
  ]

  cluster = Cluster { machines: 1, shutdowns: [Shutdown { start: 60, end: 100 }] }
  loaded = Rehearsal.new(Frozen.of(Schedule.new(cluster, jobs)))
  expect changes_in(loaded.with_offer_taken(0, 0)) == [
    Change { position: 1, old_start: 0, new_start: 100 },
    Change { position: 0, old_start: 100, new_start: 0 },
  ]
}

test "the changes are those that the model finds by name" (sample: Sample, moves: List<(u8, u8)>) {
  var jobs = sample.jobs()
  (top, count) = (sample.running_jobs().size, sample.requests.size)
  if count == 0 { return }

  before = starts_by_name(sample.cluster(), jobs)
  var rehearsal = Rehearsal.new(Frozen.of(Schedule.new(sample.cluster(), jobs)))
  for (first, second) in moves {
    (from, to) = (top + first % count, top + second % count)
    rehearsal = rehearsal.with_job_moved(from, to)
    job = jobs.remove(from)
    jobs.insert(to, job)
  }

  var expected = Map<Text, (Int, Int)>()
  for name, start in starts_by_name(sample.cluster(), jobs) {
    if start != before[name] { expected[name] = (before[name], start) }
  }

  expect rehearsal.current.jobs == jobs
  expect expected == Map.of(
    changes_in(rehearsal),
    change => (jobs[change.position].name, (change.old_start, change.new_start)),
  )
}
