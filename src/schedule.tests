import ./model { Sample }
import ./queues { schedule_of }

fn starts(machines: Int, jobs: [(Int, Int)], shutdowns: [(Int, Int)] = []) -> List<Int> {
  schedule_of(machines, jobs, shutdowns).bookings.map(booking => booking.start)
}

test "jobs run side by side while there are machines" {
  expect starts(4, [(2, 60), (2, 30), (1, 10)]) == [0, 0, 30]
  expect starts(4, []) == []
}

test "a small job fills a gap only if it's done before the job above needs the machines" {
  expect starts(4, [(3, 60), (4, 60), (1, 60)]) == [0, 60, 0]
  expect starts(4, [(3, 60), (4, 60), (1, 61)]) == [0, 60, 120]
}

test "a gap is kept for every job above, and not just for the first that waits" {
  expect starts(4, [(3, 60), (2, 60), (4, 60), (1, 200)]) == [0, 60, 120, 180]
}

test "a job may end as a shutdown starts, and no later" {
  expect starts(4, [(1, 60), (1, 61)], [(60, 100)]) == [0, 100]
}

test "shutdowns may overlap, come in any order, and be under way or over" {
  expect starts(4, [(1, 11), (1, 10)], [(50, 90), (-20, 30), (40, 60), (-9, -5)]) == [90, 30]
}

test "a job fills a gap if it starts before any job above it, and not just alongside one" {
  expect schedule_of(4, [(2, 60), (1, 60), (4, 60), (1, 30), (1, 30), (1, 5)]).gap_fillers()
    == [false, false, false, true, true, false]
}

test "the schedule is the one that trying every minute gives" (sample: Sample) {
  schedule = Schedule.new(sample.cluster(), sample.jobs())
  expect List.filled_by(schedule.jobs.size, position => schedule.start_of(position))
    == model.starts(sample.cluster(), sample.jobs())
}

test "a job is offered each gap that's longer than all of those before it" {
  shutdowns: List<(Int, Int)> = [(10, 20), (25, 30), (40, 50), (80, 90)]
  expect schedule_of(4, [(1, 31)], shutdowns).offers[0]
    == [Offer { limit: 10, start: 0 }, Offer { limit: 30, start: 50 }]
}

test "a job that waits only for machines is offered nothing" {
  expect schedule_of(4, [(3, 60), (2, 60)]).offers.all(offers => offers.is_empty())
}

test "the offers are those that trying every shorter limit gives" (sample: Sample, pick: u8) {
  jobs = sample.jobs()
  if jobs.is_empty() { return }

  position = pick % jobs.size
  expect Schedule.new(sample.cluster(), jobs).offers[position]
    == model.offers(sample.cluster(), jobs, position).reversed()
}

test "waiting jobs, their gaps and their offers fit around the jobs that are running" {
  schedule = Schedule.new(Cluster { machines: 4 }, [
    Job { name: "late", owner: "ann", machines: 1, limit: 30, started: -10 },
    Job { name: "early", owner: "ann", machines: 2, limit: 90, started: -30 },
    Job { name: "wide", owner: "bob", machines: 4, limit: 10 },
    Job { name: "short", owner: "bob", machines: 1, limit: 20 },
    Job { name: "long", owner: "bob", machines: 2, limit: 41 },
  ])

  expect schedule.running_count == 2
  expect List.filled_by(5, position => schedule.rank_of(position)) == [none, none, 1, 2, 3]
  expect List.filled_by(5, position => schedule.start_of(position)) == [-10, -30, 60, 0, 70]
  expect schedule.gap_fillers() == [false, false, false, true, false]
  expect schedule.offers == [[], [], [], [], [Offer { limit: 40, start: 20 }]]
}
