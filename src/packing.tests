import ./cluster { Cluster, Job }
import ./model { Sample }
import ./schedule { Schedule }

// Each booking is a start, an end and a machine count. Each result is a rank and its band.
fn packed(bookings: [(Int, Int, Int)]) -> List<(Int, Int, Int)> {
  pack(4, bookings.map(((start, end, machines)) => Booking { start, end, machines }))
    .map(block => (Int(block.rank), block.band.low, block.band.high))
}

test "the longest job goes lowest, and machines that are given back are joined" {
  expect packed([(0, 5, 1), (0, 9, 1), (0, 5, 1), (5, 9, 3)])
    == [(1, 0, 1), (0, 1, 2), (2, 2, 3), (3, 1, 4)]
}

test "a job is split only if the free machines aren't together" {
  expect packed([(0, 5, 1), (1, 9, 1), (5, 9, 2)]).last() == (2, 2, 4)
  expect packed([(0, 5, 1), (1, 9, 1), (5, 9, 3)])[2..] == [(2, 0, 1), (2, 2, 4)]
}

test "each job gets its machines, and no machine runs two jobs at once" (sample: Sample) {
  bookings = Schedule.new(sample.cluster(), sample.jobs()).bookings
  var given = List.filled(bookings.size, 0), busy = Set<(Int, Int)>()
  for block in pack(sample.cluster().machines, bookings) {
    for machine in block.band.low..block.band.high {
      expect 0 <= machine < sample.cluster().machines
      given[block.rank] += 1
      for minute in bookings[block.rank].start..bookings[block.rank].end {
        expect not busy.has((machine, minute))
        busy.add((machine, minute))
      }
    }
  }

  expect given == bookings.map(booking => Int(booking.machines))
}

test "a large cluster's machines are shared out too, however they're split up" (
  requests: List<(u8, u8)>,
) {
  scale = each(1, Int.max_value() / 600)
  jobs = requests.map(((machines, limit)) => Job {
    name: "job",
    owner: "ann",
    machines: (Int(machines) + 1) * scale,
    limit: Int(limit) + 1,
  })

  bookings = Schedule.new(Cluster { machines: 600 * scale }, jobs).bookings
  blocks = pack(600 * scale, bookings)
  var given = List.filled(bookings.size, 0)
  for at, block in blocks {
    (band, booking) = (block.band, bookings[block.rank])
    expect 0 <= band.low < band.high <= 600 * scale
    given[block.rank] += band.high - band.low
    for other in blocks[..at] {
      if other.band.high <= band.low or band.high <= other.band.low { continue }
      expect bookings[other.rank].end <= booking.start or booking.end <= bookings[other.rank].start
    }
  }

  expect given == jobs.map(job => Int(job.machines))
}

test "a running job keeps its place when a longer one starts beside it" {
  bookings: List<Booking> = [
    Booking { start: 0, end: 5, machines: 1 },
    Booking { start: 0, end: each(4, 9), machines: 2 },
  ]
  expect pack(4, bookings, running_count: 1)[0] == Block { rank: 0, band: Band { low: 0, high: 1 } }
}
