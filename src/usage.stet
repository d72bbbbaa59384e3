// What the chart needs to know of a schedule, whatever its scale and whichever job is selected.
import ./cluster { Booking }

// The machines that are in use from this minute until the next step.
type Step { minute: Int, machines: Int }

pub type Usage {
  steps: List<Step>,
  // Every position, with the most machines first. Among equals the longest comes first, so that the
  // chart changes seldom between the jobs that it shows.
  pub readonly largest_first: List<Size>,
}

pub fn Usage.new(bookings: [Booking]) -> Usage {
  // Ends come before starts in the same minute, so that no sum passes the size of the cluster.
  var changes = bookings.map(booking => (booking.end, -booking.machines))
    + bookings.map(booking => (booking.start, Int(booking.machines)))
  changes.sort_by_int(change => change.0)

  var steps: List<Step> = [Step { minute: Int.min_value(), machines: 0 }], machines = 0
  for together in changes.chunks_by(change => change.0) {
    machines += together.sum(change => change.1)
    steps.push(Step { minute: together[0].0, machines })
  }

  var positions: List<Size> = List.filled_by(bookings.size, position => position)
  positions.sort_by(
    position => (-bookings[position].machines, bookings[position].start - bookings[position].end)
  )
  Usage { steps, largest_first: positions }
}

// The most machines that are in use at once, from `start` up to but not including `end`.
pub fn Usage.peak(self, start: Int, end: Int) -> Int {
  first = @steps.partition_point(step => step.minute <= start) - 1
  during = @steps[first..@steps.partition_point(step => step.minute < end)]
  (during.max_by(step => step.machines) else panic("the period isn't empty")).machines
}
