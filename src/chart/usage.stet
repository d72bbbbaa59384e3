// How many machines a schedule has in use at each time.
import ../cluster { Booking }

// The machines that are in use from this minute until the next step.
type Step { minute: Int, machines: Int }

pub type Usage { steps: List<Step> }

pub fn Usage.new(bookings: [Booking]) -> Usage {
  // Ends come before starts in the same minute, so that no sum passes the size of the cluster.
  var changes = bookings.map(booking => (booking.end, -booking.machines))
    + bookings.map(booking => (booking.start, Int(booking.machines)))
  changes.sort_by_int(change => change.0)

  var steps: List<Step> = [Step { minute: Int.min_value(), machines: 0 }], machines = 0
  for together in changes.chunks_by(change => change.0) {
    machines += together.sum(change => change.1)
    steps.push(Step { minute: together[0].0, machines })
  }

  Usage { steps }
}

// The most machines that are in use at once, from `start` up to but not including `end`.
pub fn Usage.peak(self, start: Int, end: Int) -> Int {
  first = @steps.partition_point(step => step.minute <= start) - 1
  during = @steps[first..@steps.partition_point(step => step.minute < end)]
  (during.max_by(step => step.machines) else panic("the period isn't empty")).machines
}
