// The state of the interface, and what the user can do to it. It knows nothing about the screen.
import ./queue_file { Queue }
import ./schedule { Schedule }
import ./times { Calendar }

// The state is copied for every key, so whatever grows with the queue is Frozen.
pub type App {
  pub readonly calendar: Calendar,
  pub readonly schedule: Frozen<Schedule>,
  // The rank of the selected job.
  pub readonly selected: Size = 0,
}

pub fn App.new(queue: Queue) -> App {
  App { calendar: queue.calendar, schedule: Frozen.of(Schedule.new(queue.cluster, queue.jobs)) }
}

pub fn App.select(edit self, rank: Size) { @selected = rank }
