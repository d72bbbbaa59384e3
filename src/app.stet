// The state of the interface, and what the user can do to it. It knows nothing about the screen.
import ./queue_file { Queue }

pub type App {
  pub readonly queue: Frozen<Queue>,
  // The rank of the selected job.
  pub readonly selected: Size = 0,
}

pub fn App.new(take queue: Queue) -> App { App { queue: Frozen.of(queue) } }

pub fn App.select(edit self, rank: Size) { @selected = rank }
