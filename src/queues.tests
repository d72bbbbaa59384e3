// The queues that tests in several files use.
import ./cluster { Cluster, Job, Shutdown }
import ./schedule { Schedule }

pub const monday_queue: Str = embed "../examples/monday.queue"
pub const busy_queue: Str = embed "../examples/busy.queue"
pub const probe_queue: Str = embed "../examples/probe.queue"

pub const small_queue = """
  machines 4
  now 2027-01-11 08:00
  shutdown 2027-01-11 20:00 4h
  job first ann 3 2h
  job wide bob 4 3h
  job long cat 1 5h
  job quick ann 1 1h
  """

// A file for 64 machines, from the rest of its lines with `;` between them.
pub fn queue_of(lines: Str, now: Str = "2027-01-11 08:00") -> Text {
  "machines 64\nnow {now}\n{lines.replace(";", "\n")}"
}

// Each job is a machine count and a time limit, and each shutdown is a start and an end.
pub fn schedule_of(machines: Int, jobs: [(Int, Int)], shutdowns: [(Int, Int)] = []) -> Schedule {
  Schedule.new(
    Cluster { machines, shutdowns: shutdowns.map(((start, end)) => Shutdown { start, end }) },
    jobs.map(((count, limit)) => Job { name: "job", owner: "ann", machines: count, limit }),
  )
}
