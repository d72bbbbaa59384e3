// Reads a queue file. README.md describes the format.
import ./cluster {
  Cluster, Job, Limit, Machines, Shutdown, can_all_run, can_carry_on, machines_running,
}
import ./times { Calendar }

// The running jobs come first, the soonest to end at the top, and then those that wait, in order of
// rank.
pub data Queue { calendar: Calendar, cluster: Cluster, jobs: List<Job> }

// `line` is none for a mistake in the file as a whole.
pub data Mistake { line: Int?, reason: Text }

// A line that has something on it other than a comment.
type Line { number: Int, words: List<Str> }

fn Line.mistake(self, reason: Str) -> Mistake { Mistake { line: @number, reason } }

// Whether a name is enough to tell each job from the others.
spec fn has_distinct_names(jobs: [Job]) -> Bool {
  every position, job in jobs {
    every above in jobs[..position] { above.name != job.name }
  }
}

spec fn names_on(lines: [Line], keyword: Str) -> [Str] {
  lines.filter(line => line.words[0] == keyword).map(line => line.words.get(1) else "")
}

pub fn parse(text: Str) -> Queue {
  claim if succeeds {
    result.jobs.any(job => not job.is_running()) and has_distinct_names(result.jobs)
  }

  claim if succeeds {
    can_all_run(result.cluster, result.jobs, result.calendar.last_minute())
  }

  // No job or shutdown in the file is left out, and the waiting jobs keep their order.
  claim if succeeds {
    result.jobs.filter(job => not job.is_running()).map(job => job.name)
      == names_on(significant_lines(text), "job")
  }

  claim if succeeds {
    is_permutation(
      result.jobs.filter(job => job.is_running()).map(job => job.name),
      names_on(significant_lines(text), "running"),
    )
  }

  claim if succeeds {
    result.cluster.shutdowns.size
      == significant_lines(text).count(line => line.words[0] == "shutdown")
  }

  lines = significant_lines(text)
  for line in lines {
    if line.words[0] is not ("machines" | "now" | "shutdown" | "running" | "job") {
      fail line.mistake("`{line.words[0]}` isn't `machines`, `now`, `shutdown`, `running` or `job`")
    }
  }

  machines = parse_machines(only_line(lines, "machines"))
  calendar = parse_now(only_line(lines, "now"))
  cluster = Cluster { machines, shutdowns: parse_shutdowns(lines, calendar) }
  JobsInFile { running, waiting } = parse_jobs(lines, cluster, calendar)
  spec in_use = machines_running(running)
  by_end = running.sorted_by(job => job.running_order())
  prove machines_running(by_end) == in_use
  prove machines_running(waiting) == 0
  prove (by_end + waiting).filter(job => job.is_running()) == by_end
  prove (by_end + waiting).filter(job => not job.is_running()) == waiting
  queue = Queue { calendar, cluster, jobs: by_end + waiting }
  if not cluster.is_sure_to_finish(queue.jobs, calendar.last_minute()) {
    fail Mistake { line: none, reason: "these jobs might run past the year 9999" }
  }

  queue
}

fn significant_lines(text: Str) -> List<Line> {
  var lines = List<Line>()
  for index, line in text.lines() {
    words = line.words().list()
    end = words.find_where(word => word.starts_with("#")) else words.size
    if end > 0 {
      lines.push(Line { number: index + 1, words: copy words[..end] })
    }
  }

  lines
}

fn only_line(lines: [Line], keyword: Str) -> Line {
  found = lines.filter(line => line.words[0] == keyword)
  if found.is_empty() {
    fail Mistake { line: none, reason: "there's no `{keyword}` line" }
  }

  if found.size > 1 {
    fail found[1].mistake("`{keyword}` was given on line {found[0].number}")
  }

  found[0]
}

fn parse_machines(line: Line) -> Machines {
  [_, count] = line.words else fail line.mistake("expected `machines COUNT`")
  parse_count(line, count)
}

fn parse_now(line: Line) -> Calendar {
  [_, date, clock] = line.words else fail line.mistake("expected `now DATE TIME`")
  Calendar { beginning: parse_moment(line, date, clock) }
}

fn parse_shutdowns(lines: [Line], calendar: Calendar) -> List<Shutdown> {
  claim if succeeds {
    result.size == lines.count(line => line.words[0] == "shutdown")
  }

  var shutdowns = List<Shutdown>()
  for line in lines {
    if line.words[0] != "shutdown" { continue }
    [_, date, clock, length] =
      line.words else fail line.mistake("expected `shutdown DATE TIME LENGTH`")
    start = calendar.minute_of(parse_moment(line, date, clock))
    minutes = parse_length(line, length)
    if minutes > calendar.last_minute() - start {
      fail line.mistake("the shutdown runs past the year 9999")
    }

    shutdowns.push(Shutdown { start, end: start + minutes })
  }

  shutdowns
}

fn parse_moment(line: Line, date: Str, clock: Str) -> Moment {
  times.parse_moment(date, clock)
    else fail line.mistake("expected a time such as 2027-01-11 08:00, but found `{date} {clock}`")
}

fn parse_count(line: Line, word: Str) -> Machines {
  if word.to_int() is some(number) and Machines.of(number) is some(count) { return count }
  fail line.mistake("expected a machine count of 1 or more, but found `{word}`")
}

fn parse_length(line: Line, word: Str) -> Limit {
  if times.parse_length(word) is some(minutes) and Limit.of(minutes) is some(limit) { return limit }
  fail line.mistake("expected a length of time such as 45m, 4h or 1d12h, but found `{word}`")
}

// Each list is in the file's order.
type JobsInFile { running: List<Job>, waiting: List<Job> }

fn parse_jobs(lines: [Line], cluster: Cluster, calendar: Calendar) -> JobsInFile {
  claim if succeeds {
    not result.waiting.is_empty() and has_distinct_names(result.running + result.waiting)
  }

  claim if succeeds {
    machines_running(result.running) <= cluster.machines and every job in result.running {
      job.is_running() and job.machines <= cluster.machines and can_carry_on(cluster, job)
    }
  }

  claim if succeeds {
    every job in result.waiting { not job.is_running() and job.machines <= cluster.machines }
  }

  claim if succeeds {
    result.running.map(job => job.name) == names_on(lines, "running")
      and result.waiting.map(job => job.name) == names_on(lines, "job")
  }

  var running = List<Job>(), waiting = List<Job>(), line_of_name = Map<Text, Int>()
  var free = Int(cluster.machines)
  for at, line in lines {
    invariant free >= 0 and free == cluster.machines - machines_running(running)
    invariant has_distinct_names(running) and has_distinct_names(waiting)
    invariant every one in running {
      every other in waiting { one.name != other.name }
    }

    invariant every job in running { line_of_name.has(job.name) }
    invariant every job in waiting { line_of_name.has(job.name) }
    invariant running.map(job => job.name) == names_on(lines[..at], "running")
    invariant waiting.map(job => job.name) == names_on(lines[..at], "job")

    job = match line.words[0] {
      "running" => Job {
        ..parse_running_job(line, cluster, calendar, free),
        file_order: running.size,
      }
      "job" => parse_waiting_job(line, cluster)
      else => continue
    }

    if line_of_name.put(job.name, line.number) is some(earlier) {
      fail line.mistake("there's already a job called {job.name}, on line {earlier}")
    }

    if job.is_running() {
      free -= job.machines
      running.push(job)
    } else {
      waiting.push(job)
    }
  }

  if waiting.is_empty() { fail Mistake { line: none, reason: "there's no `job` line" } }
  JobsInFile { running, waiting }
}

fn parse_waiting_job(line: Line, cluster: Cluster) -> Job {
  [_, name, owner, machines, limit] =
    line.words else fail line.mistake("expected `job NAME OWNER MACHINES LIMIT`")
  job = Job { name, owner, machines: parse_count(line, machines), limit: parse_length(line, limit) }
  if job.machines > cluster.machines {
    fail line.mistake(
      "{name} needs {job.machines} machines, but the cluster has {cluster.machines}"
    )
  }

  job
}

// `free` is how many machines the running jobs on earlier lines have left.
fn parse_running_job(line: Line, cluster: Cluster, calendar: Calendar, free: Int) -> Job {
  claim if succeeds {
    result.is_running() and result.machines <= free and can_carry_on(cluster, result)
  }

  [_, name, owner, count, length, date, clock] =
    line.words else fail line.mistake("expected `running NAME OWNER MACHINES LIMIT DATE TIME`")
  (machines, limit) = (parse_count(line, count), parse_length(line, length))
  start = calendar.minute_of(parse_moment(line, date, clock))
  if start > 0 { fail line.mistake("{name} started after `now`") }

  end = start + limit
  if end <= 0 { fail line.mistake("{name} has reached its limit by `now`") }
  if not cluster.is_up_until(end) { fail line.mistake("{name} would run into a shutdown") }

  if machines > free {
    fail line.mistake(
      "{name} is running on {machines} machines, but the cluster has {free} left of {cluster.machines}"
    )
  }

  Job { name, owner, machines, limit, started: start }
}
