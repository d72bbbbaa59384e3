// Reads a queue file. README.md describes the format.
import ./cluster {
  Cluster, Job, Limit, Machines, Shutdown, can_all_run, last_reopening, latest_end,
}
import ./times { Calendar }

// The jobs are in order of rank, the highest first.
pub data Queue { calendar: Calendar, cluster: Cluster, jobs: List<Job> }

// `line` is none for a mistake in the file as a whole.
pub data Mistake { line: Int?, reason: Text }

// A line that has something on it other than a comment.
type Line { number: Int, words: List<Str> }

fn Line.mistake(self, reason: Str) -> Mistake { Mistake { line: @number, reason } }

// Whether a name is enough to tell each job from the others.
spec fn has_distinct_names(jobs: [Job]) -> Bool {
  every rank, job in jobs {
    every above in jobs[..rank] { above.name != job.name }
  }
}

pub fn parse(text: Str) -> Queue {
  claim if succeeds {
    not result.jobs.is_empty() and has_distinct_names(result.jobs)
  }

  claim if succeeds {
    can_all_run(result.cluster, result.jobs, result.calendar.last_minute())
  }

  // No job or shutdown in the file is left out, and the jobs keep their order.
  claim if succeeds {
    result.jobs.map(job => job.name)
      == significant_lines(text)
        .filter(line => line.words[0] == "job")
        .map(line => line.words.get(1) else "")
  }

  claim if succeeds {
    result.cluster.shutdowns.size
      == significant_lines(text).count(line => line.words[0] == "shutdown")
  }

  lines = significant_lines(text)
  for line in lines {
    if line.words[0] is not ("machines" | "now" | "shutdown" | "job") {
      fail line.mistake("`{line.words[0]}` isn't `machines`, `now`, `shutdown` or `job`")
    }
  }

  machines = parse_machines(only_line(lines, "machines"))
  calendar = parse_now(only_line(lines, "now"))
  cluster = Cluster { machines, shutdowns: parse_shutdowns(lines, calendar) }
  queue = Queue { calendar, cluster, jobs: parse_jobs(lines, cluster) }
  if not queue.ends_in_calendar() {
    fail Mistake { line: none, reason: "these jobs might run past the year 9999" }
  }

  queue
}

// In any order, the jobs end no later than if they ran one at a time after the last shutdown.
fn Queue.ends_in_calendar(self) -> Bool {
  claim result == (latest_end(@cluster, @jobs) <= @calendar.last_minute())

  var end = 0
  for at, shutdown in @cluster.shutdowns {
    invariant end == last_reopening(@cluster.shutdowns[..at])

    end = max(end, shutdown.end)
  }

  for job in @jobs { end = end.checked_add(job.limit) else return false }
  end <= @calendar.last_minute()
}

fn significant_lines(text: Str) -> List<Line> {
  var lines = List<Line>()
  for index, line in text.lines() {
    words = line.words().list()
    end = words.find_where(word => word.starts_with("#")) else words.size
    if end > 0 {
      lines.push(Line { number: index + 1, words: copy words[..end] })
    }
  }

  lines
}

fn only_line(lines: [Line], keyword: Str) -> Line {
  found = lines.filter(line => line.words[0] == keyword)
  if found.is_empty() {
    fail Mistake { line: none, reason: "there's no `{keyword}` line" }
  }

  if found.size > 1 {
    fail found[1].mistake("`{keyword}` was given on line {found[0].number}")
  }

  found[0]
}

fn parse_machines(line: Line) -> Machines {
  [_, count] = line.words else fail line.mistake("expected `machines COUNT`")
  parse_count(line, count)
}

fn parse_now(line: Line) -> Calendar {
  [_, date, clock] = line.words else fail line.mistake("expected `now DATE TIME`")
  Calendar { beginning: parse_moment(line, date, clock) }
}

fn parse_shutdowns(lines: [Line], calendar: Calendar) -> List<Shutdown> {
  claim if succeeds {
    result.size == lines.count(line => line.words[0] == "shutdown")
  }

  var shutdowns = List<Shutdown>()
  for line in lines {
    if line.words[0] != "shutdown" { continue }
    [_, date, clock, length] =
      line.words else fail line.mistake("expected `shutdown DATE TIME LENGTH`")
    start = calendar.minute_of(parse_moment(line, date, clock))
    minutes = parse_length(line, length)
    if minutes > calendar.last_minute() - start {
      fail line.mistake("the shutdown runs past the year 9999")
    }

    shutdowns.push(Shutdown { start, end: start + minutes })
  }

  shutdowns
}

fn parse_moment(line: Line, date: Str, clock: Str) -> Moment {
  times.parse_moment(date, clock)
    else fail line.mistake("expected a time such as 2027-01-11 08:00, but found `{date} {clock}`")
}

fn parse_count(line: Line, word: Str) -> Machines {
  if word.to_int() is some(number) and Machines.of(number) is some(count) { return count }
  fail line.mistake("expected a machine count of 1 or more, but found `{word}`")
}

fn parse_length(line: Line, word: Str) -> Limit {
  if times.parse_length(word) is some(minutes) and Limit.of(minutes) is some(limit) { return limit }
  fail line.mistake("expected a length of time such as 45m, 4h or 1d12h, but found `{word}`")
}

fn parse_jobs(lines: [Line], cluster: Cluster) -> List<Job> {
  claim if succeeds { not result.is_empty() and has_distinct_names(result) }
  claim if succeeds {
    every job in result { job.machines <= cluster.machines }
  }

  claim if succeeds {
    result.map(job => job.name)
      == lines.filter(line => line.words[0] == "job").map(line => line.words.get(1) else "")
  }

  var jobs = List<Job>(), line_of_name = Map<Text, Int>()
  for line in lines {
    if line.words[0] != "job" { continue }
    [_, name, owner, machines, limit] =
      line.words else fail line.mistake("expected `job NAME OWNER MACHINES LIMIT`")
    job = Job {
      name,
      owner,
      machines: parse_count(line, machines),
      limit: parse_length(line, limit),
    }

    if job.machines > cluster.machines {
      fail line.mistake(
        "{name} needs {job.machines} machines, but the cluster has {cluster.machines}"
      )
    }

    if line_of_name.put(name, line.number) is some(earlier) {
      fail line.mistake("there's already a job called {name}, on line {earlier}")
    }

    jobs.push(job)
  }

  if jobs.is_empty() { fail Mistake { line: none, reason: "there's no `job` line" } }
  jobs
}
