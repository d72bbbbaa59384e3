import ./queues { busy_queue }

const heading = "machines 8\nnow 2027-01-11 08:00\n"

fn mistake_in(text: Str) -> Text {
  _ = parse(text) catch e { return "{e.line else 0}: {e.reason}" }
  "none"
}

test "jobs are ranked in the order of their lines" {
  queue = parse(heading + "job b ann 8 1h30m\njob a bob 1 2d\n")
  expect queue.cluster.machines == 8
  expect queue.jobs == [
    Job { name: "b", owner: "ann", machines: 8, limit: 90 },
    Job { name: "a", owner: "bob", machines: 1, limit: 2880 },
  ]
}

test "comments, blank lines, tabs and CR LF are allowed, and the heading may come last" {
  queue = parse("# Monday\r\n\r\n  job\trun#2 ann  2 1h # urgent\r\n" + heading)
  expect queue.jobs == [Job { name: "run#2", owner: "ann", machines: 2, limit: 60 }]
}

test "the machines are given once" {
  expect mistake_in("job a ann 1 1h") == "0: there's no `machines` line"
  expect mistake_in("machines 8\nmachines 9") == "2: `machines` was given on line 1"
  expect mistake_in("machines") == "1: expected `machines COUNT`"
  expect mistake_in("machines 0") == "1: expected a machine count of 1 or more, but found `0`"
}

test "a job that could never run is refused" {
  expect mistake_in("job a ann 9 1h\n" + heading) == "1: a needs 9 machines, but the cluster has 8"
}

test "a mistake in a job is reported with its line" {
  expect mistake_in("job a 1 1h\n" + heading) == "1: expected `job NAME OWNER MACHINES LIMIT`"
  expect mistake_in("\njob a ann -1 1h\n" + heading)
    == "2: expected a machine count of 1 or more, but found `-1`"
  expect mistake_in("job a ann 1 0m\n" + heading)
    == "1: expected a length of time such as 45m, 4h or 1d12h, but found `0m`"
  expect mistake_in("job a ann 1 1h\njob a bob 1 1h\n" + heading)
    == "2: there's already a job called a, on line 1"
}

test "a line of an unknown kind is refused, and so is an empty queue" {
  expect mistake_in("jbo a ann 1 1h")
    == "1: `jbo` isn't `machines`, `now`, `shutdown`, `running` or `job`"
  expect mistake_in(heading) == "0: there's no `job` line"
}

test "a shutdown is counted in minutes from now, even if it has begun" {
  queue =
    parse(heading + "shutdown 2027-01-12 06:00 8h\nshutdown 2027-01-11 07:30 1h\njob a b 1 1h")
  expect queue.cluster.shutdowns
    == [Shutdown { start: 1320, end: 1800 }, Shutdown { start: -30, end: 30 }]
}

test "a mistake in a date is reported with its line" {
  expect mistake_in("machines 8") == "0: there's no `now` line"
  expect mistake_in("machines 8\nnow 08:00") == "2: expected `now DATE TIME`"
  expect mistake_in(heading + "shutdown 2027-01-12 8h") == "3: expected `shutdown DATE TIME LENGTH`"
  expect mistake_in(heading + "shutdown 2027-02-30 06:00 8h")
    == "3: expected a time such as 2027-01-11 08:00, but found `2027-02-30 06:00`"
}

test "everything has to end within the calendar" {
  too_long = "0: these jobs might run past the year 9999"
  late = heading + "shutdown 9999-12-31 22:00 1h\n"
  expect mistake_in(late + "job a ann 1 59m") == "none"
  expect mistake_in(late + "job a ann 1 60m") == too_long
  expect mistake_in(late + "job a ann 1 9223372036854775807m") == too_long
  expect mistake_in(heading + "shutdown 2027-01-12 06:00 9223372036854775807m")
    == "3: the shutdown runs past the year 9999"
}

test "any text is either read or refused" (text: Text) { _ = mistake_in(heading + text) }

test "the calendar has to hold all of the jobs after the latest shutdown, wherever that's listed" {
  late = heading + "shutdown 9999-12-31 22:00 1h\nshutdown 2027-01-12 06:00 1h\n"
  jobs = "job a ann 1 20m\njob b ann 1 20m\njob c ann 1 "
  expect mistake_in(late + jobs + "19m") == "none"
  expect mistake_in(late + jobs + "20m") == "0: these jobs might run past the year 9999"
}

test "a shutdown is blamed only if it runs past the last minute" {
  last_hour = heading + "job a ann 1 1m\nshutdown 9999-12-31 23:00 "
  expect mistake_in(last_hour + "59m") == "0: these jobs might run past the year 9999"
  expect mistake_in(last_hour + "60m") == "4: the shutdown runs past the year 9999"
}

test "a byte-order mark at the start is ignored" {
  expect mistake_in("\u{feff}" + heading + "job a ann 1 1h") == "none"
}

// The months of 2027 and of 2028, which is a leap year.
const days_in_months = [
  31, 28, 31, 30, 31, 30, 31, 31, 30, 31, 30, 31, 31, 29, 31, 30, 31, 30, 31, 31, 30, 31, 30, 31,
]

type MinuteInTwoYears = Int where 0 <= it < 731 * 1440

// Writes a minute since 2027 began, without the program's calendar.
fn written(minute: MinuteInTwoYears) -> Text {
  var day = minute / 1440, month = 0
  while day >= days_in_months[month] {
    day -= days_in_months[month]
    month += 1
  }

  date = "{2027 + month / 12}-{(month % 12 + 1).zero_pad(2)}-{(day + 1).zero_pad(2)}"
  "{date} {(minute / 60 % 24).zero_pad(2)}:{(minute % 60).zero_pad(2)}"
}

test "a shutdown on any date, and a length in any units, are read to the minute" (
  now: MinuteInTwoYears,
  start: MinuteInTwoYears,
  days: u16,
  hours: u8,
  minutes: u8,
) {
  length = "{days}d{hours}h{Int(minutes) + 1}m"
  total = Int(days) * 1440 + Int(hours) * 60 + Int(minutes) + 1
  queue = parse("""
    machines 8
    now {written(now)}
    shutdown {written(start)} {length}
    job a ann 3 {length}
    """)
  expect queue.cluster.shutdowns == [Shutdown { start: start - now, end: start - now + total }]
  expect queue.jobs == [Job { name: "a", owner: "ann", machines: 3, limit: total }]
}

test "running jobs come first wherever their lines are, the soonest to end first, and ties in order" {
  queue = parse("""
    running c ann 1 3h 2027-01-11 07:00
    job w bob 8 1h
    running b cat 2 2h 2027-01-11 08:00
    {heading}
    running d dan 3 1d 2027-01-10 08:01
    running a eve 2 4h 2027-01-11 06:00
    """)
  expect queue.jobs == [
    Job { name: "d", owner: "dan", machines: 3, limit: 1440, started: -1439, file_order: 2 },
    Job { name: "c", owner: "ann", machines: 1, limit: 180, started: -60, file_order: 0 },
    Job { name: "b", owner: "cat", machines: 2, limit: 120, started: 0, file_order: 1 },
    Job { name: "a", owner: "eve", machines: 2, limit: 240, started: -120, file_order: 3 },
    Job { name: "w", owner: "bob", machines: 8, limit: 60 },
  ]
}

// The busy example with some words replaced, however they're spaced there.
fn busy_with(words: Str, replacement: Str) -> Text {
  file = busy_queue.lines().map(line => line.words().list().join(" ")).join("\n")
  expect file.count(words) == 1
  file.replace(words, replacement)
}

test "a running job has started, hasn't ended, and ends before the next shutdown" {
  (times, expected) = each(
    ("3h1m 2027-01-11 05:00", "none"),
    ("1d1h 2027-01-11 05:00", "none"),
    ("8h 2027-01-11 08:00", "none"),
    ("3h 2027-01-11 05:00", "7: ocean has reached its limit by `now`"),
    ("1d1h1m 2027-01-11 05:00", "7: ocean would run into a shutdown"),
    ("8h 2027-01-11 08:01", "7: ocean started after `now`"),
  )
  expect mistake_in(busy_with("8h 2027-01-11 05:00", times)) == expected
}

test "a shutdown counts against a running job only from now on" {
  file = busy_queue + "shutdown 2027-01-11 07:00 "
  expect mistake_in(file + "1h") == "none"
  expect mistake_in(file + "1h1m") == "7: ocean would run into a shutdown"
}

test "the running jobs' machines are added up in the file's order" {
  expect mistake_in(busy_with("genome tanaka 16", "genome tanaka 24")) == "none"
  expect mistake_in(busy_with("genome tanaka 16", "genome tanaka 25"))
    == "8: genome is running on 25 machines, but the cluster has 24 left of 64"
  expect mistake_in(busy_with("tanaka 16", "tanaka {Int.max_value()}")).starts_with("8: ")
}

test "a name that a running job shares is refused at the later line" {
  expect mistake_in(busy_with("mesh", "ocean"))
    == "14: there's already a job called ocean, on line 7"
  expect mistake_in(busy_with("genome", "ocean"))
    == "8: there's already a job called ocean, on line 7"
  expect mistake_in(busy_queue + "running mesh ann 1 1h 2027-01-11 08:00")
    == "15: there's already a job called mesh, on line 14"
}

test "a running job needs its start, and isn't a queue by itself" {
  expect mistake_in(heading + "running a ann 1 1h")
    == "3: expected `running NAME OWNER MACHINES LIMIT DATE TIME`"
  expect mistake_in(heading + "running a ann 1 1h 2027-01-11 8")
    == "3: expected a time such as 2027-01-11 08:00, but found `2027-01-11 8`"
  expect mistake_in(heading + "running a ann 1 1h 2027-01-11 08:00") == "0: there's no `job` line"
}

test "the calendar has to hold a running job's whole limit, and not just what's left of it" {
  too_long = "0: these jobs might run past the year 9999"
  file = "machines 8\nnow 9999-12-31 22:00\njob a ann 1 19m\nrunning b bob 1 "
  expect mistake_in(file + "100m 9999-12-31 21:00") == "none"
  expect mistake_in(file + each("101m", "9223372036854775807m") + " 9999-12-31 21:00") == too_long
}
