import ../queues { busy_queue, monday_queue, probe_queue, queue_of, small_queue }
import ./driver {
  Driver, busy_after, busy_selection, down, end, escape, frame_after, home, screen_after,
  selection_after, squeezed, up,
}

test "the screen says what each key would do now" {
  expect screen_after("")
    .ends_with("space pick up t to top e +1h / find u undo r reset + zoom q quit")
  expect screen_after("+")
    .ends_with("space pick up t to top e +1h / find u undo r reset + zoom - out q quit")
  expect screen_after(" ")
    .ends_with("space drop escape cancel t to top e +1h u undo r reset + zoom q quit")
  expect screen_after("+ ")
    .ends_with("space drop escape cancel t top e +1h u undo r reset + zoom - out q quit")
  expect screen_after("+ ", columns: 100)
    .ends_with("space drop escape cancel t to top e +1h u undo r reset + zoom - out q quit")
  expect screen_after(down + "t\t").contains("tab for the queue")
}

test "the arrows select a job" {
  expect selection_after(down + down) == "3 long cat 1 5h Mon 11 Jan 13:00"
}

test "the example goes as README.md tells it" {
  expect screen_after("/cata\rt", monday_queue).contains("Changed starts: 8 later")
  expect screen_after("/cata\rtu1", monday_queue).contains(squeezed("""
    Who pays: lindqvist +18h, alvarez +3h
    10 glacier  lindqvist Tue 12 Jan 01:00 → Tue 12 Jan 19:00 +18h
    11 render   alvarez   Tue 12 Jan 19:00 → Tue 12 Jan 22:00  +3h
    7  catalyst okafor    Tue 12 Jan 22:00 → Tue 12 Jan 01:00 -21h
    """))
}

const readme: [u8] = embed "../../README.md"

test "the charts in README.md are what the screen shows" {
  (file, keys) = each(
    (monday_queue, "/cata\rtu1"),
    (busy_queue, "/cata\rt/ocean\rx"),
    (probe_queue, ""),
    (probe_queue, end),
  )
  lines = frame_after(keys, file).text().lines()
  expect readme.contains(lines[..7].map(line => "    {line.trim_end()}\n").join(""))
}

test "a job that's picked up moves with the arrows until it's put down" {
  expect selection_after(" " + down).starts_with("2 ↕ first")
  expect selection_after(" " + end + up).starts_with("3 ↕ first")
  expect selection_after(" " + down + " " + down).starts_with("3 long")
}

test "one undo, or Esc, takes back a whole carry" {
  expect screen_after(" " + down + down + each(" u", "u", escape)) == screen_after("")
}

test "a carry goes on after the screen is resized, and is still one edit" {
  var driver = Driver.new(monday_queue)
  _ = driver.press("/catalyst\r " + up + up)
  driver.session.resize((100, 30))
  expect squeezed(ui.highlighted_text(driver.draw())).starts_with("5 ↕ catalyst")

  dropped = driver.press(up + " ")
  expect squeezed(ui.highlighted_text(dropped))
    .starts_with("4 catalyst okafor 48 12h Tue 12 Jan 12:00")
  expect dropped.text().contains("Who pays: singh +12h, alvarez +12h")

  undone = driver.press("u")
  expect squeezed(ui.highlighted_text(undone)).starts_with("7 catalyst")
  expect undone.text().contains("None so far.")
}

test "putting back a job that was only lifted leaves the edit before it" {
  expect screen_after(down + "t " + escape) == screen_after(down + "t")
}

test "r goes back to the loaded queue with the same job selected, and can be undone" {
  expect screen_after(end + "t" + end + "tr") == screen_after(down + down)
  expect screen_after(down + "trru") == screen_after(down + "t")
}

test "a key that changes nothing leaves nothing to undo" {
  expect screen_after(down + "ttu") == screen_after(down)
  expect screen_after("tru") == screen_after("")
}

test "a suggested limit gives the start shown, and can be undone" {
  expect screen_after(down + down)
    .contains("Press 1: with a limit of 2h it starts Mon 11 Jan 08:00, 5h sooner")
  expect selection_after(down + down + "1") == "3 long cat 1 *2h Mon 11 Jan 08:00 yes -5h"
  expect screen_after(down + down + "1").contains("Who pays: ann +5h")
  expect screen_after(down + down + "1" + each("u", "r")) == screen_after(down + down)
}

test "times take no notice of a night when the clocks go forward" {
  lines = "shutdown 2027-03-28 06:00 1h; job a ann 32 6h; job b bob 32 6h1m"
  screen = screen_after(end, queue_of(lines, now: "2027-03-28 00:00"))
  expect screen.contains("1 a ann 32 6h Sun 28 Mar 00:00 2 b bob 32 6h1m Sun 28 Mar 07:00")
  expect screen.contains("Press 1: with a limit of 6h it starts Sun 28 Mar 00:00, 7h sooner")
  expect screen.count("Press") == 1
}

test "a job with no offer says why, and a digit does nothing" {
  expect screen_after("").contains("It starts now.")
  expect screen_after(down).contains("None would help.")
  expect screen_after(down + "1") == screen_after(down)
}

test "the smallest cut comes first, and taking one brings up those that didn't fit" {
  queue = """
    machines 1
    now 2027-01-11 00:00
    shutdown 2027-01-11 01:00 1h
    shutdown 2027-01-11 04:00 1h
    shutdown 2027-01-11 08:00 1h
    job slow ann 1 4h
    """
  expect screen_after("", queue).contains("(2 of 3: take one to see more)")
  expect screen_after("", queue).contains("Press 1: with a limit of 3h it starts Mon 11 Jan 05:00")
  expect screen_after("3", queue) == screen_after("", queue)
  expect screen_after("2", queue).contains("1 slow ann 1 *2h Mon 11 Jan 02:00")
  expect screen_after("21", queue).contains("1 slow ann 1 *1h Mon 11 Jan 00:00")
}

// The job is too long for each of the gaps before these shutdowns, which last 1, 2, 3 and 4 hours.
const four_gaps = """
  machines 1
  now 2027-01-11 00:00
  shutdown 2027-01-11 01:00 1h
  shutdown 2027-01-11 04:00 1h
  shutdown 2027-01-11 08:00 1h
  shutdown 2027-01-11 13:00 1h
  job slow ann 1 5h
  """

test "on a screen of 30 rows, each of 1, 2 and 3 gives the limit and the start that it's beside" {
  (key, limit, start, gain) =
    each(("1", "4h", "09:00", "5h"), ("2", "3h", "05:00", "9h"), ("3", "2h", "02:00", "12h"))
  expect screen_after("", four_gaps, rows: 30)
    .contains("Press {key}: with a limit of {limit} it starts Mon 11 Jan {start}, {gain} sooner")
  expect screen_after(key, four_gaps, rows: 30)
    .contains("1 slow ann 1 *{limit} Mon 11 Jan {start} -{gain}")
}

test "a digit that the screen doesn't name does nothing" {
  (rows, shown) = each((29, 2), (30, 3))
  screen = screen_after("", four_gaps, rows: rows)
  expect screen.contains("({shown} of 4: take one to see more)")
  for digit in 0..=9 {
    is_named = 1 <= digit <= shown
    expect screen.contains("Press {digit}:") == is_named
    expect (screen_after("{digit}", four_gaps, rows: rows) != screen) == is_named
  }
}

test "the heading says that there are more limits, however long the job's name is" {
  name = "gaussian_{"x".repeat(each(0..80))}_0042"
  expect screen_after("", four_gaps.replace("slow", name))
    .contains("0042 (2 of 4: take one to see more)")
}

test "the heading promises no more limits once they all fit" {
  expect screen_after("1", four_gaps, rows: 30).contains("Shorter limits for slow ─")
}

test "picking a job up gives the arrows back to the queue" {
  expect selection_after(down + "t\t " + down).starts_with("2 ↕ wide")
}

test "a screen of any size can be drawn" (columns: u8, rows: u8) {
  _ = frame_after(down + "t+" + end, small_queue, columns, rows)
}

// Wide, joining, invisible and control characters, which a name in a file may have.
const odd_characters: List<Text> = [
  "a",
  "宽",
  "\u{301}",
  "\u{200d}",
  "👩",
  "\u{fe0f}",
  "\u{1f1f3}",
  "\u{202e}",
  "\x1b",
  "\x00",
]

fn odd_word(choices: [u8]) -> Text {
  choices.map(choice => odd_characters[choice % odd_characters.size]).join("")
}

test "jobs of any name and length can be moved and drawn, and the selected one is on the chart" (
  jobs: List<(List<u8>, List<u8>, u8, u16)>,
  shutdown_length: u16,
) {
  var queue = "machines 256\nnow 2027-12-31 08:00\njob a b 1 1m\n"
  queue.add("shutdown 2027-12-31 09:00 {Int(shutdown_length) + 1}m\n")
  for at, (name, owner, machines, limit) in jobs {
    queue.add("job {odd_word(name)}{at} {odd_word(owner)}x {Int(machines) + 1} {Int(limit) + 1}m\n")
  }

  screen = frame_after(each("", end, end + "t", end + "1+ " + up), queue).text()
  expect screen.contains("▶") and not screen.contains("\x1b")
}

test "however alike the names are, no two changed starts look the same" (
  prefix: List<u8>,
  suffix: List<u8>,
  middles: [List<u8>; 3],
) {
  names = Set.of(middles.map(middle => "j{odd_word(prefix + middle + suffix)}"))
  var queue = "machines 3\nnow 2027-01-11 08:00\n"
  for name in names { queue.add("job {name} ann 1 1h\n") }
  queue.add("job urgent bob 3 1h")

  rows = frame_after(end + "t", queue).text().lines().filter(line => line.contains("→"))
  expect Set.of(rows.map(row => squeezed(row))).size == names.size + 1
}

test "the largest numbers and the last dates can be drawn" {
  queue = """
    machines 9223372036854775807
    now 0000-01-01 00:00
    shutdown 0000-01-01 00:01 3652424d23h55m
    job 宽宽宽宽宽宽宽宽宽宽宽宽 ann 9223372036854775807 2m
    job b bob 1 1m
    """
  expect screen_after("", queue).contains("9999-12-31 23:56")
  expect screen_after("+".repeat(40), queue).contains("▶")
}

test "after any keys, undoing everything gives the loaded queue" (choices: List<u8>) {
  var driver = Driver.new(small_queue)
  for choice in choices.first_items(30) {
    _ = driver.draw()
    events = driver.session.active_events().filter(event => event is not :key(:char('q'), _))
    driver.session.send_event(events[choice % events.size])
  }

  edit app = driver.app
  for _ in 0..=choices.size { app.undo() }
  expect app.rehearsal.current.jobs == app.rehearsal.loaded.jobs and app.report.changes.is_empty()
}

test "a job that's rushed or carried to the top stays below the running jobs, and waits for them" {
  keys = "/catalyst\r" + each("t", " {home} ", " {up.repeat(5)} ")
  expect busy_after(keys).contains("05:00 1 catalyst okafor 48 12h Mon 11 Jan 13:00 -23h")
  expect busy_after(keys).contains(squeezed("""
    Who pays: moreau +23h
    2 galaxy   moreau Mon 11 Jan 13:00 → Tue 12 Jan 12:00    +23h
    4 mesh     singh  Mon 11 Jan 23:00 → Mon 11 Jan 11:20 -11h40m
    1 catalyst okafor Tue 12 Jan 12:00 → Mon 11 Jan 13:00    -23h
    space pick up
    """))
  expect busy_after(keys + "u") == busy_after("/catalyst\r")
}

test "a running job says when it ends, and what stopping it would lose" {
  (name, ends, hours) = each(("ocean", "13:00", 120), ("genome", "11:20", 27))
  screen = screen_after("/{name}\r", busy_queue)
  expect screen.contains("It ends Mon 11 Jan {ends}. Stopping it would lose {hours} machine-hours.")
  expect screen.contains("Running: {name}") and not screen.contains("Shorter limits")
}

test "a running job can't be picked up, rushed or cut, and trying leaves nothing to undo" {
  rushed = "/catalyst\rt/ocean\r"
  key = each(" ", "t", "1")
  expect busy_after(rushed + key) == busy_after(rushed)
  expect busy_after(rushed + key + down) == busy_after(rushed + down)
  expect busy_after(rushed + key + "u") == busy_after("/catalyst\r")
}

const ocean_stopped = "/catalyst\rt/ocean\rx"

test "x stops a running job, which joins the bottom of the queue and pays from its real start" {
  expect busy_after(ocean_stopped).contains(squeezed("""
    Change
    run genome   tanaka    16  5h Mon 11 Jan 06:20
      1 catalyst okafor    48 12h Mon 11 Jan 08:00  -1d4h
      2 galaxy   moreau    56 10h Mon 11 Jan 20:00    +7h
      3 protein  tanaka     8  4h Mon 11 Jan 11:20 yes +3h20m
      4 mesh     singh     16  3h Mon 11 Jan 15:20 yes -7h40m
    ✗ 5 ocean    lindqvist 40  8h Tue 12 Jan 12:00  +1d7h
    """))
  expect busy_after(ocean_stopped).contains(squeezed("""
    Who pays: lindqvist +1d7h, moreau +7h, tanaka +3h20m
    ✗ 5 ocean lindqvist Mon 11 Jan 05:00 → Tue 12 Jan 12:00 +1d7h
    """))
  expect selection_after(ocean_stopped, busy_queue).starts_with("✗ 5 ocean")
}

test "a stopped job can fill a gap, one undo takes back one stop, and a reset takes back all" {
  both = ocean_stopped + "/genome\rx"
  expect selection_after(both, busy_queue) == "✗ 6 genome tanaka 16 5h Mon 11 Jan 15:00 yes +8h40m"
  expect busy_after(both).contains(squeezed("""
    3 protein tanaka  8 4h Mon 11 Jan 08:00 yes
    4 mesh    singh  16 3h Mon 11 Jan 12:00 yes -11h
    """))
  expect busy_after(both + "u") == busy_after(ocean_stopped + "/genome\r")
  expect busy_after(both + each("ur", "r")) == busy_after("/genome\r")
}

test "a stopped job that's rushed begins again, with its whole limit" {
  expect busy_after(ocean_stopped + "t").contains(squeezed("""
    ✗ 1 ocean    lindqvist 40  8h Mon 11 Jan 08:00  +3h
      2 catalyst okafor    48 12h Mon 11 Jan 16:00 -20h
      3 galaxy   moreau    56 10h Tue 12 Jan 12:00 +23h
    """))
}

test "x is named only on a running job, and does nothing on another" {
  expect busy_after(up).ends_with("x stop e +1h / find u undo r reset + zoom q quit")
  keys = each("", " ", ocean_stopped)
  expect not busy_after(keys).contains("x stop")
  expect busy_after(keys + "x") == busy_after(keys)
  expect busy_after(keys + "xu") == busy_after(keys + "u")
}

test "the work lost is given while any job is stopped" {
  (keys, hours) = each(("", 120), ("t", 120), ("/genome\rx", 147), ("/genome\rxu", 120))
  expect screen_after(ocean_stopped + keys, busy_queue).contains("Work lost: {hours} machine-hours")
  expect not screen_after(each("", ocean_stopped + "u", ocean_stopped + "r"), busy_queue)
    .contains("Work lost")
}

test "the work lost is given even if no start has changed" {
  queue = "machines 2\nnow 2027-01-11 08:00\nrunning a ann 1 1h 2027-01-11 08:00\njob b bob 1 1h"
  expect screen_after(up + "x", queue).contains("Work lost: 0 machine-hours")
  expect screen_after(up + "x", queue).contains("None. Every job starts when it did before.")
}

test "the work lost is added up before it's rounded" {
  var queue = "machines 3\nnow 2027-01-11 08:00\njob w bob 1 1h\n"
  for at, start in ["07:59", "07:01", "07:59"] {
    queue.add("running r{at} ann 1 2h 2027-01-11 {start}\n")
  }

  (keys, total) = each(
    ("/r0\rx", "1 machine-hour "),
    ("/r0\rx/r1\rx", "1 machine-hour "),
    ("/r0\rx/r1\rx/r2\rx", "2 machine-hours"),
  )
  expect screen_after(keys, queue).contains("Work lost: {total}")
}

test "the most work that could be lost is given exactly" {
  queue = """
    machines 9223372036854775807
    now 4000-01-01 00:00
    running a ann 9223372036854775807 1460970d1m 0000-01-01 00:00
    job b bob 1 1m
    """
  hours = "{i128(Int.max_value()) * 1460970 * 24} machine-hours"
  expect screen_after(up, queue).contains("would lose {hours}.")
  expect screen_after(up + "x", queue).contains("Work lost: {hours}")
}

test "e puts a carried job down, and gives it an hour more at its rank" {
  expect busy_selection(" e") == "1 galaxy moreau 56 +11h Mon 11 Jan 13:00"
  expect busy_after(" e").contains(squeezed("""
    Who pays: singh +1h
    4 mesh singh Mon 11 Jan 23:00 → Tue 12 Jan 00:00 +1h
    space pick up
    """))
  expect busy_selection(" e" + down).starts_with("2 protein")
  expect busy_after(" e" + down) == busy_after("e" + down)
}

test "the hour is added to a limit that was cut" {
  expect busy_selection(end + "1").starts_with("4 mesh singh 16 *1h40m Mon 11 Jan 11:20")
  expect busy_selection(end + "1e") == "4 mesh singh 16 *2h40m Mon 11 Jan 23:00 yes"
  expect busy_after(end + "1e").contains("Press 1: with a limit of 1h40m")
  expect busy_selection(end + "1ee") == "4 mesh singh 16 +3h40m Mon 11 Jan 23:00 yes"
}

test "a limit that's back at the loaded one has no mark" {
  expect busy_selection("/catalyst\r1").starts_with("3 catalyst okafor 48 *7h Mon 11 Jan 23:00")
  expect busy_selection("/catalyst\r1eeeee") == "3 catalyst okafor 48 12h Tue 12 Jan 12:00"
  expect busy_after("/catalyst\r1eeeee") == busy_after("/catalyst\r")
}

test "one undo takes back one hour, apart from the carry before it, and a reset takes back all" {
  expect busy_after("eeu") == busy_after("e")
  expect busy_after(" " + down + "eu") == busy_after(" " + down + " ")
  expect busy_after(each(" eu", " " + down + "euu", "ee" + down + "e" + up + "r")) == busy_after("")
}

test "a job keeps its longer limit when it's moved" {
  expect busy_selection(end + "e" + each("t", " {home} ")).starts_with("1 mesh singh 16 +4h")
}

test "a waiting job that no longer fits before a shutdown waits for it, and is offered its old limit" {
  queue = "machines 1\nnow 2027-01-11 08:00\nshutdown 2027-01-11 10:00 1h\njob a ann 1 2h"
  expect selection_after("e", queue) == "1 a ann 1 +3h Mon 11 Jan 11:00 +3h"
  expect screen_after("e", queue).contains("Who pays: ann +3h")
  expect screen_after("e1", queue) == screen_after("", queue)
}

// One after the other, these jobs end an hour before the last minute that can be written.
const last_night = "machines 1\nnow 9999-12-31 22:00\njob a ann 1 29m\njob b bob 1 30m"

test "e is refused if the jobs might then run past the year 9999" {
  refusal = "No extra hour: the jobs might run past the year 9999."
  expect screen_after("e", last_night).contains("2 b bob 1 30m Fri 31 Dec 23:29 +1h")
  expect not screen_after("e", last_night).contains(refusal)
  expect screen_after(each("ee", "eee", "e" + down + "e"), last_night).contains(refusal)
  expect screen_after("e", last_night.replace("29m", "30m")).contains(refusal)
}

test "a refusal lasts until the next key, leaves nothing to undo, and puts a carried job down" {
  key = each(down, up, "u", "r", "+", "/", "z")
  expect screen_after(each("ee", "e e") + key, last_night) == screen_after("e" + key, last_night)
}

const ocean_extended = "/ocean\re"

test "e gives a running job an hour more from the same start, and the screen says who pays" {
  expect busy_selection(ocean_extended) == "run ocean lindqvist 40 +9h Mon 11 Jan 05:00"
  expect busy_after(ocean_extended)
    .contains("It ends Mon 11 Jan 14:00. Stopping it would lose 120 machine-hours.")
  expect busy_after(ocean_extended).contains(squeezed("""
    Who pays: moreau +1h, singh +1h
    1 galaxy moreau Mon 11 Jan 13:00 → Mon 11 Jan 14:00 +1h
    4 mesh   singh  Mon 11 Jan 23:00 → Tue 12 Jan 00:00 +1h
    x stop
    """))
}

test "a running job that now ends after another is listed below it, and stays selected" {
  expect busy_selection(home + "e") == "run genome tanaka 16 +6h Mon 11 Jan 06:20"
  expect busy_after(home + "e").contains("It ends Mon 11 Jan 12:20.")
  expect busy_after(home + "e").contains("None. Every job starts when it did before.")
  expect busy_selection(home + "ee") == "run genome tanaka 16 +7h Mon 11 Jan 06:20"
  expect busy_after(home + "ee").contains("It ends Mon 11 Jan 13:20.")
  expect busy_after(home + "ee").contains(squeezed("""
    Change
    run ocean  lindqvist 40  8h Mon 11 Jan 05:00
    run genome tanaka    16 +7h Mon 11 Jan 06:20
      1 galaxy moreau    56 10h Mon 11 Jan 13:20 +20m
    """))
  expect busy_after(home + "ee").contains("4 mesh singh 16 3h Mon 11 Jan 23:20 yes +20m")
}

test "an undo takes back one of a running job's hours, and a reset takes back both" {
  expect busy_after(home + "eeu").contains("+6h Mon 11 Jan 06:20 run ocean")
  expect busy_after(home + each("eeu", "eeuru")) == busy_after(home + "e")
  expect busy_selection(home + each("eeu", "eeuru")).starts_with("run genome tanaka 16 +6h")
  expect busy_after(home + each("eeur", "eer")) == busy_after(home)
  expect busy_selection(home + each("eeur", "eer")).starts_with("run genome tanaka 16 5h")
}

test "a stopped job keeps its longer limit, and loses the same work" {
  keys = ocean_extended + "x"
  expect busy_selection(keys) == "✗ 5 ocean lindqvist 40 +9h Wed 13 Jan 00:00 +1d19h"
  expect busy_after(keys).contains("1 galaxy moreau 56 10h Mon 11 Jan 11:20 -1h40m")
  expect busy_after(keys).contains("4 mesh singh 16 3h Mon 11 Jan 08:00 yes -15h")
  expect busy_after(keys).contains("Work lost: 120 machine-hours")
  expect busy_after("/ocean\rxe") == busy_after(keys)
}

test "running jobs that come to end together are listed in file order, and not as they were loaded" {
  queue = """
    machines 3
    now 2027-01-11 08:00
    running a ann 1 2h 2027-01-11 08:00
    running b bob 1 1h 2027-01-11 08:00
    running c cat 1 2h 2027-01-11 08:00
    job w dan 1 1h
    """
  (keys, order) =
    each(("", "bac"), ("e", "abc"), ("ee", "acb"), ("ee/c\re", "abc"), ("ee/ann\re", "cab"))
  rows =
    frame_after(home + keys, queue).text().lines().filter(line => line.trim().starts_with("run "))
  expect rows.map(row => "{row.words().list()[1]}").join("") == order
}

test "a running job may be given time up to a shutdown, and no further" {
  refusal = "No extra hour: the job would run into a shutdown."
  to_the_minute = "/ocean\r" + "e".repeat(17)
  expect busy_after(to_the_minute).contains("It ends Tue 12 Jan 06:00.")
  expect not busy_after(to_the_minute).contains(refusal)
  expect screen_after(to_the_minute + "e", busy_queue).contains(refusal)
  key = each("z", "u", "x")
  expect busy_after(to_the_minute + "e" + key) == busy_after(to_the_minute + key)

  // Once it's stopped, it can wait for the shutdown to end.
  expect busy_selection(to_the_minute + "exe").starts_with("✗ 5 ocean lindqvist 40 +1d2h")
}

test "a running job's hour is refused for a shutdown in any minute of it, and for no other" {
  (shutdown, limit) = each(
    ("07:00 1h", "+9h"),
    ("13:00 1m", "8h"),
    ("13:20 1m", "8h"),
    ("13:59 1h", "8h"),
    ("14:00 1h", "+9h"),
  )
  expect selection_after(ocean_extended, "{busy_queue}\nshutdown 2027-01-11 {shutdown}")
    == "run ocean lindqvist 40 {limit} Mon 11 Jan 05:00"
}

test "a running job's hour is refused too if the jobs might then run past the year 9999" {
  queue = last_night.replace("job a ann 1 29m", "running a ann 1 29m 9999-12-31 22:00")
  expect screen_after(up + "e", queue).contains("It ends Fri 31 Dec 23:29.")
  expect screen_after(up + "ee", queue).contains("might run past the year 9999.")
}
