// Giving a job an hour more with e, and when that's refused.
import ../queues { busy_queue }
import ./driver {
  busy_after, busy_selection, down, end, frame_after, home, screen_after, selection_after, squeezed,
  up,
}

// One after the other, these jobs end an hour before the last minute that can be written.
const last_night = "machines 1\nnow 9999-12-31 22:00\njob a ann 1 29m\njob b bob 1 30m"

const ocean_extended = "/ocean\re"

test "e puts a carried job down, and gives it an hour more at its rank" {
  expect busy_selection(" e") == "1 galaxy moreau 56 +11h Mon 11 Jan 13:00"
  expect busy_after(" e").contains(squeezed("""
    Who pays: singh +1h
    4 mesh singh Mon 11 Jan 23:00 → Tue 12 Jan 00:00 +1h
    space pick up
    """))
  expect busy_selection(" e" + down).starts_with("2 protein")
  expect busy_after(" e" + down) == busy_after("e" + down)
}

test "the hour is added to a limit that was cut" {
  expect busy_selection(end + "1").starts_with("4 mesh singh 16 *1h40m Mon 11 Jan 11:20")
  expect busy_selection(end + "1e") == "4 mesh singh 16 *2h40m Mon 11 Jan 23:00 yes"
  expect busy_after(end + "1e").contains("Press 1: with a limit of 1h40m")
  expect busy_selection(end + "1ee") == "4 mesh singh 16 +3h40m Mon 11 Jan 23:00 yes"
}

test "a limit that's back at the loaded one has no mark" {
  expect busy_selection("/catalyst\r1").starts_with("3 catalyst okafor 48 *7h Mon 11 Jan 23:00")
  expect busy_selection("/catalyst\r1eeeee") == "3 catalyst okafor 48 12h Tue 12 Jan 12:00"
  expect busy_after("/catalyst\r1eeeee") == busy_after("/catalyst\r")
}

test "one undo takes back one hour, apart from the carry before it, and a reset takes back all" {
  expect busy_after("eeu") == busy_after("e")
  expect busy_after(" " + down + "eu") == busy_after(" " + down + " ")
  expect busy_after(each(" eu", " " + down + "euu", "ee" + down + "e" + up + "r")) == busy_after("")
}

test "a job keeps its longer limit when it's moved" {
  expect busy_selection(end + "e" + each("t", " {home} ")).starts_with("1 mesh singh 16 +4h")
}

test "a waiting job that no longer fits before a shutdown waits for it, and is offered its old limit" {
  queue = "machines 1\nnow 2027-01-11 08:00\nshutdown 2027-01-11 10:00 1h\njob a ann 1 2h"
  expect selection_after("e", queue) == "1 a ann 1 +3h Mon 11 Jan 11:00 +3h"
  expect screen_after("e", queue).contains("Who pays: ann +3h")
  expect screen_after("e1", queue) == screen_after("", queue)
}

test "e is refused if the jobs might then run past the year 9999" {
  refusal = "No extra hour: the jobs might run past the year 9999."
  expect screen_after("e", last_night).contains("2 b bob 1 30m Fri 31 Dec 23:29 +1h")
  expect not screen_after("e", last_night).contains(refusal)
  expect screen_after(each("ee", "eee", "e" + down + "e"), last_night).contains(refusal)
  expect screen_after("e", last_night.replace("29m", "30m")).contains(refusal)
}

test "a refusal lasts until the next key, leaves nothing to undo, and puts a carried job down" {
  key = each(down, up, "u", "r", "+", "/", "z")
  expect screen_after(each("ee", "e e") + key, last_night) == screen_after("e" + key, last_night)
}

test "e gives a running job an hour more from the same start, and the screen says who pays" {
  expect busy_selection(ocean_extended) == "run ocean lindqvist 40 +9h Mon 11 Jan 05:00"
  expect busy_after(ocean_extended)
    .contains("It ends Mon 11 Jan 14:00. Stopping it would lose 120 machine-hours.")
  expect busy_after(ocean_extended).contains(squeezed("""
    Who pays: moreau +1h, singh +1h
    1 galaxy moreau Mon 11 Jan 13:00 → Mon 11 Jan 14:00 +1h
    4 mesh   singh  Mon 11 Jan 23:00 → Tue 12 Jan 00:00 +1h
    x stop
    """))
}

test "a running job that now ends after another is listed below it, and stays selected" {
  expect busy_selection(home + "e") == "run genome tanaka 16 +6h Mon 11 Jan 06:20"
  expect busy_after(home + "e").contains("It ends Mon 11 Jan 12:20.")
  expect busy_after(home + "e").contains("None. Every job starts when it did before.")
  expect busy_selection(home + "ee") == "run genome tanaka 16 +7h Mon 11 Jan 06:20"
  expect busy_after(home + "ee").contains("It ends Mon 11 Jan 13:20.")
  expect busy_after(home + "ee").contains(squeezed("""
    Change
    run ocean  lindqvist 40  8h Mon 11 Jan 05:00
    run genome tanaka    16 +7h Mon 11 Jan 06:20
      1 galaxy moreau    56 10h Mon 11 Jan 13:20 +20m
    """))
  expect busy_after(home + "ee").contains("4 mesh singh 16 3h Mon 11 Jan 23:20 yes +20m")
}

test "an undo takes back one of a running job's hours, and a reset takes back both" {
  expect busy_after(home + "eeu").contains("+6h Mon 11 Jan 06:20 run ocean")
  expect busy_after(home + each("eeu", "eeuru")) == busy_after(home + "e")
  expect busy_selection(home + each("eeu", "eeuru")).starts_with("run genome tanaka 16 +6h")
  expect busy_after(home + each("eeur", "eer")) == busy_after(home)
  expect busy_selection(home + each("eeur", "eer")).starts_with("run genome tanaka 16 5h")
}

test "a stopped job keeps its longer limit, and loses the same work" {
  keys = ocean_extended + "x"
  expect busy_selection(keys) == "✗ 5 ocean lindqvist 40 +9h Wed 13 Jan 00:00 +1d19h"
  expect busy_after(keys).contains("1 galaxy moreau 56 10h Mon 11 Jan 11:20 -1h40m")
  expect busy_after(keys).contains("4 mesh singh 16 3h Mon 11 Jan 08:00 yes -15h")
  expect busy_after(keys).contains("Work lost: 120 machine-hours")
  expect busy_after("/ocean\rxe") == busy_after(keys)
}

test "running jobs that come to end together are listed in file order, and not as they were loaded" {
  queue = """
    machines 3
    now 2027-01-11 08:00
    running a ann 1 2h 2027-01-11 08:00
    running b bob 1 1h 2027-01-11 08:00
    running c cat 1 2h 2027-01-11 08:00
    job w dan 1 1h
    """
  (keys, order) =
    each(("", "bac"), ("e", "abc"), ("ee", "acb"), ("ee/c\re", "abc"), ("ee/ann\re", "cab"))
  rows =
    frame_after(home + keys, queue).text().lines().filter(line => line.trim().starts_with("run "))
  expect rows.map(row => "{row.words().list()[1]}").join("") == order
}

test "a running job may be given time up to a shutdown, and no further" {
  refusal = "No extra hour: the job would run into a shutdown."
  to_the_minute = "/ocean\r" + "e".repeat(17)
  expect busy_after(to_the_minute).contains("It ends Tue 12 Jan 06:00.")
  expect not busy_after(to_the_minute).contains(refusal)
  expect screen_after(to_the_minute + "e", busy_queue).contains(refusal)
  key = each("z", "u", "x")
  expect busy_after(to_the_minute + "e" + key) == busy_after(to_the_minute + key)

  // Once it's stopped, it can wait for the shutdown to end.
  expect busy_selection(to_the_minute + "exe").starts_with("✗ 5 ocean lindqvist 40 +1d2h")
}

test "a running job's hour is refused for a shutdown in any minute of it, and for no other" {
  (shutdown, limit) = each(
    ("07:00 1h", "+9h"),
    ("13:00 1m", "8h"),
    ("13:20 1m", "8h"),
    ("13:59 1h", "8h"),
    ("14:00 1h", "+9h"),
  )
  expect selection_after(ocean_extended, "{busy_queue}\nshutdown 2027-01-11 {shutdown}")
    == "run ocean lindqvist 40 {limit} Mon 11 Jan 05:00"
}

test "a running job's hour is refused too if the jobs might then run past the year 9999" {
  queue = last_night.replace("job a ann 1 29m", "running a ann 1 29m 9999-12-31 22:00")
  expect screen_after(up + "e", queue).contains("It ends Fri 31 Dec 23:29.")
  expect screen_after(up + "ee", queue).contains("might run past the year 9999.")
}
