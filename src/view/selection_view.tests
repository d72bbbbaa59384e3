// The suggested limits and the digits that take them, and what's said of a running job.
import ../queues { busy_queue, queue_of }
import ./driver { down, end, screen_after, selection_after }

// The job is too long for each of the gaps before these shutdowns, which last 1, 2, 3 and 4 hours.
const four_gaps = """
  machines 1
  now 2027-01-11 00:00
  shutdown 2027-01-11 01:00 1h
  shutdown 2027-01-11 04:00 1h
  shutdown 2027-01-11 08:00 1h
  shutdown 2027-01-11 13:00 1h
  job slow ann 1 5h
  """

test "a suggested limit gives the start shown, and can be undone" {
  expect screen_after(down + down)
    .contains("Press 1: with a limit of 2h it starts Mon 11 Jan 08:00, 5h sooner")
  expect selection_after(down + down + "1") == "3 long cat 1 *2h Mon 11 Jan 08:00 yes -5h"
  expect screen_after(down + down + "1").contains("Who pays: ann +5h")
  expect screen_after(down + down + "1" + each("u", "r")) == screen_after(down + down)
}

test "a job with no offer says why, and a digit does nothing" {
  expect screen_after("").contains("It starts now.")
  expect screen_after(down).contains("None would help.")
  expect screen_after(down + "1") == screen_after(down)
}

test "the smallest cut comes first, and taking one brings up those that didn't fit" {
  queue = """
    machines 1
    now 2027-01-11 00:00
    shutdown 2027-01-11 01:00 1h
    shutdown 2027-01-11 04:00 1h
    shutdown 2027-01-11 08:00 1h
    job slow ann 1 4h
    """
  expect screen_after("", queue).contains("(2 of 3: take one to see more)")
  expect screen_after("", queue).contains("Press 1: with a limit of 3h it starts Mon 11 Jan 05:00")
  expect screen_after("3", queue) == screen_after("", queue)
  expect screen_after("2", queue).contains("1 slow ann 1 *2h Mon 11 Jan 02:00")
  expect screen_after("21", queue).contains("1 slow ann 1 *1h Mon 11 Jan 00:00")
}

test "on a screen of 30 rows, each of 1, 2 and 3 gives the limit and the start that it's beside" {
  (key, limit, start, gain) =
    each(("1", "4h", "09:00", "5h"), ("2", "3h", "05:00", "9h"), ("3", "2h", "02:00", "12h"))
  expect screen_after("", four_gaps, rows: 30)
    .contains("Press {key}: with a limit of {limit} it starts Mon 11 Jan {start}, {gain} sooner")
  expect screen_after(key, four_gaps, rows: 30)
    .contains("1 slow ann 1 *{limit} Mon 11 Jan {start} -{gain}")
}

test "a digit that the screen doesn't name does nothing" {
  (rows, shown) = each((29, 2), (30, 3))
  screen = screen_after("", four_gaps, rows: rows)
  expect screen.contains("({shown} of 4: take one to see more)")
  for digit in 0..=9 {
    is_named = 1 <= digit <= shown
    expect screen.contains("Press {digit}:") == is_named
    expect (screen_after("{digit}", four_gaps, rows: rows) != screen) == is_named
  }
}

test "the heading says that there are more limits, however long the job's name is" {
  name = "gaussian_{"x".repeat(each(0..80))}_0042"
  expect screen_after("", four_gaps.replace("slow", name))
    .contains("0042 (2 of 4: take one to see more)")
}

test "the heading promises no more limits once they all fit" {
  expect screen_after("1", four_gaps, rows: 30).contains("Shorter limits for slow ─")
}

test "times take no notice of a night when the clocks go forward" {
  lines = "shutdown 2027-03-28 06:00 1h; job a ann 32 6h; job b bob 32 6h1m"
  screen = screen_after(end, queue_of(lines, now: "2027-03-28 00:00"))
  expect screen.contains("1 a ann 32 6h Sun 28 Mar 00:00 2 b bob 32 6h1m Sun 28 Mar 07:00")
  expect screen.contains("Press 1: with a limit of 6h it starts Sun 28 Mar 00:00, 7h sooner")
  expect screen.count("Press") == 1
}

test "a running job says when it ends, and what stopping it would lose" {
  (name, ends, hours) = each(("ocean", "13:00", 120), ("genome", "11:20", 27))
  screen = screen_after("/{name}\r", busy_queue)
  expect screen.contains("It ends Mon 11 Jan {ends}. Stopping it would lose {hours} machine-hours.")
  expect screen.contains("Running: {name}") and not screen.contains("Shorter limits")
}
