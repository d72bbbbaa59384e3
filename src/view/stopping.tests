// Stopping a running job with x, and the work that it loses.
import ../queues { busy_queue }
import ./driver { busy_after, screen_after, selection_after, squeezed, up }

const ocean_stopped = "/catalyst\rt/ocean\rx"

test "x stops a running job, which joins the bottom of the queue and pays from its real start" {
  expect busy_after(ocean_stopped).contains(squeezed("""
    Change
    run genome   tanaka    16  5h Mon 11 Jan 06:20
      1 catalyst okafor    48 12h Mon 11 Jan 08:00  -1d4h
      2 galaxy   moreau    56 10h Mon 11 Jan 20:00    +7h
      3 protein  tanaka     8  4h Mon 11 Jan 11:20 yes +3h20m
      4 mesh     singh     16  3h Mon 11 Jan 15:20 yes -7h40m
    ✗ 5 ocean    lindqvist 40  8h Tue 12 Jan 12:00  +1d7h
    """))
  expect busy_after(ocean_stopped).contains(squeezed("""
    Who pays: lindqvist +1d7h, moreau +7h, tanaka +3h20m
    ✗ 5 ocean lindqvist Mon 11 Jan 05:00 → Tue 12 Jan 12:00 +1d7h
    """))
  expect selection_after(ocean_stopped, busy_queue).starts_with("✗ 5 ocean")
}

test "a stopped job can fill a gap, one undo takes back one stop, and a reset takes back all" {
  both = ocean_stopped + "/genome\rx"
  expect selection_after(both, busy_queue) == "✗ 6 genome tanaka 16 5h Mon 11 Jan 15:00 yes +8h40m"
  expect busy_after(both).contains(squeezed("""
    3 protein tanaka  8 4h Mon 11 Jan 08:00 yes
    4 mesh    singh  16 3h Mon 11 Jan 12:00 yes -11h
    """))
  expect busy_after(both + "u") == busy_after(ocean_stopped + "/genome\r")
  expect busy_after(both + each("ur", "r")) == busy_after("/genome\r")
}

test "a stopped job that's rushed begins again, with its whole limit" {
  expect busy_after(ocean_stopped + "t").contains(squeezed("""
    ✗ 1 ocean    lindqvist 40  8h Mon 11 Jan 08:00  +3h
      2 catalyst okafor    48 12h Mon 11 Jan 16:00 -20h
      3 galaxy   moreau    56 10h Tue 12 Jan 12:00 +23h
    """))
}

test "x is named only on a running job, and does nothing on another" {
  expect busy_after(up).ends_with("x stop e +1h / find u undo r reset + zoom q quit")
  keys = each("", " ", ocean_stopped)
  expect not busy_after(keys).contains("x stop")
  expect busy_after(keys + "x") == busy_after(keys)
  expect busy_after(keys + "xu") == busy_after(keys + "u")
}

test "the work lost is given while any job is stopped" {
  (keys, hours) = each(("", 120), ("t", 120), ("/genome\rx", 147), ("/genome\rxu", 120))
  expect screen_after(ocean_stopped + keys, busy_queue).contains("Work lost: {hours} machine-hours")
  expect not screen_after(each("", ocean_stopped + "u", ocean_stopped + "r"), busy_queue)
    .contains("Work lost")
}

test "the work lost is given even if no start has changed" {
  queue = "machines 2\nnow 2027-01-11 08:00\nrunning a ann 1 1h 2027-01-11 08:00\njob b bob 1 1h"
  expect screen_after(up + "x", queue).contains("Work lost: 0 machine-hours")
  expect screen_after(up + "x", queue).contains("None. Every job starts when it did before.")
}

test "the work lost is added up before it's rounded" {
  var queue = "machines 3\nnow 2027-01-11 08:00\njob w bob 1 1h\n"
  for at, start in ["07:59", "07:01", "07:59"] {
    queue.add("running r{at} ann 1 2h 2027-01-11 {start}\n")
  }

  (keys, total) = each(
    ("/r0\rx", "1 machine-hour "),
    ("/r0\rx/r1\rx", "1 machine-hour "),
    ("/r0\rx/r1\rx/r2\rx", "2 machine-hours"),
  )
  expect screen_after(keys, queue).contains("Work lost: {total}")
}

test "the most work that could be lost is given exactly" {
  queue = """
    machines 9223372036854775807
    now 4000-01-01 00:00
    running a ann 9223372036854775807 1460970d1m 0000-01-01 00:00
    job b bob 1 1m
    """
  hours = "{i128(Int.max_value()) * 1460970 * 24} machine-hours"
  expect screen_after(up, queue).contains("would lose {hours}.")
  expect screen_after(up + "x", queue).contains("Work lost: {hours}")
}
