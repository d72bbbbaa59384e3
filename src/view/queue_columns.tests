// What's shown whole, and what's cut to fit.
import ../queues { small_queue }
import ./driver { end, frame_after, screen_after, selection_after, up }

test "long names take the room that there is, and leave the other columns whole" {
  queue = small_queue + "\njob a-very-long-name-for-one-job chemistry-department 4 1h"
  expect screen_after(end + "t", queue)
    .contains("1 a-very-…-job chemis… 4 1h Mon 11 Jan 08:00 -10h")
  expect screen_after(end + "t", queue, columns: 130)
    .contains("1 a-very-long-name-for-one-job chemistry-department 4 1h Mon 11 Jan 08:00 -10h")
}

test "a limit of many days is shown whole once it's cut" {
  queue = """
    machines 1
    now 2027-01-11 08:00
    shutdown 2027-01-25 06:15 1h
    job climate ann 1 14d
    """
  expect screen_after("", queue).contains("Press 1: with a limit of 13d22h15m")
  expect screen_after("1", queue).contains("1 climate ann 1 *13d22h15m Mon 11 Jan 08:00 -13d23h15m")
  expect screen_after("1", queue).contains("→ Mon 11 Jan 08:00 -13d23h15m")
}

test "a limit that outgrows its column is shown whole" {
  queue = "machines 1\nnow 2027-01-11 08:00\njob a ann 1 9d23h59m"
  expect selection_after("e".repeat(11), queue) == "1 a ann 1 +10d10h59m Mon 11 Jan 08:00"
}

test "a change of a thousand days or more is shown whole" {
  queue = "machines 1\nnow 2027-01-11 08:00\njob backlog ann 1 1000d23h59m\njob urgent bob 1 1h"
  expect screen_after(end + "t", queue).contains("1 urgent bob 1 1h Mon 11 Jan 08:00 -1000d23h59m")
  expect screen_after(end + "t", queue).contains("→ Mon 11 Jan 08:00 -1000d23h59m")
}

test "a stopped job's change and its rank are shown whole, however large" {
  var queue = "machines 1000\nnow 2027-01-11 08:00\nrunning old ann 1 9863d 2000-01-11 08:01\n"
  for at in 0..999 { queue.add("job j{at} bob 1 1h\n") }
  expect selection_after(up + "x", queue).starts_with("✗ 1000 old ann 1 9863d Mon 11 Jan 08:00")
  expect selection_after(up + "x", queue).contains("+9861d23h59m")
}

type MachineDigits = Int where 1 <= it <= 18
type DayDigits = Int where 1 <= it <= 6

test "no number is cut short while the screen has room for it" (
  machine_digits: MachineDigits,
  day_digits: DayDigits,
) {
  (machines, days) = ("9".repeat(machine_digits), "9".repeat(day_digits))
  queue = """
    machines {machines}
    now 2027-01-11 08:00
    job a ann 1 {days}d22h58m
    job b bob {machines} 11m
    job c cat 1 {days}d23h59m
    """
  columns = if machine_digits <= 8 and day_digits <= 4 { each(80, 100) } else { 130 }
  screen = frame_after(each(end, end + "t", end + "1"), queue, columns).text()
  (_, some(below_chart)) = screen.cut_text("Rank") else panic("the queue is drawn")

  // All that may be cut is the word that ends a suggested limit.
  for word in below_chart.words() {
    if word.contains("…") { expect "sooner".starts_with(word.trim_suffix("…")) }
  }
}
