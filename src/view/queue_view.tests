// What the queue's rows say.
import ../queues { busy_queue }
import ./driver {
  busy_after, down, end, frame_after, home, page_up, screen_after, selection_after, squeezed, up,
}

test "the queue is listed in order of rank, with each start and whether it's in a gap" {
  expect screen_after("").contains(squeezed("""
    1 first ann 3 2h Mon 11 Jan 08:00
    2 wide  bob 4 3h Mon 11 Jan 10:00
    3 long  cat 1 5h Mon 11 Jan 13:00
    4 quick ann 1 1h Mon 11 Jan 08:00 yes
    """))
}

test "the columns have their titles" {
  expect screen_after("", columns: 100)
    .contains("Rank Job Owner Machines Limit Starts Gap Change Sooner with 1 first")
}

test "a wide screen gives each job's smallest cut in the queue" {
  expect screen_after("", columns: 100).contains("long cat 1 5h Mon 11 Jan 13:00 2h")
  expect not frame_after("", columns: 99).text().contains("Sooner with")
}

test "running jobs are listed above rank 1, which is selected, and the rest fit around them" {
  expect screen_after("", busy_queue).contains(squeezed("""
    run genome   tanaka    16  5h Mon 11 Jan 06:20
    run ocean    lindqvist 40  8h Mon 11 Jan 05:00
      1 galaxy   moreau    56 10h Mon 11 Jan 13:00
      2 protein  tanaka     8  4h Mon 11 Jan 08:00 yes
      3 catalyst okafor    48 12h Tue 12 Jan 12:00
      4 mesh     singh     16  3h Mon 11 Jan 23:00 yes
    """))
  expect selection_after("", busy_queue).starts_with("1 galaxy")
  expect busy_after(end).contains("Press 1: with a limit of 1h40m it starts Mon 11 Jan 11:20")
  expect busy_after(end).count("Press") == 1
  expect selection_after(end + "1", busy_queue)
    .starts_with("4 mesh singh 16 *1h40m Mon 11 Jan 11:20")
}

test "a job that started in an earlier year shows that year" {
  queue = "machines 2\nnow 2027-01-01 00:30\nrunning a ann 1 2h 2026-12-31 23:30\njob b bob 1 1h"
  expect screen_after("", queue).contains("run a ann 1 2h 2026-12-31 23:30")
  expect screen_after(up, queue).contains("would lose 1 machine-hour.")
}

test "rank 1 stays in sight below more running jobs than the screen holds" {
  var queue = "machines 40\nnow 2027-01-11 08:00\njob a ann 40 1h\njob b bob 40 1h\n"
  for at in 0..40 { queue.add("running r{at} cat 1 2h 2027-01-11 07:00\n") }
  expect selection_after("", queue).starts_with("1 a ann")
  expect selection_after(down + " " + each(home, home + home, up + up, page_up), queue)
    .starts_with("1 ↕ b bob")
}
