// The changed starts and who pays. stopping.tests has the work lost.
import extra/tui { Frame }
import ../queues { monday_queue, queue_of, small_queue }
import ./driver { down, end, escape, frame_after, screen_after, selection_after, squeezed, up }

type NameLength = Int where 0 <= it <= 25
type NameLengths = List<NameLength> where 1 <= it.size <= 12
type Columns = Int where 80 <= it <= 130

// The text on the screen that has this color, from the top down.
fn text_in(frame: Frame, color: tui.Color) -> List<Text> {
  frame.runs()
    .flat_map(runs => runs.filter(run => run.style.color == color).map(run => "{run.text.trim()}"))
}

test "t rushes a job, and the screen says who pays" {
  expect selection_after(down + "t") == "1 wide bob 4 3h Mon 11 Jan 08:00 -2h"
  expect screen_after(down + "t").contains("Changed starts: 2 later, 2 sooner")
  expect screen_after(down + "t").contains(squeezed("""
    Who pays: ann +8h
    4 quick ann Mon 11 Jan 08:00 → Mon 11 Jan 13:00 +5h
    2 first ann Mon 11 Jan 08:00 → Mon 11 Jan 11:00 +3h
    1 wide  bob Mon 11 Jan 10:00 → Mon 11 Jan 08:00 -2h
    3 long  cat Mon 11 Jan 13:00 → Mon 11 Jan 11:00 -2h
    """))
}

test "a move that changes no start says so" {
  expect screen_after("").contains("None so far.")
  expect screen_after(end + "t").contains("None. Every job starts when it did before.")
}

test "a delay is red and a gain is green, in the queue and in the changes" {
  expect text_in(frame_after(down + "t"), :red) == ["+3h", "+5h", "+5h", "+3h"]
  expect text_in(frame_after(down + "t"), :green) == ["-2h", "-2h", "-2h", "-2h"]
}

test "names that differ only in case are different jobs and different owners" {
  queue = queue_of("job fold Okafor 32 2h; job Fold okafor 32 3h; job urgent cy 64 1h")
  expect screen_after(end + "t", queue).contains(squeezed("""
    Who pays: Okafor +1h, okafor +1h
    2 fold   Okafor Mon 11 Jan 08:00 → Mon 11 Jan 09:00 +1h
    3 Fold   okafor Mon 11 Jan 08:00 → Mon 11 Jan 09:00 +1h
    1 urgent cy     Mon 11 Jan 11:00 → Mon 11 Jan 08:00 -3h
    """))
}

test "a start may move into a leap day, or out of it" {
  queue = queue_of("job a ann 64 1d; job b bob 64 1d; job c cy 64 1h", now: "2028-02-28 23:30")
  expect screen_after(end + "t", queue).contains(squeezed("""
    2 a ann Mon 28 Feb 23:30 → Tue 29 Feb 00:30 +1h
    3 b bob Tue 29 Feb 23:30 → Wed 01 Mar 00:30 +1h
    1 c cy  Wed 01 Mar 23:30 → Mon 28 Feb 23:30 -2d
    """))
}

test "an owner whose total doesn't fit on the line of who pays is still given" {
  queue = """
    machines 4
    now 2027-01-11 08:00
    job a lindqvist 1 1h
    job b alvarez 1 1h
    job c tanaka 1 1h
    job d moreau 1 1h
    job urgent okafor 4 1d11h45m
    """
  expect screen_after(end + "t\t" + end, queue).contains("moreau +1d11h45m")
}

test "every owner who pays is given once, with their whole total" (
  lengths: NameLengths,
  columns: Columns,
) {
  owners = List.filled_by(lengths.size, at => "o{at}{"宽".repeat(lengths[at])}")
  var queue = "machines 12\nnow 2027-01-11 08:00\n"
  for at, owner in owners { queue.add("job j{at} {owner} 1 1h\n") }
  queue.add("job urgent okafor 12 1d11h45m")

  // The screen is tall enough that nothing has to be scrolled.
  screen = frame_after(end + "t", queue, columns, rows: 120).text()
  for owner in owners { expect screen.count("{owner} +1d11h45m") == 1 }
}

test "delayed jobs whose names differ only in the middle can be told apart" {
  queue = """
    machines 2
    now 2027-01-11 08:00
    job md_run_001_equil chemistry-brown 1 1h
    job md_run_002_equil chemistry-green 1 1h
    job urgent okafor 2 1h
    """
  rows = frame_after(end + "t", queue).text().lines().filter(line => line.contains("→"))
  expect rows.size == 3 and rows[0] != rows[1]
}

test "Tab goes to the changes, and the arrows then scroll them" {
  queue = small_queue + "\njob last dan 4 1h"
  expect not screen_after(end + "t", queue).contains("last dan Mon 11 Jan 18:00 →")
  expect screen_after(end + "t\t" + end, queue).contains("last dan Mon 11 Jan 18:00 →")
  expect selection_after(end + "t\tu" + up).starts_with("3 long")
}

test "after another move, the changes are shown from the longest delay again" {
  expect screen_after("/cata\rt\t" + end + "\t/galaxy\rt", monday_queue)
    .contains("ocean lindqvist Mon 11 Jan 08:00 → Tue 12 Jan 12:00 +1d4h")
}

test "what any edit shows doesn't depend on how the last one's changes were scrolled" {
  earlier = "/cata\rt/airfoil\rt/quake\r"
  scroll = "\t" + each(down, end) + "\t"
  keys = each("t", " " + up, " " + end, "1", "e", "u", "ru", " " + up + escape)
  expect screen_after(earlier + scroll, monday_queue) != screen_after(earlier, monday_queue)
  expect screen_after(earlier + scroll + keys, monday_queue)
    == screen_after(earlier + keys, monday_queue)
}
