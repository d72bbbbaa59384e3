// The row that names the keys, and the keys that select, move, undo and reset.
import ../queues { monday_queue, small_queue }
import ./driver {
  Driver, busy_after, down, end, escape, home, screen_after, selection_after, squeezed, up,
}

test "the screen says what each key would do now" {
  expect screen_after("")
    .ends_with("space pick up t to top e +1h / find u undo r reset + zoom q quit")
  expect screen_after("+")
    .ends_with("space pick up t to top e +1h / find u undo r reset + zoom - out q quit")
  expect screen_after(" ")
    .ends_with("space drop escape cancel t to top e +1h u undo r reset + zoom q quit")
  expect screen_after("+ ")
    .ends_with("space drop escape cancel t top e +1h u undo r reset + zoom - out q quit")
  expect screen_after("+ ", columns: 100)
    .ends_with("space drop escape cancel t to top e +1h u undo r reset + zoom - out q quit")
  expect screen_after(down + "t\t").contains("tab for the queue")
}

test "the arrows select a job" {
  expect selection_after(down + down) == "3 long cat 1 5h Mon 11 Jan 13:00"
}

test "a job that's picked up moves with the arrows until it's put down" {
  expect selection_after(" " + down).starts_with("2 ↕ first")
  expect selection_after(" " + end + up).starts_with("3 ↕ first")
  expect selection_after(" " + down + " " + down).starts_with("3 long")
}

test "picking a job up gives the arrows back to the queue" {
  expect selection_after(down + "t\t " + down).starts_with("2 ↕ wide")
}

test "a carry goes on after the screen is resized, and is still one edit" {
  var driver = Driver.new(monday_queue)
  _ = driver.press("/catalyst\r " + up + up)
  driver.session.resize((100, 30))
  expect squeezed(ui.highlighted_text(driver.draw())).starts_with("5 ↕ catalyst")

  dropped = driver.press(up + " ")
  expect squeezed(ui.highlighted_text(dropped))
    .starts_with("4 catalyst okafor 48 12h Tue 12 Jan 12:00")
  expect dropped.text().contains("Who pays: singh +12h, alvarez +12h")

  undone = driver.press("u")
  expect squeezed(ui.highlighted_text(undone)).starts_with("7 catalyst")
  expect undone.text().contains("None so far.")
}

test "a job that's rushed or carried to the top stays below the running jobs, and waits for them" {
  keys = "/catalyst\r" + each("t", " {home} ", " {up.repeat(5)} ")
  expect busy_after(keys).contains("05:00 1 catalyst okafor 48 12h Mon 11 Jan 13:00 -23h")
  expect busy_after(keys).contains(squeezed("""
    Who pays: moreau +23h
    2 galaxy   moreau Mon 11 Jan 13:00 → Tue 12 Jan 12:00    +23h
    4 mesh     singh  Mon 11 Jan 23:00 → Mon 11 Jan 11:20 -11h40m
    1 catalyst okafor Tue 12 Jan 12:00 → Mon 11 Jan 13:00    -23h
    space pick up
    """))
  expect busy_after(keys + "u") == busy_after("/catalyst\r")
}

test "a running job can't be picked up, rushed or cut, and trying leaves nothing to undo" {
  rushed = "/catalyst\rt/ocean\r"
  key = each(" ", "t", "1")
  expect busy_after(rushed + key) == busy_after(rushed)
  expect busy_after(rushed + key + down) == busy_after(rushed + down)
  expect busy_after(rushed + key + "u") == busy_after("/catalyst\r")
}

test "one undo, or Esc, takes back a whole carry" {
  expect screen_after(" " + down + down + each(" u", "u", escape)) == screen_after("")
}

test "putting back a job that was only lifted leaves the edit before it" {
  expect screen_after(down + "t " + escape) == screen_after(down + "t")
}

test "a key that changes nothing leaves nothing to undo" {
  expect screen_after(down + "ttu") == screen_after(down)
  expect screen_after("tru") == screen_after("")
}

test "r goes back to the loaded queue with the same job selected, and can be undone" {
  expect screen_after(end + "t" + end + "tr") == screen_after(down + down)
  expect screen_after(down + "trru") == screen_after(down + "t")
}

test "after any keys, undoing everything gives the loaded queue" (choices: List<u8>) {
  var driver = Driver.new(small_queue)
  for choice in choices.first_items(30) {
    _ = driver.draw()
    events = driver.session.active_events().filter(event => event is not :key(:char('q'), _))
    driver.session.send_event(events[choice % events.size])
  }

  edit app = driver.app
  for _ in 0..=choices.size { app.undo() }
  expect app.rehearsal.current.jobs == app.rehearsal.loaded.jobs and app.report.changes.is_empty()
}
