// A Session runs the view with no terminal.
import extra/tui { Frame }
import ./queue_file

const down = "\x1b[B"

const small_queue = """
  machines 4
  now 2027-01-11 08:00
  shutdown 2027-01-11 20:00 4h
  job first ann 3 2h
  job wide bob 4 3h
  job long cat 1 5h
  job quick ann 1 1h
  """

fn frame_after(keys: Str) -> Frame {
  var app = App.new(queue_file.parse(small_queue)), session = ui.Session.new((80, 24))
  session.send_keys(keys)
  session.render((edit provider) => with ui.View = edit provider { show(edit app) })
}

// Reduces each run of spaces to one, so that a test doesn't depend on the widths of columns.
fn squeezed(text: Str) -> Text { text.words().list().join(" ") }

fn screen_after(keys: Str) -> Text { squeezed(frame_after(keys).text()) }

fn selection_after(keys: Str) -> Text { squeezed(ui.highlighted_text(frame_after(keys))) }

test "the queue is listed in order of rank, with each start and whether it's in a gap" {
  expect screen_after("").contains(squeezed("""
    1 first ann 3 2h Mon 11 Jan 08:00
    2 wide  bob 4 3h Mon 11 Jan 10:00
    3 long  cat 1 5h Mon 11 Jan 13:00
    4 quick ann 1 1h Mon 11 Jan 08:00 yes
    """))
}

test "the arrows select a job" {
  expect selection_after(down + down) == "3 long cat 1 5h Mon 11 Jan 13:00"
}
