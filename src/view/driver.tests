// Runs the view with no terminal, for the tests that press keys and read the screen.
import extra/term_ui as ui
import extra/tui { Frame }
import ../app { App }
import ../queue_file
import ../queues { busy_queue, small_queue }
import ./view

// What a terminal sends for the keys that aren't letters.
pub const up = "\x1b[A"
pub const down = "\x1b[B"
pub const page_up = "\x1b[5~"
pub const home = "\x1b[H"
pub const end = "\x1b[F"
pub const escape = "\x1b"
pub const backspace = "\x7f"

pub data Driver { app: App, session: ui.Session }

pub fn Driver.new(file: Str, columns: Int = 80, rows: Int = 24) -> Driver {
  Driver { app: App.new(queue_file.parse(file)), session: ui.Session.new((columns, rows)) }
}

// Handles the events that have been sent to the session, and returns the screen after them.
pub fn Driver.draw(edit self) -> Frame {
  @session.render((edit provider) => with ui.View = edit provider { view.show(edit @app) })
}

pub fn Driver.press(edit self, keys: Str) -> Frame {
  @session.send_keys(keys, uses_alt: false)
  @draw()
}

pub fn frame_after(keys: Str, file: Str = small_queue, columns: Int = 80, rows: Int = 24) -> Frame {
  var driver = Driver.new(file, columns, rows)
  driver.press(keys)
}

// Reduces each run of spaces to one, so that a test doesn't depend on the widths of columns.
pub fn squeezed(text: Str) -> Text { text.words().list().join(" ") }

pub fn screen_after(keys: Str, file: Str = small_queue, columns: Int = 80, rows: Int = 24) -> Text {
  squeezed(frame_after(keys, file, columns, rows).text())
}

pub fn selection_after(keys: Str, file: Str = small_queue) -> Text {
  squeezed(ui.highlighted_text(frame_after(keys, file)))
}

// The screen is tall enough for all of the changed starts.
pub fn busy_after(keys: Str) -> Text { screen_after(keys, busy_queue, rows: 40) }

pub fn busy_selection(keys: Str) -> Text { selection_after(keys, busy_queue) }
