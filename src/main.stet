// rehearse FILE
//
// Loads a queue of jobs, and lets the user try out changes to it until they quit.
import cli
import io
import screen_io { ScreenIo }
import system
import terminal
import extra/term_ui as ui
import ./app { App }
import ./queue_file
import ./view/view

// Shows what reordering the queue of jobs in FILE would do. The file is never changed.
data Options { file: cli.File }

Options is cli.Cli { file as "FILE" }

// How long the program has to finish after a signal such as SIGTERM.
const time_to_stop = 5s

// With the mouse left to the terminal, the staff can copy what they see into a reply.
const ui_options = ui.Options { uses_mouse: false, uses_alt: false }

// Takes over the terminal, runs the view until it ends, and then puts the terminal back.
fn run_on_screen(edit app: App) -> ui.Ending {
  // Only an App's own methods can change it from here on, and they all keep the loaded queue.
  claim never uses App.new

  (ending, received) = terminal.full_screen(time_to_stop, screen => with ScreenIo = screen.io() {
    ui.run(edit app, ui_options, (edit draft, edit provider) => with ui.View = edit provider {
      view.show(edit draft)
    })
  })

  // If a signal stopped the program, it exits by that signal once main has returned.
  if received is some(signal) { Signals.exit_with_signal(signal) }
  ending
}

fn main() -> u8 {
  // The screen opens on the schedule of just the queue that was read from the file.
  claim before queue_file.parse(parsed) { last io.read_text(_, _) returned read and parsed == read }
  claim before run_on_screen(shown) {
    last queue_file.parse(_) returned loaded
      and shown.rehearsal.loaded.cluster == loaded.cluster
      and shown.rehearsal.loaded.jobs == loaded.jobs
      and shown.rehearsal.current == shown.rehearsal.loaded
      and shown.calendar == loaded.calendar
  }

  options = cli.read<Options>("rehearse") catch e { return cli.report(e) }
  text = io.read_text(options.file.path()) catch e { return io.report(1, "rehearse: {e}") }
  queue = queue_file.parse(text) catch mistake {
    place = if mistake.line is some(number) { "line {number}: " } else { "" }
    return io.report(1, "rehearse: {system.unquoted_line(place + mistake.reason)}")
  }

  var app = App.new(queue)
  ending = run_on_screen(edit app) catch e {
    return io.report(1, "rehearse: can't use the terminal: {e}")
  }

  match ending {
    :quit => 0
    :interrupted => 130  // as a shell reports Ctrl-C
  }
}
