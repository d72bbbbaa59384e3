// The styles, sizes and bits of text that several panels share.
import extra/term_ui as ui
import extra/tui { Run, Style }
import ../app { App }
import ../times

pub const muted = Style { dim: true }
pub const bold = Style { bold: true }

// A narrower screen leaves out the queue's last column, and shortens some titles and keys' names.
pub const wide_screen = 100

pub const scroll_bar_width = 2

// This goes before the rank of a job that has been stopped.
pub const stopped_mark = "✗ "

// This goes before the name of a job that's being carried.
pub const carried_mark = "↕ "

// A title on a rule. It takes one row where a panel's border takes two, which 24 rows can't spare.
pub fn heading(title: Str, has_focus: Bool = false, legend: [Run] = []) {
  ui.canvas(height: :fixed(1), (edit frame) => {
    frame.put(0, 0, "─".repeat(frame.columns), muted)
    frame.put(1, 0, " {title} ", if has_focus { ui.theme().focus } else { bold })
    legend_column = frame.columns - tui.row_width(legend) - 1
    if legend_column > tui.display_width(title) + 3 { frame.put_row(legend_column, 0, legend) }
  })
}

// The jobs of a batch often differ only in a number at the end, so a name is cut in its middle.
pub fn shortened(name: Str, width: Int) -> Text {
  tail = name.last_bytes(4)
  if tui.display_width(name) <= width or width <= 2 * tail.size { return name }
  tui.truncate(name, width - tui.display_width(tail)) + tail
}

pub fn rank_text(app: App, position: Size) -> Text {
  rank = app.rehearsal.current.rank_of(position) else return "run"
  "{if app.rehearsal.is_stopped(position) { stopped_mark } else { "" }}{rank}"
}

pub fn delay_run(delay: Int) -> Run {
  if delay == 0 { return Run { text: "" } }
  length = times.length_text(delay.abs())
  if delay > 0 {
    Run { text: "+{length}", style: Style { color: :red } }
  } else {
    Run { text: "-{length}", style: Style { color: :green } }
  }
}

pub fn machine_hours_text(count: i128) -> Text {
  if count == 1 { "1 machine-hour" } else { "{count} machine-hours" }
}
