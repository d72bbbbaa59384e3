// Draws the queue, with a row for each job.
import extra/term_ui as ui
import extra/tui { Run, Style }
import ../app { App }
import ../report { change_at }
import ../times
import ./look { bold, carried_mark, delay_run, muted, rank_text, shortened }
import ./queue_columns { QueueColumn, Widths }

// The list itself takes the keys that move through it, such as the arrows, Home and End.
pub fn show(edit app: App, widths: Widths) {
  columns = widths.keys()
  position = ui.table_list(
    "queue",
    widths.map((column, width) => ui.TableColumn {
      title: column.title,
      width: :fixed(width),
      align: column.align,
    }),
    app.rehearsal.current.jobs.size,
    app.selected,
    height: :weighted(3),
    (row, at) => {
      run = cell(app, row, columns[at], widths)
      ui.label(run.text, style: run.style, align: columns[at].align)
    },
  )

  if position != app.selected { app.go_to(position) }
}

fn cell(app: App, position: Size, column: QueueColumn, widths: Widths) -> Run {
  rehearsal = app.rehearsal
  job = rehearsal.current.jobs[position]
  is_carried = app.is_carrying() and position == app.selected
  match column {
    :rank => Run { text: rank_text(app, position) }
    :name if is_carried => Run {
      text: shortened("{carried_mark}{job.name}", widths[:name]),
      style: bold,
    }
    :name => Run { text: shortened(job.name, widths[:name]) }
    :owner => Run { text: job.owner }
    :machines => Run { text: "{job.machines}" }
    :limit =>
      limit_run(job.limit, rehearsal.loaded.jobs[rehearsal.loaded_positions[position]].limit)
    :start => Run { text: app.calendar.date_text(change_at(rehearsal, position).new_start) }
    :gap => Run { text: if app.report.gap_fillers[position] { "yes" } else { "" } }
    :change => delay_run(change_at(rehearsal, position).delay())
    :offer => {
      offer = rehearsal.current.offers[position].last() else return Run { text: "" }
      Run { text: times.length_text(offer.limit), style: muted }
    }
  }
}

fn limit_run(limit: Int, loaded_limit: Int) -> Run {
  length = times.length_text(limit)
  if limit == loaded_limit { return Run { text: length } }
  Run {
    text: "{if limit > loaded_limit { "+" } else { "*" }}{length}",
    style: Style { color: :yellow },
  }
}
