// What the screen shows, and what each key does.
import extra/term_ui as ui
import ./app { App }
import ./times

const queue_columns = [
  ui.TableColumn { title: "Rank", width: :fixed(5), align: :right },
  ui.TableColumn { title: "Job" },
  ui.TableColumn { title: "Owner" },
  ui.TableColumn { title: "Machines", width: :fixed(8), align: :right },
  ui.TableColumn { title: "Limit", width: :fixed(9), align: :right },
  ui.TableColumn { title: "Starts", width: :fixed(16) },
  ui.TableColumn { title: "In gap", width: :fixed(6) },
]

// This runs several times for each key, so it changes the state only inside a handler.
pub fn show(edit app: App) {
  queue_table(edit app)
  if ui.is_pressed(:char('q'), help: "quit") { ui.quit() }
  ui.key_help()
}

fn queue_table(edit app: App) {
  fillers = app.schedule.gap_fillers()
  rank = ui.table_list(
    "queue",
    queue_columns,
    app.schedule.jobs.size,
    app.selected,
    (row, column) => {
      job = app.schedule.jobs[row]
      text = match column {
        0 => "{row + 1}"
        1 => job.name
        2 => job.owner
        3 => "{job.machines}"
        4 => times.length_text(job.limit)
        5 => app.calendar.date_text(app.schedule.bookings[row].start)
        else => if fillers[row] { "yes" } else { "" }
      }

      ui.label(text, align: queue_columns[column].align)
    },
  )

  app.select(rank)
}
