// What the screen shows, and what each key does.
import extra/term_ui as ui
import ./app { App }
import ./times

const queue_columns = [
  ui.TableColumn { title: "Rank", width: :fixed(5), align: :right },
  ui.TableColumn { title: "Job" },
  ui.TableColumn { title: "Owner" },
  ui.TableColumn { title: "Machines", width: :fixed(8), align: :right },
  ui.TableColumn { title: "Limit", width: :fixed(9), align: :right },
]

// This runs several times for each key, so it changes the state only inside a handler.
pub fn show(edit app: App) {
  queue_table(edit app)
  if ui.is_pressed(:char('q'), help: "quit") { ui.quit() }
  ui.key_help()
}

fn queue_table(edit app: App) {
  rank = ui.table_list("queue", queue_columns, app.queue.jobs.size, app.selected, (row, column) => {
    job = app.queue.jobs[row]
    text = match column {
      0 => "{row + 1}"
      1 => job.name
      2 => job.owner
      3 => "{job.machines}"
      else => times.length_text(job.limit)
    }

    ui.label(text, align: queue_columns[column].align)
  })

  app.select(rank)
}
