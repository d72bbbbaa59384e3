// Draws the changed starts, below the work lost and who pays.
import extra/term_ui as ui
import extra/tui { Run }
import ../app { App }
import ../report { Change, Cost, are_true_changes }
import ../times
import ./look {
  delay_run, heading, machine_hours_text, muted, rank_text, scroll_bar_width, shortened,
  stopped_mark,
}
import ./queue_columns { Widths }

pub fn show(app: App, widths: Widths, columns: Size) {
  changes = app.report.changes
  if changes.is_empty() {
    heading("Changed starts")
    note = if app.rehearsal.is_edited() {
      "None. Every job starts when it did before."
    } else {
      "None so far. Select a job and press t to rush it, or Space to pick it up."
    }

    return ui.column(height: :weighted(2), () => {
      work_lost(app)
      ui.column(padding: (1, 0), () => ui.label(note, style: muted))
    })
  }

  later = changes.count(change => change.delay() > 0)
  has_focus = ui.has_focus("changes")
  hint = Run {
    text: if has_focus { " tab for the queue " } else { " tab to scroll " },
    style: muted,
  }

  heading("Changed starts: {later} later, {changes.size - later} sooner", has_focus, [hint])
  costs = app.report.costs
  on_line = costs_that_fit(costs, columns)
  other_costs = costs[on_line..]
  ui.column(height: :weighted(2), () => {
    work_lost(app)
    ui.label(who_pays(costs, on_line))
    ui.scroll_list("changes", changes.size + other_costs.size, at => {
      if at < changes.size {
        change_row(app, changes[at], widths)
      } else {
        cost_row(other_costs[at - changes.size], columns)
      }
    })
  })
}

fn work_lost(app: App) {
  hours = app.report.work_lost else return
  ui.label(" Work lost: {machine_hours_text(hours)} ({stopped_mark}marks a stopped job)")
}

// The line that gives the first `count` owners' totals.
fn who_pays(costs: [Cost], count: Size) -> Text {
  var parts = costs[..count].map(cost => "{cost.owner} +{times.length_text(cost.delay)}")
  if count < costs.size { parts.push("{costs.size - count} more below") }
  " Who pays: {if parts.is_empty() { "nobody" } else { parts.join(", ") }}"
}

// A total that's cut looks smaller than it is, so the line has only whole ones.
fn costs_that_fit(costs: [Cost], columns: Size) -> Size {
  var count = min(costs.size, columns / "a +1m, ".size)
  while count > 0 and tui.display_width(who_pays(costs, count)) > columns { count -= 1 }
  count
}

fn cost_row(cost: Cost, columns: Size) {
  (title, total) = (" Also pays: ", " +{times.length_text(cost.delay)}")
  room = columns - title.size - total.size - scroll_bar_width
  ui.label("{title}{shortened(cost.owner, room)}{total}")
}

// The rank says which job it is, even if its name is cut to look like another's.
fn change_row(app: App, change: Change, widths: Widths) {
  proved require are_true_changes(app.rehearsal, [change])

  job = app.rehearsal.current.jobs[change.position]
  delay = delay_run(change.delay())
  ui.row(gap: 1, () => {
    ui.label(rank_text(app, change.position), align: :right, width: :fixed(widths[:rank]))
    ui.label(shortened(job.name, widths[:name]), width: :fixed(widths[:name]))
    ui.label(job.owner, width: :fixed(widths[:owner]))
    ui.label(app.calendar.date_text(change.old_start), style: muted)
    ui.label("→ {app.calendar.date_text(change.new_start)}")
    ui.label(delay.text, style: delay.style, align: :right, width: :fixed(widths[:change]))
  })
}
