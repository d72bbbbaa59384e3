// What the screen shows, and what each key does.
import extra/term_ui as ui
import extra/tui { Run, Style }
import ../app { App }
import ../cluster { Job, Offer }
import ../report { Change, Cost, are_true_changes, change_at, work_at_stake }
import ../search { Search }
import ../times
import ./chart_view
import ./look {
  bold, delay_run, heading, machine_hours_text, muted, rank_text, scroll_bar_width, shortened,
  stopped_mark, wide_screen,
}

// What a row of the queue takes for its start, its "Gap", its scroll bar and the spaces between.
const fixed_width = 26 + scroll_bar_width

// On a screen that's too narrow even for this, the columns on the right are cut off.
const least_room_for_names = 12

// The columns whose widths depend on the queue.
type Widths {
  rank: Size,
  name: Size,
  owner: Size,
  machines: Size,
  limit: Size,
  change: Size,
  offer: Size,
}

// Each gets what its longest needs. If there isn't room for that, the names share what the numbers
// leave, and the owner gets less than half.
fn widths_for(app: App, columns: Size) -> Widths {
  loaded = app.rehearsal.loaded
  var name = "↕ Job".char_count(), owner = "Owner".size, longest_limit = 0
  for job in loaded.jobs {
    name = max(name, tui.display_width(job.name) + "↕ ".char_count())
    owner = max(owner, tui.display_width(job.owner))
    longest_limit = max(longest_limit, job.limit)
  }

  for job in app.rehearsal.current.jobs { longest_limit = max(longest_limit, job.limit) }

  mark = if loaded.has_running_jobs() { stopped_mark.char_count() } else { 0 }
  rank = max(mark + "{loaded.jobs.size}".size, " Rank".size)
  machines = max("{loaded.cluster.machines}".size, "Machines".size)
  limit = "*".size + length_width(longest_limit)
  offer = max(length_width(longest_limit), "Sooner with".size)

  // There's always room for 999 days, so that an edit seldom moves the columns.
  change = "+".size + length_width(max(app.report.end, 999 * times.day))
  last_column = if columns >= wide_screen { 1 + offer } else { 0 }
  taken = fixed_width + rank + machines + limit + change + last_column
  room = max(columns - taken, least_room_for_names)
  owner = min(owner, max(room - name, room * 2 / 5))
  Widths { rank, name: min(name, room - owner), owner, machines, limit, change, offer }
}

// Room for any length of time up to this one. A shorter one may take more, as 13d22h15m does than
// 14d.
fn length_width(minutes: Int) -> Size { "{minutes / times.day}d23h59m".size }

fn queue_columns(widths: Widths, is_wide: Bool) -> List<ui.TableColumn> {
  var columns: List<ui.TableColumn> = [
    ui.TableColumn { title: "Rank", width: :fixed(widths.rank), align: :right },
    ui.TableColumn { title: "Job", width: :fixed(widths.name) },
    ui.TableColumn { title: "Owner", width: :fixed(widths.owner) },
    ui.TableColumn { title: "Machines", width: :fixed(widths.machines), align: :right },
    ui.TableColumn { title: "Limit", width: :fixed(widths.limit), align: :right },
    ui.TableColumn { title: "Starts", width: :fixed(16) },
    ui.TableColumn { title: "Gap", width: :fixed(3) },
    ui.TableColumn { title: "Change", width: :fixed(widths.change), align: :right },
  ]

  if is_wide {
    columns.push(ui.TableColumn {
      title: "Sooner with",
      width: :fixed(widths.offer),
      align: :right,
    })
  }

  columns
}

// This runs several times for each key, so it changes the state only inside a handler.
pub fn show(edit app: App) {
  // Whatever keys are pressed, changes are still measured from the queue that was loaded.
  claim app.rehearsal.loaded == old app.rehearsal.loaded and app.calendar == old app.calendar

  ui.with_size((columns, rows) => {
    before_keys = app.rehearsal.current
    widths = widths_for(app, columns)
    chart_view.show(app, columns)
    queue_table(edit app, widths, columns >= wide_screen)
    offer_rows = if rows < 30 { 2 } else { offer_keys.size }
    if app.selected_job().is_running() {
      running_job(app, columns, offer_rows)
    } else {
      offer_list(edit app, columns, offer_rows)
    }

    change_list(app, widths, columns)
    refusal(edit app)
    keys(edit app, columns)
    ui.key_help()
    search_dialog(edit app)

    // After an edit, the changes are read from the top, where the longest delays are.
    if app.rehearsal.current.jobs != before_keys.jobs { ui.scroll_to("changes", 0) }
  })
}

fn keys(edit app: App, columns: Size) {
  can_move = not app.selected_job().is_running()
  if can_move
      and ui.is_pressed(:char(' '), help: if app.is_carrying() { "drop" } else { "pick up" }) {
    app.pick_up_or_put_down()
    ui.focus("queue")
  }

  if app.is_carrying() and ui.is_pressed(:escape, help: "cancel") { app.undo() }

  // A carry on a zoomed chart has the most keys, and 80 columns can't name them all in full.
  is_crowded = app.is_carrying() and app.zoom > 0 and columns < wide_screen
  if can_move and ui.is_pressed(:char('t'), help: if is_crowded { "top" } else { "to top" }) {
    app.rush()
  }

  if app.selected_job().is_running() and ui.is_pressed(:char('x'), help: "stop") { app.stop() }
  if ui.is_pressed(:char('e'), help: "+1h") { app.refusal = app.extend() }
  if not app.is_carrying() and ui.is_pressed(:char('/'), help: "find") { app.search = Search {} }
  if ui.is_pressed(:char('u'), help: "undo") { app.undo() }
  if ui.is_pressed(:char('r'), help: "reset") { app.reset() }
  can_zoom = chart_view.window_for(app, columns) is some(window) and window.minutes_per_column > 1
  if can_zoom and ui.is_pressed(:char('+'), help: "zoom") { app.zoom_in() }
  if app.zoom > 0 and ui.is_pressed(:char('-'), help: "out") { app.zoom_out() }
  if ui.is_pressed(:char('q'), help: "quit") { ui.quit() }
}

// Says why `e` was refused, until the next key.
fn refusal(edit app: App) {
  obstacle = app.refusal else return
  reason = match obstacle {
    :shutdown => "the job would run into a shutdown"
    :end_of_calendar => "the jobs might run past the year 9999"
  }

  ui.label(" No extra hour: {reason}.", style: ui.theme().error)
  ui.intercept_keys(_ => {
    app.refusal = none
    false
  })
}

fn search_dialog(edit app: App) {
  var search = app.search else return
  var is_open = true
  ui.dialog("search", "Find a job by its name or owner", () => {
    is_entered = ui.text_input("text", edit search.text)
    if ui.has_changed("text", search.text) { search.has_failed = false }
    if is_entered {
      search.has_failed = not app.find_next(search.text.trim())
      is_open = search.has_failed
    }

    if search.has_failed { ui.label("No job matches.", style: ui.theme().error) }
    if ui.is_pressed(:escape, help: "cancel") { is_open = false }
    ui.key_help()
  })

  app.search = if is_open { search } else { none }
}

fn queue_table(edit app: App, widths: Widths, is_wide: Bool) {
  columns = queue_columns(widths, is_wide)
  count = app.rehearsal.current.jobs.size
  position = ui.table_list(
    "queue",
    columns,
    count,
    app.selected,
    height: :weighted(3),
    (row, column) => {
      cell = queue_cell(app, row, column, widths)
      ui.label(cell.text, style: cell.style, align: columns[column].align)
    },
  )

  if position != app.selected { app.go_to(position) }
}

fn queue_cell(app: App, position: Size, column: Size, widths: Widths) -> Run {
  job = app.rehearsal.current.jobs[position]
  change = change_at(app.rehearsal, position)
  is_carried = app.is_carrying() and position == app.selected
  match column {
    0 => Run { text: rank_text(app, position) }
    1 if is_carried => Run { text: shortened("↕ {job.name}", widths.name), style: bold }
    1 => Run { text: shortened(job.name, widths.name) }
    2 => Run { text: job.owner }
    3 => Run { text: "{job.machines}" }
    4 => limit_run(
      job.limit,
      app.rehearsal.loaded.jobs[app.rehearsal.loaded_positions[position]].limit,
    )
    5 => Run { text: app.calendar.date_text(change.new_start) }
    6 => Run { text: if app.report.gap_fillers[position] { "yes" } else { "" } }
    7 => delay_run(change.delay())
    else => {
      offer = app.rehearsal.current.offers[position].last() else return Run { text: "" }
      Run { text: times.length_text(offer.limit), style: muted }
    }
  }
}

fn limit_run(limit: Int, loaded_limit: Int) -> Run {
  length = times.length_text(limit)
  if limit == loaded_limit { return Run { text: length } }
  Run {
    text: "{if limit > loaded_limit { "+" } else { "*" }}{length}",
    style: Style { color: :yellow },
  }
}

fn running_job(app: App, columns: Size, rows: Size) {
  job = app.selected_job()
  end = app.rehearsal.current.bookings[app.selected].end
  heading("Running: {shortened(job.name, columns - tui.display_width("─ Running: "))}")
  ui.column(height: :fixed(rows), padding: (1, 0), () => {
    ui.label("It ends {app.calendar.date_text(end)}.")
    ui.label(
      "Stopping it would lose {machine_hours_text(work_at_stake(app.rehearsal, app.selected))}."
    )
  })
}

const offer_keys: [Char; 3] = ['1', '2', '3']

// Taking the last offer that's shown brings up the deeper cuts, so all of them can be reached.
fn offer_list(edit app: App, columns: Size, rows: Size) {
  name = app.selected_job().name
  offers = app.offers()
  more = if offers.size > rows { " ({rows} of {offers.size}: take one to see more)" } else { "" }
  room = columns - tui.display_width("─ Shorter limits for {more}")
  heading("Shorter limits for {shortened(name, room)}{more}")
  ui.column(height: :fixed(rows), padding: (1, 0), () => {
    if offers.is_empty() { ui.label(why_no_offers(app), style: muted) }
    for choice, offer in offers.first_items(rows) { offer_row(app, offer_keys[choice], offer) }
  })

  for choice, key in offer_keys.first_items(min(offers.size, rows)) {
    if ui.is_pressed(:char(key)) { app.take_offer(choice) }
  }
}

fn why_no_offers(app: App) -> Str {
  if app.rehearsal.current.bookings[app.selected].start == 0 {
    "It starts now."
  } else {
    "None would help. Enough machines aren't free any sooner."
  }
}

fn offer_row(app: App, key: Char, offer: Offer) {
  proved require app.rehearsal.current.offers[app.selected].has(offer)

  gain = app.rehearsal.current.bookings[app.selected].start - offer.start
  ui.styled_text(
    runs: [
      Run { text: "Press {key}: ", style: muted },
      Run { text: "with a limit of " },
      Run { text: times.length_text(offer.limit), style: Style { color: :yellow, bold: true } },
      Run { text: " it starts " },
      Run { text: app.calendar.date_text(offer.start), style: bold },
      Run { text: ", {times.length_text(gain)} sooner" },
    ],
    wraps: false,
  )
}

fn change_list(app: App, widths: Widths, columns: Size) {
  changes = app.report.changes
  if changes.is_empty() {
    heading("Changed starts")
    note = if app.rehearsal.is_edited() {
      "None. Every job starts when it did before."
    } else {
      "None so far. Select a job and press t to rush it, or Space to pick it up."
    }

    return ui.column(height: :weighted(2), () => {
      work_lost(app)
      ui.column(padding: (1, 0), () => ui.label(note, style: muted))
    })
  }

  later = changes.count(change => change.delay() > 0)
  has_focus = ui.has_focus("changes")
  hint = Run {
    text: if has_focus { " tab for the queue " } else { " tab to scroll " },
    style: muted,
  }

  heading("Changed starts: {later} later, {changes.size - later} sooner", has_focus, [hint])
  costs = app.report.costs
  on_line = costs_that_fit(costs, columns)
  other_costs = costs[on_line..]
  ui.column(height: :weighted(2), () => {
    work_lost(app)
    ui.label(who_pays(costs, on_line))
    ui.scroll_list("changes", changes.size + other_costs.size, at => {
      if at < changes.size {
        change_row(app, changes[at], widths)
      } else {
        cost_row(other_costs[at - changes.size], columns)
      }
    })
  })
}

fn work_lost(app: App) {
  hours = app.report.work_lost else return
  ui.label(" Work lost: {machine_hours_text(hours)} ({stopped_mark}marks a stopped job)")
}

// The line that gives the first `count` owners' totals.
fn who_pays(costs: [Cost], count: Size) -> Text {
  var parts = costs[..count].map(cost => "{cost.owner} +{times.length_text(cost.delay)}")
  if count < costs.size { parts.push("{costs.size - count} more below") }
  " Who pays: {if parts.is_empty() { "nobody" } else { parts.join(", ") }}"
}

// A total that's cut looks smaller than it is, so the line has only whole ones.
fn costs_that_fit(costs: [Cost], columns: Size) -> Size {
  var count = min(costs.size, columns / "a +1m, ".size)
  while count > 0 and tui.display_width(who_pays(costs, count)) > columns { count -= 1 }
  count
}

fn cost_row(cost: Cost, columns: Size) {
  (title, total) = (" Also pays: ", " +{times.length_text(cost.delay)}")
  room = columns - title.size - total.size - scroll_bar_width
  ui.label("{title}{shortened(cost.owner, room)}{total}")
}

// The rank says which job it is, even if its name is cut to look like another's.
fn change_row(app: App, change: Change, widths: Widths) {
  proved require are_true_changes(app.rehearsal, [change])

  job = app.rehearsal.current.jobs[change.position]
  delay = delay_run(change.delay())
  ui.row(gap: 1, () => {
    ui.label(rank_text(app, change.position), align: :right, width: :fixed(widths.rank))
    ui.label(shortened(job.name, widths.name), width: :fixed(widths.name))
    ui.label(job.owner, width: :fixed(widths.owner))
    ui.label(app.calendar.date_text(change.old_start), style: muted)
    ui.label("→ {app.calendar.date_text(change.new_start)}")
    ui.label(delay.text, style: delay.style, align: :right, width: :fixed(widths.change))
  })
}
