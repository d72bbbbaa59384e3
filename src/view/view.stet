// What the screen shows, and what each key does.
import extra/term_ui as ui
import extra/tui { Run, Style }
import ../app { App }
import ../cluster { Job, Offer }
import ../report { Change, Cost, are_true_changes, change_at, work_at_stake }
import ../search { Search }
import ../times
import ./changes_view
import ./chart_view
import ./look {
  bold, delay_run, heading, machine_hours_text, muted, rank_text, scroll_bar_width, shortened,
  stopped_mark, wide_screen,
}
import ./queue_columns { Widths, widths_for }
import ./queue_view
import ./search_view

// This runs several times for each key, so it changes the state only inside a handler.
pub fn show(edit app: App) {
  // Whatever keys are pressed, changes are still measured from the queue that was loaded.
  claim app.rehearsal.loaded == old app.rehearsal.loaded and app.calendar == old app.calendar

  ui.with_size((columns, rows) => {
    before_keys = app.rehearsal.current
    widths = widths_for(app, columns)
    chart_view.show(app, columns)
    queue_view.show(edit app, widths)
    offer_rows = if rows < 30 { 2 } else { offer_keys.size }
    if app.selected_job().is_running() {
      running_job(app, columns, offer_rows)
    } else {
      offer_list(edit app, columns, offer_rows)
    }

    changes_view.show(app, widths, columns)
    refusal(edit app)
    keys(edit app, columns)
    ui.key_help()
    search_view.show(edit app)

    // After an edit, the changes are read from the top, where the longest delays are.
    if app.rehearsal.current.jobs != before_keys.jobs { ui.scroll_to("changes", 0) }
  })
}

fn keys(edit app: App, columns: Size) {
  can_move = not app.selected_job().is_running()
  if can_move
      and ui.is_pressed(:char(' '), help: if app.is_carrying() { "drop" } else { "pick up" }) {
    app.pick_up_or_put_down()
    ui.focus("queue")
  }

  if app.is_carrying() and ui.is_pressed(:escape, help: "cancel") { app.undo() }

  // A carry on a zoomed chart has the most keys, and 80 columns can't name them all in full.
  is_crowded = app.is_carrying() and app.zoom > 0 and columns < wide_screen
  if can_move and ui.is_pressed(:char('t'), help: if is_crowded { "top" } else { "to top" }) {
    app.rush()
  }

  if app.selected_job().is_running() and ui.is_pressed(:char('x'), help: "stop") { app.stop() }
  if ui.is_pressed(:char('e'), help: "+1h") { app.refusal = app.extend() }
  if not app.is_carrying() and ui.is_pressed(:char('/'), help: "find") { app.search = Search {} }
  if ui.is_pressed(:char('u'), help: "undo") { app.undo() }
  if ui.is_pressed(:char('r'), help: "reset") { app.reset() }
  can_zoom = chart_view.window_for(app, columns) is some(window) and window.minutes_per_column > 1
  if can_zoom and ui.is_pressed(:char('+'), help: "zoom") { app.zoom_in() }
  if app.zoom > 0 and ui.is_pressed(:char('-'), help: "out") { app.zoom_out() }
  if ui.is_pressed(:char('q'), help: "quit") { ui.quit() }
}

// Says why `e` was refused, until the next key.
fn refusal(edit app: App) {
  obstacle = app.refusal else return
  reason = match obstacle {
    :shutdown => "the job would run into a shutdown"
    :end_of_calendar => "the jobs might run past the year 9999"
  }

  ui.label(" No extra hour: {reason}.", style: ui.theme().error)
  ui.intercept_keys(_ => {
    app.refusal = none
    false
  })
}

fn running_job(app: App, columns: Size, rows: Size) {
  job = app.selected_job()
  end = app.rehearsal.current.bookings[app.selected].end
  heading("Running: {shortened(job.name, columns - tui.display_width("─ Running: "))}")
  ui.column(height: :fixed(rows), padding: (1, 0), () => {
    ui.label("It ends {app.calendar.date_text(end)}.")
    ui.label(
      "Stopping it would lose {machine_hours_text(work_at_stake(app.rehearsal, app.selected))}."
    )
  })
}

const offer_keys: [Char; 3] = ['1', '2', '3']

// Taking the last offer that's shown brings up the deeper cuts, so all of them can be reached.
fn offer_list(edit app: App, columns: Size, rows: Size) {
  name = app.selected_job().name
  offers = app.offers()
  more = if offers.size > rows { " ({rows} of {offers.size}: take one to see more)" } else { "" }
  room = columns - tui.display_width("─ Shorter limits for {more}")
  heading("Shorter limits for {shortened(name, room)}{more}")
  ui.column(height: :fixed(rows), padding: (1, 0), () => {
    if offers.is_empty() { ui.label(why_no_offers(app), style: muted) }
    for choice, offer in offers.first_items(rows) { offer_row(app, offer_keys[choice], offer) }
  })

  for choice, key in offer_keys.first_items(min(offers.size, rows)) {
    if ui.is_pressed(:char(key)) { app.take_offer(choice) }
  }
}

fn why_no_offers(app: App) -> Str {
  if app.rehearsal.current.bookings[app.selected].start == 0 {
    "It starts now."
  } else {
    "None would help. Enough machines aren't free any sooner."
  }
}

fn offer_row(app: App, key: Char, offer: Offer) {
  proved require app.rehearsal.current.offers[app.selected].has(offer)

  gain = app.rehearsal.current.bookings[app.selected].start - offer.start
  ui.styled_text(
    runs: [
      Run { text: "Press {key}: ", style: muted },
      Run { text: "with a limit of " },
      Run { text: times.length_text(offer.limit), style: Style { color: :yellow, bold: true } },
      Run { text: " it starts " },
      Run { text: app.calendar.date_text(offer.start), style: bold },
      Run { text: ", {times.length_text(gain)} sooner" },
    ],
    wraps: false,
  )
}
