// Says more about the selected job: the shorter limits that would let it start sooner, or if it's
// running, when it ends and what stopping it would lose.
import extra/term_ui as ui
import extra/tui { Run, Style }
import ../app { App }
import ../cluster { Offer }
import ../report { work_at_stake }
import ../times
import ./keys { offer_keys }
import ./look { bold, heading, machine_hours_text, muted, shortened }

// `rows` doesn't count the heading.
pub fn show(app: App, columns: Size, rows: Size) {
  if app.selected_job().is_running() {
    running_job(app, columns, rows)
  } else {
    offer_list(app, columns, rows)
  }
}

fn running_job(app: App, columns: Size, rows: Size) {
  job = app.selected_job()
  end = app.rehearsal.current.bookings[app.selected].end
  heading("Running: {shortened(job.name, columns - tui.display_width("─ Running: "))}")
  ui.column(height: :fixed(rows), padding: (1, 0), () => {
    ui.label("It ends {app.calendar.date_text(end)}.")
    ui.label(
      "Stopping it would lose {machine_hours_text(work_at_stake(app.rehearsal, app.selected))}."
    )
  })
}

// Taking the last offer that's shown brings up the deeper cuts, so all of them can be reached.
fn offer_list(app: App, columns: Size, rows: Size) {
  name = app.selected_job().name
  offers = app.offers()
  more = if offers.size > rows { " ({rows} of {offers.size}: take one to see more)" } else { "" }
  room = columns - tui.display_width("─ Shorter limits for {more}")
  heading("Shorter limits for {shortened(name, room)}{more}")
  ui.column(height: :fixed(rows), padding: (1, 0), () => {
    if offers.is_empty() { ui.label(why_no_offers(app), style: muted) }
    for choice, offer in offers.first_items(rows) { offer_row(app, offer_keys[choice], offer) }
  })
}

fn why_no_offers(app: App) -> Str {
  if app.rehearsal.current.bookings[app.selected].start == 0 {
    "It starts now."
  } else {
    "None would help. Enough machines aren't free any sooner."
  }
}

fn offer_row(app: App, key: Char, offer: Offer) {
  proved require app.rehearsal.current.offers[app.selected].has(offer)

  gain = app.rehearsal.current.bookings[app.selected].start - offer.start
  ui.styled_text(
    runs: [
      Run { text: "Press {key}: ", style: muted },
      Run { text: "with a limit of " },
      Run { text: times.length_text(offer.limit), style: Style { color: :yellow, bold: true } },
      Run { text: " it starts " },
      Run { text: app.calendar.date_text(offer.start), style: bold },
      Run { text: ", {times.length_text(gain)} sooner" },
    ],
    wraps: false,
  )
}
