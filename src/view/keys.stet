// What each key does. The lists take the keys that move through them, and the search dialog has its
// own while it's open.
import extra/term_ui as ui
import ../app { App }
import ../search { Search }
import ./chart_view
import ./look { wide_screen }

// These take the offers that are shown, from the top down.
pub const offer_keys: [Char; 3] = ['1', '2', '3']

// `offer_rows` is how many offers the screen has room for. Its last row names the keys that have a
// `help`, in the order that they have here.
pub fn handle(edit app: App, columns: Size, offer_rows: Size) {
  offer_count = app.rehearsal.current.offers[app.selected].size
  for choice, key in offer_keys.first_items(min(offer_count, offer_rows)) {
    if ui.is_pressed(:char(key)) { app.take_offer(choice) }
  }

  can_move = not app.selected_job().is_running()
  if can_move
      and ui.is_pressed(:char(' '), help: if app.is_carrying() { "drop" } else { "pick up" }) {
    app.pick_up_or_put_down()
    ui.focus("queue")
  }

  if app.is_carrying() and ui.is_pressed(:escape, help: "cancel") { app.undo() }

  // A carry on a zoomed chart has the most keys, and 80 columns can't name them all in full.
  is_crowded = app.is_carrying() and app.zoom > 0 and columns < wide_screen
  if can_move and ui.is_pressed(:char('t'), help: if is_crowded { "top" } else { "to top" }) {
    app.rush()
  }

  if app.selected_job().is_running() and ui.is_pressed(:char('x'), help: "stop") { app.stop() }
  if ui.is_pressed(:char('e'), help: "+1h") { app.refusal = app.extend() }
  if not app.is_carrying() and ui.is_pressed(:char('/'), help: "find") { app.search = Search {} }
  if ui.is_pressed(:char('u'), help: "undo") { app.undo() }
  if ui.is_pressed(:char('r'), help: "reset") { app.reset() }
  can_zoom = chart_view.window_for(app, columns) is some(window) and window.minutes_per_column > 1
  if can_zoom and ui.is_pressed(:char('+'), help: "zoom") { app.zoom_in() }
  if app.zoom > 0 and ui.is_pressed(:char('-'), help: "out") { app.zoom_out() }
  if ui.is_pressed(:char('q'), help: "quit") { ui.quit() }
}

// Says why `e` was refused, until the next key.
pub fn show_refusal(edit app: App) {
  obstacle = app.refusal else return
  reason = match obstacle {
    :shutdown => "the job would run into a shutdown"
    :end_of_calendar => "the jobs might run past the year 9999"
  }

  ui.label(" No extra hour: {reason}.", style: ui.theme().error)
  ui.intercept_keys(_ => {
    app.refusal = none
    false
  })
}
