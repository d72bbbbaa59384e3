// Puts the screen together, from the top down.
import extra/term_ui as ui
import ../app { App }
import ./changes_view
import ./chart_view
import ./keys { offer_keys }
import ./queue_columns { widths_for }
import ./queue_view
import ./search_view
import ./selection_view

// This runs several times for each key, so it changes the state only inside a handler.
pub fn show(edit app: App) {
  // Whatever keys are pressed, changes are still measured from the queue that was loaded.
  claim app.rehearsal.loaded == old app.rehearsal.loaded and app.calendar == old app.calendar

  ui.with_size((columns, rows) => {
    before_keys = app.rehearsal.current
    widths = widths_for(app, columns)
    offer_rows = if rows < 30 { 2 } else { offer_keys.size }

    chart_view.show(app, columns)
    queue_view.show(edit app, widths)
    selection_view.show(app, columns, offer_rows)
    changes_view.show(app, widths, columns)
    keys.show_refusal(edit app)
    keys.handle(edit app, columns, offer_rows)
    ui.key_help()
    search_view.show(edit app)

    // After an edit, the changes are read from the top, where the longest delays are.
    if app.rehearsal.current.jobs != before_keys.jobs { ui.scroll_to("changes", 0) }
  })
}
