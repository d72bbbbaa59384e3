// The dialog that asks which job to find. While it's open, letters are typed into it.
import extra/term_ui as ui
import ../app { App }

pub fn show(edit app: App) {
  var search = app.search else return
  var is_open = true
  ui.dialog("search", "Find a job by its name or owner", () => {
    is_entered = ui.text_input("text", edit search.text)
    if ui.has_changed("text", search.text) { search.has_failed = false }
    if is_entered {
      search.has_failed = not app.find_next(search.text.trim())
      is_open = search.has_failed
    }

    if search.has_failed { ui.label("No job matches.", style: ui.theme().error) }
    if ui.is_pressed(:escape, help: "cancel") { is_open = false }
    ui.key_help()
  })

  app.search = if is_open { search } else { none }
}
