// What the screen shows, and what each key does.
import printf
import extra/term_ui as ui
import ./app { App }

pub fn show(edit app: App) {
  files = app.listing.files
  ui.panel(printf.replace_control_chars(app.title), () => {
    app.selected_file = ui.list("files", files.size, app.selected_file, at => {
      ui.label(printf.replace_control_chars(files[at].name))
    })
  })

  if ui.is_pressed(:char('q'), help: "quit") { ui.quit() }
  ui.key_help()
}
