// What the screen shows, and what each key does.
import extra/term_ui as ui
import ./app { App }
import ./paint

pub fn show(edit app: App) {
  ui.label("Sand in the Spring")
  ui.canvas((edit frame) => paint.spring(edit frame, app.bed))
  if ui.is_pressed(:char('q'), help: "quit") { ui.quit() }
  ui.key_help()
}
