// What the screen shows, and what each key does.
import extra/term_ui as ui
import ./floor_view
import ./gallery { Gallery }

pub fn show(gallery: Gallery) {
  ui.label(gallery.title)
  ui.canvas((edit area) => floor_view.draw(edit area, gallery))
  if ui.is_pressed(:char('q'), help: "quit") { ui.quit() }
  ui.key_help()
}
