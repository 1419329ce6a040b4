// The pages that are shown over a gallery.
import extra/term_ui as ui
import ./app { App, Page }
import ./gallery { Gallery }
import ./game_view

pub fn show(edit app: App, gallery: Gallery, page: Page) {
  ui.dialog(page.name, gallery.title, width: :fixed(72), gap: 1, children: () => {
    match page {
      :briefing => {
        ui.text(gallery.story.briefing)
        ui.text(
          "You have {gallery.loops} loops of {gallery.turns} turns to steal {gallery.story.prize}."
        )
      }
      :epilogue => ui.text(gallery.story.epilogue)
    }

    game_view.key_row([("Enter", "go on")])
    if ui.is_pressed(:enter) {
      if page is :epilogue { app.move_on() } else { app.page = none }
    }

    if ui.is_pressed(:escape) { app.page = none }
    if ui.is_pressed(:char('q')) { ui.quit() }
  })
}
