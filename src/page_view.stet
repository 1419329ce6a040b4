// The pages that are shown over a gallery.
import extra/term_ui as ui
import ./app { App, Page }
import ./gallery { Gallery }
import ./key_row

const help = """
  ←↑↓→ hjkl  step, push, pick up   [ ] \{ }  scrub through time
  Space .    wait a turn           r        rewind to the cursor,
  w          whistle                        or redo the loop
  Enter      stay until midnight,  1 to 4   take over that loop
             and loop back         Tab      play kept moves (^>v<.w)
  u          undo a move           x        drop the next kept move
  v          watch a solution      t        swap to the other take
  b          read the briefing     Esc, q   lobby, quit

  @ is you, and 1, 2 and 3 are your earlier selves. Take $$ to EXIT.
  Don't end a turn in a guard's sight (····) or in a laser (║ ═).
  A camera's view (░░) calls the guards. IN, EXIT and HIDE are safe.
  Anyone, or a crate, can press a switch. The key (o─┬┐) opens ▒o┐▒.
  On a timeline, X marks trouble that's coming if you stand still.
  """

pub fn show(edit app: App, gallery: Gallery, page: Page) {
  // The help needs every row of the smallest screen.
  gap = if page is :help { 0 } else { 1 }
  ui.dialog(page.name, gallery.title, width: :fixed(72), gap: gap, children: () => {
    match page {
      :briefing => {
        ui.text(gallery.story.briefing)
        ui.text(
          "You have {gallery.loops} loops of {gallery.turns} turns to steal {gallery.story.prize}."
        )
      }
      :help => ui.text(help)
      :epilogue => ui.text(gallery.story.epilogue)
    }

    key_row.show([("Enter", "go on")])
    if ui.is_pressed(:enter) {
      if page is :epilogue { app.move_on() } else { app.page = none }
    }

    if ui.is_pressed(:escape) { app.page = none }
  })
}
