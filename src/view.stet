// Chooses the screen to show.
import extra/term_ui as ui
import ./game { Game }
import ./game_view

// The floor plan needs this much room at its smallest.
const min_columns = 80
const min_rows = 17

pub fn show(edit game: Game) {
  ui.with_size((columns, rows) => {
    if columns < min_columns or rows < min_rows {
      ui.text("Please make the terminal at least {min_columns} by {min_rows}, or press q to quit.")
    } else {
      game_view.play(edit game, rows)
    }
  })

  if ui.is_pressed(:char('q')) { ui.quit() }
}
