// Chooses the screen to show, and the keys that go with it.
import extra/term_ui as ui
import ./app { App }
import ./game_keys
import ./game_view
import ./lobby_view
import ./page_view
import ./palette
import ./quit_view

// The floor plan needs this much room at its smallest.
const min_columns = 80
const min_rows = 17

pub fn show(edit app: App) {
  ui.with_size((columns, rows) => {
    if columns < min_columns or rows < min_rows {
      ui.text("Please make the terminal at least {min_columns} by {min_rows}, or press q to quit.")
    } else if edit app.demo is some(demo) {
      game_view.show_solution(demo, rows)
      match game_keys.watch(edit demo) {
        :watch_on => {}
        :take_over => app.take_over_solution(ui.elapsed())
        :go_back => app.demo = none
      }
    } else if copy app.game is some(game) {
      game_view.show(game, rows)
      game_keys.play(edit app, game)
      if app.page is some(page) { page_view.show(edit app, game.attempt.gallery, page) }
    } else {
      lobby_view.show(edit app)
    }
  })

  if app.save_error is some(error) {
    ui.overlay(
      :bottom_right,
      () => ui.label(" Not saved: {error} ", style: palette.of_tone(:failure)),
    )
  }

  if app.is_confirming_quit { quit_view.show(app.save_error) }
}
