// The screen on which a gallery is played, or its solution is watched. game_keys has its keys.
import extra/term_ui as ui
import extra/tui { Style }
import ./board
import ./demo { Demo }
import ./floor_view
import ./game { Game }
import ./heist { Heist }
import ./key_row
import ./palette
import ./playback
import ./timeline_view
import ./words { Message }

const playing_keys: List<(Str, Str)> = [
  ("←↑↓→", "move"),
  ("Space", "wait"),
  ("w", "whistle"),
  ("Enter", "loop"),
  ("u", "undo"),
  ("[ ]", "scrub"),
  ("?", "help"),
]

const scrubbing_keys: List<(Str, Str)> = [
  ("[ ]", "scrub"),
  ("\{ }", "faster"),
  ("r", "rewind to here"),
  ("Esc", "back to now"),
]

// The rows that the title, the message and the keys take.
const text_rows = 4

pub fn show(game: Game, rows: Size) {
  forecast = game.forecast()
  draw(game, forecast, words.message(game, forecast), rows)
  key_row.show(if game.cursor is none { playing_keys[..] } else { scrubbing_keys[..] })
}

pub fn show_solution(demo: Demo, rows: Size) {
  game = demo.game
  draw(game, game.forecast(), words.commentary(game.attempt.heist, demo.next_move()), rows)
  key_row.show([
    ("Space", if demo.is_paused { "play" } else { "pause" }),
    ("← →", "step"),
    ("Enter", "take over"),
    ("Esc", "back to your attempt"),
  ])
}

fn draw(game: Game, forecast: Heist, message: Message, rows: Size) {
  gallery = game.attempt.gallery
  turn = game.shown_turn()
  ui.row(padding: (1, 0), () => {
    ui.label(gallery.title, style: Style { bold: true })
    ui.spacer()
    left = playback.moves_left(game.attempt.heist, game.attempt.kept)
    if left > 0 {
      ui.label("Tab: {left.with_noun("move", "moves")} to play", style: palette.of_tone(:warning))
      ui.spacer()
    }

    ui.label("Loop {forecast.pasts.size + 1} of {gallery.loops}   ")
    ui.label(words.time(gallery, turn), style: Style {
      bold: true,
      reverse: game.cursor is not none,
    })
  })

  status = forecast.status_at(turn)
  ui.canvas((edit area) => floor_view.draw(edit area, gallery, forecast.frames[turn], status))

  // The timelines get a ruler unless that would make the floor plan smaller.
  ruler_rows = if board.has_spare_row(rows - text_rows - gallery.loops) { 1 } else { 0 }
  ui.canvas(
    height: :fixed(gallery.loops + ruler_rows),
    (edit area) => timeline_view.draw(edit area, game, forecast),
  )

  ui.column(height: :fixed(2), padding: (1, 0), () => {
    ui.text(message.text, style: palette.of_tone(message.tone))
  })
}
