// The screen on which a gallery is played, and its keys.
import extra/term_ui as ui
import extra/tui { Key, Run, Style }
import ./floor_view
import ./game { Game }
import ./moves { Move }
import ./palette
import ./words { Message }

const move_keys: List<(Key, Move)> = [
  (:up, :act(:step(:north))),
  (:right, :act(:step(:east))),
  (:down, :act(:step(:south))),
  (:left, :act(:step(:west))),
  (:char('k'), :act(:step(:north))),
  (:char('l'), :act(:step(:east))),
  (:char('j'), :act(:step(:south))),
  (:char('h'), :act(:step(:west))),
  (:char(' '), :act(:wait)),
  (:char('.'), :act(:wait)),
  (:enter, :loop_back),
]

pub fn play(edit game: Game) {
  draw(game, words.status(game.attempt.gallery, game.attempt.heist))
  key_row([("←↑↓→", "move"), ("Space", "wait"), ("Enter", "loop"), ("u", "undo"), ("q", "quit")])
  for (key, move) in move_keys {
    if ui.is_pressed(key) { game.play(move) }
  }

  if ui.is_pressed(:char('u')) or ui.is_pressed(:backspace) { game.undo() }
}

fn draw(game: Game, message: Message) {
  gallery = game.attempt.gallery
  heist = game.attempt.heist
  ui.row(padding: (1, 0), () => {
    ui.label(gallery.title, style: Style { bold: true })
    ui.spacer()
    ui.label("Loop {heist.pasts.size + 1} of {gallery.loops}   ")
    ui.label(words.time(gallery, heist.turn()), style: Style { bold: true })
  })

  ui.canvas((edit area) => floor_view.draw(edit area, gallery, heist.now(), heist.status))
  ui.column(height: :fixed(2), padding: (1, 0), () => {
    ui.text(message.text, style: palette.of_tone(message.tone))
  })
}

// Lists keys, each with what it does.
pub fn key_row(keys: [(Str, Str)]) {
  var runs = List<Run>()
  for (key, use) in keys {
    runs.push(Run { text: " {key}", style: Style { bold: true } })
    runs.push(Run { text: " {use} ", style: Style { dim: true } })
  }

  ui.styled_text(runs, wraps: false)
}
