// The screen on which a gallery is played, and its keys.
import extra/term_ui as ui
import extra/tui { Key, Run, Style }
import ./app { App }
import ./board
import ./demo { Demo }
import ./floor_view
import ./game { Game }
import ./heist { Heist }
import ./moves { Move }
import ./palette
import ./playback
import ./timeline_view
import ./words { Message }

const move_keys: List<(Key, Move)> = [
  (:up, :act(:step(:north))),
  (:right, :act(:step(:east))),
  (:down, :act(:step(:south))),
  (:left, :act(:step(:west))),
  (:char('k'), :act(:step(:north))),
  (:char('l'), :act(:step(:east))),
  (:char('j'), :act(:step(:south))),
  (:char('h'), :act(:step(:west))),
  (:char(' '), :act(:wait)),
  (:char('.'), :act(:wait)),
  (:char('w'), :act(:whistle)),
  (:enter, :loop_back),
]

// How many turns each key moves the cursor by. No timeline is as long as the last two.
const scrub_keys: List<(Key, Int)> = [
  (:char('['), -1),
  (:char(']'), 1),
  (:char('{'), -6),
  (:char('}'), 6),
  (:home, -1000),
  (:end, 1000),
]

// The key that takes over each loop.
const loop_keys: List<Key> = [:char('1'), :char('2'), :char('3'), :char('4')]

const playing_keys: List<(Str, Str)> = [
  ("←↑↓→", "move"),
  ("Space", "wait"),
  ("w", "whistle"),
  ("Enter", "loop"),
  ("u", "undo"),
  ("[ ]", "scrub"),
  ("?", "help"),
]

const scrubbing_keys: List<(Str, Str)> = [
  ("[ ]", "scrub"),
  ("\{ }", "faster"),
  ("r", "rewind to here"),
  ("Esc", "back to now"),
]

// The rows that the title, the message and the keys take.
const text_rows = 4

pub fn play(edit app: App, game: Game, rows: Size) {
  forecast = game.forecast()
  draw(game, forecast, words.message(game, forecast), rows)
  key_row(if game.cursor is none { playing_keys[..] } else { scrubbing_keys[..] })

  if game.attempt.heist.status is :won and ui.is_pressed(:enter) { app.page = :epilogue }
  for (key, move) in move_keys {
    if ui.is_pressed(key) { app.change_game(:play(move)) }
  }

  for (key, turns) in scrub_keys {
    if ui.is_pressed(key) { app.change_game(:scrub(turns)) }
  }

  for who, key in loop_keys {
    if ui.is_pressed(key) { app.change_game(:take_over(who)) }
  }

  if ui.is_pressed(:tab) { app.change_game(:play_kept) }
  if ui.is_pressed(:char('x')) { app.change_game(:drop_kept) }
  if ui.is_pressed(:char('t')) { app.change_game(:swap_takes) }
  if ui.is_pressed(:char('u')) or is_backspace_pressed() { app.change_game(:undo) }

  if ui.is_pressed(:char('r')) { app.change_game(:rewind) }
  if ui.is_pressed(:char('v')) { app.demo = Demo(game.attempt.gallery) }
  if ui.is_pressed(:char('?')) { app.page = :help }
  if ui.is_pressed(:char('b')) { app.page = :briefing }
  if game.cursor is none and ui.is_pressed(:escape) { app.leave_gallery() }
  if ui.is_pressed(:escape) { app.change_game(:return_to_present) }
}

// Some terminals send Backspace as Ctrl-H.
fn is_backspace_pressed() -> Bool {
  ui.is_pressed(:backspace) or ui.is_pressed(:char('h'), mods: :ctrl)
}

pub type Choice = watch_on | take_over | go_back

// Shows the solution, and returns what the player wants to do next.
pub fn watch(edit demo: Demo, rows: Size) -> Choice {
  game = copy demo.game
  draw(game, game.forecast(), words.commentary(game.attempt.heist, demo.next_move()), rows)
  key_row([
    ("Space", if demo.is_paused { "play" } else { "pause" }),
    ("← →", "step"),
    ("Enter", "take over"),
    ("Esc", "back to your attempt"),
  ])

  // There's a longer pause before a loop ends, to show where that self is left.
  delay = if demo.next_move() is some(:loop_back) { 1500ms } else { 300ms }
  is_running = not demo.is_paused and demo.next_move() is not none
  if is_running and ui.after("move {game.attempt.moves.size}", delay) { demo.play_on(ui.elapsed()) }
  if ui.is_pressed(:char(' ')) { demo.toggle_pause() }
  if ui.is_pressed(:right) or ui.is_pressed(:char(']')) { demo.step(is_forward: true) }
  if ui.is_pressed(:left) or ui.is_pressed(:char('[')) { demo.step(is_forward: false) }
  if ui.is_pressed(:enter) { return :take_over }
  if ui.is_pressed(:escape) or ui.is_pressed(:char('v')) { :go_back } else { :watch_on }
}

fn draw(game: Game, forecast: Heist, message: Message, rows: Size) {
  gallery = game.attempt.gallery
  turn = game.shown_turn()
  ui.row(padding: (1, 0), () => {
    ui.label(gallery.title, style: Style { bold: true })
    ui.spacer()
    left = playback.moves_left(game.attempt.heist, game.attempt.kept)
    if left > 0 {
      ui.label("Tab: {left.with_noun("move", "moves")} to play", style: palette.of_tone(:warning))
      ui.spacer()
    }

    ui.label("Loop {forecast.pasts.size + 1} of {gallery.loops}   ")
    ui.label(words.time(gallery, turn), style: Style {
      bold: true,
      reverse: game.cursor is not none,
    })
  })

  status = forecast.status_at(turn)
  ui.canvas((edit area) => floor_view.draw(edit area, gallery, forecast.frames[turn], status))

  // The timelines get a ruler unless that would make the floor plan smaller.
  ruler_rows = if board.has_spare_row(rows - text_rows - gallery.loops) { 1 } else { 0 }
  ui.canvas(
    height: :fixed(gallery.loops + ruler_rows),
    (edit area) => timeline_view.draw(edit area, game, forecast),
  )

  ui.column(height: :fixed(2), padding: (1, 0), () => {
    ui.text(message.text, style: palette.of_tone(message.tone))
  })
}

// Lists keys, each with what it does.
pub fn key_row(keys: [(Str, Str)]) {
  var runs = List<Run>()
  for (key, use) in keys {
    runs.push(Run { text: " {key}", style: Style { bold: true } })
    runs.push(Run { text: " {use} ", style: Style { dim: true } })
  }

  ui.styled_text(runs, wraps: false)
}
