// What each key does in a gallery, while it's played and while its solution is watched.
import extra/term_ui as ui
import extra/tui { Key, Mods }
import ./app { App, Page }
import ./deeds { Action }
import ./demo { Demo }
import ./game { Command, Game }

// What `go_on` and `go_back` do depends on how the game stands.
type Request = command(Command) | go_on | go_back | watch_solution | open(Page)

// No timeline has this many turns.
const whole_timeline = 1000

const bindings: List<(Key, Mods, Request)> = [
  (:up, :plain, act(:step(:north))),
  (:right, :plain, act(:step(:east))),
  (:down, :plain, act(:step(:south))),
  (:left, :plain, act(:step(:west))),
  (:char('k'), :plain, act(:step(:north))),
  (:char('l'), :plain, act(:step(:east))),
  (:char('j'), :plain, act(:step(:south))),
  (:char('h'), :plain, act(:step(:west))),
  (:char(' '), :plain, act(:wait)),
  (:char('.'), :plain, act(:wait)),
  (:char('w'), :plain, act(:whistle)),
  (:enter, :plain, :go_on),

  (:char('['), :plain, :command(:scrub(-1))),
  (:char(']'), :plain, :command(:scrub(1))),
  (:char('{'), :plain, :command(:scrub(-6))),
  (:char('}'), :plain, :command(:scrub(6))),
  (:home, :plain, :command(:scrub(-whole_timeline))),
  (:end, :plain, :command(:scrub(whole_timeline))),

  (:char('1'), :plain, :command(:take_over(0))),
  (:char('2'), :plain, :command(:take_over(1))),
  (:char('3'), :plain, :command(:take_over(2))),
  (:char('4'), :plain, :command(:take_over(3))),
  (:tab, :plain, :command(:play_kept)),
  (:char('x'), :plain, :command(:drop_kept)),
  (:char('t'), :plain, :command(:swap_takes)),

  (:char('u'), :plain, :command(:undo)),
  (:backspace, :plain, :command(:undo)),
  (:char('h'), :ctrl, :command(:undo)),  // Some terminals send this for Backspace.
  (:char('r'), :plain, :command(:rewind)),

  (:char('v'), :plain, :watch_solution),
  (:char('?'), :plain, :open(:help)),
  (:char('b'), :plain, :open(:briefing)),
  (:escape, :plain, :go_back),
]

fn act(action: Action) -> Request { :command(:play(:act(action))) }

// Does what the key that has just been pressed asks for. `game` is the one on the screen.
pub fn play(edit app: App, game: Game) {
  request = pressed() else return
  match request {
    :command(command) => app.change_game(command)
    :go_on if game.attempt.heist.status is :won => app.page = :epilogue
    :go_on => app.change_game(:play(:loop_back))
    :go_back if game.cursor is none => app.leave_gallery()
    :go_back => app.change_game(:return_to_present)
    :watch_solution => app.demo = Demo(game.attempt.gallery)
    :open(page) => app.page = page
  }
}

fn pressed() -> Request? {
  for (key, mods, request) in bindings {
    if ui.is_pressed(key, mods) { return request }
  }

  none
}

pub type Choice = watch_on | take_over | go_back

// Plays the solution on, by itself or by the keys, and returns what the player wants to do next.
pub fn watch(edit demo: Demo) -> Choice {
  // There's a longer pause before a loop ends, to show where that self is left.
  delay = if demo.next_move() is some(:loop_back) { 1500ms } else { 300ms }
  is_running = not demo.is_paused and demo.next_move() is not none
  if is_running and ui.after("move {demo.game.attempt.moves.size}", delay) {
    demo.play_on(ui.elapsed())
  }

  if ui.is_pressed(:char(' ')) { demo.toggle_pause() }
  if ui.is_pressed(:right) or ui.is_pressed(:char(']')) { demo.step(is_forward: true) }
  if ui.is_pressed(:left) or ui.is_pressed(:char('[')) { demo.step(is_forward: false) }
  if ui.is_pressed(:enter) { return :take_over }
  if ui.is_pressed(:escape) or ui.is_pressed(:char('v')) { :go_back } else { :watch_on }
}
