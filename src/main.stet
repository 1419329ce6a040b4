// timeloop [--save FILE]
//
// The Museum Time Loop, a turn-based heist that fills the terminal.
import cli
import io
import screen_io { ScreenIo }
import terminal
import extra/term_ui as ui
import ./app { App }
import ./quit_keys
import ./saves { SaveFile }
import ./view

// Rob a museum alongside your earlier selves.
data Options {
  save: cli.File?,  // keep progress in FILE, and not in ~/.local/state/timeloop
}

Options is cli.Cli { save as "--save FILE" }

// How long the program has to finish after a signal such as SIGTERM.
const time_to_stop = 5s

const save_interval = 250ms

// Nothing writes to a file but a save, and nothing counts as saved until a save of it has
// succeeded.
claim never uses files except [files.read, saves.locate, saves.save]
claim never uses App.mark_saved except [save_changes]

// No screen can quit without trying to save, or open or close the question before quitting.
claim never uses ui.quit except [quit_or_ask]
claim never uses App.open_quit_question except [quit_or_ask]
claim never uses App.withdraw_quit_question except [handle_quitting]

fn save_changes(file: SaveFile, edit app: App) {
  claim before App.mark_saved(marked) {
    last saves.save(_, known, changes) returned _
      and identical(known, marked.progress)
      and identical(changes, marked.unsaved)
  }

  claim if succeeds { app.unsaved.is_empty() } else { identical(app, old app) }

  if app.unsaved.is_empty() { return }
  saves.save(file, app.progress, app.unsaved)
  app.mark_saved()
}

fn save_or_warn(file: SaveFile, edit app: App) {
  save_changes(file, edit app) catch e { app.mark_save_failed("{e}") }
}

// A win is saved at once, before it's drawn, and other moves a moment later. After a failure the
// game goes on with a warning, and the save is tried again.
fn autosave(file: SaveFile, edit app: App) {
  if app.unsaved.is_empty() { return }
  is_urgent = app.unsaved.has_win() and app.save_error is none
  if is_urgent or ui.every("save", save_interval) { save_or_warn(file, edit app) }
}

fn handle_quitting(file: SaveFile, edit app: App) {
  request = quit_keys.pressed(app) else return
  match request {
    :quit => quit_or_ask(file, edit app)
    :go_back => app.withdraw_quit_question()
  }
}

// Handles a q. One that answers the question leaves the last try at saving to main.
fn quit_or_ask(file: SaveFile, edit app: App) {
  // A first q quits exactly when nothing is left unsaved, and otherwise asks, with a reason.
  claim if old app.is_confirming_quit or app.unsaved.is_empty() {
    ui.quit called
  } else {
    ui.quit never called and app.is_confirming_quit and app.save_error is not none
  }

  claim old app.is_confirming_quit or save_changes called

  if app.is_confirming_quit { return ui.quit() }
  save_or_warn(file, edit app)
  if app.unsaved.is_empty() { ui.quit() } else { app.open_quit_question() }
}

// Takes over the terminal, runs the view until it ends, and then puts the terminal back.
fn run_on_screen(file: SaveFile, edit app: App) -> ui.Ending {
  // No screen starts the program's state afresh, which would drop what's waiting to be saved.
  claim never uses App.new

  // Esc and a quick second key are two keys here, and the mouse is left for selecting text.
  options = ui.Options { uses_alt: false, uses_mouse: false }
  (ending, received) = terminal.full_screen(time_to_stop, screen => with ScreenIo = screen.io() {
    ui.run(edit app, options, (edit draft, edit provider) => with ui.View = edit provider {
      view.show(edit draft)
      handle_quitting(file, edit draft)
      autosave(file, edit draft)
    })
  })

  // If a signal stopped the program, it exits by that signal once main has returned.
  if received is some(signal) { Signals.exit_with_signal(signal) }
  ending
}

// Returns whether all of the progress is saved, and says so if it isn't.
fn save_before_exit(file: SaveFile, edit app: App) -> Bool {
  claim result == app.unsaved.is_empty()

  save_changes(file, edit app) catch e {
    _ = io.report(1, "timeloop: can't save your progress: {e}")
    return false
  }

  true
}

fn main() -> u8 {
  // However the game ends, what's waiting is saved, or else the program fails.
  claim after run_on_screen(_, _) returned _ { save_before_exit called }
  claim after run_on_screen(_, _) failed _ { save_before_exit called }
  claim if save_before_exit returned false { result == 1 }

  options = cli.read<Options>("timeloop") catch e { return cli.report(e) }
  file = saves.locate(options.save?.path()) catch e {
    return io.report(1, "timeloop: there's nowhere to keep progress: {e}")
  }

  progress = saves.load(file.path) catch e {
    return io.report(1, "timeloop: can't read the progress in {file.path.display()}: {e}")
  }

  var app = App(progress)
  ending = run_on_screen(file, edit app) catch e {
    // The terminal may have failed only as it was being put back, after a game.
    _ = save_before_exit(file, edit app)
    return io.report(1, "timeloop: can't use the terminal: {e}")
  }

  if not save_before_exit(file, edit app) { return 1 }
  match ending {
    :quit => 0
    :interrupted => 130  // as a shell reports Ctrl-C
  }
}
