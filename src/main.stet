// timeloop [--save FILE]
//
// The Museum Time Loop, a turn-based heist that fills the terminal.
import cli
import io
import screen_io { ScreenIo }
import terminal
import extra/term_ui as ui
import ./app { App }
import ./saves
import ./view

// Rob a museum alongside your earlier selves.
data Options {
  save: cli.File?,  // keep progress in FILE, and not in ~/.local/state/timeloop
}

Options is cli.Cli { save as "--save FILE" }

// How long the program has to finish after a signal such as SIGTERM.
const time_to_stop = 5s

const save_interval = 250ms

fn save_changes(path: Path, edit app: App) {
  if app.unsaved.is_empty() { return }
  saves.save(path, app.unsaved)
  app.mark_saved()
}

// After a failure the game goes on with a warning, and the save is tried again.
fn autosave(path: Path, edit app: App) {
  if not app.unsaved.is_empty() and ui.every("save", save_interval) {
    save_changes(path, edit app) catch e { app.save_warning = "Not saved: {e}" }
  }
}

// Takes over the terminal, runs the view until it ends, and then puts the terminal back.
fn run_on_screen(path: Path, edit app: App) -> ui.Ending {
  // Esc and a quick second key are two keys here, and the mouse is left for selecting text.
  options = ui.Options { uses_alt: false, uses_mouse: false }
  (ending, received) = terminal.full_screen(time_to_stop, screen => with ScreenIo = screen.io() {
    ui.run(edit app, options, (edit draft, edit provider) => with ui.View = edit provider {
      view.show(edit draft)
      autosave(path, edit draft)
    })
  })

  // If a signal stopped the program, it exits by that signal once main has returned.
  if received is some(signal) { Signals.exit_with_signal(signal) }
  ending
}

fn main() -> u8 {
  options = cli.read<Options>("timeloop") catch e { return cli.report(e) }
  path = (options.save?.path() else saves.usual_path()) catch e {
    return io.report(1, "timeloop: there's nowhere to keep progress: {e}")
  }

  progress = saves.load(path) catch e {
    return io.report(1, "timeloop: can't read the progress in {path.display()}: {e}")
  }

  var app = App(progress)
  ending = run_on_screen(path, edit app) catch e {
    return io.report(1, "timeloop: can't use the terminal: {e}")
  }

  save_changes(path, edit app) catch e {
    return io.report(1, "timeloop: can't save your progress: {e}")
  }

  match ending {
    :quit => 0
    :interrupted => 130  // as a shell reports Ctrl-C
  }
}
