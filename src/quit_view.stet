// The key that quits, and the question that it asks if progress can't be saved.
import unicode
import extra/term_ui as ui
import ./app { App }
import ./palette

// Shows the question, if it's being asked, over any screen. Returns whether q was pressed.
pub fn show(edit app: App) -> Bool {
  // Intercepting slows every key down, and is only needed to get past a dialog.
  if app.page is none and not app.is_confirming_quit { return ui.is_pressed(:char('q')) }

  var is_pressed = false
  ui.intercept_keys(event => {
    match event {
      :key(:char('q'), :plain) => is_pressed = true
      :key(:char('c'), :ctrl) => return false
      _ if app.is_confirming_quit => app.is_confirming_quit = false
      else => return false
    }

    true
  })

  if app.is_confirming_quit { question(app.save_error) }
  is_pressed
}

// It stays even if a later save works, or else a key that was meant for it would take a turn.
fn question(save_error: Text?) {
  ui.dialog("quit", "Quit?", width: :fixed(72), gap: 1, children: () => {
    if save_error is some(error) {
      // A terminal that's too small shows only the first rows, so the warning comes first.
      ui.text("Your progress can't be saved.", style: palette.of_tone(:failure))
      ui.text("Press q again to quit, and lose what isn't saved.\nAny other key goes back.")
      ui.text(fitted(error))
    } else {
      ui.text("Your progress is saved now.", style: palette.of_tone(:success))
      ui.text("Press q to quit.\nAny other key goes back.")
    }
  })
}

// A file's error is its quoted path and then the reason. This keeps about two rows of it, from the
// end, and gives the reason a row of its own.
fn fitted(error: Str) -> Text { unicode.truncate_start(error, 132).replace("\": ", "\":\n") }
