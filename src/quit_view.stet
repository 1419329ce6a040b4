// The question that q asks if progress can't be saved.
import unicode
import extra/term_ui as ui
import ./palette

// It stays even if a later save works, or else a key that was meant for it would take a turn.
pub fn show(save_error: Text?) {
  ui.dialog("quit", "Quit?", width: :fixed(72), gap: 1, children: () => {
    if save_error is some(error) {
      // A terminal that's too small shows only the first rows, so the warning comes first.
      ui.text("Your progress can't be saved.", style: palette.of_tone(:failure))
      ui.text("Press q again to quit, and lose what isn't saved.\nAny other key goes back.")
      ui.text(fitted(error))
    } else {
      ui.text("Your progress is saved now.", style: palette.of_tone(:success))
      ui.text("Press q to quit.\nAny other key goes back.")
    }
  })
}

// A file's error is its quoted path and then the reason. This keeps about two rows of it, from the
// end, and gives the reason a row of its own.
fn fitted(error: Str) -> Text { unicode.truncate_start(error, 132).replace("\": ", "\":\n") }
