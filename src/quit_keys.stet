// The keys that quit, or that answer the question before quitting. They work on every screen.
import extra/term_ui as ui
import extra/tui { Event, Key }
import ./app { App }

pub type Request = quit | go_back

// Returns what the key that has just been pressed asks for, if it's one of these.
pub fn pressed(app: App) -> Request? {
  has_dialog = app.page is not none or app.is_confirming_quit
  if is_pressed_anywhere(:char('q'), has_dialog) { return :quit }
  if app.is_confirming_quit and is_any_key_pressed() { :go_back } else { none }
}

// A shortcut doesn't work behind a dialog. Intercepting does, but it doubles the time that every
// key takes, so it's used only there.
fn is_pressed_anywhere(key: Key, has_dialog: Bool) -> Bool {
  if has_dialog { intercept(event => event == :key(key, :plain)) } else { ui.is_pressed(key) }
}

// Ctrl-C is left to interrupt the program, which never asks.
fn is_any_key_pressed() -> Bool { intercept(event => event is not :key(:char('c'), :ctrl)) }

// Takes a wanted event before any screen gets it, and returns whether there was one.
fn intercept(is_wanted: fn(Event) -> Bool) -> Bool {
  var is_taken = false
  ui.intercept_keys(event => {
    is_taken = is_wanted(event)
    is_taken
  })

  is_taken
}
