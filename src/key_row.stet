// The row at the foot of a screen or a page, which says what the keys do.
import extra/term_ui as ui
import extra/tui { Run, Style }

// Lists keys, each with what it does.
pub fn show(keys: [(Str, Str)]) {
  var runs = List<Run>()
  for (key, use) in keys {
    runs.push(Run { text: " {key}", style: Style { bold: true } })
    runs.push(Run { text: " {use} ", style: Style { dim: true } })
  }

  ui.styled_text(runs, wraps: false)
}
