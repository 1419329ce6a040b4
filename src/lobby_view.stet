// The first screen, on which a gallery is chosen.
import extra/term_ui as ui
import extra/tui { Style }
import ./app { App }
import ./key_row
import ./museum { galleries }
import ./story

const banner = ["▀█▀ █ █▀▄▀█ █▀▀   █   █▀█ █▀█ █▀█", " █  █ █ ▀ █ ██▄   █▄▄ █▄█ █▄█ █▀▀"]

pub fn show(edit app: App) {
  ui.spacer()
  ui.label("T H E   M U S E U M", align: :center)
  for line in banner {
    ui.label(line, style: Style { color: :yellow }, align: :center)
  }

  ui.spacer()
  centered(() => ui.text(story.prologue))
  ui.spacer()
  centered(() => {
    height: ui.Length = :fixed(galleries.size)
    app.select(
      ui.list(
        "galleries",
        galleries.size,
        app.selected,
        height: height,
        item: index => entry(app, index),
      )
    )
  })

  ui.spacer()
  key_row.show([("↑↓", "choose"), ("Enter", "break in"), ("q", "quit")])
  if ui.is_pressed(:enter) { app.enter_gallery() }
}

fn centered(children: fn()) {
  ui.row(() => {
    ui.spacer()
    ui.column(width: :fixed(72), children: children)
    ui.spacer()
  })
}

fn entry(app: App, index: Size) {
  gallery = galleries[index]
  standing = if app.progress.best(gallery.id) is some(loops) {
    "★ {loops.with_noun("loop", "loops")}"
  } else if not app.is_open(index) {
    "locked"
  } else if app.progress.is_under_way(gallery.id) {
    "under way"
  } else {
    "open"
  }

  line = " {index + 1}  {gallery.title.pad_end(26)}{gallery.story.prize.pad_end(28)}{standing}"
  ui.label(line, style: Style { dim: not app.is_open(index) })
}
