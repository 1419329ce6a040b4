// Draws a timeline for each loop, with a mark for each turn.
import extra/tui { Frame, Style }
import ./deeds { Deed }
import ./gallery { Gallery }
import ./game { Game }
import ./grid { Cell, Direction }
import ./heist { Heist }
import ./moves
import ./palette
import ./words

const label_columns = 9
const turns_per_minute = 12

// Draws a row for each of the gallery's loops, below a ruler if there's a row to spare.
pub fn draw(edit area: Frame, game: Game, forecast: Heist) {
  gallery = game.attempt.gallery
  scale = Scale { turns: gallery.turns, columns: area.columns - label_columns - 2 }
  top = area.rows - gallery.loops
  if top > 0 { draw_ruler(edit area, scale, gallery, game.shown_turn()) }

  you = forecast.now().you()
  for who in 0..gallery.loops {
    kept = game.attempt.kept[who]
    if who > you and not kept.is_empty() {
      area.put(1, top + who, "Loop {who + 1}", Style { dim: true })
      area.put(scale.column(0), top + who, "│", Style { dim: true })
      draw_kept(edit area, scale, top + who, kept, 0, none)
      continue
    }

    if who > you {
      area.put(1, top + who, "Spare", Style { dim: true })
      dashes = "╌".repeat(scale.column(gallery.turns) - scale.column(0))
      area.put(scale.column(0), top + who, "│{dashes}", Style { dim: true })
      continue
    }

    done = if who == you { game.attempt.heist.deeds } else { forecast.pasts[who] }
    name = if who == you { "You" } else { words.earlier_self(who) }
    style = Style { color: if who == you { :usual } else { palette.of_self(who, you) } }
    area.put(1, top + who, name, Style { ..style, bold: true })
    for turn, mark in marks(gallery, done) {
      is_cursor = turn == game.shown_turn()
      look = Style { ..style, reverse: is_cursor, dim: turn > game.shown_turn() }
      area.put(scale.column(turn), top + who, mark, look)
    }

    if who == you {
      draw_kept(edit area, scale, top + who, kept, done.size, game.shown_turn())
    }
  }

  if forecast.status.victim(you) is some(who) {
    style = Style { color: palette.paper, background: palette.alarm, bold: true }
    area.put(scale.column(forecast.turn()), top + who, "X", style)
  }
}

// Spreads a loop's turns evenly over the columns.
data Scale { turns: Int, columns: Int }

fn Scale.column(self, turn: Int) -> Int { label_columns + turn * (@columns / @turns) }

fn draw_ruler(edit area: Frame, scale: Scale, gallery: Gallery, cursor: Size) {
  for turn in 0..=gallery.turns {
    if (gallery.turns - turn) % turns_per_minute != 0 { continue }
    minute = words.clock(gallery, turn).first_bytes(5)
    start = scale.column(turn) - minute.size
    is_under_cursor = start <= scale.column(cursor) < scale.column(turn)
    label = if is_under_cursor { " ".repeat(minute.size) } else { minute }
    area.put(start, 0, "{label}╷", Style { dim: true })
  }

  area.put(scale.column(cursor), 0, "▼", Style { bold: true })
}

// Draws the kept moves that fit between turn `start` and midnight. They're written as in a save,
// so that they can be told from played ones even without styles.
fn draw_kept(edit area: Frame, scale: Scale, row: Int, kept: [Deed], start: Size, cursor: Size?) {
  for index, deed in kept.first_items(scale.turns - start) {
    turn = start + index + 1
    style = Style { color: :yellow, underline: true, reverse: cursor == turn }
    area.put(scale.column(turn), row, moves.format([:act(deed.action())]), style)
  }
}

// Returns a mark for the start of the loop, and one for each turn until midnight.
fn marks(gallery: Gallery, done: [Deed]) -> List<Text> {
  var at = gallery.entrance(), row: List<Text> = ["│"]
  for deed in done {
    at = deed.destination(at)
    row.push(mark(gallery, deed, at))
  }

  row.grow_to(gallery.turns + 1, " ")
  row
}

fn mark(gallery: Gallery, deed: Deed, at: Cell) -> Text {
  match deed {
    :whistle => "♪"
    :push(_) => "■"
    :pick_up(_, :key) => "k"
    :pick_up(_, :prize) => "$"
    _ if gallery.plan.tile(at) is :switch(circuit) => words.letter(circuit)
    :walk(direction) => arrow(direction)
    :wait => "·"
  }
}

table arrow(direction: Direction) -> Str {
  :north => "↑"
  :east  => "→"
  :south => "↓"
  :west  => "←"
}
