// Draws the floor plan.
import extra/tui { Frame }
import ./board { Board, Sprite }
import ./gallery { Gallery }
import ./grid { Cell }
import ./palette
import ./plan { Circuit, Item, Tile }

pub fn draw(edit area: Frame, gallery: Gallery) {
  var board = Board(area.columns, area.rows)
  for at in plan.cells { draw_tile(edit board, at, gallery.plan.tile(at)) }
  board.show(edit area)
}

fn draw_tile(edit board: Board, at: Cell, tile: Tile) {
  floor = if (at.x + at.y) % 2 == 0 { palette.light_floor } else { palette.dark_floor }
  board.fill(at, " ", palette.faint, floor)
  match tile {
    :floor => {}
    :wall => board.fill(at, "█", palette.wall, floor)
    :statue => board.stamp(at, Sprite { top: " ▟▙ ", bottom: "▄██▄" }, palette.faint)
    :entrance => draw_shelter(edit board, at, " IN ")
    :exit => draw_shelter(edit board, at, "EXIT")
    :switch(circuit) => {
      sprite = Sprite { top: "╭──╮", bottom: "╰{letter(circuit)}─╯" }
      board.stamp(at, sprite, palette.of_circuit(circuit))
    }
    :door(circuit) => {
      board.fill(at, "▒", palette.of_circuit(circuit), floor)
      board.stamp(
        at,
        Sprite { top: "", bottom: "▒{letter(circuit).repeat(2)}▒" },
        palette.of_circuit(circuit),
      )
    }
    :locked_door => {
      board.fill(at, "▒", palette.gold, floor)
      board.stamp(at, Sprite { top: "", bottom: "LOCK" }, palette.gold)
    }
    :stand(item) => board.stamp(at, item_sprite(item), palette.gold)
  }
}

fn draw_shelter(edit board: Board, at: Cell, label: Str) {
  board.fill(at, " ", palette.paper, palette.shelter)
  board.stamp(at, Sprite { top: "╭──╮", bottom: label }, palette.paper)
}

table item_sprite(item: Item) -> Sprite {
  :key   => Sprite { top: "", bottom: "o─┬┐" }
  :prize => Sprite { top: "*/\\*", bottom: "<$$>" }
}

fn letter(circuit: Circuit) -> Text { circuit.name.upper_ascii() }
