// A grid of plan cells, scaled to fill the room that the terminal has for it.
import extra/tui { Color, Frame, Style }
import ./grid { Cell }
import ./palette
import ./plan

// The outer wall is drawn thinner than a cell, which leaves more room for the floor.
const wall_columns = 2
const wall_rows = 1

const sprite_columns = 4

// Two rows of four characters. A board whose cells are one row high leaves out `top`.
pub data Sprite { top: Str, bottom: Str }

pub type Board {
  frame: Frame,
  cell_columns: Int,
  cell_rows: Int,
  backgrounds: Map<Cell, Color> = Map(),
}

// Returns the largest board that fits, with only its outer wall drawn.
pub fn Board.new(columns: Int, rows: Int) -> Board {
  widest = max((columns - 2 * wall_columns) / plan.width, sprite_columns)
  tallest = max((rows - 2 * wall_rows) / plan.height, 1)

  // A character is about twice as tall as it's wide, and cells should look nearly square.
  cell_rows = min(tallest, widest / 2 + 1)
  cell_columns = min(widest, 2 * cell_rows + 2)
  var frame = Frame.new(
    (cell_columns * plan.width + 2 * wall_columns, cell_rows * plan.height + 2 * wall_rows)
  )
  for row in 0..frame.rows {
    frame.put(0, row, "█".repeat(frame.columns), Style { color: palette.wall })
  }

  Board { frame, cell_columns, cell_rows }
}

// Returns whether a board would be just as tall with one row fewer than this.
pub fn has_spare_row(rows: Int) -> Bool { (rows - 2 * wall_rows) % plan.height > 0 }

// Covers a cell with one character.
pub fn Board.fill(edit self, at: Cell, character: Str, color: Color, background: Color) {
  @backgrounds[at] = background
  for row in 0..@cell_rows { @put(at, 0, row, character.repeat(@cell_columns), color) }
}

// Draws a sprite in the middle of a cell, on the background that the cell was filled with.
pub fn Board.stamp(edit self, at: Cell, sprite: Sprite, color: Color) {
  column = (@cell_columns - sprite_columns) / 2
  row = @cell_rows / 2
  if row > 0 { @put(at, column, row - 1, sprite.top, color) }
  @put(at, column, row, sprite.bottom, color)
}

// Draws a line through the middle of a cell, from side to side if it's level.
pub fn Board.rule(edit self, at: Cell, is_level: Bool, character: Str, color: Color) {
  if is_level {
    return @put(at, 0, @cell_rows / 2, character.repeat(@cell_columns), color)
  }

  for row in 0..@cell_rows { @put(at, @cell_columns / 2, row, character, color) }
}

fn Board.put(edit self, at: Cell, column: Int, row: Int, text: Str, color: Color) {
  background = @backgrounds.get(at) else panic("a cell is filled before it's drawn on")
  @frame.put(
    wall_columns + at.x * @cell_columns + column,
    wall_rows + at.y * @cell_rows + row,
    text,
    Style { color, background },
  )
}

// Copies the board to the middle of `area`.
pub fn Board.show(self, edit area: Frame) {
  column = max(area.columns - @frame.columns, 0) / 2
  area.put_frame(column, max(area.rows - @frame.rows, 0) / 2, @frame)
}

test "the board grows with the terminal" {
  expect Board(80, 16).frame.columns == 80 and Board(80, 16).frame.rows == 16
  expect Board(200, 40).frame.columns == 194 and Board(200, 40).frame.rows == 37
  expect Board(80, 9).frame.rows == 9
}
