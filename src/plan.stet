// A floor plan, which is the part of a gallery that never moves.
import ./grid { Cell, cell }

// Every plan has this size, not counting its outer wall. It fills a terminal of 80 by 24.
pub const width = 19
pub const height = 7

// A switch opens the doors, and cuts the lasers, that have its letter.
pub type Circuit = a | b | c

pub type Item = key | prize

pub type Tile =
  | wall
  | statue
  | floor
  | entrance
  | exit
  | curtain
  | switch(Circuit)
  | door(Circuit)
  | locked_door
  | stand(Item)

pub type Plan {
  tiles: List<Tile>,
  pub readonly doors: List<Cell>,
  // Where the crates are when a loop begins.
  pub readonly crates: List<Cell>,
} where tiles.size == width * height
  claim every at: Cell { @doors.has(at) == is_door(@tiles, at) }

table tile_for(symbol: u8) -> Tile? {
  '#'  => :wall
  'o'  => :statue
  '.'  => :floor
  'x'  => :floor  // with a crate on it
  'S'  => :entrance
  'E'  => :exit
  'h'  => :curtain
  'a'  => :switch(:a)
  'b'  => :switch(:b)
  'c'  => :switch(:c)
  'A'  => :door(:a)
  'B'  => :door(:b)
  'C'  => :door(:c)
  'K'  => :locked_door
  'k'  => :stand(:key)
  '$'  => :stand(:prize)
  else => none
}

// Reads a drawing that has a symbol for each tile. Plans are constants, so a mistake in one stops
// the build.
pub fn Plan.new(drawing: Str) -> Plan {
  var tiles = List<Tile>(), crates = List<Cell>()
  for row in drawing.lines() {
    if row.size != width { panic("this row of a plan has the wrong width: {row}") }
    for symbol in row.bytes {
      if symbol == 'x' { crates.push(cells[tiles.size]) }
      tiles.push(tile_for(symbol) else panic("unknown symbol in {row}"))
    }
  }

  Plan { doors: doors_in(tiles), tiles, crates }
}

fn doors_in(tiles: [Tile]) -> List<Cell> {
  require tiles.size == width * height
  claim every at: Cell { result.has(at) == is_door(tiles, at) }

  prove every at in cells { is_inside(at) }
  prove every i in 0..width * height { cells[i].x == i % width and cells[i].y == i / width }
  prove every at: Cell {
    if is_inside(at) { cells[index(at)] == at }
  }

  cells.filter(at => tiles[index(at)] is :door(_) | :locked_door)
}

spec fn is_door(tiles: [Tile], at: Cell) -> Bool {
  is_inside(at) and tiles.get(at.y * width + at.x) is some(tile) and tile is :door(_) | :locked_door
}

// Every cell inside the outer wall, in reading order.
pub const cells: List<Cell> = List.filled_by(width * height, i => cell(i % width, i / width))

// Returns a cell's place in `cells`.
pub fn index(at: Cell) -> Int { at.y * width + at.x }

fn is_inside(at: Cell) -> Bool { 0 <= at.x < width and 0 <= at.y < height }

pub fn Plan.tile(self, at: Cell) -> Tile {
  if is_inside(at) { @tiles[index(at)] } else { :wall }
}

pub fn Plan.find(self, tile: Tile) -> Cell? { cells.first_where(at => @tile(at) == tile) }

test "a plan is read from its drawing, and has a wall around it" {
  plan = Plan("S.aA#.............E\n" + "...................\n".repeat(6))
  expect plan.tile(cell(2, 0)) == :switch(:a) and plan.tile(cell(3, 0)) == :door(:a)
  expect plan.find(:exit) == cell(18, 0) and plan.find(:statue) is none
  expect plan.tile(cell(each(-1, 19), 1)) == :wall and plan.tile(cell(1, each(-1, 7))) == :wall
}
