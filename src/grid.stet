// Places and directions on a floor plan, whose top left cell is (0, 0).

pub data Cell { x: Int, y: Int }

pub table Direction | dx: Int | dy: Int {
  north             | 0       | -1
  east              | 1       | 0
  south             | 0       | 1
  west              | -1      | 0
}

pub fn cell(x: Int, y: Int) -> Cell { Cell { x, y } }

pub fn Cell.next(self, direction: Direction) -> Cell { cell(@x + direction.dx, @y + direction.dy) }

pub fn Cell.along(self, direction: Direction, steps: Int) -> Cell {
  cell(@x + direction.dx * steps, @y + direction.dy * steps)
}

// Returns how many steps apart two cells would be with nothing in the way.
pub fn Cell.distance(self, other: Cell) -> Int { (@x - other.x).abs() + (@y - other.y).abs() }

pub table Direction.clockwise(self) -> Direction {
  :north => :east
  :east  => :south
  :south => :west
  :west  => :north
}

expect cell(3, 3).distance(cell(1, 4)) == 3
expect cell(3, 3).next(:north) == cell(3, 2)
expect cell(3, 3).next(:west) == cell(2, 3)
