// Places and directions on a floor plan, whose top left cell is (0, 0).

pub data Cell { x: Int, y: Int }

pub table Direction | dx: Int | dy: Int {
  north             | 0       | -1
  east              | 1       | 0
  south             | 0       | 1
  west              | -1      | 0
}

pub fn cell(x: Int, y: Int) -> Cell { Cell { x, y } }

pub fn Cell.next(self, direction: Direction) -> Cell { cell(@x + direction.dx, @y + direction.dy) }

expect cell(3, 3).next(:north) == cell(3, 2)
expect cell(3, 3).next(:west) == cell(2, 3)
