// What the museum can see.
import ./gallery { Gallery }
import ./grid { Cell, Direction }
import ./plan { Plan }
import ./rounds { Pose }
import ./world { World }

// How many cells ahead a guard can see.
const guard_range = 5

// A guard is known by their place in the gallery's list.
pub type Catcher = guard(Size)

// Returns who or what would catch a self that's standing at `at`.
pub fn catcher(gallery: Gallery, world: World, at: Cell) -> Catcher? {
  index = try world.guards.find_where(guard => {
    guard.pose.at == at or sight_line(gallery.plan, world, guard.pose).has(at)
  })

  :guard(index)
}

pub fn sight_line(plan: Plan, world: World, pose: Pose) -> List<Cell> {
  if pose.is_dozing { [] } else { ray(plan, world, pose.at, pose.facing, guard_range) }
}

// Returns the cells in front of `from`, as far as the first thing that's in the way.
fn ray(plan: Plan, world: World, from: Cell, direction: Direction, range: Int) -> List<Cell> {
  var cells = List<Cell>(), at = from.next(direction)
  while cells.size < range and world.is_clear(plan, at) {
    cells.push(at)
    at = at.next(direction)
  }

  cells
}
