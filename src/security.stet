// What the museum can see.
import ./devices { Camera, Laser }
import ./gallery { Gallery }
import ./grid { Cell, Direction }
import ./plan { Plan }
import ./rounds { Pose }
import ./truth
import ./world { World }

// How many cells ahead a guard can see.
const guard_range = 5

// How many cells ahead a camera can see. Its view widens by a cell on each side as it goes.
const camera_range = 3

// A guard is known by their place in the gallery's list.
pub type Catcher = guard(Size) | laser

// Returns who or what would catch a self that's standing at `at`.
pub fn catcher(gallery: Gallery, world: World, at: Cell) -> Catcher? {
  claim (result is none) == truth.is_safe(gallery, world, at)
  claim if result is some(found) { truth.catches(gallery, world, found, at) }

  // Nothing sees into a shelter.
  claim if truth.is_shelter(gallery.plan, at) and result is not none {
    any guard in world.guards { guard.pose.at == at }
  }

  plan = gallery.plan
  for index, guard in world.guards {
    if guard.pose.at == at or sight_line(plan, world, guard.pose).has(at) { return :guard(index) }
  }

  for laser in gallery.lasers {
    if is_on(plan, world, laser) and beam(plan, world, laser).has(at) { return :laser }
  }

  none
}

pub fn is_on(plan: Plan, world: World, laser: Laser) -> Bool {
  claim result == truth.is_lit(plan, world, laser)

  is_cut = laser.cut_by is some(circuit) and world.is_pressed(plan, circuit)
  laser.is_due(world.turn) and not is_cut
}

// Returns the cells that a laser crosses when it's on.
pub fn beam(floor_plan: Plan, world: World, laser: Laser) -> List<Cell> {
  claim every at: Cell {
    result.has(at) == truth.is_in_line(floor_plan, world, laser.at, laser.facing, at)
  }

  cells = ray(floor_plan, world, laser.at, laser.facing, plan.width)

  // The range never cuts a beam short, since even its first cell has to be inside the plan.
  prove truth.steps_ahead(laser.at, laser.facing, laser.at.next(laser.facing)) == 1
  cells
}

pub fn sight_line(plan: Plan, world: World, pose: Pose) -> List<Cell> {
  claim every at: Cell { result.has(at) == truth.sees(plan, world, pose, at) }

  if pose.is_dozing { [] } else { ray(plan, world, pose.at, pose.facing, guard_range) }
}

// Returns where the cameras can see a self.
pub fn sightings(gallery: Gallery, world: World) -> List<Cell> {
  claim every at: Cell { result.has(at) == truth.is_sighted(gallery, world, at) }

  gallery.cameras.flat_map(
    camera => camera_view(gallery.plan, world, camera).filter(at => world.selves.has(at))
  )
}

pub fn camera_view(plan: Plan, world: World, camera: Camera) -> List<Cell> {
  claim every at: Cell { result.has(at) == truth.films(plan, world, camera, at) }

  ahead = camera.facing(world.turn)
  right = ahead.clockwise()
  var cells = List<Cell>()
  for depth in 1..camera_range + 1 {
    for side in 1 - depth..depth {
      invariant is_view_before(plan, world, camera, ahead, depth, side, cells)

      at = camera.at.along(ahead, depth).along(right, side)

      // A cell is in view only if the next one toward the camera is.
      nearer = at.along(ahead, -1).along(right, -side.sign())
      prove truth.offset(camera.at, ahead, at) == (depth, side)
      prove truth.offset(camera.at, ahead, nearer) == (depth - 1, side - side.sign())
      prove truth.films(plan, world, camera, at)
        == (truth.is_open_floor(plan, world, at)
          and (depth == 1 or truth.films(plan, world, camera, nearer)))
      if world.is_clear(plan, at) and (depth == 1 or cells.has(nearer)) { cells.push(at) }
    }
  }

  cells
}

// The cells are the part of the camera's view that comes before this depth and side.
spec fn is_view_before(
  plan: Plan,
  world: World,
  camera: Camera,
  ahead: Direction,
  depth: Int,
  side: Int,
  cells: [Cell],
) -> Bool {
  every at: Cell {
    (at_depth, at_side) = truth.offset(camera.at, ahead, at)
    is_earlier = at_depth < depth or (at_depth == depth and at_side < side)
    cells.has(at) == (is_earlier and truth.films(plan, world, camera, at))
  }
}

// Returns the cells in front of `from`, as far as the first thing that's in the way.
fn ray(plan: Plan, world: World, from: Cell, direction: Direction, range: Size) -> List<Cell> {
  claim every at: Cell {
    result.has(at)
      == (truth.is_in_line(plan, world, from, direction, at)
        and truth.steps_ahead(from, direction, at) <= range)
  }

  var cells = List<Cell>(), at = from.next(direction)
  while cells.size < range and world.is_clear(plan, at) {
    invariant cells.size <= range and truth.steps_ahead(from, direction, at) == cells.size + 1
    invariant every passed: Cell {
      cells.has(passed) == (1 <= truth.steps_ahead(from, direction, passed) <= cells.size)
    }

    cells.push(at)
    at = at.next(direction)
  }

  cells
}
