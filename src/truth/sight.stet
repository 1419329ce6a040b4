// What it means to be seen, and to be caught.
part of truth

// This guard, or some laser, catches whoever is at `at`.
pub spec fn catches(gallery: Gallery, world: World, catcher: Catcher, at: Cell) -> Bool {
  opaque
  match catcher {
    :guard(index) =>
      index < world.guards.size and is_found_by(gallery.plan, world, world.guards[index].pose, at)
    :laser => any laser in gallery.lasers { is_in_beam(gallery.plan, world, laser, at) }
  }
}

// Nothing catches whoever is at `at`.
pub spec fn is_safe(gallery: Gallery, world: World, at: Cell) -> Bool {
  opaque
  (every guard in world.guards { not is_found_by(gallery.plan, world, guard.pose, at) })
    and every laser in gallery.lasers { not is_in_beam(gallery.plan, world, laser, at) }
}

spec fn is_found_by(plan: Plan, world: World, pose: Pose, at: Cell) -> Bool {
  pose.at == at or sees(plan, world, pose, at)
}

// A guard who's awake sees five cells straight ahead.
pub spec fn sees(plan: Plan, world: World, pose: Pose, at: Cell) -> Bool {
  not pose.is_dozing
    and steps_ahead(pose.at, pose.facing, at) <= 5
    and is_in_line(plan, world, pose.at, pose.facing, at)
}

spec fn is_in_beam(plan: Plan, world: World, laser: Laser, at: Cell) -> Bool {
  is_lit(plan, world, laser) and is_in_line(plan, world, laser.at, laser.facing, at)
}

pub spec fn is_lit(plan: Plan, world: World, laser: Laser) -> Bool {
  laser.rhythm.bytes[world.turn % laser.rhythm.size] == '*'
    and not (laser.cut_by is some(circuit) and is_held_down(plan, world, circuit))
}

// A self, a guard or a crate is on one of this circuit's switches.
pub spec fn is_held_down(plan: Plan, world: World, circuit: Circuit) -> Bool {
  (any at in world.selves { plan.tile(at) == :switch(circuit) })
    or (any at in world.crates { plan.tile(at) == :switch(circuit) })
    or any guard in world.guards { plan.tile(guard.pose.at) == :switch(circuit) }
}

// `at` is straight ahead of `from`, and both it and every cell on the way are out in the open.
pub spec fn is_in_line(
  plan: Plan,
  world: World,
  from: Cell,
  direction: Direction,
  at: Cell,
) -> Bool {
  distance = steps_ahead(from, direction, at)
  distance >= 1 and every passed: Cell {
    if 1 <= steps_ahead(from, direction, passed) <= distance { is_open_floor(plan, world, passed) }
  }
}

// A self is at `at`, and a camera sees it there.
pub spec fn is_sighted(gallery: Gallery, world: World, at: Cell) -> Bool {
  world.selves.has(at) and any camera in gallery.cameras { films(gallery.plan, world, camera, at) }
}

// A camera faces each way for three turns. It sees a cone that's three cells deep, along paths that
// run straight out from it and then slant.
pub spec fn films(plan: Plan, world: World, camera: Camera, at: Cell) -> Bool {
  opaque
  facing = camera.sweep[world.turn / 3 % camera.sweep.size]
  (depth, side) = offset(camera.at, facing, at)
  depth <= 3 and -depth < side < depth and every passed: Cell {
    (passed_depth, passed_side) = offset(camera.at, facing, passed)
    left = depth - passed_depth
    path_side = if side >= 0 { max(side - left, 0) } else { min(side + left, 0) }
    if 1 <= passed_depth <= depth and passed_side == path_side {
      is_open_floor(plan, world, passed)
    }
  }
}

// How far ahead one cell is of another, and how far to the right, for someone who faces this way.
pub spec fn offset(from: Cell, facing: Direction, to: Cell) -> (Int, Int) {
  match facing {
    :north => (from.y - to.y, to.x - from.x)
    :east => (to.x - from.x, to.y - from.y)
    :south => (to.y - from.y, from.x - to.x)
    :west => (from.x - to.x, from.y - to.y)
  }
}

// This isn't a shelter, and has no wall, statue, shut door or crate in it.
pub spec fn is_open_floor(plan: Plan, world: World, at: Cell) -> Bool {
  not is_shelter(plan, at)
    and plan.tile(at) is not :wall | :statue
    and not (plan.tile(at) is :door(_) | :locked_door and not world.open_doors.has(at))
    and not world.crates.has(at)
}

pub spec fn is_shelter(plan: Plan, at: Cell) -> Bool {
  plan.tile(at) is :entrance | :exit | :curtain
}

// How many steps in this direction lead from one cell to the other. If none do, it's 0 or less.
pub spec fn steps_ahead(from: Cell, direction: Direction, to: Cell) -> Int {
  match direction {
    :north => if to.x == from.x { from.y - to.y } else { 0 }
    :east => if to.y == from.y { to.x - from.x } else { 0 }
    :south => if to.x == from.x { to.y - from.y } else { 0 }
    :west => if to.y == from.y { from.x - to.x } else { 0 }
  }
}
