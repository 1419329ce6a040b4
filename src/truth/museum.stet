// What the museum does by itself, once the selves have acted.
part of truth

// The guards move, the doors follow their switches, and nothing else changes.
pub spec fn is_museum_move(gallery: Gallery, before: World, after: World) -> Bool {
  opaque
  after == World { ..before, guards: after.guards, open_doors: after.open_doors }
    and follows_switches(gallery.plan, before.open_doors, after)
    and gallery.guards.size <= after.guards.size == before.guards.size
    and every index, round in gallery.guards {
      is_guard_move(gallery.plan, before, round, before.guards[index], after.guards[index])
        and is_woken(round, before.whistles, after.guards[index])
    }
}

// A door is open while its switch is held down or its doorway is taken. The locked door stays as it
// was.
pub spec fn follows_switches(plan: Plan, was_open: [Cell], world: World) -> Bool {
  every at: Cell {
    world.open_doors.has(at) == match plan.tile(at) {
      :door(circuit) => is_held_down(plan, world, circuit)
        or world.selves.has(at)
        or world.crates.has(at)
        or any guard in world.guards { guard.pose.at == at }
      :locked_door => was_open.has(at)
      else => false
    }
  }
}

// A guard on their round takes its next place if they can, and one on an errand takes a step at
// most. Neither enters anything but open floor, or leaves a self that has walked into them.
pub spec fn is_guard_move(
  plan: Plan,
  world: World,
  round: Round,
  before: Guard,
  after: Guard,
) -> Bool {
  (from, to) = (before.pose.at, after.pose.at)
  if world.selves.has(from) { return to == from }
  if before.errand is not :on_round {
    return to == from or (steps_apart(from, to) == 1 and is_open_floor(plan, world, to))
  }

  beat = (before.beat + 1) % round.poses.size
  next = round.poses[beat]
  after.pose.facing == next.facing
    and if next.at == from or is_open_floor(plan, world, next.at) {
      to == next.at and after.beat == beat
    } else {
      to == from and after.beat == before.beat
    }
}

// A guard who can hear a whistle is awake, and on their way to an alarm.
pub spec fn is_woken(round: Round, whistles: [Cell], guard: Guard) -> Bool {
  every whistle in whistles {
    if hears(round, guard, whistle) { guard.errand is :heading_for(_) and not guard.pose.is_dozing }
  }
}

// A whistle carries six steps, but not through headphones.
pub spec fn hears(round: Round, guard: Guard, whistle: Cell) -> Bool {
  not round.wears_headphones and steps_apart(whistle, guard.pose.at) <= 6
}

spec fn steps_apart(from: Cell, to: Cell) -> Int {
  max(from.x - to.x, to.x - from.x) + max(from.y - to.y, to.y - from.y)
}
