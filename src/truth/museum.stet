// What the museum does by itself, once the selves have acted.
part of truth

// The guards move, the doors follow their switches, and nothing else changes.
pub spec fn is_museum_move(gallery: Gallery, before: World, after: World) -> Bool {
  opaque
  after == World { ..before, guards: after.guards, open_doors: after.open_doors }
    and follows_switches(gallery.plan, before.open_doors, after)
    and gallery.guards.size <= after.guards.size == before.guards.size
    and every index, round in gallery.guards {
      (was, guard) = (before.guards[index], after.guards[index])
      is_guard_move(gallery.plan, before, round, was, guard)
        and answers_alarms(gallery, after, round, guard)
        and (keeps_course(was.errand, guard.errand) or is_alarmed(gallery, after, round, guard))
    }
}

// A door is open while its switch is held down or its doorway is taken. The locked door stays as it
// was.
pub spec fn follows_switches(plan: Plan, was_open: [Cell], world: World) -> Bool {
  every at: Cell {
    world.open_doors.has(at) == match plan.tile(at) {
      :door(circuit) => is_held_down(plan, world, circuit)
        or world.selves.has(at)
        or world.crates.has(at)
        or any guard in world.guards { guard.pose.at == at }
      :locked_door => was_open.has(at)
      else => false
    }
  }
}

// A guard on their round takes its next place if they can, and one on an errand takes a step at
// most. Neither enters anything but open floor, or leaves a self that has walked into them.
pub spec fn is_guard_move(
  plan: Plan,
  world: World,
  round: Round,
  before: Guard,
  after: Guard,
) -> Bool {
  (from, to) = (before.pose.at, after.pose.at)
  if world.selves.has(from) { return to == from }
  if before.errand is not :on_round {
    return to == from or (steps_apart(from, to) == 1 and is_open_floor(plan, world, to))
  }

  beat = (before.beat + 1) % round.poses.size
  next = round.poses[beat]
  after.pose.facing == next.facing
    and if next.at == from or is_open_floor(plan, world, next.at) {
      to == next.at and after.beat == beat
    } else {
      to == from and after.beat == before.beat
    }
}

// A camera sees someone, or this guard hears a whistle.
pub spec fn is_alarmed(gallery: Gallery, world: World, round: Round, guard: Guard) -> Bool {
  (any at in world.selves { is_sighted(gallery, world, at) })
    or any whistle in world.whistles { hears(round, guard, whistle) }
}

// After an alarm a guard is awake, and heads for a self that a camera sees, or if there's none, for
// a whistle that they hear.
pub spec fn answers_alarms(gallery: Gallery, world: World, round: Round, guard: Guard) -> Bool {
  if not is_alarmed(gallery, world, round, guard) { return true }
  :heading_for(place) = guard.errand else return false
  not guard.pose.is_dozing
    and if any at in world.selves { is_sighted(gallery, world, at) } {
      is_sighted(gallery, world, place)
    } else {
      world.whistles.has(place) and hears(round, guard, place)
    }
}

// An errand may go on to its next stage, but no new one begins.
pub spec fn keeps_course(before: Errand, after: Errand) -> Bool {
  match before {
    :on_round => after is :on_round
    :heading_for(_) => after == before or after is :searching(_)
    :searching(_) => after is :searching(_) | :returning
    :returning => after is :returning | :on_round
  }
}

// A whistle carries six steps, but not through headphones.
pub spec fn hears(round: Round, guard: Guard, whistle: Cell) -> Bool {
  not round.wears_headphones and steps_apart(whistle, guard.pose.at) <= 6
}

spec fn steps_apart(from: Cell, to: Cell) -> Int {
  max(from.x - to.x, to.x - from.x) + max(from.y - to.y, to.y - from.y)
}
