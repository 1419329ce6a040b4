// Doors that are open only in passing, because a guard who's walking an errand is on their switch.
// A guard who set off for one from afar would find it shut, and might go to and fro over its switch
// all night.
import ./grid { Cell }
import ./guards { Guard }
import ./plan { Circuit, Plan }
import ./world { World }

// What holds an open door. One that has been released is still open, until the guards have moved.
type Hold = steady | in_passing | released

// Returns the doors that are open only in passing. This is judged once in a turn, before any guard
// moves.
pub fn doors(plan: Plan, world: World) -> List<Cell> {
  if not world.guards.any(guard => is_passing(guard)) { return [] }
  world.open_doors.filter(door => hold_on(plan, world, door) is :in_passing)
}

// Returns the doors that this guard won't set off for. This is judged as each guard moves, since an
// earlier one may just have stepped onto a switch, stopped on it or stepped off it. `at_start` is
// what `doors` returned in this turn.
pub fn doors_to_avoid(plan: Plan, world: World, guard: Guard, at_start: [Cell]) -> List<Cell> {
  if not is_passing(guard) { return [] }
  world.open_doors.filter(door => match hold_on(plan, world, door) {
    :steady => false
    :in_passing => true
    :released => at_start.has(door)
  })
}

fn hold_on(plan: Plan, world: World, door: Cell) -> Hold {
  // The locked door stays open by itself.
  :door(circuit) = plan.tile(door) else return :steady
  is_steady = world.selves.any(at => holds(plan, at, door, circuit))
    or world.crates.any(at => holds(plan, at, door, circuit))
    or world.guards.any(
      guard => not is_passing(guard) and holds(plan, guard.pose.at, door, circuit)
    )
  if is_steady {
    :steady
  } else if world.is_pressed(plan, circuit) {
    :in_passing
  } else {
    :released
  }
}

// Returns whether something at `at` is in the doorway, or on the door's switch.
fn holds(plan: Plan, at: Cell, door: Cell, circuit: Circuit) -> Bool {
  at == door or plan.tile(at) == :switch(circuit)
}

fn is_passing(guard: Guard) -> Bool { guard.errand is :heading_for(_) | :returning }
