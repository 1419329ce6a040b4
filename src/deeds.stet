// What a self can do in a turn, and what can stop it. The same rules apply to you and to your
// earlier selves.
import ./grid { Cell, Direction }
import ./plan { Circuit, Item, Plan }
import ./truth
import ./world { Who, World }

// What the player asks for.
pub type Action = wait | whistle | step(Direction)

// What a self did, which is what it has to do again in every later loop.
pub type Deed = wait | whistle | walk(Direction) | push(Direction) | pick_up(Direction, Item)

pub type Obstacle =
  | wall
  | shut_door(Circuit)
  | locked_door
  | item_gone(Item, holder: Who)
  | crate_in_way
  | crate_gone
  | crate_stuck

// Returns the cell where a self that's at `from` would be after this deed.
pub fn Deed.destination(self, from: Cell) -> Cell {
  match self {
    :wait | :whistle => from
    :walk(direction) | :push(direction) | :pick_up(direction, _) => from.next(direction)
  }
}

// Returns what a player would ask for, to do this deed.
pub fn Deed.action(self) -> Action {
  match self {
    :wait => :wait
    :whistle => :whistle
    :walk(direction) | :push(direction) | :pick_up(direction, _) => :step(direction)
  }
}

// Returns the deed that an action amounts to, though something may stop it.
pub fn intended(plan: Plan, world: World, who: Who, action: Action) -> Deed {
  if action is :whistle { return :whistle }
  :step(direction) = action else return :wait
  to = world.selves[who].next(direction)
  if world.crates.has(to) { return :push(direction) }
  if plan.tile(to) is :stand(item) and world.holder(item) is none {
    return :pick_up(direction, item)
  }

  :walk(direction)
}

// Returns what stops a self from doing a deed, if anything does.
pub fn obstacle(plan: Plan, world: World, who: Who, deed: Deed) -> Obstacle? {
  require who < world.selves.size
  claim (result is none) == truth.can_do(plan, world, who, deed)
  claim if result is some(cause) { truth.explains(plan, world, who, deed, cause) }

  to = deed.destination(world.selves[who])
  match deed {
    :wait | :whistle => none
    :walk(_) => barrier(plan, world, who, to)
    :push(direction) => {
      if not world.crates.has(to) { return :crate_gone }
      if has_room_for_crate(plan, world, to.next(direction)) { none } else { :crate_stuck }
    }
    :pick_up(_, item) => {
      if world.holder(item) is some(holder) { return :item_gone(item, holder) }
      barrier(plan, world, who, to)
    }
  }
}

fn barrier(plan: Plan, world: World, who: Who, at: Cell) -> Obstacle? {
  match plan.tile(at) {
    :wall | :statue => :wall
    :door(circuit) if not world.open_doors.has(at) => :shut_door(circuit)
    :locked_door if not world.open_doors.has(at) and world.key_holder != who => :locked_door
    _ if world.crates.has(at) => :crate_in_way
    else => none
  }
}

fn has_room_for_crate(plan: Plan, world: World, at: Cell) -> Bool {
  world.is_clear(plan, at) and not world.is_occupied(at) and plan.tile(at) is not :stand(_)
}

// Does a deed that nothing stops.
pub fn perform(plan: Plan, edit world: World, who: Who, deed: Deed) {
  claim truth.is_effect(plan, old world, who, deed, world)

  to = deed.destination(world.selves[who])
  world.selves[who] = to
  if plan.tile(to) is :locked_door { world.open_doors.push_unique(to) }
  match deed {
    :wait | :walk(_) => {}
    :whistle => world.whistles.push(to)
    :push(direction) => {
      world.crates = world.crates.map(crate => if crate == to { to.next(direction) } else { crate })
    }
    :pick_up(_, :key) => world.key_holder = who
    :pick_up(_, :prize) => world.prize_holder = who
  }
}
