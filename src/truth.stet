// The game's rules, in the terms that the claims use. They're kept apart from the code that they
// judge. This file says what it means to be able to do a deed, and to have done it. Its parts say:
// - sight: what it means to be seen, and to be caught
// - museum: how the guards and the doors move
// - turn: all that may happen in one turn, and when a paradox is real
// - night: how the turns of a loop fit together, and how it ends
// - replay: how a list of moves leads to a heist
// - promises: what all of that adds up to for a player
import ./attempt { Attempt }
import ./deeds { Action, Deed, Obstacle }
import ./devices { Camera, Laser }
import ./gallery { Gallery }
import ./grid { Cell, Direction }
import ./guards { Errand, Guard }
import ./heist { Heist, Status }
import ./moves { Move }
import ./plan { Circuit, Plan }
import ./rounds { Pose, Round }
import ./security { Catcher }
import ./turns { Paradox }
import ./world { World }

part truth/sight, truth/museum, truth/turn, truth/night, truth/replay, truth/promises

pub spec fn can_do(plan: Plan, world: World, who: Int, deed: Deed) -> Bool {
  from = world.selves[who]
  match deed {
    :wait | :whistle => true
    :walk(direction) => can_stand(plan, world, who, from.next(direction))
    :pick_up(direction, item) =>
      world.holder(item) is none and can_stand(plan, world, who, from.next(direction))
    :push(direction) => world.crates.has(from.next(direction))
      and fits_crate(plan, world, from.next(direction).next(direction))
  }
}

spec fn can_stand(plan: Plan, world: World, who: Int, at: Cell) -> Bool {
  not world.crates.has(at) and match plan.tile(at) {
    :floor | :entrance | :exit | :curtain | :switch(_) | :stand(_) => true
    :door(_) => world.open_doors.has(at)
    :locked_door => world.open_doors.has(at) or (world.key_holder is some(holder) and holder == who)
    :wall | :statue => false
  }
}

spec fn fits_crate(plan: Plan, world: World, at: Cell) -> Bool {
  is_open_door = plan.tile(at) is :door(_) | :locked_door and world.open_doors.has(at)
  (plan.tile(at) is :floor | :switch(_) or is_open_door)
    and not world.crates.has(at)
    and not world.selves.has(at)
    and every guard in world.guards { guard.pose.at != at }
}

// The obstacle is really there, and is in the way of this deed.
pub spec fn explains(plan: Plan, world: World, who: Int, deed: Deed, obstacle: Obstacle) -> Bool {
  match deed {
    :wait | :whistle => false
    :walk(direction) | :pick_up(direction, _) | :push(direction) => {
      to = world.selves[who].next(direction)
      match obstacle {
        :wall => plan.tile(to) is :wall | :statue
        :shut_door(circuit) => plan.tile(to) == :door(circuit) and not world.open_doors.has(to)
        :locked_door => plan.tile(to) is :locked_door
          and not world.open_doors.has(to)
          and not (world.key_holder is some(holder) and holder == who)
        :item_gone(item, holder) =>
          deed == :pick_up(direction, item) and world.holder(item) == holder
        :crate_in_way => deed is not :push(_) and world.crates.has(to)
        :crate_gone => deed is :push(_) and not world.crates.has(to)
        :crate_stuck => deed is :push(_)
          and world.crates.has(to)
          and not fits_crate(plan, world, to.next(direction))
      }
    }
  }
}

// The deed has had all of its effect, and nothing else has changed.
pub spec fn is_effect(plan: Plan, before: World, who: Int, deed: Deed, after: World) -> Bool {
  0 <= who < before.selves.size == after.selves.size and {
    at = after.selves[who]
    has_done(after, who, before.selves[who], deed)
      and after.selves == before.selves.with_item_at(who, at)
      and after.turn == before.turn
      and after.guards == before.guards
      and after.whistles
        == (if deed is :whistle { before.whistles + [at] } else { before.whistles })
      and (deed is :pick_up(_, :key) or after.key_holder == before.key_holder)
      and (deed is :pick_up(_, :prize) or after.prize_holder == before.prize_holder)
      and (if deed is :push(direction) {
        is_pushed(before.crates, at, direction, after.crates)
      } else {
        after.crates == before.crates
      })
      and if plan.tile(at) is :locked_door and not before.open_doors.has(at) {
        after.open_doors == before.open_doors + [at]
      } else {
        after.open_doors == before.open_doors
      }
  }
}

// The crate that was at `from` has moved one step, and the others haven't.
spec fn is_pushed(before: [Cell], from: Cell, direction: Direction, after: [Cell]) -> Bool {
  after.size == before.size and every index, crate in before {
    if crate == from { is_one_step(from, direction, after[index]) } else { after[index] == crate }
  }
}

// A self that was at `from` is where the deed takes it and has whatever it picked up, or its
// whistle can be heard there.
pub spec fn has_done(world: World, who: Int, from: Cell, deed: Deed) -> Bool {
  at = world.selves[who]
  match deed {
    :wait => at == from
    :whistle => at == from and world.whistles.has(at)
    :walk(direction) | :push(direction) => is_one_step(from, direction, at)
    :pick_up(direction, item) =>
      is_one_step(from, direction, at) and world.holder(item) is some(holder) and holder == who
  }
}

spec fn is_one_step(from: Cell, direction: Direction, to: Cell) -> Bool {
  match direction {
    :north => to.x == from.x and to.y == from.y - 1
    :east => to.x == from.x + 1 and to.y == from.y
    :south => to.x == from.x and to.y == from.y + 1
    :west => to.x == from.x - 1 and to.y == from.y
  }
}

// Nobody has lost anything that they held.
pub spec fn keeps_items(before: World, after: World) -> Bool {
  (before.key_holder is none or after.key_holder == before.key_holder)
    and (before.prize_holder is none or after.prize_holder == before.prize_holder)
}

// The deed is what the player asked for, or else a wait in place of a step that was stopped.
pub spec fn is_meant(action: Action, deed: Deed, bump: Obstacle?) -> Bool {
  match deed {
    :wait => if bump is none { action is :wait } else { action is :step(_) }
    :whistle => action is :whistle and bump is none
    :walk(direction) | :push(direction) | :pick_up(direction, _) =>
      action == :step(direction) and bump is none
  }
}
