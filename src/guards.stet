// How guards move, and what draws them away from their rounds.
import ./grid { Cell, Direction }
import ./plan { Plan }
import ./rounds { Pose, Round }
import ./truth
import ./world { World }

// A whistle carries this many steps, through walls as well.
pub const earshot = 6

// A guard who has reached a noise turns to face each way once.
const search_turns = 4

pub type Errand = on_round | heading_for(Cell) | searching(turns_left: Int) | returning

pub data Guard {
  pose: Pose,
  // Which of the round's poses the guard has got to. They go back to it after an errand.
  beat: Size = 0,
  errand: Errand = :on_round,
}

// Returns the guard as they are after one more turn. On an errand, they don't set off for a door in
// `avoided`.
pub fn moved(plan: Plan, world: World, avoided: [Cell], round: Round, guard: Guard) -> Guard {
  claim truth.is_guard_move(plan, world, round, guard, result)
  claim truth.keeps_course(guard.errand, result.errand)

  pose = guard.pose

  // Someone has walked into them.
  if world.selves.has(pose.at) { return guard }

  match guard.errand {
    :on_round => next_beat(plan, world, round, guard)
    :heading_for(noise) => match first_step(plan, world, avoided, pose.at, noise) {
      some(direction) => Guard { ..guard, pose: pose.step(direction) }
      none => search(guard, search_turns)
    }
    :searching(turns_left) => search(guard, turns_left)
    :returning => {
      post = round.poses[guard.beat]
      if pose.at == post.at { return Guard { pose: post, beat: guard.beat } }
      direction = first_step(plan, world, avoided, pose.at, post.at) else return guard
      Guard { ..guard, pose: pose.step(direction) }
    }
  }
}

// Returns the guard as they are after this turn's alarms. They go to the nearest place where a
// camera saw someone, or else to the nearest whistle that they hear.
pub fn alerted(round: Round, guard: Guard, whistles: [Cell], sightings: [Cell]) -> Guard {
  claim result.pose.at == guard.pose.at and result.pose.facing == guard.pose.facing
  claim result.beat == guard.beat
  claim if sightings.is_empty()
      and not any whistle in whistles { truth.hears(round, guard, whistle) } {
    result == guard
  } else {
    not result.pose.is_dozing
      and result.errand is :heading_for(noise)
      and if sightings.is_empty() {
        whistles.has(noise) and truth.hears(round, guard, noise)
      } else {
        sightings.has(noise)
      }
  }

  at = guard.pose.at
  heard = whistles.filter(whistle => whistle.distance(at) <= earshot and not round.wears_headphones)
  alarms = if sightings.is_empty() { heard[..] } else { sightings }
  noise = alarms.min_by(place => place.distance(at)) else return guard
  Guard { ..guard, pose: guard.pose.face(guard.pose.facing), errand: :heading_for(noise) }
}

fn next_beat(plan: Plan, world: World, round: Round, guard: Guard) -> Guard {
  beat = (guard.beat + 1) % round.poses.size
  pose = round.poses[beat]
  if pose.at == guard.pose.at or world.is_clear(plan, pose.at) { return Guard { pose, beat } }
  Guard { ..guard, pose: guard.pose.face(pose.facing) }
}

fn search(guard: Guard, turns_left: Int) -> Guard {
  errand: Errand = if turns_left > 1 { :searching(turns_left - 1) } else { :returning }
  Guard { ..guard, pose: guard.pose.face(guard.pose.facing.clockwise()), errand }
}

// Returns the first step of a shortest walk to `goal`, or if there's no way there, to the nearest
// cell that can be reached. Returns none if that's `from`. Ties go north, east, south, west.
// The walk enters a cell in `avoided` only as its first step.
fn first_step(
  floor_plan: Plan,
  world: World,
  avoided: [Cell],
  from: Cell,
  goal: Cell,
) -> Direction? {
  claim if result is some(direction) { can_step(floor_plan, world, from, direction) }

  var is_seen = [false; plan.width * plan.height]
  var frontier = Deque<(Cell, Direction?)>()
  var best_distance = from.distance(goal), best: Direction? = none
  is_seen[plan.index(from)] = true
  frontier.push_back((from, none))
  while best_distance > 0 and frontier.pop_front() is some((at, first)) {
    invariant every (place, way) in frontier {
      if way is some(step) { can_step(floor_plan, world, from, step) } else { place == from }
    }

    if at.distance(goal) < best_distance { (best_distance, best) = (at.distance(goal), first) }
    for direction in Direction.all {
      next = at.next(direction)
      if not world.is_clear(floor_plan, next) or is_seen[plan.index(next)] { continue }
      if at != from and avoided.has(next) { continue }
      is_seen[plan.index(next)] = true
      frontier.push_back((next, first else direction))
    }
  }

  best
}

spec fn can_step(floor_plan: Plan, world: World, from: Cell, direction: Direction) -> Bool {
  every to: Cell {
    if truth.steps_ahead(from, direction, to) == 1 { truth.is_open_floor(floor_plan, world, to) }
  }
}
