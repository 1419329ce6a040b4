// One turn of the game, in which every self acts and then the museum does.
import ./deeds { Action, Deed, Obstacle }
import ./gallery { Gallery }
import ./grid { Cell }
import ./guards
import ./plan { Plan }
import ./security { Catcher }
import ./world { Who, World }

pub type Cause = stopped(Deed, Obstacle) | caught(Catcher)

// An earlier self, standing at `at`, can't get through this turn as it once did.
pub data Paradox { who: Who, turn: Size, at: Cell, cause: Cause }

pub data Report {
  // What you did. If something stopped you, you waited, and `bump` is what it was.
  deed: Deed,
  bump: Obstacle?,
  paradox: Paradox?,
}

// Plays a turn, in which each earlier self repeats its deed in `script` and you try `action`.
//
// After a paradox the world is left as it was at that instant, so that it shows the cause.
pub fn play(gallery: Gallery, edit world: World, script: [Deed], action: Action) -> Report
    uses nothing {
  require script.size == world.selves.size - 1

  world.turn += 1
  world.whistles.clear()
  var held_up = List<Who>()
  for who, deed in script {
    if not attempt(gallery.plan, edit world, who, deed) { held_up.push(who) }
  }

  you = world.you()
  wanted = deeds.intended(gallery.plan, world, you, action)
  bump = deeds.obstacle(gallery.plan, world, you, wanted)
  deed: Deed = if bump is none { wanted } else { :wait }
  deeds.perform(gallery.plan, edit world, you, deed)

  paradox = catch_up(gallery.plan, edit world, script, held_up)
  if paradox is not none { return Report { deed, bump, paradox } }

  move_museum(gallery, edit world)
  Report { deed, bump, paradox: first_caught(gallery, world) }
}

fn move_museum(gallery: Gallery, edit world: World) {
  for index, round in gallery.guards {
    world.guards[index] = guards.moved(gallery.plan, world, round, world.guards[index])
  }

  world.move_doors(gallery.plan)
  sightings = security.sightings(gallery, world)
  for index, round in gallery.guards {
    world.guards[index] = guards.alerted(round, world.guards[index], world.whistles, sightings)
  }
}

// Returns the paradox of the earliest self that's caught, if one of your earlier selves is.
fn first_caught(gallery: Gallery, world: World) -> Paradox? {
  for who in 0..world.you() {
    at = world.selves[who]
    if security.catcher(gallery, world, at) is some(catcher) {
      return Paradox { who, turn: world.turn, at, cause: :caught(catcher) }
    }
  }

  none
}

// Does the deed if nothing stops it, and returns whether it was done.
fn attempt(plan: Plan, edit world: World, who: Who, deed: Deed) -> Bool {
  if deeds.obstacle(plan, world, who, deed) is not none { return false }
  deeds.perform(plan, edit world, who, deed)
  true
}

// Lets the selves that were held up try again, since another self may have cleared their way in
// the same turn. It's a paradox only when none of those that are left can act.
fn catch_up(plan: Plan, edit world: World, script: [Deed], take held_up: List<Who>) -> Paradox? {
  while held_up.first() is some(earliest) {
    cause = deeds.obstacle(plan, world, earliest, script[earliest])
    free = held_up.find_where(who => deeds.obstacle(plan, world, who, script[who]) is none)
    if free is some(index) {
      who = held_up.remove(index)
      deeds.perform(plan, edit world, who, script[who])
    } else {
      return Paradox {
        who: earliest,
        turn: world.turn,
        at: world.selves[earliest],
        cause: :stopped(
          script[earliest],
          cause else panic("a self that isn't free has an obstacle"),
        ),
      }
    }
  }

  none
}
