// One turn of the game, in which every self acts and then the museum does.
import ./deeds { Action, Deed, Obstacle }
import ./gallery { Gallery }
import ./grid { Cell }
import ./guards
import ./plan { Plan }
import ./security { Catcher }
import ./truth
import ./world { Who, World }

pub type Cause = stopped(Deed, Obstacle) | caught(Catcher)

// An earlier self, standing at `at`, can't get through this turn as it once did.
pub data Paradox { who: Who, turn: Size, at: Cell, cause: Cause }

pub data Report {
  // What you did. If something stopped you, you waited, and `bump` is what it was.
  deed: Deed,
  bump: Obstacle?,
  paradox: Paradox?,
}

// Plays a turn, in which each earlier self repeats its deed in `script` and you try `action`.
//
// After a paradox the world is left as it was at that instant, so that it shows the cause.
pub fn play(gallery: Gallery, edit world: World, script: [Deed], action: Action) -> Report
    uses nothing {
  require script.size == world.selves.size - 1

  // Every earlier self does what it did and isn't caught, unless there's a paradox.
  claim world.selves.size == old world.selves.size
  claim if result.paradox is none {
    every who in 0..script.size {
      truth.has_done(world, who, (old world).selves[who], script[who])
        and truth.is_safe(gallery, world, world.selves[who])
    }
  }

  // A paradox names an earlier self, this turn, and a cause that's really there.
  claim if result.paradox is some(paradox) {
    paradox.who < script.size
      and paradox.turn == old world.turn + 1
      and paradox.at == world.selves[paradox.who]
      and match paradox.cause {
        :stopped(deed, obstacle) => deed == script[paradox.who]
          and paradox.at == (old world).selves[paradox.who]
          and not truth.can_do(gallery.plan, world, paradox.who, deed)
          and truth.explains(gallery.plan, world, paradox.who, deed, obstacle)
        :caught(catcher) => truth.catches(gallery, world, catcher, paradox.at)
      }
  }

  world.turn += 1
  world.whistles.clear()
  var is_done = List.filled(script.size, false)
  repeat_deeds(gallery.plan, edit world, script, edit is_done)

  you = world.you()
  wanted = deeds.intended(gallery.plan, world, you, action)
  bump = deeds.obstacle(gallery.plan, world, you, wanted)
  deed: Deed = if bump is none { wanted } else { :wait }
  deeds.perform(gallery.plan, edit world, you, deed)

  // You may have cleared the way for a self that was held up.
  repeat_deeds(gallery.plan, edit world, script, edit is_done)
  if is_done.find(false) is some(who) {
    obstacle = deeds.obstacle(gallery.plan, world, who, script[who])
      else panic("a self that's held up has an obstacle")
    cause = Cause.stopped(script[who], obstacle)
    return Report {
      deed,
      bump,
      paradox: Paradox { who, turn: world.turn, at: world.selves[who], cause },
    }
  }

  move_museum(gallery, edit world)
  Report { deed, bump, paradox: first_caught(gallery, world) }
}

// Lets the earlier selves act, always the earliest that can, until none of those that are left can.
fn repeat_deeds(plan: Plan, edit world: World, script: [Deed], edit is_done: List<Bool>) {
  require is_done.size == script.size and script.size < world.selves.size
  claim is_done.size == script.size and world.selves.size == old world.selves.size
  claim world.turn == old world.turn
  claim has_advanced(script, old world, old is_done, world, is_done)

  while next_to_act(plan, world, script, is_done) is some(who) {
    deeds.perform(plan, edit world, who, script[who])
    is_done[who] = true
  }
}

fn next_to_act(plan: Plan, world: World, script: [Deed], is_done: [Bool]) -> Who? {
  for who, deed in script {
    if not is_done[who] and deeds.obstacle(plan, world, who, deed) is none { return who }
  }

  none
}

// The selves that have acted in between did their deeds, and the others haven't moved.
spec fn has_advanced(
  script: [Deed],
  before: World,
  was_done: [Bool],
  after: World,
  is_done: [Bool],
) -> Bool {
  truth.keeps_items(before, after) and every who in 0..script.size {
    if is_done[who] and not was_done[who] {
      truth.has_done(after, who, before.selves[who], script[who])
    } else {
      is_done[who] == was_done[who] and after.selves[who] == before.selves[who]
    }
  }
}

fn move_museum(gallery: Gallery, edit world: World) {
  for index, round in gallery.guards {
    world.guards[index] = guards.moved(gallery.plan, world, round, world.guards[index])
  }

  world.move_doors(gallery.plan)
  sightings = security.sightings(gallery, world)
  for index, round in gallery.guards {
    world.guards[index] = guards.alerted(round, world.guards[index], world.whistles, sightings)
  }
}

// Returns the paradox of the earliest self that's caught, if one of your earlier selves is.
fn first_caught(gallery: Gallery, world: World) -> Paradox? {
  for who in 0..world.you() {
    at = world.selves[who]
    if security.catcher(gallery, world, at) is some(catcher) {
      return Paradox { who, turn: world.turn, at, cause: :caught(catcher) }
    }
  }

  none
}
