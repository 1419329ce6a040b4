// One turn of the game, in which every self acts and then the museum does.
import ./deeds { Action, Deed, Obstacle }
import ./gallery { Gallery }
import ./grid { Cell }
import ./guards
import ./passing
import ./plan { Plan }
import ./security { Catcher }
import ./truth { Act, Course }
import ./world { Who, World }

pub type Cause = stopped(Deed, Obstacle) | caught(Catcher)

// An earlier self, standing at `at`, can't get through this turn as it once did.
pub data Paradox { who: Who, turn: Size, at: Cell, cause: Cause }

pub data Report {
  // What you did. If something stopped you, you waited, and `bump` is what it was.
  deed: Deed,
  bump: Obstacle?,
  paradox: Paradox?,
}

// Plays a turn, in which each earlier self repeats its deed in `script` and you try `action`.
//
// After a paradox the world is left as it was at that instant, so that it shows the cause.
pub fn play(gallery: Gallery, edit world: World, script: [Deed], action: Action) -> Report
    uses nothing {
  require script.size == world.selves.size - 1

  // Every earlier self does what it did and isn't caught, unless there's a paradox, which is real.
  claim world.selves.size == old world.selves.size and world.turn == old world.turn + 1
  claim if result.paradox is some(paradox) {
    truth.is_real(gallery, old world, script, paradox, world)
  } else {
    truth.all_got_through(gallery, old world, script, world)
  }

  // The deed that's reported is the one that you asked for, and did.
  claim truth.is_meant(action, result.deed, result.bump)
  claim truth.has_done(world, script.size, (old world).selves[script.size], result.deed)
  claim truth.keeps_items(old world, world)

  // The world changes by those deeds and yours, and then by the museum's move, and in no other way.
  claim truth.is_turn(gallery, old world, script, result.deed, result.paradox, world)

  world.turn += 1
  world.whistles.clear()
  var is_done = List.filled(script.size, false)
  var course: ProofOnly<Course> = proof_only(Course { start: world, acts: [] })
  repeat_deeds(gallery.plan, edit world, script, edit is_done, edit course)

  you = world.you()
  wanted = deeds.intended(gallery.plan, world, you, action)
  bump = deeds.obstacle(gallery.plan, world, you, wanted)
  deed: Deed = if bump is none { wanted } else { :wait }
  act(gallery.plan, edit world, script, you, deed, edit course)

  // You may have cleared the way for a self that was held up.
  repeat_deeds(gallery.plan, edit world, script, edit is_done, edit course)
  if is_done.find(false) is some(who) {
    obstacle = deeds.obstacle(gallery.plan, world, who, script[who])
      else panic("a self that's held up has an obstacle")
    cause = Cause.stopped(script[who], obstacle)
    paradox = Paradox { who, turn: world.turn, at: world.selves[who], cause }
    prove truth.is_turn_by(course, gallery, old world, script, deed, paradox, world)
    return Report { deed, bump, paradox }
  }

  move_museum(gallery, edit world)
  paradox = first_caught(gallery, world)
  prove truth.is_turn_by(course, gallery, old world, script, deed, paradox, world)
  Report { deed, bump, paradox }
}

// Lets the earlier selves act, always the earliest that can, until none of those that are left can.
fn repeat_deeds(
  plan: Plan,
  edit world: World,
  script: [Deed],
  edit is_done: List<Bool>,
  edit course: ProofOnly<Course>,
) {
  require is_done.size == script.size and script.size < world.selves.size
  claim is_done.size == script.size and world.selves.size == old world.selves.size
  claim world.turn == old world.turn
  claim has_advanced(script, old world, old is_done, world, is_done)
  proved require course.follows(plan, script) and course.end() == world
  claim course.follows(plan, script) and course.end() == world and course.start == old course.start
  claim has_recorded(old course, old is_done, course, is_done)

  while next_to_act(plan, world, script, is_done) is some(who) {
    act(plan, edit world, script, who, script[who], edit course)
    is_done[who] = true
  }
}

// Does a deed, and adds it to the course of the turn, which only the proofs keep.
fn act(
  plan: Plan,
  edit world: World,
  script: [Deed],
  who: Who,
  deed: Deed,
  edit course: ProofOnly<Course>,
) {
  proved require course.follows(plan, script) and course.end() == world
  proved require who < world.selves.size and truth.can_do(plan, world, who, deed)
  proved require who >= script.size or deed == script[who]
  claim truth.is_effect(plan, old world, who, deed, world)
  claim course.follows(plan, script) and course.start == old course.start
  claim course.acts == old course.acts + [Act { who, deed, after: world }]

  deeds.perform(plan, edit world, who, deed)
  course = proof_only(Course { ..course, acts: course.acts + [Act { who, deed, after: world }] })
}

fn next_to_act(plan: Plan, world: World, script: [Deed], is_done: [Bool]) -> Who? {
  for who, deed in script {
    if not is_done[who] and deeds.obstacle(plan, world, who, deed) is none { return who }
  }

  none
}

// The selves that have acted in between did their deeds, and the others haven't moved.
spec fn has_advanced(
  script: [Deed],
  before: World,
  was_done: [Bool],
  after: World,
  is_done: [Bool],
) -> Bool {
  truth.keeps_items(before, after)
    and before.whistles.is_prefix_of(after.whistles)
    and after.selves[script.size] == before.selves[script.size]
    and every who in 0..script.size {
      if is_done[who] and not was_done[who] {
        truth.has_done(after, who, before.selves[who], script[who])
      } else {
        is_done[who] == was_done[who] and after.selves[who] == before.selves[who]
      }
    }
}

// The course has gained one act for each earlier self that has acted in between, and no others.
spec fn has_recorded(before: Course, was_done: [Bool], after: Course, is_done: [Bool]) -> Bool {
  you = is_done.size
  was_done.size == you
    and after.times_acted(you) == before.times_acted(you)
    and (every act in after.acts { act.who < you or before.acts.has(act) })
    and every who in 0..you {
      after.times_acted(who) - before.times_acted(who)
        == if is_done[who] and not was_done[who] { 1 } else { 0 }
    }
}

fn move_museum(gallery: Gallery, edit world: World) {
  claim truth.is_museum_move(gallery, old world, world)
  claim world == World { ..old world, guards: world.guards, open_doors: world.open_doors }

  move_guards(gallery, edit world)
  world.move_doors(gallery.plan)
  alert_guards(gallery, edit world)
}

fn move_guards(gallery: Gallery, edit world: World) {
  claim world == World { ..old world, guards: world.guards }
  claim gallery.guards.size <= world.guards.size == old world.guards.size
  claim every index, round in gallery.guards {
    (before, after) = ((old world).guards[index], world.guards[index])
    truth.is_guard_move(gallery.plan, old world, round, before, after)
      and truth.keeps_course(before.errand, after.errand)
  }

  in_passing = passing.doors(gallery.plan, world)

  // The guards move one after another, so each sees what the earlier ones have just done.
  for index, round in gallery.guards {
    guard = world.guards[index]
    avoided = passing.doors_to_avoid(gallery.plan, world, guard, in_passing)
    world.guards[index] = guards.moved(gallery.plan, world, avoided, round, guard)
  }
}

fn alert_guards(gallery: Gallery, edit world: World) {
  proved require gallery.guards.size <= world.guards.size
  claim world == World { ..old world, guards: world.guards }
  claim world.guards.size == old world.guards.size
  claim every index, before in old world.guards {
    after = world.guards[index]
    after.pose.at == before.pose.at
      and after.pose.facing == before.pose.facing
      and after.beat == before.beat
  }

  claim every index, round in gallery.guards {
    after = world.guards[index]
    truth.answers_alarms(gallery, world, round, after)
      and (after == (old world).guards[index] or truth.is_alarmed(gallery, world, round, after))
  }

  sightings = security.sightings(gallery, world)
  spec start = world
  for index, round in gallery.guards {
    invariant every other, before in start.guards {
      after = world.guards[other]
      after.pose.at == before.pose.at
        and after.pose.facing == before.pose.facing
        and after.beat == before.beat
        and if other < index {
          truth.answers_alarms(gallery, start, gallery.guards[other], after)
            and (after == before or truth.is_alarmed(gallery, start, gallery.guards[other], after))
        } else {
          after == before
        }
    }

    world.guards[index] = guards.alerted(round, world.guards[index], world.whistles, sightings)
  }

  prove every at: Cell {
    truth.is_sighted(gallery, world, at) == truth.is_sighted(gallery, start, at)
  }
}

// Returns the paradox of the earliest self that's caught, if one of your earlier selves is.
fn first_caught(gallery: Gallery, world: World) -> Paradox? {
  claim if result is some(Paradox { who, turn, at, cause }) {
    who < world.selves.size - 1
      and turn == world.turn
      and at == world.selves[who]
      and cause is :caught(catcher)
      and truth.catches(gallery, world, catcher, at)
  } else {
    every who in 0..world.selves.size - 1 { truth.is_safe(gallery, world, world.selves[who]) }
  }

  for who in 0..world.you() {
    at = world.selves[who]
    if security.catcher(gallery, world, at) is some(catcher) {
      return Paradox { who, turn: world.turn, at, cause: :caught(catcher) }
    }
  }

  none
}
