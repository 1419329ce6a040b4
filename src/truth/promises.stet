// What a player can rely on, in any attempt at any gallery.
part of truth

// A win means that you're out with the prize, and that every earlier self did each of its deeds and
// was never caught, right through to midnight.
pub proof fn a_win_keeps_history(attempt: Attempt, turn: Size) {
  require attempt.heist.status is :won and turn < attempt.gallery.turns

  spec gallery = attempt.gallery
  spec heist = attempt.heist
  claim heist.pasts.size < gallery.loops and is_out(gallery.plan, heist.frames[gallery.turns])
  claim every who, past in heist.pasts {
    has_done(heist.frames[turn + 1], who, heist.frames[turn].selves[who], past[turn])
  }

  claim every at in heist.frames[turn + 1].selves { is_safe(gallery, heist.frames[turn + 1], at) }
}

// A paradox belongs to the turn that has just been played, and is true of the deeds recorded for
// it.
pub proof fn a_paradox_is_this_turns(attempt: Attempt, paradox: Paradox) {
  require attempt.heist.status == :paradox(paradox)

  spec heist = attempt.heist
  claim paradox.turn == heist.deeds.size > 0
  claim is_real(
    attempt.gallery,
    heist.frames[paradox.turn - 1],
    script_for(heist.pasts, paradox.turn - 1),
    paradox,
    heist.frames[paradox.turn],
  )

  prove is_lawful_turn(attempt.gallery, heist, heist.deeds.size - 1)
}

// Whatever you do in a later loop, the self that lived `first` stands just where you stood then, in
// every turn before a paradox.
pub proof fn a_self_retraces_your_steps(gallery: Gallery, first: Heist, later: Heist, turn: Size) {
  require is_lawful(gallery, first) and first.status is :midnight
  require is_lawful(gallery, later) and later.pasts.get(first.pasts.size) == first.deeds
  require turn < later.deeds.size or (turn == later.deeds.size and later.status is not :paradox(_))

  spec who = first.pasts.size
  claim later.frames[turn].selves[who] == first.frames[turn].selves[who]

  if turn > 0 {
    a_self_retraces_your_steps(gallery, first, later, turn - 1)
    prove is_lawful_turn(gallery, first, turn - 1) and is_lawful_turn(gallery, later, turn - 1)
  }
}

// Nobody is caught in a shelter, so long as no guard's round begins in one.
pub proof fn a_shelter_is_safe(gallery: Gallery, heist: Heist, turn: Size, at: Cell) {
  require is_lawful(gallery, heist) and turn < heist.frames.size and is_shelter(gallery.plan, at)
  require every round in gallery.guards { round.poses[0].at != at }
  claim is_safe(gallery, heist.frames[turn], at)

  no_guard_enters(gallery, heist, turn, at)
}

proof fn no_guard_enters(gallery: Gallery, heist: Heist, turn: Size, at: Cell) {
  require is_lawful(gallery, heist) and turn < heist.frames.size and is_shelter(gallery.plan, at)
  require every round in gallery.guards { round.poses[0].at != at }
  claim is_kept_out(gallery, heist.frames[turn], at)

  if turn > 0 {
    no_guard_enters(gallery, heist, turn - 1, at)
    prove is_lawful_turn(gallery, heist, turn - 1)
    paradox = if turn == heist.deeds.size and heist.status is :paradox(found) {
      some(found)
    } else {
      none
    }

    (before, after) = (heist.frames[turn - 1], heist.frames[turn])
    (script, yours) = (script_for(heist.pasts, turn - 1), heist.deeds[turn - 1])
    prove is_turn(gallery, before, script, yours, paradox, after)
    prove every course: Course {
      if is_turn_by(course, gallery, before, script, yours, paradox, after) {
        is_kept_out(gallery, after, at)
      }
    } by {
      deeds_move_no_guard(gallery.plan, script, course, course.acts.size)
    }
  }
}

spec fn is_kept_out(gallery: Gallery, world: World, at: Cell) -> Bool {
  world.guards.size == gallery.guards.size and every guard in world.guards { guard.pose.at != at }
}

proof fn deeds_move_no_guard(plan: Plan, script: [Deed], course: Course, count: Int) {
  require course.follows(plan, script) and 0 <= count <= course.acts.size
  claim course.world_after(count).guards == course.start.guards

  if count > 0 { deeds_move_no_guard(plan, script, course, count - 1) }
}
