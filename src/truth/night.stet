// How the turns of a loop fit together, and what each way of ending it means.
part of truth

// The loop began as the gallery says, has gone by the rules in every turn, and its status is true.
pub spec fn is_lawful(gallery: Gallery, heist: Heist) -> Bool {
  opaque
  turn = heist.deeds.size
  heist.pasts.size < gallery.loops
    and (every past in heist.pasts { past.size == gallery.turns })
    and turn <= gallery.turns
    and heist.frames.size == turn + 1
    and is_opening(gallery, heist.frames[0])
    and (every index, frame in heist.frames {
      frame.turn == index and frame.selves.size == heist.pasts.size + 1
    })
    and (every index in 0..turn { is_lawful_turn(gallery, heist, index) })
    and is_due(gallery, heist.pasts.size, heist.frames[turn], heist.status)
}

// Each earlier self was given the deed that it once did in this turn, which is counted from 0.
// Nothing can have gone wrong in it, unless it's the latest.
pub spec fn is_lawful_turn(gallery: Gallery, heist: Heist, index: Int) -> Bool {
  0 <= index < heist.deeds.size < heist.frames.size
    and ends_as(
      gallery,
      heist.frames[index],
      script_for(heist.pasts, index),
      heist.deeds[index],
      if index + 1 == heist.deeds.size { heist.status } else { :playing },
      heist.frames[index + 1],
    )
}

// What each earlier self did in this turn of its own loop.
pub spec fn script_for(pasts: [List<Deed>], turn: Int) -> [Deed] {
  pasts.map(past => past.get(turn) else :wait)
}

// Every self is at the entrance, nothing has been taken or opened, and everything else is in place.
pub spec fn is_opening(gallery: Gallery, world: World) -> Bool {
  (every at in world.selves { gallery.plan.find(:entrance) == at })
    and world.crates == gallery.plan.crates
    and world.key_holder is none
    and world.prize_holder is none
    and world.open_doors.size == 0
    and world.whistles.size == 0
    and world.guards.size == gallery.guards.size
    and every index, guard in world.guards {
      guard.pose == gallery.guards[index].poses[0] and guard.beat == 0 and guard.errand is :on_round
    }
}

// This is a turn by the rules, and `status` tells the truth about who got through it.
pub spec fn ends_as(
  gallery: Gallery,
  before: World,
  script: [Deed],
  yours: Deed,
  status: Status,
  after: World,
) -> Bool {
  opaque
  you = script.size
  if before.selves.size != you + 1 or after.selves.size != you + 1 { return false }
  if status is :paradox(paradox) {
    return is_turn(gallery, before, script, yours, paradox, after)
      and is_real(gallery, before, script, paradox, after)
  }

  is_turn(gallery, before, script, yours, none, after)
    and all_got_through(gallery, before, script, after)
    and has_done(after, you, before.selves[you], yours)
    and if status is :caught(catcher) {
      catches(gallery, after, catcher, after.selves[you])
    } else {
      is_safe(gallery, after, after.selves[you])
    }
}

// Unless something has gone wrong, a loop goes on until midnight, and is then won if you're out.
pub spec fn is_due(gallery: Gallery, past_count: Int, now: World, status: Status) -> Bool {
  is_midnight = now.turn == gallery.turns
  match status {
    :playing => not is_midnight
    :paradox(_) | :caught(_) => now.turn > 0
    :won => is_midnight and is_out(gallery.plan, now)
    :midnight => is_midnight and not is_out(gallery.plan, now) and past_count + 1 < gallery.loops
    :out_of_time =>
      is_midnight and not is_out(gallery.plan, now) and past_count + 1 == gallery.loops
  }
}

// You, and not an earlier self, have the prize and are at the exit.
pub spec fn is_out(plan: Plan, world: World) -> Bool {
  world.prize_holder is some(holder)
    and holder + 1 == world.selves.size
    and plan.tile(world.selves[holder]) is :exit
}

// `later` is the same loop, with nothing changed in the turns that `earlier` has had.
pub spec fn goes_on_to(earlier: Heist, later: Heist) -> Bool {
  later.pasts == earlier.pasts
    and earlier.deeds.is_prefix_of(later.deeds)
    and earlier.frames.is_prefix_of(later.frames)
}

// You've done nothing but wait from this turn on.
pub spec fn waits_from(heist: Heist, turn: Int) -> Bool {
  every index, deed in heist.deeds { index < turn or deed is :wait }
}
