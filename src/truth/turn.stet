// All that may happen in one turn.
part of truth

// Every earlier self has done its deed, and isn't caught.
pub spec fn all_got_through(gallery: Gallery, before: World, script: [Deed], after: World) -> Bool {
  every who in 0..script.size {
    has_done(after, who, before.selves[who], script[who])
      and is_safe(gallery, after, after.selves[who])
  }
}

// The paradox names an earlier self, this turn, and a cause that's really there.
pub spec fn is_real(
  gallery: Gallery,
  before: World,
  script: [Deed],
  paradox: Paradox,
  after: World,
) -> Bool {
  paradox.who < script.size
    and paradox.turn == before.turn + 1
    and paradox.at == after.selves[paradox.who]
    and match paradox.cause {
      :stopped(deed, obstacle) => deed == script[paradox.who]
        and paradox.at == before.selves[paradox.who]
        and not can_do(gallery.plan, after, paradox.who, deed)
        and explains(gallery.plan, after, paradox.who, deed, obstacle)
      :caught(catcher) => catches(gallery, after, catcher, paradox.at)
    }
}

// One self's deed, and the world just after it.
pub spec data Act { who: Int, deed: Deed, after: World }

// The selves' part of a turn, in the order that they acted.
pub spec data Course { start: World, acts: List<Act> }

pub spec fn Course.world_after(self, count: Int) -> World {
  if 1 <= count <= @acts.size { @acts[count - 1].after } else { @start }
}

pub spec fn Course.end(self) -> World { @world_after(@acts.size) }

pub spec fn Course.times_acted(self, who: Int) -> Int { @acts.count(act => act.who == who) }

// Each deed could be done when it was, and nothing happened in between. Each earlier self that
// acted did its deed in `script`.
pub spec fn Course.follows(self, plan: Plan, script: [Deed]) -> Bool {
  opaque
  every index, act in @acts {
    0 <= act.who < @world_after(index).selves.size
      and (act.who >= script.size or act.deed == script[act.who])
      and can_do(plan, @world_after(index), act.who, act.deed)
      and is_effect(plan, @world_after(index), act.who, act.deed, act.after)
  }
}

// `after` comes from `before` by a turn in which the earlier selves have `script` to do and you do
// `yours`. It ends in `paradox`, if there's one.
pub spec fn is_turn(
  gallery: Gallery,
  before: World,
  script: [Deed],
  yours: Deed,
  paradox: Paradox?,
  after: World,
) -> Bool {
  opaque
  any course: Course {
    is_turn_by(course, gallery, before, script, yours, paradox, after)
  }
}

pub spec fn is_turn_by(
  course: Course,
  gallery: Gallery,
  before: World,
  script: [Deed],
  yours: Deed,
  paradox: Paradox?,
  after: World,
) -> Bool {
  you = script.size
  is_next_turn(before, course.start)
    and course.follows(gallery.plan, script)
    and course.times_acted(you) == 1
    and (every act in course.acts { act.who < you or (act.who == you and act.deed == yours) })
    and if paradox is some(Paradox { who, cause: :stopped(_, _), .. }) {
      // Only the deeds of the other selves have changed anything, so only they can be to blame.
      after == course.end()
        and course.times_acted(who) == 0
        and every other in 0..you { course.times_acted(other) <= 1 }
    } else {
      is_museum_move(gallery, course.end(), after)
        and every who in 0..you { course.times_acted(who) == 1 }
    }
}

// The clock has moved on, and the last turn's whistles have died away.
spec fn is_next_turn(before: World, after: World) -> Bool {
  after.turn == before.turn + 1
    and after.whistles.size == 0
    and after == World { ..before, turn: after.turn, whistles: after.whistles }
}
