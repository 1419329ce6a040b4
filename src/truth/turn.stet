// All that may happen in one turn.
part of truth

// One self's deed, and the world just after it.
pub spec data Act { who: Int, deed: Deed, after: World }

// The selves' part of a turn, in the order that they acted.
pub spec data Course { start: World, acts: List<Act> }

pub spec fn Course.world_after(self, count: Int) -> World {
  if 1 <= count <= @acts.size { @acts[count - 1].after } else { @start }
}

pub spec fn Course.end(self) -> World { @world_after(@acts.size) }

pub spec fn Course.times_acted(self, who: Int) -> Int { @acts.count(act => act.who == who) }

// Each deed could be done when it was, and nothing happened in between. Each earlier self that
// acted did its deed in `script`.
pub spec fn Course.follows(self, plan: Plan, script: [Deed]) -> Bool {
  opaque
  every index, act in @acts {
    0 <= act.who < @world_after(index).selves.size
      and (act.who >= script.size or act.deed == script[act.who])
      and can_do(plan, @world_after(index), act.who, act.deed)
      and is_effect(plan, @world_after(index), act.who, act.deed, act.after)
  }
}

// `after` comes from `before` by a turn in which the earlier selves have `script` to do and you do
// `yours`. It ends in `paradox`, if there's one.
pub spec fn is_turn(
  gallery: Gallery,
  before: World,
  script: [Deed],
  yours: Deed,
  paradox: Paradox?,
  after: World,
) -> Bool {
  opaque
  any course: Course {
    is_turn_by(course, gallery, before, script, yours, paradox, after)
  }
}

pub spec fn is_turn_by(
  course: Course,
  gallery: Gallery,
  before: World,
  script: [Deed],
  yours: Deed,
  paradox: Paradox?,
  after: World,
) -> Bool {
  you = script.size
  is_next_turn(before, course.start)
    and course.follows(gallery.plan, script)
    and course.times_acted(you) == 1
    and (every act in course.acts { act.who < you or (act.who == you and act.deed == yours) })
    and if paradox is some(Paradox { who, cause: :stopped(_, _), .. }) {
      // Only the deeds of the other selves have changed anything, so only they can be to blame.
      after == course.end()
        and course.times_acted(who) == 0
        and every other in 0..you { course.times_acted(other) <= 1 }
    } else {
      is_museum_move(gallery, course.end(), after)
        and every who in 0..you { course.times_acted(who) == 1 }
    }
}

// The clock has moved on, and the last turn's whistles have died away.
spec fn is_next_turn(before: World, after: World) -> Bool {
  after.turn == before.turn + 1
    and after.whistles.size == 0
    and after == World { ..before, turn: after.turn, whistles: after.whistles }
}
