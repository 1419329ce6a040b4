// The loops of one attempt at a gallery: what your earlier selves did, and how this loop is going.
import ./deeds { Action, Deed, Obstacle }
import ./gallery { Gallery }
import ./moves { Move }
import ./security { Catcher }
import ./truth
import ./turns { Paradox }
import ./world { Who, World }

pub type Status =
  | playing
  | midnight  // This loop is over, and there's another.
  | out_of_time
  | paradox(Paradox)
  | caught(Catcher)
  | won

pub type Heist {
  // Each earlier self's deeds, one for every turn until midnight.
  pub readonly pasts: List<List<Deed>> = [],
  // Your deeds in this loop.
  pub readonly deeds: List<Deed> = [],
  // The world when this loop began, and after each of its turns.
  pub readonly frames: List<World>,
  pub readonly status: Status = :playing,
  // What stopped your last step, if anything did.
  pub readonly bump: Obstacle? = none,
}

pub fn Heist.new(gallery: Gallery) -> Heist {
  claim truth.is_lawful(gallery, result)
  claim result.pasts.size == 0 and result.deeds.size == 0

  Heist { frames: [World(gallery, 1)] }
}

// Returns where these moves lead. This uses no clock and no random numbers, so it's always the
// same.
pub fn replay(gallery: Gallery, moves: [Move]) -> Heist uses nothing {
  claim truth.is_lawful(gallery, result)
  claim truth.outcome(gallery, moves) == result

  var heist = Heist(gallery)
  for index, move in moves {
    invariant truth.is_lawful(gallery, heist) and truth.outcome(gallery, moves[..index]) == heist

    _ = heist.play(gallery, move)
  }

  heist
}

pub fn Heist.now(self) -> read World { @frames[@frames.size - 1] }

pub fn Heist.turn(self) -> Size { @deeds.size }

// Returns how the loop stood after this turn.
pub fn Heist.status_at(self, turn: Size) -> Status {
  claim if turn == @deeds.size { result == @status } else { result is :playing }

  if turn == @turn() { @status } else { :playing }
}

pub fn Heist.has_spare_loop(self, gallery: Gallery) -> Bool { @pasts.size + 1 < gallery.loops }

pub fn Heist.allows(self, gallery: Gallery, move: Move) -> Bool {
  match move {
    :act(_) => @status is :playing
    :loop_back => @status is :playing | :midnight and @has_spare_loop(gallery)
  }
}

// Returns how this loop would go on if you stood still from now on.
pub fn Heist.forecast(self, gallery: Gallery) -> Heist {
  claim if truth.is_lawful(gallery, self) { truth.is_lawful(gallery, result) }
  claim has_waited(gallery, self, result) and result.status is not :playing

  var future = copy self
  future.wait_for_midnight(gallery)
  future
}

// Makes the move if it's allowed, and returns whether it was.
pub fn Heist.play(edit self, gallery: Gallery, move: Move) -> Bool {
  claim result == (old self).allows(gallery, move)
  claim result or self == old self
  claim if truth.is_lawful(gallery, old self) { truth.is_lawful(gallery, self) }

  // An action is recorded as the deed that it came to, and changes nothing that has happened.
  claim if result and move is :act(action) {
    turn = old @deeds.size
    truth.goes_on_to(old self, self)
      and turn < @deeds.size
      and (@deeds[turn] is :wait and action is :step(_)
        or truth.is_meant(action, @deeds[turn], none))
      and truth.waits_from(self, turn + 1)
      and (@status is not :playing | :midnight or @deeds.size == turn + 1)
  }

  // Looping back gives the new earlier self exactly your deeds, and leaves the others theirs. It
  // only happens if everyone gets through to midnight.
  claim if result and move is :loop_back {
    night = (old self).forecast(gallery)
    if night.status is :midnight {
      @pasts == night.pasts + [night.deeds] and @deeds.size == 0
    } else {
      self == night
    }
  }

  if not @allows(gallery, move) { return false }
  match move {
    :act(action) => {
      @take_turn(gallery, action)

      // An escape counts only if your earlier selves can still finish their night.
      if @now().has_escaped(gallery.plan) { @wait_for_midnight(gallery) }
    }
    :loop_back => {
      @wait_for_midnight(gallery)
      if @status is :midnight {
        pasts = @pasts + [@deeds]
        self = Heist { frames: [World(gallery, pasts.size + 1)], pasts }
      }
    }
  }

  true
}

fn Heist.wait_for_midnight(edit self, gallery: Gallery) {
  claim if truth.is_lawful(gallery, old self) { truth.is_lawful(gallery, self) }
  claim has_waited(gallery, old self, self) and @status is not :playing

  while @status is :playing {
    invariant if truth.is_lawful(gallery, old self) { truth.is_lawful(gallery, self) }
    invariant has_waited(gallery, old self, self)

    @take_turn(gallery, :wait)
  }
}

// You've stood still since `before`. If you were out with the prize, there's no next loop.
spec fn has_waited(gallery: Gallery, before: Heist, after: Heist) -> Bool {
  after == before
    or (before.status is :playing
      and truth.goes_on_to(before, after)
      and truth.waits_from(after, before.deeds.size)
      and after.deeds.size > before.deeds.size
      and (not is_out(gallery, before)
        or (is_out(gallery, after) and after.status is not :midnight)))
}

spec fn is_out(gallery: Gallery, heist: Heist) -> Bool {
  heist.frames.last() is some(now) and truth.is_out(gallery.plan, now)
}

fn Heist.take_turn(edit self, gallery: Gallery, action: Action) {
  proved require @status is :playing
  claim if truth.is_lawful(gallery, old self) { truth.is_lawful(gallery, self) }
  claim truth.goes_on_to(old self, self) and @deeds.size == old @deeds.size + 1
  claim truth.is_meant(action, @deeds[old @deeds.size], @bump)
  claim if action is :wait and is_out(gallery, old self) { is_out(gallery, self) }
  claim if @status is :midnight { not is_out(gallery, self) }

  var next = copy @now()
  script = @pasts.map(past => past[@turn()])
  prove script == truth.script_for(@pasts, @deeds.size)
  report = turns.play(gallery, edit next, script, action)
  @deeds.push(report.deed)
  @bump = report.bump
  @status = if report.paradox is some(paradox) {
    :paradox(paradox)
  } else if security.catcher(gallery, next, next.selves[next.you()]) is some(catcher) {
    :caught(catcher)
  } else if @turn() < gallery.turns {
    :playing
  } else if next.has_escaped(gallery.plan) {
    :won
  } else if @has_spare_loop(gallery) {
    :midnight
  } else {
    :out_of_time
  }

  prove truth.ends_as(gallery, @now(), script, report.deed, @status, next)
  @frames.push(next)
  prove if truth.is_lawful(gallery, old self) { truth.is_lawful(gallery, self) } by {
    stays_lawful(gallery, old self, script, report.deed, @frames[@frames.size - 1], self)
  }
}

// A lawful loop is still lawful after one more turn that goes by the rules.
proof fn stays_lawful(
  gallery: Gallery,
  before: Heist,
  script: [Deed],
  deed: Deed,
  next: World,
  after: Heist,
) {
  require truth.is_lawful(gallery, before) and before.status is :playing
  require script == truth.script_for(before.pasts, before.deeds.size)
  require truth.ends_as(gallery, before.frames[before.deeds.size], script, deed, after.status, next)
  require next.turn == before.deeds.size + 1 and next.selves.size == before.pasts.size + 1
  require truth.is_due(gallery, before.pasts.size, next, after.status)
  require after.pasts == before.pasts and after.deeds == before.deeds + [deed]
  require after.frames == before.frames + [next]
  claim truth.is_lawful(gallery, after)

  prove every index in 0..before.deeds.size {
    truth.is_lawful_turn(gallery, before, index) and truth.is_lawful_turn(gallery, after, index)
  }

  prove after.frames[before.deeds.size] == before.frames[before.deeds.size]
  prove after.frames[before.deeds.size + 1] == next and after.deeds[before.deeds.size] == deed
  prove truth.is_lawful_turn(gallery, after, before.deeds.size)
}

// Returns the self that's been caught, or can't go on.
pub fn Status.victim(self, you: Who) -> Who? {
  match self {
    :paradox(paradox) => paradox.who
    :caught(_) => you
    :playing | :midnight | :out_of_time | :won => none
  }
}
