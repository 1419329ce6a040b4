// The loops of one attempt at a gallery: what your earlier selves did, and how this loop is going.
import ./deeds { Action, Deed, Obstacle }
import ./gallery { Gallery }
import ./moves { Move }
import ./security { Catcher }
import ./turns { Paradox }
import ./world { Who, World }

pub type Status =
  | playing
  | midnight  // This loop is over, and there's another.
  | out_of_time
  | paradox(Paradox)
  | caught(Catcher)
  | won

pub type Heist {
  // Each earlier self's deeds, one for every turn until midnight.
  pub readonly pasts: List<List<Deed>> = [],
  // Your deeds in this loop.
  pub readonly deeds: List<Deed> = [],
  // The world when this loop began, and after each of its turns.
  pub readonly frames: List<World>,
  pub readonly status: Status = :playing,
  // What stopped your last step, if anything did.
  pub readonly bump: Obstacle? = none,
}

pub fn Heist.new(gallery: Gallery) -> Heist { Heist { frames: [World(gallery, 1)] } }

// Returns where these moves lead. This uses no clock and no random numbers, so it's always the
// same.
pub fn replay(gallery: Gallery, moves: [Move]) -> Heist uses nothing {
  var heist = Heist(gallery)
  for move in moves { _ = heist.play(gallery, move) }

  heist
}

pub fn Heist.now(self) -> read World { @frames[@frames.size - 1] }

pub fn Heist.turn(self) -> Size { @deeds.size }

pub fn Heist.has_spare_loop(self, gallery: Gallery) -> Bool { @pasts.size + 1 < gallery.loops }

pub fn Heist.allows(self, gallery: Gallery, move: Move) -> Bool {
  match move {
    :act(_) => @status is :playing
    :loop_back => @status is :playing | :midnight and @has_spare_loop(gallery)
  }
}

// Returns how this loop would go on if you stood still from now on.
pub fn Heist.forecast(self, gallery: Gallery) -> Heist {
  var future = copy self
  future.wait_for_midnight(gallery)
  future
}

// Makes the move if it's allowed, and returns whether it was.
pub fn Heist.play(edit self, gallery: Gallery, move: Move) -> Bool {
  if not @allows(gallery, move) { return false }
  match move {
    :act(action) => {
      @take_turn(gallery, action)

      // An escape counts only if your earlier selves can still finish their night.
      if @now().has_escaped(gallery.plan) { @wait_for_midnight(gallery) }
    }
    :loop_back => {
      @wait_for_midnight(gallery)
      if @status is :midnight {
        pasts = @pasts + [@deeds]
        self = Heist { frames: [World(gallery, pasts.size + 1)], pasts }
      }
    }
  }

  true
}

fn Heist.wait_for_midnight(edit self, gallery: Gallery) {
  while @status is :playing { @take_turn(gallery, :wait) }
}

fn Heist.take_turn(edit self, gallery: Gallery, action: Action) {
  var next = copy @now()
  script = @pasts.map(past => past[@turn()])
  report = turns.play(gallery, edit next, script, action)
  @deeds.push(report.deed)
  @bump = report.bump
  @status = if report.paradox is some(paradox) {
    :paradox(paradox)
  } else if security.catcher(gallery, next, next.selves[next.you()]) is some(catcher) {
    :caught(catcher)
  } else if @turn() < gallery.turns {
    :playing
  } else if next.has_escaped(gallery.plan) {
    :won
  } else if @has_spare_loop(gallery) {
    :midnight
  } else {
    :out_of_time
  }

  @frames.push(next)
}

// Returns the self that's been caught, or can't go on.
pub fn Status.victim(self, you: Who) -> Who? {
  match self {
    :paradox(paradox) => paradox.who
    :caught(_) => you
    :playing | :midnight | :out_of_time | :won => none
  }
}
