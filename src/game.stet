// An attempt as the player sees it on the screen, with a cursor that scrubs through its time.
import ./attempt { Attempt }
import ./heist { Heist }
import ./moves { Move }
import ./playback { Stop }
import ./world { Who }

pub type Game {
  pub readonly attempt: Attempt,
  // The take that was set aside by the last takeover or swap.
  pub readonly other: Attempt? = none,
  // The turn that's being looked at, unless that's the present.
  pub readonly cursor: Size? = none,
  // Why Tab stopped, if the attempt is still as Tab left it.
  pub readonly stop: Stop? = none,
}
  claim if @other is some(other) { identical(other.gallery, @attempt.gallery) }
  // A win discards the kept moves and the other take.
  claim if @attempt.heist.status is :won {
    @other is none and every deeds in @attempt.kept { deeds.is_empty() }
  }

// Everything that the player can do to a game, except taking over its solution.
pub type Command =
  | play(Move)
  | scrub(turns: Int)
  | undo
  | rewind
  | return_to_present
  | take_over(Who)
  | play_kept
  | drop_kept
  | swap_takes

// The player can't see what these would do while they're looking at another time.
fn Command.needs_present(self) -> Bool {
  self is :play(_) | :undo | :play_kept | :drop_kept | :swap_takes
}

// Every change to the attempt ends here, so however a win comes, it discards what was kept.
pub fn Game.new(take attempt: Attempt, take other: Attempt? = none) -> Game {
  proved require if other is some(aside) { identical(aside.gallery, attempt.gallery) }

  if attempt.heist.status is not :won { return Game { attempt, other } }
  var winner = attempt
  winner.discard_kept()
  Game { attempt: winner }
}

pub fn Game.is_under_way(self) -> Bool {
  not @attempt.moves.is_empty() or @attempt.has_kept() or @other is not none
}

// Returns this loop's past, followed by what would happen if you stood still.
pub fn Game.forecast(self) -> Heist { @attempt.heist.forecast(@attempt.gallery) }

pub fn Game.shown_turn(self) -> Size { @cursor else @attempt.heist.turn() }

pub fn Game.apply(edit self, command: Command) {
  claim identical(@attempt.gallery, old @attempt.gallery)
  claim if command is :scrub(_) | :return_to_present { identical(@attempt, old @attempt) }
  claim if command is :play(_) | :undo | :rewind {
    @attempt.kept == old @attempt.kept or @attempt.heist.status is :won
  }

  // The other take stays as it was set aside, until the next takeover, a swap or a win.
  claim if command is not :take_over(_) | :swap_takes {
    identical(@other, old @other) or @attempt.heist.status is :won
  }

  // While you're scrubbing, these only return to the present. No other command is cut short.
  claim if old @cursor is not none
      and command is :play(_) | :undo | :play_kept | :drop_kept | :swap_takes {
    identical(self, Game { ..old self, cursor: none })
  } else {
    command is :return_to_present or Game.return_to_present never called
  }

  if @cursor is not none and command.needs_present() { return @return_to_present() }
  match command {
    :play(move) => @play(move)
    :scrub(turns) => @scrub(turns)
    :undo => @undo()
    :rewind => @rewind()
    :return_to_present => @return_to_present()
    :take_over(who) => @take_over(who)
    :play_kept => @play_kept()
    :drop_kept => @drop_kept()
    :swap_takes => @swap_takes()
  }
}

// Moves the cursor, and stops it at either end of the timeline.
fn Game.scrub(edit self, turns: Int) {
  claim identical(@attempt, old @attempt)

  turn = (@shown_turn() + turns).clamp(0, @forecast().turn())
  @cursor = if turn == @attempt.heist.turn() { none } else { turn }
}

fn Game.return_to_present(edit self) {
  claim identical(@attempt, old @attempt) and @cursor is none

  @cursor = none
}

fn Game.play(edit self, move: Move) {
  proved require @cursor is none

  spec before = old @attempt
  spec is_made =
    before.heist.allows(before.gallery, move) and (move is :act(_) or before.heist.deeds.size > 0)
  claim identical(@attempt.gallery, before.gallery) and @cursor is none
  claim @attempt.moves == if is_made { before.moves + [move] } else { before.moves }

  // A loop in which you've done nothing would be wasted, as by one Enter too many.
  if move is :loop_back and @attempt.heist.turn() == 0 { return }
  @change(attempt => attempt.play(move))
}

fn Game.undo(edit self) {
  proved require @cursor is none

  spec before = old @attempt
  claim identical(@attempt.gallery, before.gallery) and @cursor is none
  claim @attempt.moves == before.moves[..max(before.moves.size - 1, 0)]

  @change(attempt => attempt.undo())
}

// Rewinds to the cursor, or with none to the start of this loop, or from there to the start of the
// loop before.
fn Game.rewind(edit self) {
  spec before = old @attempt
  spec turn = old @cursor else 0
  claim identical(@attempt.gallery, before.gallery) and @cursor is none
  claim if turn < before.heist.deeds.size {
    attempt.is_rewound(before, turn, @attempt)
  } else if old @cursor is none and before.heist.pasts.size > 0 {
    @attempt.moves.is_prefix_of(before.moves)
      and @attempt.heist.deeds.size == 0
      and @attempt.heist.pasts == before.heist.pasts[..before.heist.pasts.size - 1]
  } else {
    @attempt.moves == before.moves
  }

  cursor = @cursor
  @change(attempt => {
    if cursor is none and attempt.heist.turn() == 0 { attempt.undo() }
    attempt.rewind_to(cursor else 0)
  })
}

// Takes over the loop of `who` at the turn on the screen, and sets the attempt aside.
fn Game.take_over(edit self, who: Who) {
  spec before = old @attempt
  spec mine = before.heist.pasts.size
  spec is_past = old @cursor is some(turn) and turn < before.heist.deeds.size
  claim identical(@attempt.gallery, before.gallery)
  claim if before.heist.status is :won or who > mine or (who == mine and not is_past) {
    identical(self, old self)
  } else if who == mine {
    identical(@other, some(before)) and attempt.is_rewound(before, old @cursor else 0, @attempt)
  } else {
    // No earlier self won, so nor does taking one over, but that's only tested.
    identical(@other, some(before)) or @attempt.heist.status is :won
  }

  if not @can_take_over(who) { return }
  var taken = copy @attempt
  taken.take_over(who, @shown_turn())
  self = Game(taken, @attempt)
}

fn Game.can_take_over(self, who: Who) -> Bool {
  heist = @attempt.heist
  heist.status is not :won
    and (who < heist.pasts.size or (who == heist.pasts.size and @shown_turn() < heist.turn()))
}

// Carries on from a hint, and returns whether that's allowed. The attempt is set aside, unless it's
// only an earlier hint and there's already another take.
pub fn Game.take_over_solution(edit self, take hint: Attempt) -> Bool {
  require hint.gallery == @attempt.gallery
  claim identical(@attempt.gallery, old @attempt.gallery)

  // Whatever the hint is, an attempt of your own isn't lost, and watching alone wins nothing.
  claim if result {
    sets_aside(old self, self) and @attempt.heist.status is not :won
  } else {
    identical(self, old self)
  }

  // A hint that has reached the win is refused, since a win would discard the attempt that's set
  // aside.
  if hint.moves.is_empty() or hint.heist.status is :won or @attempt.heist.status is :won {
    return false
  }

  aside = if @attempt.is_hint() and @other is some(other) { other } else { @attempt }
  self = Game(hint, aside)
  true
}

// `after` has the attempt from `before` as its other take. But one that only follows the solution
// leaves an existing other take alone.
pub spec fn sets_aside(before: Game, after: Game) -> Bool {
  if only_follows_solution(before.attempt) and before.other is not none {
    identical(after.other, before.other)
  } else {
    identical(after.other, some(before.attempt))
  }
}

pub spec fn only_follows_solution(attempt: Attempt) -> Bool {
  attempt.moves.is_prefix_of(attempt.gallery.solution)
    and every deeds in attempt.kept { deeds.is_empty() }
}

fn Game.play_kept(edit self) {
  proved require @cursor is none
  claim identical(@attempt.gallery, old @attempt.gallery) and @cursor is none
  claim attempt.is_played_on(old @attempt, @attempt)

  var played = copy @attempt
  stop = played.play_kept()
  self = Game(played, @other)
  @stop = stop
}

fn Game.drop_kept(edit self) {
  proved require @cursor is none

  @change(attempt => attempt.drop_kept())
}

fn Game.swap_takes(edit self) {
  proved require @cursor is none
  claim identical(@attempt.gallery, old @attempt.gallery) and @cursor is none
  claim if old @other is some(aside) {
    @attempt.moves == aside.moves
      and (aside.heist.status is :won
        or (identical(@attempt, aside) and identical(@other, some(old @attempt))))
  } else {
    identical(@attempt, old @attempt) and identical(@other, old @other)
  }

  if @other is some(other) { self = Game(other, @attempt) }
}

// Changes the attempt, and returns to the present.
inline fn Game.change(edit self, change: fn(edit Attempt)) {
  var changed = copy @attempt
  change(edit changed)
  if changed == @attempt { @cursor = none } else { self = Game(changed, @other) }
}
