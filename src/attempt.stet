// An attempt at a gallery: the moves that have been made, and those that are kept for later. The
// heist is worked out from the moves afresh after each change, so rewinding can't leave anything
// behind.
import ./deeds { Deed }
import ./gallery { Gallery }
import ./heist { Heist }
import ./moves { Move }
import ./playback { Stop }
import ./truth
import ./world { Who }

pub type Attempt {
  pub readonly gallery: Gallery,
  pub readonly moves: List<Move>,
  pub readonly heist: Heist,
  // For each of the gallery's loops, the deeds that a takeover kept and that are still to be
  // played.
  pub readonly kept: List<List<Deed>>,
}
  claim @kept.size == @gallery.loops
  // However an attempt came by its moves, they've played out in the one way that they can.
  claim @heist == heist.replay(@gallery, @moves)
  claim truth.outcome(@gallery, @moves) == @heist and truth.are_allowed(@gallery, @moves)
  // Every turn has gone by the rules, with each earlier self given the deed that it did then.
  claim truth.is_lawful(@gallery, @heist)

// Makes each of the moves that's allowed when its time comes.
pub fn Attempt.new(gallery: Gallery, moves: [Move] = [], kept: [List<Deed>] = []) -> Attempt {
  claim identical(result.gallery, gallery)
  claim if truth.are_allowed(gallery, moves) { result.moves == moves }
  claim every who, deeds in result.kept { deeds == (kept.get(who) else []) }

  var so_far = Heist(gallery), made = List<Move>()
  for index, move in moves {
    invariant truth.outcome(gallery, made) == so_far and truth.are_allowed(gallery, made)

    prove if truth.are_allowed(gallery, moves) {
      truth.are_allowed(gallery, moves[..index + 1])
    } by {
      truth.first_moves_are_allowed(gallery, moves, index + 1)
    }

    if so_far.play(gallery, move) { made.push(move) }
  }

  Attempt {
    heist: heist.replay(gallery, made),
    moves: made,
    kept: List.filled_by(gallery.loops, who => kept.get(who) else []),
    gallery,
  }
}

// Makes the move, if it's allowed.
pub fn Attempt.play(edit self, move: Move) {
  claim identical(@gallery, old @gallery) and @kept == old @kept
  claim @moves == if (old @heist).allows(@gallery, move) { old @moves + [move] } else { old @moves }

  if @heist.allows(@gallery, move) { @set_moves(@moves + [move]) }
}

// Takes back the last move, even if that means returning to the loop before this one.
pub fn Attempt.undo(edit self) {
  claim identical(@gallery, old @gallery) and @kept == old @kept
  claim @moves == (old @moves)[..max(old @moves.size - 1, 0)]

  if not @moves.is_empty() { @set_moves(copy @moves[..@moves.size - 1]) }
}

// Takes back this loop's moves until it's no later than `turn`.
pub fn Attempt.rewind_to(edit self, turn: Size) {
  claim identical(@gallery, old @gallery) and @kept == old @kept
  claim @moves.size <= old @moves.size and @moves == (old @moves)[..@moves.size]
  claim if turn < old @heist.deeds.size {
    is_rewound(old self, turn, self)
  } else {
    identical(self, old self)
  }

  if turn >= @heist.turn() { return }

  // Each move takes one turn, except that the last one may have run on toward midnight.
  proof truth.last_move_goes_on(@gallery, @moves, @heist)
  earlier = @moves[..@moves.size - 1]
  start = loop_start(earlier)
  count = min(start + turn, earlier.size)
  proof truth.each_move_takes_a_turn(@gallery, earlier, start, count)
  @set_moves(copy earlier[..count])
}

// `after` is the same loop as it was at `turn`, ready to be played on. It's earlier only if that
// turn came in the middle of the last move's wait for midnight, and then just that move is taken
// back.
pub spec fn is_rewound(before: Attempt, turn: Int, after: Attempt) -> Bool {
  now = after.heist.deeds.size
  truth.goes_on_to(after.heist, before.heist)
    and after.heist.status is :playing
    and after.moves.is_prefix_of(before.moves)
    and (now == turn or (now < turn and after.moves.size == before.moves.size - 1))
}

// Returns how many of the moves were made before their last loop began.
fn loop_start(moves: [Move]) -> Size {
  claim truth.is_loop_start(moves, result)

  if moves.find_last_where(move => move is :loop_back) is some(index) { index + 1 } else { 0 }
}

// Goes back to `turn` in the loop of `who`, and keeps the rest of that loop and the later ones.
pub fn Attempt.take_over(edit self, who: Who, turn: Size) {
  require who <= @heist.pasts.size and turn <= @gallery.turns
  claim identical(@gallery, old @gallery)

  you = @heist.pasts.size
  loops = @heist.pasts + [@heist.deeds + @kept[you]]
  if who == you {
    @rewind_to(turn)
  } else {
    self = Attempt(@gallery, moves_until(@moves, who, turn), @kept)
  }

  @kept[who] = without_closing_waits(loops[who][@heist.turn()..])
  for later in who + 1..you + 1 { @kept[later] = without_closing_waits(loops[later]) }
}

// Plays kept moves for as long as they go as they did. Returns what stopped them, unless they ran
// out, or midnight came, or the attempt ended.
pub fn Attempt.play_kept(edit self) -> Stop? {
  claim identical(@gallery, old @gallery)
  claim is_played_on(old self, self)

  var now = copy @heist, made = copy @moves, kept = copy @kept, stop: Stop? = none
  while playback.next_move(now, kept) is some(move) {
    invariant truth.outcome(@gallery, made) == now and truth.are_allowed(@gallery, made)

    // Tab has only added moves so far, and each is one that a player could make.
    invariant adds_moves(@moves, made)

    // A move is tried on a copy, so any capture or paradox here was there before Tab.
    invariant if now.status is :paradox(_) | :caught(_) { made == @moves and kept == @kept }

    you = now.pasts.size
    var next = copy now
    if not next.play(@gallery, move) { panic("moves are kept only for the gallery's loops") }
    stop = playback.objection(now, kept[you].first(), next)
    if stop is not none { break }

    now = next
    made.push(move)
    if not kept[you].is_empty() { kept[you].remove(0) }
  }

  @set_moves(made)
  @kept = kept
  stop
}

// `after` is `before` with more moves made, and none of them has ended in a capture or a paradox.
// Either of those ends an attempt, so only the last move could have.
pub spec fn is_played_on(before: Attempt, after: Attempt) -> Bool {
  adds_moves(before.moves, after.moves)
    and if after.heist.status is :paradox(_) | :caught(_) {
      after.moves == before.moves and after.kept == before.kept
    }
}

// Each new move is one that a player could make, who can't loop back before a loop's first turn.
spec fn adds_moves(before: [Move], after: [Move]) -> Bool {
  before.is_prefix_of(after) and every index in before.size..after.size {
    after[index] is :act(_) or (index > 0 and after[index - 1] is :act(_))
  }
}

// Drops this loop's next kept move, if it has one.
pub fn Attempt.drop_kept(edit self) {
  claim identical(self, Attempt { ..old self, kept: @kept })

  edit deeds = @kept[@heist.pasts.size]
  if not deeds.is_empty() { deeds.remove(0) }
}

pub fn Attempt.has_kept(self) -> Bool { @kept.any(deeds => not deeds.is_empty()) }

// Returns whether this is only the solution's opening moves, or no moves, with nothing kept. The
// player can always watch those again.
pub fn Attempt.is_hint(self) -> Bool {
  @moves == @gallery.solution.first_items(@moves.size) and not @has_kept()
}

pub fn Attempt.discard_kept(edit self) {
  claim identical(self, Attempt { ..old self, kept: @kept })
  claim every deeds in @kept { deeds.is_empty() }

  @kept = List.filled(@gallery.loops, [])
}

// Returns the moves that lead to `turn` in an earlier self's loop. If that self had looped back by
// then, they end with the turns for which it stood still.
fn moves_until(moves: [Move], who: Who, turn: Size) -> List<Move> {
  var made = List<Move>()
  loops = moves.split_where(move => move is :loop_back)
  for earlier in loops[..who] { made += earlier + [Move.loop_back] }

  start = made.size
  made.extend(loops[who].first_items(turn))
  made.grow_to(start + turn, :act(:wait))
  made
}

fn without_closing_waits(deeds: [Deed]) -> List<Deed> {
  last = deeds.find_last_where(deed => deed is not :wait) else return []
  copy deeds[..last + 1]
}

fn Attempt.set_moves(edit self, take moves: List<Move>) {
  proved require truth.are_allowed(@gallery, moves)

  self = Attempt { heist: heist.replay(@gallery, moves), moves, kept: @kept, gallery: @gallery }
}

// So an attempt that's been undone or rewound is just as it was when it last had those moves.
pub proof fn same_moves_play_out_the_same(first: Attempt, second: Attempt) {
  require identical(first.gallery, second.gallery) and first.moves == second.moves
  claim first.heist == second.heist
}
