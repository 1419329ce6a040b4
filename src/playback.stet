// The rules by which Tab plays kept moves: which move comes next, and what stops it.
import ./deeds { Deed, Obstacle }
import ./heist { Heist }
import ./moves { Move }
import ./security { Catcher }
import ./turns { Paradox }

pub type Trouble =
  | blocked(Obstacle)
  | changed(kept: Deed, now: Deed)
  | paradox(Paradox)
  | caught(Catcher)

// What would go wrong if Tab went on, and in which turn.
pub data Stop { turn: Size, trouble: Trouble, is_loop_back: Bool }

// Returns how many moves are kept for this loop and the later ones, or 0 if the attempt has ended.
pub fn moves_left(heist: Heist, kept: [List<Deed>]) -> Int {
  if heist.status is not :playing | :midnight { return 0 }
  kept[heist.pasts.size..].sum(deeds => deeds.size)
}

// Returns the move that Tab would try next.
pub fn next_move(heist: Heist, kept: [List<Deed>]) -> Move? {
  if moves_left(heist, kept) == 0 { return none }
  if kept[heist.pasts.size].first() is some(deed) {
    return if heist.status is :midnight { none } else { :act(deed.action()) }
  }

  // Tab only makes moves that a player could, and Enter does nothing before a loop's first turn.
  if heist.turn() == 0 { :act(:wait) } else { :loop_back }
}

// Returns why Tab mustn't make the move that leads from `before` to `after`. `kept` is the deed
// that the move stands for, or none if it only leads to the next loop.
pub fn objection(before: Heist, kept: Deed?, after: Heist) -> Stop? {
  if kept is some(deed) {
    (turn, done) = (before.turn() + 1, after.deeds[before.turn()])
    if done != deed {
      trouble: Trouble = if after.bump is some(obstacle) {
        :blocked(obstacle)
      } else {
        :changed(deed, done)
      }

      return Stop { turn, trouble, is_loop_back: false }
    }
  }

  // This can be many turns later, since an escape and a loop back both wait for midnight.
  trouble: Trouble = match after.status {
    :paradox(paradox) => :paradox(paradox)
    :caught(catcher) => :caught(catcher)
    :playing | :midnight | :out_of_time | :won => return none
  }

  Stop { turn: after.turn(), trouble, is_loop_back: kept is none }
}
