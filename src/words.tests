import ./fixtures { room }
import ./grid { cell }
import ./rounds { Round }

const guarded = Gallery {
  ..room(["S.."]),
  guards: [Round("Otto", cell(1, 0), "z"), Round("Nell", cell(2, 0), "z")],
}

// Returns the words for a paradox of your second self, when you're the fourth.
fn told(cause: turns.Cause) -> Text {
  paradox(guarded, Paradox { who: 1, turn: 3, at: cell(0, 0), cause }, 3)
}

test told {
  :stopped(:walk(:north), :wall)                       => "Self 2 can't walk north, because the way is blocked"
  :stopped(:walk(:east), :shut_door(:b))               => "Self 2 can't walk east, because door B is shut"
  :stopped(:walk(:south), :locked_door)                => "Self 2 can't walk south, because the door is locked, and needs the key"
  :stopped(:walk(:west), :crate_in_way)                => "Self 2 can't walk west, because a crate is in the way"
  :stopped(:push(:east), :crate_gone)                  => "Self 2 can't push the crate east, because the crate has been moved"
  :stopped(:push(:west), :crate_stuck)                 => "Self 2 can't push the crate west, because there's no room behind the crate"
  :stopped(:pick_up(:east, :key), :item_gone(:key, 3)) => "Self 2 can't pick up the key, because you took it first"
  :stopped(:pick_up(:east, :prize), :item_gone(:prize, 2)) => "Self 2 can't pick up the prize, because Self 3 took it first"
  :caught(:guard(1))                                   => "Self 2 is caught by Nell, which never happened"
  :caught(:laser)                                      => "Self 2 is caught by a laser, which never happened"
}

test "a paradox is announced at its own time" {
  broken = Paradox { who: 0, turn: 13, at: cell(0, 0), cause: :caught(:guard(0)) }
  expect announcement(guarded, broken, 1).text
    .starts_with("PARADOX at 11:59:05 (turn 13): Self 1 is caught by Otto")
}

fn told_stop(trouble: playback.Trouble) -> Text {
  stopped(guarded, Stop { turn: 3, trouble, is_loop_back: false }, 3)
    .trim_prefix("Tab stops here, because ")
}

test told_stop {
  :blocked(:wall)                               => "the way would be blocked at turn 3."
  :blocked(:shut_door(:b))                      => "door B would be shut at turn 3."
  :blocked(:locked_door)                        => "the door would be locked at turn 3."
  :blocked(:crate_stuck)                        => "there would be no room behind the crate at turn 3."
  :changed(:walk(:east), :push(:east))          => "the walk at turn 3 would now push the crate east."
  :changed(:push(:east), :walk(:east))          => "the push at turn 3 would now walk east."
  :changed(:pick_up(:west, :key), :walk(:west)) => "the pickup at turn 3 would now walk west."
  :caught(:guard(1))                            => "Nell would catch you at turn 3."
}
