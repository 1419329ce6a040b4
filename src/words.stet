// Puts what happens in the game into words.
import ./attempt { Attempt }
import ./deeds { Deed, Obstacle }
import ./gallery { Gallery }
import ./game { Game }
import ./heist { Heist }
import ./moves { Move }
import ./plan { Circuit, Item }
import ./playback { Stop }
import ./security { Catcher }
import ./turns { Paradox }
import ./world { Who, World }

const seconds_per_turn = 5

// Returns what the museum's clock says after this many turns.
pub fn clock(gallery: Gallery, turn: Size) -> Text {
  seconds = 12 * 3600 - (gallery.turns - turn) * seconds_per_turn
  "{seconds / 3600}:{(seconds / 60 % 60).zero_pad(2)}:{(seconds % 60).zero_pad(2)}"
}

pub fn time(gallery: Gallery, turn: Size) -> Text { "{clock(gallery, turn)} (turn {turn})" }

pub fn letter(circuit: Circuit) -> Text { circuit.name.upper_ascii() }

pub fn earlier_self(who: Who) -> Text { "Self {who + 1}" }

// Says who can't do what, and why.
fn paradox(gallery: Gallery, broken: Paradox, you: Who) -> Text {
  name = earlier_self(broken.who)
  match broken.cause {
    :stopped(done, cause) => "{name} can't {deed(done)}, because {obstacle(cause, you)}"
    :caught(by) => "{name} is caught by {catcher(gallery, by)}, which never happened"
  }
}

fn catcher(gallery: Gallery, by: Catcher) -> Text {
  match by {
    :guard(index) => gallery.guards[index].name
    :laser => "a laser"
  }
}

fn deed(done: Deed) -> Text {
  match done {
    :wait => "wait"
    :whistle => "whistle"
    :walk(direction) => "walk {direction.name}"
    :push(direction) => "push the crate {direction.name}"
    :pick_up(_, item) => "pick up the {item.name}"
  }
}

fn obstacle(cause: Obstacle, you: Who) -> Text {
  match cause {
    :wall => "the way is blocked"
    :shut_door(circuit) => "door {letter(circuit)} is shut"
    :crate_in_way => "a crate is in the way"
    :crate_gone => "the crate has been moved"
    :crate_stuck => "there's no room behind the crate"
    :locked_door => "the door is locked, and needs the key"
    :item_gone(_, holder) =>
      "{if holder == you { "you" } else { earlier_self(holder) }} took it first"
  }
}

// Says what would go wrong if Tab went on, and when.
fn stopped(gallery: Gallery, stop: Stop, you: Who) -> Text {
  at = "at turn {stop.turn}"
  reason = match stop.trouble {
    :blocked(cause) => "{obstacle_ahead(cause)} {at}"
    :changed(kept, now) => "the {deed_name(kept)} {at} would now {deed(now)}"
    :paradox(broken) => "there would be a paradox {at}: {paradox(gallery, broken, you)}"
    :caught(by) => "{catcher(gallery, by)} would catch you {at}"
  }

  "Tab stops {if stop.is_loop_back { "before looping back" } else { "here" }}, because {reason}."
}

table deed_name(done: Deed) -> Str {
  :wait          => "wait"
  :whistle       => "whistle"
  :walk(_)       => "walk"
  :push(_)       => "push"
  :pick_up(_, _) => "pickup"
}

fn obstacle_ahead(cause: Obstacle) -> Text {
  match cause {
    :wall => "the way would be blocked"
    :shut_door(circuit) => "door {letter(circuit)} would be shut"
    :crate_in_way => "a crate would be in the way"
    :crate_gone => "the crate would be gone"
    :crate_stuck => "there would be no room behind the crate"
    :locked_door => "the door would be locked"
    :item_gone(item, _) => "the {item.name} would be gone"
  }
}

pub type Tone = calm | warning | failure | success

pub data Message { tone: Tone, text: Text }

// Returns the message for the turn that's on the screen. `forecast` is how the loop would go on if
// you stood still.
pub fn message(game: Game, forecast: Heist) -> Message {
  spec played = game.attempt.heist
  spec is_present = game.shown_turn() == played.deeds.size

  // A paradox is told on the turn that it happened, with that turn's time, its self and its cause.
  claim if is_present and played.status is :paradox(broken) {
    broken.turn == game.shown_turn()
      and result == announcement(game.attempt.gallery, broken, played.pasts.size)
  }

  // Nothing is shown as lost or won unless it is.
  claim (result.tone is :failure)
    == (is_present and played.status is :paradox(_) | :caught(_) | :out_of_time)
  claim (result.tone is :success) == (is_present and played.status is :won)

  (gallery, heist, turn) = (game.attempt.gallery, game.attempt.heist, game.shown_turn())
  if turn < heist.turn() {
    ago = (heist.turn() - turn).with_noun("turn", "turns")
    return Message { tone: :calm, text: "This was {ago} ago. Press r to rewind to here." }
  }

  if turn == heist.turn() and heist.status is :playing and game.stop is some(stop) {
    return Message { tone: :warning, text: stopped(gallery, stop, heist.now().you()) }
  }

  if heist.status is :playing and forecast.status is :paradox(coming) {
    reason = paradox(gallery, coming, heist.now().you())
    return Message {
      tone: :warning,
      text: "If you stand still until {time(gallery, coming.turn)}, {reason}.",
    }
  }

  if turn > heist.turn() and turn == forecast.turn() and forecast.status is :caught(by) {
    return Message {
      tone: :warning,
      text: "If you stand still, {catcher(gallery, by)} catches you here.",
    }
  }

  if turn > heist.turn() {
    return Message { tone: :calm, text: "This is what will happen if you stand still." }
  }

  status(game.attempt)
}

// Says how the attempt stands, and what the player can do about it.
fn status(attempt: Attempt) -> Message {
  (gallery, heist) = (attempt.gallery, attempt.heist)
  now = time(gallery, heist.turn())
  match heist.status {
    :playing => Message { tone: :calm, text: news(gallery, heist) }
    :midnight => Message { tone: :warning, text: "{midnight(attempt)}. Press Enter to loop back." }
    :out_of_time => ended("{midnight(attempt)}, and the watch has no loops left.")
    :paradox(broken) => announcement(gallery, broken, heist.now().you())
    :caught(by) => ended("CAUGHT by {catcher(gallery, by)} at {now}.")
    :won => Message {
      tone: :success,
      text: "You're out with {gallery.story.prize}, and history holds. Press Enter.",
    }
  }
}

// Midnight is where Tab stops if this loop has kept moves that don't fit in it.
fn midnight(attempt: Attempt) -> Text {
  left = attempt.kept[attempt.heist.pasts.size].size
  if left == 0 { return "Midnight strikes" }
  "Midnight strikes with {left.with_noun("move", "moves")} still kept for this loop"
}

// Returns the message for a solution that's being watched.
pub fn commentary(heist: Heist, next: Move?) -> Message {
  text = match next {
    none => "That's one way to do it. Now it's your turn."
    some(:loop_back) => "Solution: stay here until midnight, and loop back."
    some(:act(_)) =>
      "Solution: loop {heist.pasts.size + 1}. Your own attempt is just as you left it."
  }

  Message { tone: :success, text }
}

fn announcement(gallery: Gallery, broken: Paradox, you: Who) -> Message {
  ended("PARADOX at {time(gallery, broken.turn)}: {paradox(gallery, broken, you)}.")
}

fn ended(reason: Str) -> Message {
  Message { tone: :failure, text: "{reason} Press u to undo, or v for a solution." }
}

fn news(gallery: Gallery, heist: Heist) -> Text {
  you = heist.now().you()
  if heist.bump is some(cause) { return "You lose a turn, because {obstacle(cause, you)}." }
  if heist.deeds.last() is some(:pick_up(_, item)) { return picked_up(item) }
  if commotion(gallery, heist.now()) is some(text) { return text }
  if heist.pasts.find_where(past => past.any(done => done is :pick_up(_, :prize))) is some(who) {
    return "{earlier_self(who)} takes the prize and never gets out, so you can't. Press r to rewind."
  }

  if heist.turn() == 0 and you > 0 {
    return "The watch spins back. {earlier_self(you - 1)} is about to do all that you just did."
  }

  if gallery.plan.tile(heist.now().selves[you]) is :switch(circuit)
      and heist.has_spare_loop(gallery) {
    return "Switch {letter(circuit)} is down. Press Enter to stay here until midnight, and loop back."
  }

  if heist.now().prize_holder == you {
    "Get to the exit."
  } else {
    "Steal {gallery.story.prize} ($$), and get to the exit."
  }
}

// Says who's coming to look, if there has just been an alarm.
fn commotion(gallery: Gallery, world: World) -> Text? {
  if not security.sightings(gallery, world).is_empty() {
    return "A camera sees someone, and radios every guard to come and look."
  }

  if world.whistles.is_empty() { return none }
  var names = List<Text>()
  for index, guard in world.guards {
    if guard.errand is :heading_for(noise) and world.whistles.has(noise) {
      names.push(gallery.guards[index].name)
    }
  }

  if names.is_empty() { return "A whistle echoes, and nobody hears it." }
  "A whistle! {names.join(" and ")} will come to look."
}

table picked_up(item: Item) -> Str {
  :key   => "You pocket the key. Walk into the locked door to open it."
  :prize => "You have the prize! Get to the exit."
}
