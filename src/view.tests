import json
import ./attempt { Attempt }
import ./devices { Laser }
import ./fixtures { every_key, keys_for, pick_gallery, pick_opening, room, written_kept }
import ./gallery { Gallery }
import ./game { Game }
import ./grid { cell }
import ./moves
import ./museum
import ./progress { Progress }

// ## Helpers: keys

const home = "\x1b[H"
const end = "\x1b[F"
const right = "\x1b[C"
const left = "\x1b[D"

// Unlike some of `every_key`, these never leave the gallery.
const playing_keys = [
  "h",
  "j",
  "k",
  "l",
  " ",
  "w",
  "\r",
  "u",
  "r",
  "[",
  "]",
  "\{",
  "1",
  "2",
  "t",
  "x",
  "\t",
]

// Returns the keys that show this many of the solution's moves, and leave it paused.
fn watch_keys(count: Size) -> Text { "v" + "]".repeat(count) }

// ## Helpers: opening a gallery

// Returns the program as it enters a gallery with these moves saved. With none, the briefing is
// open.
fn entered(gallery: Gallery, made: [moves.Move] = []) -> App {
  var app = App(Progress())
  app.begin(Game(Attempt(gallery, made)))
  app
}

// Returns the same, with any briefing closed.
fn at_play(gallery: Gallery, made: [moves.Move] = []) -> App {
  var app = entered(gallery, made)
  app.page = none
  app
}

// Returns the program in a gallery, after these moves have been typed.
fn playing(gallery: Gallery, written: Str) -> App {
  var app = entered(gallery)
  _ = press(edit app, "\r" + keys_for(moves.literal(written)))
  app
}

// In the Gem Room, Self 1 leaves its switch too early, and a laser catches you at turn 15.
const too_early = "^^^.........vvvvvv/>>>>..>>.>>..>>"

// ## Helpers: typing, and reading the result

// Types the keys, and returns the text on the screen.
fn press(edit app: App, keys: Str, size: (Int, Int) = (80, 24)) -> Text {
  var session = ui.Session.new(size)
  _ = render(edit session, edit app)
  session.send_keys(keys)
  render(edit session, edit app)
}

fn render(edit session: ui.Session, edit app: App) -> Text {
  session.render((edit provider) => with ui.View = edit provider { show(edit app) }).text()
}

fn screen_after(gallery: Gallery, keys: Str, size: (Int, Int) = (80, 24)) -> Text {
  var app = at_play(gallery)
  press(edit app, keys, size)
}

// Types the keys, and returns where that leaves the player and what's kept for each loop.
fn place_after(edit app: App, keys: Str) -> Text {
  _ = press(edit app, keys)
  attempt = app.game?.attempt else panic("the gallery was left")
  "loop {attempt.heist.pasts.size + 1}, turn {attempt.heist.turn()}, {written_kept(attempt)}"
}

fn moves_after(edit app: App, keys: Str) -> Text {
  _ = press(edit app, keys)
  moves.format(app.game?.attempt.moves else panic("the gallery was left"))
}

// Returns the marks on the timeline that has this name.
fn timeline(screen: Str, name: Str) -> Text {
  line = screen.lines().first_where(row => row.starts_with(" {name} ") and row.contains("│"))
  (line?.cut_text("│").1 else "").replace(" ", "")
}

// Returns the screen's words as one line, however they were wrapped.
fn unwrapped(screen: Str) -> Text { screen.words().list().join(" ") }

// ## The screen

test "the floor plan fills the terminal" {
  screen = screen_after(museum.cloakroom, "")
  expect screen.contains("█".repeat(80))
  expect screen.contains(each("The Cloakroom", "11:58:00", "@", "EXIT", "<$$>", "▒AA▒"))
}

test "guards are drawn with their sight lines" {
  expect screen_after(museum.portraits, " ").contains("·".repeat(20) + "Otto")
}

test "each self has a timeline" {
  screen = screen_after(room(["S.ka"]), "l ll\rl")
  expect timeline(screen, "Self 1") == "→·k" + "A".repeat(21)
  expect timeline(screen, "You") == "→"
}

test "the cursor doesn't garble a time on the ruler" {
  expect screen_after(museum.cloakroom, " ".repeat(9)).contains("11:59╷")
  expect not screen_after(museum.cloakroom, " ".repeat(11)).contains("11:▼")
}

test "a terminal that's too small is told so" {
  expect screen_after(museum.cloakroom, "", each((79, 24), (80, 16))).contains("at least 80 by 17")
}

test "any keys at any size leave a screen to look at" (
  index: u8,
  keys: List<u8>,
  columns: u8,
  rows: u8,
) {
  gallery = pick_gallery(index)
  var app = entered(gallery, gallery.solution.first_items(Int(index) / 2))
  size = (70 + Int(columns) / 2, 15 + Int(rows) / 4)
  for key in keys.first_items(12) {
    expect not press(edit app, every_key[Int(key) % every_key.size], size).is_blank()
  }
}

// ## The lobby and the pages

test "a gallery is locked until the one before it is cleared" {
  var app = App(Progress())
  _ = press(edit app, "\x1b[B\r")
  expect app.selected == 1 and app.game is none
}

test "an attempt is still there after a visit to the lobby" {
  var app = App(Progress())
  before = press(edit app, "\r\rlll")
  expect press(edit app, "\x1b").contains("under way")
  expect press(edit app, "\r") == before
}

test "the whole museum can be played through from the lobby" {
  set_time_limit(120s)
  var app = App(Progress())
  expect press(edit app, "").contains("locked")
  _ = press(edit app, "\r")
  for gallery in museum.galleries {
    expect press(edit app, "").contains("You have {gallery.loops} loops")
    expect press(edit app, "\r" + keys_for(gallery.solution)).contains("history holds")
    expect press(edit app, "\r").contains(gallery.story.epilogue.first_bytes(30))
    _ = press(edit app, "\r")
  }

  expect press(edit app, "").count("★") == museum.galleries.size
}

test "help lists the keys, and a key that's pressed there takes no turn" {
  expect screen_after(room(["S."]), "?").contains(each("watch a solution", "stand still."))
  expect screen_after(room(["S."]), "?l\r") == screen_after(room(["S."]), "")
}

test "the help and the Gem Room's briefing teach taking over, and fit the smallest screen" {
  help = unwrapped(screen_after(museum.gems, "?", (80, 17)))
  expect help.contains(
    each("1 to 4 take over", "Tab play", "x drop", "t swap", "stand still.", "go on")
  )
  briefing = screen_after(museum.gems, "b", (80, 17))
  expect briefing.contains(each("take over", "Tab", "the ruby bearings.", "go on"))
}

// ## Moves and their messages

test "each key takes one turn" {
  expect screen_after(room(["S."]), "{right}{left}l .").contains("11:58:25 (turn 5)")
  expect screen_after(room(["SA"]), "l").contains("You lose a turn, because door A is shut")
}

test "a second Enter doesn't waste a loop" {
  expect screen_after(room(["S."]), "l\r\r").contains("Loop 2 of 4")
}

test "you're told if an earlier self has made the prize impossible to steal" {
  expect screen_after(room(["S$.E"]), "l\r").contains("Self 1 takes the prize and never gets out")
}

test "a whistle's message says who's coming, or that nobody is" {
  expect screen_after(museum.cloakroom, "w").contains("A whistle echoes, and nobody hears it.")
  var app = playing(museum.armor, ">>^^^>>>>w")
  expect press(edit app, "").contains("A whistle! Bram will come to look.")
}

test "a switch's message suggests looping back, and the next loop's says what will happen" {
  var app = playing(museum.cloakroom, "w>>^^>>")
  expect press(edit app, "")
    .contains("Switch A is down. Press Enter to stay here until midnight, and loop back.")
  expect place_after(edit app, "\r") == "loop 2, turn 0, /"
  expect press(edit app, "")
    .contains("The watch spins back. Self 1 is about to do all that you just did.")
}

test "the key's message says what it's for" {
  var app = playing(museum.portraits, "..^^^<")
  expect press(edit app, "").contains("You pocket the key. Walk into the locked door to open it.")
}

test "a camera's message says that it calls the guards, and End shows who will catch me" {
  var app = playing(museum.tomb, "vv<<")
  expect press(edit app, "")
    .contains("A camera sees someone, and radios every guard to come and look.")
  screen = press(edit app, keys_for(moves.literal(">>^^^^<<>>>>>")) + end)
  expect screen.contains("(turn 21)")
  expect screen.contains("If you stand still, Rudi catches you here.")
}

// ## Scrubbing and undoing

test "scrubbing shows the past and the future" {
  gallery = room(["S.k"])
  expect screen_after(gallery, "ll").contains("/@┐\\")
    and not screen_after(gallery, "ll").contains("o─┬┐")
  expect screen_after(gallery, "ll[").contains(each("o─┬┐", "(turn 1)", "This was 1 turn ago"))
  expect screen_after(gallery, "ll\r]]").contains(each("/1┐\\", "(turn 2)", "if you stand still"))
  expect screen_after(gallery, "ll[r") == screen_after(gallery, "l")
}

test "the braces scrub six turns, and Esc returns to the present and then to the lobby" {
  var app = playing(museum.cloakroom, "........")
  for (key, turn) in [("\{", 2), ("\{", 0), ("}", 6), ("}", 12), ("\x1b", 8)] {
    expect press(edit app, key).contains("(turn {turn})")
  }

  expect press(edit app, "\x1b").contains("break in") and app.game is none
}

test "Backspace undoes whether it's sent as byte 8 or as byte 127, and h still steps west" {
  var app = playing(museum.cloakroom, ">>>")
  for (key, expected) in [("\x08", ">>"), ("\x7f", ">"), ("h", "><")] {
    expect moves_after(edit app, key) == expected
  }
}

test "after any keys, either code for Backspace does just what u does" (keys: List<u8>) {
  var app = playing(museum.cloakroom, ">>/>")
  for key in keys.first_items(6) { _ = press(edit app, every_key[Int(key) % every_key.size]) }
  var with_u = copy app
  screen = press(edit with_u, "u")
  for backspace in ["\x08", "\x7f"] {
    var with_backspace = copy app
    expect press(edit with_backspace, backspace) == screen and with_backspace == with_u
  }
}

// ## Paradoxes

test "a paradox says who, when and why, and can be undone" {
  expect screen_after(room(["Sk"]), " l\rl ")
    .contains("PARADOX at 11:58:10 (turn 2): Self 1 can't pick up the key, because you took")
  expect not screen_after(room(["Sk"]), " l\rl u").contains("PARADOX")
}

test "a paradox names the guard who catches an earlier self" {
  // You set off the north camera, and Rudi's way there is past the switch that Self 1 is on.
  screen = screen_after(museum.tomb, "kklll\rkkhhlljj   ")
  expect screen.contains("PARADOX at 11:57:45 (turn 9): Self 1 is caught by Rudi")
}

test "the longest paradox is told in full on the smallest screen" {
  screen = screen_after(room(["Sx..", "...."]), " ".repeat(20) + "l\rjllk\r", (80, 17))
  expect unwrapped(screen).contains(
    "PARADOX at 11:59:45 (turn 21): Self 1 can't push the crate east, because there's no room "
      + "behind the crate. Press u to undo, or v for a solution."
  )
}

test "a paradox is drawn on its own turn and no other" {
  // You step off the stand again, so as not to hide the mark on it.
  gallery = room(["Sk"])
  expect screen_after(gallery, " l\rlh").contains(each("(xx)", "!!!!"))
  expect not screen_after(gallery, " l\rlh[").contains(each("(xx)", "!!!!", "PARADOX"))

  // One that's coming is drawn only when the cursor reaches it.
  expect not screen_after(gallery, "  l\rl]").contains("(xx)")
  expect screen_after(gallery, "  l\rl]]").contains("(xx)")
}

test "a paradox that's coming is marked on its self's timeline" {
  screen = screen_after(room(["Sk"]), "   l\rl")
  expect timeline(screen, "Self 1").starts_with("···X·")
  expect screen.contains("If you stand still until 11:58:20 (turn 4), Self 1 can't pick up the key")
  expect not screen.contains("PARADOX")
}

// ## Taking over a loop

test "a number takes over its loop, and t brings back the attempt" {
  gallery = room(["S.."])
  played = "l\rl\rl\rll["
  number = each(1..5)
  expect screen_after(gallery, "{played}{number}").contains("Loop {number} of 4   11:58:05")
  expect screen_after(gallery, "{played}{number}t") == screen_after(gallery, "{played}]")
}

test "an earlier self is retimed, and the later loop is replayed" {
  var app = playing(museum.gems, too_early)
  expect press(edit app, "").contains("CAUGHT by a laser at 11:58:15 (turn 15)")
  expect place_after(edit app, "{home}]]]]]1") == "loop 1, turn 5, .......vvvvvv/>>>>..>>.>>..>>"
  expect app.game?.attempt.heist.now().selves == [cell(1, 0)]
  expect place_after(edit app, "   \t") == "loop 2, turn 15, /"
  expect app.game?.attempt.heist.status == :playing
  won = press(edit app, "lllllll")
  expect won.contains("history holds") and app.progress.best("gems") == 2
  expect press(edit app, "t") == won
}

test "waits are dropped from my own loop" {
  var app = playing(museum.cloakroom, ">>..^^")
  before = copy app
  for key in ["1", "2", "\t", "x", "t"] {
    _ = press(edit app, key)
    expect app == before
  }

  expect place_after(edit app, "{home}]]1") == "loop 1, turn 2, ..^^/"
  expect place_after(edit app, "[x") == "loop 1, turn 2, ..^^/" and app.game?.cursor is none
  expect moves_after(edit app, "xx\t") == ">>^^"
  expect moves_after(edit app, "t") == ">>..^^"
}

test "a second takeover mends what the first one broke" {
  var app = playing(museum.clock_tower, ">><^^^<</..>>>>/>")
  expect place_after(edit app, "{home}1   \t") == "loop 2, turn 3, />>>/>/"
  expect press(edit app, "").contains("the walk at turn 4 would now pick up the key")
  expect place_after(edit app, "{home}]1") == "loop 1, turn 1, ..>><^^^<</..>>>>/>/"
  expect moves_after(edit app, "xx\t") == ".>><^^^<</..>>>>/>"
  expect place_after(edit app, "t") == "loop 2, turn 3, />>>/>/"
}

test "Enter passes over the moves that midnight left kept, and u comes back to them" {
  var app = playing(museum.cloakroom, ">>^^>>/>>>")
  expect place_after(edit app, "{home}1{" ".repeat(20)}\t") == "loop 1, turn 24, >>/>>>"
  expect press(edit app, "").contains("Midnight strikes with 2 moves still kept for this loop")
  expect place_after(edit app, "\r") == "loop 2, turn 0, >>/>>>"
  expect place_after(edit app, "u") == "loop 1, turn 24, >>/>>>"
  expect place_after(edit app, "\r\t") == "loop 2, turn 3, >>/"
}

test "kept moves are on my row after the present and on the later rows, and not on the floor" {
  gallery = room(["S.k"])
  screen = screen_after(gallery, "ll h\r \rwl{home}]1")
  expect timeline(screen, "You") == "→>.<" and timeline(screen, "Loop 3") == "w>"
  expect screen.count("Spare") == 2

  // Nor are they in the forecast, in which the key is still on its stand.
  expect screen_after(gallery, "ll h\r \rwl{home}]1{end}").contains("o─┬┐")
}

test "kept moves are drawn as far as midnight" {
  gallery = Gallery { ..room(["S."]), turns: 4 }
  expect timeline(screen_after(gallery, "lhlh{home}1  "), "You") == "··><"
}

test "an X is drawn over a kept move" {
  laser = Laser { at: cell(2, 0), facing: :west, rhythm: "...*" }
  gallery = Gallery { ..room(["S.#"]), lasers: [laser] }
  expect timeline(screen_after(gallery, "www{home}1l"), "You") == "→wXw"
}

// ## Tab

test "the screen says so while Tab has moves to play, and only then" {
  (gallery, taken) = (room(["Sk"]), "w\rww{home}1")
  expect screen_after(gallery, taken + each("", "]")).contains("Tab: 3 moves to play")
  expect screen_after(gallery, taken + " \rx").contains("Tab: 1 move to play")

  // They've been played, or passed over, or the attempt has ended.
  expect not screen_after(gallery, taken + each("t", "\t", " \r \r", " l\rl ")).contains("Tab")
}

test "Tab stops short of the capture, which is still in the other take" {
  var app = playing(museum.gems, too_early)
  expect place_after(edit app, "{home}]]]]]1\t") == "loop 2, turn 14, />"
  stopped = press(edit app, "")
  expect stopped.contains("a laser would catch you at turn 15")
  expect press(edit app, "\t") == stopped
  expect press(edit app, "t").contains("CAUGHT by a laser at 11:58:15 (turn 15)")
  expect place_after(edit app, "t") == "loop 2, turn 14, />"
}

test "Tab waits for a door that now opens later" {
  var app = playing(museum.cloakroom, ">>^^>>/" + ">".repeat(16))
  expect place_after(edit app, "{home}1    \t") == "loop 2, turn 7, />>>>>>>>>"
  expect press(edit app, "").contains("door A would be shut at turn 8")
  expect place_after(edit app, "  \t") == "loop 2, turn 9, />>>>>>>>>"
  expect press(edit app, "").contains("door A would be shut at turn 10")
  expect place_after(edit app, " \t") == "loop 2, turn 19, /"
  expect press(edit app, "l").contains("history holds")
}

test "Tab's reason is shown in the present, until the attempt changes" {
  (gallery, stopped) = (room(["S."]), "l{home}1l\t")
  reason = "Tab stops here, because the way would be blocked at turn 2."
  expect screen_after(gallery, stopped + each("", "\t", "[]", "4")).contains(reason)
  expect not screen_after(gallery, stopped + each("[", "]", "h", "u", "x", "t")).contains(reason)
}

test "Tab's reason comes before the forecast's warning, and fits the smallest screen" {
  keys = " ".repeat(20) + "l\rw\rw{home}2jllk\t"
  expect unwrapped(screen_after(room(["Sx..", "...."]), keys, (80, 17))).contains(
    "Tab stops before looping back, because there would be a paradox at turn 21: Self 1 can't "
      + "push the crate east, because there's no room behind the crate."
  )
}

test "Tab says that it has stopped at midnight, even in the last loop" {
  gallery = Gallery { ..room(["S."]), loops: 1, turns: 3 }
  expect unwrapped(screen_after(gallery, "lhl{home}1 \t"))
    .contains("Midnight strikes with 1 move still kept for this loop, and the watch has no loops")
}

test "a win that Tab reaches counts like any other" {
  var app = App(Progress())
  solution = keys_for(museum.cloakroom.solution)
  _ = press(edit app, "\r\r" + solution.first_bytes(solution.size - 1) + "[2l")
  expect press(edit app, "\t").contains("history holds")
  expect app.unsaved.best("cloakroom") == 2 and not app.unsaved.is_under_way("cloakroom")
}

// ## Watching a solution

test "each solution plays by itself to a win, and leaves the attempt and the progress alone" {
  gallery = museum.galleries[each(0..museum.galleries.size)]
  var app = entered(gallery), session = ui.Session.new((80, 24))
  _ = press(edit app, "\rl")
  before = copy app

  session.send_keys("v")
  _ = render(edit session, edit app)
  for _ in gallery.solution {
    session.advance(2s)
    _ = render(edit session, edit app)
  }

  expect app.demo?.game.attempt.heist.status == :won
  _ = press(edit app, "\x1b")
  expect app == before
}

test "a solution can be paused and stepped through" {
  var app = App(Progress()), session = ui.Session.new((80, 24))
  session.send_keys("\r\rv]]][")
  _ = render(edit session, edit app)
  session.advance(10s)
  expect render(edit session, edit app).contains("(turn 2)")
}

test "Space pauses a solution and plays it on, the arrows step, and v returns to my attempt" {
  var app = playing(museum.cloakroom, ">>..^^"), session = ui.Session.new((80, 24))
  mine = press(edit app, "")
  session.send_keys("v ")
  _ = render(edit session, edit app)
  session.advance(1s)
  expect render(edit session, edit app).contains("(turn 0)")
  session.send_keys(right.repeat(3) + left)
  expect render(edit session, edit app).contains("(turn 2)")

  session.send_keys(" ")
  _ = render(edit session, edit app)
  for _ in museum.cloakroom.solution {
    session.advance(2s)
    _ = render(edit session, edit app)
  }

  expect render(edit session, edit app).contains("That's one way to do it. Now it's your turn.")
  expect press(edit app, "v") == mine and mine.contains("(turn 6)")
}

test "the keys under a solution include Enter, and fit the smallest screen" {
  (keys, space) = each(("v", "pause"), ("v]", "play"))
  expect unwrapped(screen_after(museum.clock_tower, keys, (80, 17)))
    .ends_with("Space {space} ← → step Enter take over Esc back to your attempt")
}

test "the keys for taking over do nothing while a solution is watched" {
  var app = App(Progress())
  _ = press(edit app, "\r\rl\rll[1v]]]]]]]]")
  before = copy app
  _ = press(edit app, each("1", "2", "\t", "x", "t"))
  expect app == before
}

// ## Taking over a solution

test "I take over a solution, and go on to a win that counts" {
  var app = playing(museum.cloakroom, ">>..^^")
  expect place_after(edit app, watch_keys(7) + "\r") == "loop 2, turn 0, /"
  expect moves_after(edit app, "") == ">>^^>>/" and app.progress.best("cloakroom") is none
  before = copy app
  _ = press(edit app, "\t")
  expect app == before
  expect press(edit app, "l".repeat(17)).contains("history holds")
  expect press(edit app, "\x1b").contains("★ 2 loops")
}

test "a solution that's taken over looks as if I'd typed it, and t brings back any attempt" (
  index: u8,
  choice: u8,
  mine: List<moves.Move>,
) {
  gallery = pick_gallery(index)
  count = pick_opening(gallery, choice, min_moves: 1).size
  var app = at_play(gallery, mine)

  // This leaves most attempts with kept moves, another take and a cursor.
  _ = press(edit app, "[[1]")
  before = copy app.game else panic("the gallery was left")
  if before.attempt.heist.status is :won { return }
  opening = Attempt(gallery, gallery.solution.first_items(before.attempt.moves.size))
  aside = if before.attempt == opening { before.other else opening } else { before.attempt }

  by_hand = screen_after(gallery, keys_for(gallery.solution[..count]))
  expect press(edit app, watch_keys(count) + "\r") == by_hand
  expect press(edit app, "\t") == by_hand
  expect app.unsaved.resume(gallery) == app.game and not app.progress.has_win()
  _ = press(edit app, "t")
  expect app.game?.attempt == aside
}

test "a solution that's taken over in its pause before looping back goes no further" {
  var app = playing(museum.cloakroom, ">>..^^"), session = ui.Session.new((80, 24))
  session.send_keys("v")
  _ = render(edit session, edit app)
  for _ in 0..6 {
    session.advance(300ms)
    _ = render(edit session, edit app)
  }

  expect render(edit session, edit app).contains("stay here until midnight, and loop back")

  // With the last two, the loop back has fallen due, but hasn't been drawn.
  session.advance(each(1us, 1499ms, 1500ms, 5s))
  session.send_keys("\r")
  taken = render(edit session, edit app)
  session.advance(1h)
  expect render(edit session, edit app) == taken
  expect place_after(edit app, "") == "loop 1, turn 6, /"
  for (key, expected) in [("", ">>^^>>"), ("u", ">>^^>"), ("t", ">>..^^"), ("t", ">>^^>")] {
    expect moves_after(edit app, key) == expected
  }
}

test "Enter does nothing before a solution's first move, or after its last" {
  var app = playing(museum.cloakroom, ">>..^^")
  before = copy app
  _ = press(edit app, each("v", watch_keys(2) + "[[", watch_keys(24)))
  watching = copy app
  _ = press(edit app, "\r")
  expect app == watching and app.demo is not none
  for key in ["\x1b", "t"] {
    _ = press(edit app, key)
    expect app == before
  }
}

test "Enter doesn't take over a solution once my own attempt has won" {
  var app = playing(museum.cloakroom, ">>^^>>/" + ">".repeat(17))
  won = press(edit app, "")
  _ = press(edit app, watch_keys(3))
  watching = copy app
  _ = press(edit app, "\r")
  expect app == watching and app.demo is not none
  expect press(edit app, "\x1b") == won and won.contains("history holds")
}

test "an earlier self of a solution that I've taken over can be taken over in turn" {
  var app = playing(museum.clock_tower, "")
  expect place_after(edit app, watch_keys(80) + "[[[\r") == "loop 4, turn 0, ///"
  expect moves_after(edit app, "2") == ">><^^^<</"
  expect place_after(edit app, "\t") == "loop 3, turn 40, ///"
}

test "taking over a solution ends the watching, even if both takes already have its moves" {
  mine = each("w", ">>")
  var app = playing(museum.cloakroom, mine)
  for _ in 0..3 {
    expect moves_after(edit app, watch_keys(2) + "\r") == ">>" and app.demo is none
  }

  expect moves_after(edit app, "t") == mine
}

test "asking for a longer hint leaves my own attempt as the other take" {
  var app = playing(museum.cloakroom, ">>..^^")
  expect moves_after(edit app, "{watch_keys(2)}\r{watch_keys(4)}\r") == ">>^^"
  expect moves_after(edit app, "t") == ">>..^^"
}

test "a hint is set aside if I've added to it, or have no other take" {
  var added = playing(museum.cloakroom, ">>..^^"), alone = playing(museum.cloakroom, ">>")
  expect moves_after(edit added, "{watch_keys(2)}\r {watch_keys(4)}\rt") == ">>."
  expect moves_after(edit alone, "{watch_keys(4)}\rt") == ">>"
}

// ## Saving and quitting

test "after any play, what's waiting to be saved reads back as the attempt or its win" (
  keys: List<u8>,
) {
  gallery = room(["kS$E", "a.K."])
  var app = at_play(gallery)
  for key in keys.first_items(12) {
    _ = press(edit app, playing_keys[Int(key) % playing_keys.size])
    shown = app.game else panic("the gallery was left")
    saved = json.decode_saved<Progress>(json.encode(app.unsaved))
    if shown.attempt.heist.status is :won {
      expect saved.best(gallery.id) == shown.attempt.heist.pasts.size + 1
      return
    }

    expect saved.resume(gallery) == Game(shown.attempt, shown.other)
  }
}

test "a win is kept if it's undone or rewound before it's saved" {
  var app = App(Progress())
  _ = press(edit app, "\r\r" + keys_for(museum.cloakroom.solution) + each("u", "r", "[[r"))
  expect app.game?.attempt.heist.status == :playing
  expect app.unsaved.best("cloakroom") == 2 and app.is_open(1)
}

test "the question before quitting fits the smallest screen, however long the path is" {
  var app = playing(museum.cloakroom, ">>")
  path = each("folder/", "a long name ", "美術館/").repeat(each(1, 8, 500)) + "progress.json"
  app.mark_save_failed("\"{path}\": no such file or folder")
  app.open_quit_question()
  screen = press(edit app, "", (80, 17))
  for part in [
    "can't be saved",
    "no such file or folder",
    "q again to quit, and lose",
    "goes back.",
  ] {
    expect screen.contains(part)
  }
}
