import ./deeds { Deed }
import ./devices { Laser }
import ./fixtures { attempt_after, game_after, pick_gallery, pick_opening, room, written_kept }
import ./gallery { Gallery }
import ./grid { cell }
import ./museum

const corridor = room(["Sk.."])

test "the cursor stops at the start of the loop, and at midnight or a paradox" {
  var game = game_after(corridor, ">>")
  game.scrub(-9)
  expect game.cursor == 0
  game.scrub(2)
  expect game.cursor is none
  game.scrub(99)
  expect game.cursor == 24

  game = game_after(corridor, "....>/>")
  game.scrub(99)
  expect game.cursor == 5
}

test "a move or an undo while scrubbing only returns to the present" {
  var game = game_after(corridor, ">>")
  game.scrub(each(-1, 1))
  game.apply(each(Command.play(:act(:wait)), :undo))
  expect game == game_after(corridor, ">>")
}

test "rewinding goes to the cursor, then the loop's start, then the start of the loop before" {
  var game = game_after(corridor, "../>>>")
  game.scrub(-1)
  for expected in ["../>>", "../", "", ""] {
    game.rewind()
    expect game == game_after(corridor, expected)
  }
}

test "rewinding to the future changes nothing" {
  var game = game_after(corridor, ">>")
  game.scrub(3)
  game.rewind()
  expect game == game_after(corridor, ">>")
}

test "a takeover is at the turn on the screen, and sets the attempt aside" {
  var game = game_after(corridor, "....>/..")
  (turns, expected) = each((-1, "."), (0, ".."), (4, "....>."))
  game.scrub(turns)
  game.take_over(0)
  expect moves.format(game.attempt.moves) == expected and game.cursor is none
  expect game.other == attempt_after(corridor, "....>/..")
}

test "my own loop's number needs a cursor in the past, and a later loop's does nothing" {
  var game = game_after(corridor, "./>>")
  (turns, who) = each((0, 1), (1, 1), (0, 2), (-1, 2), (-1, 3))
  game.scrub(turns)
  before = copy game
  game.take_over(who)
  expect game == before
}

test "the takes swap, and a later takeover replaces the one that was set aside" {
  var game = game_after(corridor, ">>>")
  game.swap_takes()
  expect game == game_after(corridor, ">>>")
  for _ in 0..2 {
    game.scrub(-1)
    game.take_over(0)
  }

  game.swap_takes()
  expect moves.format(game.attempt.moves) == ">>" and written_kept(game.attempt) == ">///"
  game.swap_takes()
  expect moves.format(game.attempt.moves) == ">" and written_kept(game.attempt) == ">>///"
}

test "a win discards the kept moves and the other take, and no loop can be taken over after it" {
  gallery = room(["S$E"])
  var game = game_after(gallery, "./w/")
  game.take_over(1)
  for move in moves.literal(">>") { game.play(move) }
  won = game_after(gallery, "./>>")
  expect game == won
  game.scrub(-3)
  game.take_over(each(0, 1))
  game.return_to_present()
  expect game == won
}

test "Tab, x and t while scrubbing only return to the present" {
  var game = game_after(corridor, ">>>")
  game.scrub(-2)
  game.take_over(0)
  before = copy game
  game.scrub(each(-1, 1))
  game.apply(each(Command.play_kept, :drop_kept, :swap_takes))
  expect game == before
}

test "a solution's moves become mine, and my attempt is set aside with its kept moves" {
  var game = game_after(corridor, ">>>")
  game.scrub(-2)
  game.take_over(0)
  mine = copy game.attempt
  game.scrub(each(-1, 0, 1))
  hint = attempt_after(corridor, each(">", "..w/", "./>"))
  expect game.take_over_solution(hint)
  expect game == Game(hint, mine)
}

test "only the solution's opening moves, with nothing kept, leave the other take alone" {
  (written, is_opening) = each(
    ("", true),
    (">>", true),
    (">>^^>>/>", true),
    (">>.", false),
    (">>/", false),
    ("^^>>", false),
  )
  kept: List<List<Deed>> = each([[], []], [[Deed.whistle], []], [[], [Deed.whistle]])
  mine = Attempt(museum.cloakroom, moves.literal(written), kept)
  other = attempt_after(museum.cloakroom, "w")
  var game = Game(mine, other)
  expect game.take_over_solution(attempt_after(museum.cloakroom, ">>^"))
  expect game.other == if is_opening and kept == [[], []] { other } else { mine }
}

test "a solution isn't taken over before its first move, at its win, or after mine" {
  (mine, hint) = each((".", ""), (".", ">>"), ("", ">>"), (">>", ">"))
  gallery = room(["S$E"])
  var game = game_after(gallery, mine)
  before = copy game
  expect not game.take_over_solution(attempt_after(gallery, hint))
  expect game == before
}

// A small, short gallery in which a retimed move can go wrong in every way.
const workshop = Gallery {
  ..room(["kSx..#", "a.A$E", ".K"]),
  turns: 7,
  lasers: [Laser { at: cell(5, 0), facing: :west, rhythm: "....*" }],
  solution: moves.literal("v</v.>>>"),
}

expect heist.replay(workshop, workshop.solution).status is :won

// A slow model of a take, which replays all of its moves to answer any question.
data ModelTake { made: List<Move> = [], kept: List<List<Deed>> = [[], [], [], []] }

fn ModelTake.now(self) -> Heist { heist.replay(workshop, @made) }

fn ModelTake.take_over(edit self, who: Size, turn: Size) {
  before = @now()
  mine = before.pasts.size
  while @now().pasts.size > who or @now().turn() > turn { _ = @made.pop() }
  while who < mine and @now().turn() < turn { @made.push(:act(:wait)) }
  for index in who..=mine {
    var rest = if index == mine { before.deeds + @kept[mine] } else { copy before.pasts[index] }
    if index == who { rest.remove_range(0, @now().turn()) }
    while rest.last() is some(:wait) { _ = rest.pop() }
    @kept[index] = rest
  }
}

fn ModelTake.play_kept(edit self) {
  while @now().status is :playing | :midnight {
    before = @now()
    mine = before.pasts.size
    var trial = copy self
    if @kept[mine].first() is some(deed) {
      if before.status is :midnight { return }
      trial.made.push(:act(deed.action()))
      trial.kept[mine].remove(0)
      if trial.now().deeds[before.turn()] != deed { return }
    } else if @kept[mine + 1..].any(deeds => not deeds.is_empty()) {
      trial.made += moves.literal(if before.turn() == 0 { "./" } else { "/" })
    } else {
      return
    }

    if trial.now().status is :caught(_) | :paradox(_) { return }
    self = trial
  }
}

// A takeover comes with the scrubbing that leads to it, since few random keys would make one.
type Step =
  | play(Move)
  | take_over(who: u8, turn: u8)
  | take_over_solution(count: u8)
  | play_kept
  | drop_kept
  | swap_takes
  | undo

type Steps = List<Step> where it.size <= 40

const openings = ["", "<vv/.>>", "v</.v>>", ">>/<v/w.>", "../>/./w", "v</v.>>"]

test "takes and kept moves agree with a slow model" (opening: u8, steps: Steps) {
  var game = game_after(workshop, openings[Int(opening) % openings.size])
  var model = ModelTake { made: game.attempt.moves }, other: ModelTake? = none
  for step in steps {
    now = model.now()
    mine = now.pasts.size
    match step {
      :play(move) => {
        game.apply(:play(move))
        if now.allows(workshop, move) and (move is :act(_) or now.turn() > 0) {
          model.made.push(move)
        }
      }
      :take_over(number, wanted) => {
        who = Int(number) % 4
        game.apply(:scrub(Int(wanted) % 8 - now.turn()))
        turn = game.shown_turn()
        game.apply(:take_over(who))
        game.apply(:return_to_present)
        if now.status is not :won and (who < mine or (who == mine and turn < now.turn())) {
          other = model
          model.take_over(who, turn)
        }
      }
      :take_over_solution(wanted) => {
        count = Int(wanted) % (workshop.solution.size + 1)
        _ = game.take_over_solution(Attempt(workshop, workshop.solution[..count]))
        if now.status is not :won and 0 < count < workshop.solution.size {
          left = replace(edit model, ModelTake { made: workshop.solution[..count] })
          hints = List.filled_by(workshop.solution.size, size => ModelTake {
            made: workshop.solution[..size],
          })

          if other is none or not hints.has(left) { other = left }
        }
      }
      :play_kept => {
        game.apply(:play_kept)
        model.play_kept()
      }
      :drop_kept => {
        game.apply(:drop_kept)
        if not model.kept[mine].is_empty() { model.kept[mine].remove(0) }
      }
      :swap_takes => {
        game.apply(:swap_takes)
        if copy other is some(aside) { other = replace(edit model, aside) }
      }
      :undo => {
        game.apply(:undo)
        _ = model.made.pop()
      }
    }

    if model.now().status is :won { (model, other) = (ModelTake { made: model.made }, none) }
    expect as_model(game.attempt) == model and game.other.map(aside => as_model(aside)) == other
  }
}

fn as_model(attempt: Attempt) -> ModelTake { ModelTake { made: attempt.moves, kept: attempt.kept } }

// Takes over a loop and presses Tab, with no change in between.
fn check_repeats(before: Attempt, number: u8, wanted: u8) {
  var game = Game(before)
  game.scrub(Int(wanted) % (before.gallery.turns + 1) - before.heist.turn())
  mine = before.heist.pasts.size
  (taken, turn) = (Int(number) % (mine + 1), game.shown_turn())
  if before.heist.status is :won or (taken == mine and turn >= before.heist.turn()) { return }

  game.take_over(taken)
  expect game.other == before and game.attempt.heist.pasts == before.heist.pasts[..taken]
  expect taken == mine or game.attempt.heist.deeds == before.heist.pasts[taken][..turn]
  game.play_kept()
  expect game.attempt.heist.status is not :caught(_) | :paradox(_)

  // Only the last thing that I did can have failed, and then it's still kept.
  (after, left) = (game.attempt.heist, game.attempt.kept[mine])
  expect game.attempt.kept.sum(deeds => deeds.size) == left.size <= 1
  expect left.is_empty() or before.heist.status is :caught(_) | :paradox(_)

  var repeated = after.pasts + [after.deeds]
  repeated.grow_to(mine + 1, [])
  repeated[mine] += left
  for who, deeds in before.heist.pasts + [before.heist.deeds] {
    expect until_midnight(before.gallery, repeated[who]) == until_midnight(before.gallery, deeds)
  }
}

fn until_midnight(gallery: Gallery, deeds: [Deed]) -> List<Deed> {
  deeds + List.filled(gallery.turns - deeds.size, Deed.wait)
}

test "with no change, Tab repeats every loop's deeds" (made: List<Move>, number: u8, turn: u8) {
  check_repeats(Attempt(workshop, made), number, turn)
}

test "with no change, Tab repeats a detour from any gallery's solution" (
  index: u8,
  followed: u8,
  strayed: List<Move>,
  number: u8,
  turn: u8,
) {
  gallery = pick_gallery(index)
  start = pick_opening(gallery, followed)
  check_repeats(Attempt(gallery, start + strayed), number, turn)
}

test "however many times in a row I take over the solution, t brings back my own attempt" (
  index: u8,
  made: List<Move>,
  rewound: u8,
  choices: List<u8>,
) {
  // No solution begins with a whistle, so the attempt is my own even if that's only a kept move.
  gallery = pick_gallery(index)
  var game = Game(Attempt(gallery, moves.literal("w") + made))
  game.scrub(-(Int(rewound) % 4))
  game.take_over(0)
  mine = copy game.attempt
  if mine.heist.status is :won { return }

  for choice in choices {
    opening = pick_opening(gallery, choice, min_moves: 1)
    expect game.take_over_solution(Attempt(gallery, opening))
    var swapped = copy game
    swapped.swap_takes()
    expect game.attempt.moves == opening and swapped.attempt == mine
  }
}
