import ./fixtures { after, room }
import ./gallery { Gallery }
import ./grid { cell }
import ./turns { Paradox }

// Returns a room with one guard, who begins at (x, 0).
fn guarded(rows: [Str], x: Int, habit: Str) -> Gallery {
  Gallery { ..room(rows), guards: [Round("Otto", cell(x, 0), habit)] }
}

// Returns the guard's column at the start of the last loop, and after each of its turns.
fn columns(gallery: Gallery, written: Str) -> List<Int> {
  after(gallery, written).frames.map(world => world.guards[0].pose.at.x)
}

test "a guard walks the same round in every loop" {
  gallery = guarded(["S..."], 1, ">>.<<")
  expect columns(gallery, each("......", "./......")) == [1, 2, 3, 3, 2, 1, 2]
}

test "a guard sees five cells ahead" {
  gallery = guarded(["S......."], 7, "W")
  expect after(gallery, ">").status is :playing
  expect after(gallery, ">>").status == :caught(:guard(0))
}

test "nobody is seen in a shelter, behind something, or by a guard who's dozing" {
  expect after(guarded(["S."], 1, "W"), "..").status is :playing
  expect after(guarded([each("S.o.", "S.A.", "S.K.", "S.h.", "S.#.")], 3, "W"), ">.").status
    is :playing
  expect after(guarded(["S..."], 3, "zzW"), ">.").status is :playing
  expect after(guarded(["S..."], 3, "zzW"), ">..").status is :caught(_)
}

test "you can't walk through a guard, even one who's dozing or coming the other way" {
  expect after(guarded(["S.."], 2, "z"), ">>").status is :caught(_)
  expect after(guarded(["S..."], 2, "E<>"), ">>").status is :caught(_)
}

test "a guard waits at a shut door" {
  expect columns(guarded(["aS#.A."], 3, ">><<"), "..<...") == [3, 3, 3, 3, 4, 5, 4]
}

test "a guard's weight presses a switch" {
  expect after(guarded(["SA.#a"], 4, "E"), ".>>").now().selves == [cell(2, 0)]
}

test "it's a paradox if you open a door and an earlier self is seen through it" {
  gallery = guarded(["aS.A."], 4, "W")
  expect after(gallery, ">/.<").status
    is :paradox(Paradox { who: 0, turn: 2, cause: :caught(:guard(0)), .. })
}

test "you can't loop back from a place where you'd be caught before midnight" {
  heist = after(guarded(["S..."], 3, "E...WE"), ">/")
  expect heist.status is :caught(_) and heist.turn() == 5 and heist.pasts.is_empty()
}

test "a guard walks to a whistle, looks each way, and goes back" {
  gallery = guarded(["S...."], 4, "E")
  expect columns(gallery, "w............") == [4, 4, 3, 2, 1, 1, 1, 1, 1, 2, 3, 4, 4, 4]
  facings = after(gallery, "w........").frames[5..9].map(world => world.guards[0].pose.facing.name)
  expect facings.join(" ") == "north east south west"
  expect after(gallery, "w............").now().guards == after(gallery, "").now().guards
}

test "a whistle carries six steps, and wakes a guard" {
  expect after(guarded(["S......"], 6, "z"), "w").now().guards[0].pose.is_dozing == false
  expect after(guarded(["S......."], 7, "z"), "w").now().guards[0].errand is :on_round
}

test "a guard goes around walls, and takes up the round where they left it" {
  gallery = guarded(["S.#..", "#...."], 3, "><")
  expect columns(gallery, "w................")
    == [3, 4, 4, 3, 2, 1, 1, 1, 1, 1, 1, 1, 2, 3, 3, 4, 4, 3]
}

test "it's a paradox if your whistle leads a guard to an earlier self" {
  gallery = guarded(["S....."], 5, "E")
  expect after(gallery, ">/w.").status
    is :paradox(Paradox { who: 0, turn: 2, cause: :caught(:guard(0)), .. })
}
