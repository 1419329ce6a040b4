import ./fixtures { after, room }
import ./grid { cell }

const vault = room(["aSA$E"])

test "the door can't be passed alone" {
  heist = after(vault, "<>>>>")
  expect heist.now().selves == [cell(1, 0)] and heist.bump == :shut_door(:a)
}

test "an earlier self holds the door, and you escape" {
  heist = after(vault, "</.>>>")
  expect heist.status is :won
  expect heist.pasts == [[Deed.walk(:west)] + List.filled(vault.turns - 1, Deed.wait)]
}

test "the exit is no escape without the prize" {
  expect after(room(["ES$"]), "<").status is :playing
}

test "an earlier self that bumped into a door doesn't go through it later" {
  expect after(vault, ".>/<.").now().selves == [cell(1, 0), cell(0, 0)]
}

test "an escape on the stroke of midnight counts, and a later one doesn't" {
  gallery = Gallery { ..room(["S$E"]), loops: 1, turns: 3 }
  expect after(gallery, ".>>").status is :won
  expect after(gallery, "..>>").status is :out_of_time
}

test "there are only so many loops" {
  gallery = Gallery { ..vault, loops: 2, turns: 2 }
  expect after(gallery, "..").status is :midnight
  expect after(gallery, "../").status is :playing
  expect after(gallery, "///").pasts.size == 1
  expect after(gallery, "/..").status is :out_of_time
}

test "escaping doesn't outrun a paradox" {
  heist = after(room(["S$E"]), ".....>/>>")
  expect heist.status
    is :paradox(Paradox { who: 0, turn: 6, cause: :stopped(_, :item_gone(:prize, 1)), .. })
}

test "nor does looping back, and nothing happens after one" {
  heist = after(room(["Sk"]), "..>/>/")
  expect heist.status is :paradox(Paradox { who: 0, turn: 3, .. }) and heist.pasts.size == 1
  expect after(room(["Sk"]), "..>/>/<./") == heist
}

test "a paradox that's only coming is in the forecast, and isn't called yet" {
  gallery = room(["Sk"])
  heist = after(gallery, "..>/>")
  expect heist.status is :playing and heist.forecast(gallery).status is :paradox(_)
}
