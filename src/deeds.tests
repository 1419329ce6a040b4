import ./fixtures { after, room }
import ./gallery { Gallery }
import ./grid { cell }
import ./rounds { Round }

fn paradox_in(gallery: Gallery, written: Str) -> (Size, Obstacle)? {
  :paradox(paradox) = after(gallery, written).status else return none
  :stopped(_, cause) = paradox.cause else return none
  (paradox.turn, cause)
}

test "a crate is pushed one cell, and holds a switch down" {
  world = after(room(["Sxa#A"]), ">").now()
  expect world.selves == [cell(1, 0)] and world.crates == [cell(2, 0)]
  expect world.open_doors == [cell(4, 0)]
}

test "a crate only goes onto open floor" {
  heist = after(room([each("Sx#", "Sxx.", "SxA", "SxK", "Sxk", "Sx$", "Sxh", "SxE")]), ">")
  expect heist.bump == :crate_stuck and heist.now().selves == [cell(0, 0)]
  guarded = Gallery { ..room(["Sx."]), guards: [Round("Otto", cell(2, 0), "E")] }
  expect after(guarded, ">").bump == :crate_stuck
}

test "a crate props a door open" {
  expect after(room(["aSxA."]), "<..>/.>....").now().open_doors == [cell(3, 0)]
}

test "a crate stops a guard, and hides you from one" {
  gallery = Gallery { ..room(["S.x.."]), guards: [Round("Otto", cell(4, 0), "<<<>>>")] }
  heist = after(gallery, ">......")
  expect heist.status is :playing and heist.now().guards[0].pose.at == cell(3, 0)
}

test "each way of spoiling an earlier self's crate is a paradox" {
  gallery = room(["Sx..", "...."])
  expect paradox_in(gallery, "...>/><..") == (4, :crate_gone)
  expect paradox_in(gallery, "v>>^/>...") == (4, :crate_in_way)
  expect paradox_in(gallery, "....>/v>>^.") == (5, :crate_stuck)
}

test "it's no paradox if you step out of a crate's way just in time" {
  expect after(room(["Sx..", "...."]), "....>/v>>^v").status is :playing
}

test "nor if you've put the crate back" {
  gallery = room(["S....", "..x..", "....."])
  expect after(gallery, "v>..........>/v>>^>>v<^....").status is :playing
}
