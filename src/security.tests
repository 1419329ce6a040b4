import ./fixtures { after, room }
import ./grid { cell }
import ./turns { Paradox }

// The beam runs down the third column.
fn with_laser(rhythm: Str, cut_by: plan.Circuit? = none) -> Gallery {
  laser = Laser { at: cell(2, 0), facing: :south, rhythm, cut_by }
  Gallery { ..room(["###", "aS...", "....."]), lasers: [laser] }
}

test "a beam catches you, and runs as far as a wall" {
  gallery = with_laser("*")
  expect after(gallery, each(">", "v>")).status == :caught(:laser)
  expect beam(gallery.plan, after(gallery, "").now(), gallery.lasers[0]) == [cell(2, 1), cell(2, 2)]
}

test "a beam that blinks can be crossed while it's off" {
  expect after(with_laser("*."), ">>").status is :playing
  expect after(with_laser("*."), each(".>", ">.")).status == :caught(:laser)
}

test "a beam is off only while its switch is pressed" {
  gallery = with_laser("*", :a)
  expect after(gallery, "</>..").status is :playing
  expect after(gallery, "<.>/>..").status == :caught(:laser)
}

test "a paradox is told before your own capture" {
  gallery = Gallery { ..room(["S..."]), guards: [rounds.Round("Otto", cell(3, 0), "E")] }
  expect after(gallery, ">/>w.").status is :paradox(Paradox { who: 0, .. })
}

test "a crate shields the cells behind it from a beam" {
  gallery = Gallery { ..room(["###", "Sx..", "...."]), lasers: with_laser("*").lasers }
  expect after(gallery, ">v>>").status is :playing
  expect after(gallery, ">>").status == :caught(:laser)
}

// The camera is at (0, 2), and looks east for three turns and then at the wall for three.
fn with_camera(middle_row: Str) -> Gallery {
  Gallery {
    ..room(["#...S..............", "#....", middle_row, "#....", "#...."]),
    cameras: [Camera { at: cell(0, 2), sweep: [:east, :west] }],
    guards: [
      rounds.Round("Rudi", cell(9, 0), "E", wears_headphones: true),
      rounds.Round("Otto", cell(18, 0), "z"),
    ],
  }
}

fn view_size(gallery: Gallery, written: Str) -> Int {
  camera_view(gallery.plan, after(gallery, written).now(), gallery.cameras[0]).size
}

test "a camera sees a widening cone as it sweeps, and things cast shadows" {
  expect view_size(with_camera("#...."), each("", "..", "......")) == 1 + 3 + 5
  expect view_size(with_camera("#...."), each("...", ".....")) == 0
  expect view_size(with_camera(each("#.o..", "#.x..")), "") == 1 + 2 + 2
}

test "a camera calls every guard, and catches nobody" {
  heist = after(with_camera("#...."), "<")
  expect heist.status is :playing
  expect heist.now().guards.all(guard => guard.errand == :heading_for(cell(3, 0)))
}

test "a guard in headphones doesn't hear a whistle" {
  expect after(with_camera("#...."), "w").now().guards[0].errand is :on_round
}
