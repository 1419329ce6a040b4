// Draws the floor plan, and everyone on it.
import extra/tui { Color, Frame }
import ./board { Board, Sprite }
import ./devices { Camera, Laser }
import ./gallery { Gallery }
import ./grid { Cell, Direction }
import ./guards { Guard }
import ./heist { Status }
import ./palette
import ./plan { Circuit, Item, Plan }
import ./rounds { Round }
import ./security
import ./turns { Paradox }
import ./words
import ./world { Who, World }

// `status` is how the attempt stands at the moment that `world` shows. Each layer is drawn over the
// ones before it.
pub fn draw(edit area: Frame, gallery: Gallery, world: World, status: Status) {
  var board = Board(area.columns, area.rows)
  for at in plan.cells { draw_floor(edit board, world, at) }
  for camera in gallery.cameras { draw_camera_view(edit board, gallery.plan, world, camera) }
  for guard in world.guards { draw_attention(edit board, gallery.plan, world, guard) }
  for laser in gallery.lasers { draw_beam(edit board, gallery.plan, world, laser) }
  if status is :paradox(Paradox { at, cause: :stopped(deed, _), .. }) {
    board.fill(deed.destination(at), "!", palette.paper, palette.alarm)
  }

  for at in plan.cells { draw_tile(edit board, gallery.plan, world, at) }
  for at in world.crates { draw_crate(edit board, gallery.plan, at) }
  for laser in gallery.lasers { draw_emitter(edit board, laser) }
  for camera in gallery.cameras { draw_camera(edit board, camera, world.turn) }
  for index, guard in world.guards { draw_guard(edit board, gallery.guards[index], guard) }
  for who in 0..world.selves.size { draw_self(edit board, world, who, status) }
  board.show(edit area)
}

fn draw_floor(edit board: Board, world: World, at: Cell) {
  floor = if (at.x + at.y) % 2 == 0 { palette.light_floor } else { palette.dark_floor }
  board.fill(at, " ", palette.faint, floor)
  if world.whistles.any(whistle => whistle.distance(at) <= guards.earshot) {
    board.stamp(at, Sprite { top: "", bottom: " ♪" }, palette.faint)
  }
}

fn draw_camera_view(edit board: Board, plan: Plan, world: World, camera: Camera) {
  for at in security.camera_view(plan, world, camera) {
    board.fill(at, "░", palette.lens, palette.lens_glow)
  }
}

fn draw_camera(edit board: Board, camera: Camera, turn: Size) {
  board.fill(camera.at, " ", palette.lens, palette.ink)
  board.stamp(
    camera.at,
    Sprite { top: "CCTV", bottom: " {gaze(camera.facing(turn))} " },
    palette.lens,
  )
}

// Shows what a guard sees, and where they're going.
fn draw_attention(edit board: Board, plan: Plan, world: World, guard: Guard) {
  for at in security.sight_line(plan, world, guard.pose) {
    board.fill(at, "·", palette.gold, palette.torchlight)
  }

  if guard.errand is :heading_for(noise) {
    board.stamp(noise, Sprite { top: "", bottom: " ?? " }, palette.gold)
  }
}

// A beam that's off leaves a faint track, to show where it will be.
fn draw_beam(edit board: Board, plan: Plan, world: World, laser: Laser) {
  is_on = security.is_on(plan, world, laser)
  is_level = laser.facing.dy == 0
  for at in security.beam(plan, world, laser) {
    if is_on { board.fill(at, " ", palette.beam, palette.beam_glow) }
    color = if is_on { palette.beam } else { palette.faint }
    board.rule(at, is_level, beam_character(is_on, is_level), color)
  }
}

table beam_character(is_on: Bool, is_level: Bool) -> Str {
  true  | true  => "═"
  true  | false => "║"
  false | true  => "┄"
  false | false => "┆"
}

fn draw_emitter(edit board: Board, laser: Laser) {
  (label, color) = match laser.cut_by {
    some(circuit) => (tag(circuit), palette.of_circuit(circuit))
    none => ("**", palette.beam)
  }

  board.fill(laser.at, " ", color, palette.ink)
  board.stamp(laser.at, Sprite { top: " {gaze(laser.facing)} ", bottom: "[{label}]" }, color)
}

fn draw_tile(edit board: Board, plan: Plan, world: World, at: Cell) {
  is_open = world.open_doors.has(at)
  match plan.tile(at) {
    :floor => {}
    :wall => board.fill(at, "█", palette.wall, palette.wall)
    :statue => board.stamp(at, Sprite { top: " ▟▙ ", bottom: "▄██▄" }, palette.faint)
    :entrance => draw_shelter(edit board, at, " IN ")
    :exit => draw_shelter(edit board, at, "EXIT")
    :curtain => draw_shelter(edit board, at, "HIDE")
    :switch(circuit) => {
      sprite = Sprite { top: "╭──╮", bottom: "╰{tag(circuit)}╯" }
      board.stamp(at, sprite, palette.of_circuit(circuit))
    }
    :door(circuit) => draw_door(edit board, at, is_open, tag(circuit), palette.of_circuit(circuit))
    :locked_door => draw_door(edit board, at, is_open, "o┐", palette.gold)
    :stand(item) if world.holder(item) is none => board.stamp(at, item_sprite(item), palette.gold)
    :stand(_) => board.stamp(at, Sprite { top: "", bottom: " __ " }, palette.faint)
  }
}

fn draw_shelter(edit board: Board, at: Cell, label: Str) {
  board.fill(at, " ", palette.paper, palette.shelter)
  board.stamp(at, Sprite { top: "╭──╮", bottom: label }, palette.paper)
}

fn draw_door(edit board: Board, at: Cell, is_open: Bool, label: Str, color: Color) {
  if is_open {
    return board.stamp(at, Sprite { top: "▘  ▝", bottom: "▖  ▗" }, color)
  }

  board.fill(at, "▒", palette.ink, color)
  board.stamp(at, Sprite { top: "", bottom: "▒{label}▒" }, palette.ink)
}

fn draw_crate(edit board: Board, plan: Plan, at: Cell) {
  label = if plan.tile(at) is :switch(circuit) { tag(circuit) } else { "══" }
  board.fill(at, " ", palette.ink, palette.wood)
  board.stamp(at, Sprite { top: "╔══╗", bottom: "╚{label}╝" }, palette.ink)
}

fn draw_guard(edit board: Board, round: Round, guard: Guard) {
  pose = guard.pose
  board.fill(pose.at, " ", palette.paper, palette.uniform)
  eyes = if pose.is_dozing { "zZ" } else { gaze(pose.facing) }
  bottom = match guard.errand {
    :heading_for(_) | :searching(_) => "?{eyes}?"
    :on_round | :returning => if round.wears_headphones { "d{eyes}b" } else { "[{eyes}]" }
  }

  board.stamp(pose.at, Sprite { top: round.name.first_bytes(4), bottom }, palette.paper)
}

table gaze(facing: Direction) -> Str {
  :north => "▲▲"
  :east  => "►►"
  :south => "▼▼"
  :west  => "◄◄"
}

// Selves that share a cell are drawn as one figure, which lists them all.
fn draw_self(edit board: Board, world: World, who: Who, status: Status) {
  at = world.selves[who]
  var label = "", is_in_trouble = false
  for other, place in world.selves {
    if place != at { continue }
    label.add(if other == world.you() { "@" } else { "{other + 1}" })
    if status.victim(world.you()) == other { is_in_trouble = true }
  }

  if is_held_at(world, :prize, at) { label.add("$") }
  if is_held_at(world, :key, at) { label.add("┐") }
  color = if is_in_trouble { palette.alarm } else { palette.of_self(who, world.you()) }
  face = if is_in_trouble { "(xx)" } else { "(••)" }
  board.fill(at, " ", palette.ink, color)
  board.stamp(at, Sprite { top: face, bottom: body(label) }, palette.ink)
}

fn is_held_at(world: World, item: Item, at: Cell) -> Bool {
  world.holder(item) is some(holder) and world.selves[holder] == at
}

// Fits a label into the lower half of a figure.
fn body(label: Str) -> Text {
  match label.char_count() {
    1 => "/{label}{label}\\"
    2 => "/{label}\\"
    else => label.char_list().first_items(4).map(char => "{char}").join("")
  }
}

table item_sprite(item: Item) -> Sprite {
  :key   => Sprite { top: "", bottom: "o─┬┐" }
  :prize => Sprite { top: "*/\\*", bottom: "<$$>" }
}

fn tag(circuit: Circuit) -> Text { words.letter(circuit).repeat(2) }
