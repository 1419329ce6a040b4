// Plays the largest gallery in the built program, PROGRAM, on a terminal of its own. Before the
// last step it takes over the first loop and has Tab replay all four. It undoes that win, takes
// over the solution a step from its end, removes the save's folder, and wins again. Then it checks
// that every win is saved.
import exec
import io
import net
import settings
import tasks
import extra/tui

const earlier_galleries = [
  "cloakroom", "portraits", "armor", "gems", "loading_dock", "tomb", "aquarium",
]

// The keys for each loop.
const clock_tower = [
  "llhkkkhh",
  "..lllllllkkljjjhjlkklllkkl",
  ".........llllllllllljjjh..............lh",
  ".............lllllllllllllj..lllkkkk.jjjjljj",
]

// Plays the program's output on `screen`, which is a terminal emulator, until that shows `text`.
fn wait_for(terminal: net.Conn, edit screen: tui.Pane, text: Str) {
  while not screen.frame(0).text().contains(text) {
    output = tasks.limit_waits(10s, () => terminal.next()) catch _ { none }
    _ = screen.push(output else panic("it didn't show {text}, but {screen.frame(0).text()}"))
  }
}

fn main() {
  program = settings.program("PROGRAM") else panic("PROGRAM isn't set")
  options = exec.Start {
    input: :terminal,
    output: :terminal,
    rows: 24,
    columns: 80,
    settings: [exec.EnvVar { name: "XDG_STATE_HOME", value: "." }],
    input_permit: exec.any_input(),
  }

  records = earlier_galleries.map(id => "\"{id}\":\{\"best\":2}").join(",")
  io.make_folders("timeloop")
  io.save("timeloop/progress.json", "\{\"galleries\":\{{records}}}")
  :started(child) = exec.start(program, options) else panic("it didn't start")
  terminal = Exec.stream(child, :input) else panic("it has no terminal")
  var screen = tui.Pane.new(80, 24, 0)
  wait_for(terminal, edit screen, "break in")
  keys = clock_tower.join("\r")
  terminal.add("\r\r{keys.first_bytes(keys.size - 1)}\x1b[H1".bytes)
  wait_for(terminal, edit screen, "Tab: 117 moves to play")
  terminal.add("\t{keys.last_bytes(1)}".bytes)
  wait_for(terminal, edit screen, "You're out with the Midnight Bell")
  terminal.add("uv{"]".repeat(keys.size)}".bytes)
  wait_for(terminal, edit screen, "That's one way to do it")
  terminal.add("[\r".bytes)
  wait_for(terminal, edit screen, "Enter loop")
  io.rename("timeloop", "removed")  // Unlike a removal, this can't meet a save halfway.
  terminal.add(keys.last_bytes(1).bytes)
  wait_for(terminal, edit screen, "You're out with the Midnight Bell")
  terminal.add("\r".bytes)
  wait_for(terminal, edit screen, "THE END")
  terminal.add("q".bytes)

  // Read to the end, since it can't end while the terminal's buffer is full.
  while tasks.limit_waits(10s, () => terminal.next()) is not none {}
  if not exec.wait_for_end(child) is :exited(0) { panic("it didn't end cleanly") }
  saved = io.read_text("timeloop/progress.json")
  if not saved.contains(`"clock_tower":{"best":4`)
      or saved.count(`"best":2`) != earlier_galleries.size {
    panic("it wasn't saved")
  }
}
