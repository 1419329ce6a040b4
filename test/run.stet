// Wins the largest gallery twice in the built program, PROGRAM, on a terminal of its own, and
// checks that every win is saved.
import exec
import io
import net
import settings
import tasks
import extra/tui

const earlier_galleries = [
  "cloakroom", "portraits", "armor", "gems", "loading_dock", "tomb", "aquarium",
]

// The keys that win the Clock Tower, with a line for each loop.
const solution = "llhkkkhh\r"
  + "..lllllllkkljjjhjlkklllkkl\r"
  + ".........llllllllllljjjh..............lh\r"
  + ".............lllllllllllllj..lllkkkk.jjjjljj"

const last_step = solution.last_bytes(1)
const won = "You're out with the Midnight Bell"

// The program's terminal, and an emulator that shows what has been drawn on it.
type Player { terminal: net.ConnId, screen: tui.Pane }

// Types the keys, and reads the program's output until the screen shows `expected`.
fn Player.press(edit self, keys: Str, expected: Str) {
  @terminal.add(keys.bytes)
  while not @screen.frame(0).text().contains(expected) {
    output = tasks.limit_waits(10s, () => @terminal.next()) catch _ { none }
    _ = @screen.push(output else panic("it didn't show {expected}, but {@screen.frame(0).text()}"))
  }
}

fn main() {
  clear_earlier_galleries()
  child = start_program()
  terminal = Exec.stream(child, :input) else panic("it has no terminal")
  var player = Player { terminal, screen: tui.Pane.new(80, 24, 0) }
  player.press("", "break in")
  win_with_tab(edit player)
  take_over_solution(edit player)
  win_without_save_folder(edit player)
  quit(player, child)
  check_every_win_is_saved()
}

fn clear_earlier_galleries() {
  records = earlier_galleries.map(id => "\"{id}\":\{\"best\":2}").join(",")
  io.make_folders("timeloop")
  io.save("timeloop/progress.json", "\{\"galleries\":\{{records}}}")
}

fn start_program() -> exec.Child {
  program = settings.program("PROGRAM") else panic("PROGRAM isn't set")
  options = exec.Start {
    input: :terminal,
    output: :terminal,
    rows: 24,
    columns: 80,
    settings: [exec.EnvVar { name: "XDG_STATE_HOME", value: "." }],
    input_permit: exec.any_input(),
  }

  :started(child) = exec.start(program, options) else panic("it didn't start")
  child
}

// Plays all but the last step, takes over the first loop, and has Tab replay all four.
fn win_with_tab(edit player: Player) {
  all_but_last = solution.first_bytes(solution.size - 1)
  player.press("\r\r{all_but_last}\x1b[H1", "Tab: 117 moves to play")
  player.press("\t{last_step}", won)
}

// Undoes the win, steps to the end of the solution, and takes it over a step before that.
fn take_over_solution(edit player: Player) {
  player.press("uv{"]".repeat(solution.size)}", "That's one way to do it")
  player.press("[\r", "Enter loop")
}

fn win_without_save_folder(edit player: Player) {
  io.rename("timeloop", "removed")  // Unlike a removal, this can't meet a save halfway.
  player.press(last_step, won)
  player.press("\r", "THE END")
}

fn quit(player: Player, child: exec.Child) {
  player.terminal.add("q".bytes)

  // Read to the end, since it can't end while the terminal's buffer is full.
  while tasks.limit_waits(10s, () => player.terminal.next()) is not none {}
  if not exec.wait_for_end(child) is :exited(0) { panic("it didn't end cleanly") }
}

fn check_every_win_is_saved() {
  saved = io.read_text("timeloop/progress.json")
  if not saved.contains(`"clock_tower":{"best":4`)
      or saved.count(`"best":2`) != earlier_galleries.size {
    panic("it wasn't saved")
  }
}
