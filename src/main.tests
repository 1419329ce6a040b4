// These tests run the real main on a simulated machine. Time is simulated, so waiting takes no
// time.
import system { FakeDisk }
import extra/tui
import ./fixtures { every_key, keys_for }
import ./gallery { Gallery }
import ./moves
import ./museum
import ./progress { Progress }
import server/scenarios {
  CommandResult, HostProcess, becomes_true, main_host, read_file, run_command, start_command,
  write_file,
}

// ## Helpers: playing

const win_cloakroom = "\r\rllkkll\r" + "l".repeat(17)
const reach_portraits = win_cloakroom + "\r\r\r"

const question = "Press q again to quit, and lose what isn't saved."

fn on_machine(settings: [Text] = [], scene: fn()) {
  scenarios.run(main, autostart: false, settings: ["HOME=/home/ada"] + settings, scene: scene)
}

fn start(arguments: Str = "--save progress.json") -> HostProcess {
  game = start_command(arguments, has_terminal: true)
  press(game, "", "break in")
  game
}

fn screen(game: HostProcess) -> Text {
  var pane = tui.Pane.new(80, 24, 0)
  _ = pane.push(game.terminal_output().bytes)
  pane.frame(0).text()
}

// Types the keys, and waits for the screen to show the text.
fn press(game: HostProcess, keys: Str, expected: Str) {
  game.type_text(keys)
  expect becomes_true(2s, () => screen(game).contains(expected))
}

fn quit(game: HostProcess) {
  game.type_text("q")
  expect game.wait_for_exit(2s) == 0 and has_put_terminal_back(game)
}

// The game draws on the terminal's alternate screen, and has to leave it.
fn has_put_terminal_back(game: HostProcess) -> Bool {
  game.terminal_output().contains("\x1b[?1049l")
}

// Types the keys with no machine or terminal, so that a test can look at the program's state.
// Returns the text on the screen.
fn press_in_session(file: SaveFile, edit app: App, keys: Str) -> Text {
  var session = ui.Session.new((80, 24)), shown = ""
  for typed in ["", keys] {
    session.send_keys(typed)
    shown = session
      .render((edit provider) => with ui.View = edit provider {
        view.show(edit app)
        handle_quitting(file, edit app)
      })
      .text()
  }

  shown
}

// ## Helpers: saves

const usual_folder = "/home/ada/.local/state/timeloop"
const usual_save = usual_folder + "/progress.json"

const cloakroom_cleared = `{"galleries":{"cloakroom":{"best":2,"moves":""}}}`

// Returns a save that has these moves at a gallery, and has cleared the ones before it.
fn save_at(gallery: Gallery, written: Str) -> Text {
  var cleared = ""
  for earlier in museum.galleries {
    if earlier.id == gallery.id { break }
    cleared.add("\"{earlier.id}\":\{\"best\":2},")
  }

  "\{\"galleries\":\{{cleared}\"{gallery.id}\":\{\"moves\":\"{written}\"}}}"
}

fn saved_text() -> Text { read_file("progress.json") else "" }

// With these arguments, every save fails until `make_missing_folder` is called.
const save_in_missing_folder = "--save saves/progress.json"

fn make_missing_folder() { write_file("saves/readme", "") }

// Removes a file, or a folder with all that's in it.
fn remove(path: Str) {
  main_host().edit_disk(disk => {
    expect disk.files.has(path) or disk.is_folder(path)
    disk.files.retain((name, _) => not "{name}/".starts_with("{path}/"))
    disk.folders.retain((name, _) => not "{name}/".starts_with("{path}/"))
  })
}

// Returns a game with moves that can't be saved, once for each screen and each reason.
fn each_stuck_game() -> (HostProcess, Str) {
  game = start()
  reason = each("the disk is full", "access is denied", "JSON")
  match reason {
    "the disk is full" => main_host().edit_disk(disk => disk.free_bytes = 0)
    "access is denied" => main_host().edit_disk(disk => disk.denied = ["progress.json"])
    else => write_file("progress.json", "shopping list")
  }

  (keys, columns, shown) = each(
    ("\r\rll", 80, "(turn 2)"),
    ("\r\rll[", 80, "This was 1 turn ago"),
    ("\r\rll\x1b", 80, "under way"),
    ("\r\rll?", 80, "undo a move"),
    ("\r\rllb", 80, "You have 2 loops"),
    ("\r\rllv]", 80, "Space play"),
    (win_cloakroom + "\r", 80, "go on"),
    ("\r\rll", 79, "(turn 2)"),
  )
  press(game, keys, shown)
  game.resize(columns, 24)
  (game, reason)
}

// ## Starting

test "the first gallery goes as README.md says" with scenarios {
  on_machine(() => {
    write_file("tmp/main", "")
    game = start("--save tmp/first-visit.json")
    press(game, "\r\r", "Steal the golden cuckoo")
    press(game, "llkkll", "Switch A is down.")
    press(game, "\r", "Self 1 is about to")
    press(game, "l".repeat(17), "You're out with the golden cuckoo, and history holds.")
    quit(game)
    expect read_file("tmp/first-visit.json") == cloakroom_cleared
  })
}

test "it says so if there's no terminal" with scenarios {
  on_machine(() => {
    ran = run_command("")
    expect ran.exit_code == 1 and ran.stderr.contains("can't use the terminal")
  })
}

test "with no home folder, it needs --save" with scenarios {
  scenarios.run(main, autostart: false, settings: [], scene: () => {
    expect run_command("") == CommandResult {
      exit_code: 1,
      stderr: "timeloop: there's nowhere to keep progress: HOME: it isn't set, so choose a file "
        + "with --save\n",
    }

    quit(start("--save progress.json"))
  })
}

test "a file that doesn't hold progress is left alone" with scenarios {
  contents = each("", "shopping list", `{"milk":1}`, save_at(museum.cloakroom, "?"))
  on_machine(() => {
    write_file("progress.json", contents)
    ran = run_command("--save progress.json")
    expect ran.exit_code == 1 and ran.stderr.contains("can't read the progress in")
    expect read_file("progress.json") == contents
  })
}

test "saved moves that turn out to win clear their gallery" with scenarios {
  on_machine(() => {
    // The game could have left these, if a later version made the gallery easier.
    write_file("progress.json", save_at(museum.cloakroom, ">>^^>>/>>>>>>>>>>>>>>>>>"))
    game = start()
    press(game, "\r", "history holds")
    quit(game)
    expect read_file("progress.json") == cloakroom_cleared
  })
}

// ## Going on the next time

test "a win and a half-played gallery are both there the next time" with scenarios {
  on_machine(() => {
    first = start("")
    press(first, win_cloakroom + "\r\r\r  k", "(turn 3)")
    quit(first)
    expect read_file(usual_save)
      == `{"galleries":{"cloakroom":{"best":2,"moves":""},"portraits":{"moves":"..^"}}}`

    second = start("")
    expect screen(second).contains("★ 2 loops")
    press(second, "\r", "(turn 3)")
  })
}

test "kept moves and the other take are there the next time" with scenarios {
  on_machine(() => {
    first = start()
    press(first, "\r\rl\rw[1", "Loop 1 of 2   11:58:00")
    quit(first)
    expect read_file("progress.json")
      == `{"galleries":{"cloakroom":{"moves":"","kept":[[{"walk":"east"}],["whistle"]],`
        + `"other":{"moves":">/w"}}}}`

    second = start()
    expect screen(second).contains("under way")
    press(second, "\rt", "Loop 2 of 2   11:58:05")
  })
}

test "the whole Clock Tower is taken over, and replayed after a restart" with scenarios {
  on_machine(() => {
    solution = museum.clock_tower.solution
    write_file(
      "progress.json",
      save_at(museum.clock_tower, moves.format(solution[..solution.size - 1])),
    )
    first = start()
    press(first, "\r\x1b[H1", "Loop 1 of 4")
    quit(first)

    second = start()
    expect screen(second).contains("under way")
    press(second, "\r", "Loop 1 of 4   11:55:00 (turn 0)")
    for row in ["You     │>><^", "Loop 2  │..>", "Loop 3  │.........>", "Loop 4  │.............>"] {
      expect screen(second).contains(row)
    }

    press(second, "t", "Loop 4 of 4   11:58:35 (turn 43)")
    before = screen(second)
    press(second, "t", "Loop 1 of 4   11:55:00 (turn 0)")
    press(second, "\t", "Loop 4 of 4   11:58:35 (turn 43)")
    expect screen(second) == before
    press(second, "j", "history holds")
    quit(second)
    expect saved_text().contains(`"clock_tower":{"best":4,"moves":""}`)
  })
}

test "a solution that I've taken over is there the next time, and so is my attempt" with scenarios {
  on_machine(() => {
    write_file("progress.json", save_at(museum.gems, "^^^.........vvvvvv/>>>>..>>.>>..>>"))
    first = start()
    press(first, "\r\x1b[H]]]]]1", "Loop 1 of 2   11:57:25 (turn 5)")
    mine = screen(first)
    press(first, "v" + "]".repeat(26) + "\r", "Loop 2 of 2   11:57:20 (turn 4)")
    quit(first)
    expect saved_text()
      .contains(`"gems":{"moves":"^^^............vvvvvv/>>>>","other":{"moves":"^^^..","kept":`)

    second = start()
    press(second, "\r", "Loop 2 of 2   11:57:20 (turn 4)")
    press(second, "t", "Loop 1 of 2   11:57:25 (turn 5)")
    expect screen(second) == mine
    for row in ["You     │↑↑AAA.......vvvvvv\n", "Loop 2  │>>>>..>>.>>..>>\n"] {
      expect mine.contains(row)
    }
  })
}

test "my attempt outlasts several hints, with a restart between them" with scenarios {
  on_machine(() => {
    for (keys, mine, other) in [
      ("\r\rll  kkv]]\r", ">>", ">>..^^"),
      ("\rv]]]]\rv]]]\r", ">>^", ">>..^^"),
      ("\rt", ">>..^^", ">>^"),
      ("\rt", ">>^", ">>..^^"),
    ] {
      game = start()
      game.type_text(keys)
      quit(game)
      expect saved_text().contains("\"moves\":\"{mine}\",\"other\":\{\"moves\":\"{other}\"}")
    }
  })
}

// ## Being interrupted

test "a win is saved by the time that it's shown" with scenarios {
  on_machine(() => {
    game = start()
    game.type_text(win_cloakroom)

    // This is well before the next regular save.
    _ = game.wait_for_exit(save_interval / 5)
    expect screen(game).contains("history holds")
    game.signal(:kill)
    _ = game.wait_for_exit(1s)
    expect read_file("progress.json") == cloakroom_cleared
  })
}

test "a win is saved if the input ends just after it" with scenarios {
  on_machine(() => {
    game = start()
    game.type_text(win_cloakroom)
    game.close_input()
    expect game.wait_for_exit(6s) == 130
    expect read_file("progress.json") == cloakroom_cleared
  })
}

test "progress survives Ctrl-C, a signal, and a kill a moment later" with scenarios {
  on_machine(() => {
    game = start()
    press(game, win_cloakroom, "history holds")
    match each(0..3) {
      0 => {
        game.type_text("\x03")
        expect game.wait_for_exit(2s) == 130
      }
      1 => {
        game.signal(:term)
        expect game.wait_for_exit(6s) == 128 + 15 and has_put_terminal_back(game)
      }
      else => {
        _ = game.wait_for_exit(1s)
        game.signal(:kill)
      }
    }

    _ = game.wait_for_exit(6s)
    expect screen(start()).contains("★ 2 loops")
  })
}

// A win is saved at once, so only other moves show that the game saves on its way out.
test "moves that are still waiting to be saved survive Ctrl-C and a signal" with scenarios {
  on_machine(() => {
    game = start()
    game.type_text("\r\rlll")
    _ = game.wait_for_exit(save_interval / 5)
    expect screen(game).contains("(turn 3)") and read_file("progress.json") is none
    match each(0..3) {
      0 => game.type_text("\x03")
      1 => game.signal(:term)
      else => game.signal(:hup)
    }

    _ = game.wait_for_exit(6s)
    expect read_file("progress.json") == save_at(museum.cloakroom, ">>>")
  })
}

// ## A save that's changed or removed during play

test "a copy of the game that's running doesn't erase another's win" with scenarios {
  on_machine(() => {
    (winner, dawdler) = (start(), start())
    winner.type_text(win_cloakroom + "q")
    dawdler.type_text("\r\rl")
    expect winner.wait_for_exit(2s) == 0
    press(dawdler, "l", "(turn 2)")
    quit(dawdler)
    expect read_file("progress.json") == `{"galleries":{"cloakroom":{"best":2,"moves":">>"}}}`
  })
}

test "a save puts back the wins that the file has lost while the game ran" with scenarios {
  on_machine(() => {
    game = start()
    press(game, reach_portraits, "Steal the minute hand")

    // A sync tool, say, puts back a copy from before the win.
    write_file("progress.json", save_at(museum.cloakroom, ">"))
    press(game, " ", "(turn 1)")
    quit(game)
    expect screen(start()).contains("★ 2 loops")
  })
}

test "both wins are saved if the usual folder is removed between them" with scenarios {
  on_machine(() => {
    game = start("")
    press(game, reach_portraits, "Steal the minute hand")
    remove(usual_folder)
    press(game, keys_for(museum.portraits.solution), "history holds")
    expect not screen(game).contains("Not saved")
    quit(game)
    expect screen(start("")).count("★ 2 loops") == 2
  })
}

test "however much of the usual path is removed, the next save puts it back" with scenarios {
  (setting, names) = each(
    ("XDG_STATE_HOME=", "home/ada/.local/state/timeloop/progress.json"),
    ("XDG_STATE_HOME=/var/ada", "var/ada/timeloop/progress.json"),
  )
  path = names.split('/').list()
  removed = "/" + path[..each(1..path.size + 1)].join("/")
  on_machine([setting], () => {
    game = start("")
    press(game, reach_portraits, "Steal the minute hand")
    for turn in 1..=2 {
      remove(removed)
      press(game, " ", "(turn {turn})")
      expect becomes_true(2s, () => (read_file("/{names}") else "").contains(`"best":2`))
      expect not screen(game).contains("Not saved")
    }

    // The last save is the one on the way out.
    remove(removed)
    game.type_text(" ")
    quit(game)
    expect read_file("/{names}")
      == `{"galleries":{"cloakroom":{"best":2,"moves":""},"portraits":{"moves":"..."}}}`
  })
}

test "if I remove the save and quit with no move since, I start afresh" with scenarios {
  on_machine(() => {
    game = start("")
    press(game, win_cloakroom, "history holds")
    remove(usual_save)
    quit(game)
    main_host().edit_disk(disk => {
      expect disk.is_folder(usual_folder)
      expect not disk.files.any((name, _) => name.starts_with(usual_folder))
    })

    expect not screen(start("")).contains("★")
  })
}

// ## A save that fails

test "a save that fails is shown, and tried again" with scenarios {
  on_machine(() => {
    game = start()
    main_host().edit_disk(disk => disk.free_bytes = 0)
    press(game, win_cloakroom, "Not saved")
    if each(true, false) {
      main_host().edit_disk(disk => disk.free_bytes = 1 << 20)
      expect becomes_true(2s, () => not screen(game).contains("Not saved"))
      expect saved_text().contains(`"best":2`)
    } else {
      game.type_text("qq")
      expect game.wait_for_exit(2s) == 1
    }
  })
}

test "a folder that --save names is never made, even if it's the usual one" with scenarios {
  folder = each("saves", usual_folder)
  was_there = each(true, false)
  on_machine(() => {
    if was_there { write_file("{folder}/progress.json", `{"galleries":{}}`) }
    game = start("--save {folder}/progress.json")
    if was_there { remove(folder) }
    press(game, win_cloakroom, "Not saved")
    game.type_text("\x03")
    expect game.wait_for_exit(2s) == 1
    main_host().edit_disk(disk => { expect not disk.is_folder(folder) })
  })
}

// ## Quitting

test "q doesn't ask if nothing is waiting to be saved" with scenarios {
  on_machine(() => quit(start(save_in_missing_folder)))
}

test "q quits if it's typed just behind a key that opens or closes a page" with scenarios {
  on_machine(() => {
    game = start()
    game.type_text(each("\r", "\r\r", "\r\rl?", "\r\rl?\r") + "q")
    expect game.wait_for_exit(2s) == 0
  })
}

test "each q tries to save, without waiting for the next regular save" with scenarios {
  on_machine(() => {
    game = start(save_in_missing_folder)
    (keys, shown) = each(("", "Not saved"), ("q", question))
    game.type_text(win_cloakroom + keys)
    _ = game.wait_for_exit(save_interval / 5)
    expect screen(game).contains(shown)
    make_missing_folder()
    game.type_text("q")
    expect game.wait_for_exit(save_interval / 5) == 0
    expect read_file("saves/progress.json") == cloakroom_cleared
  })
}

test "q asks before it loses a win, so that I can make the missing folder" with scenarios {
  on_machine(() => {
    game = start(save_in_missing_folder)
    press(game, win_cloakroom + "q", question)
    make_missing_folder()
    quit(game)
    expect screen(start(save_in_missing_folder)).contains("★ 2 loops")
  })
}

test "on every screen, and whatever stops a save, one q loses nothing" with scenarios {
  on_machine(() => {
    (game, reason) = each_stuck_game()
    game.type_text("q")
    expect game.wait_for_exit(1s) is none
    expect screen(game).contains(question) and screen(game).contains(reason)

    if read_file("progress.json") is some(contents) {
      expect contents == "shopping list"
      remove("progress.json")
    }

    main_host().edit_disk(disk => { (disk.free_bytes, disk.denied) = (1 << 20, []) })
    quit(game)
    expect saved_text().contains("cloakroom")
  })
}

test "another key withdraws the question, and a second q in a row quits" with scenarios {
  on_machine(() => {
    game = start(save_in_missing_folder)
    press(game, "\r\rllq", question)
    game.type_text(" ")
    expect game.wait_for_exit(1s) is none
    expect screen(game).contains("(turn 2)") and not screen(game).contains(question)
    press(game, "q", question)
    game.type_text("q")
    expect game.wait_for_exit(2s) == 1 and screen(game).contains("can't save your progress")
  })
}

test "on every screen, any other key withdraws the question and does nothing else"
    with Fs, Disk, FileInfo, FileControl = FakeDisk.new() {
  file = saves.locate("missing/progress.json")
  var app = App(Progress())
  _ = press_in_session(file, edit app, "\r\rll" + each("", "[", "\x1b", "?", "b", "v]"))
  save_or_warn(file, edit app)
  before = copy app
  for key in every_key[..] + ["Q", "\x1b[B", "\x1b[6~", "\x7f", "\x08", "\x11"] {
    expect press_in_session(file, edit app, "q").contains("Quit?")
    expect not press_in_session(file, edit app, key).contains("Quit?")
    expect app == before
  }
}

test "if a save works while the question is open, it says so, and still takes a key"
    with scenarios {
  on_machine(() => {
    game = start(save_in_missing_folder)
    press(game, "\r\rllq", question)
    make_missing_folder()
    press(game, "", "Your progress is saved now.")
    game.type_text(" ")
    quit(game)
    expect read_file("saves/progress.json") == save_at(museum.cloakroom, ">>")
  })
}

test "Ctrl-C, a signal and a closed terminal never ask, and don't wait for an answer"
    with scenarios {
  on_machine(() => {
    game = start(save_in_missing_folder)
    press(game, "\r\rll" + each("", "q", "q ", "q q"), "Not saved")
    code = each(1, 128 + 15)
    if code != 1 {
      game.signal(:term)
    } else if each(true, false) {
      game.type_text("\x03")
    } else {
      game.close_input()
    }

    expect game.wait_for_exit(1s) == code and screen(game).contains("can't save your progress")
  })
}
