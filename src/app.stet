// The state of the whole program, and the ways from one screen to another.
import ./attempt { Attempt }
import ./demo { Demo }
import ./game { Game }
import ./museum { galleries }
import ./progress { Progress }

// A page that's shown over a gallery.
pub type Page = briefing | help | epilogue

pub type App {
  pub readonly progress: Progress,
  // The records that have changed since the last save.
  pub readonly unsaved: Progress = Progress(),
  pub save_warning: Text? = none,
  // The gallery that's selected in the lobby, or is being played.
  pub readonly selected: Size,
  // This is none in the lobby.
  pub readonly game: Game? = none,
  pub page: Page? = none,
  // The solution, while it's being watched in place of the game.
  pub demo: Demo? = none,
}

// Starts in the lobby, at the first gallery that hasn't been cleared.
pub fn App.new(progress: Progress) -> App {
  App {
    progress,
    selected: galleries.find_where(gallery => progress.best(gallery.id) is none) else 0,
  }
}

pub fn App.is_open(self, index: Size) -> Bool {
  index == 0 or @progress.best(galleries[index - 1].id) is not none
}

pub fn App.select(edit self, index: Size) { @selected = index }

pub fn App.enter_gallery(edit self) {
  if @is_open(@selected) { @begin(@progress.resume(galleries[@selected])) }
}

pub fn App.begin(edit self, attempt: Attempt) {
  @page = if attempt.moves.is_empty() { :briefing } else { none }
  @game = Game(attempt)
}

pub fn App.leave_gallery(edit self) { (@game, @page) = (none, none) }

// Goes on to the next gallery, or after the last one, to the lobby.
pub fn App.move_on(edit self) {
  @leave_gallery()
  if @selected + 1 == galleries.size { return }
  @selected += 1
  @enter_gallery()
}

// Every change to the game goes through here, so that the progress always has it.
pub fn App.change_game(edit self, change: fn(edit Game)) {
  edit game = @game else return
  before = copy game.attempt.moves
  change(edit game)
  if game.attempt.moves == before { return }
  @progress.remember(game.attempt)
  @unsaved.remember(game.attempt)
}

pub fn App.mark_saved(edit self) { (@unsaved, @save_warning) = (Progress(), none) }
