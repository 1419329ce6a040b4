// The state of the whole program, and the ways from one screen to another.
import ./attempt { Attempt }
import ./demo { Demo }
import ./game { Command, Game }
import ./museum { galleries }
import ./progress { Progress }

// A page that's shown over a gallery.
pub type Page = briefing | help | epilogue

pub type App {
  pub readonly progress: Progress,
  // The records that have changed since the last save.
  pub readonly unsaved: Progress = Progress(),
  // Why the last save failed, if it did.
  pub readonly save_error: Text? = none,
  // The player has been asked whether to quit without saving, and hasn't answered.
  pub readonly is_confirming_quit: Bool = false,
  // The gallery that's selected in the lobby, or is being played.
  pub readonly selected: Size,
  // This is none in the lobby.
  pub readonly game: Game? = none,
  pub page: Page? = none,
  // The solution, while it's being watched in place of the game.
  pub demo: Demo? = none,
}
  // A win that's on the screen is in the progress.
  claim if @game is some(game) and game.attempt.heist.status is :won {
    progress.accounts_for(@progress, game)
  }
  claim every method { progress.keeps_wins(old @progress, @progress) }
  // Each new win is waiting to be saved, and stays so until it has been.
  claim every method except [mark_saved] {
    progress.keeps_wins(old @unsaved, @unsaved)
      and progress.has_new_wins(@unsaved, old @progress, @progress)
  }

// Starts in the lobby, at the first gallery that hasn't been cleared.
pub fn App.new(progress: Progress) -> App {
  claim identical(result.progress, progress)

  App {
    progress,
    selected: galleries.find_where(gallery => progress.best(gallery.id) is none) else 0,
  }
}

pub fn App.is_open(self, index: Size) -> Bool {
  index == 0 or @progress.best(galleries[index - 1].id) is not none
}

pub fn App.select(edit self, index: Size) { @selected = index }

pub fn App.enter_gallery(edit self) {
  if @is_open(@selected) { @begin(@progress.resume(galleries[@selected])) }
}

pub fn App.begin(edit self, game: Game) {
  @page = if game.is_under_way() { none } else { :briefing }

  // Saved moves may win, if the gallery has changed since they were made.
  if game.attempt.heist.status is :won { record(edit @progress, edit @unsaved, game) }
  @game = game
}

pub fn App.leave_gallery(edit self) { (@game, @page) = (none, none) }

// Goes on to the next gallery, or after the last one, to the lobby.
pub fn App.move_on(edit self) {
  @leave_gallery()
  if @selected + 1 == galleries.size { return }
  @selected += 1
  @enter_gallery()
}

pub fn App.change_game(edit self, command: Command) {
  claim records_change(old self, self)

  @edit_game(game => game.apply(command))
}

// Ends the watching, and carries on from the move that's on the screen, if the game allows that.
pub fn App.take_over_solution(edit self, now: Duration) {
  claim records_change(old self, self)
  claim if old @game is some(before)
      and old @demo is some(demo)
      and identical(demo.game.attempt.gallery, before.attempt.gallery) {
    hint = demo.hint(now)
    if hint.moves.is_empty() or hint.heist.status is :won or before.attempt.heist.status is :won {
      identical(self, old self)
    } else {
      @demo is none and @game is some(after) and carries_on(before, hint, after)
    }
  }

  hint = @demo?.hint(now) else return
  var is_taken_over = false
  @edit_game(game => is_taken_over = game.take_over_solution(hint))
  if is_taken_over { @demo = none }
}

// Every change to the game goes through here, so that the progress always has it.
inline fn App.edit_game(edit self, change: fn(edit Game)) {
  edit game = @game else return
  before = copy game
  change(edit game)
  if game.attempt != before.attempt or game.other != before.other {
    record(edit @progress, edit @unsaved, game)
  }
}

// If either take has changed, that's in the progress and is waiting to be saved. Otherwise the
// progress is left alone.
spec fn records_change(before: App, after: App) -> Bool {
  if before.game is some(was)
      and after.game is some(now)
      and (now.attempt != was.attempt or now.other != was.other) {
    progress.accounts_for(after.progress, now) and progress.accounts_for(after.unsaved, now)
  } else {
    identical(after.progress, before.progress) and identical(after.unsaved, before.unsaved)
  }
}

// `after` is at the hint's very heist, with no later move made or kept, and has set aside
// any attempt of the player's own in `before`.
pub spec fn carries_on(before: Game, hint: Attempt, after: Game) -> Bool {
  after.attempt.moves == hint.moves
    and after.attempt.heist == hint.heist
    and after.cursor is none
    and game.sets_aside(before, after)
    and game.only_follows_solution(after.attempt)
}

// However many times in a row the solution is taken over, the other take is the attempt of your own
// that you had before, whether you were playing it or it was already set aside.
pub proof fn hints_keep_your_attempt(games: [Game], hints: [Attempt], count: Int) {
  require games.size == hints.size + 1 and 1 <= count <= hints.size
  require every index, hint in hints { carries_on(games[index], hint, games[index + 1]) }
  claim game.sets_aside(games[0], games[count])

  if count > 1 { hints_keep_your_attempt(games, hints, count - 1) }
}

fn record(edit whole: Progress, edit unsaved: Progress, game: Game) {
  claim progress.accounts_for(whole, game) and progress.keeps_wins(old whole, whole)
  claim progress.accounts_for(unsaved, game) and progress.keeps_wins(old unsaved, unsaved)
  claim progress.has_new_wins(unsaved, old whole, whole)

  whole.remember(game)
  unsaved.remember(game)
}

pub fn App.mark_saved(edit self) { (@unsaved, @save_error) = (Progress(), none) }

pub fn App.mark_save_failed(edit self, reason: Str) { @save_error = reason }

// Asks whether to quit without saving. The question shows the save's error as its reason.
pub fn App.open_quit_question(edit self) {
  proved require @save_error is not none

  @is_confirming_quit = true
}

pub fn App.withdraw_quit_question(edit self) { @is_confirming_quit = false }
