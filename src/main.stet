// scorebook MATCH
//
// Scores a cricket match. It's saved in the folder MATCH after every change, and carries on from
// there at the next start.
import cli
import io
import screen_io { ScreenIo }
import terminal
import extra/term_ui as ui
import extra/tui
import ./app { App }
import ./book { Book }
import ./game { Game }
import ./keeper { Trouble, Unopened }
import ./view

// Scores a cricket match, and keeps it in the folder MATCH.
data Options { folder: cli.File }

Options is cli.Cli { folder as "MATCH" }

// How long the program has to finish after a signal such as SIGTERM.
const time_to_stop = 5s
const retry_interval = 1s

// `trouble` is what went wrong in the last save.
type State { app: App, trouble: Trouble? = none }

fn State.save(edit self, folder: Path) { @trouble = keeper.save(folder, @app.book) }

// A change is saved before the screen can show it. Play won't wait for a full disk, so scoring goes
// on after a failure, under a warning.
fn State.press(edit self, folder: Path, key: tui.Key) {
  claim if @app.book != old @app.book {
    any keeper.save(_, book) returned trouble { book == @app.book and trouble == @trouble }
  }

  revision = @app.revision
  @app.press(key)
  if @app.revision != revision { @save(folder) }
}

fn State.warning(self) -> Text {
  match @trouble {
    none => ""
    some(:book(why)) => "NOT SAVED: {why}. Still trying. Ctrl-C prints the book and quits."
    some(:scorecard(why)) => "The book is saved, but the scorecard isn't: {why}"
  }
}

fn show(edit state: State, folder: Path) {
  ui.intercept_keys(event => {
    :key(key, :plain) = event else return false
    state.press(folder, key)
    if replace(edit state.app.wants_to_quit, false) and state.trouble is not some(:book(_)) {
      ui.quit()
    }

    true
  })

  if state.trouble is not none and ui.every("retry", retry_interval) { state.save(folder) }
  ui.canvas((edit frame) => view.draw(edit frame, state.app, state.warning()))
}

fn run_on_screen(edit state: State, folder: Path) -> ui.Ending {
  // A scorer may well press Esc and the next ball's key together, which mustn't be read as Alt.
  options = ui.Options { uses_mouse: false, uses_alt: false }
  (ending, received) = terminal.full_screen(time_to_stop, screen => with ScreenIo = screen.io() {
    ui.run(edit state, options, (edit draft, edit provider) => with ui.View = edit provider {
      show(edit draft, folder)
    })
  }) catch e {
    fail Unopened { message: "can't use the terminal: {e}" }
  }

  // If a signal stopped the program, it exits by that signal once main has returned.
  if received is some(signal) { Signals.exit_with_signal(signal) }
  ending
}

fn score(folder: Path) -> u8 {
  _lock = keeper.claim_folder(folder)
  var state = State { app: App.new(keeper.load(folder) else Book.new()) }
  if state.app.book.game == Game {} { state.app.open_teams() }
  state.save(folder)
  ending = run_on_screen(edit state, folder)

  if state.trouble is not none { state.save(folder) }
  match state.trouble {
    none => if ending is :quit { 0 } else { 130 }  // as a shell reports Ctrl-C
    some(:book(why)) => {
      Console.print(Book.new(state.app.book.game).to_json())
      io.report(1, "scorebook: can't save, so copy the line above into book.json: {why}")
    }
    some(:scorecard(why)) =>
      io.report(1, "scorebook: the book is saved, but the scorecard isn't: {why}")
  }
}

fn main() -> u8 {
  options = cli.read<Options>("scorebook") catch e { return cli.report(e) }
  score(options.folder.path()) catch e { io.report(1, "scorebook: {e.message}") }
}
