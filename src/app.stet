// The state of the interface, and what each key does to it. It uses no ports.
import extra/tui { Key }
import ./ball { Play, Player, Wicket }
import ./book { Book, Label }
import ./game { Game, Side, other }
import ./keypad { Keypad }
import ./record { Innings, Pair, Place }
import ./scoring
import ./strike

part picking

pub type Mode = browsing | keying(Keypad) | picking(Picker)

pub data Notice { text: Text = "", is_warning: Bool = false }

pub type App {
  pub readonly book: Book,
  // This goes up whenever the book changes.
  pub readonly revision: Int = 0,
  pub readonly mode: Mode = :browsing,
  pub readonly notice: Notice = Notice {},
  pub wants_to_quit: Bool = false,
  // The innings on the screen, and the place in it that's selected.
  pub readonly side: Side,
  pub readonly cursor: Place,
}

pub fn App.new(book: Book) -> App {
  side = book.game.batting_side()
  App { book, side, cursor: book.game.innings[side].end() }
}

pub fn App.innings(self) -> read Innings { @book.game.innings[@side] }

pub fn App.batters(self) -> Pair? {
  strike.batters_at(@innings(), @cursor, @book.game.side_size(@side))
}

pub fn App.press(edit self, key: Key) {
  @notice = Notice {}
  mode = replace(edit @mode, :browsing)
  if key is :escape and mode is not :browsing { return }
  match mode {
    :browsing => @browse(key)
    :keying(keypad) => @key_ball(keypad, key)
    :picking(picker) => @pick(picker, key)
  }
}

fn App.browse(edit self, key: Key) {
  match key {
    :char('u') => @retrace("undo", "Undid", book => book.undo())
    :char('U') => @retrace("redo", "Redid", book => book.redo())
    :char('q') => @wants_to_quit = true
    :char(char) if Keypad.ready.press(char) is not none => @key_ball(:ready, key)
    else => {}
  }
}

fn App.warn(edit self, text: Str) { @notice = Notice { text, is_warning: true } }

fn App.key_ball(edit self, keypad: Keypad, key: Key) {
  press = match key {
    :char(char) => keypad.press(char)
    :enter if keypad is :runs(_) => keypad.press('.')
    else => none
  }

  match press {
    none => @mode = :keying(keypad)
    some(:more(next)) => @mode = :keying(next)
    some(:done(play)) => if play.wicket?.how is some(:caught | :stumped) {
      @ask(:fielder(play))
    } else {
      @record(play)
    }
  }
}

fn App.record(edit self, play: Play) {
  if @book.game.finish(@side) is not none { return @warn("Not recorded: the innings is over.") }
  @add_ball(@book.game, play)
}

fn App.add_ball(edit self, take game: Game, play: Play) {
  scoring.insert(edit game.innings[@side], @cursor, play, game.side_size(@side)) catch refusal {
    return match refusal {
      :no_bowler => @ask(:bowler_for(play))
      :no_batter => @warn("Not recorded: there's nobody left to bat.")
    }
  }

  @commit(game, "{play.mark()} in over {@cursor.over + 1}")
  @cursor = @innings().end()
}

// Every change to the match goes through here, so that it can be undone.
fn App.commit(edit self, game: Game, what: Str) {
  @book.change(game, Label { what, side: @side, place: @cursor })
  @revision += 1
}

fn App.retrace(edit self, verb: Str, done: Str, step: fn(edit Book) -> Label?) {
  label = step(edit @book) else return @warn("There's nothing to {verb}.")
  @revision += 1
  @cursor = @innings().end()
  @notice = Notice { text: "{done}: {label.what}." }
}
