// The state of the interface, and what each key does to it. It uses no ports.
import extra/tui { Key }
import ./ball { End, Play, Player, Wicket }
import ./book { Book, Label }
import ./card { Card, Target, target_change }
import ./choosing
import ./game { Ending, Game, OverLimit, RetiringScore, Side, Terms, TypedRuns, other }
import ./keypad { Keypad }
import ./queries { Doubt, is_queried, queried_places, query_at }
import ./record { Innings, Pair, Place }
import ./retiring
import ./revising
import ./scoring
import ./strike

part changing, moving, picking, rain, settling, teams

// What a ball is being keyed for. It's undecided if the scorer just starts typing while looking
// back, which could mean either a correction or that play has resumed.
pub type Purpose = next_ball | amend | insert(Place) | undecided

pub type Mode =
  | browsing
  | keying(Purpose, Keypad)
  | placing(Play)
  | picking(Picker)
  | ending
  | setting(Setting, digits: Text)
  | refusing(reason: Text)
  | at_target  // The cursor is at play, but `k` and `f` are about the typed target's query.
  | teams(Sheet)
  | help

pub data Notice { text: Text = "", is_warning: Bool = false }

pub type App {
  pub readonly book: Book,
  // This goes up whenever the book changes.
  pub readonly revision: Int = 0,
  pub readonly mode: Mode = :browsing,
  pub readonly notice: Notice = Notice {},
  pub wants_to_quit: Bool = false,
  // The innings on the screen, and the place in it that's selected.
  pub readonly side: Side,
  pub readonly cursor: Place,
  // That innings as it stood before the latest correction, so that the screen can show the change.
  pub readonly before: Card? = none,
}
  // main saves the book when this says that it has changed.
  claim every method {
    @revision > old @revision or (@revision == old @revision and @book == old @book)
  }

pub fn App.new(book: Book) -> App {
  side = book.game.batting_side()
  App { book, side, cursor: book.game.innings[side].end() }
}

pub fn App.innings(self) -> read Innings { @book.game.innings[@side] }

// Returns whether the cursor is where the next ball of the match will go.
pub fn App.is_at_play(self) -> Bool {
  @side == @book.game.batting_side() and @cursor == @innings().end()
}

// Returns where the ball that's being keyed will go, if it's being inserted.
pub fn App.insertion(self) -> Place? {
  match @mode {
    :keying(:insert(place), _) => place
    :picking(Picker { pick: :fielder(:insert(place), _), .. }) => place
    else => none
  }
}

// Returns the batters for the ball that's being inserted, or else for the one that's selected.
pub fn App.batters(self) -> Pair? {
  side_size = @book.game.side_size(@side)
  place = @insertion() else return strike.batters_at(@innings(), @cursor, side_size)
  strike.batters_for_insert(@innings(), place, side_size)
}

pub fn App.bowler(self) -> Player? { strike.bowler_at(@innings(), @insertion() else @cursor) }

pub fn App.press(edit self, key: Key) {
  @notice = Notice {}
  mode = replace(edit @mode, :browsing)
  if key is :escape and mode is not :browsing | :teams(_) { return }
  match mode {
    :browsing => @browse(key)
    :keying(purpose, keypad) => @key_ball(purpose, keypad, key)
    :placing(play) => @place_ball(play, key)
    :picking(picker) => @pick(picker, key)
    :ending => @answer_ending(key)
    :setting(setting, digits) => @key_number(setting, digits, key)
    :refusing(reason) => @ignore_number(reason, key)
    :at_target => @settle_target(key)
    :teams(sheet) => @edit_teams(sheet, key)
    :help => {}
  }
}

fn App.browse(edit self, key: Key) {
  match key {
    :left => @step_back()
    :right => @step_on()
    :up => @go_to_over(@cursor.over - 1)
    :down => @go_to_over(@cursor.over + 1)
    :page_up => @go_to_over(@cursor.over - overs_per_page)
    :page_down => @go_to_over(@cursor.over + overs_per_page)
    :tab => @switch_innings()
    :escape => @go_to_play()
    :enter => @begin_amending()
    :char('i') => @mode = :keying(:insert(@cursor), :ready)
    :char('I') => @mode = :keying(:insert(@place_after_cursor()), :ready)
    :char('d') | :delete => @remove()
    :char('s') => @swap_ends()
    :char('S') => @ask_for_batter(:striker)
    :char('N') => @ask_for_batter(:non_striker)
    :char('c') => @ask(:bowler(Place { ..@cursor, index: 0 }))
    :char('C') => @ask(:bowler(@cursor))
    :char('o') => @call_over()
    :char('e') => @begin_ending()
    :char('O') => @begin_setting(:overs)
    :char('T') => @begin_setting(:target)
    :char('t') => @open_teams()
    :char('?') => @mode = :help
    :char('g') => @go_to_next_query()
    :char('f') => @fix()
    :char('k') => @keep()
    :char('u') => @retrace("undo", "Undid", book => book.undo())
    :char('U') => @retrace("redo", "Redid", book => book.redo())
    :char('q') => @wants_to_quit = true
    :char(char) if Keypad.ready.press(char) is not none => {
      @key_ball(if @is_at_play() { :next_ball } else { :undecided }, :ready, key)
    }
    else => {}
  }
}

fn App.warn(edit self, text: Str) { @notice = Notice { text, is_warning: true } }

fn App.begin_amending(edit self) {
  if @innings().entry_at(@cursor) is none { return @warn("Move back to a ball to amend it.") }
  @mode = :keying(:amend, :ready)
}

fn App.key_ball(edit self, purpose: Purpose, keypad: Keypad, key: Key) {
  press = match key {
    :char(char) => keypad.press(char)
    :enter if keypad is :runs(_) => keypad.press('.')
    else => none
  }

  match press {
    none => @mode = :keying(purpose, keypad)
    some(:more(next)) => @mode = :keying(purpose, next)
    some(:done(play)) => @ask_for_fielder(purpose, play)
  }
}

fn App.place_ball(edit self, play: Play, key: Key) {
  match key {
    :enter if @innings().entry_at(@cursor) is not none => @ask_for_fielder(:amend, play)
    :char('i') => @ask_for_fielder(:insert(@cursor), play)
    :char('n') => {
      @go_to_play()
      @ask_for_fielder(:next_ball, play)
    }
    else => @mode = :placing(play)
  }
}

// Until the purpose is decided, it isn't known which side is fielding.
fn App.ask_for_fielder(edit self, purpose: Purpose, play: Play) {
  if play.wicket?.how is some(:caught | :stumped) and purpose is not :undecided {
    @ask(:fielder(purpose, play))
  } else {
    @enter_ball(purpose, play)
  }
}

// `bowler` is the scorer's answer, if the ball has had to wait for one.
fn App.enter_ball(edit self, purpose: Purpose, play: Play, bowler: Player? = none) {
  if purpose is :insert(place) { @cursor = place }
  var game = copy @book.game
  if bowler is some(chosen) {
    game.edit_innings(@side, @cursor, innings => scoring.set_bowler(edit innings, @cursor, chosen))
  }

  {
    match purpose {
      :next_ball => @record(game, play)
      :insert(_) => @insert(game, play)
      :amend => @amend(game, play)
      :undecided => @mode = :placing(play)
    }
  } catch refusal {
    match refusal {
      :no_bowler => @ask(:bowler_for(purpose, play))
      :no_batter => @warn("Not recorded: there's nobody left to bat.")
    }
  }
}

fn App.record(edit self, take game: Game, keyed: Play) {
  if game.finish(@side) is not none and keyed.kind is not :penalty {
    return @warn("Not recorded: the innings is over.")
  }

  play = game.what_counts(keyed)
  @insert(game, play)
  if play.runs != keyed.runs or play.wicket != keyed.wicket {
    @notice.text.add(" The rest of the ball didn't count: the call won the match.")
  }
}

fn App.insert(edit self, take game: Game, play: Play) {
  (place, side_size) = (@cursor, game.side_size(@side))
  game.edit_innings(@side, place, innings => scoring.insert(edit innings, place, play, side_size))

  verb = if @is_at_play() { "Recorded" } else { "Inserted" }
  @commit(game, "{verb} {play.mark()} in over {place.over + 1}")
  if play.wicket?.how == :run_out and @is_at_play() and @book.game.finish(@side) is none {
    @notice.text.add(" Check who's on strike: s swaps the ends.")
  }
}

fn App.amend(edit self, take game: Game, play: Play) {
  (place, side_size) = (@cursor, game.side_size(@side))
  was = @innings().entry_at(place) else panic("no ball is selected to amend")
  what = "Amended {was.play.mark()} to {play.mark()} in over {place.over + 1}"
  game.edit_innings(@side, place, innings => scoring.amend(edit innings, place, play, side_size))
  @commit(game, what)
}

fn App.remove(edit self) {
  place = @cursor
  if @innings().entry_at(place) is some(entry) {
    what = "Removed {entry.play.mark()} from over {place.over + 1}"
    @edit_innings(what, innings => scoring.remove(edit innings, place))
  } else if scoring.can_remove_over(@innings(), place.over) {
    what = "Removed over {place.over + 1}"

    // allow(slow-guard): it counts the balls of one over.
    @edit_innings(what, innings => scoring.remove_over(edit innings, place.over))
  } else {
    @warn("Move back to a ball to remove it.")
  }
}

fn App.edit_innings(edit self, what: Str, change: fn(edit Innings)) {
  var game = copy @book.game
  game.edit_innings(@side, @cursor, change)
  @commit(game, what)
}

// Every change to the match goes through here, so that it can be undone.
fn App.commit(edit self, take game: Game, what: Str) {
  // No change leaves a closed innings with batters chosen for its next ball.
  claim @book == old @book or every side: Side {
    @book.game.endings[side] is none or @book.game.innings[side].choice is none
  }

  retirements = retiring.retire_at_score(edit game, @side, @innings())
  game.drop_lapsed_play_on()
  game.drop_closed_choices()
  if game == @book.game { return }
  label = Label { what, side: @side, place: if @is_at_play() { none } else { @cursor } }

  // Play itself needs no list of the figures that changed, unless it moves a revised target.
  is_listed = not @is_at_play() or target_change(Target.of(@book.game), Target.of(game)) is not none
  before = if is_listed { Card.of(@book.game, @side) } else { none }
  @book.change(game, label)
  @revision += 1
  @go_to_change(label)
  @before = if @side == label.side { before } else { none }
  @point_at_doubt()
  @notice = Notice { text: "{what}." }
  for retired in retirements {
    name = @book.game.player_name(label.side, retired.batter)
    @notice.text.add(" {name} has retired on {retired.runs}.")
  }
}

fn App.retrace(edit self, verb: Str, done: Str, step: fn(edit Book) -> Label?) {
  was = copy @book.game
  label = step(edit @book) else return @warn("There's nothing to {verb}.")
  @revision += 1
  @go_to_change(label)
  @before = Card.of(was, @side)
  @notice = Notice { text: "{done}: {label.what}." }
}
