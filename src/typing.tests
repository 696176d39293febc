// Lets tests type at the interface, with one character for each key.
import random
import extra/tui { Frame, Key }
import ./app { App }
import ./book { Book }
import ./card { Card, Row }
import ./game { Game, Side, Team }
import ./queries { query_at }
import ./view

pub table key_for(char: Char) -> Key {
  '\r' => :enter
  '\t' => :tab
  '⎋'  => :escape
  '⌫'  => :backspace
  '←'  => :left
  '→'  => :right
  '↑'  => :up
  '↓'  => :down
  '⇞'  => :page_up
  '⇟'  => :page_down
  '⌦'  => :delete
  else => :char(char)
}

pub fn type_keys(edit app: App, keys: Str) {
  for char in keys.chars { app.press(key_for(char)) }
}

// Types the keys, and names a bowler if one is asked for. It gives up on a batter who can't be
// chosen.
pub fn key_ball(edit app: App, keys: Str) {
  type_keys(edit app, keys)
  if app.mode is :picking(picker) and picker.pick is :bowler_for(_, _) { type_keys(edit app, "j") }
  if app.mode is :picking(_) { type_keys(edit app, "⎋") }
}

// Leaves whatever a random session was in the middle of. Esc alone may not do it, since the team
// sheets stay open while a number on them is refused, so this rubs out a digit and presses it
// again.
pub fn leave_prompt(edit app: App) { type_keys(edit app, "⎋⌫⎋") }

// Presses f at each query, and returns to play.
pub fn fix_all(edit app: App) {
  for _ in 0..100 {
    if app.queries().is_empty() { return type_keys(edit app, "⎋") }
    type_keys(edit app, "⎋gf")
  }

  panic("f doesn't settle every query")
}

pub fn app_after(keys: Str) -> App {
  var app = App.new(Book.new())
  type_keys(edit app, keys)
  app
}

// Starts a match of four overs a side.
pub fn limited_app(keys: Str) -> App { app_after("t4⎋" + keys) }

// Starts a match of four overs a side, in which a batter retires at 10.
pub fn league_app(keys: Str) -> App { limited_app("t↓10⎋" + keys) }

// Returns the keys that cut the first side down to this many players.
pub fn side_of(players: Int) -> Text { "t↓↓↓↓{"-".repeat(11 - players)}⎋" }

// The first side makes 21-0 in its four overs, and the chase begins.
pub const the_21 = "4j4....4k4....4.....1.....e"

// Rain ends the first side's innings at 20-0, after 2.3 of its four overs.
pub const rained_at_20 = "4j4....4k4....4..er"

pub fn frame_of(app: App, size: (Int, Int) = (80, 24)) -> Frame {
  var frame = Frame.new(size)
  view.draw(edit frame, app)
  frame
}

pub fn screen_of(app: App) -> Text { frame_of(app).text() }

// Returns the innings that's on the screen, with a bar between overs.
pub fn marks(app: App) -> Text {
  app.innings().overs
    .map(over => over.entries.map(entry => entry.play.mark()).join(" "))
    .join(" | ")
    .trim()
}

pub fn card_of(app: App, side: Side) -> Card { Card.of(app.book.game, side) }

// Returns the lines of a card, such as "Player 1: not out 4 2 1 0".
pub fn lines_of(rows: [Row]) -> List<Text> { rows.map(row => "{row.name}: {row.cells.join(" ")}") }

pub fn batting(app: App) -> List<Text> { lines_of(card_of(app, app.side).batting) }

// Returns whether the chase is queried for running on past its winning run.
pub fn runs_on(app: App) -> Bool {
  app.queries()
    .any(((side, place)) => query_at(app.book.game, side, place) is some(:after_the_win(_)))
}

// Returns whether the last key undid or redid a change.
pub fn is_retracing(app: App) -> Bool {
  app.notice.text.starts_with("Undid") or app.notice.text.starts_with("Redid")
}

// Returns the app as it would be after quitting and starting again.
pub fn restarted(app: App) -> App { App.new(Book.from_json(app.book.to_json())) }

// Starts a match between two villages, in which j is Yates and k is Zeal.
pub fn village_app(keys: Str) -> App {
  var played = Game {}
  played.terms.over_limit = 20
  played.terms.teams[0] = Team {
    name: "Upper Wold",
    players: [
      "Abbot", "Baker", "Cole", "Dunn", "Eves", "Featherstonehaugh", "Gale", "Hart", "Ince", "Judd",
      "Kemp",
    ],
  }

  played.terms.teams[1] = Team {
    name: "Nether End",
    players: [
      "Oram", "Pike", "Quill", "Rudd", "Shah", "Tull", "Usher", "Vane", "Webb", "Yates", "Zeal",
    ],
  }

  var app = App.new(Book.new(played))
  type_keys(edit app, keys)
  app
}

pub fn one_of(edit rng: random.Rng, choices: [Text]) -> Text { choices[rng.below(choices.size)] }

// Whole actions make a random session go deep, and single keys break into them.
const gestures: List<Text> = [
  ".", "1", "1", "2", "4", "......", "1.1.1.", "w.", "w1", "n4", "nb1", "l1", "p5", "xb", "xcb",
  "x1rn", "wxsa", "rrs", "rbn", "←", "←←←", "↑", "↑↑", "→", "↓", "\t", "⎋", "\r", "\r1", "\r2",
  "\rw.", "\rxb", "\rxrn", "i1", "I.", "ixl", "d", "dd", "g", "gf", "gk", "f", "k", "s", "Sc", "Nd",
  "ca", "Cb", "o", "ea", "ed", "u", "uu", "U", "a", "b", "i", "n", "x", "S", "t↓↓↓↓-⎋", "t↓↓↓↓→+⎋",
  "t↓↓ ⎋", "t⌫⌫3⎋", "⎋xbSe", "⎋s←\r1", "⎋xbSe←\rxrs", "⎋b2", "a4", "6",
]

// These take a short match into its chase, and change its terms on the way.
const rain_gestures: List<Text> = [
  "⎋O1\r", "⎋O2\r", "⎋O3\r", "O4\r", "O5\r", "O", "⎋T9\r", "T25\r", "T\r", "T", "⎋er", "⎋e", "⎋enu",
  "⎋6", "⎋4b.1.2.", "⎋2b.....", "⎋xb", "⎋\t←\r3", "⎋\t←d", "⎋←d", "⎋↑i2", "⎋gk", "⎋gf", "⎋1bo.ber",
]

// These take batters to the score to retire at, in play and by corrections, and change that score.
const league_gestures: List<Text> = [
  "⎋2", "⎋4", "⎋n3", "⎋x3rs", "⎋x2rn", "⎋←←\r4", "⎋↑\r6", "⎋←←i4", "⎋←s", "⎋gf", "⎋t↓⌫3⎋", "⎋t↓⌫8⎋",
]

// Types a random session, and calls `check` with the state before and after each key. The sides are
// small, so that they're often all out. It rains in one session out of three, and batters retire
// at a score in two out of five.
pub fn random_session(seed: u64, check: fn(App, App)) -> App {
  play_session(seed, seed % 3 == 2, seed % 5 >= 3, check)
}

pub fn wet_session(seed: u64, check: fn(App, App)) -> App {
  play_session(seed, true, seed % 5 >= 3, check)
}

pub fn league_session(seed: u64, check: fn(App, App)) -> App {
  play_session(seed, seed % 3 == 2, true, check)
}

fn play_session(seed: u64, is_wet: Bool, is_league: Bool, check: fn(App, App)) -> App {
  var rng = random.new(seed), played = Game {}
  for edit team in played.terms.teams { team.players.truncate(5) }
  if is_wet { played.terms.over_limit = 4 }
  if is_league { played.terms.retire_at = 5 }

  var app = App.new(Book.new(played))
  for _ in 0..60 {
    choices = if is_league and rng.below(3) == 0 {
      league_gestures
    } else if is_wet and rng.below(3) > 0 {
      rain_gestures
    } else {
      gestures
    }

    var keys = one_of(edit rng, choices)
    if app.mode is :picking(_) { keys = "b" + keys }
    for char in keys.chars {
      before = copy app
      app.press(key_for(char))
      check(before, app)
    }
  }

  app
}
