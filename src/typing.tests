// Lets tests type at the interface, with one character for each key.
import extra/tui { Key }
import ./app { App }
import ./book { Book }
import ./game { Game, Team }

pub table key_for(char: Char) -> Key {
  '\r' => :enter
  '\t' => :tab
  '⎋'  => :escape
  '⌫'  => :backspace
  '←'  => :left
  '→'  => :right
  '↑'  => :up
  '↓'  => :down
  else => :char(char)
}

pub fn type_keys(edit app: App, keys: Str) {
  for char in keys.chars { app.press(key_for(char)) }
}

pub fn app_after(keys: Str) -> App {
  var app = App.new(Book.new())
  type_keys(edit app, keys)
  app
}

// Returns the innings that's on the screen, with a bar between overs.
pub fn marks(app: App) -> Text {
  app.innings().overs
    .map(over => over.entries.map(entry => entry.play.mark()).join(" "))
    .join(" | ")
    .trim()
}

// Starts a match between two villages, in which j is Yates and k is Zeal.
pub fn village_app(keys: Str) -> App {
  var played = Game {}
  played.terms.over_limit = 20
  played.terms.teams[0] = Team {
    name: "Upper Wold",
    players: [
      "Abbot", "Baker", "Cole", "Dunn", "Eves", "Featherstonehaugh", "Gale", "Hart", "Ince", "Judd",
      "Kemp",
    ],
  }

  played.terms.teams[1] = Team {
    name: "Nether End",
    players: [
      "Oram", "Pike", "Quill", "Rudd", "Shah", "Tull", "Usher", "Vane", "Webb", "Yates", "Zeal",
    ],
  }

  var app = App.new(Book.new(played))
  type_keys(edit app, keys)
  app
}
