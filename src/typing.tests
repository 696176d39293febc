// Lets tests type at the interface, with one character for each key.
import extra/tui { Key }
import ./app { App }
import ./book { Book }

pub table key_for(char: Char) -> Key {
  '\r' => :enter
  '\t' => :tab
  '⎋'  => :escape
  '⌫'  => :backspace
  '←'  => :left
  '→'  => :right
  '↑'  => :up
  '↓'  => :down
  else => :char(char)
}

pub fn type_keys(edit app: App, keys: Str) {
  for char in keys.chars { app.press(key_for(char)) }
}

pub fn app_after(keys: Str) -> App {
  var app = App.new(Book.new())
  type_keys(edit app, keys)
  app
}

// Returns the innings that's on the screen, with a bar between overs.
pub fn marks(app: App) -> Text {
  app.innings().overs
    .map(over => over.entries.map(entry => entry.play.mark()).join(" "))
    .join(" | ")
    .trim()
}
