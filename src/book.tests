import ./ball { Runs }
import ./samples { at, hits, innings_of }

fn label(what: Str) -> Label { Label { what, side: 0, place: at(0, 0) } }

fn game_of_hits(runs: [Runs]) -> Game { Game { innings: [innings_of(hits(runs)), Innings {}] } }

test "every change can be undone in turn, and then redone" (games: List<Game>) {
  var book = Book.new()
  for game in games { book.change(game, label("")) }
  for game in reverse games {
    expect book.game == game
    expect book.undo() is not none
  }

  expect book.game == Game {} and book.undo() is none
  for game in games {
    expect book.redo() is not none
    expect book.game == game
  }

  expect book.redo() is none
}

test "a new change drops what could have been redone" {
  var book = Book.new()
  book.change(game_of_hits([1]), label("a single"))
  expect book.undo() == label("a single")
  book.change(game_of_hits([2]), label("two"))
  expect book.redo() is none and book.game == game_of_hits([2])
}

test "a step holds only the over that changed" {
  var runs = List.filled(60, Runs(0)), book = Book.new(game_of_hits(runs))
  runs[32] = 4
  book.change(game_of_hits(runs), label(""))
  expect book.to_undo[0].patch.first?.overs.size == 1
}

test "a book reads back with its history" {
  var book = Book.new()
  book.change(game_of_hits([1]), label("a single"))
  book.change(game_of_hits([1, 4]), label("a four"))
  _ = book.undo()
  expect Book.from_json(book.to_json()) == book
}

test "a damaged book is refused" {
  var book = Book.new()
  book.change(game_of_hits([1]), label("a single"))
  saved = book.to_json()
  expect Book.from_json(saved.replace(`"bowler":9`, `"bowler":11`)) fails Damage.unknown_player
  expect Book.from_json(saved.replace(`"end":1`, `"end":2`)) fails Damage.broken_history
  expect Book.from_json(saved.replace(`"hit"`, `"stoppage"`)) fails json.Error { .. }
}
