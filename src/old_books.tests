import ./app { App }
import ./ball { Play }
import ./book { Book }
import ./samples { at, hit, pair }
import ./typing { app_after, batting, limited_app, screen_of, type_keys }

// The earlier program saved this after the keys xbjSgp5.
const sent_in_then_penalty: List<Text> = [
  `{"game":{"terms":{"teams":[{"name":"","players":["","","","","","","","","","",""]},`,
  `{"name":"","players":["","","","","","","","","","",""]}]},"innings":[{"openers":`,
  `{"striker":0,"non_striker":1},"overs":[{"entries":[{"batters":{"striker":0,"non_striker":1},`,
  `"bowler":9,"play":{"kind":"hit","runs":0,"is_all_run":false,"wicket":{"how":"bowled",`,
  `"end":"striker"}}},{"batters":{"striker":6,"non_striker":1},"bowler":9,"play":`,
  `{"kind":"penalty","runs":5,"is_all_run":false},"in_spite_of":{"batters":{"striker":0,`,
  `"non_striker":1},"departed":0}}],"bowler":9}]},{"openers":{"striker":0,"non_striker":1},`,
  `"overs":[{"entries":[]}]}],"endings":[null,null]},"to_undo":[{"label":`,
  `{"what":"Recorded W in over 1","side":0},"patch":{"first":{"openers":{"striker":0,`,
  `"non_striker":1},"start":0,"end":1,"overs":[{"entries":[]}]},"endings":[null,null]}},`,
  `{"label":{"what":"Put in Player 7","side":0},"patch":{"first":{"openers":{"striker":0,`,
  `"non_striker":1},"start":1,"end":1,"overs":[]},"endings":[null,null]}},{"label":`,
  `{"what":"Recorded 5pen in over 1","side":0},"patch":{"first":{"openers":{"striker":0,`,
  `"non_striker":1},"choice":{"batters":{"striker":6,"non_striker":1},"in_spite_of":{"batters":`,
  `{"striker":0,"non_striker":1},"departed":0}},"start":0,"end":1,`,
  `"overs":[{"entries":[{"batters":{"striker":0,"non_striker":1},"bowler":9,"play":`,
  `{"kind":"hit","runs":0,"is_all_run":false,"wicket":{"how":"bowled","end":"striker"}}}],`,
  `"bowler":9}]},"endings":[null,null]}}],"to_redo":[]}`,
]

test "an old book opens with its history, as if it had been keyed today" {
  var app = App.new(Book.from_json(sent_in_then_penalty.join("")))
  expect app.batters() == pair(6, 1)
  for keys in ["xbjSgp5", "xbjSg", "xbj"] {
    expect app.book.game == app_after(keys).book.game
    type_keys(edit app, "u")
  }

  expect app.book.game == Game {}
  type_keys(edit app, "UUU")
  expect app.book.game == app_after("xbjSgp5").book.game
}

// The earlier program gave penalty runs their players just as it did a dot ball.
fn old_game(keys: Str) -> Game {
  var game = copy app_after(keys).book.game
  for edit over in game.innings[0].overs {
    for edit entry in over.entries {
      if entry.play == hit(0) { entry.play = Play { kind: :penalty, runs: 5 } }
    }
  }

  game
}

// Opens the match as it was saved before the book noted who was sent in.
fn opened(game: Game) -> App {
  var saved = Book.new(game).to_json().replace(`,"has_sent_in":true`, "")
  for player in 0..11 { saved = saved.replace(`,"sent_in":` + "{player}", "") }
  expect not saved.contains("sent_in")
  App.new(Book.from_json(saved))
}

test "the batters who were chosen around old penalty runs stay chosen, with no new query" {
  keys = each(".jScNd4", "ScNd.j4", "1js.4", "1j.s4", "1js..", "1j.s", "xbjSg.", "xbjSg.s.1")
  app = opened(old_game(keys))
  expect app.queries().is_empty() and app.batters() == app_after(keys).batters()
  expect app.innings().entries().all(it => (it.play.kind is :penalty) == (it.batters is none))
}

test "a query at old penalty runs moves to the ball after them" {
  expect opened(old_game("1j.4←←←\r2")).queries() == [(0, at(0, 2))]
  app = opened(old_game("xbjSg.←←\r2"))
  expect app.queries() == [(0, at(0, 2))] and app.batters() == pair(6, 1)
}

test "an old book's closed innings has no batters chosen" {
  var game = copy app_after("4jxbSg").book.game
  game.endings[0] = :called_off
  expect opened(game).book.game == app_after("4jxbSged").book.game
}

test "in an old book, f leaves a batter who was sent in, and brings the rest in in turn" {
  (choice, batter) = each(("", 2), ("Sf", 5))
  var app = opened(app_after("4jxb.xb{choice}6").book.game)
  type_keys(edit app, "←←←←\r.ff⎋")
  expect app.batters() == pair(batter, 1) and app.queries().is_empty()
}

test "an old book with a batter out of turn opens with no new query" {
  app = opened(app_after("4jxbxb6←←d").book.game)
  expect app.queries().is_empty() and app.batters() == pair(3, 1)
}

// The program saved this before it was tidied, in a match of four overs, after the keys
// 4j...xbSe.←d.
const sixth_ball_removed: [u8] = embed "sixth_ball_removed.json"

test "a saved choice of batters still waits for the ball that makes up its over" {
  var app = App.new(Book.from_json(sixth_ball_removed))
  expect app.book == limited_app("4j...xbSe.←d").book and app.queries().size == 1
  expect app.book.to_json().bytes == sixth_ball_removed.trim()
  type_keys(edit app, "gf1")
  expect screen_of(app).contains("5-1   overs 1 of 4") and app.queries().is_empty()
  expect batting(app)[1..] == ["Player 2: not out 0 0 0 0", "Player 5: not out 1 1 0 0"]
}
