import ./app { App }
import ./samples { pair }
import ./typing {
  card_of, league_app, limited_app, lines_of, marks, restarted, screen_of, side_of, type_keys,
}

fn batting(app: App) -> List<Text> { lines_of(card_of(app, app.side).batting) }

fn score_of(app: App) -> Text {
  card = card_of(app, app.side)
  "{card.score} after {card.overs}"
}

const one_over = "t⌫1⎋"

test "a batter retires on passing the score, and the screen says so" {
  app = league_app("4j44")
  expect screen_of(app).contains("Player 1 has retired on 12.")
  expect batting(app)[0] == "Player 1: retired not out 12 3 3 0"
  expect score_of(app) == "12-0 after 0.3" and app.batters() == pair(2, 1)
  expect app.innings() == limited_app("4j44rrs").innings()
}

test "one u takes back the runs and the retirement, even after a restart" {
  var app = restarted(league_app("4j44"))
  type_keys(edit app, "u")
  expect score_of(app) == "8-0 after 0.2" and app.batters() == pair(0, 1) and batting(app).size == 2
  type_keys(edit app, "U")
  expect marks(app) == "4 4 4 (ret)" and app.batters() == pair(2, 1)
}

test "extras don't take a batter to the score, but runs off a no-ball do" {
  var app = league_app("4j411b4w.")
  expect batting(app)[0] == "Player 1: not out 9 4 2 0"
  type_keys(edit app, "n1")
  expect batting(app)[0] == "Player 1: retired not out 10 5 2 0"
  expect score_of(app) == "17-0 after 0.5" and app.batters() == pair(1, 2)
}

test "a retirement after the sixth ball is in that over, and asks for no bowler" {
  app = league_app("4j4...2")
  expect marks(app) == "4 4 • • • 2 (ret) |" and app.mode is :browsing
  expect app.batters() == pair(1, 2) and app.bowler() is none and app.queries().is_empty()
}

test "nobody retires after the last ball of the innings, even if the overs were cut" {
  app = league_app(each(one_over, "O1\r") + "4j4...2")
  expect batting(app) == ["Player 1: not out 10 6 2 0", "Player 2: not out 0 0 0 0"]
}

test "a batter who is out on that ball doesn't retire" {
  app = league_app("4j4x2rs")
  expect batting(app)[0] == "Player 1: run out 10 3 2 0"
  expect score_of(app) == "10-1 after 0.3" and marks(app) == "4 4 2+W"
}

test "a partner who is out on that ball is replaced first" {
  app = league_app("4j4x2rn")
  expect batting(app)[..2] == ["Player 1: retired not out 10 3 2 0", "Player 2: run out 0 0 0 0"]
  expect score_of(app) == "10-1 after 0.3" and app.batters() == pair(2, 3)
  expect app.notice.text.contains("retired on 10. Check who's on strike")

  // That may leave nobody to come in, or end the innings.
  expect marks(league_app(side_of(each(2, 3)) + "4j4x2rn")) == "4 4 2+W"
}

test "a batter who retired comes back after the rest, and bats on" {
  var app = league_app(side_of(3) + "6j6")
  expect app.notice.text.contains("Player 1 has retired on 12.")
  type_keys(edit app, "66")
  expect app.notice.text.contains("Player 3 has retired on 12.") and app.batters() == pair(0, 1)
  type_keys(edit app, "6")
  expect batting(app)[0] == "Player 1: not out 18 3 0 3" and score_of(app) == "30-0 after 0.5"
}

test "a batter who comes back below the score retires on reaching it" {
  expect marks(league_app("6jrrs.Sa6")) == "6 (ret) • 6 (ret)"
}

test "a batter stays in if there's nobody to come in" {
  app = league_app(side_of(2) + "6j6")
  expect marks(app) == "6 6" and batting(app)[0] == "Player 1: not out 12 2 0 2"
}

test "a batter in the chase retires, unless that ball won the match" {
  app = league_app(one_over + "4j412..e6j6")
  expect app.book.game.result() == "Second side won by 10 wickets"
  expect batting(app) == ["Player 1: not out 12 2 0 2", "Player 2: not out 0 0 0 0"]
  expect marks(league_app(one_over + "4j413..e6j6")) == "6 6 (ret)"
}

test "setting the score retires nobody who is already there" {
  var app = limited_app("6j6")
  card = card_of(app, 0)
  expect batting(app)[0] == "Player 1: not out 12 2 0 2"
  type_keys(edit app, "t↓10⎋")
  expect card_of(app, 0) == card
  type_keys(edit app, "4")
  expect batting(app)[0] == "Player 1: not out 16 3 1 2"
}

test "raising the score, or making it blank, brings nobody back" {
  expect league_app("6j6t↓⌫⌫" + each("25⎋", "⎋")).innings() == league_app("6j6").innings()
}

test "the scorer can choose who takes over" {
  app = league_app("6j6Sg4")
  expect batting(app)[2..] == ["Player 7: not out 4 1 1 0"] and app.queries().is_empty()
}
