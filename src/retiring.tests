// Retiring at the score, case by case. retiring_model.tests tries it on random sessions.
import ./app { App }
import ./samples { at, pair }
import ./typing {
  app_after, batting, card_of, league_app, limited_app, marks, restarted, screen_of, side_of,
  type_keys,
}

fn score_of(app: App) -> Text {
  card = card_of(app, app.side)
  "{card.score} after {card.overs}"
}

const one_over = "t⌫1⎋"

test "a batter retires on passing the score, and the screen says so" {
  app = league_app("4j44")
  expect screen_of(app).contains("Player 1 has retired on 12.")
  expect batting(app)[0] == "Player 1: retired not out 12 3 3 0"
  expect score_of(app) == "12-0 after 0.3" and app.batters() == pair(2, 1)
  expect app.innings() == limited_app("4j44rrs").innings()
}

test "one u takes back the runs and the retirement, even after a restart" {
  var app = restarted(league_app("4j44"))
  type_keys(edit app, "u")
  expect score_of(app) == "8-0 after 0.2" and app.batters() == pair(0, 1) and batting(app).size == 2
  type_keys(edit app, "U")
  expect marks(app) == "4 4 4 (ret)" and app.batters() == pair(2, 1)
}

test "extras don't take a batter to the score, but runs off a no-ball do" {
  var app = league_app("4j411b4w.")
  expect batting(app)[0] == "Player 1: not out 9 4 2 0"
  type_keys(edit app, "n1")
  expect batting(app)[0] == "Player 1: retired not out 10 5 2 0"
  expect score_of(app) == "17-0 after 0.5" and app.batters() == pair(1, 2)
}

test "a retirement after the sixth ball is in that over, and asks for no bowler" {
  app = league_app("4j4...2")
  expect marks(app) == "4 4 • • • 2 (ret) |" and app.mode is :browsing
  expect app.batters() == pair(1, 2) and app.bowler() is none and app.queries().is_empty()
}

test "nobody retires after the last ball of the innings, even if the overs were cut" {
  app = league_app(each(one_over, "O1\r") + "4j4...2")
  expect batting(app) == ["Player 1: not out 10 6 2 0", "Player 2: not out 0 0 0 0"]
}

test "a batter who is out on that ball doesn't retire" {
  app = league_app("4j4x2rs")
  expect batting(app)[0] == "Player 1: run out 10 3 2 0"
  expect score_of(app) == "10-1 after 0.3" and marks(app) == "4 4 2+W"
}

test "a partner who is out on that ball is replaced first" {
  app = league_app("4j4x2rn")
  expect batting(app)[..2] == ["Player 1: retired not out 10 3 2 0", "Player 2: run out 0 0 0 0"]
  expect score_of(app) == "10-1 after 0.3" and app.batters() == pair(2, 3)
  expect app.notice.text.contains("retired on 10. Check who's on strike")

  // That may leave nobody to come in, or end the innings.
  expect marks(league_app(side_of(each(2, 3)) + "4j4x2rn")) == "4 4 2+W"
}

test "a batter who retired comes back after the rest, and bats on" {
  var app = league_app(side_of(3) + "6j6")
  expect app.notice.text.contains("Player 1 has retired on 12.")
  type_keys(edit app, "66")
  expect app.notice.text.contains("Player 3 has retired on 12.") and app.batters() == pair(0, 1)
  type_keys(edit app, "6")
  expect batting(app)[0] == "Player 1: not out 18 3 0 3" and score_of(app) == "30-0 after 0.5"
}

test "a batter who comes back below the score retires on reaching it" {
  expect marks(league_app("6jrrs.Sa6")) == "6 (ret) • 6 (ret)"
}

test "a batter stays in if there's nobody to come in" {
  app = league_app(side_of(2) + "6j6")
  expect marks(app) == "6 6" and batting(app)[0] == "Player 1: not out 12 2 0 2"
}

test "a batter in the chase retires, unless that ball won the match" {
  app = league_app(one_over + "4j412..e6j6")
  expect app.book.game.result() == "Second side won by 10 wickets"
  expect batting(app) == ["Player 1: not out 12 2 0 2", "Player 2: not out 0 0 0 0"]
  expect marks(league_app(one_over + "4j413..e6j6")) == "6 6 (ret)"
}

test "setting the score retires nobody who is already there" {
  var app = limited_app("6j6")
  card = card_of(app, 0)
  expect batting(app)[0] == "Player 1: not out 12 2 0 2"
  type_keys(edit app, "t↓10⎋")
  expect card_of(app, 0) == card
  type_keys(edit app, "4")
  expect batting(app)[0] == "Player 1: not out 16 3 1 2"
}

test "raising the score, or making it blank, brings nobody back" {
  expect league_app("6j6t↓⌫⌫" + each("25⎋", "⎋")).innings() == league_app("6j6").innings()
}

test "the scorer can choose who takes over" {
  app = league_app("6j6Sg4")
  expect batting(app)[2..] == ["Player 7: not out 4 1 1 0"] and app.queries().is_empty()
}

test "the partner's replacement can be chosen at the retirement" {
  app = league_app("4j4x2rn←Sg⎋")
  expect app.batters() == pair(6, 2) and app.queries().is_empty()
}

test "a correction that takes a batter to the score retires that batter, and is undone with it" {
  (correction, over) =
    each(("\r4", "4 4 4 (ret)"), ("i4", "4 4 4 (ret) •"), ("I4", "4 4 • 4 (ret)"))
  app = league_app("4j4.←" + correction)
  expect marks(app) == over
  expect screen_of(app).contains("Player 1 has retired on 12.")
  expect league_app("4j4.←{correction}u").book.game == league_app("4j4.").book.game
}

// The first ball was really a four, so Player 1 had 10 after the third, and faced two more.
const found_late = "2j42.1←←←←←\r4"

test "the retirement follows the ball that got there, and later balls are only queried" {
  app = league_app(found_late)
  expect marks(app) == "4 4 2 (ret) • 1" and app.notice.text.contains("has retired on 10.")
  expect app.innings().entries()[4..] == limited_app(found_late).innings().entries()[3..]
  expect app.cursor == at(0, 4) and app.queries() == [(0, at(0, 4))]
  expect screen_of(app).contains("Who faced this? The ball before leaves Player 3 on strike")
}

test "f gives the later balls to the next batter" {
  expect league_app(found_late + "f").book.game == league_app("4j42.1").book.game
}

test "k, or removing the retirement, lets the batter bat on" {
  app = league_app(found_late + each("k", "←d") + "⎋s4")
  expect batting(app) == ["Player 1: not out 15 6 3 0", "Player 2: not out 0 0 0 0"]
  expect app.queries().is_empty()
}

test "a retirement leaves the batters who were chosen for the next ball, and queries them" {
  app = league_app("4j4.Ng←\r2")
  expect marks(app) == "4 4 2 (ret)" and app.innings().entries()[3].batters == pair(0, 1)
  expect app.batters() == pair(0, 6) and app.doubt() == :wrong_batters
}

test "a batter who was sent in for the partner is still the one who replaces that partner" {
  expect league_app("4j4xrnSg←\rx2rnf").batters() == pair(6, 2)
}

test "a batter retires on being given the runs by f, s or S" {
  expect league_app("4j14←←\r2f").book.game == league_app("4j24").book.game
  app = league_app("4j16←" + each("s", "Sa"))
  expect marks(app) == "4 1 6 (ret)" and app.notice.text.contains("Player 1 has retired on 11.")
}

test "the next batter retires in turn if the later balls are enough" {
  app = league_app("6j.3←←\r4t↓⌫⌫3⎋gf")
  expect marks(app) == "6 4 (ret) 3 (ret)" and app.notice.text.contains("Player 3 has retired")
}

test "a retirement stays if its runs are taken away, and isn't written twice when they're back" {
  expect batting(league_app("4j44←←\rl4"))[0] == "Player 1: retired not out 8 3 2 0"
  expect marks(league_app("4j44←←\rl4\r4")) == "4 4 4 (ret)"
  expect marks(league_app("4j4....rrnk←←\r2")) == "4 4 • • • 2 | (ret)"
}

test "a batter who is batting after being out doesn't retire" {
  expect marks(league_app(".j44←←←\rxb⎋4")) == "W 4 4 4"
}

test "a correction goes by who was left to come in at that ball" {
  app = league_app(side_of(3) + "4j4.xbxbe\t←←←\r2")
  expect marks(app) == "4 4 2 (ret) W W" and card_of(app, 0).score == "10-2"
}

test "in a finished innings, only the ball that ended it retires nobody" {
  start = one_over + "4j4...." + each("", "e\t")
  expect marks(league_app(start + "←\r2")) == "4 4 • • • 2 |"
  expect marks(league_app(start + "←I2")) == "4 4 • • • • 2 |"
  expect marks(league_app(start + "←←\r2")) == "4 4 • • 2 (ret) • |"
}

test "a last ball that was really a no-ball didn't end the innings" {
  app = league_app(one_over + "4j4....←\rn2f")
  expect marks(app) == "4 4 • • • nb+2 (ret)" and app.batters() == pair(2, 1)
}

test "a batter retires before a declaration, but not if nobody else can bat" {
  expect marks(league_app("4j4.ed\t←\r2")) == "4 4 2 (ret)"
  expect marks(league_app("4j4.ea\t←\r2")) == "4 4 2"
}

test "nobody retires at a ball that a correction makes the winning one, or after it" {
  expect marks(league_app("9jed4j4..←←\r2")) == "4 4 2 •"
  expect marks(league_app("9jedb4j.4←←←I6")) == "4b 6 • 4"
}

test "a target that was moved afterwards doesn't make a ball the winning one" {
  app = league_app("9jb9ed4j4.xbT5\r←←\r2")
  expect marks(app) == "4 4 2 (ret) W"
  expect app.book.game.result() == "Second side won by 9 wickets (revised target)"
  expect marks(league_app("9jb9ed4j4....er←←\r2")) == "4 4 • • 2 (ret) • |"
}

// The team sheets' line for the score.

test "the line starts blank, and is shown once for both sides" {
  expect app_after("").book.game.terms.retire_at is none
  expect screen_of(app_after("t")).contains("Retire at none")
  screen = screen_of(app_after("t↓→25"))
  expect screen.contains("Retire at 25_") and screen.count("Retire at") == 1
}

test "the line takes a number from 1 to 999, which is saved" {
  score = each(1, 25, 999)
  expect restarted(app_after("t↓{score}⎋")).book.game.terms.retire_at == score
}

test "any other number is refused with the reason" {
  app = app_after("t↓25⎋t↓⌫⌫" + each("0", "1000", "99999999999999999999") + each("⎋", "\r"))
  expect app.mode is :teams(_) and app.book.game.terms.retire_at == 25
  expect screen_of(app).contains("Type a score from 1 to 999")
}

test "the line can be made blank again, and that can be undone" {
  expect app_after("t↓25⎋t↓⌫⌫⎋").book.game.terms.retire_at is none
  expect app_after("t↓25⎋t↓⌫⌫⎋u").book.game.terms.retire_at == 25
}

test "the line can be changed after rain or the result, and outlasts the toss" {
  expect limited_app(each("O2\r", "4jed6j", "en") + "t↓25⎋").book.game.terms.retire_at == 25
  expect app_after("t↓↓↓Wold↑↑25↓ ⎋").book.game.terms.retire_at == 25
}

test "Enter goes on from the first side's last player to the second side's name" {
  expect app_after("t{"\r".repeat(16)}Wold⎋").book.game.team_name(1) == "Wold"
}
