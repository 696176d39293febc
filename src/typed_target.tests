// A target that the scorer types, from a league's tables.
import ./card { scorecard }
import ./samples { at }
import ./typing { app_after, card_of, limited_app, marks, restarted, screen_of, the_21, type_keys }

const nineteen = the_21 + "O3\rT19\r"

test "a typed target takes the worked one's place, and has no par" {
  app = limited_app(nineteen)
  expect screen_of(app).lines()[1].trim()
    == "Second side need 19 to win from 18 balls at 6.33 an over"
  expect screen_of(app).contains("typed target 19")
  expect scorecard(app.book.game).contains("Target 19, typed. Overs: First side 4, Second side 3")
}

test "T Enter returns to the worked target, and the limit stays fixed" {
  expect limited_app(nineteen + "T\r").book.game == limited_app(the_21 + "O3\r").book.game
  expect limited_app(the_21 + "T19\r" + each("", "T\r") + "t⌫3⎋").book.game.terms.over_limit == 4
  expect limited_app(the_21 + "T\r").book == limited_app(the_21).book
}

test "a target is from 1 to 999" {
  expect limited_app(the_21 + "T1\r").book.game.target() == 1
  expect limited_app(the_21 + "T999\r").book.game.target() == 999
  app = limited_app(nineteen + "T" + each("0", "1000", "9".repeat(30)) + "\r")
  expect screen_of(app).contains("from 1 to 999") and app.book == limited_app(nineteen).book
}

test "T is refused with no limit or no chase, and its number isn't scored" {
  (start, reason) = each(("4j", "no limit"), ("4jed4j", "no limit"), ("t4⎋4j", "in the chase"))
  app = app_after(start + each("T", "T19\r"))
  expect screen_of(app).contains(reason) and app.book == app_after(start).book
}

test "Esc leaves the target as it was" {
  expect limited_app(nineteen + each("T", "T5") + "⎋").book == limited_app(nineteen).book
}

test "the result goes by a typed target" {
  (keys, result) = each(
    ("T5\r4jw4", "Second side won by 10 wickets (revised target)"),
    ("T5\r4jea", "Match tied (revised target)"),
    ("T30\r6j666ea", "First side won by 5 runs (revised target)"),
    ("T22\r6j666", "Second side won by 10 wickets"),
    ("6j6xbxbT12\r", "Second side won by 8 wickets (revised target)"),
    ("T30\r6j666xbT\r", "Second side won by 9 wickets"),
    ("4j4.....k.erT6\r", "Second side won by 3 runs (revised target)"),
  )
  expect limited_app(the_21 + keys).book.game.result() == result
}

test "only the call counts of a wide that reaches a typed target" {
  expect marks(limited_app(the_21 + "T5\r4jw4")) == "4 wd"
  expect marks(limited_app(the_21 + "T30\r6j663w4")) == "6 6 6 3 wd+4"
}

test "a higher target restarts a chase that was won" {
  var app = limited_app(the_21 + "6j666T30\r")
  expect app.book.game.result() is none
  type_keys(edit app, "4")
  expect card_of(app, 1).score == "28-0"
}

// The first ball of the match was really a dot.
const amended = nineteen + "\t↑↑↑↑\r."

test "a typed target stays through a correction, but is queried, even after a restart" {
  app = each(limited_app(amended), restarted(limited_app(amended)))
  doubt = "Is the target still 19? First side's total has gone from 21 to 17."
  expect app.book.game.target() == 19 and screen_of(app).contains("? {doubt} Press g")
  expect scorecard(app.book.game).contains("Provisional: {doubt}")
}

test "the query can be settled in any of three ways, or taken back" {
  var app = restarted(limited_app(amended))
  (keys, target) = each(("gk", 19), ("ggk", 19), ("gf", 13), ("gT15\r", 15), ("u", 19))
  type_keys(edit app, keys)
  expect app.book.game.target() == target and not screen_of(app).contains("Is the target")
  expect not scorecard(app.book.game).contains("Provisional")
}

test "g shows how to settle it, and u brings it back" {
  screen = screen_of(limited_app(amended + "g"))
  expect screen.contains("typed target 19?")
  expect screen.contains("k keep it  f take the worked one, 13  T type another")
  expect limited_app(amended + each("gk", "gf") + "u").book.game == limited_app(amended).book.game
}

test "a target that's kept is queried again if the new facts change" {
  expect screen_of(limited_app(amended + "gk\t↑↑↑↑\r4")).contains("gone from 17 to 21")
}

test "the query lapses when the facts are as they were" {
  expect not limited_app(each(amended + "\r4", nineteen + "O2\rO3\r")).book.game.is_target_queried()
}

test "a change in either side's balls is queried too" {
  (keys, doubt) = each(
    (nineteen + "O2\r", "Second side's balls have gone from 18 to 12."),
    (nineteen + "4j.....er", "Second side's balls have gone from 18 to 6."),
    ("4j.....4k.erT9\r\t←d", "First side's balls have gone from 8 to 7."),
    ("4j.....4k.erT9\r\t←←d", "total has gone from 8 to 4, and First side's balls have gone"),
  )
  expect scorecard(limited_app(keys).book.game).contains(doubt)
}

test "play, and a correction that leaves the facts alone, raise no query" {
  expect not limited_app(nineteen + each("4j6←d", "\t↑↑↑↑\rl4")).book.game.is_target_queried()
}

test "k and f leave the target alone until g has gone there" {
  expect limited_app(amended + each("", "⎋", "g⎋", "g←") + each("k", "f")).book
    == limited_app(amended).book
}

test "play goes on from the target's query, which stays open" {
  app = limited_app(amended + "g4j")
  expect marks(app) == "4" and app.book.game.is_target_queried()
}

test "g goes round the target's query and the others, and each is settled by itself" {
  var app = limited_app(nineteen + "\t↑↑↑↑\r1")
  type_keys(edit app, "g")
  expect app.mode is :at_target
  type_keys(edit app, "g")
  expect app.mode is :browsing and (app.side, app.cursor) == (0, at(0, 1))
  type_keys(edit app, "k")
  expect app.queries().is_empty() and app.book.game.is_target_queried()
}

test "a query about who faces next isn't settled with the target's" {
  app = limited_app(nineteen + "1j1xbSg←\rxrsO2\rgk")
  expect app.doubt() == :wrong_batters and not app.book.game.is_target_queried()
}

test "a chase that's already at the worked target wins when f takes it" {
  result = limited_app(nineteen + "6j6xbO2\rgf").book.game.result()
  expect result == "Second side won by 9 wickets (revised target)"
}
