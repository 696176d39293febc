// A target that the scorer types, from a league's tables.
import ./card { scorecard }
import ./typing { app_after, card_of, limited_app, marks, screen_of, the_21, type_keys }

const nineteen = the_21 + "O3\rT19\r"

test "a typed target takes the worked one's place, and has no par" {
  app = limited_app(nineteen)
  expect screen_of(app).lines()[1].trim()
    == "Second side need 19 to win from 18 balls at 6.33 an over"
  expect screen_of(app).contains("typed target 19")
  expect scorecard(app.book.game).contains("Target 19, typed. Overs: First side 4, Second side 3")
}

test "T Enter returns to the worked target, and the limit stays fixed" {
  expect limited_app(nineteen + "T\r").book.game == limited_app(the_21 + "O3\r").book.game
  expect limited_app(the_21 + "T19\r" + each("", "T\r") + "t⌫3⎋").book.game.terms.over_limit == 4
  expect limited_app(the_21 + "T\r").book == limited_app(the_21).book
}

test "a target is from 1 to 999" {
  expect limited_app(the_21 + "T1\r").book.game.target() == 1
  expect limited_app(the_21 + "T999\r").book.game.target() == 999
  app = limited_app(nineteen + "T" + each("0", "1000", "9".repeat(30)) + "\r")
  expect screen_of(app).contains("from 1 to 999") and app.book == limited_app(nineteen).book
}

test "T is refused with no limit or no chase, and its number isn't scored" {
  (start, reason) = each(("4j", "no limit"), ("4jed4j", "no limit"), ("t4⎋4j", "in the chase"))
  app = app_after(start + each("T", "T19\r"))
  expect screen_of(app).contains(reason) and app.book == app_after(start).book
}

test "Esc leaves the target as it was" {
  expect limited_app(nineteen + each("T", "T5") + "⎋").book == limited_app(nineteen).book
}

test "the result goes by a typed target" {
  (keys, result) = each(
    ("T5\r4jw4", "Second side won by 10 wickets (revised target)"),
    ("T5\r4jea", "Match tied (revised target)"),
    ("T30\r6j666ea", "First side won by 5 runs (revised target)"),
    ("T22\r6j666", "Second side won by 10 wickets"),
    ("6j6xbxbT12\r", "Second side won by 8 wickets (revised target)"),
    ("T30\r6j666xbT\r", "Second side won by 9 wickets"),
    ("4j4.....k.erT6\r", "Second side won by 3 runs (revised target)"),
  )
  expect limited_app(the_21 + keys).book.game.result() == result
}

test "only the call counts of a wide that reaches a typed target" {
  expect marks(limited_app(the_21 + "T5\r4jw4")) == "4 wd"
  expect marks(limited_app(the_21 + "T30\r6j663w4")) == "6 6 6 3 wd+4"
}

test "a higher target restarts a chase that was won" {
  var app = limited_app(the_21 + "6j666T30\r")
  expect app.book.game.result() is none
  type_keys(edit app, "4")
  expect card_of(app, 1).score == "28-0"
}
