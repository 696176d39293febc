// A match that's abandoned, with no result.
import ./card { scorecard }
import ./typing { app_after, card_of, limited_app, marks, restarted, screen_of, the_21, type_keys }

test "an abandoned match takes corrections but no more balls, until that's undone" {
  // With no limit, this is all that can be done about rain.
  var app = app_after("4j4....")
  for keys in ["O", "T", "er"] {
    type_keys(edit app, keys)
    expect screen_of(app).contains("no limit") and app.book == app_after("4j4....").book
  }

  type_keys(edit app, "en")
  printed = scorecard(app.book.game)
  expect screen_of(app).contains("Match abandoned") and printed.contains("Match abandoned")
  expect printed.contains("First side 8-0 (overs 1)") and printed.count("Batting") == 1

  type_keys(edit app, "4")
  expect app.notice.is_warning and marks(app) == "4 4 • • • • |"
  type_keys(edit app, "↑\r6")
  expect card_of(app, 0).score == "10-0" and app.book.game.result() == "Match abandoned"

  app = restarted(app)
  type_keys(edit app, "uu")
  expect card_of(app, 0).score == "8-0" and app.book.game.result() is none
  type_keys(edit app, "1k")
  expect card_of(app, 0).score == "9-0"
}

test "only a side that has batted gets a card" {
  (keys, cards) = each(("en", 0), ("eden", 0), (the_21 + "en", 1), (the_21 + ".jen", 2))
  app = limited_app(keys)
  expect scorecard(app.book.game).count("Batting") == cards
  expect screen_of(app).contains("Batting") == (cards == 2)
}

test "the scorecard has the penalty runs of a side that never batted" {
  printed = scorecard(limited_app(the_21 + each("p5en", "enp5")).book.game)
  expect printed.count("Batting") == 1
  expect printed.contains("Second side didn't bat, but had 5 penalty runs")
}

test "a side with no card can still make the scorecard provisional" {
  expect scorecard(app_after(".joen↑d").book.game).contains("Provisional")
}

test "a chase stays abandoned when a correction takes it past the target" {
  expect app_after("4jed1jen←\r6").book.game.result() == "Match abandoned"
}

test "swapping the sides doesn't restart a match that was abandoned before play" {
  expect app_after("t↓↓↓Wold⎋ent↓↓ ⎋").book.game.result() == "Match abandoned"
}
