// An innings that rain ends.
import ./card { scorecard }
import ./typing {
  app_after, card_of, limited_app, rained_at_20, restarted, screen_of, the_21, type_keys,
}

test "after rain in the first innings, the chase gets the overs that were finished" {
  app = limited_app(rained_at_20)
  expect scorecard(app.book.game).contains("First side 20-0 rain (overs 2.3)")
  expect screen_of(app).contains("Second side need 17 to win from 12 balls")
  expect screen_of(limited_app(rained_at_20 + "O4\r")).contains("need 33 to win from 24 balls")
}

test "a correction moves the target, but not the overs that the chase was given" {
  var app = restarted(limited_app(rained_at_20))
  type_keys(edit app, "\t←d")
  expect app.book.game.target() == 18 and app.book.game.overs_given(1) == 2
  type_keys(edit app, "u")
  expect app.book.game.target() == 17
  type_keys(edit app, "↑→o")
  expect card_of(app, 0).overs == "3.3" and app.book.game.overs_given(1) == 2
}

test "an over that's short or long counts as six balls, as it does on the card" {
  expect limited_app("6j" + each("o", "......k↑i.k⎋←d⎋") + "6k.er").book.game.target() == 10
}

test "rain in the chase decides the match" {
  var app = limited_app(the_21 + "4j4.....k.er")
  expect card_of(app, 1).score == "8-0 rain"
  expect app.book.game.result() == "Second side won by 1 run (revised target)"
  type_keys(edit app, "\t←Ip5")
  expect app.book.game.result() == "Match tied (revised target)"
  type_keys(edit app, "Ip9")
  expect app.book.game.result() == "First side won by 3 runs (revised target)"
}

test "a chase that rain ends takes no more balls, whatever its overs become" {
  start = the_21 + "4j4.....k.er" + each("", "O3\r")
  expect limited_app(start + "4").book == limited_app(start).book
  expect limited_app(start + "p5").book.game.result()
    == "Second side won by 6 runs (revised target)"
}

test "rain is refused until an over of this innings is finished" {
  start = each("", the_21) + each("", "4j4", "p5")
  app = limited_app(start + "er")
  expect screen_of(app).contains("until an over is finished")
  expect app.book == limited_app(start).book
}

test "rain is refused with no limit" {
  app = app_after("4j4....er")
  expect screen_of(app).contains("no limit") and app.book == app_after("4j4....").book
}

test "rain fixes the team sheets' limit, and undoing it puts everything back" {
  start = each("", the_21) + "4j....."
  expect limited_app(start + "ert⌫3⎋").book.game.terms.over_limit == 4
  expect limited_app(start + "eru").book.game == limited_app(start).book.game
}

test "a first innings that corrections leave with no balls still sets a target" {
  app = limited_app("4joerp1\t↑ddip3")
  expect card_of(app, 0).overs == "0" and screen_of(app).contains("need 3 to win")
}
