// Cutting the overs, and the target that's worked out from them.
import ./typing {
  app_after, card_of, is_retracing, limited_app, marks, restarted, screen_of, the_21, type_keys,
  wet_session,
}

const three_overs = the_21 + "O3\r"

test "a shorter chase has a smaller target" {
  var app = limited_app(three_overs)
  expect screen_of(app).contains("Second side need 16 to win from 18 balls")
  expect screen_of(app).contains("overs 0 of 3")
  type_keys(edit app, "6j.....")
  expect screen_of(app).contains("Second side need 10 to win from 12 balls")
  type_keys(edit app, "\t")
  expect screen_of(app).contains("overs 4 of 4")
}

test "the result is counted from the revised target" {
  (last_over, result) = each(
    ("3.....", "Match tied"),
    ("1.....", "First side won by 2 runs"),
    ("3n4", "Second side won by 10 wickets"),
  )
  app = limited_app(three_overs + "6j.....6k....." + last_over)
  expect app.book.game.result() == "{result} (revised target)"
}

test "only the call counts of a no-ball that reaches the revised target" {
  expect card_of(limited_app(three_overs + "6j.....6k.....3n4"), 1).score == "16-0"
}

test "a draw doesn't mention the target" {
  expect limited_app(three_overs + "ed").book.game.result() == "Match drawn"
}

test "200 in 40 overs sets a target of 136 in 27" {
  first = "5j.....5k....." + "5.....".repeat(38)
  app = app_after("t40⎋{first}eO27\r")
  expect app.book.game.total(0) == 200 and app.book.game.target() == 136
}

const seven_balls = "4j4....4k"

test "a number of overs that can't be right is refused at Enter, with the reason" {
  (number, reason) = each(
    ("0", "at least one over"),
    ("1", "First side have already begun 2 overs"),
    ("5", "limit of 4 overs"),
    ("", "Type a number"),
    ("9".repeat(30), "Type a number"),
  )
  var app = limited_app(seven_balls + "O" + number)
  expect screen_of(app).contains("How many overs for each side? {number}_")
  type_keys(edit app, "\r")
  expect screen_of(app).contains(reason) and app.book == limited_app(seven_balls).book
}

test "a cut in the first innings is for both sides, and leaves the target as it was" {
  var app = limited_app(seven_balls + "O3⌫x2\r")
  expect screen_of(app).contains("overs 1.1 of 2")
  type_keys(edit app, ".....")
  expect card_of(app, 0).score == "12-0" and app.book.game.finish(0) == :overs_bowled
  type_keys(edit app, "e")
  expect screen_of(app).contains("Second side need 13 to win from 12 balls")
  type_keys(edit app, "6j61")
  expect app.book.game.result() == "Second side won by 10 wickets"
}

test "a side that's all out counts as having had its overs" {
  expect screen_of(limited_app("4j4eaO2\r")).contains("Second side need 5 to win from 12 balls")
}

test "once the first side can't bat, a cut is for the chase, even before e" {
  game = limited_app(each(the_21.trim_suffix("e"), "xbjxbxbxbxbxbxbkxbxbxb") + "O1\r").book.game
  expect game.overs_given(0) == 4 and game.overs_given(1) == 1
}

test "the overs can go up again, for the chase even past the first side's" {
  expect limited_app("O2\rO3\r").book.game.overs_given(each(0, 1)) == 3
  expect limited_app("O1\r4j.....eO4\r").book.game.target() == 17
}

test "an over is begun by any delivery, but not by penalty runs or a retirement" {
  (keys, has_begun) = each(("p5", false), ("rrsk", false), ("w.k", true), ("rbnk", true))
  expect limited_app("4j....." + keys + "O1\r").notice.is_warning == has_begun
}

test "with no limit, O is refused at once, and its number isn't scored" {
  expect screen_of(app_after("4jO")).contains("The team sheets have no limit")
  expect screen_of(app_after("4jO27\r")).contains("The team sheets have no limit")
  expect marks(app_after("4jO27" + each("\r", "⎋") + "6")) == "4 6"
  expect marks(app_after("4jOw.")) == "4 wd"
}

test "O is refused once the match is abandoned" {
  expect limited_app("4jenO2\r").book == limited_app("4jen").book
}

test "the team sheets' limit is fixed once O has been used, until that's undone" {
  keys = seven_balls + each("O2\r", "O4\r")
  app = limited_app(keys + "t⌫" + each("3", "") + each("\r", "⎋"))
  expect app.book.game.terms.over_limit == 4 and screen_of(app).contains("can't be changed")
  expect limited_app(keys + "ut⌫3⎋").book.game.terms.over_limit == 3
  expect limited_app(keys + "t↓↓↓Wold⎋").book.game.team_name(0) == "Wold"
}

test "a cut before the toss outlasts it" {
  expect limited_app("t↓↓↓Wold⎋O2\rt↓↓ ⎋").book.game.overs_given(each(0, 1)) == 2
}

test "a cut survives a restart, and can then be undone" {
  var app = restarted(limited_app(three_overs))
  expect app.book.game.target() == 16
  type_keys(edit app, "u")
  expect app.book.game == limited_app(the_21).book.game
}

test "the largest limit that the team sheets take gives an exact target" {
  most = Int.max_value()
  app = restarted(app_after("t{most}⎋O1\r6j.....eO{most}\r"))
  expect screen_of(app).contains("need 55340232221128654843 to win")
}

// The chase is 12-2 after one over, and both wickets fell after it had passed 11.
const two_down = the_21 + "6j6xbxb.."

fn result_after(keys: Str) -> Text { limited_app(keys).book.game.result() else "none" }

test "a chase that a cut leaves at its target wins by the wickets that it has left" {
  var app = limited_app(two_down + "O2\r")
  card = card_of(app, 1)
  expect app.book.game.target() == 11 and card.score == "12-2" and card.overs == "1"
  expect app.queries().is_empty() and card.batting == card_of(limited_app(two_down), 1).batting
  expect screen_of(app).contains("Second side won by 8 wickets (revised target)")
  type_keys(edit app, "O4\r")
  expect app.book.game.result() is none
  expect screen_of(app).contains("Second side need 10 to win from 18 balls")
}

test "the wickets that it had left follow any correction" {
  (keys, left) = each(
    ("←←←d", 9),
    ("↑d⎋↑i6", 8),
    ("←←←←←iw.⎋↑iw.⎋↑iw.", 8),
    ("←Ixb", 7),
    ("←\rxb", 7),
    ("p5", 8),
    ("\t↑↑↑↑\r.", 8),
  )
  result = result_after(two_down + "O2\r" + keys)
  expect result == "Second side won by {left} wickets (revised target)"
}

test "a winning run that comes after the cut is still the end of the match" {
  corrected = the_21 + "O3\r6j6xbxb\t↑↑↑↑\r.→\r."
  run_out = the_21 + "6j4.O2\r" + each("", "←d⎋") + "x1rs"
  result = result_after(each(corrected, run_out))
  expect result == "Second side won by 10 wickets (revised target)"
}

test "a batter who has just walked in stays on the card when a cut wins the match" {
  expect card_of(limited_app(the_21 + "6j6xbO2\r"), 1).batting.size == 3
}

test "penalty runs win the match only if they come after the cut" {
  expect result_after(the_21 + "4j.....p5O1\r").starts_with("Second side won by 10 wickets")
  expect result_after(the_21 + "4j.....O1\rp5").starts_with("Second side won by penalty runs")
}

test "a side that's all out when a cut leaves it at its target wins by runs" {
  result = result_after(the_21 + "6j6xbxbxbxbxbkxbxbxbxbxbO2\r")
  expect result == "Second side won by 2 runs (revised target)"
}

test "whatever is typed, only O and rain change the overs that a side was given" (seed: u64) {
  _ = wet_session(seed, (before, after) => {
    (was, now) = (before.book.game, after.book.game)
    is_asked_for = before.mode is :setting(:overs, _) | :ending
      or (before.mode is :teams(_) and was.terms.revised is none)
      or is_retracing(after)
    expect is_asked_for or [0, 1].all(side => now.overs_given(side) == was.overs_given(side))
  })
}

test "whatever is typed, changing the overs or the target leaves every ball alone" (seed: u64) {
  _ = wet_session(seed, (before, after) => {
    if after.mode is :browsing and after.book != before.book {
      for keys in ["O1\r", "O3\r", "T7\r", "T\r"] {
        var changed = copy after
        type_keys(edit changed, keys)
        (was, now) = (after.book.game, changed.book.game)
        expect now.innings == was.innings and now.endings == was.endings

        left = now.side_size(1) - 1 - now.figures(1).falls.size
        is_there = now.target() != was.target() and now.total(1) >= now.target()
        if is_there and left > 0 and now.endings[1] is not some(:rain | :abandoned) {
          expect now.result() is some(result) and result.contains("won by {left} wicket")
        }
      }
    }
  })
}
