// A chase that a correction leaves running on past its end.
import random
import ./app { App }
import ./card { scorecard }
import ./record { Place }
import ./samples { at }
import ./typing {
  app_after, batting, card_of, key_ball, leave_prompt, limited_app, marks, one_of, random_session,
  restarted, screen_of, the_21, type_keys,
}

// The first side make 8 in their one over, and after the match that turns out to have been 4.
fn corrected(chase: Str) -> Text { "t1⎋4j4....e{chase}\t←←←←←←\r." }

const by_ten_wickets = "Second side won by 10 wickets"

test "the first delivery after the winning run is queried, and no ball changes" {
  app = app_after(corrected("4j1111"))
  expect app.queries() == [(1, at(0, 2))] and scorecard(app.book.game).contains("Provisional")
  expect card_of(app, 1).score == "8-0" and app.book.game.result() == by_ten_wickets
  expect screen_of(app).contains("Changed: Player 1 runs 8→4")
  expect screen_of(app).contains("1 query to settle, from over 1 of Second side's innings.")
}

test "k lets the later balls count, or they can be removed" {
  (keys, score) = each(("gk", "8-0 (overs 0.5)"), ("gddd", "5-0 (overs 0.2)"))
  app = restarted(app_after(corrected("4j1111") + keys))
  expect scorecard(app.book.game).contains("Second side {score}")
  expect app.queries().is_empty() and app.book.game.result() == by_ten_wickets
}

test "a no-ball whose one run won the match is queried if it has anything more" {
  var app = app_after(corrected("4jn4"))
  expect app.queries() == [(1, at(0, 1))] and card_of(app, 1).score == "9-0"
  expect app.book.game.result() == by_ten_wickets
  type_keys(edit app, "g\rn.")
  expect app.queries().is_empty() and card_of(app, 1).score == "5-0"
  expect app.book.game.result() == by_ten_wickets
}

test "the query is marked and explained, and f changes nothing" {
  (chase, mark, words) = each(
    ("4j1111", "4  1  1?  1", "The match was won before this ball."),
    ("4jn4", "nb+4?", "The call won the match, but this ball has more on it."),
  )
  app = app_after(corrected(chase) + "gf")
  expect screen_of(app).contains(mark) and screen_of(app).contains(words)
  expect app.notice.is_warning and app.book == app_after(corrected(chase)).book
}

test "k lapses for good if the target or the winning ball changes" {
  (change, index) = each(
    ("\t↑\r2", 4),
    ("\t↑\r2\r.", 2),
    ("←\r3", 2),
    ("←\r3\r1", 2),
    ("←dk", 2),
    ("←←\r6", 1),
    ("←i2", 2),
  )
  expect app_after(corrected("4j1111") + "gk" + change).queries() == [(1, at(0, index))]
}

test "k outlasts a correction that leaves the same winning ball and target" {
  change = each("←i.", "d←←i.d", "i.", "\r3", "→→d", "←←\rl4", "←Ca", "\t↑→\rl4", "←\r3u")
  expect app_after(corrected("4j1111") + "gk" + change).queries().is_empty()
}

test "balls from before the target was moved aren't queried, but later ones are" {
  expect limited_app(the_21 + "6j61.T5\r").queries().is_empty()
  expect app_after(corrected("4j1111") + "T3\r").queries().is_empty()
  expect limited_app(the_21 + "6j61.O3\r..\t↑↑↑↑\r.").queries() == [(1, at(0, 4))]
}

test "k outlasts removing a ball from before the target was moved, but not a new winning ball" {
  var app = limited_app(the_21 + "6j6.O3\r22\t↑↑↑↑\r.gk")
  expect card_of(app, 1).score == "16-0" and app.book.game.target() == 13
  expect app.queries().is_empty()
  type_keys(edit app, "←←d")
  expect marks(app) == "6 6 2 2" and app.queries().is_empty()
  type_keys(edit app, "iw.")
  expect marks(app) == "6 6 wd 2 2" and card_of(app, 1).score == "17-0"
  expect app.queries() == [(1, at(0, 3))]
  expect screen_of(app).contains("The match was won before this ball.")
}

test "k outlasts a retirement at the score that's written before the winning ball" {
  app = app_after("t1↓4⎋b4jb4....eb4jb2b2b2\t←←←←←←\r.gk←←\r4f")
  expect marks(app) == "4 (ret) 2b 2b 2b" and app.queries().is_empty()
  expect batting(app)[0] == "Player 1: retired not out 4 1 1 0"
  expect batting(app)[2] == "Player 3: not out 0 3 0 0"
  expect app.book.game.result() == by_ten_wickets
}

test "a chase that rain ended, or that was abandoned, has no such query" {
  expect limited_app(the_21 + "6j66..." + each("er", "en") + "\t↑↑↑↑\r.").queries().is_empty()
}

test "a chase that was all out before its winning run has its result in doubt" {
  var app = app_after("t↓↓↓↓→{"-".repeat(9)}⎋4aed.j6←←\rxb")
  expect screen_of(app).contains("Result in doubt") and app.queries() == [(1, at(0, 1))]
  expect scorecard(app.book.game).lines()[1] == "Result in doubt"
  type_keys(edit app, "d")
  expect app.book.game.result() == "First side won by 4 runs"
}

test "so does one with more wickets than that, or a revised target" {
  app = limited_app("t↓↓↓↓→{"-".repeat(9)}⎋4aedT3\r.j.6←←←\rxb" + each("", "\rxb"))
  expect app.book.game.result() == "Result in doubt"
}

test "neither f nor k settles the query about its last ball" {
  (key, warning) = each(
    ("f", "There's nobody left to bat. Amend a wicket, or remove this ball."),
    ("k", "A batter who is out can't bat again."),
  )
  screen = screen_of(app_after("t↓↓↓↓→{"-".repeat(9)}⎋4aed.j6←←\rxb" + key))
  expect screen.contains(warning) and screen.contains("6-1") and screen.contains("Result in doubt")
}

// None of these changes the ends or the batters, so no other query can arise.
const balls: List<Text> = [".", "2", "4", "b2", "w.", "w2", "n.", "n4", "nl2", "p1", "p5"]

// Keys the chase, and returns where the program first refuses a ball or cuts one short.
fn key_chase(edit app: App, chase: [Text]) -> Place? {
  for keys in chase {
    place = app.cursor
    key_ball(edit app, keys)
    if app.notice.is_warning or app.notice.text.contains("didn't count") { return place }
  }

  none
}

test "a corrected chase is queried just where play would have stopped it" (seed: u64) {
  var rng = random.new(seed), chase = List<Text>()
  for _ in 0..=rng.below(7) { chase.push(one_of(edit rng, balls)) }
  for runs in 1..=9 {
    var rightly = app_after("p{runs}ed"), late = app_after("p{runs}p9p9p9p9ed")
    expect key_chase(edit late, chase) is none
    type_keys(edit late, "\t←d←d←d←d")
    stop = key_chase(edit rightly, chase)
    expect late.queries().first().map(query => query.1) == stop and late.queries().size <= 1
  }
}

test "whatever is typed, and however many wickets turn up, nobody wins by 0 wickets or fewer" (
  seed: u64,
) {
  var app = random_session(seed, (_, _) => {})
  leave_prompt(edit app)
  for _ in 0..6 {
    key_ball(edit app, "⎋" + "↑".repeat(9) + "←".repeat(20) + "ixb")
    result = app.book.game.result() else ""
    expect not result.contains("by 0") and not result.contains("by -")
  }
}
