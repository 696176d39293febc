// What becomes of the batters who were chosen for a ball that's removed.
import random
import ./samples { pair }
import ./typing { app_after, batting, key_ball, limited_app, restarted, type_keys }

test "a swap of ends outlasts the ball that's removed" {
  app = limited_app("4jxrss.←d4")
  expect batting(app)[1..] == ["Player 2: not out 0 0 0 0", "Player 3: not out 4 1 1 0"]
  expect app.queries().is_empty()
}

test "a batter who was sent in outlasts the ball that's removed" {
  app = limited_app("4jxbSe" + each(".←d4", ".p5←←d⎋4", ".1←d←d4"))
  expect batting(app)[2..] == ["Player 5: not out 4 1 1 0"] and app.queries().is_empty()
}

test "a later choice, or closing the innings, takes the place of that one" {
  expect limited_app("4jxbSe.Sf←d").batters() == pair(5, 1)
  closed = limited_app("4jxbSe.ed\t←d")
  expect closed.innings().choice is none and batting(closed).size == 2
}

test "the choice outlasts a sixth ball, however the short over is settled" {
  start = "4j..." + each("xrss", "xbSe")
  (settling, at_play) = each(("f1", "1"), ("i1", "1"), ("k⎋1k", "o1k"))
  var app = restarted(limited_app(start + ".←" + each("d", "\rp5")))
  expect app.queries().size == 1
  type_keys(edit app, "g" + settling + "⎋")
  expected = limited_app(start + at_play)
  expect batting(app) == batting(expected) and app.batters() == expected.batters()
  expect app.queries().is_empty()
}

test "a retirement after the removed ball keeps the choice, or has it queried" {
  app = limited_app("4jxrss.rrn←←d⎋")
  expect app.batters() == pair(2, 3) and app.queries().is_empty()
  expect limited_app("4jxrss1rrs←←d").doubt() == :wrong_batters
}

const choices: List<Text> = ["", "s", "s", "Sc", "Se", "Nf", "Sh"]
const balls: List<Text> = [".", "1", "4", "3", "w1", "xb", "xrs", "x2rn", "rrs", "rrn"]

test "keying any ball and removing it leaves the same batters to face" (seed: u64) {
  var rng = random.new(seed), app = app_after("t↓5⎋")
  for _ in 0..30 {
    if app.book.game.finish(0) is not none { break }
    key_ball(edit app, choices[rng.below(choices.size)])

    var mistaken = copy app
    key_ball(edit mistaken, balls[rng.below(balls.size)])

    // If it retired a batter, either of the two may be removed first.
    if mistaken.notice.text.contains("has retired") and rng.below(2) == 0 {
      type_keys(edit mistaken, "←←d⎋")
    }

    while mistaken.innings().entries().size > app.innings().entries().size {
      while mistaken.innings().entry_at(mistaken.cursor) is none { type_keys(edit mistaken, "←") }
      type_keys(edit mistaken, "d")
    }

    if mistaken.doubt() is some(:miscounted(_)) { type_keys(edit mistaken, "f") }
    type_keys(edit mistaken, "⎋")
    expect mistaken.batters() == app.batters() and mistaken.queries().is_empty()
    key_ball(edit app, balls[rng.below(balls.size)])
  }
}
