// What becomes of the batters who were chosen for a ball that's removed.
import ./samples { pair }
import ./typing { batting, limited_app, restarted, type_keys }

test "a swap of ends outlasts the ball that's removed" {
  app = limited_app("4jxrss.←d4")
  expect batting(app)[1..] == ["Player 2: not out 0 0 0 0", "Player 3: not out 4 1 1 0"]
  expect app.queries().is_empty()
}

test "a batter who was sent in outlasts the ball that's removed" {
  app = limited_app("4jxbSe" + each(".←d4", ".p5←←d⎋4", ".1←d←d4"))
  expect batting(app)[2..] == ["Player 5: not out 4 1 1 0"] and app.queries().is_empty()
}

test "a later choice, or closing the innings, takes the place of that one" {
  expect limited_app("4jxbSe.Sf←d").batters() == pair(5, 1)
  closed = limited_app("4jxbSe.ed\t←d")
  expect closed.innings().choice is none and batting(closed).size == 2
}

test "the choice outlasts a sixth ball, however the short over is settled" {
  start = "4j..." + each("xrss", "xbSe")
  (settling, at_play) = each(("f1", "1"), ("i1", "1"), ("k⎋1k", "o1k"))
  var app = restarted(limited_app(start + ".←" + each("d", "\rp5")))
  expect app.queries().size == 1
  type_keys(edit app, "g" + settling + "⎋")
  expected = limited_app(start + at_play)
  expect batting(app) == batting(expected) and app.batters() == expected.batters()
  expect app.queries().is_empty()
}

test "a retirement after the removed ball keeps the choice, or has it queried" {
  app = limited_app("4jxrss.rrn←←d⎋")
  expect app.batters() == pair(2, 3) and app.queries().is_empty()
  expect limited_app("4jxrss1rrs←←d").doubt() == :wrong_batters
}
