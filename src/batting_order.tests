// Who comes in at a wicket or a retirement, once the book has been corrected.
import ./typing { batting, fix_all, league_app, limited_app, screen_of }

test "f doesn't bring back a retired batter before the rest" {
  var app = each(league_app("4j4.1xb6←←←←\r2"), limited_app("4j421xb6←←←irrs"))
  fix_all(edit app)
  expect screen_of(app).contains("17-1")
  expect batting(app) == [
    "Player 1: retired not out 10 3 2 0",
    "Player 2: b Player 10 0 1 0 0",
    "Player 3: not out 1 1 0 0",
    "Player 4: not out 6 1 0 1",
  ]
}

test "f skips nobody when a wicket is taken away, but leaves a batter who was sent in" {
  (choice, batter) = each(("", "Player 3"), ("Sf", "Player 6"))
  var app = limited_app("4jxb.xb{choice}6←←←←\r.")
  fix_all(edit app)
  expect screen_of(app).contains("10-1") and batting(app)[0] == "Player 1: b Player 10 4 4 1 0"
  expect batting(app)[2..] == ["{batter}: not out 6 1 0 1"]
}

test "f skips nobody if the next batter was out first ball, or only changed ends" {
  (keyed, rightly) = each(("4jxb.xbxb6←←←←←\r.", "4j..xbxb6"), ("4jxb.xrsss6←←←←\r.", "4j..xrs6"))
  var app = limited_app(keyed)
  fix_all(edit app)
  expect batting(app) == batting(limited_app(rightly))
}
