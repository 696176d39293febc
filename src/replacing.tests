// Replacing a new batter who has only been named as the partner at a retirement.
import ./samples { pair }
import ./typing { batting, card_of, league_app, limited_app, type_keys }

test "a new batter who is replaced after a retirement leaves the card, and keeps their turn" {
  var app = each(league_app("4j4x2rnSe"), limited_app("4j4x2rnrrnSe"))
  expect app.batters() == pair(4, 3) and app.queries().is_empty()
  expect card_of(app, 0).batting.map(row => row.player) == [0, 1, 4, 3]
  type_keys(edit app, ".xb")
  expect app.batters() == pair(2, 3) and app.queries().is_empty()
  expect card_of(app, 0).batting.map(row => row.player) == [0, 1, 4, 3, 2]
}

test "so does one who is replaced on looking back at the next delivery" {
  expect league_app("4j4x2rn.←Se").book.game == league_app("4j4x2rnSe.").book.game
}

test "an opener is new until the first delivery" {
  app = limited_app("rrsjNe")
  expect card_of(app, 0).batting.map(row => row.player) == [0, 4, 2] and app.queries().is_empty()
}

test "a batter who was there for a delivery stays on the card, and at the retirement" {
  app = limited_app("xbj.rrsNe")
  expect app.innings().entries() == limited_app("xbj.rrs").innings().entries()
  expect batting(app)[1] == "Player 2: not out 0 0 0 0"
}

test "replacing a batter doesn't settle a query about the retirement" {
  start = "1j.xbrrn←←←\r1"
  expect limited_app(start + "⎋Se").queries() == limited_app(start).queries()
  expect limited_app(".jxbrrn←←\rxrs⎋Se").queries().size == 1
}
