// Replacing a new batter who has only been named as the partner at a retirement.
import random
import ./ball { Player }
import ./samples { pair }
import ./typing { app_after, batting, card_of, key_ball, league_app, limited_app, type_keys }

test "a new batter who is replaced after a retirement leaves the card, and keeps their turn" {
  var app = each(league_app("4j4x2rnSe"), limited_app("4j4x2rnrrnSe"))
  expect app.batters() == pair(4, 3) and app.queries().is_empty()
  expect card_of(app, 0).batting.map(row => row.player) == [0, 1, 4, 3]
  type_keys(edit app, ".xb")
  expect app.batters() == pair(2, 3) and app.queries().is_empty()
  expect card_of(app, 0).batting.map(row => row.player) == [0, 1, 4, 3, 2]
}

test "so does one who is replaced on looking back at the next delivery" {
  app = league_app("4j4x2rn.←Se")
  expect app.book.game == league_app("4j4x2rnSe.").book.game and batting(app).size == 4
}

test "an opener is new until the first delivery" {
  app = limited_app("rrsjNe")
  expect card_of(app, 0).batting.map(row => row.player) == [0, 4, 2] and app.queries().is_empty()
}

test "a new batter leaves the card even if both who retired are sent back in" {
  app = league_app("4j4x2rnrrnNfSaNd")
  expect card_of(app, 0).batting.map(row => row.player) == [0, 1, 3] and app.queries().is_empty()
}

test "a batter who was there for a delivery stays on the card, and at the retirement" {
  app = limited_app("xbj.rrsNe")
  expect app.innings().entries() == limited_app("xbj.rrs").innings().entries()
  expect batting(app)[1] == "Player 2: not out 0 0 0 0"
}

test "replacing a batter doesn't settle a query about the retirement" {
  start = "1j.xbrrn←←←\r1"
  expect limited_app(start + "⎋Se").queries() == limited_app(start).queries()
  expect limited_app(".jxbrrn←←\rxrs⎋Se").queries().size == 1
}

const choices: List<Text> = ["s", "Sa", "Nb", "Sc", "Nd", "Se", "Nf", "Sh", "Nk"]
const balls: List<Text> = [".", "1", "4", "p5", "xb", "x3rn", "x4rn", "rrs", "rrn", "ron", "rts"]

test "whoever is replaced at play, the card has just those who went in, and the rest wait" (
  seed: u64,
) {
  var rng = random.new(seed), app = app_after("t↓5⎋")

  // A batter has gone in once they've been there for a delivery, or have left the crease.
  var gone_in = Set<Player>()
  for _ in 0..60 {
    was = app.batters() else break
    is_choice = rng.below(2) == 0
    gestures = if is_choice { choices } else { balls }
    written = app.innings().entries().size
    key_ball(edit app, gestures[rng.below(gestures.size)])
    for entry in app.innings().entries()[written..] {
      if entry.play.kind.is_delivery { gone_in.extend([was.striker, was.non_striker]) }
      if entry.departed() is some(batter) { gone_in.add(batter) }
    }

    now = app.batters() else break
    rows = card_of(app, 0).batting
    expect Set.of(rows.map(row => row.player))
      == gone_in.union(Set.of([now.striker, now.non_striker]))
    expect app.queries().is_empty()

    for batter in [now.striker, now.non_striker] {
      if not is_choice and not was.has(batter) {
        for ahead in 0..batter { expect gone_in.has(ahead) or now.has(ahead) }
      }
    }
  }
}
