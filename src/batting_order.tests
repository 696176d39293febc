// Who comes in at a wicket or a retirement, once the book has been corrected.
import random
import ./app { App }
import ./ball { Player }
import ./card { scorecard }
import ./record { Innings }
import ./samples { at, pair }
import ./typing {
  app_after, batting, card_of, fix_all, key_ball, league_app, limited_app, restarted, screen_of,
  side_of, type_keys,
}

test "f doesn't bring back a retired batter before the rest" {
  var app = each(league_app("4j4.1xb6←←←←\r2"), limited_app("4j421xb6←←←irrs"))
  fix_all(edit app)
  expect screen_of(app).contains("17-1")
  expect batting(app) == [
    "Player 1: retired not out 10 3 2 0",
    "Player 2: b Player 10 0 1 0 0",
    "Player 3: not out 1 1 0 0",
    "Player 4: not out 6 1 0 1",
  ]
}

test "f skips nobody when a wicket is taken away, but leaves a batter who was sent in" {
  (choice, batter) = each(("", "Player 3"), ("Sf", "Player 6"))
  var app = limited_app("4jxb.xb{choice}6←←←←\r.")
  fix_all(edit app)
  expect screen_of(app).contains("10-1") and batting(app)[0] == "Player 1: b Player 10 4 4 1 0"
  expect batting(app)[2..] == ["{batter}: not out 6 1 0 1"]
}

test "f skips nobody if the next batter was out first ball, or only changed ends" {
  (keyed, rightly) = each(("4jxb.xbxb6←←←←←\r.", "4j..xbxb6"), ("4jxb.xrsss6←←←←\r.", "4j..xrs6"))
  var app = limited_app(keyed)
  fix_all(edit app)
  expect batting(app) == batting(limited_app(rightly))
}

// Watches the pavilion gate, and returns those who went through it when it was another's turn.
fn queue_jumpers(innings: Innings, side_size: Size) -> List<Player> {
  var yet_to_bat = List.filled_by(side_size - 2, at => Player(at + 2)), retired = List<Player>()
  var at_crease: List<Player> = [0, 1], jumpers = List<Player>()
  for entry in innings.entries() {
    pair = entry.batters else continue
    for batter in [pair.striker, pair.non_striker] {
      if at_crease.has(batter) { continue }
      if (yet_to_bat.first() else retired.min()) != batter { jumpers.push(batter) }
      yet_to_bat.retain(player => player != batter)
      retired.retain(player => player != batter)
      at_crease.push(batter)
    }

    gone = entry.departed() else continue
    at_crease.retain(player => player != gone)
    if not entry.play.is_dismissal() { retired.push(gone) }
  }

  jumpers
}

const balls: List<Text> = [
  ".", ".", "1", "1", "4", "6", "p5", "xb", "xb", "x1rn", "xrs", "rrs", "rrn",
]

// Makes one correction to any ball, and follows on from it. Any over that it spoils is kept.
fn correct(edit app: App, edit rng: random.Rng) {
  type_keys(edit app, "←".repeat(1 + rng.below(app.innings().entries().size)))
  ball = balls[rng.below(balls.size)]
  if app.innings().entry_at(app.cursor) is not none {
    key_ball(edit app, ["d", "\r{ball}", "i{ball}"][rng.below(3)])
  }

  for _ in app.queries() {
    type_keys(edit app, "g")
    if app.doubt() is some(:miscounted(_)) { type_keys(edit app, "k") }
  }

  app = restarted(app)
  fix_all(edit app)
}

// The side has 26 players, so that it's never all out, and z is the last.
const long_side = "t↓10↓↓↓{"+".repeat(15)}⎋"

test "after any corrections and f at each query, everyone has batted in turn" (seed: u64) {
  var rng = random.new(seed), app = app_after(long_side)
  for _ in 0..14 {
    key_ball(edit app, balls[rng.below(balls.size)])
    if rng.below(8) == 0 { type_keys(edit app, "s") }
  }

  for _ in 0..3 {
    correct(edit app, edit rng)
    expect queue_jumpers(app.innings(), 26).is_empty()
  }
}

test "a batter who was sent in or kept stays in through f, whatever becomes of their first ball" {
  start = each("1jxbSg", "1jxbSgss", "1jxb.←Sg⎋←d", "1jxbSgs←\rxrsk←\rxbf") + each("14", ".4")
  correction = each("", "←←d", "←←i1", "←←i.→d", "←←\rp5", "←←\r3", "←←s", "←←d⎋←d⎋4")
  var app = limited_app(start + correction)
  fix_all(edit app)
  type_keys(edit app, "↑" + "←".repeat(6) + "\r2")
  fix_all(edit app)
  expect queue_jumpers(app.innings(), 11) == [6] and batting(app).size == 3
}

// Player 3's first-ball wicket never happened, which leaves Player 4 coming in first, and Player 5
// next.
const skipped = "4jxbxb6xb.←←←←dgk⎋g"

test "the first batter whom a correction leaves out of turn is queried, even after a restart" {
  app = limited_app(skipped)
  expect screen_of(app).contains("Who came in? Player 4 is batting here, but Player 3 was next in.")
  expect screen_of(app).contains("f fix: Player 3 came in  k keep")
  expect restarted(app).queries() == [(0, at(0, 2))]
  expect scorecard(app.book.game).contains("Provisional: 1 query")
}

test "k keeps a batter who came in out of turn, and the one who was passed over is next" {
  (key, order) = each(("k", [0, 1, 3, 2]), ("f", [0, 1, 2, 3]))
  var app = limited_app(skipped + key)
  fix_all(edit app)
  expect card_of(app, 0).batting.map(row => Int(row.player)) == order
}

test "f leaves a swap of ends alone if only the turn was wrong" {
  var app = limited_app("xbjxbSfxrss" + each("←←d", ".←←←d"))
  fix_all(edit app)
  expect app.batters() == pair(2, 1)
}

test "a player who joins the side late casts no doubt on a batter who had come back" {
  expect limited_app(side_of(3) + "rrsjxb4t↓↓↓↓+⎋").queries().is_empty()
}
