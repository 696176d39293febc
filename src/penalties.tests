// Penalty runs, which belong to the side and to no player.
import random
import ./app { App }
import ./typing { app_after, card_of, lines_of, marks, random_session, type_keys }

test "penalty runs before the openers are chosen ask for no bowler, and add no batter" {
  var app = app_after("p5")
  expect app.mode is :browsing and marks(app) == "5pen"
  type_keys(edit app, "ScNd4j")
  card = card_of(app, 0)
  expect card.score == "9-0" and card.extras == "5 (pen 5)" and app.queries().is_empty()
  expect lines_of(card.batting) == ["Player 3: not out 4 1 1 0", "Player 4: not out 0 0 0 0"]
  expect lines_of(card.bowling) == ["Player 10: 0.1 0 4 0 0 0"]
}

const four_all_out = "4jxbxbxbxbxbxbkxbxbxbxb"

test "a side that's all out can be given penalty runs after its last wicket" {
  var app = app_after(four_all_out + "e1j")
  was = card_of(app, 0)
  type_keys(edit app, "\t←Ip5")
  card = card_of(app, 0)
  expect card.score == "9-10" and card.extras == "5 (pen 5)" and card.overs == "1.5"
  expect card.falls.ends_with("10-4") and card.batting == was.batting
  expect card.bowling == was.bowling and app.queries().is_empty()
  expect app.book.game.target() - app.book.game.figures(1).total == 9
}

fn expect_same_players(app: App, other: App) {
  (card, other_card) = (card_of(app, app.side), card_of(other, app.side))
  expect card.batting == other_card.batting and card.bowling == other_card.bowling
  expect card.overs == other_card.overs and app.queries().size == other.queries().size
}

test "whatever is typed, penalty runs can be inserted anywhere, and touch no player" (seed: u64) {
  _ = random_session(seed, (_, after) => {
    if after.mode is :browsing and after.side == 0 {
      var awarded = copy after
      type_keys(edit awarded, if seed % 2 == 0 { "ip5" } else { "Ip5" })
      expect awarded.mode is :browsing
      expect awarded.book.game.figures(0).total == after.book.game.figures(0).total + 5
      expect_same_players(awarded, after)
    }
  })
}

const gestures: List<Text> = [
  ".", "1", "4", "w1", "xb", "x1rn", "rrs", "s", "Sc", "Sg", "Nd", "ca", "Cb", "a", "b", "⎋",
]

test "an innings goes just the same for its players with penalty runs as without" (seed: u64) {
  var rng = random.new(seed), plain = app_after(""), awarded = app_after("")
  for _ in 0..80 {
    if plain.mode is :browsing and plain.book.game.finish(0) is none and rng.below(3) == 0 {
      type_keys(edit awarded, "p5")
    }

    keys = gestures[rng.below(gestures.size)]
    type_keys(edit plain, keys)
    type_keys(edit awarded, keys)
    expect awarded.batters() == plain.batters() and awarded.bowler() == plain.bowler()
    expect awarded.innings().openers == plain.innings().openers
    expect_same_players(awarded, plain)
  }
}
