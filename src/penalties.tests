// Penalty runs, which belong to the side and to no player.
import random
import ./app { App }
import ./samples { at }
import ./typing {
  app_after, card_of, leave_prompt, lines_of, marks, one_of, random_session, runs_on, type_keys,
}

test "penalty runs before the openers are chosen ask for no bowler, and add no batter" {
  var app = app_after("p5")
  expect app.mode is :browsing and marks(app) == "5pen"
  type_keys(edit app, "ScNd4j")
  card = card_of(app, 0)
  expect card.score == "9-0" and card.extras == "5 (pen 5)" and app.queries().is_empty()
  expect lines_of(card.batting) == ["Player 3: not out 4 1 1 0", "Player 4: not out 0 0 0 0"]
  expect lines_of(card.bowling) == ["Player 10: 0.1 0 4 0 0 0"]
}

const four_all_out = "4jxbxbxbxbxbxbkxbxbxbxb"

test "a side that's all out can be given penalty runs after its last wicket" {
  var app = app_after(four_all_out + "e1j")
  was = card_of(app, 0)
  type_keys(edit app, "\t←Ip5")
  card = card_of(app, 0)
  expect card.score == "9-10" and card.extras == "5 (pen 5)" and card.overs == "1.5"
  expect card.falls.ends_with("10-4") and card.batting == was.batting
  expect card.bowling == was.bowling and app.queries().is_empty()
  expect app.book.game.target() - app.book.game.figures(1).total == 9
}

// Penalty runs can move the winning run, and so raise or settle the query about that.
fn other_queries(app: App) -> Int {
  app.queries().size - if runs_on(app) { 1 } else { 0 }
}

fn expect_same_players(app: App, other: App) {
  (card, other_card) = (card_of(app, app.side), card_of(other, app.side))
  expect card.batting == other_card.batting and card.bowling == other_card.bowling
  expect card.overs == other_card.overs and other_queries(app) == other_queries(other)
}

test "whatever is typed, penalty runs can be inserted anywhere, and touch no player" (seed: u64) {
  _ = random_session(seed, (_, after) => {
    if after.mode is :browsing and after.side == 0 {
      var awarded = copy after
      type_keys(edit awarded, if seed % 2 == 0 { "ip5" } else { "Ip5" })
      expect awarded.mode is :browsing
      expect awarded.book.game.figures(0).total == after.book.game.figures(0).total + 5
      expect_same_players(awarded, after)
    }
  })
}

test "whatever is typed, penalty runs in a chase that has begun touch no player" (seed: u64) {
  var app = random_session(seed, (_, _) => {})
  leave_prompt(edit app)

  // A match that's abandoned in its first innings has no chase, until that's undone.
  while app.book.game.endings[0] == :abandoned { type_keys(edit app, "u") }
  if app.book.game.batting_side() == 0 { type_keys(edit app, "ea") }
  type_keys(edit app, "⎋")
  for keys in [".b", "xbb", "rrsb", "x1rnb", "xbb"] {
    type_keys(edit app, keys + "⎋⎋")
    if app.innings().entries().all(entry => entry.play.kind is :penalty) { continue }

    var awarded = copy app
    while awarded.book.game.finish(1) != :target_reached { type_keys(edit awarded, "⎋p9") }
    expect_same_players(awarded, app)
  }
}

const gestures: List<Text> = [
  ".", "1", "4", "w1", "xb", "x1rn", "rrs", "s", "Sc", "Sg", "Nd", "ca", "Cb", "a", "b", "⎋",
]

test "an innings goes just the same for its players with penalty runs as without" (seed: u64) {
  var rng = random.new(seed), plain = app_after(""), awarded = app_after("")
  for _ in 0..80 {
    if plain.mode is :browsing and plain.book.game.finish(0) is none and rng.below(3) == 0 {
      type_keys(edit awarded, "p5")
    }

    keys = one_of(edit rng, gestures)
    type_keys(edit plain, keys)
    type_keys(edit awarded, keys)
    expect awarded.batters() == plain.batters() and awarded.bowler() == plain.bowler()
    expect awarded.innings().openers == plain.innings().openers
    expect_same_players(awarded, plain)
  }
}

test "batters who were chosen before penalty runs still face the next ball" {
  app = app_after(".jxbSgp54")
  expect lines_of(card_of(app, 0).batting)[2] == "Player 7: not out 4 1 1 0"
  expect app.queries().is_empty()
}

test "a correction is queried at the next ball, and not at penalty runs" {
  app = app_after("1jp54←←←\r2")
  expect app.queries() == [(0, at(0, 2))]
  expect app_after("1j.p54←←←←\r2f").book.game.figures(0).batting[0].runs == 6
}

test "penalty runs that were really a ball get its batters, and ask for its bowler" {
  app = app_after("ScNdp5←\r4j")
  expect marks(app) == "4" and app.queries().is_empty()
  expect lines_of(card_of(app, 0).batting)[0] == "Player 3: not out 4 1 1 0"
  expect lines_of(card_of(app, 0).bowling) == ["Player 10: 0.1 0 4 0 0 0"]
}

test "a batter who was sent in stays in when the last ball was really penalty runs" {
  app = app_after(".jxbSg5←\rp5⎋4")
  expect lines_of(card_of(app, 0).batting)[2] == "Player 7: not out 4 1 1 0"
  expect marks(app) == "• W 5pen 4" and app.queries().is_empty()
}

test "penalty runs after the last wicket can't be made into a ball" {
  app = app_after(four_all_out + "p5←\r4")
  expect marks(app).ends_with("W 5pen") and app.notice.is_warning
}

test "an over that's split just before penalty runs doesn't give its bowler the next" {
  expect app_after(".j..p5←o⎋4").mode is :picking(_)
}

test "penalty runs after the last over can win or tie the match" {
  var app = app_after("t1⎋4j.....e.j.....")
  expect app.book.game.result() == "First side won by 4 runs"
  type_keys(edit app, "p5")
  card = card_of(app, 1)
  expect card.score == "5-0" and card.overs == "1"
  expect lines_of(card.bowling) == ["Player 10: 1 1 0 0 0 0"]
  expect app.book.game.result() == "Second side won by penalty runs"
  type_keys(edit app, "u")
  expect app.book.game.result() == "First side won by 4 runs"
  expect app_after("t1⎋5j.....e.j.....p5").book.game.result() == "Match tied"
}

test "a batter who has just walked in stays on the card when penalty runs win the match" {
  var app = app_after("4jed.jxb")
  was = card_of(app, 1)
  (keys, margin) = each(("p5", "9 wickets"), ("←ip5", "10 wickets"))
  type_keys(edit app, keys)
  expect app.book.game.result() == "Second side won by {margin}"
  expect card_of(app, 1).batting == was.batting
}

test "nobody walks in after a run out on the winning ball, with penalty runs or without" {
  expect card_of(app_after("4jed" + each("4jx1rs", "4jx1rsp5", "p4x1rsj")), 1).batting.size == 2
}

test "a chase that penalty runs win before it begins has only the openers who were chosen" {
  expect card_of(app_after("4jedp5"), 1).batting.is_empty()
  expect card_of(app_after("4jedScNdp5"), 1).batting.map(row => row.player) == [2, 3]
}
