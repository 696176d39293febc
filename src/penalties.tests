// Penalty runs, which belong to the side and to no player.
import ./typing { app_after, card_of, lines_of, marks, type_keys }

test "penalty runs before the openers are chosen ask for no bowler, and add no batter" {
  var app = app_after("p5")
  expect app.mode is :browsing and marks(app) == "5pen"
  type_keys(edit app, "ScNd4j")
  card = card_of(app, 0)
  expect card.score == "9-0" and card.extras == "5 (pen 5)" and app.queries().is_empty()
  expect lines_of(card.batting) == ["Player 3: not out 4 1 1 0", "Player 4: not out 0 0 0 0"]
  expect lines_of(card.bowling) == ["Player 10: 0.1 0 4 0 0 0"]
}

const four_all_out = "4jxbxbxbxbxbxbkxbxbxbxb"

test "a side that's all out can be given penalty runs after its last wicket" {
  var app = app_after(four_all_out + "e1j")
  was = card_of(app, 0)
  type_keys(edit app, "\t←Ip5")
  card = card_of(app, 0)
  expect card.score == "9-10" and card.extras == "5 (pen 5)" and card.overs == "1.5"
  expect card.falls.ends_with("10-4") and card.batting == was.batting
  expect card.bowling == was.bowling and app.queries().is_empty()
  expect app.book.game.target() - app.book.game.figures(1).total == 9
}
