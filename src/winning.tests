// What counts of the ball that wins the match.
import ./typing { app_after, card_of, lines_of, marks }

// The match has one over a side, and the first side has made 4.
const chasing_five = "t1⎋4j.....e"

test "runs off a no-ball don't count if the call won the match" {
  app = app_after(chasing_five + "4jn4")
  card = card_of(app, 1)
  expect card.score == "5-0" and app.book.game.result() == "Second side won by 10 wickets"
  expect lines_of(card.batting)[0] == "Player 1: not out 4 2 1 0"
  expect lines_of(card.bowling) == ["Player 10: 0.1 0 5 0 0 1"]
  expect app.notice.text.contains("The rest of the ball didn't count")
}

test "further wides and a stumping don't count if the call won the match" {
  app = app_after(chasing_five + "4j" + each("w4", "wxsa"))
  card = card_of(app, 1)
  expect card.score == "5-0" and card.extras == "1 (wd 1)"
  expect lines_of(card.batting)[0] == "Player 1: not out 4 1 1 0"
  expect lines_of(card.bowling) == ["Player 10: 0.1 0 5 0 1 0"]
  expect app.notice.text.contains("The rest of the ball didn't count")
}

test "a no-ball counts in full if two were needed" {
  card = card_of(app_after(chasing_five + "3jn4"), 1)
  expect card.score == "8-0" and lines_of(card.batting)[1] == "Player 2: not out 4 1 1 0"
}

test "a correction that makes the scores level before a no-ball doesn't trim it" {
  expect marks(app_after(chasing_five + "2jn4←←\r4")) == "4 nb+4"
}
