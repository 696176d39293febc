// What becomes of the batters who were chosen for the next ball when the innings is closed.
import ./card { scorecard }
import ./typing { app_after, card_of, random_session }

const declared = "4jxbSged"

test "a correction to a closed innings doesn't ask who faces next" {
  app = app_after(declared + ".j\t←\r.")
  card = card_of(app, 0)
  expect card.score == "4-0 dec" and card.batting.map(row => row.player) == [0, 1]
  expect app.queries().is_empty() and not scorecard(app.book.game).contains("Provisional")
}

test "undoing the close brings back the batter who was sent in" {
  expect app_after(declared + "u").batters()?.striker == 6
}

test "nobody can be chosen for the next ball of an innings that's closed" {
  app = app_after("4jed.jed" + each("s", "S", "N"))
  expect app.notice.text == "Nobody is batting here." and app.innings().choice is none
}

test "whatever is typed, a closed innings has no query about its next ball" (seed: u64) {
  _ = random_session(seed, (_, after) => {
    game = after.book.game
    for (side, place) in after.queries() {
      expect game.endings[side] is none or place != game.innings[side].end()
    }
  })
}
