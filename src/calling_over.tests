// Ending an over with `o`, which mustn't use up one that was never begun.
import ./record { Innings }
import ./typing {
  app_after, card_of, limited_app, lines_of, marks, random_session, screen_of, type_keys,
}

const no_over_to_end = "An over already ends here"

test "o after penalty runs between overs changes nothing" {
  start = "6j66666ed6j6....p5"
  var app = limited_app(start + "o")
  expect screen_of(app).contains(no_over_to_end) and app.book == limited_app(start).book
  expect screen_of(app).contains("17-0   overs 1 of 4")
  type_keys(edit app, "er")
  expect app.book.game.result() == "Second side won by 8 runs (revised target)"
}

test "o after a retirement between overs leaves the next over to be bowled" {
  card = card_of(app_after("t2⎋4j.....rrsko4"), 0)
  expect card.score == "8-0" and card.overs == "1.1"
  expect lines_of(card.batting)[2] == "Player 3: not out 4 1 1 0"
}

test "o doesn't split off an over that has only penalty runs or a retirement" {
  start = each("4j.....p54k←", "4j.....rrsk4←", "4j.....←Ip5", "t↓10⎋4j4...2←")
  app = limited_app(start + "o")
  expect screen_of(app).contains(no_over_to_end) and app.book == limited_app(start).book
}

test "o ends an over that a wide or a run out backing up has begun" {
  (keys, overs) = each(("w.jo", "wd |"), ("rbnjo", "(W) |"))
  expect marks(limited_app(keys)) == overs
}

// Counts the finished overs in which no bowler ever ran up.
fn wasted_overs(innings: Innings) -> Int {
  innings.overs[..innings.overs.size - 1].count(
    over => over.entries.all(
      entry => entry.play.kind is :penalty | :stoppage and entry.play.wicket?.how != :run_out
    )
  )
}

test "whatever is typed, o never costs a side an over that it hadn't begun" (seed: u64) {
  _ = random_session(seed, (_, after) => {
    if after.mode is :browsing {
      var called = copy after
      type_keys(edit called, "o")
      expect wasted_overs(called.innings()) == wasted_overs(after.innings())
      expect (called.book == after.book) == called.notice.text.starts_with(no_over_to_end)
    }
  })
}
