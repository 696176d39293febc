// The team sheets' line for the score at which a batter retires.
import ./typing { app_after, limited_app, restarted, screen_of }

test "the line starts blank, and is shown once for both sides" {
  expect app_after("").book.game.terms.retire_at is none
  expect screen_of(app_after("t")).contains("Retire at none")
  screen = screen_of(app_after("t↓→25"))
  expect screen.contains("Retire at 25_") and screen.count("Retire at") == 1
}

test "the line takes a number from 1 to 999, which is saved" {
  score = each(1, 25, 999)
  expect restarted(app_after("t↓{score}⎋")).book.game.terms.retire_at == score
}

test "any other number is refused with the reason" {
  app = app_after("t↓25⎋t↓⌫⌫" + each("0", "1000", "99999999999999999999") + each("⎋", "\r"))
  expect app.mode is :teams(_) and app.book.game.terms.retire_at == 25
  expect screen_of(app).contains("Type a score from 1 to 999")
}

test "the line can be made blank again, and that can be undone" {
  expect app_after("t↓25⎋t↓⌫⌫⎋").book.game.terms.retire_at is none
  expect app_after("t↓25⎋t↓⌫⌫⎋u").book.game.terms.retire_at == 25
}

test "the line can be changed after rain or the result, and outlasts the toss" {
  expect limited_app(each("O2\r", "4jed6j", "en") + "t↓25⎋").book.game.terms.retire_at == 25
  expect app_after("t↓↓↓Wold↑↑25↓ ⎋").book.game.terms.retire_at == 25
}

test "Enter goes on from the first side's last player to the second side's name" {
  expect app_after("t{"\r".repeat(16)}Wold⎋").book.game.team_name(1) == "Wold"
}
