// Typing a number again, after O or T has refused one.
import random
import ./typing { app_after, limited_app, one_of, screen_of, the_21, type_keys, wet_session }

test "a number that's typed again sets the overs or the target, and isn't scored" {
  var app = app_after("t20⎋4jO" + each("25", "") + "\r15\r")
  expect screen_of(app).contains("4-0   overs 0.1 of 15")
  type_keys(edit app, "ed.jT1000\r100\r")
  expect screen_of(app).contains("0-0   overs 0.1 of 15   typed target 100")
  type_keys(edit app, "O25\r⎋1")
  expect screen_of(app).contains("1-0   overs 0.2 of 15")
}

test "the screen gives the reason, and asks again with the number cleared" {
  (keys, reason, question) = each(
    ("O5\r", "limit of 4 overs", "How many overs for the chase? _"),
    ("O5\r\r", "Type a number", "How many overs for the chase? _"),
    ("T0\r", "from 1 to 999", "What's the target? _"),
  )
  screen = screen_of(limited_app(the_21 + keys))
  expect screen.contains(reason) and screen.contains(question)
}

const numbers: List<Text> = [
  "", "0", "1", "2", "4", "5", "14", "999", "1000", "99999999999999999999",
]

test "whatever is typed, a refused number changes nothing, and the next is taken afresh" (
  seed: u64,
) {
  var rng = random.new(seed)
  _ = wet_session(seed, (_, after) => {
    if after.mode is :setting(_, digits) and digits.is_empty() {
      var retrying = copy after

      // No number will do if more overs than the limit have been begun.
      for _ in 0..8 {
        keys = one_of(edit rng, numbers) + "\r"
        var first_try = copy after
        type_keys(edit first_try, keys)
        type_keys(edit retrying, keys)
        expect retrying.book.game.innings == after.book.game.innings
        expect retrying.book == first_try.book and retrying.notice == first_try.notice
        if not retrying.notice.is_warning { break }
      }

      if retrying.notice.is_warning { type_keys(edit retrying, "⎋") }
      expect retrying.mode is :browsing
    }
  })
}
