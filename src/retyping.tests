// Typing a number again, after O or T has refused one.
import ./typing { app_after, limited_app, screen_of, the_21, type_keys }

test "a number that's typed again sets the overs or the target, and isn't scored" {
  var app = app_after("t20⎋4jO" + each("25", "") + "\r15\r")
  expect screen_of(app).contains("4-0   overs 0.1 of 15")
  type_keys(edit app, "ed.jT1000\r100\r")
  expect screen_of(app).contains("0-0   overs 0.1 of 15   typed target 100")
  type_keys(edit app, "O25\r⎋1")
  expect screen_of(app).contains("1-0   overs 0.2 of 15")
}

test "the screen gives the reason, and asks again with the number cleared" {
  (keys, reason, question) = each(
    ("O5\r", "limit of 4 overs", "How many overs for the chase? _"),
    ("O5\r\r", "Type a number", "How many overs for the chase? _"),
    ("T0\r", "from 1 to 999", "What's the target? _"),
  )
  screen = screen_of(limited_app(the_21 + keys))
  expect screen.contains(reason) and screen.contains(question)
}
