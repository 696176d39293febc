// What happens to the bowler of the next over when the one before it is reopened.
import ./app { Picker }
import ./typing { app_after, card_of, lines_of, marks, restarted, type_keys }

// Player 2 is chosen for over 3, and then over 2 loses a ball and is reopened.
const reopened = ".j......k.....cb←df⎋"

test "the bowler who was chosen for the next over gets it when a reopened over ends" {
  var app = app_after(reopened)
  if each(false, true) { app = restarted(app) }
  type_keys(edit app, "14")
  expect lines_of(card_of(app, 0).bowling)
    == ["Player 10: 1 1 0 0 0 0", "Player 11: 1 0 1 0 0 0", "Player 2: 0.1 0 4 0 0 0"]
  expect app.queries().is_empty()
}

test "if that bowler finished the reopened over, the scorer is asked who is bowling" {
  var app = app_after(reopened + "Cb1")
  if each(false, true) { app = restarted(app) }
  type_keys(edit app, "4")
  expect app.mode is :picking(Picker { pick, .. }) and pick.question() == "Who is bowling?"
  expect marks(app) == "• • • • • • | • • • • • 1 |"
  type_keys(edit app, "c")
  expect lines_of(card_of(app, 0).bowling).last() == "Player 3: 0.1 0 4 0 0 0"
}
