// What counts of the ball that wins the match.
import ./ball { Play }
import ./keypad { Keypad }
import ./typing { app_after, card_of, lines_of, marks, type_keys }

// The match has one over a side, and the first side has made 4.
const chasing_five = "t1⎋4j.....e"

test "runs off a no-ball don't count if the call won the match" {
  app = app_after(chasing_five + "4jn4")
  card = card_of(app, 1)
  expect card.score == "5-0" and app.book.game.result() == "Second side won by 10 wickets"
  expect lines_of(card.batting)[0] == "Player 1: not out 4 2 1 0"
  expect lines_of(card.bowling) == ["Player 10: 0.1 0 5 0 0 1"]
  expect app.notice.text.contains("The rest of the ball didn't count")
}

test "further wides and a stumping don't count if the call won the match" {
  app = app_after(chasing_five + "4j" + each("w4", "wxsa"))
  card = card_of(app, 1)
  expect card.score == "5-0" and card.extras == "1 (wd 1)"
  expect lines_of(card.batting)[0] == "Player 1: not out 4 1 1 0"
  expect lines_of(card.bowling) == ["Player 10: 0.1 0 5 0 1 0"]
  expect app.notice.text.contains("The rest of the ball didn't count")
}

test "a no-ball counts in full if two were needed" {
  card = card_of(app_after(chasing_five + "3jn4"), 1)
  expect card.score == "8-0" and lines_of(card.batting)[1] == "Player 2: not out 4 1 1 0"
}

test "a correction that makes the scores level before a no-ball doesn't trim it" {
  expect marks(app_after(chasing_five + "2jn4←←\r4")) == "4 nb+4"
}

// Returns the keys for every kind of ball, with up to two runs or with four.
fn every_ball(keypad: Keypad = :ready, typed: Str = "") -> List<(Text, Play)> {
  var balls = List<(Text, Play)>()
  for key in ".124abchlnoprstwx".chars {
    keys = "{typed}{key}"
    match keypad.press(key) {
      some(:done(play)) => balls.push((keys, play))

      // The runs before a wicket can be keyed again and again, but once is enough.
      some(:more(next)) => if keypad is not :how_out(_, _)
          or typed.ends_with("x")
          or next is :who(_, _, _) {
        balls.extend(every_ball(next, keys))
      }
      none => {}
    }
  }

  balls
}

// The keys that go before and after a ball.
table Route  | before: Str | after: Str | is_next_ball: Bool {
  in_play    | ""          | ""         | true
  from_back  | "←"         | "n"        | true
  new_over   | "o"         | ""         | true
  inserted   | "i"         | ""         | false
  after_last | "←I"        | ""         | false
  amended    | ".←\r"      | ""         | false
}

test "only the next ball is trimmed, and only to a call that wins the match" {
  (route, needed) = (each(Route.all), each(0..=2))

  // In the first innings, no number of runs is needed.
  start = app_after(if needed == 0 { ".j" } else { "4jed{5 - needed}j" })
  for (keys, keyed) in every_ball() {
    var app = copy start
    type_keys(edit app, route.before + keys + route.after)
    if keyed.wicket?.how is some(:caught | :stumped) { type_keys(edit app, "\r") }
    if app.mode is :picking(_) { type_keys(edit app, "k") }

    call: Play? = match keyed.kind {
      :wide => Play { kind: :wide }
      :no_ball | :no_ball_bye | :no_ball_leg_bye => Play { kind: :no_ball }
      else => none
    }

    counted = if route.is_next_ball and needed == 1 { call else keyed } else { keyed }
    expect app.innings().entries()[1..].map(entry => entry.play) == [counted]
    expect app.notice.text.contains("didn't count") == (counted.mark() != keyed.mark())
  }
}
