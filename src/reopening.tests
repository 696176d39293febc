// What happens to the bowler of the next over when the one before it is reopened.
import random
import ./app { App, Picker, letter }
import ./ball { Player }
import ./typing { app_after, card_of, lines_of, marks, one_of, restarted, type_keys }

// Player 2 is chosen for over 3, and then over 2 loses a ball and is reopened.
const reopened = ".j......k.....cb←df⎋"

test "the bowler who was chosen for the next over gets it when a reopened over ends" {
  var app = app_after(reopened)
  if each(false, true) { app = restarted(app) }
  type_keys(edit app, "14")
  expect lines_of(card_of(app, 0).bowling)
    == ["Player 10: 1 1 0 0 0 0", "Player 11: 1 0 1 0 0 0", "Player 2: 0.1 0 4 0 0 0"]
  expect app.queries().is_empty()
}

test "if that bowler finished the reopened over, the scorer is asked who is bowling" {
  var app = app_after(reopened + "Cb1")
  if each(false, true) { app = restarted(app) }
  type_keys(edit app, "4")
  expect app.mode is :picking(Picker { pick, .. }) and pick.question() == "Who is bowling?"
  expect marks(app) == "• • • • • • | • • • • • 1 |"
  type_keys(edit app, "c")
  expect lines_of(card_of(app, 0).bowling).last() == "Player 3: 0.1 0 4 0 0 0"
}

test "a bowler who bowled only part of the reopened over, or none of it, still gets the next" {
  app = app_after(reopened + each("←d⎋Cb.Ck.", "Cbo", "Cb←i.⎋") + "4")
  expect app.innings().overs[2].entries.map(entry => entry.bowler) == [1]
}

test "a bowler who is waiting for an over can't be dropped from the side" {
  app = app_after(".j......a.....ck←df⎋" + each("", ".") + "t↓↓↓↓→-")
  expect app.book.game.side_size(1) == 11 and app.notice.is_warning
}

// These end and reopen overs in every way.
const gestures: List<Text> = ["o", "o", "d", "←d", "←df", "←\rw.f", "←i.", "←i.i.i.i.", "←\r1"]

// Keys a ball, and checks it against the scorer's own list of who was chosen for each over.
fn bowl_next(edit app: App, edit chosen: Map<Size, Player>) {
  place = app.innings().end()
  finisher = app.innings().overs.get(place.over - 1)?.entries.last()?.bowler
  type_keys(edit app, ".")
  if app.mode is :picking(_) {
    expect chosen.get(place.over) is none or chosen.get(place.over) == finisher
    type_keys(edit app, "a")
    chosen[place.over] = 0
  }

  if chosen.get(place.over) is some(bowler) {
    expect app.innings().entry_at(place)?.bowler == bowler
  }
}

test "however overs are reopened, each goes to its chosen bowler or is asked about" (seed: u64) {
  var rng = random.new(seed), app = app_after(""), chosen = Map<Size, Player>()
  for _ in 0..80 {
    match rng.below(8) {
      0 | 1 => {
        bowler = Player(rng.below(3))
        type_keys(edit app, "C{letter(bowler) else panic("the first three have letters")}")
        chosen[app.innings().end().over] = bowler
      }
      2 | 3 => bowl_next(edit app, edit chosen)
      4 => if rng.below(4) == 0 { app = restarted(app) }
      else => {
        // `chosen` goes by number, and removing an earlier over would renumber the rest.
        has_no_ball_near = app.innings().overs.last_items(2).all(over => over.entries.is_empty())
        type_keys(edit app, if has_no_ball_near { "d" } else { one_of(edit rng, gestures) })
      }
    }

    type_keys(edit app, "⎋⎋")
  }
}
