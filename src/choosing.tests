// The batters whom the scorer chooses, and the turn in which the others come in.
import random
import ./app { App }
import ./card { scorecard }
import ./samples { at, pair }
import ./strike
import ./typing {
  app_after, batting, card_of, fix_all, key_ball, league_app, limited_app, marks, one_of,
  random_session, restarted, screen_of, side_of, type_keys,
}

// A choice, and the corrections that put it in doubt.

test "the scorer can swap the batters, and send in anyone who isn't out" {
  expect app_after("s").batters() == Pair { striker: 1, non_striker: 0 }
  expect app_after("SdNe").batters() == Pair { striker: 3, non_striker: 4 }
  expect app_after("xbjSah").batters() == Pair { striker: 7, non_striker: 1 }
}

// Player 7 is sent in after a wicket, which then turns out to have been a run out.
const sent_in_then_run_out = "1j1xbSg←\rxrs"

test "a batter who was sent in stays in through a correction, which is queried" {
  app = app_after(sent_in_then_run_out)
  expect app.is_at_play() and app.doubt() == :wrong_batters
  expect app.batters() == Pair { striker: 6, non_striker: 1 }
  expect app_after(sent_in_then_run_out + "k").batters() == Pair { striker: 6, non_striker: 1 }
  expect app_after(sent_in_then_run_out + "f").batters() == Pair { striker: 1, non_striker: 6 }
  expect app_after(sent_in_then_run_out + each("k", "f", "s")).queries().is_empty()
}

test "a correction that leaves the same vacancy doesn't query the batter who was sent in" {
  app = app_after("1j1xbSg←\rxl⎋")
  expect app.batters() == Pair { striker: 6, non_striker: 1 } and app.queries().is_empty()
}

test "a query about the next ball's batters stays with that ball once it's bowled" {
  app = app_after(sent_in_then_run_out + "4.")
  expect app.book.game.figures(0).batting[6].runs == 4
  expect app.queries() == [(0, Place { over: 0, index: 3 })]
  expect app_after(sent_in_then_run_out + "k4.").queries().is_empty()
}

test "a batter who was sent in for a wicket that never fell is queried" {
  start = "1j1xbSg←" + each("d", "\r.")
  expect app_after(start).doubt() == :wrong_batters
  expect app_after(start + "f").batters() == Pair { striker: 0, non_striker: 1 }
}

test "a batter who was chosen for the next ball can't be kept there once out" {
  start = ".js←\rxb"
  expect app_after(start + each("", "k")).doubt() == :already_out(0)
  expect app_after(start + "f").batters() == Pair { striker: 2, non_striker: 1 }
}

test "a choice of batters doesn't keep a side from being all out" {
  start = "t↓↓↓↓" + "-".repeat(9) + "⎋.js←\rxb"
  expect marks(app_after(start + "4")) == "W" and app_after(start).book.game.finish(0) == :all_out
  expect app_after(start + "f").queries().is_empty()
}

// Player 7 is sent in and hits two fours. The wicket turns out to have fallen a ball earlier.
test "f stops at a batter who was sent in, and leaves that batter's runs alone" {
  var app = app_after(".jxbSg44←←←←\rxb\r.f")
  expect app.book.game.figures(0).batting.get(6)?.runs == 8
  expect app.cursor == Place { over: 0, index: 2 } and app.doubt() == :wrong_batters

  // The dot ball before it was Player 7's too.
  type_keys(edit app, "←Sg")
  expect app.book.game.figures(0).batting[6].balls == 3 and app.queries().is_empty()
}

test "calling over changes ends for a batter who was sent in, and settles nothing" {
  app = app_after("1j1xbSgo")
  expect app.batters() == Pair { striker: 1, non_striker: 6 } and app.queries().is_empty()
  expect app_after(sent_in_then_run_out + "o").doubt() == :wrong_batters
}

test "swapping the batters on an earlier ball puts the next in doubt" {
  app = app_after(".j..←←s")
  expect app.cursor.index == 2 and app.doubt() == :wrong_batters
}

// Returns whether the batters who were chosen for an earlier over's removed ball now end that over.
fn fills_gap(before: App, after: App) -> Bool {
  choice = before.innings().choice else return false
  for back in 1..=choice.overs_back {
    chosen = if back % 2 == 0 { choice.batters } else { choice.batters.swapped() }
    over = after.innings().overs[before.innings().end().over - back]
    if over.entries.last()?.batters == chosen { return true }
  }

  false
}

test "whatever is typed, correcting a ball doesn't change who was chosen to face" (seed: u64) {
  _ = random_session(seed, (before, after) => {
    is_correction =
      ["Amended", "Inserted", "Removed"].any(verb => after.notice.text.starts_with(verb))
    if is_correction
        and before.innings().choice is some(choice)
        and before.cursor != before.innings().end() {
      innings = after.innings()
      next = strike.batters_at(innings, innings.end(), after.book.game.side_size(after.side))
      was_bowled = innings.choice is none
        and (innings.entries().last()?.batters == choice.batters or fills_gap(before, after))
      expect next == choice.batters or was_bowled or after.book.game.finish(after.side) is not none
    }
  })
}

// A choice for the next ball, when the innings is closed.

const declared = "4jxbSged"

test "a correction to a closed innings doesn't ask who faces next" {
  app = app_after(declared + ".j\t←\r.")
  card = card_of(app, 0)
  expect card.score == "4-0 dec" and card.batting.map(row => row.player) == [0, 1]
  expect app.queries().is_empty() and not scorecard(app.book.game).contains("Provisional")
}

test "undoing the close brings back the batter who was sent in" {
  expect app_after(declared + "u").batters()?.striker == 6
}

test "nobody can be chosen for the next ball of an innings that's closed" {
  app = app_after("4jed.jed" + each("s", "S", "N"))
  expect app.notice.text == "Nobody is batting here." and app.innings().choice is none
}

test "whatever is typed, a closed innings has no query about its next ball" (seed: u64) {
  _ = random_session(seed, (_, after) => {
    game = after.book.game
    for (side, place) in after.queries() {
      expect game.endings[side] is none or place != game.innings[side].end()
    }
  })
}

// A choice for a ball that's removed.

test "a swap of ends outlasts the ball that's removed" {
  app = limited_app("4jxrss.←d4")
  expect batting(app)[1..] == ["Player 2: not out 0 0 0 0", "Player 3: not out 4 1 1 0"]
  expect app.queries().is_empty()
}

test "a batter who was sent in outlasts the ball that's removed" {
  app = limited_app("4jxbSe" + each(".←d4", ".p5←←d⎋4", ".1←d←d4"))
  expect batting(app)[2..] == ["Player 5: not out 4 1 1 0"] and app.queries().is_empty()
}

test "a later choice, or closing the innings, takes the place of that one" {
  expect limited_app("4jxbSe.Sf←d").batters() == pair(5, 1)
  closed = limited_app("4jxbSe.ed\t←d")
  expect closed.innings().choice is none and batting(closed).size == 2
}

test "the choice outlasts a sixth ball, however the short over is settled" {
  start = "4j..." + each("xrss", "xbSe")
  (settling, at_play) = each(("f1", "1"), ("i1", "1"), ("k⎋1k", "o1k"))
  var app = restarted(limited_app(start + ".←" + each("d", "\rp5")))
  expect app.queries().size == 1
  type_keys(edit app, "g" + settling + "⎋")
  expected = limited_app(start + at_play)
  expect batting(app) == batting(expected) and app.batters() == expected.batters()
  expect app.queries().is_empty()
}

test "a retirement after the removed ball keeps the choice, or has it queried" {
  app = limited_app("4jxrss.rrn←←d⎋")
  expect app.batters() == pair(2, 3) and app.queries().is_empty()
  expect limited_app("4jxrss1rrs←←d").doubt() == :wrong_batters
}

const choices_before_removal: List<Text> = ["", "s", "s", "Sc", "Se", "Nf", "Sh"]
const balls_to_remove: List<Text> = [".", "1", "4", "3", "w1", "xb", "xrs", "x2rn", "rrs", "rrn"]

test "keying any ball and removing it leaves the same batters to face" (seed: u64) {
  var rng = random.new(seed), app = app_after("t↓5⎋")
  for _ in 0..30 {
    if app.book.game.finish(0) is not none { break }
    key_ball(edit app, one_of(edit rng, choices_before_removal))

    var mistaken = copy app
    key_ball(edit mistaken, one_of(edit rng, balls_to_remove))

    // If it retired a batter, either of the two may be removed first.
    if mistaken.notice.text.contains("has retired") and rng.below(2) == 0 {
      type_keys(edit mistaken, "←←d⎋")
    }

    while mistaken.innings().entries().size > app.innings().entries().size {
      while mistaken.innings().entry_at(mistaken.cursor) is none { type_keys(edit mistaken, "←") }
      type_keys(edit mistaken, "d")
    }

    if mistaken.doubt() is some(:miscounted(_)) { type_keys(edit mistaken, "f") }
    type_keys(edit mistaken, "⎋")
    expect mistaken.batters() == app.batters() and mistaken.queries().is_empty()
    key_ball(edit app, one_of(edit rng, balls_to_remove))
  }
}

// Replacing a new batter who has only been named as the partner at a retirement.

test "a new batter who is replaced after a retirement leaves the card, and keeps their turn" {
  var app = each(league_app("4j4x2rnSe"), limited_app("4j4x2rnrrnSe"))
  expect app.batters() == pair(4, 3) and app.queries().is_empty()
  expect card_of(app, 0).batting.map(row => row.player) == [0, 1, 4, 3]
  type_keys(edit app, ".xb")
  expect app.batters() == pair(2, 3) and app.queries().is_empty()
  expect card_of(app, 0).batting.map(row => row.player) == [0, 1, 4, 3, 2]
}

test "so does one who is replaced on looking back at the next delivery" {
  app = league_app("4j4x2rn.←Se")
  expect app.book.game == league_app("4j4x2rnSe.").book.game and batting(app).size == 4
}

test "an opener is new until the first delivery" {
  app = limited_app("rrsjNe")
  expect card_of(app, 0).batting.map(row => row.player) == [0, 4, 2] and app.queries().is_empty()
}

test "a new batter leaves the card even if both who retired are sent back in" {
  app = league_app("4j4x2rnrrnNfSaNd")
  expect card_of(app, 0).batting.map(row => row.player) == [0, 1, 3] and app.queries().is_empty()
}

test "a batter who was there for a delivery stays on the card, and at the retirement" {
  app = limited_app("xbj.rrsNe")
  expect app.innings().entries() == limited_app("xbj.rrs").innings().entries()
  expect batting(app)[1] == "Player 2: not out 0 0 0 0"
}

test "replacing a batter doesn't settle a query about the retirement" {
  start = "1j.xbrrn←←←\r1"
  expect limited_app(start + "⎋Se").queries() == limited_app(start).queries()
  expect limited_app(".jxbrrn←←\rxrs⎋Se").queries().size == 1
}

const replacements: List<Text> = ["s", "Sa", "Nb", "Sc", "Nd", "Se", "Nf", "Sh", "Nk"]

const balls_and_stoppages: List<Text> = [
  ".", "1", "4", "p5", "xb", "x3rn", "x4rn", "rrs", "rrn", "ron", "rts",
]

test "whoever is replaced at play, the card has just those who went in, and the rest wait" (
  seed: u64,
) {
  var rng = random.new(seed), app = app_after("t↓5⎋")

  // A batter has gone in once they've been there for a delivery, or have left the crease.
  var gone_in = Set<Player>()
  for _ in 0..60 {
    was = app.batters() else break
    is_choice = rng.below(2) == 0
    gestures = if is_choice { replacements } else { balls_and_stoppages }
    written = app.innings().entries().size
    key_ball(edit app, one_of(edit rng, gestures))
    for entry in app.innings().entries()[written..] {
      if entry.play.kind.is_delivery { gone_in.extend([was.striker, was.non_striker]) }
      if entry.departed() is some(batter) { gone_in.add(batter) }
    }

    now = app.batters() else break
    rows = card_of(app, 0).batting
    expect Set.of(rows.map(row => row.player))
      == gone_in.union(Set.of([now.striker, now.non_striker]))
    expect app.queries().is_empty()

    for batter in [now.striker, now.non_striker] {
      if not is_choice and not was.has(batter) {
        for ahead in 0..batter { expect gone_in.has(ahead) or now.has(ahead) }
      }
    }
  }
}

// Who comes in at a wicket or a retirement, once the book has been corrected.

test "f doesn't bring back a retired batter before the rest" {
  var app = each(league_app("4j4.1xb6←←←←\r2"), limited_app("4j421xb6←←←irrs"))
  fix_all(edit app)
  expect screen_of(app).contains("17-1")
  expect batting(app) == [
    "Player 1: retired not out 10 3 2 0",
    "Player 2: b Player 10 0 1 0 0",
    "Player 3: not out 1 1 0 0",
    "Player 4: not out 6 1 0 1",
  ]
}

test "f skips nobody when a wicket is taken away, but leaves a batter who was sent in" {
  (choice, batter) = each(("", "Player 3"), ("Sf", "Player 6"))
  var app = limited_app("4jxb.xb{choice}6←←←←\r.")
  fix_all(edit app)
  expect screen_of(app).contains("10-1") and batting(app)[0] == "Player 1: b Player 10 4 4 1 0"
  expect batting(app)[2..] == ["{batter}: not out 6 1 0 1"]
}

test "f skips nobody if the next batter was out first ball, or only changed ends" {
  (keyed, rightly) = each(("4jxb.xbxb6←←←←←\r.", "4j..xbxb6"), ("4jxb.xrsss6←←←←\r.", "4j..xrs6"))
  var app = limited_app(keyed)
  fix_all(edit app)
  expect batting(app) == batting(limited_app(rightly))
}

// Watches the pavilion gate, and returns those who went through it when it was another's turn.
fn queue_jumpers(innings: Innings, side_size: Size) -> List<Player> {
  var yet_to_bat = List.filled_by(side_size - 2, at => Player(at + 2)), retired = List<Player>()
  var at_crease: List<Player> = [0, 1], jumpers = List<Player>()
  for entry in innings.entries() {
    pair = entry.batters else continue
    for batter in [pair.striker, pair.non_striker] {
      if at_crease.has(batter) { continue }
      if (yet_to_bat.first() else retired.min()) != batter { jumpers.push(batter) }
      yet_to_bat.retain(player => player != batter)
      retired.retain(player => player != batter)
      at_crease.push(batter)
    }

    gone = entry.departed() else continue
    at_crease.retain(player => player != gone)
    if not entry.play.is_dismissal() { retired.push(gone) }
  }

  jumpers
}

const balls: List<Text> = [
  ".", ".", "1", "1", "4", "6", "p5", "xb", "xb", "x1rn", "xrs", "rrs", "rrn",
]

// Makes one correction to any ball, and follows on from it. Any over that it spoils is kept.
fn correct(edit app: App, edit rng: random.Rng) {
  type_keys(edit app, "←".repeat(1 + rng.below(app.innings().entries().size)))
  ball = one_of(edit rng, balls)
  if app.innings().entry_at(app.cursor) is not none {
    key_ball(edit app, one_of(edit rng, ["d", "\r{ball}", "i{ball}"]))
  }

  for _ in app.queries() {
    type_keys(edit app, "g")
    if app.doubt() is some(:miscounted(_)) { type_keys(edit app, "k") }
  }

  app = restarted(app)
  fix_all(edit app)
}

// The side has 26 players, so that it's never all out, and z is the last.
const long_side = "t↓10↓↓↓{"+".repeat(15)}⎋"

test "after any corrections and f at each query, everyone has batted in turn" (seed: u64) {
  var rng = random.new(seed), app = app_after(long_side)
  for _ in 0..14 {
    key_ball(edit app, one_of(edit rng, balls))
    if rng.below(8) == 0 { type_keys(edit app, "s") }
  }

  for _ in 0..3 {
    correct(edit app, edit rng)
    expect queue_jumpers(app.innings(), 26).is_empty()
  }
}

test "a batter who was sent in or kept stays in through f, whatever becomes of their first ball" {
  start = each("1jxbSg", "1jxbSgss", "1jxb.←Sg⎋←d", "1jxbSgs←\rxrsk←\rxbf") + each("14", ".4")
  correction = each("", "←←d", "←←i1", "←←i.→d", "←←\rp5", "←←\r3", "←←s", "←←d⎋←d⎋4")
  var app = limited_app(start + correction)
  fix_all(edit app)
  type_keys(edit app, "↑" + "←".repeat(6) + "\r2")
  fix_all(edit app)
  expect queue_jumpers(app.innings(), 11) == [6] and batting(app).size == 3
}

// Player 3's first-ball wicket never happened, which leaves Player 4 coming in first, and Player 5
// next.
const skipped = "4jxbxb6xb.←←←←dgk⎋g"

test "the first batter whom a correction leaves out of turn is queried, even after a restart" {
  app = limited_app(skipped)
  expect screen_of(app).contains("Who came in? Player 4 is batting here, but Player 3 was next in.")
  expect screen_of(app).contains("f fix: Player 3 came in  k keep")
  expect restarted(app).queries() == [(0, at(0, 2))]
  expect scorecard(app.book.game).contains("Provisional: 1 query")
}

test "k keeps a batter who came in out of turn, and the one who was passed over is next" {
  (key, order) = each(("k", [0, 1, 3, 2]), ("f", [0, 1, 2, 3]))
  var app = limited_app(skipped + key)
  fix_all(edit app)
  expect card_of(app, 0).batting.map(row => Int(row.player)) == order
}

test "f leaves a swap of ends alone if only the turn was wrong" {
  var app = limited_app("xbjxbSfxrss" + each("←←d", ".←←←d"))
  fix_all(edit app)
  expect app.batters() == pair(2, 1)
}

test "a player who joins the side late casts no doubt on a batter who had come back" {
  expect limited_app(side_of(3) + "rrsjxb4t↓↓↓↓+⎋").queries().is_empty()
}
