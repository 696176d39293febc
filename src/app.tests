import ./record { Crease }
import ./typing {
  app_after, is_retracing, leave_prompt, limited_app, marks, random_session, runs_on, screen_of,
  type_keys,
}

test "the first ball of each opening over asks for its bowler" {
  expect app_after("4").mode is :picking(_) and marks(app_after("4")) == ""
  app = app_after("4j.....1k.....2")
  expect marks(app) == "4 • • • • • | 1 • • • • • | 2"
  expect app.innings().overs.map(over => over.bowler) == [9, 10, 9]
}

test "a catch asks for the fielder, who needn't be known" {
  entries = app_after(".jxccxc\rxc↓↓\r").innings().entries()
  expect entries[1..].map(entry => entry.play.wicket?.fielder) == [2, none, 1]
}

test "Esc abandons a ball that's half keyed, and a stray key doesn't" {
  expect marks(app_after(".jw⎋1")) == "• 1"
  expect marks(app_after(".jwz1")) == "• wd+1"
}

test "Enter stands for no more runs, but not for no byes" {
  var app = limited_app("w\r↑\r")
  expect marks(app) == "wd" and app.innings().entries()[0].bowler == 10
  type_keys(edit app, "n\rb\r")
  expect marks(app) == "wd nb" and screen_of(app).contains("How many byes?")
  type_keys(edit app, "2")
  expect screen_of(app).contains("4-0   overs 0.1")
  expect screen_of(app).contains("Extras 4 (b 2, wd 1, nb 1)")
}

test "a key that has nothing to act on says so, and changes nothing" {
  (key, warning) = each(
    ("g", "There's nothing to settle."),
    ("k", "There's no query here."),
    ("f", "There's no query here."),
    ("d", "Move back to a ball to remove it."),
    ("\r", "Move back to a ball to amend it."),
    ("\t", "The second innings hasn't begun."),
    ("U", "There's nothing to redo."),
  )
  app = limited_app("4j" + key)
  expect screen_of(app).contains(warning) and app.book == limited_app("4j").book
}

test "a ball can be undone and redone" {
  expect marks(app_after("4j6u")) == "4" and marks(app_after("4j6uuU")) == "4"
  expect app_after("4juu").book.game == Game {} and app_after("4juu").notice.is_warning
}

test "no ball is recorded once the side is all out" {
  app = app_after("xbjxbxbxbxbxbxbkxbxbxb4")
  expect app.innings().entries().size == 10 and app.notice.is_warning
}

test "an earlier ball can be amended, removed, or have one put beside it" {
  start = "2j46←←"
  expect marks(app_after(start + "\rl4")) == "2 4lb 6"
  expect marks(app_after(start + "d")) == "2 6"
  expect marks(app_after(start + "iw.")) == "2 wd 4 6"
  expect marks(app_after(start + "Iw.")) == "2 4 wd 6"
}

test "a correction is undone at the place where it was made" {
  var app = app_after("2j46←←\rl4⎋u")
  expect marks(app) == "2 4 6" and app.cursor == Place { over: 0, index: 1 }
  type_keys(edit app, "u")
  expect marks(app) == "2 4" and app.is_at_play()
}

test "a ball that's keyed while looking back overwrites nothing until it's placed" {
  start = "2j4←←6"
  expect marks(app_after(start)) == "2 4" and marks(app_after(start + "⎋")) == "2 4"
  expect marks(app_after(start + "\r")) == "6 4"
  expect marks(app_after(start + "i")) == "6 2 4"
  expect marks(app_after(start + "n")) == "2 4 6"
}

test "the arrows go from ball to ball, and stop at the ends" {
  start = ".j......k"
  expect app_after(start + "←←").cursor == Place { over: 0, index: 5 }
  expect app_after(start + "↑↑←←←").cursor == Place { over: 0, index: 0 }
  expect app_after(start + "↑→→→↓→").is_at_play()
}

test "PgUp and PgDn go five overs at a time, and Delete removes a ball" {
  var app = app_after(".j......k....." + "......".repeat(5))
  for (key, over) in [("⇞", 3), ("⇞", 1), ("⇟", 6)] {
    type_keys(edit app, key)
    expect screen_of(app).contains("Over {over}, ball 1:")
  }

  type_keys(edit app, "⌦")
  expect screen_of(app).contains("Over 6 has 5 legal balls.")
}

test "a correction that casts doubt takes the cursor there" {
  app = app_after("1j4.←←←\r2")
  expect app.cursor == Place { over: 0, index: 1 } and app.doubt() == :wrong_batters
  expect app_after("1j4.←←←\r2f").book.game.figures(0).batting[0].runs == 6
  expect app_after("1j4.←←←\r2k").book.game.figures(0).batting[0].runs == 2
  expect app_after("1j4.←←←\r2" + each("f", "k")).queries().is_empty()
}

test "a query can wait while play goes on" {
  var app = app_after(".j......k↑\rw.")
  expect app.cursor == Place { over: 0, index: 6 } and app.doubt() == :miscounted(5)
  type_keys(edit app, "⎋4gi2")
  expect marks(app) == "• wd • • • • 2 | • 4" and app.queries().is_empty()
}

test "an over that was put right is queried again when a correction leaves it short or long" {
  // It's called after five balls, the missing one turns up, and then one proves to be a wide.
  short = app_after(".j....o.k↑i.\rw.")
  expect marks(short) == "• wd • • • • | •" and short.doubt() == :miscounted(5)

  // It's kept at seven, one of which is then removed, and later another is inserted.
  long = app_after(".j......k↑i.k←d⎋↑i.")
  expect marks(long) == "• • • • • • • | •" and long.doubt() == :miscounted(7)
}

test "an over that hadn't really ended carries on" {
  app = app_after(".j.....←\rw.f4")
  expect marks(app) == "• • • • • wd 4 |" and app.queries().is_empty()
}

test "undoing a settlement brings the query back" {
  expect app_after("1j4.←←←\r2" + each("fu", "ku")).doubt() == :wrong_batters
}

test "a bowler can be given a whole over, or the rest of one" {
  bowlers = app_after(".j.caCb.").innings().entries().map(entry => entry.bowler)
  expect bowlers == [0, 0, 1] and app_after(".j.ca").before is not none
}

test "an over can end early, or be split in two" {
  expect marks(app_after(".j....o4k")) == "• • • • • | 4"
    and app_after(".j....o").queries().is_empty()
  expect marks(app_after(".j24←o")) == "• 2 | 4"
}

test "a ball that's added to the first part of a split over goes to that part's bowler" {
  app = app_after(".j.Cb..←←o←I2")
  expect marks(app) == "• • 2 | • •"
  expect app.innings().entries().map(entry => entry.bowler) == [9, 9, 9, 1, 1]
}

test "a bowler who was chosen for the next ball still bowls it after the over is split" {
  app = app_after(".j..Cb←o⎋4")
  expect marks(app) == "• • | • 4"
  expect app.innings().entries().map(entry => entry.bowler) == [9, 9, 9, 1]
}

test "a whole match, with a correction to the first innings at tea" {
  var app = app_after("4j4ed")
  expect app.side == 1 and app.book.game.target() == 9
  type_keys(edit app, "\t←\r6⎋6j4")
  expect app.book.game.result() is none
  type_keys(edit app, "1")
  expect app.book.game.result() == "Second side won by 10 wickets"
  type_keys(edit app, "4")
  expect marks(app) == "6 4 1" and app.notice.is_warning
}

test "the teams can be typed in, and the sides swapped after the toss" {
  game = app_after("t40\r\r\rWoldd⌫\r\rAnn\r→Zoë↑↑↑ Nether End ↑ ⎋").book.game
  expect game.terms.over_limit == 40
  expect game.team_name(0) == "Nether End" and game.player_name(0, 1) == "Zoë"
  expect game.team_name(1) == "Wold" and game.player_name(1, 0) == "Ann"
}

test "a change of name can be undone" { expect app_after("t↓↓↓Wold⎋u").book.game == Game {} }

test "a side can be larger or smaller, but keeps whoever is in the book" {
  expect app_after("t↓↓↓↓+").book.game.side_size(0) == 12
  expect app_after("t↓↓↓↓" + "-".repeat(12)).book.game.side_size(0) == 2
  expect app_after(".jt↓↓↓↓→---").book.game.side_size(1) == 10
}

test "the sheet refuses no overs at all, and a new toss once play has begun" {
  expect app_after(each("t0⎋", "t99999999999999999999⎋", ".jt↓↓ ")).notice.is_warning
}

test "whatever is typed, every change is counted for saving, and reads back" (seed: u64) {
  app = random_session(seed, (before, after) => {
    expect after.book == before.book or after.revision != before.revision
    expect after.book.game.knows_every_player() and after.innings().has(after.cursor)
  })

  expect Book.from_json(app.book.to_json()) == app.book
}

test "whatever is typed, u takes back exactly the last change" (seed: u64) {
  _ = random_session(seed, (before, after) => {
    if after.book != before.book and not after.notice.text.starts_with("Undid") {
      var undone = copy after
      type_keys(edit undone, "⎋u")
      expect undone.book.game == before.book.game
    }
  })
}

// This plays the innings through as a spectator would, and shares no rule with the program. It
// returns the first place where something odd happens that the scorer hasn't vouched for.
fn first_oddity(innings: Innings) -> Place? {
  var ends = [innings.openers.striker, innings.openers.non_striker], out = List<Player>()
  var gone: Player? = none
  for number, over in innings.overs {
    var legal = 0
    for index, entry in over.entries {
      if entry.play.kind is :penalty { continue }
      pair = entry.batters else panic("a ball has batters")
      now = [pair.striker, pair.non_striker]
      fits = [0, 1].all(end => (now[end] == ends[end]) != (ends[end] == gone))
      crease = Crease { batters: Pair { striker: ends[0], non_striker: ends[1] }, departed: gone }
      if now.any(batter => out.has(batter)) or (not fits and entry.in_spite_of != crease) {
        return Place { over: number, index }
      }

      play = entry.play
      if play.kind is :hit | :bye | :leg_bye { legal += 1 }
      gone = play.wicket.map(wicket => now[if wicket.end is :striker { 0 } else { 1 }])
      if gone is some(batter) and play.wicket?.how != :retired { out.push(batter) }

      ends = copy now
      lengths = play.runs + if play.wicket?.how == :run_out { 1 } else { 0 }
      if play.kind is not :stoppage and lengths % 2 == 1 { ends.swap(0, 1) }
    }

    is_last = number == innings.overs.size - 1
    if if is_last { legal >= 6 } else { legal != 6 and over.agreed_balls != legal } {
      return Place { over: number, index: over.entries.size }
    }

    ends.swap(0, 1)
  }

  none
}

test "whatever is typed, anything odd in the record has a query" (seed: u64) {
  _ = random_session(seed, (_, after) => {
    if first_oddity(after.innings()) is some(place) {
      expect after.queries().has((after.side, place))
    }
  })
}

test "whatever is typed, a change that raises a query leaves the cursor on one" (seed: u64) {
  _ = random_session(seed, (before, after) => {
    if after.queries().size > before.queries().size and not is_retracing(after) {
      // A query about the chase's end doesn't take the scorer from the first innings, or from play.
      may_wait = (after.side == 0 or after.is_at_play())
        and after.queries().size == before.queries().size + 1
        and runs_on(after)
        and not runs_on(before)
      expect after.doubt() is not none or may_wait
    }
  })
}

// Returns all that's been scored in the match, and off whom, but not by whom.
fn marks_with_bowlers(app: App) -> List<Text> {
  entries = app.book.game.innings[0].entries() + app.book.game.innings[1].entries()
  entries.map(entry => "{entry.play.mark()} off {entry.bowler else -1}")
}

fn without_retirements(lines: [Text]) -> List<Text> {
  lines.filter(line => not line.starts_with("(ret)"))
}

test "whatever is typed, settling a query never adds, loses or alters a run" (seed: u64) {
  _ = random_session(seed, (_, after) => {
    if after.mode is :browsing and after.doubt() is not none {
      for key in ["k", "f", "s", "o"] {
        var settled = copy after
        type_keys(edit settled, key)
        (was, now) = (marks_with_bowlers(after), marks_with_bowlers(settled))
        retired = settled.notice.text.count("has retired")
        expect now.size == was.size + retired and (retired > 0 or now == was)
        expect without_retirements(now) == without_retirements(was)
      }
    }
  })
}

test "whatever is typed, f settles the query that it's pressed on, or says why not" (seed: u64) {
  _ = random_session(seed, (_, after) => {
    if after.mode is :browsing and after.doubt() is not none {
      var fixed = copy after
      type_keys(edit fixed, "f")
      if fixed.notice.is_warning {
        expect fixed.book == after.book
      } else if after.doubt() is some(:miscounted(_)) {
        // The over is in progress again, and its next ball may have a query of its own.
        expect fixed.innings().end() == after.cursor
      } else {
        // That the ball came after the winning run is a separate question.
        expect query_at(fixed.book.game, after.side, after.cursor) is none | some(:after_the_win(_))
      }
    }
  })
}

test "whatever is typed, every query can be settled" (seed: u64) {
  var app = random_session(seed, (_, _) => {})
  leave_prompt(edit app)
  for _ in 0..300 {
    if app.queries().is_empty() { break }
    type_keys(edit app, "g")
    type_keys(edit app, if app.doubt() is some(:miscounted(_)) { "k" } else { "f" })
    if app.notice.is_warning { type_keys(edit app, "d") }
  }

  expect app.queries().is_empty()
}

// Returns the same screen with another book on it. Only this file can build an App from its fields.
pub fn with_book(app: App, book: Book) -> App { App { ..app, book } }
