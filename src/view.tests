import ./record { Entry }
import ./typing { frame_of, leave_prompt, random_session, screen_of, type_keys, village_app }

fn village_screen(keys: Str) -> Text { screen_of(village_app(keys)) }

const two_overs = "4j1.w.6xcc2.kl1nb4x1rn4.1"

test "the screen shows the batting card, the bowling figures and the overs" {
  lines = village_screen(two_overs).lines().filter(line => not line.is_blank())
  expect lines[..14].join("\n") == """
     Upper Wold  26-2   overs 2 of 20                                  v Nether End
     Batting                         R   B 4s 6s   Bowling        O  M   R  W wd nb
     Abbot run out                   5   4  1  0  *Yates          1  0  14  1  1  0
     Baker c Quill b Yates           6   3  0  1   Zeal           1  0   7  0  0  1
    *Cole  not out                   8   6  1  0
     Dunn  not out                   0   0  0  0   Fall of wickets
     Extras 7 (b 4, lb 1, wd 1, nb 1)              1-12 2-21
    ────────────────────────────────────────────────────────────────────────────────
     Over 1  Yates        14 │ 4  1  •  wd  6  W  2
     Over 2  Zeal         12 │ •  1lb  nb+4b  1+W  4  •  1
     Over 3  Yates         0 │ _
     Next: Yates to Cole, with Dunn at the other end
     Recorded 1 in over 2.
     . dot  1-9 runs  w wide  n no-ball  b bye  l leg bye  x wicket  r retire
    """
}

test "a ball that's half keyed offers only what can come next" {
  screen = village_screen("4jnx")
  expect screen.contains("How out, after nb?") and screen.contains("r run out")
  expect not screen.contains("bowled")
  expect village_screen("4jxr").contains("s striker, Abbot  n non-striker, Baker")
}

test "a very long over scrolls to its end" {
  expect village_screen("4j" + "w.".repeat(30) + "6").contains("wd  6  _")
}

test "a screen of any size can be drawn" {
  app = village_app(two_overs + each("", "xc"))
  size = (each(0, 1, 20, 60, 200), each(0, 1, 8, 60))
  expect frame_of(app, size).rows == size.1
}

test "a four that was really leg byes shows which figures changed" {
  frame = frame_of(village_app(two_overs + "↑↑\rl4"))
  expect frame.text()
    .contains("Amended 4 to 4lb in over 1. Changed: Abbot runs 5→1, fours 1→0; Yates")
  expect frame.text().contains("Over 1, ball 1: Yates to Abbot")
  marked = frame.runs().flat_map(line => line.filter(part => part.style == changed_figure))
  expect marked.map(part => part.text) == ["1", "0", "10", "11 (b 4, lb 5, wd 1, nb 1)"]
}

test "a query is marked in its over, and explained" {
  screen = village_screen("1j4.←←←\r2")
  expect screen.contains("2  4?  •")
  expect screen.contains("Who faced this? The ball before leaves Abbot on strike, with Baker.")
  expect screen.contains("f fix: Abbot faced, and follow on  k keep: the book is right")
}

test "a query about the next ball's batters is explained" {
  screen = village_screen("1j1xbSg←\rxrs")
  expect screen.contains("Next: Yates to Gale, with Baker at the other end")
  expect screen.contains("Who faces next? The ball before leaves Baker on strike, with Gale.")
  expect screen.contains("f fix: Baker faces  k keep: the book is right")
}

test "a short over stays on the screen after going back to play" {
  expect village_screen(".j......k↑d").contains("Over 1 has 5 legal balls.")
  expect village_screen(".j......k↑d⎋").contains("1 query to settle, from over 1. Press g")
}

test "the chase shows what's needed, and then the result" {
  expect village_screen("4jed1j").contains("Nether End need 4 to win from 119 balls")
  expect village_screen("4jed6j").contains("Nether End won by 10 wickets")
}

test "the screen says that the rest of a winning no-ball didn't count" {
  expect village_screen("4jed4jn4").contains("The rest of the ball didn't count")
}

test "penalty runs are shown with no players, and are on offer after the innings" {
  expect village_screen("4jp5←").contains("Over 1, ball 2: penalty runs")
  expect village_screen("4jed6j").contains("p penalty")
}

test "the team sheets show each player's letter" {
  screen = village_screen("t↓↓↓→s")
  expect screen.contains("Overs 20") and screen.contains("Team Nether Ends_")
  expect screen.contains("j Yates")
}

test "the help fits the screen, and the key that closes it records nothing" {
  expect village_screen("?").contains("end the innings")
  for item in ball_keys + correcting_keys { expect village_screen("?").contains(item.meaning) }
  expect village_screen("?4") == village_screen("")
}

test "whatever is typed, the screen can be drawn" (seed: u64) {
  set_time_limit(120s)
  size = if seed % 2 == 0 { (80, 24) } else { (30, 8) }
  _ = random_session(seed, (_, after) => { expect frame_of(after, size).rows == size.1 })
}

test "whatever is typed, the screen says so while a query is open, and only then" (seed: u64) {
  set_time_limit(120s)
  _ = random_session(seed, (before, after) => {
    if after.mode is :browsing and (after.book != before.book or after.cursor != before.cursor) {
      is_shown = screen_of(after)
        .lines()
        .any(line => line.starts_with(" ? ") and not line.starts_with(" ? all keys"))
      expect is_shown == (not after.queries().is_empty() or after.book.game.is_target_queried())
    }
  })
}

test "a query in the other innings is shown, and g goes to it" {
  keys = "1j4.ed\t←←←\r2⎋"
  expect village_screen(keys).contains("1 query to settle, from over 1 of Upper Wold's innings.")
  expect village_screen(keys + "g").contains("Who faced this?")
}

test "a batter who bats on after being out is named, and can't be kept" {
  screen = village_screen(".j4←←\rxb")
  expect screen.contains("Abbot is batting here, but was already out.")
  expect screen.contains("f fix: Cole faced") and not screen.contains("k keep")
}

test "after a run out, the scorer is asked to check the ends" {
  expect village_screen(".jxrs").contains("Check who's on strike")
}

// Abbot takes a single off the first ball, so Baker faces any that comes straight after it.
test "a run out that's inserted after a ball offers the batters who would be there" {
  screen = village_screen("1j.←←Ixr")
  expect screen.contains("s striker, Baker  n non-striker, Abbot")
  expect screen.contains("Yates to Baker, with Abbot")
}

test "a run out that's keyed while looking back names nobody, since it could go anywhere" {
  expect village_screen("1j←xr").contains("s striker  n non-striker")
}

// No random session keys a seven, so that marks out the ball which a test has just added.
fn the_seven(app: App) -> Entry? { app.innings().entries().first_where(it => it.play.runs == 7) }

fn check_run_out(start: App, opening: Str, end: Str) {
  var app = copy start
  type_keys(edit app, opening + "x7r")
  :keying(purpose, _) = app.mode else return
  screen = screen_of(app)
  type_keys(edit app, end)

  placings = if purpose is :undecided { "\rin" } else { " " }
  for placing in placings.chars {
    var placed = copy app
    type_keys(edit placed, "{placing}")
    was_asked = placed.mode is :picking(_)
    if was_asked { type_keys(edit placed, "b") }
    entry = the_seven(placed) else continue

    offer = if end == "s" { " s striker, " } else { " n non-striker, " }
    is_offered = screen.contains(offer + batter_name(placed, entry.departed()))
    expect is_offered or (purpose is :undecided and not screen.contains(offer))

    bowler = if was_asked { "?" } else { bowler_name(placed, entry.bowler) }
    expect purpose is :undecided
      or screen.contains(": {bowler} to {batter_name(placed, entry.batters?.striker)}, with")
  }
}

test "wherever a ball is keyed, it goes to the players whom the screen named" (seed: u64) {
  set_time_limit(120s)
  var app = random_session(seed, (_, _) => {})
  leave_prompt(edit app)
  for _ in 0..8 {
    for opening in ["", "\r", "i", "I"] {
      for end in ["s", "n"] { check_run_out(app, opening, end) }
    }

    type_keys(edit app, "←")
  }
}
