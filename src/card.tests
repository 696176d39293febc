import ./ball { Play, Wicket }
import ./record { Entry, Innings }
import ./samples { at, hit, hits, innings_of, out }
import ./scoring
import ./typing { limited_app, lines_of, random_session }

fn named_game(plays: [Play]) -> Game {
  var played = Game { innings: [innings_of(plays), Innings {}] }
  played.terms.teams[0].name = "Upper Wold"
  for place, name in ["Ann", "Bob", "Cat", "Dev"] { played.terms.teams[0].players[place] = name }
  played.terms.teams[1].players[9] = "Yates"
  played.terms.teams[1].players[10] = "Zoë"
  played
}

test "the scorecard" {
  caught = Play { kind: :hit, wicket: Wicket { how: :caught, fielder: 10 } }
  plays = hits([4, 1, 6, 0])
    + [Play { kind: :wide }, caught, hit(0), Play { kind: :bye, runs: 2 }, out(:lbw)]
  expect scorecard(named_game(plays)) == """
    Upper Wold v Second side
    In progress

    Upper Wold 14-2 (overs 1.2)

    Batting                   R    B  4s  6s
    Ann      lbw b Zoë        5    4   1   0
    Bob      c Zoë b Yates    6    3   0   1
    Cat      not out          0    1   0   0
    Dev      not out          0    0   0   0
    Extras   3 (b 2, wd 1)
    Fall of wickets: 1-12 2-14

    Bowling       O   M    R   W  wd  nb
    Yates         1   0   12   1   1   0
    Zoë         0.2   0    0   1   0   0

    """
}

test "the scorecard says how each batter was out" {
  played = limited_app(".jxcjxsaxhxtxc\rxonkrtsros").book.game
  card = Card.of(played, 0)
  expect card.score == "0-8" and card.overs == "1.1"
  expect lines_of(card.bowling)[0] == "Player 10: 1 1 0 4 0 0"

  (batter, how) = each(
    (1, "c & b Player 10"),
    (2, "timed out"),
    (3, "st Player 1 b Player 10"),
    (4, "hit wicket b Player 10"),
    (5, "hit the ball twice"),
    (6, "c ? b Player 10"),
    (7, "obstructing the field"),
    (9, "retired out"),
  )
  expect scorecard(played).contains("Player {batter}   {how}  ")
}

test "a four that was really leg byes changes the batter, the bowler and the extras" {
  before = named_game(hits([4, 0, 0, 0, 0, 0]))
  var after = copy before
  scoring.amend(edit after.innings[0], at(0, 0), Play { kind: :leg_bye, runs: 4 }, 11)
  expect changes(Card.of(before, 0), Card.of(after, 0))
    == ["Ann runs 4→0, fours 1→0", "Yates maidens 0→1, conceded 4→0", "Extras 0→4 (lb 4)"]
}

test "a wicket that's taken away" {
  expect changes(Card.of(named_game([out(:bowled)]), 0), Card.of(named_game([hit(0)]), 0)) == [
    "Ann b Yates→not out",
    "Cat removed",
    "Yates wickets 1→0",
    "Total 0-1→0-0",
    "Fall of wickets",
  ]
}

test "a scorecard with an open query says so" {
  var played = named_game(hits([1, 0]))
  scoring.amend(edit played.innings[0], at(0, 0), hit(2), 11)
  expect scorecard(played).contains("Provisional: 1 query to settle")
}

// The rest of this file adds up the cards by hand, and shares no rule with the program.
fn is_legal(entry: Entry) -> Bool { entry.play.kind is :hit | :bye | :leg_bye }
fn is_bowled(entry: Entry) -> Bool { entry.play.kind is not :penalty | :stoppage }

fn is_no_ball(entry: Entry) -> Bool {
  entry.play.kind is :no_ball | :no_ball_bye | :no_ball_leg_bye
}

fn wide_runs(entry: Entry) -> Int {
  if entry.play.kind is :wide { entry.play.runs + 1 } else { 0 }
}

fn bat_runs(entry: Entry) -> Int {
  if entry.play.kind is :hit | :no_ball { entry.play.runs } else { 0 }
}

fn cost(entry: Entry) -> Int {
  bat_runs(entry) + wide_runs(entry) + if is_no_ball(entry) { 1 } else { 0 }
}

fn batting_by_hand(entries: [Entry], batter: Player) -> List<Text> {
  faced = entries.filter(
    entry => entry.batters?.striker == batter and (is_legal(entry) or is_no_ball(entry))
  )
  to_the_rope = faced.filter(entry => not entry.play.is_all_run and entry.play.wicket is none)
  [
    "{faced.sum(bat_runs)}",
    "{faced.size}",
    "{to_the_rope.count(entry => bat_runs(entry) == 4)}",
    "{to_the_rope.count(entry => bat_runs(entry) == 6)}",
  ]
}

fn bowling_by_hand(innings: Innings, bowler: Player) -> List<Text> {
  var balls = 0, maiden_overs = 0, all = List<Entry>()
  for over in innings.overs {
    own = over.entries.filter(entry => is_bowled(entry) and entry.bowler == bowler)
    legal = own.count(is_legal)
    is_whole = own.size == over.entries.count(is_bowled)
      and (legal == 6 or (legal > 0 and over.agreed_balls == legal))
    balls += if is_whole { 6 } else { legal }
    if is_whole and own.sum(cost) == 0 { maiden_overs += 1 }
    all.extend(own)
  }

  [
    "{balls / 6}.{balls % 6}".trim_suffix(".0"),
    "{maiden_overs}",
    "{all.sum(cost)}",
    "{all.count(entry => entry.play.wicket?.how is some(:bowled | :caught | :lbw | :stumped | :hit_wicket))}",
    "{all.sum(wide_runs)}",
    "{all.count(is_no_ball)}",
  ]
}

fn check_card(played: Game, side: Side) {
  innings = played.innings[side]
  card = Card.of(played, side)
  var entries = List<Entry>(), total = 0, falls = List<Text>()
  for over in innings.overs { entries.extend(over.entries) }
  for entry in entries {
    total += entry.play.runs + if is_no_ball(entry) or entry.play.kind is :wide { 1 } else { 0 }
    if entry.play.wicket is some(wicket) and wicket.how is not :retired {
      falls.push("{falls.size + 1}-{total}")
    }

    expect entry.play.kind is :penalty
      or card.batting.any(row => row.player == entry.batters?.striker)
    expect not is_bowled(entry) or card.bowling.any(row => row.player == entry.bowler)
  }

  mark = if played.endings[side] == :rain { " rain" } else { " dec" }
  expect card.score.trim_suffix(mark) == "{total}-{falls.size}" and card.falls == falls.join(" ")
  expect card.extras.cut(' ').0 == "{total - entries.sum(bat_runs)}"
  for row in card.batting {
    expect row.cells[1..] == batting_by_hand(entries, row.player)
  }

  for row in card.bowling { expect row.cells == bowling_by_hand(innings, row.player) }
}

test "whatever is typed, the cards have the figures that the balls add up to" (seed: u64) {
  _ = random_session(seed, (before, after) => {
    if after.book != before.book {
      check_card(after.book.game, after.side)
      is_open = not after.queries().is_empty() or after.book.game.is_target_queried()
      expect scorecard(after.book.game).contains("Provisional") == is_open
    }
  })
}

test "a card has the figures of any run of balls" (plays: List<Play>) {
  // A fielder has to be on the team sheet, or the book is refused.
  fielded = plays.map(play => Play {
    ..play,
    wicket: play.wicket.map(fallen => Wicket {
      ..fallen,
      fielder: fallen.fielder.map(player => player % 11),
    }),
  })

  var played = Game { innings: [innings_of(fielded, plays.size + 2), Innings {}] }
  played.terms.teams[0].players = List.filled(plays.size + 2, "")
  check_card(played, 0)
}
