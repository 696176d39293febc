import ./ball { Play, Wicket }
import ./record { Innings }
import ./samples { at, hit, hits, innings_of, out }
import ./scoring

fn game_of(plays: [Play]) -> Game {
  var played = Game { innings: [innings_of(plays), Innings {}] }
  played.terms.teams[0].name = "Upper Wold"
  for place, name in ["Ann", "Bob", "Cat", "Dev"] { played.terms.teams[0].players[place] = name }
  played.terms.teams[1].players[9] = "Yates"
  played.terms.teams[1].players[10] = "Zoë"
  played
}

test "the scorecard" {
  caught = Play { kind: :hit, wicket: Wicket { how: :caught, fielder: 10 } }
  plays = hits([4, 1, 6, 0])
    + [Play { kind: :wide }, caught, hit(0), Play { kind: :bye, runs: 2 }, out(:lbw)]
  expect scorecard(game_of(plays)) == """
    Upper Wold v Second side
    In progress

    Upper Wold 14-2 (overs 1.2)

    Batting                   R    B  4s  6s
    Ann      lbw b Zoë        5    4   1   0
    Bob      c Zoë b Yates    6    3   0   1
    Cat      not out          0    1   0   0
    Dev      not out          0    0   0   0
    Extras   3 (b 2, wd 1)
    Fall of wickets: 1-12 2-14

    Bowling       O   M    R   W  wd  nb
    Yates         1   0   12   1   1   0
    Zoë         0.2   0    0   1   0   0

    """
}

test "a four that was really leg byes changes the batter, the bowler and the extras" {
  before = game_of(hits([4, 0, 0, 0, 0, 0]))
  var after = copy before
  scoring.amend(edit after.innings[0], at(0, 0), Play { kind: :leg_bye, runs: 4 })
  expect changes(Card.of(before, 0), Card.of(after, 0))
    == ["Ann runs 4→0, fours 1→0", "Yates maidens 0→1, conceded 4→0", "Extras 0→4 (lb 4)"]
}

test "a wicket that's taken away" {
  expect changes(Card.of(game_of([out(:bowled)]), 0), Card.of(game_of([hit(0)]), 0)) == [
    "Ann b Yates→not out",
    "Cat removed",
    "Yates wickets 1→0",
    "Total 0-1→0-0",
    "Fall of wickets",
  ]
}

test "a scorecard with an open query says so" {
  var played = game_of(hits([1, 0]))
  scoring.amend(edit played.innings[0], at(0, 0), hit(2))
  expect scorecard(played).contains("Provisional: 1 query to settle")
}
