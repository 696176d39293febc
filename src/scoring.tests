import ./choosing { set_batters }
import ./record { Pair }
import ./samples { at, bowl, hit, hits, innings_of, out, pair, strikers }
import ./strike { batters_at }

fn next_batters(innings: Innings, side_size: Size = 11) -> Pair? {
  batters_at(innings, innings.end(), side_size)
}

test "the strike changes on odd runs and at the end of an over" {
  expect strikers(innings_of(hits([1, 2, 3, 4, 0, 0, 1, 0]))) == [0, 1, 1, 0, 0, 0, 1, 0]
  expect next_batters(innings_of([Play { kind: :wide }])) == pair(0, 1)
  expect next_batters(innings_of([Play { kind: :wide, runs: 1 }])) == pair(1, 0)
  expect next_batters(innings_of([Play { kind: :penalty, runs: 5 }])) == pair(0, 1)
}

test "wides and no-balls don't advance the over" {
  var innings = innings_of(hits([0, 0, 0, 0, 0]) + [Play { kind: :wide }, Play { kind: :no_ball }])
  expect innings.overs_text() == "0.5"
  bowl(edit innings, [Play { kind: :bye, runs: 1 }])
  expect innings.overs_text() == "1" and innings.end() == at(1, 0)
}

test "the next batter takes the place of the one who is out" {
  expect next_batters(innings_of([out(:caught)])) == pair(2, 1)
  expect next_batters(innings_of(hits([0, 0, 0, 0, 0]) + [out(:bowled)])) == pair(1, 2)
  expect next_batters(innings_of([out(:run_out)])) == pair(1, 2)
  expect next_batters(innings_of([out(:run_out, :non_striker, 1)])) == pair(0, 2)
}

test "a retired batter comes back when the others are out, and then the side is all out" {
  var innings = innings_of([out(:retired), out(:bowled)], 3)
  expect next_batters(innings, 3) == pair(0, 1)
  bowl(edit innings, [out(:bowled)], 3)
  expect next_batters(innings, 3) is none
  expect bowl(edit innings, [hit(0)], 3) fails Refusal.no_batter
}

test "the scorer can choose who comes in, and at which end" {
  var innings = innings_of([out(:bowled)])
  set_batters(edit innings, innings.end(), pair(1, 7))
  bowl(edit innings, [hit(1), out(:bowled), hit(0)])
  expect strikers(innings) == [0, 1, 7, 2]
}

test "a bowler carries on from the same end, but never for two overs running" {
  expect bowler_at(Innings {}, at(0, 0)) is none
  var innings = innings_of(List.filled(12, hit(0)))
  expect bowler_at(innings, innings.end()) == 9
  set_bowler(edit innings, at(1, 0), 9)
  expect bowler_at(innings, innings.end()) is none
}

test "another bowler can finish an over" {
  var innings = innings_of(hits([0, 0]))
  set_bowler(edit innings, innings.end(), 4)
  bowl(edit innings, [hit(0)])
  expect innings.entries().map(entry => entry.bowler) == [9, 9, 4]
}

test "the umpire can call over early" {
  var innings = innings_of(hits([0, 0, 0, 0, 0]))
  call_over(edit innings, innings.end())
  expect innings.overs[0].is_complete() and next_batters(innings) == pair(1, 0)
}
