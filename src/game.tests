import ./ball { Play }
import ./samples { hit, hits, innings_of, out }

// The first side has made 10.
fn chase(plays: [Play]) -> Game {
  Game { innings: [innings_of(hits([4, 6])), innings_of(plays)], endings: [:finished, none] }
}

test "there's no result while the match goes on" {
  expect Game {}.result() is none and chase(hits([4, 6])).result() is none
}

test "the chasing side wins by the wickets that it had in hand" {
  expect chase([out(:bowled)] + hits([6, 6])).result() == "Second side won by 9 wickets"
  expect chase(hits([6, 6]) + [out(:bowled)]).result() == "Second side won by 10 wickets"
}

test "a side that's all out loses by runs, or ties" {
  collapse = List.filled(10, out(:bowled))
  expect chase([hit(9)] + collapse).result() == "First side won by 1 run"
  expect chase(hits([4, 6]) + collapse).result() == "Match tied"
}

test "a limited innings ends with its last over" {
  var game = chase(hits([1, 0, 0, 0, 0, 0]))
  game.terms.over_limit = 2
  expect game.finish(1) is none
  game.terms.over_limit = 1
  expect game.finish(1) == :overs_bowled and game.result() == "First side won by 9 runs"
}

test "a chase that's called off is a draw, and one that runs out of batters is lost" {
  var game = chase([hit(4)])
  game.endings[1] = :called_off
  expect game.result() == "Match drawn"
  game.endings[1] = :finished
  expect game.result() == "First side won by 6 runs"
}

test "a bowler has to be on the fielding side's sheet" {
  var game = Game { innings: [innings_of([hit(0)]), Innings {}] }
  game.terms.teams[0].players = ["Ann", "Bob"]
  expect game.knows_every_player()
  game.terms.teams[1].players = ["Cat", "Dev"]
  expect not game.knows_every_player()
}
