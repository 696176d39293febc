import ./ball { Play }
import ./samples { hit, hits, innings_of, out }
import ./typing { app_after, is_retracing, leave_prompt, random_session, type_keys, wet_session }

// The first side has made 10.
fn chase(plays: [Play]) -> Game {
  Game { innings: [innings_of(hits([4, 6])), innings_of(plays)], endings: [:finished, none] }
}

test "there's no result while the match goes on" {
  expect Game {}.result() is none and chase(hits([4, 6])).result() is none
}

test "the chasing side wins by the wickets that it had in hand" {
  expect chase([out(:bowled)] + hits([6, 6])).result() == "Second side won by 9 wickets"
  expect chase(hits([6, 6]) + [out(:bowled)]).result() == "Second side won by 10 wickets"
}

test "a side that's all out loses by runs, or ties" {
  collapse = List.filled(10, out(:bowled))
  expect chase([hit(9)] + collapse).result() == "First side won by 1 run"
  expect chase(hits([4, 6]) + collapse).result() == "Match tied"
}

test "a limited innings ends with its last over" {
  var game = chase(hits([1, 0, 0, 0, 0, 0]))
  game.terms.over_limit = 2
  expect game.finish(1) is none
  game.terms.over_limit = 1
  expect game.finish(1) == :overs_bowled and game.result() == "First side won by 9 runs"
}

test "a chase that's called off is a draw, and one that runs out of batters is lost" {
  var game = chase([hit(4)])
  game.endings[1] = :called_off
  expect game.result() == "Match drawn"
  game.endings[1] = :finished
  expect game.result() == "First side won by 6 runs"
}

test "a bowler has to be on the fielding side's sheet" {
  var game = Game { innings: [innings_of([hit(0)]), Innings {}] }
  game.terms.teams[0].players = ["Ann", "Bob"]
  expect game.knows_every_player()
  game.terms.teams[1].players = ["Cat", "Dev"]
  expect not game.knows_every_player()
}

// The rest of this file goes by the runs and wickets alone, as the scoreboard does.

// Returns the runs and the wickets at the start, and after each entry.
fn running_scores(innings: Innings) -> List<(Int, Int)> {
  var scores: List<(Int, Int)> = [(0, 0)]
  for entry in innings.entries() {
    (runs, wickets) = scores[scores.size - 1]
    play = entry.play
    extra = if play.kind is :wide | :no_ball | :no_ball_bye | :no_ball_leg_bye { 1 } else { 0 }
    fell = if play.wicket is some(wicket) and wicket.how is not :retired { 1 } else { 0 }
    scores.push((runs + play.runs + extra, wickets + fell))
  }

  scores
}

fn total_by_hand(innings: Innings) -> Int {
  (running_scores(innings).last() else panic("there's always a score")).0
}

fn overs_by_hand(game: Game, side: Side) -> Int? {
  game.terms.revised.map(revised => Int(revised.overs[side])) else game.terms.over_limit
}

// After rain, it reads the overs off the card.
fn balls_by_hand(game: Game, side: Side) -> Int? {
  if game.endings[side] != :rain { return 6 * try overs_by_hand(game, side) }
  shown = game.innings[side].overs_text()
  (overs, balls) = shown.cut('.')
  6 * (try overs.to_int()) + try (balls else "0").to_int()
}

// It counts up to the first score whose run rate is better.
fn target_by_hand(game: Game) -> Int {
  if game.terms.revised?.typed_target is some(typed) { return typed.runs }
  first = total_by_hand(game.innings[0])
  (some(had), some(has)) = (balls_by_hand(game, 0), balls_by_hand(game, 1)) else return first + 1
  if had == 0 { return first + 1 }

  var score = 0
  while score * had <= first * has { score += 1 }
  score
}

fn result_by_hand(game: Game) -> Text? {
  if game.endings.has(:abandoned) { return "Match abandoned" }
  if game.endings[0] is none { return none }
  to_beat = target_by_hand(game) - 1
  outcome = try outcome_by_hand(game, to_beat)
  is_plain = outcome == "Match drawn" or to_beat == total_by_hand(game.innings[0])
  if is_plain { outcome } else { "{outcome} (revised target)" }
}

fn outcome_by_hand(game: Game, to_beat: Int) -> Text? {
  scores = running_scores(game.innings[1])
  all_wickets = game.side_size(1) - 1
  (runs, wickets) = scores[scores.size - 1]
  overs_bowled = game.innings[1].overs.size - 1
  is_played_out =
    wickets == all_wickets or (overs_by_hand(game, 1) is some(limit) and overs_bowled >= limit)
  if scores.find_where(score => score.0 > to_beat) is some(winning) {
    by_runs = "{game.team_name(1)} won by {(runs - to_beat).with_noun("run", "runs")}"
    if game.endings[1] == :rain { return by_runs }

    moved_at = game.terms.revised?.moved_at else 0
    is_after_play = moved_at < winning
      and (is_played_out or game.endings[1] == :finished)
      and game.innings[1].entries()[winning - 1..].all(entry => entry.play.kind is :penalty)
    if is_after_play { return "{game.team_name(1)} won by penalty runs" }

    in_hand = all_wickets - scores[max(winning - 1, moved_at)].1
    if in_hand == 0 and moved_at >= winning { return by_runs }
    return "{game.team_name(1)} won by {in_hand.with_noun("wicket", "wickets")}"
  }

  if not is_played_out {
    if game.endings[1] is none { return none }
    if game.endings[1] == :called_off { return "Match drawn" }
  }

  if runs == to_beat { return "Match tied" }
  "{game.team_name(0)} won by {(to_beat - runs).with_noun("run", "runs")}"
}

test "whatever is typed in the rain, the target and the result follow the book" (seed: u64) {
  _ = wet_session(seed, (_, after) => {
    game = after.book.game
    expect game.target() == target_by_hand(game)
    expect not after.queries().is_empty() or game.result() == result_by_hand(game)
  })
}

test "whatever is typed, a typed target is queried just while its facts differ" (seed: u64) {
  var when_typed: (Int, Int?, Int?)? = none
  _ = wet_session(seed, (before, after) => {
    game = after.book.game
    facts = (total_by_hand(game.innings[0]), balls_by_hand(game, 0), balls_by_hand(game, 1))
    said = after.notice.text
    if ["Set the target", "Kept the target"].any(words => said.starts_with(words)) {
      when_typed = facts
    } else if is_retracing(after) or said.starts_with("Returned to the worked") {
      if game.typed_target() != before.book.game.typed_target() { when_typed = none }
    } else {
      expect game.typed_target() == before.book.game.typed_target()
    }

    if when_typed is some(was) { expect game.is_target_queried() == (facts != was) }
  })
}

test "whatever is typed, a book with no query has the result that its scores give" (seed: u64) {
  var app = random_session(seed, (_, after) => {
    if after.queries().is_empty() {
      expect after.book.game.result() == result_by_hand(after.book.game)
    }
  })

  // Few sessions get as far as a collapse, so this plays one out.
  leave_prompt(edit app)
  for _ in 0..12 {
    type_keys(edit app, if app.book.game.finish(app.side) is none { "xbb⎋" } else { "e" })
    if app.queries().is_empty() {
      expect app.book.game.result() == result_by_hand(app.book.game)
    }
  }
}

test "however the chase ended, the result follows the penalty runs that come after" {
  ending = each("", "ea", "ed", ".....", "xbxbxbxbxbxbkxbxbxbxb", "6", "6p1", "p2p2.....")
  limit = if ending.starts_with("xb") { 2 } else { 1 }
  var app = app_after("t{limit}⎋4j.....e1j{ending}")
  for _ in 0..3 {
    type_keys(edit app, each("p1", "p3", "←Ip5", "←ip5", "\t←Ip5") + "⎋")
    expect app.book.game.result() == result_by_hand(app.book.game)
  }
}
