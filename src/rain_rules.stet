// How the target follows from the book, for the claims. Like laws.stet, it's written apart from the
// code that it checks, and uses none of its functions.
import ./game { Facts, Game, Side, TypedTarget }
import ./laws
import ./record { Innings }

pub spec fn total(game: Game, side: Side) -> Int {
  laws.sum_over(game.innings[side], entry => laws.runs_scored(entry.play))
}

pub spec fn overs_given(game: Game, side: Side) -> Int? {
  if game.terms.revised is some(revised) { return revised.overs[side] }
  if game.terms.over_limit is some(limit) { limit } else { none }
}

// The last over is the one in progress.
pub spec fn overs_finished(innings: Innings) -> Int { innings.overs.size - 1 }

pub spec fn balls_on_card(innings: Innings) -> Int {
  6 * overs_finished(innings) + laws.balls_in(innings.overs[innings.overs.size - 1])
}

// This means nothing in a match with no limit.
pub spec fn balls(game: Game, side: Side) -> Int {
  if game.endings[side] is some(:rain) { return balls_on_card(game.innings[side]) }
  6 * (overs_given(game, side) else 0)
}

pub spec fn has_limit(game: Game) -> Bool { overs_given(game, 0) is not none }

pub spec fn are_current(facts: Facts, game: Game) -> Bool {
  has_limit(game)
    and facts.first_total == total(game, 0)
    and facts.balls[0] == balls(game, 0)
    and facts.balls[1] == balls(game, 1)
}

pub spec fn typed(game: Game) -> TypedTarget? { (try game.terms.revised).typed_target }

// The first side's total, scaled to a chase of this many balls.
pub spec fn tie(game: Game, chase_balls: Int) -> Int {
  if not has_limit(game) or balls(game, 0) == 0 { return total(game, 0) }
  total(game, 0) * chase_balls / balls(game, 0)
}

pub spec fn target(game: Game) -> Int {
  if typed(game) is some(given) { given.runs } else { tie(game, balls(game, 1)) + 1 }
}

// Every ball is as it was, and so are the team sheets.
pub spec fn keeps_record(was: Game, now: Game) -> Bool {
  now.innings == was.innings
    and now.terms.teams == was.terms.teams
    and now.terms.over_limit == was.terms.over_limit
    and now.terms.retire_at == was.terms.retire_at
}

pub spec fn keeps_overs(was: Game, now: Game) -> Bool {
  overs_given(now, 0) == overs_given(was, 0) and overs_given(now, 1) == overs_given(was, 1)
}
