// The changes that rain makes to the terms of a match.
import ./game { Game, OverLimit, Revised, Side }

pub type Refusal = no_limit | abandoned | no_overs | above_limit(OverLimit) | overs_begun(Side, Int)

// Returns the terms for a change to start from.
fn revised_terms(game: Game) -> Revised {
  limit = game.terms.over_limit else fail Refusal.no_limit
  game.terms.revised else Revised { overs: [limit, limit] }
}

// Fails unless the overs can be set at all.
pub fn check_overs_can_change(game: Game) {
  if game.terms.over_limit is none { fail Refusal.no_limit }
  if game.is_abandoned() { fail Refusal.abandoned }
}

// Sets the overs for both sides while the first can still bat, and afterwards for the chase alone.
pub fn set_overs(edit game: Game, number: Int) {
  check_overs_can_change(game)
  overs = OverLimit.of(number) else fail Refusal.no_overs
  if game.terms.over_limit is some(limit) and overs > limit { fail Refusal.above_limit(limit) }

  side: Side = if game.can_first_side_bat() { 0 } else { 1 }
  begun = game.innings[side].overs_begun()
  if overs < begun { fail Refusal.overs_begun(side, begun) }

  var revised = revised_terms(game)
  revised.overs[side] = overs
  revised.overs[1] = overs
  game.terms.revised = revised
}
