// The changes that rain makes to the terms of a match.
import ./game { Game, OverLimit, Revised, Side, TypedRuns, TypedTarget }
import ./rain_rules { keeps_overs, keeps_record }

pub type Refusal =
  | no_limit
  | abandoned
  | no_number
  | no_overs
  | above_limit(OverLimit)
  | overs_begun(Side, Int)
  | no_over_finished
  | no_chase
  | target_out_of_range

// Returns the terms for a change to start from.
fn revised_terms(game: Game) -> Revised {
  limit = game.terms.over_limit else fail Refusal.no_limit
  game.terms.revised else Revised { overs: [limit, limit] }
}

// Fails unless the overs can be set at all.
pub fn check_overs_can_change(game: Game) {
  if game.terms.over_limit is none { fail Refusal.no_limit }
  if game.is_abandoned() { fail Refusal.abandoned }
}

// Sets the overs for both sides while the first can still bat, and afterwards for the chase alone.
pub fn set_overs(edit game: Game, number: Int) {
  claim keeps_record(old game, game) and game.endings == (old game).endings
  claim rain_rules.typed(game) == rain_rules.typed(old game)
  claim if fails { game == old game }
  claim if succeeds {
    first = if (old game).can_first_side_bat() {
      number
    } else {
      rain_rules.overs_given(old game, 0)
    }

    rain_rules.overs_given(game, 0) == first and rain_rules.overs_given(game, 1) == number
  }

  claim {
    batting = (old game).innings[if (old game).can_first_side_bat() { 0 } else { 1 }]
    succeeds
      == ((old game).terms.over_limit is some(limit)
        and max(1, batting.overs_begun()) <= number <= limit
        and not (old game).is_abandoned())
  }

  check_overs_can_change(game)
  overs = OverLimit.of(number) else fail Refusal.no_overs
  if game.terms.over_limit is some(limit) and overs > limit { fail Refusal.above_limit(limit) }

  side: Side = if game.can_first_side_bat() { 0 } else { 1 }
  begun = game.innings[side].overs_begun()
  if overs < begun { fail Refusal.overs_begun(side, begun) }

  var revised = revised_terms(game)
  revised.overs[side] = overs
  revised.overs[1] = overs
  game.revise(revised)
}

// After a first innings, the chase gets as many overs as were finished.
pub fn end_by_rain(edit game: Game) {
  claim keeps_record(old game, game) and rain_rules.typed(game) == rain_rules.typed(old game)
  claim if fails { game == old game }
  claim {
    side = (old game).batting_side()
    finished = rain_rules.overs_finished(game.innings[side])
    chase = if side == 0 { finished } else { rain_rules.overs_given(old game, 1) }
    succeeds == (game.terms.over_limit is not none and finished > 0)
      and (fails
        or (game.endings[side] == :rain
          and rain_rules.overs_given(game, 0) == rain_rules.overs_given(old game, 0)
          and rain_rules.overs_given(game, 1) == chase))
  }

  var revised = revised_terms(game)
  side = game.batting_side()
  finished = OverLimit.of(game.innings[side].overs.size - 1) else fail Refusal.no_over_finished
  if side == 0 { revised.overs[1] = finished }
  game.terms.revised = revised
  game.endings[side] = :rain
}

// Fails unless the target can be set at all.
pub fn check_target_can_change(game: Game) {
  if game.terms.over_limit is none { fail Refusal.no_limit }
  if game.batting_side() == 0 { fail Refusal.no_chase }
}

// Sets the target on the facts as they are now, or with no runs, returns to the worked one.
pub fn set_target(edit game: Game, typed: TypedRuns?) {
  claim keeps_record(old game, game) and keeps_overs(old game, game)
  claim game.endings == (old game).endings
  claim succeeds == (game.terms.over_limit is not none and game.batting_side() == 1)
  claim if fails { game == old game }

  // It's the target that was asked for, and any query about the old one is settled.
  claim if succeeds {
    match rain_rules.typed(game) {
      some(now) => typed == now.runs and rain_rules.are_current(now.facts, game)
      none => typed is none
    }
  }

  check_target_can_change(game)
  if typed is none and game.typed_target() is none { return }

  facts = game.facts() else fail Refusal.no_limit
  var revised = revised_terms(game)
  revised.typed_target = typed.map(runs => TypedTarget { runs, facts })
  game.revise(revised)
}
