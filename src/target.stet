// What the chase has to score, even when the sides haven't had the same number of balls.
part of game

// All that a target is worked out from. The team sheets take any limit that fits in an Int, so
// balls, and the runs that follow from them, need an i128.
pub data Facts { first_total: Int, balls: [i128; 2] }

// Returns the score that ties, for a chase of this many balls.
pub fn Facts.par(self, chase_balls: i128) -> i128 {
  // Corrections can empty an innings that rain ended, and then there's no rate to go by.
  if @balls[0] == 0 { return @first_total }
  i128(@first_total) * chase_balls / @balls[0]
}

pub fn Facts.worked_target(self) -> i128 { @par(@balls[1]) + 1 }

pub type TypedRuns = Int where 1 <= it <= 999

// A target from a league's tables, and the facts as they were when the scorer typed it.
pub data TypedTarget { runs: TypedRuns, facts: Facts }

// What rain has made of the team sheets' limit.
pub data Revised {
  // What each side was given.
  overs: [OverLimit; 2],
  typed_target: TypedTarget? = none,
  // How many of the chase's entries came before the scorer last moved the target. They all count,
  // even if they take it past that target.
  moved_at: Size = 0,
}

pub Revised is Json { moved_at as "earlier_entries" }

// Returns the balls that a side counts as having had. Only rain excuses those that it didn't use.
fn Game.balls_for(self, side: Side) -> i128? {
  overs = try @overs_given(side)
  if @endings[side] == :rain {
    @innings[side].balls_on_card()
  } else {
    i128(overs) * balls_per_over
  }
}

// Returns none if the match has no limit.
pub fn Game.facts(self) -> Facts? {
  claim match result {
    some(facts) => rain_rules.are_current(facts, self)
    none => not rain_rules.has_limit(self)
  }

  Facts { first_total: @total(0), balls: [try @balls_for(0), try @balls_for(1)] }
}

pub fn Game.typed_target(self) -> TypedTarget? { (try @terms.revised).typed_target }

pub fn Game.target(self) -> i128 {
  claim result == rain_rules.target(self)

  // Whatever that rule says, a worked target is the lowest score with a better run rate.
  claim if rain_rules.typed(self) is none and rain_rules.has_limit(self) {
    (first, had, has) =
      (rain_rules.total(self, 0), rain_rules.balls(self, 0), rain_rules.balls(self, 1))
    had == 0 or (result - 1) * had <= first * has < result * had
  }

  // If it hasn't rained, the chase has just to pass the first side.
  claim if @terms.revised is none and not @endings.has(:rain) {
    result == rain_rules.total(self, 0) + 1
  }

  if @typed_target() is some(typed) { return typed.runs }
  facts = @facts() else return @total(0) + 1
  facts.worked_target()
}

pub fn Game.is_target_queried(self) -> Bool {
  claim result
    == (rain_rules.typed(self) is some(typed) and not rain_rules.are_current(typed.facts, self))

  @typed_target() is some(typed) and @facts() != typed.facts
}

// Returns the score that would tie if rain ended the chase now, unless that's a matter for tables.
pub fn Game.par(self) -> i128? {
  claim (result is not none) == (rain_rules.has_limit(self) and rain_rules.typed(self) is none)
  claim if result is some(par) {
    par + 1 == rain_rules.target(Game { ..self, endings: [@endings[0], :rain] })
  }

  if @typed_target() is not none { return none }
  (try @facts()).par(@innings[1].balls_on_card())
}

// There's a target from the moment that the first side can't bat, unless no chase is to come.
pub fn Game.has_target(self) -> Bool {
  @endings[0] != :abandoned and (@batting_side() == 1 or not @can_first_side_bat())
}

pub fn Game.is_target_revised(self) -> Bool { @target() != @total(0) + 1 }
