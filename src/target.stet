// What the chase has to score when the sides haven't had the same number of balls.

// All that a target is worked out from. The team sheets take any limit that fits in an Int, so
// balls, and the runs that follow from them, need an i128.
pub data Facts { first_total: Int, balls: [i128; 2] }

// Returns the score that ties, for a chase of this many balls.
pub fn Facts.par(self, chase_balls: i128) -> i128 {
  // Corrections can empty an innings that rain ended, and then there's no rate to go by.
  if @balls[0] == 0 { return @first_total }
  i128(@first_total) * chase_balls / @balls[0]
}

pub fn Facts.worked_target(self) -> i128 { @par(@balls[1]) + 1 }

pub type TypedRuns = Int where 1 <= it <= 999

// A target from a league's tables, and the facts as they were when the scorer typed it.
pub data TypedTarget { runs: TypedRuns, facts: Facts }
