// The record of an innings. It holds only what the scorer saw, and every figure is worked out from
// it. Each entry names its own batters and bowler, so correcting one can't silently change another.
import ./ball { End, Play, Player }

pub const balls_per_over = 6

pub data Pair { striker: Player, non_striker: Player }
  where striker != non_striker, "can't have one batter at both ends"

pub fn Pair.at(self, end: End) -> Player {
  if end is :striker { @striker } else { @non_striker }
}

pub fn Pair.has(self, player: Player) -> Bool { @striker == player or @non_striker == player }
pub fn Pair.swapped(self) -> Pair { Pair { striker: @non_striker, non_striker: @striker } }

pub data Entry { batters: Pair, bowler: Player, play: Play }

// Returns the batter who was dismissed or retired.
pub fn Entry.departed(self) -> Player? { @play.wicket.map(wicket => @batters.at(wicket.end)) }

pub data Over {
  entries: List<Entry> = [],
  // The number of balls after which the umpire called over, if the scorer has agreed to a miscount.
  agreed_balls: Size? = none,
}

pub fn Over.balls(self) -> Size { @entries.count(entry => entry.play.kind.is_legal) }

pub fn Over.is_complete(self) -> Bool { @balls() == balls_per_over or @agreed_balls == @balls() }

// The last over is the one in progress, even if it has no balls yet.
pub data Innings { overs: List<Over> = [Over {}] }
  where not overs.is_empty(), "needs an over in progress"

pub fn Innings.entries(self) -> List<Entry> { @overs.flat_map(over => over.entries) }

// Returns how far the innings has got, as in "12.3".
pub fn Innings.overs_text(self) -> Text {
  overs_text((@overs.size - 1) * balls_per_over + @overs[@overs.size - 1].balls())
}

pub fn overs_text(balls: Int) -> Text {
  (overs, rest) = (balls / balls_per_over, balls % balls_per_over)
  if rest == 0 { "{overs}" } else { "{overs}.{rest}" }
}
