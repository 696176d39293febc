// The places where the record doesn't add up, which only the scorer can settle.
import ./ball { Player }
import ./laws
import ./record { Crease, Innings, Pair, Place }
import ./strike { crease_at, follows_from, is_out }

pub type Doubt =
  | wrong_batters  // They aren't where the ball before left them.
  | already_out(Player)
  | miscounted(Size)  // The over ended after this many legal balls.

pub data Query { place: Place, doubt: Doubt }

// A batter who carries on after being out is queried once, and not at every ball.
fn returning_after_dismissal(innings: Innings, place: Place, batters: Pair) -> Player? {
  crease = crease_at(innings, place)
  for batter in [batters.striker, batters.non_striker] {
    is_new = not crease.batters.has(batter) or crease.departed == batter
    if is_new and is_out(batter, innings.entries_before(place)) { return batter }
  }

  none
}

pub fn doubt_at(innings: Innings, place: Place) -> Doubt? {
  require innings.has(place)

  // An over that has ended is queried unless it has six legal balls, or as many as were agreed.
  claim if place.over < innings.overs.size - 1
      and place.index == innings.overs[place.over].entries.size {
    over = innings.overs[place.over]
    balls = laws.balls_in(over)
    (result is none) == (balls == 6 or (over.agreed_balls is some(agreed) and agreed == balls))
  }

  entry = innings.entry_at(place) else {
    if place == innings.end() {
      choice = try innings.choice
      return doubt_about(innings, place, choice.batters, choice.in_spite_of)
    }

    over = innings.overs[place.over]
    return if over.is_complete() { none } else { :miscounted(over.balls()) }
  }

  doubt_about(innings, place, entry.batters, entry.in_spite_of)
}

fn doubt_about(innings: Innings, place: Place, batters: Pair, in_spite_of: Crease?) -> Doubt? {
  if returning_after_dismissal(innings, place, batters) is some(batter) {
    return :already_out(batter)
  }

  crease = crease_at(innings, place)
  if follows_from(batters, crease) or in_spite_of == crease { none } else { :wrong_batters }
}

// Returns the queries in the order of play.
pub fn open_queries(innings: Innings) -> List<Query> {
  innings.places()
    .filter_map(place => doubt_at(innings, place).map(doubt => Query { place, doubt }))
}
