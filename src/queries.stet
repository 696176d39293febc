// The places where the record doesn't add up, which only the scorer can settle.
import ./ball { Player }
import ./continuity { comes_back_out, is_ball, is_in, is_out_before, is_place, needs_query }
import ./game { Game, Side, Surplus }
import ./laws
import ./record { Innings, Lineup, Pair, Place }
import ./strike { Turn, crease_at, follows_from, is_out, missed_turn }

pub type Doubt =
  | wrong_batters  // They aren't where the ball before left them.
  | already_out(Player)
  | out_of_turn(Turn)
  | after_the_win(Surplus)
  | miscounted(Size)  // The over ended after this many legal balls.

// A batter who carries on after being out is queried once, and not at every ball.
fn returning_after_dismissal(innings: Innings, place: Place, batters: Pair) -> Player? {
  proved require is_place(innings, place)

  claim match result {
    some(batter) => is_in(batter, batters) and comes_back_out(innings, place, batter)
    none => not comes_back_out(innings, place, batters.striker)
      and not comes_back_out(innings, place, batters.non_striker)
  }

  crease = crease_at(innings, place)
  for batter in [batters.striker, batters.non_striker] {
    is_new = not crease.batters.has(batter) or crease.departed == batter
    if is_new and was_out(innings, place, batter) { return batter }
  }

  none
}

fn was_out(innings: Innings, place: Place, batter: Player) -> Bool {
  proved require is_place(innings, place)

  claim result == is_out_before(innings, place, batter)

  is_out(batter, innings.entries_before(place))
}

// Returns what doesn't add up in the innings' own record: a ball's batters, or an over's count.
// `query_at` adds the doubts that take the team sheet or the target.
pub fn doubt_in_record(innings: Innings, place: Place) -> Doubt? {
  require innings.has(place)

  claim (result is not none) == needs_query(innings, place)

  // An over that has ended is queried unless it has six legal balls, or as many as were agreed.
  claim if place.over < innings.overs.size - 1
      and place.index == innings.overs[place.over].entries.size {
    over = innings.overs[place.over]
    balls = laws.balls_in(over)
    (result is none) == (balls == 6 or (over.agreed_balls is some(agreed) and agreed == balls))
  }

  if innings.lineup_at(place) is some(lineup) { return doubt_about_batters(innings, place, lineup) }

  over = innings.overs[place.over]
  is_finished_over = place.index == over.entries.size and place != innings.end()
  if is_finished_over and not over.is_complete() { :miscounted(over.balls()) } else { none }
}

fn doubt_about_batters(innings: Innings, place: Place, lineup: Lineup) -> Doubt? {
  proved require is_place(innings, place)

  if returning_after_dismissal(innings, place, lineup.batters) is some(batter) {
    return :already_out(batter)
  }

  crease = crease_at(innings, place)
  if follows_from(lineup.batters, crease) or lineup.in_spite_of == crease {
    none
  } else {
    :wrong_batters
  }
}

// Whose turn it was depends on who had batted, so that has to be settled first.
fn turn_in_doubt(innings: Innings, place: Place, side_size: Size) -> Turn? {
  turn = try missed_turn(innings, place, side_size)
  for earlier in innings.places() {
    if earlier >= place or not innings.takes_batters(earlier) { continue }
    if doubt_in_record(innings, earlier) is not none { return none }
    if missed_turn(innings, earlier, side_size) is not none { return none }
  }

  turn
}

// Returns what the scorer is asked at this place.
pub fn query_at(game: Game, side: Side, place: Place) -> Doubt? {
  first_doubt(game, side, place, surplus_in(game, side))
}

// A place may have several kinds of doubt, and the scorer is asked about one at a time, in this
// order. `surplus` is passed in so that a list of places needs only one search for it.
fn first_doubt(game: Game, side: Side, place: Place, surplus: Surplus?) -> Doubt? {
  innings = game.innings[side]
  if doubt_in_record(innings, place) is some(doubt) { return doubt }
  if turn_in_doubt(innings, place, game.side_size(side)) is some(turn) { return :out_of_turn(turn) }
  if surplus is some(found) and found.place == place { :after_the_win(found) } else { none }
}

fn surplus_in(game: Game, side: Side) -> Surplus? {
  if side == 1 { game.first_surplus() } else { none }
}

pub spec fn is_queried(game: Game, side: Side, place: Place) -> Bool {
  innings = game.innings[side]
  needs_query(innings, place)
    or (is_place(innings, place)
      and turn_in_doubt(innings, place, game.side_size(side)) is not none)
    or (is_place(innings, place) and side == 1 and game.first_surplus()?.place == place)
}

// Returns them in the order of play.
pub fn queried_places(game: Game, side: Side) -> List<Place> {
  // None is left out, and none is made up.
  claim every place: Place { result.has(place) == is_queried(game, side, place) }

  queried_among(game, side, game.innings[side].places())
}

pub fn queried_among(game: Game, side: Side, places: [Place]) -> List<Place> {
  surplus = surplus_in(game, side)
  places.filter(place => first_doubt(game, side, place, surplus) is not none)
}

// With no query open, nobody bats after being out, whatever the scorer has kept.
pub proof fn nobody_bats_when_out(game: Game, side: Side, place: Place, batter: Player) {
  require is_ball(game.innings[side], place),
    game.innings[side].overs[place.over].entries[place.index].batters is some(pair)
      and is_in(batter, pair)

  claim if queried_places(game, side) returns queried {
    // A query about a batter's turn or the chase's end makes no difference.
    if queried.all(other => not needs_query(game.innings[side], other)) {
      not is_out_before(game.innings[side], place, batter)
    }
  }

  innings = game.innings[side]
  if every other: Place { not needs_query(innings, other) } { stays_out(innings, place, batter) }
}

// A batter who is out can only be named again by coming back in, and that is always queried.
proof fn stays_out(innings: Innings, place: Place, batter: Player) {
  require is_place(innings, place), every other: Place { not needs_query(innings, other) }
  decreases (place.over, place.index)

  claim if is_out_before(innings, place, batter) { comes_back_out(innings, place, batter) }

  if place.index > 0 {
    stays_out(innings, Place { ..place, index: place.index - 1 }, batter)
  } else if place.over > 0 {
    stays_out(
      innings,
      Place { over: place.over - 1, index: innings.overs[place.over - 1].entries.size },
      batter,
    )
  }
}
