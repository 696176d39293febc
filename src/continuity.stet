// When one ball follows from the one before it, and so where a query is due, for the claims. Like
// laws.stet, it's written apart from the code that it checks, and uses none of its functions.
import ./ball { Play, Player }
import ./laws
import ./record { Crease, Entry, Innings, Over, Pair, Place }

// A ball, or the gap after an over's last one.
pub spec fn is_place(innings: Innings, place: Place) -> Bool {
  place.over < innings.overs.size and place.index <= innings.overs[place.over].entries.size
}

pub spec fn is_ball(innings: Innings, place: Place) -> Bool {
  place.over < innings.overs.size and place.index < innings.overs[place.over].entries.size
}

pub spec fn is_next_ball(innings: Innings, place: Place) -> Bool {
  place.over == innings.overs.size - 1 and place.index == innings.overs[place.over].entries.size
}

// The run on which a batter is run out counts too.
spec fn changes_ends(play: Play) -> Bool {
  if play.kind is :penalty | :stoppage { return false }
  is_run_out = play.wicket is some(wicket) and wicket.how is :run_out
  (play.runs % 2 == 1) != is_run_out
}

pub spec fn leaver(entry: Entry) -> Player? {
  wicket = entry.play.wicket else return none
  if wicket.end is :striker { entry.batters?.striker } else { entry.batters?.non_striker }
}

spec fn turned(crease: Crease) -> Crease {
  batters = Pair { striker: crease.batters.non_striker, non_striker: crease.batters.striker }
  Crease { batters, departed: crease.departed }
}

// Where the last of these leaves the batters. Penalty runs name none, and leave them as they were.
pub spec fn left_after(entries: [Entry], start: Crease) -> Crease {
  claim result == start or result.departed is not some(gone) or is_in(gone, result.batters)

  entry = entries.last() else return start
  batters = entry.batters else return left_after(entries[..entries.size - 1], start)
  crease = Crease { batters, departed: leaver(entry) }
  if changes_ends(entry.play) { turned(crease) } else { crease }
}

// The bowling changes ends after every over, even an empty one.
pub spec fn crease_for_over(openers: Pair, earlier: [Over]) -> Crease {
  claim result.departed is not some(gone) or is_in(gone, result.batters)

  over = earlier.last() else return Crease { batters: openers }
  turned(left_after(over.entries, crease_for_over(openers, earlier[..earlier.size - 1])))
}

// Where the ball before this place left the batters.
pub spec fn crease_before(innings: Innings, place: Place) -> Crease {
  require is_place(innings, place)

  start = crease_for_over(innings.openers, innings.overs[..place.over])
  left_after(innings.overs[place.over].entries[..place.index], start)
}

pub spec fn is_in(batter: Player, pair: Pair) -> Bool {
  pair.striker == batter or pair.non_striker == batter
}

// A batter who left is gone, and anyone who didn't is at the same end.
pub spec fn follows(batters: Pair, crease: Crease) -> Bool {
  was = crease.batters
  (crease.departed is not some(gone) or not is_in(gone, batters))
    and (crease.departed == was.striker or batters.striker == was.striker)
    and (crease.departed == was.non_striker or batters.non_striker == was.non_striker)
}

pub spec fn dismisses(entry: Entry, batter: Player) -> Bool {
  laws.is_wicket(entry.play) and leaver(entry) == batter
}

pub spec fn is_out_before(innings: Innings, place: Place, batter: Player) -> Bool {
  require is_place(innings, place)

  innings.overs[..place.over].any(over => over.entries.any(entry => dismisses(entry, batter)))
    or innings.overs[place.over].entries[..place.index].any(entry => dismisses(entry, batter))
}

// The batter is out, and isn't just carrying on from a ball where that has been queried.
pub spec fn comes_back_out(innings: Innings, place: Place, batter: Player) -> Bool {
  require is_place(innings, place)

  crease = crease_before(innings, place)
  is_out_before(innings, place, batter)
    and (not is_in(batter, crease.batters) or crease.departed == batter)
}

// The scorer's word excuses the batters only for the crease that it was given about.
pub spec fn are_doubtful(innings: Innings, place: Place, batters: Pair, excused: Crease?) -> Bool {
  require is_place(innings, place)

  crease = crease_before(innings, place)
  not (follows(batters, crease) or excused == crease)
    or comes_back_out(innings, place, batters.striker)
    or comes_back_out(innings, place, batters.non_striker)
}

pub spec fn needs_query(innings: Innings, place: Place) -> Bool {
  if not is_place(innings, place) { return false }
  over = innings.overs[place.over]
  if is_ball(innings, place) {
    entry = over.entries[place.index]
    return entry.batters is some(pair) and are_doubtful(innings, place, pair, entry.in_spite_of)
  }

  if is_next_ball(innings, place) {
    return innings.choice is some(choice)
      and are_doubtful(innings, place, choice.batters, choice.in_spite_of)
  }

  balls = laws.balls_in(over)
  not (balls == 6 or (over.agreed_balls is some(agreed) and agreed == balls))
}
