// Who should be facing and bowling at any point, going by the balls before it.
import ./ball { Play, Player }
import ./continuity
import ./record { Crease, Entry, Innings, Pair, Place }
import ./untouched { down_for, has_finished }

// A batter who is run out is taken to have crossed on the run that failed.
fn have_crossed(play: Play) -> Bool {
  if not play.kind.is_delivery { return false }
  runs_begun = if play.wicket?.how == :run_out { play.runs + 1 } else { play.runs }
  runs_begun % 2 == 1
}

fn crease_after(entries: [Entry], start: Crease) -> Crease {
  claim result == continuity.left_after(entries, start)

  for entry in reverse entries {
    pair = entry.batters else continue
    return Crease {
      batters: if have_crossed(entry.play) { pair.swapped() } else { pair },
      departed: entry.departed(),
    }
  }

  start
}

pub fn crease_at(innings: Innings, place: Place) -> Crease {
  claim if continuity.is_place(innings, place) {
    result == continuity.crease_before(innings, place)
  }

  var crease = Crease { batters: innings.openers }
  for number, over in innings.overs[..place.over] {
    invariant crease == continuity.crease_for_over(innings.openers, innings.overs[..number])

    crease = crease_after(over.entries, crease)
    crease.batters = crease.batters.swapped()
  }

  crease_after(innings.overs[place.over].entries[..place.index], crease)
}

// Anyone else may stand where a batter has departed.
pub fn follows_from(batters: Pair, crease: Crease) -> Bool {
  gone = crease.departed else return batters == crease.batters
  if batters.has(gone) { return false }
  batters.striker == crease.batters.striker or batters.non_striker == crease.batters.non_striker
}

pub fn is_out(batter: Player, entries: [Entry]) -> Bool {
  entries.any(entry => entry.play.is_dismissal() and entry.departed() == batter)
}

fn has_batted(batter: Player, entries: [Entry]) -> Bool {
  entries.any(entry => entry.batters is some(pair) and pair.has(batter))
}

// Returns the players who could come in, with those who have retired after the rest.
pub fn waiting_batters(at_crease: Pair, earlier: [Entry], side_size: Size) -> List<Player> {
  List
    .filled_by(side_size, player => Size(player))
    .filter(player => not at_crease.has(player) and not is_out(player, earlier))
    .sorted_by(player => has_batted(player, earlier))
}

// Returns whom the scorer has chosen or kept for a vacancy at this place.
pub fn sent_in_for(innings: Innings, place: Place) -> Player? {
  crease = crease_at(innings, place)
  if crease.departed is none { return none }
  ball = if innings.takes_batters(place) { place } else { innings.ball_after(place) }
  batter = try innings.lineup_at(ball)?.sent_in
  if crease.batters.has(batter) { none } else { batter }
}

// Returns who should be batting, or none if the side is all out. A vacancy goes to whoever was sent
// in for it, and otherwise to the next in turn.
pub fn expected_batters(innings: Innings, place: Place, side_size: Size) -> Pair? {
  crease = crease_at(innings, place)
  gone = crease.departed else return crease.batters
  earlier = innings.entries_before(place)
  waiting = waiting_batters(crease.batters, earlier, side_size)
  sent_in = sent_in_for(innings, place)
  newcomer = waiting.first_where(player => sent_in == player) else waiting.first()
  if newcomer is some(player) { return crease.batters.replacing(gone, player) }

  // With nobody else left, a batter who has just retired may carry on.
  if is_out(gone, earlier) { none } else { crease.batters }
}

pub data Turn { taken_by: Player, due: Player }

// Returns whose turn it was here, if the book has someone else coming in.
pub fn missed_turn(innings: Innings, place: Place, side_size: Size) -> Turn? {
  batters = try innings.lineup_at(place)?.batters

  // This is asked of every ball for every screen, and most follow one that left no vacancy.
  previous = innings.overs[place.over].entries.get(place.index - 1)
  if previous?.batters is not none and previous?.play.wicket is none { return none }

  crease = crease_at(innings, place)
  taken_by = try crease.newcomer(batters)
  due = try crease.newcomer(try expected_batters(innings, place, side_size))
  if batters.has(due) { none } else { Turn { taken_by, due } }
}

// Returns who is recorded at this place, or who would be if a ball were added there.
pub fn batters_at(innings: Innings, place: Place, side_size: Size) -> Pair? {
  // Nobody takes the place of a batter who was chosen for the next ball.
  claim if continuity.is_next_ball(innings, place) and innings.choice is some(choice) {
    result
      == if expected_batters(innings, place, side_size) is none {
        none
      } else {
        some(choice.batters)
      }
  }

  if innings.entry_at(place)?.batters is some(recorded) { return recorded }
  expected = try expected_batters(innings, place, side_size)
  if place == innings.end() and innings.choice is some(choice) { choice.batters } else { expected }
}

// Returns who gets a ball that's added here. That needn't be the pair on the ball that it
// displaces.
pub fn batters_for_insert(innings: Innings, place: Place, side_size: Size) -> Pair? {
  expected = try expected_batters(innings, place, side_size)
  innings.choice_at(place)?.batters else expected
}

// Unless the scorer says otherwise, a bowler carries on from the same end.
pub fn bowler_at(innings: Innings, place: Place) -> Player? {
  // The next ball goes to whoever is down for its over. The scorer is asked only if that bowler was
  // pencilled in, and has since finished the over before.
  claim if continuity.is_next_ball(innings, place) and down_for(innings, place.over) is some(due) {
    is_two_running = innings.overs[place.over].bowler is none
      and place.over > 0
      and has_finished(due, innings.overs[place.over - 1])
    result == if is_two_running { none } else { some(due) }
  }

  rest = innings.overs[place.over].entries[place.index..]
  if rest.first_where(entry => entry.bowler is not none) is some(entry) { return entry.bowler }
  if innings.overs[place.over].bowler is some(chosen) { return chosen }
  if innings.overs[place.over].pencilled_in is some(due) {
    last = innings.overs.get(place.over - 1)?.entries.last_where(it => it.play.kind.is_delivery)
    return if last?.bowler == due { none } else { due }
  }

  if place.over < 2 { return none }
  same_end = innings.overs[place.over - 2].bowler
  if same_end == innings.overs[place.over - 1].bowler { none } else { same_end }
}
