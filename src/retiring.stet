// Retiring a batter who reaches the score on the team sheets.
import ./ball { End, Play, Player, Wicket }
import ./game { Game, Side }
import ./record { Entry, Innings, Place }
import ./revising
import ./strike

pub data Retirement { batter: Player, runs: Int }

// Retires the batters whom a change to this side's innings has taken to the score. `was` is that
// innings before the change.
pub fn retire_at_score(edit game: Game, side: Side, was: Innings) -> List<Retirement> {
  score = game.terms.retire_at else return []
  earlier = was.entries()
  var retirements = List<Retirement>()
  for batter in 0..game.side_size(side) {
    if runs_by(batter, earlier) >= score { continue }
    place = place_on_reaching(game.innings[side], batter, score) else continue
    entry = retirement_at(game, side, place, batter) else continue
    runs = runs_by(batter, game.innings[side].entries_before(place))
    revising.note_insertion(edit game, side, place)
    game.innings[side].overs[place.over].entries.insert(place.index, entry)
    retirements.push(Retirement { batter, runs })
  }

  retirements
}

fn runs_from(entry: Entry, batter: Player) -> Int {
  if entry.batters?.striker == batter { entry.play.credit().batter } else { 0 }
}

fn runs_by(batter: Player, entries: [Entry]) -> Int {
  entries.sum(entry => runs_from(entry, batter))
}

// Returns the place straight after the ball that takes the batter to the score, in the same over.
fn place_on_reaching(innings: Innings, batter: Player, score: Int) -> Place? {
  var runs = 0
  for number, over in innings.overs {
    for index, entry in over.entries {
      runs += runs_from(entry, batter)
      if runs >= score { return Place { over: number, index: index + 1 } }
    }
  }

  none
}

// Returns what to write for a batter who has just reached the score, or none if they don't retire.
fn retirement_at(game: Game, side: Side, place: Place, batter: Player) -> Entry? {
  (innings, side_size) = (game.innings[side], game.side_size(side))
  earlier = innings.entries_before(place)
  if strike.is_out(batter, earlier) or game.finish(side) is not none { return none }

  // A partner who was out on that ball is replaced first.
  batters = try strike.expected_batters(innings, place, side_size)
  if strike.waiting_batters(batters, earlier, side_size).is_empty() { return none }

  end: End = if batters.striker == batter { :striker } else { :non_striker }
  Entry {
    batters,
    bowler: earlier.last()?.bowler,
    play: Play { kind: :stoppage, wicket: Wicket { how: :retired, end } },
  }
}
