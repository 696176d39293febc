// Retiring a batter who reaches the score on the team sheets.
import ./ball { End, Play, Player, Wicket }
import ./game { Game, RetiringScore, Side }
import ./record { Entry, Innings, Place, balls_per_over }
import ./retiring_rules {
  costs_nothing, has_just_reached, is_retirement, keeps_balls, keeps_score, keeps_the_rest,
  runs_before, runs_in,
}
import ./strike

pub data Retirement { batter: Player, runs: Int }

// Retires the batters whom a change to this side's innings has taken to the score. `was` is that
// innings before the change. Any later balls keep their batters, so the first of them is queried.
pub fn retire_at_score(edit game: Game, side: Side, was: Innings) -> List<Retirement> {
  // It's never a wicket, costs nobody a run or a ball, and changes no ball or choice of players.
  claim keeps_score((old game).innings[side], game.innings[side])
  claim every player: Player {
    costs_nothing((old game).innings[side], game.innings[side], player)
  }

  claim keeps_balls((old game).innings[side], game.innings[side])
  claim keeps_the_rest(old game, game, side)

  // Nothing happens if the line is blank, or if the change was to something else, such as the line.
  claim if (old game).terms.retire_at is none or (old game).innings[side] == was {
    game == old game and result.is_empty()
  }

  score = game.terms.retire_at else return []
  var retirements = List<Retirement>()
  for batter in 0..game.side_size(side) {
    if not runs_on_card(was, batter) < score <= runs_on_card(game.innings[side], batter) {
      continue
    }

    place = place_on_reaching(game.innings[side], batter, score)
    entry = retirement_at(game, side, place, batter) else continue
    runs = runs_by(batter, game.innings[side].entries_before(place))
    game.edit_innings(side, place, innings => write(edit innings, place, entry))
    retirements.push(Retirement { batter, runs })
  }

  retirements
}

// Unlike a keyed retirement, this doesn't use up a choice of batters for the next ball.
fn write(edit innings: Innings, place: Place, retirement: Entry) {
  proved require is_retirement(retirement)

  claim keeps_score(old innings, innings) and keeps_balls(old innings, innings)
  claim every player: Player { costs_nothing(old innings, innings, player) }

  innings.overs[place.over].entries.insert(place.index, retirement)
}

fn runs_from(entry: Entry, batter: Player) -> Int {
  if entry.batters?.striker == batter { entry.play.credit().batter } else { 0 }
}

fn runs_by(batter: Player, entries: [Entry]) -> Int {
  entries.sum(entry => runs_from(entry, batter))
}

fn runs_on_card(innings: Innings, batter: Player) -> Int {
  claim result == runs_in(innings.overs, batter)

  innings.overs.sum(over => runs_by(batter, over.entries))
}

// Returns the place straight after the ball that takes the batter to the score, in the same over.
fn place_on_reaching(innings: Innings, batter: Player, score: RetiringScore) -> Place {
  claim has_just_reached(innings, result, batter, score)

  var runs = 0
  for number, over in innings.overs {
    invariant runs < score and runs == runs_in(innings.overs[..number], batter)

    for index, entry in over.entries {
      invariant runs < score and runs == runs_before(innings, number, index, batter)

      runs += runs_from(entry, batter)
      if runs >= score { return Place { over: number, index: index + 1 } }
    }
  }

  panic("the batter hasn't reached the score")
}

// Returns what to write for a batter who has just reached the score, or none if they don't retire.
fn retirement_at(game: Game, side: Side, place: Place, batter: Player) -> Entry? {
  claim if result is some(entry) { is_retirement(entry) }

  (innings, side_size) = (game.innings[side], game.side_size(side))
  earlier = innings.entries_before(place)
  if strike.is_out(batter, earlier) or had_ended(game, side, place) { return none }
  if already_retires(batter, innings.entries()[earlier.size..]) { return none }

  // A partner who was out on that ball is replaced first.
  batters = try strike.expected_batters(innings, place, side_size)
  if strike.waiting_batters(batters, earlier, side_size).is_empty() { return none }

  end: End = if batters.striker == batter { :striker } else { :non_striker }
  Entry {
    batters,
    bowler: earlier.last()?.bowler,
    play: Play { kind: :stoppage, wicket: Wicket { how: :retired, end } },
    sent_in: strike.sent_in_for(innings, place),
  }
}

// Returns whether a ball before this place had ended the innings or the match, other than by the
// last wicket.
fn had_ended(game: Game, side: Side, place: Place) -> Bool {
  innings = game.innings[side]
  if side == 1 and game.was_won_before(place) { return true }
  if game.endings[side] == :finished
      and innings.first_delivery_from(innings.position_of(place)) is none {
    return true
  }

  limit = game.overs_given(side) else return false
  over = innings.overs[place.over]
  is_full = over.is_complete() or over.balls() > balls_per_over
  ends_over = is_full and not has_delivery(over.entries[place.index..])
  place.over >= limit or (place.over == limit - 1 and ends_over)
}

fn has_delivery(entries: [Entry]) -> Bool { entries.any(entry => entry.play.kind.is_delivery) }

// Returns whether the book has the batter retiring before another ball is bowled.
fn already_retires(batter: Player, later: [Entry]) -> Bool {
  next_ball = later.find_where(entry => entry.play.kind.is_delivery) else later.size
  later[..next_ball].any(
    entry => entry.departed() == batter and entry.play.wicket?.how is some(:retired | :retired_out)
  )
}
