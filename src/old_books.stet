// Brings a match that an earlier program saved into line with today's rules. There, penalty runs
// named players like any ball, a closed innings could have batters chosen for its next, and nothing
// said who had been sent in.
import ./choosing
import ./game { Game }
import ./queries { doubt_at }
import ./record { Choice, Entry, Innings, Place }
import ./scoring
import ./strike

// A match that this program saved comes back as it is.
pub fn up_to_date(take game: Game, has_sent_in: Bool) -> Game {
  for side in 0..=1 {
    side_size = game.side_size(side)
    edit innings = game.innings[side]
    for place in innings.places() {
      entry = innings.entry_at(place) else continue
      if entry.play.kind is :penalty and entry.batters is not none {
        drop_players(edit innings, place, side_size)
      }
    }

    if not has_sent_in { work_out_sent_in(edit innings, side_size) }
  }

  game.drop_closed_choices()
  game
}

// Whatever the scorer said about the batters at these penalty runs passes to the ball after them.
fn drop_players(edit innings: Innings, place: Place, side_size: Size) {
  was = innings.overs[place.over].entries[place.index]
  next = innings.ball_after(place)
  batters = strike.batters_at(innings, next, side_size) else panic("penalty runs take no wicket")
  was_settled = doubt_at(innings, place) is none and doubt_at(innings, next) is none
  innings.overs[place.over].entries[place.index] = Entry { play: was.play, sent_in: none }

  if was_settled {
    if was.in_spite_of is not none or doubt_at(innings, next) is not none {
      scoring.set_batters(edit innings, next, batters)
    }
  } else if was.in_spite_of is some(crease) {
    if next == innings.end() {
      innings.choice = innings.choice else Choice { batters, in_spite_of: crease }
    } else {
      edit ball = innings.overs[next.over].entries[next.index]
      ball.in_spite_of = ball.in_spite_of else crease
    }
  }
}

// A new batter counts as sent in if the scorer chose or kept that ball's batters, or if they came
// in out of turn with no query.
fn work_out_sent_in(edit innings: Innings, side_size: Size) {
  if edit innings.choice is some(choice) {
    choice.sent_in = choice.in_spite_of.newcomer(choice.batters)
  }

  var is_vacancy = false
  for place in innings.places() {
    batters = innings.named_at(place) else continue
    if innings.entry_at(place)?.in_spite_of is some(crease) {
      innings.overs[place.over].entries[place.index].sent_in = crease.newcomer(batters)
    }

    is_out_of_turn = is_vacancy and strike.missed_turn(innings, place, side_size) is not none
    if is_out_of_turn and doubt_at(innings, place) is none {
      choosing.keep_newcomer(edit innings, place)
    }

    is_vacancy = innings.entry_at(place)?.play.wicket is not none
  }
}
