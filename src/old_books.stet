// Brings a match that an earlier program saved into line with today's rules. There, penalty runs
// named players like any ball, a closed innings could have batters chosen for its next, and nothing
// said who had been sent in.
import ./choosing
import ./game { Game }
import ./queries { doubt_in_record }
import ./record { Entry, Innings, Lineup, Place }
import ./strike

// A match that this program saved comes back as it is.
pub fn up_to_date(take game: Game, has_sent_in: Bool) -> Game {
  for side in 0..=1 {
    side_size = game.side_size(side)
    edit innings = game.innings[side]
    for place in innings.places() {
      entry = innings.entry_at(place) else continue
      if entry.play.kind is :penalty and entry.batters is not none {
        drop_players(edit innings, place, side_size)
      }
    }

    if not has_sent_in { work_out_sent_in(edit innings, side_size) }
  }

  game.drop_closed_choices()
  game
}

// Whatever the scorer said about the batters at these penalty runs passes to the ball after them.
fn drop_players(edit innings: Innings, place: Place, side_size: Size) {
  was = innings.overs[place.over].entries[place.index]
  next = innings.ball_after(place)
  batters = strike.batters_at(innings, next, side_size) else panic("penalty runs take no wicket")
  was_settled = doubt_in_record(innings, place) is none and doubt_in_record(innings, next) is none
  innings.overs[place.over].entries[place.index] = Entry { play: was.play }

  if was_settled {
    if was.in_spite_of is not none or doubt_in_record(innings, next) is not none {
      choosing.set_batters(edit innings, next, batters)
    }
  } else if was.in_spite_of is some(crease) {
    lineup = innings.lineup_at(next) else Lineup { batters }
    innings.set_lineup(next, Lineup { ..lineup, in_spite_of: lineup.in_spite_of else crease })
  }
}

// A new batter counts as sent in if the scorer chose or kept that ball's batters, or if they came
// in out of turn with no query.
fn work_out_sent_in(edit innings: Innings, side_size: Size) {
  var is_vacancy = false
  for place in innings.places() {
    lineup = innings.lineup_at(place) else continue
    if lineup.in_spite_of is some(crease) {
      innings.set_lineup(place, Lineup { ..lineup, sent_in: crease.newcomer(lineup.batters) })
    }

    is_out_of_turn = is_vacancy and strike.missed_turn(innings, place, side_size) is not none
    if is_out_of_turn and doubt_in_record(innings, place) is none {
      choosing.keep_newcomer(edit innings, place)
    }

    is_vacancy = innings.entry_at(place)?.play.wicket is not none
  }
}
