// When a batter has reached the score to retire at, and what retiring has to leave alone, for the
// claims. Like laws.stet, it's written apart from the code that it checks.
import ./ball { Player }
import ./game { Game, Side }
import ./laws
import ./rain_rules
import ./record { Entry, Innings, Over, Place }
import ./untouched { chosen_batters_are_kept, over_notes_are_kept }

pub spec fn runs_in(overs: [Over], batter: Player) -> Int {
  overs.sum(over => over.entries.sum(entry => laws.runs_to(batter, entry)))
}

pub spec fn runs_before(innings: Innings, over: Size, index: Int, batter: Player) -> Int {
  require over < innings.overs.size, 0 <= index <= innings.overs[over].entries.size

  runs_in(innings.overs[..over], batter)
    + innings.overs[over].entries[..index].sum(entry => laws.runs_to(batter, entry))
}

// The ball before this place, in the same over, took the batter from below the score to it or past.
pub spec fn has_just_reached(innings: Innings, place: Place, batter: Player, score: Int) -> Bool {
  place.over < innings.overs.size
    and 1 <= place.index <= innings.overs[place.over].entries.size
    and runs_before(innings, place.over, place.index - 1, batter) < score
    and runs_before(innings, place.over, place.index, batter) >= score
}

pub spec fn is_retirement(entry: Entry) -> Bool {
  entry.play.kind is :stoppage and entry.play.runs == 0 and entry.play.wicket?.how == :retired
}

// Apart from retirements not out, each over has the same entries, with the same players.
pub spec fn keeps_balls(was: Innings, now: Innings) -> Bool {
  chosen_batters_are_kept(was, now)
    and over_notes_are_kept(was, now)
    and every at in 0..was.overs.size {
      now.overs[at].entries.filter(entry => not is_retirement(entry))
        == was.overs[at].entries.filter(entry => not is_retirement(entry))
    }
}

pub spec fn keeps_score(was: Innings, now: Innings) -> Bool {
  laws.sum_over(now, entry => laws.runs_scored(entry.play))
      == laws.sum_over(was, entry => laws.runs_scored(entry.play))
    and laws.count_over(now, entry => laws.is_wicket(entry.play))
      == laws.count_over(was, entry => laws.is_wicket(entry.play))
}

// The player has the same runs and balls, as a batter and as a bowler.
pub spec fn costs_nothing(was: Innings, now: Innings, player: Player) -> Bool {
  laws.sum_over(now, entry => laws.runs_to(player, entry))
      == laws.sum_over(was, entry => laws.runs_to(player, entry))
    and laws.count_over(now, entry => laws.is_faced_by(player, entry))
      == laws.count_over(was, entry => laws.is_faced_by(player, entry))
    and laws.sum_over(now, entry => laws.runs_against(player, entry))
      == laws.sum_over(was, entry => laws.runs_against(player, entry))
    and laws.count_over(now, entry => laws.is_ball_by(player, entry))
      == laws.count_over(was, entry => laws.is_ball_by(player, entry))
}

// The other innings, how each ended, the overs and any typed target are as they were.
pub spec fn keeps_the_rest(was: Game, now: Game, side: Side) -> Bool {
  now.innings[1 - side] == was.innings[1 - side]
    and now.endings == was.endings
    and rain_rules.keeps_overs(was, now)
    and rain_rules.typed(now) == rain_rules.typed(was)
}
