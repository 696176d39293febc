// A whole match: its terms, its two innings, and whether each can go on.
import json { Json }
import ./ball { Play, Player }
import ./figures { Figures, conceded_by, runs_of, wickets_of }
import ./laws
import ./rain_rules
import ./record { Entry, Innings, Pair, Place, balls_per_over }
import ./strike

part chase, result, sides, target

// Side 0 bats first.
pub type Side = Int where 0 <= it <= 1

pub fn other(side: Side) -> Side { 1 - side }

pub type OverLimit = Int where it >= 1
pub type RetiringScore = Int where 1 <= it <= 999

pub data Terms {
  teams: [Team; 2] = [Team {}, Team {}],
  over_limit: OverLimit? = none,
  // Once this is set, `over_limit` can't be changed.
  revised: Revised? = none,
  retire_at: RetiringScore? = none,
  // Set if the scorer has let everything after this win count.
  played_on: Win? = none,
}

// An innings that's called off is declared if it's the first, and drawn if it's the second.
pub type Ending = finished | called_off | rain | abandoned

pub data Game {
  terms: Terms = Terms {},
  innings: [Innings; 2] = [Innings {}, Innings {}],
  // How the scorer closed each innings.
  endings: [Ending?; 2] = [none, none],
}

// A match that's abandoned in its first innings never has a second.
pub fn Game.batting_side(self) -> Side {
  if @endings[0] is none | some(:abandoned) { 0 } else { 1 }
}

pub fn Game.is_abandoned(self) -> Bool { @endings[@batting_side()] == :abandoned }

pub fn Game.has_card(self, side: Side) -> Bool {
  not (@is_abandoned() and are_penalties(@innings[side].entries()))
}

fn are_penalties(entries: [Entry]) -> Bool { entries.all(entry => entry.play.kind is :penalty) }

// A closed innings has no next ball, so nobody can be chosen to face it.
pub fn Game.drop_closed_choices(edit self) {
  claim @terms == old @terms and @endings == old @endings
  claim every side: Side {
    was = (old @innings)[side]
    @innings[side] == if @endings[side] is none { was } else { Innings { ..was, choice: none } }
  }

  if @endings[0] is not none { @innings[0].choice = none }
  if @endings[1] is not none { @innings[1].choice = none }
}

pub fn Game.figures(self, side: Side) -> Figures {
  // The figures come from every ball in every over of this side's innings.
  claim result.total == laws.sum_over(@innings[side], entry => laws.runs_scored(entry.play))
  claim result.falls.size == laws.count_over(@innings[side], entry => laws.is_wicket(entry.play))
  claim every player: Player {
    runs_of(result.batting, player)
      == laws.sum_over(@innings[side], entry => laws.runs_to(player, entry))
  } by {
    laws.sums_by_over(@innings[side].overs, entry => laws.runs_to(player, entry))
  }

  claim every player: Player {
    conceded_by(result.bowling, player)
      == laws.sum_over(@innings[side], entry => laws.runs_against(player, entry))
  } by {
    laws.sums_by_over(@innings[side].overs, entry => laws.runs_against(player, entry))
  }

  claim every player: Player {
    wickets_of(result.bowling, player)
      == laws.count_over(@innings[side], entry => laws.is_wicket_to(player, entry))
  } by {
    laws.counts_by_over(@innings[side].overs, entry => laws.is_wicket_to(player, entry))
  }

  proof laws.sums_by_over(@innings[side].overs, entry => laws.runs_scored(entry.play))
  proof laws.counts_by_over(@innings[side].overs, entry => laws.is_wicket(entry.play))
  Figures.of(@innings[side].entries())
}

// This is much quicker than working out all of the figures.
pub fn Game.total(self, side: Side) -> Int {
  claim result == laws.sum_over(@innings[side], entry => laws.runs_scored(entry.play))

  @innings[side].overs.sum(over => over.entries.sum(entry => entry.play.credit().total()))
}

pub fn Game.overs_given(self, side: Side) -> OverLimit? {
  if @terms.revised is some(revised) { revised.overs[side] } else { @terms.over_limit }
}

pub type Finish = target_reached | all_out | overs_bowled | closed

// Returns why no more balls are due in this innings, if none are.
pub fn Game.finish(self, side: Side) -> Finish? {
  if side == 1 and @total(1) >= @target() { :target_reached } else { @end_of_play(side) }
}

// Returns why the innings couldn't go on, whatever the score.
fn Game.end_of_play(self, side: Side) -> Finish? {
  innings = @innings[side]
  if strike.batters_at(innings, innings.end(), @side_size(side)) is none { return :all_out }
  if @overs_given(side) is some(limit) and innings.overs.size > limit { return :overs_bowled }
  if @endings[side] is none { none } else { :closed }
}

pub fn Game.can_first_side_bat(self) -> Bool { @end_of_play(0) is none }

// Returns the batters who are waiting for the next ball, or were when penalty runs won the match.
pub fn Game.batters_in(self, side: Side) -> Pair? {
  innings = @innings[side]
  if side != @batting_side() or @end_of_play(side) is not none { return none }
  if @finish(side) == :target_reached {
    (chase, rest) = (@figures(1), @from_winning_run())
    is_won_without_them = chase.total - chase.extras.penalties >= @target()
    is_won_by_last_ball = not are_penalties(rest) and are_penalties(rest[1..])
    has_no_openers = innings.choice is none and are_penalties(innings.entries())
    if has_no_openers { return none }
    if (is_won_without_them or is_won_by_last_ball) and not @was_already_there() { return none }
  }

  strike.batters_at(innings, innings.end(), @side_size(side))
}
