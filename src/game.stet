// A whole match: the two teams, their innings and the result.
import ./ball { Play, Player }
import ./figures { Figures, conceded_by, runs_of, wickets_of }
import ./laws
import ./rain_rules
import ./record { Entry, Innings, Pair, balls_per_over }
import ./strike
import ./target { Facts, TypedTarget }

// Side 0 bats first.
pub type Side = Int where 0 <= it <= 1

pub fn other(side: Side) -> Side { 1 - side }

// A name is blank until the scorer has found it out.
pub data Team { name: Text = "", players: List<Text> = List.filled(11, "") }
  where players.size >= 2, "needs at least two players"

pub type OverLimit = Int where it >= 1
pub type RetiringScore = Int where 1 <= it <= 999

// What rain has made of the team sheets' limit.
pub data Revised {
  // What each side was given.
  overs: [OverLimit; 2],
  typed_target: TypedTarget? = none,
  // How many of the chase's entries came before the scorer last moved the target. They all count,
  // even if they take it past that target.
  earlier_entries: Size = 0,
}

// The entry of the chase that reached the target, and how many came before it.
pub data Win { target: i128, play: Play, position: Size }

pub data Terms {
  teams: [Team; 2] = [Team {}, Team {}],
  over_limit: OverLimit? = none,
  // Once this is set, `over_limit` can't be changed.
  revised: Revised? = none,
  retire_at: RetiringScore? = none,
  // Set if the scorer has let everything after this win count.
  played_on: Win? = none,
}

// An innings that's called off is declared if it's the first, and drawn if it's the second.
pub type Ending = finished | called_off | rain | abandoned

pub data Game {
  terms: Terms = Terms {},
  innings: [Innings; 2] = [Innings {}, Innings {}],
  // How the scorer closed each innings.
  endings: [Ending?; 2] = [none, none],
}

pub fn Game.team_name(self, side: Side) -> Text {
  name = @terms.teams[side].name
  if not name.is_empty() { name } else if side == 0 { "First side" } else { "Second side" }
}

pub fn Game.player_name(self, side: Side, player: Player) -> Text {
  name = @terms.teams[side].players[player]
  if name.is_empty() { "Player {player + 1}" } else { name }
}

pub fn Game.side_size(self, side: Side) -> Size { @terms.teams[side].players.size }

// A match that's abandoned in its first innings never has a second.
pub fn Game.batting_side(self) -> Side {
  if @endings[0] is none | some(:abandoned) { 0 } else { 1 }
}

pub fn Game.is_abandoned(self) -> Bool { @endings[@batting_side()] == :abandoned }

pub fn Game.has_card(self, side: Side) -> Bool {
  not (@is_abandoned() and are_penalties(@innings[side].entries()))
}

// A closed innings has no next ball, so nobody can be chosen to face it.
pub fn Game.drop_closed_choices(edit self) {
  claim @terms == old @terms and @endings == old @endings
  claim every side: Side {
    was = (old @innings)[side]
    @innings[side] == if @endings[side] is none { was } else { Innings { ..was, choice: none } }
  }

  if @endings[0] is not none { @innings[0].choice = none }
  if @endings[1] is not none { @innings[1].choice = none }
}

pub fn Game.figures(self, side: Side) -> Figures {
  // The figures come from every ball in every over of this side's innings.
  claim result.total == laws.sum_over(@innings[side], entry => laws.runs_scored(entry.play))
  claim result.falls.size == laws.count_over(@innings[side], entry => laws.is_wicket(entry.play))
  claim every player: Player {
    runs_of(result.batting, player)
      == laws.sum_over(@innings[side], entry => laws.runs_to(player, entry))
  } by {
    laws.sums_by_over(@innings[side].overs, entry => laws.runs_to(player, entry))
  }

  claim every player: Player {
    conceded_by(result.bowling, player)
      == laws.sum_over(@innings[side], entry => laws.runs_against(player, entry))
  } by {
    laws.sums_by_over(@innings[side].overs, entry => laws.runs_against(player, entry))
  }

  claim every player: Player {
    wickets_of(result.bowling, player)
      == laws.count_over(@innings[side], entry => laws.is_wicket_to(player, entry))
  } by {
    laws.counts_by_over(@innings[side].overs, entry => laws.is_wicket_to(player, entry))
  }

  proof laws.sums_by_over(@innings[side].overs, entry => laws.runs_scored(entry.play))
  proof laws.counts_by_over(@innings[side].overs, entry => laws.is_wicket(entry.play))
  Figures.of(@innings[side].entries())
}

// This is much quicker than working out all of the figures.
pub fn Game.total(self, side: Side) -> Int {
  claim result == laws.sum_over(@innings[side], entry => laws.runs_scored(entry.play))

  @innings[side].overs.sum(over => over.entries.sum(entry => entry.play.credit().total()))
}

pub fn Game.overs_given(self, side: Side) -> OverLimit? {
  if @terms.revised is some(revised) { revised.overs[side] } else { @terms.over_limit }
}

// Returns the balls that a side counts as having had. Only rain excuses those that it didn't use.
fn Game.balls_for(self, side: Side) -> i128? {
  overs = try @overs_given(side)
  if @endings[side] == :rain {
    @innings[side].balls_on_card()
  } else {
    i128(overs) * balls_per_over
  }
}

// Returns none if the match has no limit.
pub fn Game.facts(self) -> Facts? {
  claim match result {
    some(facts) => rain_rules.are_current(facts, self)
    none => not rain_rules.has_limit(self)
  }

  Facts { first_total: @total(0), balls: [try @balls_for(0), try @balls_for(1)] }
}

pub fn Game.typed_target(self) -> TypedTarget? { (try @terms.revised).typed_target }

pub fn Game.target(self) -> i128 {
  claim result == rain_rules.target(self)

  // Whatever that rule says, a worked target is the lowest score with a better run rate.
  claim if rain_rules.typed(self) is none and rain_rules.has_limit(self) {
    (first, had, has) =
      (rain_rules.total(self, 0), rain_rules.balls(self, 0), rain_rules.balls(self, 1))
    had == 0 or (result - 1) * had <= first * has < result * had
  }

  // If it hasn't rained, the chase has just to pass the first side.
  claim if @terms.revised is none and not @endings.has(:rain) {
    result == rain_rules.total(self, 0) + 1
  }

  if @typed_target() is some(typed) { return typed.runs }
  facts = @facts() else return @total(0) + 1
  facts.worked_target()
}

pub fn Game.is_target_queried(self) -> Bool {
  claim result
    == (rain_rules.typed(self) is some(typed) and not rain_rules.are_current(typed.facts, self))

  @typed_target() is some(typed) and @facts() != typed.facts
}

// Returns the score that would tie if rain ended the chase now, unless that's a matter for tables.
pub fn Game.par(self) -> i128? {
  claim (result is not none) == (rain_rules.has_limit(self) and rain_rules.typed(self) is none)
  claim if result is some(par) {
    par + 1 == rain_rules.target(Game { ..self, endings: [@endings[0], :rain] })
  }

  if @typed_target() is not none { return none }
  (try @facts()).par(@innings[1].balls_on_card())
}

// There's a target from the moment that the first side can't bat, unless no chase is to come.
pub fn Game.has_target(self) -> Bool {
  @endings[0] != :abandoned and (@batting_side() == 1 or not @can_first_side_bat())
}

pub fn Game.is_target_revised(self) -> Bool { @target() != @total(0) + 1 }

// Returns what counts of the next ball. A wide or a no-ball scores its run as it's called, so if
// that wins the match, nothing else happens.
pub fn Game.what_counts(self, play: Play) -> Play {
  claim {
    is_level = @endings[0] is not none | some(:abandoned)
      and rain_rules.total(self, 1) + 1 == rain_rules.target(self)
    if is_level and laws.wides(play) + laws.no_balls(play) > 0 {
      laws.runs_scored(result) == 1
        and result.wicket is none
        and laws.no_balls(result) == laws.no_balls(play)
        and laws.wides(result) + laws.no_balls(result) == 1
    } else {
      result == play
    }
  }

  if not play.kind.is_delivery or play.kind.is_legal { return play }
  if @batting_side() == 0 or @total(1) + 1 != @target() { return play }
  Play { kind: if play.kind is :wide { :wide } else { :no_ball } }
}

pub type Finish = target_reached | all_out | overs_bowled | closed

// Returns why no more balls are due in this innings, if none are.
pub fn Game.finish(self, side: Side) -> Finish? {
  if side == 1 and @total(1) >= @target() { :target_reached } else { @end_of_play(side) }
}

// Returns why the innings couldn't go on, whatever the score.
fn Game.end_of_play(self, side: Side) -> Finish? {
  innings = @innings[side]
  if strike.batters_at(innings, innings.end(), @side_size(side)) is none { return :all_out }
  if @overs_given(side) is some(limit) and innings.overs.size > limit { return :overs_bowled }
  if @endings[side] is none { none } else { :closed }
}

pub fn Game.can_first_side_bat(self) -> Bool { @end_of_play(0) is none }

pub fn Game.win(self) -> Win? {
  target = @target()
  var needed = target
  for position, entry in @innings[1].entries() {
    needed -= entry.play.credit().total()
    if needed <= 0 { return Win { target, play: entry.play, position } }
  }

  none
}

// Returns the entries of the chase from the one that reached the target.
fn Game.from_winning_run(self) -> List<Entry> {
  win = @win() else return []
  @innings[1].entries().split_off(win.position)
}

// Returns the chase as it stood when the scorer last moved the target.
fn Game.earlier_entries(self) -> List<Entry> {
  revised = @terms.revised else return []
  @innings[1].entries().first_items(revised.earlier_entries)
}

// Returns whether moving the target won the match, rather than a ball.
pub fn Game.was_already_there(self) -> Bool {
  @earlier_entries().sum(entry => entry.play.credit().total()) >= @target()
}

// Returns whether the match was over after these first entries of the chase. It wasn't if they only
// reach a target that was moved afterwards, by the scorer or by rain.
pub fn Game.was_won_by(self, entries: [Entry]) -> Bool {
  @endings[1] != :rain
    and entries.size > @earlier_entries().size
    and entries.sum(entry => entry.play.credit().total()) >= @target()
}

fn are_penalties(entries: [Entry]) -> Bool { entries.all(entry => entry.play.kind is :penalty) }

// Returns the batters who are waiting for the next ball, or were when penalty runs won the match.
pub fn Game.batters_in(self, side: Side) -> Pair? {
  innings = @innings[side]
  if side != @batting_side() or @end_of_play(side) is not none { return none }
  if @finish(side) == :target_reached {
    (chase, rest) = (@figures(1), @from_winning_run())
    is_won_without_them = chase.total - chase.extras.penalties >= @target()
    is_won_by_last_ball = not are_penalties(rest) and are_penalties(rest[1..])
    has_no_openers = innings.choice is none and are_penalties(innings.entries())
    if has_no_openers { return none }
    if (is_won_without_them or is_won_by_last_ball) and not @was_already_there() { return none }
  }

  strike.batters_at(innings, innings.end(), @side_size(side))
}

pub fn Game.result(self) -> Text? {
  if @is_abandoned() { return "Match abandoned" }
  if @batting_side() == 0 { return none }
  finish = try @finish(1)
  if finish is :closed and @endings[1] == :called_off { return "Match drawn" }
  outcome = @win_or_tie() else return "Result in doubt"
  outcome + if @is_target_revised() { " (revised target)" } else { "" }
}

// Returns none if the book has the chase all out before its winning run.
fn Game.win_or_tie(self) -> Text? {
  chase = @figures(1)
  target = @target()
  margin = chase.total - (target - 1)
  if margin == 0 { return "Match tied" }
  if margin < 0 { return @win_by_runs(0, -margin) }
  if @endings[1] == :rain { return @win_by_runs(1, margin) }

  wickets = @side_size(1) - 1
  if @was_already_there() {
    left = wickets - @earlier_entries().count(entry => entry.play.is_dismissal())
    return if left > 0 { @win_by_wickets(left) } else { @win_by_runs(1, margin) }
  }

  is_played_out = @end_of_play(1) is some(:all_out | :overs_bowled) or @endings[1] == :finished
  if is_played_out and are_penalties(@from_winning_run()) {
    return "{@team_name(1)} won by penalty runs"
  }

  // Whatever happens after the winning run is no part of the match.
  in_hand = wickets - chase.falls.count(fall => fall.total < target)
  if in_hand > 0 { @win_by_wickets(in_hand) } else { none }
}

fn Game.win_by_wickets(self, margin: Int) -> Text {
  "{@team_name(1)} won by {margin.with_noun("wicket", "wickets")}"
}

fn Game.win_by_runs(self, side: Side, margin: i128) -> Text {
  "{@team_name(side)} won by {margin} {if margin == 1 { "run" } else { "runs" }}"
}

// Returns whether everyone whom the record names is on a team sheet.
pub fn Game.knows_every_player(self) -> Bool {
  names_only(@innings[0], @side_size(0), @side_size(1))
    and names_only(@innings[1], @side_size(1), @side_size(0))
}

fn names_only(innings: Innings, batters: Size, fielders: Size) -> Bool {
  entries = innings.entries()
  var pairs: List<Pair> = [innings.openers] + entries.filter_map(entry => entry.batters)
  if innings.choice is some(choice) { pairs.push(choice.batters) }

  in_field = entries.filter_map(entry => entry.bowler)
    + entries.filter_map(entry => entry.play.wicket?.fielder)
    + innings.overs.filter_map(over => over.bowler)
    + innings.overs.filter_map(over => over.pencilled_in)
    + innings.later_bowlers.filter_map(bowler => bowler)
  pairs.all(pair => pair.striker < batters and pair.non_striker < batters)
    and in_field.all(player => player < fielders)
}
