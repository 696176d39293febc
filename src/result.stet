// The result of the match, in words.
part of game

pub fn Game.result(self) -> Text? {
  if @is_abandoned() { return "Match abandoned" }
  if @batting_side() == 0 { return none }
  finish = try @finish(1)
  if finish is :closed and @endings[1] == :called_off { return "Match drawn" }
  outcome = @win_or_tie() else return "Result in doubt"
  outcome + if @is_target_revised() { " (revised target)" } else { "" }
}

// Returns none if the book has the chase all out before its winning run.
fn Game.win_or_tie(self) -> Text? {
  margin = @total(1) - (@target() - 1)
  win = @win() else return if margin == 0 { "Match tied" } else { @win_by_runs(0, -margin) }
  if @endings[1] == :rain { return @win_by_runs(1, margin) }

  if @was_already_there() {
    left = @wickets_in_hand(@moved_at())
    return if left > 0 { @win_by_wickets(left) } else { @win_by_runs(1, margin) }
  }

  is_played_out = @end_of_play(1) is some(:all_out | :overs_bowled) or @endings[1] == :finished
  if is_played_out and are_penalties(@from_winning_run()) {
    return "{@team_name(1)} won by penalty runs"
  }

  // Whatever happens after the winning run is no part of the match.
  in_hand = @wickets_in_hand(win.position)
  if in_hand > 0 { @win_by_wickets(in_hand) } else { none }
}

// Returns the wickets that the chase had left after this many entries.
fn Game.wickets_in_hand(self, position: Size) -> Int {
  fallen = @innings[1].entries().first_items(position).count(entry => entry.play.is_dismissal())
  @side_size(1) - 1 - fallen
}

fn Game.win_by_wickets(self, margin: Int) -> Text {
  "{@team_name(1)} won by {margin.with_noun("wicket", "wickets")}"
}

fn Game.win_by_runs(self, side: Side, margin: i128) -> Text {
  "{@team_name(side)} won by {margin} {if margin == 1 { "run" } else { "runs" }}"
}
