// Who is playing for each side.
part of game

// A name is blank until the scorer has found it out.
pub data Team { name: Text = "", players: List<Text> = List.filled(11, "") }
  where players.size >= 2, "needs at least two players"

pub fn Game.team_name(self, side: Side) -> Text {
  name = @terms.teams[side].name
  if not name.is_empty() { name } else if side == 0 { "First side" } else { "Second side" }
}

pub fn Game.player_name(self, side: Side, player: Player) -> Text {
  name = @terms.teams[side].players[player]
  if name.is_empty() { "Player {player + 1}" } else { name }
}

pub fn Game.side_size(self, side: Side) -> Size { @terms.teams[side].players.size }

// Returns whether everyone whom the record names is on a team sheet.
pub fn Game.knows_every_player(self) -> Bool {
  names_only(@innings[0], @side_size(0), @side_size(1))
    and names_only(@innings[1], @side_size(1), @side_size(0))
}

fn names_only(innings: Innings, batters: Size, fielders: Size) -> Bool {
  entries = innings.entries()
  var pairs: List<Pair> = [innings.openers] + entries.filter_map(entry => entry.batters)
  if innings.choice is some(choice) { pairs.push(choice.batters) }

  in_field = entries.filter_map(entry => entry.bowler)
    + entries.filter_map(entry => entry.play.wicket?.fielder)
    + innings.overs.filter_map(over => over.bowler)
    + innings.overs.filter_map(over => over.pencilled_in)
    + innings.later_bowlers.filter_map(bowler => bowler)
  pairs.all(pair => pair.striker < batters and pair.non_striker < batters)
    and in_field.all(player => player < fielders)
}
