// Choosing a player from a team sheet, by a letter or with the arrows.
part of app

// Some of these hold a ball that's waiting for the answer.
pub type Pick =
  | fielder(Purpose, Play)
  | bowler_for(Purpose, Play)
  | bowler(from: Place)
  | batter(Pair, End)

pub data Picker { pick: Pick, selected: Size? = none }

// A player has the same letter in every list, so that the scorer can learn them.
pub fn letter(player: Player) -> Char? {
  if player < 26 { Char(u8('a' + player)) } else { none }
}

pub fn Pick.question(self) -> Text {
  match self {
    :fielder(_, _) => "Which fielder?"
    :bowler_for(_, _) => "Who is bowling?"
    :bowler(from) if from.index == 0 => "Who bowls the whole of over {from.over + 1}?"
    :bowler(from) => "Who bowls the rest of over {from.over + 1}?"
    :batter(_, :striker) => "Who is on strike?"
    :batter(_, :non_striker) => "Who is the non-striker?"
  }
}

pub fn App.side_picked_from(self, pick: Pick) -> Side {
  if pick is :batter(_, _) { @side } else { other(@side) }
}

// There's always at least one, since a batter can change places with the other.
pub fn App.candidates(self, pick: Pick) -> List<Player> {
  side_size = @book.game.side_size(@side_picked_from(pick))
  :batter(pair, end) = pick else return List.filled_by(side_size, player => Player(player))
  waiting = strike.waiting_batters(pair, @innings().entries_before(@cursor), side_size)
  (waiting + [pair.swapped().at(end)]).sorted()
}

fn App.ask(edit self, pick: Pick) { @mode = :picking(Picker { pick }) }

fn App.pick(edit self, picker: Picker, key: Key) {
  players = @candidates(picker.pick)
  var selected = picker.selected
  match key {
    :char(char) => if players.first_where(player => letter(player) == char) is some(player) {
      return @choose(picker.pick, player)
    }
    :enter => {
      if selected is some(row) { return @choose(picker.pick, players[row]) }
      if picker.pick is :fielder(purpose, play) { return @enter_ball(purpose, play) }
    }
    :down => selected = if selected is some(row) { (row + 1) % players.size } else { 0 }
    :up => selected = ((selected else 0) + players.size - 1) % players.size
    else => {}
  }

  @mode = :picking(Picker { ..picker, selected })
}

fn App.choose(edit self, pick: Pick, player: Player) {
  match pick {
    :fielder(purpose, play) => {
      wicket = play.wicket.map(fallen => Wicket { ..fallen, fielder: player })
      @enter_ball(purpose, Play { ..play, wicket })
    }
    :bowler(from) => @put_bowler(from, player)
    :batter(pair, end) => @put_batter(pair, end, player)
    :bowler_for(purpose, play) => @enter_ball(purpose, play, bowler: player)
  }
}
