// Choosing a player from a team sheet, by a letter or with the arrows.
part of app

// Some of these hold a ball that's waiting for the answer.
pub type Pick = fielder(Purpose, Play) | bowler_for(Play)

pub data Picker { pick: Pick, selected: Size? = none }

// A player has the same letter in every list, so that the scorer can learn them.
pub fn letter(player: Player) -> Char? {
  if player < 26 { Char(u8('a' + player)) } else { none }
}

pub fn Pick.question(self) -> Str {
  match self {
    :fielder(_, _) => "Which fielder?"
    :bowler_for(_) => "Who is bowling?"
  }
}

pub fn App.side_picked_from(self, _pick: Pick) -> Side { other(@side) }

pub fn App.candidates(self, pick: Pick) -> List<Player> {
  List.filled_by(@book.game.side_size(@side_picked_from(pick)), player => Player(player))
}

fn App.ask(edit self, pick: Pick) { @mode = :picking(Picker { pick }) }

fn App.pick(edit self, picker: Picker, key: Key) {
  players = @candidates(picker.pick)
  var selected = picker.selected
  match key {
    :char(char) => if players.first_where(player => letter(player) == char) is some(player) {
      return @choose(picker.pick, player)
    }
    :enter => {
      if selected is some(row) { return @choose(picker.pick, players[row]) }
      if picker.pick is :fielder(purpose, play) { return @enter_ball(purpose, play) }
    }
    :down => selected = if selected is some(row) { (row + 1) % players.size } else { 0 }
    :up => selected = ((selected else 0) + players.size - 1) % players.size
    else => {}
  }

  @mode = :picking(Picker { ..picker, selected })
}

fn App.choose(edit self, pick: Pick, player: Player) {
  var game = copy @book.game
  match pick {
    :fielder(purpose, play) => {
      wicket = play.wicket.map(fallen => Wicket { ..fallen, fielder: player })
      @enter_ball(purpose, Play { ..play, wicket })
    }
    :bowler_for(play) => {
      scoring.set_bowler(edit game.innings[@side], @cursor, player)
      @insert(game, @cursor, play)
    }
  }
}
