// The team sheets, where names can be filled in at any point in the match.
part of app

pub type Field = overs | retire_at | toss | name | size | player(Player)

// `draft` is the text of the selected field, which is kept when the scorer moves off it.
pub data Sheet { side: Side, field: Field, draft: Text }

pub fn sheet_fields(terms: Terms, side: Side) -> List<Field> {
  above: List<Field> = [:overs, :retire_at, :toss, :name, :size]
  above + List.filled_by(terms.teams[side].players.size, player => Field.player(player))
}

// Returns none for a field that isn't typed into.
pub fn field_text(terms: Terms, side: Side, field: Field) -> Text? {
  match field {
    :overs => terms.over_limit.map(limit => "{limit}") else ""
    :retire_at => terms.retire_at.map(score => "{score}") else ""
    :name => terms.teams[side].name
    :player(player) => terms.teams[side].players[player]
    :toss | :size => none
  }
}

pub fn App.open_teams(edit self) {
  @go_to_play()
  @select_field(0, 0)
}

fn App.select_field(edit self, side: Side, row: Int) {
  fields = sheet_fields(@book.game.terms, side)
  field = fields[row.clamp(0, fields.size - 1)]
  @mode = :teams(Sheet { side, field, draft: field_text(@book.game.terms, side, field) else "" })
}

fn App.edit_teams(edit self, take sheet: Sheet, key: Key) {
  match key {
    :escape | :up | :down | :enter | :left | :right | :tab => {
      if @keep_field(sheet) { return @leave_field(sheet, key) }
    }
    :char(' ') if sheet.field is :toss => @swap_sides()
    :char('+') if sheet.field is :size => @add_player(sheet.side)
    :char('-') if sheet.field is :size => @drop_player(sheet.side)
    :char(char) if accepts(sheet.field, char) => sheet.draft.push_char(char)
    :backspace => _ = sheet.draft.pop()
    else => {}
  }

  @mode = :teams(sheet)
}

fn accepts(field: Field, char: Char) -> Bool {
  match field {
    :overs | :retire_at => char.is_digit()
    :name | :player(_) => not char.is_unsafe_to_print()
    :toss | :size => false
  }
}

fn App.leave_field(edit self, sheet: Sheet, key: Key) {
  fields = sheet_fields(@book.game.terms, sheet.side)
  row = fields.find(sheet.field) else panic("the selected field isn't on the sheet")
  match key {
    :escape => {}
    :up => @select_field(sheet.side, row - 1)
    :enter if sheet.side == 0 and row == fields.size - 1 => @select_field(1, name_row)
    :down | :enter => @select_field(sheet.side, row + 1)
    else => @select_field(other(sheet.side), row)
  }
}

const name_row = 3

// Returns false if the text has to be put right first.
fn App.keep_field(edit self, sheet: Sheet) -> Bool {
  var game = copy @book.game
  text = sheet.draft.trim()
  match sheet.field {
    :overs => {
      game.terms.over_limit = if text.to_int() is some(number) {
        OverLimit.of(number)
      } else {
        none
      }

      if game.terms.revised is not none and game.terms != @book.game.terms {
        // The scorer may still leave the field, which goes back to what it was.
        @warn("The limit can't be changed once O, T or e r has been used.")
        return true
      }

      if game.terms.over_limit is none and not text.is_empty() {
        @warn("Type a number of overs from 1 up, or leave it blank for no limit.")
        return false
      }
    }
    :retire_at => {
      game.terms.retire_at = if text.to_int() is some(number) {
        RetiringScore.of(number)
      } else {
        none
      }

      if game.terms.retire_at is none and not text.is_empty() {
        @warn("Type a score from 1 to 999, or leave it blank for none.")
        return false
      }
    }
    :name => game.terms.teams[sheet.side].name = text
    :player(player) => game.terms.teams[sheet.side].players[player] = text
    :toss | :size => {}
  }

  @commit(game, change_to(sheet.field))
  true
}

table change_to(field: Field) -> Str {
  :overs     => "Changed the overs"
  :retire_at => "Changed the score to retire at"
  else       => "Changed a name"
}

fn App.swap_sides(edit self) {
  game = @book.game
  if game.batting_side() == 1 or not game.innings[0].entries().is_empty() {
    return @warn("The sides can't be swapped once play has begun.")
  }

  terms = Terms { ..game.terms, teams: [game.terms.teams[1], game.terms.teams[0]] }
  @commit(Game { terms, endings: game.endings }, "Swapped the sides")
}

fn App.add_player(edit self, side: Side) {
  var game = copy @book.game
  choosing.note_late_arrival(edit game.innings[side], game.side_size(side))
  game.terms.teams[side].players.push("")
  @commit(game, "Added a player")
}

fn App.drop_player(edit self, side: Side) {
  size = @book.game.side_size(side)
  if size == 2 { return @warn("A side needs at least two players.") }

  var game = copy @book.game
  game.terms.teams[side].players.truncate(size - 1)
  if not game.knows_every_player() { return @warn("The last player is already in the book.") }
  @commit(game, "Dropped a player")
}
