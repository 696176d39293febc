// The screen: the score, the two cards, the overs, and what the next key will do.
import extra/tui { Frame, Run, Style }
import ./app { App, Field, Picker, Purpose, Setting, Sheet, field_text, letter, sheet_fields }
import ./ball { Play, Player }
import ./card { Card, Column, Row, batting_columns, bowling_columns, changes, fit, target_doubt }
import ./game { Side, other }
import ./keypad { Hint, Keypad, hint }
import ./queries { Doubt, queried_among }
import ./record { Pair, Place, balls_per_over }
import ./strike

part cards_view, help_view, overs_view, prompt_view, queries_view, teams_view

type Line = List<Run>

const plain = Style {}
const strong = Style { bold: true }
const muted = Style { dim: true }
const heading = Style { color: :green, bold: true }
const banner = Style { color: :green, reverse: true, bold: true }
const key_style = Style { color: :cyan, bold: true }
const selection = Style { reverse: true, bold: true }
const changed = Style { color: :yellow }
const changed_figure = Style { color: :yellow, reverse: true }
const queried = Style { color: :yellow, bold: true }
const alarm = Style { color: :red, bold: true }

fn run(text: Str, style: Style = plain) -> Run { Run { text, style } }

// `trouble` says what couldn't be saved, if anything.
//
// The prompt gets all the rows that it needs, and then the overs get what the cards don't.
pub fn draw(edit frame: Frame, app: App, trouble: Str = "") {
  (width, height) = (frame.columns, frame.rows)
  card = Card.of(app.book.game, app.side)
  prompt =
    paragraph(trouble, Style { ..alarm, reverse: true }, width) + prompt_lines(app, card, width)
  put_lines(edit frame, 0, height - prompt.size, prompt)
  if app.mode is :help { return draw_help(edit frame, height - prompt.size) }
  if app.mode is :teams(sheet) {
    return draw_teams(edit frame, app, sheet, height - prompt.size)
  }

  room = height - prompt.size - 2
  card_height = min(max(card.batting.size + 2, 13), room - 3)

  put_lines(edit frame, 0, 0, score_lines(app, card, width))
  if app.book.game.has_card(app.side) { draw_cards(edit frame, app, card, 2, card_height) }
  put_lines(edit frame, 0, 2 + card_height, over_lines(app, width, room - card_height))
}

fn put_lines(edit frame: Frame, column: Int, row: Int, lines: [Line]) {
  for at, line in lines { frame.put_row(column, row + at, line) }
}

// Returns at most `height` of the lines, including the one at `focus`.
fn window(lines: [Line], focus: Int, height: Int) -> List<Line> {
  if height <= 0 { return [] }
  start = max(min(focus - height / 2, lines.size - height), 0)
  lines[start..].first_items(height)
}

fn score_lines(app: App, card: Card, width: Size) -> List<Line> {
  game = app.book.game
  limit = game.overs_given(app.side).map(overs => " of {overs}") else ""
  score = " {game.team_name(app.side)}  {card.score}   overs {card.overs}{limit}{target_note(app)}"
  opponents = "  v {game.team_name(other(app.side))} "
  gap = max(width - tui.display_width(score + opponents), 0)
  [
    [run(score + " ".repeat(gap) + opponents, banner)],
    [run(" {situation(app, width - 1)}", strong)],
  ]
}

fn target_note(app: App) -> Text {
  game = app.book.game
  if app.side == 0 { return "" }
  if game.typed_target() is some(typed) {
    return "   typed target {typed.runs}{if game.is_target_queried() { "?" } else { "" }}"
  }

  if game.is_target_revised() { "   target {game.target()}" } else { "" }
}

fn situation(app: App, width: Int) -> Text {
  game = app.book.game
  if game.result() is some(result) { return result }
  if game.batting_side() == 0 {
    return match game.finish(0) {
      none => ""
      some(:all_out) => "All out"
      else => "The overs are up"
    }
  }

  needed = game.target() - game.total(1)
  var text = " need {needed} to win"
  if game.overs_given(1) is some(limit) {
    balls = i128(limit) * balls_per_over - game.innings[1].balls_on_card()
    text.add(if balls == 1 { " from the last ball" } else { " from {balls} balls" })
    if (needed * balls_per_over * 100).div_round(balls, :half_up) is some(rate) {
      text.add(" at {rate / 100}.{Int(rate % 100).zero_pad(2)} an over")
    }
  }

  if game.par() is some(par) { text.add(", par {par}") }

  // A long name gives way to the figures.
  tui.truncate(game.team_name(1), max(width - text.size, 0)) + text
}
