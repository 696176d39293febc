// The foot of the screen: what has just happened, the question that's waiting, and its keys.
part of view

fn prompt_lines(app: App, card: Card, width: Size) -> List<Line> {
  match app.mode {
    :browsing => notice_lines(app, card, width)
      + target_query_lines(app, width)
      + query_lines(app, width)
      + hint_lines(browsing_hints(app), width)
    :at_target => target_query_lines(app, width) + hint_lines(target_hints(app), width)
    :keying(purpose, keypad) =>
      ask(purpose_text(purpose) + keypad.question(), keypad_hints(app, keypad), width)
    :placing(play) =>
      ask("You're looking back. Where does {play.mark()} go?", placing_hints(app), width)
    :picking(picker) => picker_lines(app, picker, width)
    :teams(sheet) => warning_lines(app, width) + hint_lines(team_hints(sheet), width)
    :help => hint_lines([hint("Any key", "back to the scorebook")], width)
    :ending => ask("How does the innings end?", ending_hints(app), width)
    :setting(setting, digits) =>
      warning_lines(app, width) + setting_lines(app, setting, digits, width)
    :refusing(reason) => paragraph(reason, alarm, width) + hint_lines([hint("Esc", "back")], width)
  }
}

// The cards highlight every change too, so a long list of them can be cut short.
const most_notice_lines = 4

fn warning_lines(app: App, width: Size) -> List<Line> {
  if app.notice.is_warning { paragraph(app.notice.text, alarm, width) } else { [] }
}

fn notice_lines(app: App, card: Card, width: Size) -> List<Line> {
  if app.notice.is_warning { return warning_lines(app, width) }
  before = app.before else return paragraph(app.notice.text, plain, width)
  phrases = changes(before, card)
  summary = if phrases.is_empty() { "No figure changed." } else { "Changed: {phrases.join("; ")}." }
  lines = paragraph("{app.notice.text} {summary}".trim(), changed, width)
  if lines.size <= most_notice_lines { return lines }
  lines[..most_notice_lines - 1] + paragraph("…and more, highlighted above.", changed, width)
}

fn browsing_hints(app: App) -> List<Hint> {
  if app.is_at_play() {
    return playing_hints(app) + [hint("←", "look back"), hint("u", "undo"), hint("?", "all keys")]
  }

  [
    hint("←→↑↓", "move"),
    hint("Enter", "amend"),
    hint("i/I", "insert before/after"),
    hint("d", "remove"),
    hint("u", "undo"),
    hint("Esc", "back to play"),
  ]
}

fn playing_hints(app: App) -> List<Hint> {
  penalty = hint("p", "penalty")
  if app.book.game.result() is not none {
    return [hint("Tab", "other innings"), penalty, hint("q", "quit")]
  }

  if app.book.game.finish(app.side) is not none {
    return [hint("e", "start the second innings"), penalty]
  }

  keypad_hints(app, :ready) + [hint("s", "swap ends"), hint("S/N", "batter"), hint("c", "bowler")]
}

fn ending_hints(app: App) -> List<Hint> {
  [
    hint("d", if app.side == 0 { "declared" } else { "drawn" }),
    hint("a", "all out: nobody else can bat"),
    hint("r", "rain"),
    hint("n", "no result: abandon the match"),
  ]
}

fn setting_lines(app: App, setting: Setting, digits: Str, width: Size) -> List<Line> {
  question = match setting {
    :overs if app.book.game.can_first_side_bat() => "How many overs for each side?"
    :overs => "How many overs for the chase?"
    :target => "What's the target?"
  }

  action = if setting is :target and digits.is_empty() { "use the worked target" } else { "set it" }
  ask("{question} {digits}_", [hint("0-9", "a number"), hint("Enter", action)], width)
}

table purpose_text(purpose: Purpose) -> Str {
  :amend     => "Amending. "
  :insert(_) => "Inserting. "
  else       => ""
}

fn placing_hints(app: App) -> List<Hint> {
  var hints: List<Hint> = [
    hint("i", "insert it here"),
    hint("n", "it's the next ball of the match"),
  ]
  if app.innings().entry_at(app.cursor) is not none {
    hints.insert(0, hint("Enter", "amend this ball"))
  }

  hints
}

fn paragraph(text: Str, style: Style, width: Size) -> List<Line> {
  if text.is_empty() { return [] }
  tui.wrap([run(text, style)], max(width - 2, 1)).map(line => [run(" ")] + line)
}

// Until the scorer says where a ball goes, it isn't known who is batting.
fn keypad_hints(app: App, keypad: Keypad) -> List<Hint> {
  if app.mode is :keying(:undecided, _) { return keypad.hints("striker", "non-striker") }
  pair = app.batters()
  keypad.hints(
    "striker, {batter_name(app, pair?.striker)}",
    "non-striker, {batter_name(app, pair?.non_striker)}",
  )
}

fn ask(question: Str, hints: [Hint], width: Size, selected: Size? = none) -> List<Line> {
  bar: Line = [run(fit(" {question}", width), Style { color: :cyan, reverse: true, bold: true })]
  [bar] + hint_lines(hints + [hint("Esc", "cancel")], width, selected)
}

// Fills as many lines as it takes, and never splits a hint between two.
fn hint_lines(hints: [Hint], width: Size, selected: Size? = none) -> List<Line> {
  var lines = List<Line>(), line: Line = []
  for at, item in hints {
    runs = [
      run(" {item.key} ", key_style),
      run(item.meaning, if selected == at { selection } else { plain }),
    ]
    if not line.is_empty() and tui.row_width(line) + tui.row_width(runs) > width {
      lines.push(replace(edit line, []))
    }

    line.extend(runs)
    line.push(run(" "))
  }

  lines + [line]
}

fn picker_lines(app: App, picker: Picker, width: Size) -> List<Line> {
  side = app.side_picked_from(picker.pick)
  var hints = app.candidates(picker.pick)
    .map(player => hint("{letter(player) else ' '}", app.book.game.player_name(side, player)))
  if picker.pick is :fielder(_, _) and picker.selected is none {
    hints.push(hint("Enter", "substitute or not known"))
  }

  ask(picker.pick.question(), hints, width, picker.selected)
}
