// The foot of the screen: what has just happened, the question that's waiting, and its keys.
part of view

fn prompt_lines(app: App, width: Size) -> List<Line> {
  notice = paragraph(app.notice.text, if app.notice.is_warning { alarm } else { plain }, width)
  notice + match app.mode {
    :browsing =>
      hint_lines(keypad_hints(app, :ready) + [hint("u", "undo"), hint("q", "quit")], width)
    :keying(keypad) => ask(keypad.question(), keypad_hints(app, keypad), width)
    :picking(picker) => picker_lines(app, picker, width)
  }
}

fn paragraph(text: Str, style: Style, width: Size) -> List<Line> {
  if text.is_empty() { return [] }
  tui.wrap([run(text, style)], max(width - 2, 1)).map(line => [run(" ")] + line)
}

fn keypad_hints(app: App, keypad: Keypad) -> List<Hint> {
  pair = app.batters()
  keypad.hints(batter_name(app, pair?.striker), batter_name(app, pair?.non_striker))
}

fn ask(question: Str, hints: [Hint], width: Size, selected: Size? = none) -> List<Line> {
  bar: Line = [run(fit(" {question}", width), Style { color: :cyan, reverse: true, bold: true })]
  [bar] + hint_lines(hints + [hint("Esc", "cancel")], width, selected)
}

// Fills as many lines as it takes, and never splits a hint between two.
fn hint_lines(hints: [Hint], width: Size, selected: Size? = none) -> List<Line> {
  var lines = List<Line>(), line: Line = []
  for at, item in hints {
    runs = [
      run(" {item.key} ", key_style),
      run(item.meaning, if selected == at { selection } else { plain }),
    ]
    if not line.is_empty() and tui.row_width(line) + tui.row_width(runs) > width {
      lines.push(replace(edit line, []))
    }

    line.extend(runs)
    line.push(run(" "))
  }

  lines + [line]
}

fn picker_lines(app: App, picker: Picker, width: Size) -> List<Line> {
  side = app.side_picked_from(picker.pick)
  var hints = app.candidates(picker.pick)
    .map(player => hint("{letter(player) else ' '}", app.book.game.player_name(side, player)))
  if picker.pick is :fielder(_) and picker.selected is none {
    hints.push(hint("Enter", "substitute or not known"))
  }

  ask(picker.pick.question(), hints, width, picker.selected)
}
