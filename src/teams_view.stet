// The two team sheets, side by side.
part of view

fn draw_teams(edit frame: Frame, app: App, sheet: Sheet, height: Int) {
  width = min(frame.columns, widest_cards) / 2
  frame.put(0, 0, fit(" The teams", frame.columns), banner)
  for side in 0..=1 {
    fields = sheet_fields(app.book.game.terms, side)
    lines = fields.map(field => field_line(app, sheet, side, field, width))
    focus = fields.find(sheet.field) else fields.size
    put_lines(edit frame, side * width, 2, window(lines, focus, height - 2))
  }
}

fn field_line(app: App, sheet: Sheet, side: Side, field: Field, width: Int) -> Line {
  game = app.book.game
  is_shared = field is :overs | :retire_at | :toss
  if is_shared and side == 1 { return [] }

  // The second text is what stands in for a field that's blank.
  (label, blank): (Text, Text) = match field {
    :overs => ("Overs", "no limit")
    :retire_at => ("Retire at", "none")
    :toss => ("Bats first", game.team_name(0))
    :name => ("Team", game.team_name(side))
    :size => ("Players", "{game.side_size(side)}")
    :player(player) => ("{letter(player) else ' '}", game.player_name(side, player))
  }

  is_selected = sheet.field == field and (sheet.side == side or is_shared)
  stored = field_text(game.terms, side, field)
  text = if is_selected and stored is not none { "{sheet.draft}_" } else { stored else blank }
  style = if is_selected { selection } else if text.is_empty() { muted } else { plain }
  [
    run("{label.pad_start(11)} ", heading),
    run(fit(if text.is_empty() { blank } else { text }, width - 13), style),
  ]
}

fn team_hints(sheet: Sheet) -> List<Hint> {
  action = match sheet.field {
    :overs => hint("0-9", "overs a side, or blank for no limit")
    :retire_at => hint("0-9", "a batter's runs, or blank for none")
    :toss => hint("Space", "swap the sides")
    :size => hint("+ -", "add or drop the last player")
    :name | :player(_) => hint("Type", "a name, now or later")
  }

  [action, hint("Enter ←→↑↓", "move"), hint("Esc", "to the scorebook")]
}
