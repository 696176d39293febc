// The batting card and the bowling figures, side by side.
part of view

// On a wider screen, the eye would lose its way along a row.
const widest_cards = 130

fn draw_cards(edit frame: Frame, app: App, card: Card, top: Int, height: Int) {
  width = min(frame.columns, widest_cards)
  batting_width = width * 11 / 20
  put_lines(edit frame, 0, top, batting_lines(app, card, batting_width, height))
  put_lines(
    edit frame,
    batting_width + 2,
    top,
    bowling_lines(app, card, width - batting_width - 3, height),
  )
}

fn batting_lines(app: App, card: Card, width: Int, height: Int) -> List<Line> {
  pair = app.batters()
  room = width - 1 - batting_columns.sum(column => column.width)
  longest = card.batting.map(row => tui.display_width(row.name)).max() else 0
  name_width = min(longest + 1, room * 9 / 20)
  var columns = copy batting_columns
  columns[0].width = max(room - name_width, 0)

  rows = card.batting.map(
    row => card_line(
      row,
      columns,
      name_width,
      is_active: pair is some(batters) and batters.has(row.player),
      is_marked: pair?.striker == row.player,
    )
  )
  focus = card.batting.find_where(row => pair?.striker == row.player) else rows.size
  var lines =
    [heading_line("Batting", batting_columns[1..], room)] + window(rows, focus, height - 2)
  lines.push([run(" Extras ", muted), run(card.extras)])
  lines.first_items(max(height, 0))
}

fn bowling_lines(app: App, card: Card, width: Int, height: Int) -> List<Line> {
  bowler = strike.bowler_at(app.innings(), app.cursor)
  name_width = width - 1 - bowling_columns.sum(column => column.width)
  rows = card.bowling.map(
    row => card_line(
      row,
      bowling_columns,
      name_width,
      is_active: bowler == row.player,
      is_marked: bowler == row.player,
    )
  )
  focus = card.bowling.find_where(row => bowler == row.player) else rows.size
  var lines =
    [heading_line("Bowling", bowling_columns, name_width)] + window(rows, focus, height - 1)
  if not card.falls.is_empty() and lines.size + 3 <= height {
    lines.extend([[], [run(" Fall of wickets", heading)]])
    for line in tui.wrap([run(card.falls)], max(width - 1, 1)) { lines.push([run(" ")] + line) }
  }

  lines.first_items(max(height, 0))
}

fn heading_line(title: Str, columns: [Column], name_width: Int) -> Line {
  titles = columns.map(column => column.title.pad_start(column.width))
  [run(" " + fit(title, name_width) + titles.join(""), heading)]
}

fn card_line(
  row: Row,
  columns: [Column],
  name_width: Int,
  is_active: Bool,
  is_marked: Bool,
) -> Line {
  style = if is_active { strong } else { plain }
  var line: Line = [
    run(if is_marked { "*" } else { " " }, key_style),
    run(fit(row.name, name_width - 1) + " ", style),
  ]
  for at, column in columns {
    cell = row.cells[at]
    is_number = not column.title.is_empty()
    line.push(
      if is_number {
        run(cell.pad_start(column.width), style)
      } else {
        run(fit(cell, column.width), muted)
      }
    )
  }

  line
}
