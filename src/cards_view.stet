// The batting card and the bowling figures, side by side.
part of view

// On a wider screen, the eye would lose its way along a row.
const widest_cards = 130

fn draw_cards(edit frame: Frame, app: App, card: Card, top: Int, height: Int) {
  width = min(frame.columns, widest_cards)
  batting_width = width * 11 / 20
  put_lines(edit frame, 0, top, batting_lines(app, card, batting_width, height))
  put_lines(
    edit frame,
    batting_width + 2,
    top,
    bowling_lines(app, card, width - batting_width - 3, height),
  )
}

fn batting_lines(app: App, card: Card, width: Int, height: Int) -> List<Line> {
  pair = app.batters()
  room = width - 1 - batting_columns.sum(column => column.width)
  longest = card.batting.map(row => tui.display_width(row.name)).max() else 0
  name_width = min(longest + 1, room * 9 / 20)
  var columns = copy batting_columns
  columns[0].width = max(room - name_width, 0)

  before = app.before else card
  rows = card.batting.map(
    row => card_line(row, before.batting, columns, name_width, batter_emphasis(pair, row.player))
  )
  focus = card.batting.find_where(row => pair?.striker == row.player) else rows.size
  var lines =
    [heading_line("Batting", batting_columns[1..], room)] + window(rows, focus, height - 2)
  extras_style = if before.extras == card.extras { plain } else { changed_figure }
  lines.push([run(" Extras ", muted), run(card.extras, extras_style)])
  lines.first_items(max(height, 0))
}

fn bowling_lines(app: App, card: Card, width: Int, height: Int) -> List<Line> {
  bowler = app.bowler()
  name_width = width - 1 - bowling_columns.sum(column => column.width)
  before = app.before else card
  rows = card.bowling.map(row => {
    emphasis: Emphasis = if bowler == row.player { :starred } else { :usual }
    card_line(row, before.bowling, bowling_columns, name_width, emphasis)
  })

  focus = card.bowling.find_where(row => bowler == row.player) else rows.size
  var lines =
    [heading_line("Bowling", bowling_columns, name_width)] + window(rows, focus, height - 1)
  if not card.falls.is_empty() and lines.size + 3 <= height {
    lines.extend([[], [run(" Fall of wickets", heading)]])
    for line in tui.wrap([run(card.falls)], max(width - 1, 1)) { lines.push([run(" ")] + line) }
  }

  lines.first_items(max(height, 0))
}

fn heading_line(title: Str, columns: [Column], name_width: Int) -> Line {
  titles = columns.map(column => column.title.pad_start(column.width))
  [run(" " + fit(title, name_width) + titles.join(""), heading)]
}

// The pair at the crease stand out, and the striker and the bowler also have a star.
type Emphasis = usual | active | starred

fn batter_emphasis(pair: Pair?, batter: Player) -> Emphasis {
  if pair?.striker == batter {
    :starred
  } else if pair?.non_striker == batter {
    :active
  } else {
    :usual
  }
}

// `earlier` is the same table before the latest correction.
fn card_line(
  row: Row,
  earlier: [Row],
  columns: [Column],
  name_width: Int,
  emphasis: Emphasis,
) -> Line {
  style = if emphasis is :usual { plain } else { strong }
  was = earlier.first_where(old_row => old_row.player == row.player)
  var line: Line = [
    run(if emphasis is :starred { "*" } else { " " }, key_style),
    run(fit(row.name, name_width - 1) + " ", style),
  ]
  for at, column in columns {
    cell = row.cells[at]
    is_changed = not (was is some(old_row) and old_row.cells[at] == cell)
    if column.title.is_empty() {
      line.push(run(fit(cell, column.width), if is_changed { changed_figure } else { muted }))
    } else {
      line.push(run(" ".repeat(max(column.width - cell.size, 0))))
      line.push(run(cell, if is_changed { changed_figure } else { style }))
    }
  }

  line
}
