// The overs, ball by ball, and a line about the ball that's selected.
part of view

const bowler_width = 12

fn over_lines(app: App, width: Size, height: Int) -> List<Line> {
  overs = app.innings().overs.size
  count = min(max(height - 2, 1), overs)
  first = max(min(app.cursor.over - count / 2, overs - count), 0)
  var lines: List<Line> = [[run("─".repeat(width), muted)]]
  for over in first..first + count { lines.push(over_line(app, over, width)) }
  lines.push(selection_line(app))
  lines.first_items(max(height, 0))
}

fn over_line(app: App, over: Size, width: Size) -> Line {
  innings = app.innings()
  entries = innings.overs[over].entries
  style = if over == app.cursor.over { strong } else { muted }
  runs = entries.sum(entry => entry.play.credit().total())
  bowler = bowler_name(app, strike.bowler_at(innings, Place { over, index: 0 }))
  label = " Over {"{over + 1}".pad_end(3)}{fit(bowler, bowler_width)}{"{runs}".pad_start(3)} │"

  places = List.filled_by(entries.size + 1, index => Place { over, index })
  in_doubt = queried_among(app.book.game, app.side, places)
  cells = places.map(place => ball_cell(app, place, in_doubt.has(place)))

  // An over that's too long for the screen scrolls sideways to the cursor.
  var first = 0
  if over == app.cursor.over {
    room = width - tui.display_width(label) - 1
    while first < app.cursor.index and tui.row_width(cells[first..app.cursor.index + 1]) > room {
      first += 1
    }
  }

  [run(label, style), run(if first > 0 { "…" } else { "" })] + cells[first..]
}

fn ball_cell(app: App, place: Place, is_queried: Bool) -> Run {
  is_selected = place == app.cursor
  entry = app.innings().entry_at(place)
  mark = entry?.play.mark() else ""
  if is_queried {
    return run(" {mark}? ", Style { ..queried, reverse: is_selected })
  }

  play = entry?.play else return if is_selected { run(" _ ", selection) } else { run("") }
  run(" {mark} ", Style { ..play_style(play), reverse: is_selected })
}

fn play_style(play: Play) -> Style {
  if play.wicket is not none { return alarm }
  if play.is_boundary(4) or play.is_boundary(6) { return heading }
  if play.kind is :hit { plain } else { Style { color: :magenta } }
}

fn bowler_name(app: App, player: Player?) -> Text {
  app.book.game.player_name(other(app.side), player else return "?")
}

fn batter_name(app: App, player: Player?) -> Text {
  app.book.game.player_name(app.side, player else return "nobody")
}

fn selection_line(app: App) -> Line {
  is_over = app.is_at_play() and app.book.game.finish(app.side) is not none
  if is_over and app.insertion() is none { return [] }
  if app.mode is :browsing and app.innings().entry_at(app.cursor)?.play.kind == :penalty {
    return [run(" {selection_name(app)}: ", key_style), run("penalty runs", strong)]
  }

  pair = app.batters() else return []
  [
    run(" {selection_name(app)}: ", if app.is_at_play() { muted } else { key_style }),
    run("{bowler_name(app, app.bowler())} to {batter_name(app, pair.striker)}", strong),
    run(", with {batter_name(app, pair.non_striker)} at the other end", muted),
  ]
}

fn selection_name(app: App) -> Text {
  if app.insertion() is not none { return "To insert" }
  place = app.cursor
  if app.innings().entry_at(place) is not none {
    return "Over {place.over + 1}, ball {place.index + 1}"
  }

  if app.is_at_play() { "Next" } else { "End of over {place.over + 1}" }
}
