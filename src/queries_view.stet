// Says what's in doubt, and how to settle it.
part of view

fn query_lines(app: App, width: Size) -> List<Line> {
  if app.doubt() is some(doubt) {
    question = paragraph("? {doubt_text(app, doubt)}", queried, width)
    return question + hint_lines(settling_hints(app, doubt), width)
  }

  all = app.queries()
  (side, place) = all.first() else return []
  whose = if side == app.side { "" } else { " of {app.book.game.team_name(side)}'s innings" }
  count = all.size.with_noun("query", "queries")
  text = "? {count} to settle, from over {place.over + 1}{whose}. Press g to go there."
  paragraph(text, queried, width)
}

fn doubt_text(app: App, doubt: Doubt) -> Text {
  match doubt {
    :miscounted(balls) =>
      "Over {app.cursor.over + 1} has {balls.with_noun("legal ball", "legal balls")}."
    :already_out(batter) => "{batter_name(app, batter)} is batting here, but was already out."
    :after_the_win(surplus) if surplus.is_whole_ball => "The match was won before this ball."
    :after_the_win(_) => "The call won the match, but this ball has more on it."
    :out_of_turn(turn) => {
      (batter, due) = (batter_name(app, turn.taken_by), batter_name(app, turn.due))
      "Who came in? {batter} is batting here, but {due} was next in."
    }
    :wrong_batters => {
      pair = expected_pair(app) else return "The side was all out before this ball."
      (striker, partner) = (batter_name(app, pair.striker), batter_name(app, pair.non_striker))
      question = if app.cursor == app.innings().end() {
        "Who faces next?"
      } else {
        "Who faced this?"
      }

      "{question} The ball before leaves {striker} on strike, with {partner}."
    }
  }
}

fn expected_pair(app: App) -> Pair? {
  strike.expected_batters(app.innings(), app.cursor, app.book.game.side_size(app.side))
}

fn settling_hints(app: App, doubt: Doubt) -> List<Hint> {
  if doubt is :after_the_win(_) {
    return [hint("k", "keep: let everything after the winning run count")]
  }

  var hints = List<Hint>()
  if doubt is :miscounted(balls) {
    is_short = balls < balls_per_over
    hints.push(if is_short { hint("i", "insert a ball") } else { hint("←", "find the extra one") })
    hints.push(hint("k", "keep: the umpire miscounted"))
    if app.can_reopen_over() { hints.push(hint("f", "carry on with the over")) }
    return hints
  }

  if doubt is :out_of_turn(turn) {
    hints.push(hint("f", "fix: {batter_name(app, turn.due)} came in"))
  } else if app.cursor == app.innings().end() {
    outcome = expected_pair(app).map(pair => "{batter_name(app, pair.striker)} faces")
    hints.push(hint("f", "fix: {outcome else "the side is all out"}"))
  } else if expected_pair(app) is some(pair) {
    is_wicket = app.innings().entry_at(app.cursor)?.play.wicket is not none
    caution = if is_wicket { " (check who's out)" } else { "" }
    hints.push(hint("f", "fix: {batter_name(app, pair.striker)} faced, and follow on{caution}"))
  }

  if doubt is not :already_out(_) { hints.push(hint("k", "keep: the book is right")) }
  hints
}

fn target_query_lines(app: App, width: Size) -> List<Line> {
  doubt = target_doubt(app.book.game) else return []
  directions = if app.mode is :at_target { "" } else { " Press g to go there." }
  paragraph("? {doubt}{directions}", queried, width)
}

fn target_hints(app: App) -> List<Hint> {
  facts = app.book.game.facts() else panic("a target is only typed if there's a limit")
  [
    hint("k", "keep it"),
    hint("f", "take the worked one, {facts.worked_target()}"),
    hint("T", "type another"),
    hint("Esc", "back to play"),
  ]
}
