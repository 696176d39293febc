// The figures of an innings in words, for the screen and the saved scorecard, and what a
// correction changed in them.
import extra/tui
import ./ball { Player }
import ./figures { Batting, Exit, Extras, balls_bowled, maidens }
import ./game { Game, Side, other }
import ./queries { queried_places }
import ./record { overs_text }

// `noun` names the figure in a list of changes.
pub data Column { title: Text, noun: Text, width: Size }

// The first cell of a batter's row says how they were out, and takes whatever room there is.
pub const batting_columns: List<Column> = [
  Column { title: "", noun: "", width: 0 },
  Column { title: "R", noun: "runs", width: 4 },
  Column { title: "B", noun: "balls", width: 4 },
  Column { title: "4s", noun: "fours", width: 3 },
  Column { title: "6s", noun: "sixes", width: 3 },
]

pub const bowling_columns: List<Column> = [
  Column { title: "O", noun: "overs", width: 5 },
  Column { title: "M", noun: "maidens", width: 3 },
  Column { title: "R", noun: "conceded", width: 4 },
  Column { title: "W", noun: "wickets", width: 3 },
  Column { title: "wd", noun: "wides", width: 3 },
  Column { title: "nb", noun: "no-balls", width: 3 },
]

pub data Row { player: Player, name: Text, cells: List<Text> }

pub data Target { runs: i128, is_revised: Bool }

pub fn Target.of(game: Game) -> Target? {
  if not game.has_target() { return none }
  Target { runs: game.target(), is_revised: game.is_target_revised() }
}

pub data Card {
  batting: List<Row>,
  bowling: List<Row>,
  extras: Text,
  score: Text,
  overs: Text,
  falls: Text,
  target: Target?,
}

pub fn Card.of(game: Game, side: Side) -> Card {
  innings = game.innings[side]
  var figures = game.figures(side)

  // A batter is on the card from the moment of walking in.
  if game.batters_in(side) is some(pair) {
    for batter in [pair.striker, pair.non_striker] {
      edit line = figures.batting.get_or_insert(batter, Batting {})
      if line.exit?.wicket.how == :retired { line.exit = none }
    }
  }

  batting = figures.batting.map((player, line) => Row {
    player,
    name: game.player_name(side, player),
    cells: [
      how_out(game, side, line.exit),
      "{line.runs}",
      "{line.balls}",
      "{line.fours}",
      "{line.sixes}",
    ],
  })

  bowling = figures.bowling.map((player, line) => Row {
    player,
    name: game.player_name(other(side), player),
    cells: [
      overs_text(balls_bowled(innings, player)),
      "{maidens(innings, player)}",
      "{line.runs}",
      "{line.wickets}",
      "{line.wides}",
      "{line.no_balls}",
    ],
  })

  var falls = List<Text>()
  for index, fall in figures.falls { falls.push("{index + 1}-{fall.total}") }

  cut_short = match game.endings[side] {
    some(:called_off) if side == 0 => " dec"
    some(:rain) => " rain"
    else => ""
  }

  Card {
    batting,
    bowling,
    extras: extras_text(figures.extras),
    score: "{figures.total}-{figures.falls.size}{cut_short}",
    overs: innings.overs_text(),
    falls: falls.join(" "),
    target: Target.of(game),
  }
}

fn extras_text(extras: Extras) -> Text {
  kinds = [
    ("b", extras.byes),
    ("lb", extras.leg_byes),
    ("wd", extras.wides),
    ("nb", extras.no_balls),
    ("pen", extras.penalties),
  ]
  parts = kinds.filter(kind => kind.1 > 0).map(kind => "{kind.0} {kind.1}")
  if parts.is_empty() { "0" } else { "{extras.total()} ({parts.join(", ")})" }
}

fn how_out(game: Game, side: Side, exit: Exit?) -> Text {
  Exit { wicket, bowler } = exit else return "not out"
  by = "b {game.player_name(other(side), bowler)}"
  fielder = wicket.fielder.map(player => game.player_name(other(side), player)) else "?"
  match wicket.how {
    :bowled => by
    :caught => if wicket.fielder == bowler { "c & {by}" } else { "c {fielder} {by}" }
    :stumped => "st {fielder} {by}"
    else => if wicket.how.is_bowlers { "{wicket.how.title} {by}" } else { wicket.how.title }
  }
}

// Returns a phrase for each player or total that differs, such as "Ann runs 12→8, fours 2→1".
pub fn changes(before: Card, after: Card) -> List<Text> {
  // The target comes first, since a long list is cut short and no card would show it.
  var phrases = List<Text>()
  if target_change(before.target, after.target) is some(phrase) { phrases.push(phrase) }
  phrases += changed_rows(batting_columns, before.batting, after.batting)
  phrases += changed_rows(bowling_columns, before.bowling, after.bowling)
  if before.extras != after.extras { phrases.push("Extras {before.extras}→{after.extras}") }
  if before.score != after.score { phrases.push("Total {before.score}→{after.score}") }
  if before.overs != after.overs { phrases.push("Overs {before.overs}→{after.overs}") }
  if before.falls != after.falls { phrases.push("Fall of wickets") }
  phrases
}

// A target that only follows the first side's total isn't worth a mention.
pub fn target_change(before: Target?, after: Target?) -> Text? {
  (was, now) = (try before, try after)
  if was.runs == now.runs or not (was.is_revised or now.is_revised) { return none }
  "Target {was.runs}→{now.runs}"
}

// Says what has changed under a typed target, if anything has.
pub fn target_doubt(game: Game) -> Text? {
  if not game.is_target_queried() { return none }
  (was, now) = ((try game.typed_target()).facts, try game.facts())
  figures: [(Side, Str, i128, i128); 3] = [
    (0, "total has", was.first_total, now.first_total),
    (0, "balls have", was.balls[0], now.balls[0]),
    (1, "balls have", was.balls[1], now.balls[1]),
  ]
  var phrases = List<Text>()
  for (side, figure, from, to) in figures {
    if from != to {
      phrases.push("{game.team_name(side)}'s {figure} gone from {from} to {to}")
    }
  }

  "Is the target still {game.target()}? {phrases.join(", and ")}."
}

fn changed_rows(columns: [Column], before: [Row], after: [Row]) -> List<Text> {
  var phrases = List<Text>()
  for row in after {
    was = before.first_where(old_row => old_row.player == row.player) else {
      phrases.push("{row.name} added")
      continue
    }

    var parts = List<Text>()
    for at, column in columns {
      if was.cells[at] != row.cells[at] {
        parts.push("{column.noun} {was.cells[at]}→{row.cells[at]}".trim())
      }
    }

    if not parts.is_empty() { phrases.push("{row.name} {parts.join(", ")}") }
  }

  for row in before {
    if not after.any(new_row => new_row.player == row.player) { phrases.push("{row.name} removed") }
  }

  phrases
}

// Returns the text in exactly this many columns.
pub fn fit(text: Str, width: Int) -> Text {
  shown = tui.truncate(text, max(width, 0))
  shown + " ".repeat(max(width - tui.display_width(shown), 0))
}

// Returns the scorecard of the whole match, to print or pin up.
pub fn scorecard(game: Game) -> Text {
  var text = "{game.team_name(0)} v {game.team_name(1)}\n{game.result() else "In progress"}\n"
  if revised_target_line(game) is some(line) { text.add("{line}\n") }
  if target_doubt(game) is some(doubt) { text.add("Provisional: {doubt}\n") }
  for side in 0..=game.batting_side() {
    if game.has_card(side) {
      text.add("\n" + innings_text(game, side))
    } else if game.total(side) > 0 {
      runs = game.total(side).with_noun("penalty run", "penalty runs")
      text.add("\n{game.team_name(side)} didn't bat, but had {runs}\n")
    }

    unsettled = queried_places(game, side).size
    if unsettled > 0 {
      text.add("\nProvisional: {unsettled.with_noun("query", "queries")} to settle\n")
    }
  }

  text
}

fn revised_target_line(game: Game) -> Text? {
  target = try Target.of(game)
  if not target.is_revised { return none }
  facts = try game.facts()
  overs = [0, 1].map(side => "{game.team_name(side)} {overs_text(facts.balls[side])}")
  source = if game.typed_target() is none { "worked out" } else { "typed" }
  "Target {target.runs}, {source}. Overs: {overs.join(", ")}"
}

fn innings_text(game: Game, side: Side) -> Text {
  card = Card.of(game, side)
  names = (card.batting + card.bowling).map(row => tui.display_width(row.name))
  name_width = max(names.max() else 0, "Bowling".size) + 2
  how_width = card.batting.map(row => tui.display_width(row.cells[0])).max() else 0

  var lines: List<Text> = ["{game.team_name(side)} {card.score} (overs {card.overs})", ""]
  titles = batting_columns.map(column => column.title)
  lines.push(fit("Batting", name_width + how_width) + aligned(batting_columns[1..], titles[1..]))
  for row in card.batting {
    lines.push(
      fit(row.name, name_width)
        + fit(row.cells[0], how_width)
        + aligned(batting_columns[1..], row.cells[1..])
    )
  }

  lines.push(fit("Extras", name_width) + card.extras)
  if not card.falls.is_empty() { lines.push("Fall of wickets: {card.falls}") }

  lines.push("")
  lines.push(
    fit("Bowling", name_width)
      + aligned(bowling_columns, bowling_columns.map(column => column.title))
  )
  for row in card.bowling {
    lines.push(fit(row.name, name_width) + aligned(bowling_columns, row.cells))
  }

  lines.join("\n") + "\n"
}

fn aligned(columns: [Column], cells: [Text]) -> Text {
  var text = ""
  for at, column in columns { text.add(" " + cells[at].pad_start(column.width)) }
  text
}
