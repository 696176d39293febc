// The page that lists every key.
part of view

const ball_keys: List<Hint> = [
  hint(". 1-9", "a dot ball, or runs"),
  hint("a4", "four, all run"),
  hint("w. w1", "a wide, and any more runs"),
  hint("n. n4", "a no-ball, and runs hit"),
  hint("nb2 nl2", "no-ball and byes, leg byes"),
  hint("b1 l1", "byes, leg byes"),
  hint("xb xl", "bowled, lbw"),
  hint("xc xs", "caught, stumped: then who by"),
  hint("xrs xrn", "striker, non-striker run out"),
  hint("x2rs", "run out after two runs"),
  hint("wxs", "stumped off a wide"),
  hint("r", "retired, or out backing up"),
  hint("p5", "five penalty runs"),
  hint("", ""),
  hint("s", "swap the batters' ends"),
  hint("S N", "choose striker, non-striker"),
  hint("c", "choose this over's bowler"),
  hint("C", "change bowler in mid-over"),
  hint("o", "the umpire calls over here"),
  hint("e", "end the innings"),
  hint("er en", "rain ends it, match abandoned"),
]

const correcting_keys: List<Hint> = [
  hint("← → ↑ ↓", "move by balls and overs"),
  hint("PgUp", "five overs back, PgDn on"),
  hint("Tab", "the other innings"),
  hint("Esc", "back to play"),
  hint("Enter", "amend: key the ball again"),
  hint("i I", "insert a ball before, after"),
  hint("d", "remove a ball or empty over"),
  hint("u U", "undo, redo"),
  hint("", ""),
  hint("g", "go to the next query"),
  hint("f", "fix it to follow on"),
  hint("k", "keep it as it's recorded"),
  hint("", ""),
  hint("t", "teams, toss, overs, retire at"),
  hint("O", "cut the overs, or add back"),
  hint("T", "type a target for the chase"),
  hint("T Enter", "back to the worked target"),
  hint("q", "quit: it's all saved"),
  hint("", ""),
  hint("", "s, S, N, c, C and o also"),
  hint("", "work on an earlier ball."),
]

fn draw_help(edit frame: Frame, height: Int) {
  frame.put(0, 0, fit(fit(" Scoring", 40) + " Correcting", frame.columns), banner)
  for column, keys in [ball_keys, correcting_keys] {
    lines = keys.map(item => help_line(item))
    put_lines(edit frame, column * 40, 2, lines.first_items(max(height - 2, 0)))
  }
}

fn help_line(item: Hint) -> Line { [run(" " + fit(item.key, 9), key_style), run(item.meaning)] }
