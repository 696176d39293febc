// The batting and bowling figures, which are rebuilt from the record after every change.
import ./ball { Player, Wicket }
import ./record { Entry, Innings, Over, balls_per_over }

pub data Exit { wicket: Wicket, bowler: Player }

pub data Batting {
  runs: Int = 0,
  balls: Int = 0,
  fours: Int = 0,
  sixes: Int = 0,
  exit: Exit? = none,
}

// Wides and no-balls are counted in runs.
pub data Bowling { runs: Int = 0, wickets: Int = 0, wides: Int = 0, no_balls: Int = 0 }

pub data Extras {
  byes: Int = 0,
  leg_byes: Int = 0,
  wides: Int = 0,
  no_balls: Int = 0,
  penalties: Int = 0,
}

pub fn Extras.total(self) -> Int { @byes + @leg_byes + @wides + @no_balls + @penalties }

pub data Fall { total: Int, batter: Player }

// The batters and bowlers are in the order that they first appeared.
pub data Figures {
  total: Int = 0,
  batting: Map<Player, Batting> = Map(),
  bowling: Map<Player, Bowling> = Map(),
  extras: Extras = Extras {},
  falls: List<Fall> = [],
}

pub fn Figures.of(entries: [Entry]) -> Figures {
  var figures = Figures {}
  for entry in entries { figures.add(entry) }
  figures
}

fn Figures.add(edit self, entry: Entry) {
  credit = entry.play.credit()
  @total += credit.total()
  @extras.byes += credit.byes
  @extras.leg_byes += credit.leg_byes
  @extras.wides += credit.wides
  @extras.no_balls += credit.no_balls
  @extras.penalties += credit.penalties

  credit_batters(edit @batting, entry)
  credit_bowler(edit @bowling, entry)
  if entry.play.is_dismissal() and entry.departed() is some(batter) {
    @falls.push(Fall { total: @total, batter })
  }
}

fn credit_batters(edit batting: Map<Player, Batting>, entry: Entry) {
  play = entry.play
  edit striker = batting.get_or_insert(entry.batters.striker, Batting {})
  striker.runs += play.credit().batter
  if play.kind.is_faced { striker.balls += 1 }
  if play.is_boundary(4) { striker.fours += 1 }
  if play.is_boundary(6) { striker.sixes += 1 }

  for batter in [entry.batters.striker, entry.batters.non_striker] {
    edit line = batting.get_or_insert(batter, Batting {})
    if play.wicket is some(wicket) and entry.departed() == batter {
      line.exit = Exit { wicket, bowler: entry.bowler }
    } else if line.exit?.wicket.how == :retired {
      line.exit = none  // The batter has come back.
    }
  }
}

fn credit_bowler(edit bowling: Map<Player, Bowling>, entry: Entry) {
  if not entry.play.kind.is_delivery { return }
  credit = entry.play.credit()
  edit line = bowling.get_or_insert(entry.bowler, Bowling {})
  line.runs += credit.against_bowler()
  line.wides += credit.wides
  line.no_balls += credit.no_balls
  if entry.play.is_bowlers_wicket() { line.wickets += 1 }
}

fn is_whole_over_by(over: Over, bowler: Player) -> Bool {
  deliveries = over.entries.filter(entry => entry.play.kind.is_delivery)
  over.is_complete() and not deliveries.is_empty() and deliveries.all(it => it.bowler == bowler)
}

// An over that the umpire miscounted is still one over.
pub fn balls_bowled(innings: Innings, bowler: Player) -> Int {
  innings.overs.sum(over => if is_whole_over_by(over, bowler) {
    balls_per_over
  } else {
    over.entries.count(entry => entry.bowler == bowler and entry.play.kind.is_legal)
  })
}

pub fn maidens(innings: Innings, bowler: Player) -> Int {
  innings.overs.count(
    over => is_whole_over_by(over, bowler)
      and over.entries.all(entry => entry.play.credit().against_bowler() == 0)
  )
}
