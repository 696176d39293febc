// The batting and bowling figures, which are rebuilt from the record after every change.
import ./ball { Player, Wicket }
import ./laws
import ./record { Entry, Innings, Over, balls_per_over }

pub data Exit { wicket: Wicket, bowler: Player }

pub data Batting {
  runs: Int = 0,
  balls: Int = 0,
  fours: Int = 0,
  sixes: Int = 0,
  exit: Exit? = none,
}

// Wides and no-balls are counted in runs.
pub data Bowling { runs: Int = 0, wickets: Int = 0, wides: Int = 0, no_balls: Int = 0 }

pub data Extras {
  byes: Int = 0,
  leg_byes: Int = 0,
  wides: Int = 0,
  no_balls: Int = 0,
  penalties: Int = 0,
}

pub fn Extras.total(self) -> Int { @byes + @leg_byes + @wides + @no_balls + @penalties }

pub data Fall { total: Int, batter: Player }

// The batters and bowlers are in the order that they first appeared.
pub data Figures {
  total: Int = 0,
  batting: Map<Player, Batting> = Map(),
  bowling: Map<Player, Bowling> = Map(),
  extras: Extras = Extras {},
  falls: List<Fall> = [],
}

pub fn Figures.of(entries: [Entry]) -> Figures {
  // The total has every run, and each is on the batting card once.
  claim result.total == entries.sum(item => laws.runs_scored(item.play))
  claim result.total == batters_runs(result.batting) + extras_runs(result.extras)
  claim result.extras.byes == entries.sum(item => laws.byes(item.play))
  claim result.extras.leg_byes == entries.sum(item => laws.leg_byes(item.play))
  claim result.extras.wides == entries.sum(item => laws.wides(item.play))
  claim result.extras.no_balls == entries.sum(item => laws.no_balls(item.play))

  // The score shows a wicket for each fall.
  claim result.falls.size == entries.count(item => laws.is_wicket(item.play))

  // Each player gets exactly what the Laws give them.
  claim every player: Player {
    faced_by(result.batting, player) == entries.count(item => laws.is_faced_by(player, item))
  }

  claim every player: Player {
    runs_of(result.batting, player) == entries.sum(item => laws.runs_to(player, item))
  }

  claim every player: Player {
    conceded_by(result.bowling, player) == entries.sum(item => laws.runs_against(player, item))
  }

  claim every player: Player {
    wickets_of(result.bowling, player) == entries.count(item => laws.is_wicket_to(player, item))
  }

  // Whatever those rules say, no bowler pays for a bye, a leg bye or a penalty.
  claim bowlers_runs(result.bowling)
    == result.total - result.extras.byes - result.extras.leg_byes - result.extras.penalties

  var figures = Figures {}
  for at, entry in entries {
    invariant figures.total == entries[..at].sum(item => laws.runs_scored(item.play))
    invariant figures.total == batters_runs(figures.batting) + extras_runs(figures.extras)
    invariant figures.extras.byes == entries[..at].sum(item => laws.byes(item.play))
    invariant figures.extras.leg_byes == entries[..at].sum(item => laws.leg_byes(item.play))
    invariant figures.extras.wides == entries[..at].sum(item => laws.wides(item.play))
    invariant figures.extras.no_balls == entries[..at].sum(item => laws.no_balls(item.play))
    invariant figures.falls.size == entries[..at].count(item => laws.is_wicket(item.play))
    invariant every player: Player {
      faced_by(figures.batting, player)
        == entries[..at].count(item => laws.is_faced_by(player, item))
    }

    invariant every player: Player {
      runs_of(figures.batting, player) == entries[..at].sum(item => laws.runs_to(player, item))
    }

    invariant every player: Player {
      conceded_by(figures.bowling, player)
        == entries[..at].sum(item => laws.runs_against(player, item))
    }

    invariant every player: Player {
      wickets_of(figures.bowling, player)
        == entries[..at].count(item => laws.is_wicket_to(player, item))
    }

    invariant bowlers_runs(figures.bowling)
      == figures.total - figures.extras.byes - figures.extras.leg_byes - figures.extras.penalties

    figures.add(entry)
  }

  figures
}

pub spec fn runs_of(batting: Map<Player, Batting>, player: Player) -> Int {
  batting.get(player)?.runs else 0
}

pub spec fn faced_by(batting: Map<Player, Batting>, player: Player) -> Int {
  batting.get(player)?.balls else 0
}

pub spec fn conceded_by(bowling: Map<Player, Bowling>, player: Player) -> Int {
  bowling.get(player)?.runs else 0
}

pub spec fn wickets_of(bowling: Map<Player, Bowling>, player: Player) -> Int {
  bowling.get(player)?.wickets else 0
}

spec fn batters_runs(batting: Map<Player, Batting>) -> Int {
  batting.values().sum(line => line.runs)
}

spec fn bowlers_runs(bowling: Map<Player, Bowling>) -> Int {
  bowling.values().sum(line => line.runs)
}

spec fn extras_runs(extras: Extras) -> Int {
  extras.byes + extras.leg_byes + extras.wides + extras.no_balls + extras.penalties
}

fn Figures.add(edit self, entry: Entry) {
  // Penalty runs change no player's line and no fall of a wicket, and add none.
  claim if entry.play.kind is :penalty {
    identical(@batting, old @batting) and identical(@bowling, old @bowling) and @falls == old @falls
  }

  credit = entry.play.credit()
  @total += credit.total()
  @extras.byes += credit.byes
  @extras.leg_byes += credit.leg_byes
  @extras.wides += credit.wides
  @extras.no_balls += credit.no_balls
  @extras.penalties += credit.penalties

  if entry.play.kind is :penalty { return }
  credit_batters(edit @batting, entry)
  credit_bowler(edit @bowling, entry)
  if entry.play.is_dismissal() and entry.departed() is some(batter) {
    @falls.push(Fall { total: @total, batter })
  }
}

fn credit_batters(edit batting: Map<Player, Batting>, entry: Entry) {
  claim batters_runs(batting) == batters_runs(old batting) + laws.off_the_bat(entry.play)
  claim every player: Player {
    runs_of(batting, player) == runs_of(old batting, player) + laws.runs_to(player, entry)
  }

  claim every player: Player {
    faced_by(batting, player)
      == faced_by(old batting, player) + if laws.is_faced_by(player, entry) { 1 } else { 0 }
  }

  (play, pair) = (entry.play, entry.batters else panic("only penalty runs have no batters"))
  edit striker = batting.get_or_insert(pair.striker, Batting {})
  striker.runs += play.credit().batter
  if play.kind.is_faced { striker.balls += 1 }
  if play.is_boundary(4) { striker.fours += 1 }
  if play.is_boundary(6) { striker.sixes += 1 }

  note_exit(edit batting, pair.striker, entry)
  note_exit(edit batting, pair.non_striker, entry)
}

fn note_exit(edit batting: Map<Player, Batting>, batter: Player, entry: Entry) {
  claim batters_runs(batting) == batters_runs(old batting)
  claim every player: Player { runs_of(batting, player) == runs_of(old batting, player) }
  claim every player: Player { faced_by(batting, player) == faced_by(old batting, player) }

  edit line = batting.get_or_insert(batter, Batting {})
  if entry.play.wicket is some(wicket)
      and entry.departed() == batter
      and entry.bowler is some(bowler) {
    line.exit = Exit { wicket, bowler }
  } else if line.exit?.wicket.how == :retired {
    line.exit = none  // The batter has come back.
  }
}

fn credit_bowler(edit bowling: Map<Player, Bowling>, entry: Entry) {
  claim bowlers_runs(bowling) == bowlers_runs(old bowling) + laws.conceded(entry.play)
  claim every player: Player {
    conceded_by(bowling, player)
      == conceded_by(old bowling, player) + laws.runs_against(player, entry)
  }

  claim every player: Player {
    wickets_of(bowling, player)
      == wickets_of(old bowling, player) + if laws.is_wicket_to(player, entry) { 1 } else { 0 }
  }

  // A run out is never the bowler's wicket.
  claim every player: Player {
    if entry.play.wicket?.how == :run_out {
      wickets_of(bowling, player) == wickets_of(old bowling, player)
    }
  }

  if not entry.play.kind.is_delivery { return }
  bowler = entry.bowler else panic("a delivery has a bowler")
  credit = entry.play.credit()
  edit line = bowling.get_or_insert(bowler, Bowling {})
  line.runs += credit.against_bowler()
  line.wides += credit.wides
  line.no_balls += credit.no_balls
  if entry.play.is_bowlers_wicket() { line.wickets += 1 }
}

fn is_whole_over_by(over: Over, bowler: Player) -> Bool {
  claim result == laws.is_whole_over(bowler, over)

  over.is_complete()
    and over.balls() > 0
    and over.entries.all(it => it.bowler == bowler or not it.play.kind.is_delivery)
}

// An over that the umpire miscounted is still one over.
pub fn balls_bowled(innings: Innings, bowler: Player) -> Int {
  claim result == innings.overs.sum(over => if laws.is_whole_over(bowler, over) {
    6
  } else {
    over.entries.count(entry => laws.is_ball_by(bowler, entry))
  })

  // Wides and no-balls stay out of the O column. It's just the bowler's legal balls unless a
  // miscount was kept, and even then it takes a legal ball to earn an over.
  claim if innings.overs.all(over => over.agreed_balls is none) {
    result == laws.count_over(innings, entry => laws.is_ball_by(bowler, entry))
  }

  claim result <= 6 * laws.count_over(innings, entry => laws.is_ball_by(bowler, entry))

  innings.overs.sum(over => if is_whole_over_by(over, bowler) {
    balls_per_over
  } else {
    over.entries.count(entry => entry.bowler == bowler and entry.play.kind.is_legal)
  })
}

pub fn maidens(innings: Innings, bowler: Player) -> Int {
  claim result == innings.overs.count(
    over => laws.is_whole_over(bowler, over)
      and over.entries.all(entry => laws.runs_against(bowler, entry) == 0)
  )

  innings.overs.count(over => is_maiden(over, bowler))
}

fn is_maiden(over: Over, bowler: Player) -> Bool {
  claim result
    == (laws.is_whole_over(bowler, over)
      and over.entries.all(entry => laws.runs_against(bowler, entry) == 0))

  // Byes and leg byes never spoil a maiden, and a wide or a no-ball always does.
  claim if over.entries.size == 6
      and over.entries.all(
        entry => entry.bowler == bowler
          and (entry.play.kind is :bye | :leg_bye
            or (entry.play.kind is :hit and entry.play.runs == 0))
      ) {
    result
  }

  claim if over.entries.any(
    entry => entry.play.kind is :wide | :no_ball | :no_ball_bye | :no_ball_leg_bye
  ) {
    not result
  }

  is_whole_over_by(over, bowler)
    and over.entries.all(entry => entry.play.credit().against_bowler() == 0)
}
