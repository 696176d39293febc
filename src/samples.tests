// Short ways for tests to write balls and innings.
import ./ball { End, How, Play, Runs, Wicket }
import ./record { Innings, Pair, Place }
import ./scoring
import ./strike

pub fn hit(runs: Runs) -> Play { Play { kind: :hit, runs } }

pub fn hits(runs: [Runs]) -> List<Play> { runs.map(scored => hit(scored)) }

pub fn out(how: How, end: End = :striker, runs: Runs = 0) -> Play {
  Play { kind: if how is :retired { :stoppage } else { :hit }, runs, wicket: Wicket { how, end } }
}

pub fn pair(striker: Size, non_striker: Size) -> Pair { Pair { striker, non_striker } }

pub fn at(over: Size, index: Size) -> Place { Place { over, index } }

// Players 9 and 10 open the bowling.
pub fn bowl(edit innings: Innings, plays: [Play], side_size: Size = 11) {
  for play in plays {
    place = innings.end()
    if strike.bowler_at(innings, place) is none {
      scoring.set_bowler(edit innings, place, 9 + place.over % 2)
    }

    scoring.insert(edit innings, place, play, side_size)
  }
}

pub fn innings_of(plays: [Play], side_size: Size = 11) -> Innings {
  var innings = Innings {}
  bowl(edit innings, plays, side_size)
  innings
}

pub fn strikers(innings: Innings) -> List<Size> {
  innings.entries().filter_map(entry => entry.batters?.striker)
}
