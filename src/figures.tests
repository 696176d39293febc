import ./ball { Kind, Play, Runs }
import ./record { Pair }

fn entry(kind: Kind, runs: Runs = 0, wicket: Wicket? = none, bowler: Player = 9) -> Entry {
  Entry { batters: Pair { striker: 0, non_striker: 1 }, bowler, play: Play { kind, runs, wicket } }
}

fn one_over(entries: [Entry], agreed_balls: Size? = none) -> Innings {
  Innings { overs: [Over { entries, agreed_balls }, Over {}] }
}

test "an over with a bit of everything" {
  entries = [
    entry(:hit, 4),
    entry(:wide, 2),
    entry(:no_ball, 6),
    entry(:bye, 2),
    entry(:no_ball_leg_bye, 2),
    entry(:penalty, 5),
    entry(:hit, 0, Wicket { how: :lbw }),
  ]
  figures = Figures.of(entries)
  exit = Exit { wicket: Wicket { how: :lbw }, bowler: 9 }
  expect figures.total == 24 and figures.falls == [Fall { total: 24, batter: 0 }]
  expect figures.batting[0] == Batting { runs: 10, balls: 5, fours: 1, sixes: 1, exit }
  expect figures.batting[1] == Batting {}
  expect figures.bowling[9] == Bowling { runs: 15, wickets: 1, wides: 3, no_balls: 2 }
  expect figures.extras == Extras { byes: 2, leg_byes: 2, wides: 3, no_balls: 2, penalties: 5 }
  expect balls_bowled(one_over(entries), 9) == 3
}

test "a run out keeps its completed runs, and isn't the bowler's wicket" {
  figures = Figures.of([entry(:hit, 2, Wicket { how: :run_out, end: :non_striker })])
  expect figures.batting[0].runs == 2 and figures.batting[0].exit is none
  expect figures.falls == [Fall { total: 2, batter: 1 }] and figures.bowling[9].wickets == 0
}

test "a batter who retires isn't out, and may come back" {
  retirement = entry(:stoppage, 0, Wicket { how: :retired })
  figures = Figures.of([retirement])
  expect figures.falls.is_empty() and figures.bowling.is_empty()
  expect figures.batting[0].exit is not none
  expect Figures.of([retirement, entry(:hit)]).batting[0].exit is none
}

test "byes don't spoil a maiden, but a wide does" {
  dots = List.filled(5, entry(:hit))
  expect maidens(one_over(dots + [entry(:bye, 4)]), 9) == 1
  expect maidens(one_over(dots + [entry(:wide), entry(:hit)]), 9) == 0
  expect maidens(one_over(dots), 9) == 0
}

test "an over that two bowlers shared is nobody's maiden" {
  shared = one_over(List.filled(4, entry(:hit)) + List.filled(2, entry(:hit, bowler: 8)))
  expect maidens(shared, 9) == 0 and maidens(shared, 8) == 0
  expect balls_bowled(shared, 9) == 4 and balls_bowled(shared, 8) == 2
}

test "an over that the umpire miscounted counts as one, once that's agreed" {
  balls = each(5, 7)
  dots = List.filled(balls, entry(:hit))
  expect balls_bowled(one_over(dots), 9) == balls
  expect balls_bowled(one_over(dots, balls), 9) == 6 and maidens(one_over(dots, balls), 9) == 1
}

test "a wide doesn't give its bowler an over, even if over was called after it" {
  expect balls_bowled(one_over([entry(each(Kind.wide, Kind.no_ball))], 0), 9) == 0
}
