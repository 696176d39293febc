test "runs off a no-ball go to the batter only if they were hit" {
  expect Play { kind: :no_ball, runs: 4 }.credit() == Credit { no_balls: 1, batter: 4 }
  expect Play { kind: :no_ball_bye, runs: 4 }.credit() == Credit { no_balls: 1, byes: 4 }
  expect Play { kind: :no_ball_leg_bye, runs: 2 }.credit().against_bowler() == 1
}

test "every run from a wide is a wide" {
  expect Play { kind: :wide, runs: 4 }.credit() == Credit { wides: 5 }
}

test "byes, leg byes and penalties don't count against the bowler" {
  credit = Play { kind: each(Kind.bye, Kind.leg_bye, Kind.penalty), runs: 4 }.credit()
  expect credit.total() == 4 and credit.against_bowler() == 0
}

test "a four that's all run, or isn't hit, is no boundary" {
  expect Play { kind: :no_ball, runs: 4 }.is_boundary(4)
  expect not Play { kind: :hit, runs: 4, is_all_run: true }.is_boundary(4)
  expect not Play { kind: :leg_bye, runs: 4 }.is_boundary(4)
}

test "the ways to be out off a wide and a no-ball are those in the Laws" {
  expect How.all.filter(how => can_be_out(how, :wide, 0))
    == [:stumped, :hit_wicket, :run_out, :obstructing]
  expect How.all.filter(how => can_be_out(how, :no_ball, 0)) == [:hit_twice, :run_out, :obstructing]
  expect not is_possible(:hit, 0, Wicket { how: :bowled, end: :non_striker })
  expect not is_possible(:hit, 1, Wicket { how: :caught })
}

test "each ball has its mark" {
  expect Play { kind: :hit }.mark() == "•"
  expect Play { kind: :leg_bye, runs: 2 }.mark() == "2lb"
  expect Play { kind: :hit, wicket: Wicket { how: :bowled } }.mark() == "W"
  expect Play { kind: :wide, wicket: Wicket { how: :stumped } }.mark() == "wd+W"
  expect Play { kind: :stoppage, wicket: Wicket { how: :retired } }.mark() == "(ret)"
}
