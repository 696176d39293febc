import ./ball { Play }
import ./choosing { follow_on, keep_batters, set_batters }
import ./samples { at, bowl, hit, hits, innings_of, out, pair, strikers }
import ./scoring { amend, insert, keep_miscount, remove, remove_over }

// Returns what the scorer would be asked about this innings, if it were the first of a match.
fn queries_in(innings: Innings) -> List<(Place, Doubt?)> {
  game = Game { innings: [innings, Innings {}] }
  queried_places(game, 0).map(place => (place, query_at(game, 0, place)))
}

fn batters_query(over: Size, index: Size) -> (Place, Doubt?) { (at(over, index), :wrong_batters) }

test "balls that are only ever added raise no query" (plays: List<Play>) {
  var innings = Innings {}
  bowl(edit innings, plays) catch :no_batter {}
  expect queries_in(innings).is_empty()
}

test "a four that was really four leg byes casts no doubt" {
  var innings = innings_of(hits([1, 4, 0, 0, 0, 0, 1]))
  amend(edit innings, at(0, 1), Play { kind: :leg_bye, runs: 4 }, 11)
  expect queries_in(innings).is_empty()
}

test "a single that was really two casts doubt on the next ball, and changes none" {
  var innings = innings_of(hits([1, 4, 0, 0, 0, 0, 1]))
  amend(edit innings, at(0, 0), hit(2), 11)
  expect queries_in(innings) == [batters_query(0, 1)]
  expect strikers(innings) == [0, 1, 1, 1, 1, 1, 0]

  if each(true, false) {
    keep_batters(edit innings, at(0, 1))
    expect strikers(innings) == [0, 1, 1, 1, 1, 1, 0]
  } else {
    expect follow_on(edit innings, at(0, 1), 11) == 6
    expect strikers(innings) == [0, 0, 0, 0, 0, 0, 1]
  }

  expect queries_in(innings).is_empty()
}

test "removing the first ball casts doubt on the second" {
  var innings = innings_of(hits([1, 4]))
  remove(edit innings, at(0, 0))
  expect queries_in(innings) == [batters_query(0, 0)]
}

test "following on stops at a wicket, and at batters who were set by hand" {
  var innings = innings_of(hits([1, 0]) + [out(:bowled), hit(0)])
  amend(edit innings, at(0, 0), hit(0), 11)
  expect follow_on(edit innings, at(0, 1), 11) == 1
  expect queries_in(innings) == [batters_query(0, 2)]

  innings = innings_of(hits([1, 0]))
  set_batters(edit innings, innings.end(), pair(5, 0))
  bowl(edit innings, [hit(0)])
  amend(edit innings, at(0, 0), hit(0), 11)
  expect follow_on(edit innings, at(0, 1), 11) == 1
  expect queries_in(innings) == [batters_query(0, 2)]
}

test "the same batter is still run out when the ends are put right" {
  var innings = innings_of([hit(1), out(:run_out)])
  amend(edit innings, at(0, 0), hit(0), 11)
  _ = follow_on(edit innings, at(0, 1), 11)
  expect strikers(innings) == [0, 0] and innings.entries()[1].departed() == 1
}

test "a batter who turns out to have been dismissed has to be replaced" {
  var innings = innings_of(hits([0, 4, 4]))
  amend(edit innings, at(0, 0), out(:bowled), 11)
  keep_batters(edit innings, at(0, 1))
  expect queries_in(innings) == [(at(0, 1), :already_out(0))]
  expect follow_on(edit innings, at(0, 1), 11) == 2
  expect strikers(innings) == [0, 2, 2] and queries_in(innings).is_empty()
}

test "a wicket that's taken away casts doubt on the batter who came in" {
  var innings = innings_of([out(:caught), hit(4)])
  amend(edit innings, at(0, 0), hit(0), 11)
  expect queries_in(innings) == [batters_query(0, 1)]
}

test "a ball that was really a wide leaves its over short" {
  var innings = innings_of(List.filled(8, hit(0)))
  amend(edit innings, at(0, 2), Play { kind: :wide }, 11)
  expect queries_in(innings) == [(at(0, 6), :miscounted(5))]
  if each(true, false) {
    keep_miscount(edit innings, 0)
  } else {
    insert(edit innings, at(0, 6), hit(0), 11)
  }

  expect queries_in(innings).is_empty() and innings.overs_text() == "1.2"
}

test "agreeing to five balls doesn't excuse four" {
  var innings = innings_of(List.filled(8, hit(0)))
  remove(edit innings, at(0, 0))
  keep_miscount(edit innings, 0)
  remove(edit innings, at(0, 0))
  expect queries_in(innings) == [(at(0, 4), :miscounted(4))]
}

test "an inserted ball makes its over long, or ends the one in progress" {
  var innings = innings_of(List.filled(11, hit(0)))
  insert(edit innings, at(0, 3), hit(2), 11)
  insert(edit innings, at(1, 0), hit(2), 11)
  expect queries_in(innings) == [(at(0, 7), :miscounted(7))]
  expect innings.end() == at(2, 0)
}

test "an over that was closed too soon can be reopened" {
  var innings = innings_of(List.filled(6, hit(0)))
  remove(edit innings, at(0, 3))
  remove_over(edit innings, 1)
  expect queries_in(innings).is_empty() and innings.end() == at(0, 5)
}
