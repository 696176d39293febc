// Returns the play that exactly these keys make.
fn keyed(keys: Str) -> Play? {
  var state: Press = :more(:ready)
  for key in keys.chars {
    :more(keypad) = state else return none
    state = try keypad.press(key)
  }

  if state is :done(play) { play } else { none }
}

test "an ordinary delivery takes one key" {
  expect keyed(".") == Play { kind: :hit } and keyed("0") == Play { kind: :hit }
  expect keyed("6") == Play { kind: :hit, runs: 6 }
}

test "extras take a key or two more" {
  expect keyed("w.") == Play { kind: :wide }
  expect keyed("l4") == Play { kind: :leg_bye, runs: 4 }
  expect keyed("n6") == Play { kind: :no_ball, runs: 6 }
  expect keyed("nb2") == Play { kind: :no_ball_bye, runs: 2 }
  expect keyed("p5") == Play { kind: :penalty, runs: 5 }
  expect keyed("a4") == Play { kind: :hit, runs: 4, is_all_run: true }
}

test "and so do wickets" {
  expect keyed("xb") == Play { kind: :hit, wicket: Wicket { how: :bowled } }
  expect keyed("wxs") == Play { kind: :wide, wicket: Wicket { how: :stumped } }
  expect keyed("xrs") == Play { kind: :hit, wicket: Wicket { how: :run_out } }
  expect keyed("x2rn")
    == Play { kind: :hit, runs: 2, wicket: Wicket { how: :run_out, end: :non_striker } }
  expect keyed("rrs") == Play { kind: :stoppage, wicket: Wicket { how: :retired } }
}

test "what the Laws rule out can't be keyed" {
  expect keyed(each("nxb", "nxs", "wxc", "x1c", "b0", "px", "r1")) is none
}

test "every way out has a key of its own" {
  kind = each(Kind.all)
  keys = ways_out(kind, 0).map(how => how_key(how, kind))
  expect Set.of(keys).size == keys.size
}
