// The changes to who was batting. They note what the scorer has chosen or kept, so that everyone
// else can bat in turn.
import ./ball { End, Player }
import ./continuity { is_ball, is_next_ball }
import ./queries { doubt_in_record }
import ./record { Choice, Entry, Innings, Lineup, Pair, Place }
import ./strike { crease_at, expected_batters, follows_from, missed_turn, sent_in_for }
import ./untouched {
  chosen_batters_are_kept, differ_in_partner, each_ball, is_vouched_for, over_notes_are_kept,
  players_are_kept, scores_alike, scores_are_kept,
}

// Says who is batting at one place. No other ball changes.
pub fn set_batters(edit innings: Innings, place: Place, batters: Pair) {
  require innings.takes_batters(place)

  claim scores_are_kept(old innings, innings) and over_notes_are_kept(old innings, innings)
  claim each_ball(old innings, innings, (at, was, now) => if at == place {
    now.batters == batters and is_vouched_for(now)
  } else {
    now == was
  })

  claim {
    is_first = place.over == 0
      and every at in 0..place.index { (old innings).overs[0].entries[at].batters is none }
    innings.openers == if is_first { batters } else { (old innings).openers }
  }

  claim if is_next_ball(old innings, place) {
    innings.choice?.batters == batters
  } else {
    innings.choice == (old innings).choice
  }

  if place.over == 0 and innings.overs[0].entries[..place.index].all(it => it.batters is none) {
    innings.openers = batters
  }

  put_batters(edit innings, place, batters, is_by_hand: true)
}

fn put_batters(edit innings: Innings, place: Place, batters: Pair, is_by_hand: Bool) {
  claim each_ball(old innings, innings, (at, was, now) => if at == place {
    now.batters == batters and scores_alike(was, now) and (is_vouched_for(now) or not is_by_hand)
  } else {
    now == was
  })

  claim over_notes_are_kept(old innings, innings) and innings.openers == (old innings).openers
  claim is_next_ball(old innings, place) or innings.choice == (old innings).choice

  var lineup = innings.lineup_at(place) else Lineup { batters }
  if lineup.sent_in is some(batter) and lineup.batters.has(batter) and not batters.has(batter) {
    lineup.sent_in = none
  }

  crease = crease_at(innings, place)
  if is_by_hand or not follows_from(batters, crease) { lineup.in_spite_of = crease }
  innings.set_lineup(place, Lineup { ..lineup, batters })
}

// Settles a query by saying that these batters are right, and so is whoever came in. That can't
// excuse a batter who is out.
pub fn keep_batters(edit innings: Innings, place: Place) {
  require innings.has(place)

  // Every ball stays as it was, and so does whoever is to face the next.
  claim scores_are_kept(old innings, innings) and players_are_kept(old innings, innings)
  claim each_ball(old innings, innings, (at, was, now) => if at == place {
    now == Entry { ..was, in_spite_of: now.in_spite_of, sent_in: now.sent_in }
      and is_vouched_for(now)
  } else {
    now == was
  })

  claim is_next_ball(old innings, place) or innings.choice == (old innings).choice

  // It settles this query, unless that's about a batter who is out.
  claim doubt_in_record(innings, place) is none | some(:already_out(_))

  lineup = innings.lineup_at(place) else panic("only batters who are named can be kept")
  crease = crease_at(innings, place)
  innings.set_lineup(place, Lineup {
    ..lineup,
    in_spite_of: crease,
    sent_in: crease.newcomer(lineup.batters),
  })
}

// Settles a query by giving the ball to the batters who should have been there, and so on for the
// balls after it. It stops short of any that the scorer must have watched closely: a wicket, or one
// whose batters were set by hand. Returns the number of balls that it changed.
pub fn follow_on(edit innings: Innings, from: Place, side_size: Size) -> Int {
  require innings.entry_at(from) is not none

  claim scores_are_kept(old innings, innings)
  claim each_ball(
    old innings,
    innings,
    (at, was, now) => now == was or may_follow_on(from, at, was),
  )
  claim each_ball(
    old innings,
    innings,
    (_, was, now) => is_vouched_for(now) or not is_vouched_for(was),
  )
  claim over_notes_are_kept(old innings, innings) and chosen_batters_are_kept(old innings, innings)

  var changed = 0
  for place in innings.places() {
    if place < from { continue }
    entry = innings.entry_at(place) else continue
    if entry.batters is none { continue }
    is_by_hand = entry.in_spite_of is not none
    was_watched = entry.play.wicket is not none or is_by_hand
    if was_watched and place != from { break }

    batters = corrected_batters(innings, place, side_size) else break
    put_batters(edit innings, place, batters, is_by_hand)
    changed += 1
  }

  changed
}

// Returns who should have been there instead, if the batters at this place are wrong.
fn corrected_batters(innings: Innings, place: Place, side_size: Size) -> Pair? {
  if doubt_in_record(innings, place) is not none {
    return expected_batters(innings, place, side_size)
  }

  turn = try missed_turn(innings, place, side_size)
  (try innings.lineup_at(place)).batters.replacing(turn.taken_by, turn.due)
}

spec fn may_follow_on(from: Place, place: Place, entry: Entry) -> Bool {
  place == from or (place > from and entry.play.wicket is none and not is_vouched_for(entry))
}

// Settles a query about the next ball by putting the batters where the last one left them. One who
// was sent in still fills a vacancy, if there is one.
pub fn fix_choice(edit innings: Innings, side_size: Size) {
  claim innings.overs == (old innings).overs and innings.openers == (old innings).openers

  crease = crease_at(innings, innings.end())
  corrected = corrected_batters(innings, innings.end(), side_size)
  innings.choice = if crease.departed is not none and corrected is some(batters) {
    Choice { batters, in_spite_of: crease, sent_in: sent_in_for(innings, innings.end()) }
  } else {
    none
  }
}

// Takes the scorer's word for whoever the book has coming in at this place.
pub fn keep_newcomer(edit innings: Innings, place: Place) {
  claim players_are_kept(old innings, innings)

  lineup = innings.lineup_at(place) else return
  sent_in = crease_at(innings, place).newcomer(lineup.batters)
  innings.set_lineup(place, Lineup { ..lineup, sent_in })
}

// Puts a player at one end of `pair`, who are batting at this place. Unlike a swap of ends, that
// says who came in.
pub fn send_in(edit innings: Innings, place: Place, pair: Pair, end: End, player: Player) {
  require innings.takes_batters(place)

  claim scores_are_kept(old innings, innings) and over_notes_are_kept(old innings, innings)
  claim each_ball(
    old innings,
    innings,
    (at, was, now) => at == place or differ_in_partner(was, now),
  )

  replaced = pair.at(end)
  batters = if pair.has(player) { pair.swapped() } else { pair.replacing(replaced, player) }
  if not batters.has(replaced) {
    replacement = Replacement {
      outgoing: replaced,
      incoming: player,
      staying: pair.swapped().at(end),
    }

    withdraw(edit innings, place, replacement)
  }

  set_batters(edit innings, place, batters)
  keep_newcomer(edit innings, place)
}

// One batter takes another's place, and the third is at the other end.
data Replacement { outgoing: Player, incoming: Player, staying: Player }

// Returns who was really there when the batter at `leaving` retired.
fn Replacement.pair_at_retirement(self, recorded: Pair, leaving: End) -> Pair {
  if recorded.swapped().at(leaving) != @outgoing { return recorded }

  // The incoming batter may be the one who retired, and can't have been their own partner.
  recorded.replacing(@outgoing, if recorded.has(@incoming) { @staying } else { @incoming })
}

// A new batter who is replaced before a delivery never went in, so wasn't the partner at any
// retirement.
fn withdraw(edit innings: Innings, before: Place, replacement: Replacement) {
  claim over_notes_are_kept(old innings, innings)
  claim each_ball(old innings, innings, (_, was, now) => differ_in_partner(was, now))

  places = stoppages_since_coming_in(innings, before, replacement.outgoing)
  queried = places.filter(place => doubt_in_record(innings, place) is not none)
  for place in places {
    invariant each_ball(old innings, innings, (_, was, now) => differ_in_partner(was, now))

    replace_partner(edit innings, place, replacement, queried.has(place))
  }
}

// The retirement gains no query, even if an earlier one has just been given another partner.
fn replace_partner(
  edit innings: Innings,
  place: Place,
  replacement: Replacement,
  is_queried: Bool,
) {
  proved require is_stoppage(innings, place)

  claim over_notes_are_kept(old innings, innings)
  claim each_ball(old innings, innings, (_, was, now) => differ_in_partner(was, now))

  edit entry = innings.overs[place.over].entries[place.index]
  (some(pair), some(wicket)) =
    (entry.batters, entry.play.wicket) else panic("a stoppage has a batter leaving")
  batters = replacement.pair_at_retirement(pair, wicket.end)
  if is_queried { entry.batters = batters } else { set_batters(edit innings, place, batters) }

  keep_newcomer(edit innings, place)
}

spec fn is_stoppage(innings: Innings, place: Place) -> Bool {
  is_ball(innings, place) and innings.overs[place.over].entries[place.index].play.kind is :stoppage
}

// Returns the stoppages since the batter came in, in the order of play. There are none if the
// batter has been there for a delivery.
fn stoppages_since_coming_in(innings: Innings, before: Place, batter: Player) -> List<Place> {
  claim every place in result { is_stoppage(innings, place) }

  var places = List<Place>()
  for place in reverse innings.places() {
    if place >= before { continue }
    entry = innings.entry_at(place) else continue
    pair = entry.batters else continue
    if entry.departed() == batter { break }
    if entry.play.kind is not :stoppage {
      if pair.has(batter) { return [] }
      break
    }

    places.insert(0, place)
  }

  // The earliest of those may be from before the batter came in.
  came_in = places.find_where(
    place => innings.lineup_at(place) is some(lineup) and lineup.batters.has(batter)
  )
  places.split_off(came_in else places.size)
}

// A player who has only now joined the side wasn't passed over by batters who came back earlier.
pub fn note_late_arrival(edit innings: Innings, player: Player) {
  claim players_are_kept(old innings, innings)

  for place in innings.places() {
    if missed_turn(innings, place, player + 1)?.due == player { keep_newcomer(edit innings, place) }
  }
}

// `scoring.remove` and `scoring.amend` call this before a ball is removed or made into penalty
// runs, so that what the scorer chose for it isn't lost with it.
pub fn pass_on(edit innings: Innings, place: Place) {
  require innings.entry_at(place) is not none

  // No ball gets other players, and no choice is replaced.
  claim players_are_kept(
    old innings,
    if (old innings).choice is none { Innings { ..innings, choice: none } } else { innings },
  )

  choice = choice_for(innings, place) else return
  next = innings.ball_after(place)
  if sent_in_for(innings, place) is some(batter) and innings.lineup_at(next) is some(lineup) {
    if lineup.batters.has(batter) or lineup.sent_in is none {
      innings.set_lineup(next, Lineup { ..lineup, sent_in: batter })
    }
  }

  // If it was the last ball, the pair have yet to face, unless the scorer has chosen again since.
  later = innings.entries().split_off(innings.entries_before(place).size + 1)
  is_overtaken = later.any(entry => entry.play.kind.is_delivery or entry.in_spite_of is not none)
  if is_overtaken or innings.choice is not none { return }

  // A retirement that names the same batters takes the choice, as it would have at play.
  there = choice.turned(next.over - place.over)
  if innings.entry_at(next)?.batters == there.batters {
    innings.overs[next.over].entries[next.index].in_spite_of = there.in_spite_of
  } else {
    overs_back = innings.end().over - place.over
    innings.choice = Choice { ..choice.turned(overs_back), overs_back }
  }
}

// Returns what the scorer chose for the ball at this place: the pair, or else just who came in.
fn choice_for(innings: Innings, place: Place) -> Choice? {
  entry = try innings.entry_at(place)
  if entry.in_spite_of is some(in_spite_of) {
    return Choice { batters: try entry.batters, in_spite_of, sent_in: entry.sent_in }
  }

  sent_in = try sent_in_for(innings, place)
  crease = crease_at(innings, place)
  Choice {
    batters: crease.batters.replacing(try crease.departed, sent_in),
    in_spite_of: crease,
    sent_in,
  }
}
