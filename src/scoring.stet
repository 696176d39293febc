// The changes that the scorer can make to an innings' balls, overs and bowlers. Those to who was
// batting are in choosing.stet.
import ./ball { Play, Player }
import ./choosing
import ./record { Choice, Entry, Innings, Over, Place, balls_per_over, begin_an_over }
import ./continuity { is_next_ball, needs_query }
import ./laws
import ./untouched {
  bowlers_are_kept, leaves_room, settles_nothing, chosen_batters_are_kept, each_ball,
  is_vouched_for, has_bowler, keeps_bowler, miscount_is_queried, other_balls_are_kept,
  other_overs_are_kept,
}
import ./queries { doubt_in_record }
import ./strike { batters_for_insert, bowler_at, crease_at, follows_from, sent_in_for }

pub type Refusal = no_batter | no_bowler

// Adds a ball before the one at `place`. At the end of the innings, that records the next ball.
pub fn insert(edit innings: Innings, place: Place, play: Play, side_size: Size) {
  require innings.has(place)

  claim if fails { innings == old innings }
  claim if succeeds {
    was = (old innings).overs[place.over].entries
    now = innings.overs[place.over].entries
    now.size == was.size + 1
      and now[place.index].play == play
      and now[..place.index] == was[..place.index]
      and now[place.index + 1..] == was[place.index..]
  }

  claim other_overs_are_kept(old innings, innings, place.over)

  claim leaves_room(old innings, innings)
  claim (is_next_ball(old innings, place) and play.kind is not :penalty)
    or settles_nothing(Innings { ..old innings, choice: innings.choice }, innings, place.over)

  // A choice of batters is only used up by a ball that goes to them.
  claim innings.choice == (old innings).choice
    or (innings.choice is none
      and (old innings).choice_at(place) is some(choice)
      and innings.overs[place.over].entries[place.index].batters == choice.batters)

  claim miscount_is_queried(old innings, innings, place.over)
  claim bowlers_are_kept(old innings, innings)

  // Penalty runs are never refused, and name no players.
  claim if play.kind is :penalty {
    succeeds and innings.overs[place.over].entries[place.index] == Entry { play }
  }

  // The next ball goes to the batters who were chosen for it, and so does any query about them.
  claim if succeeds
      and play.kind is not :penalty
      and is_next_ball(old innings, place)
      and (old innings).choice is some(choice) {
    innings.overs[place.over].entries[place.index].batters == choice.batters
      and is_vouched_for(innings.overs[place.over].entries[place.index])
      and needs_query(innings, place) == needs_query(old innings, place)
  }

  // The over in progress ends at its sixth legal ball, and so never at a wide or a no-ball.
  claim if succeeds and place.over == (old innings).overs.size - 1 {
    balls = laws.balls_in((old innings).overs[place.over])
      + if laws.counts_in_over(play) { 1 } else { 0 }
    laws.balls_in(innings.overs[place.over]) == balls
      and innings.overs.size == (old innings).overs.size + if balls >= 6 { 1 } else { 0 }
  }

  entry = new_entry(innings, place, play, side_size)
  if innings.choice_at(place) is not none and play.kind is not :penalty { innings.choice = none }

  edit over = innings.overs[place.over]
  over.entries.insert(place.index, entry)
  if play.kind.is_legal { over.agreed_balls = none }
  over.bowler = over.bowler else entry.bowler
  close_full_over(edit innings)
}

fn new_entry(innings: Innings, place: Place, play: Play, side_size: Size) -> Entry {
  if play.kind is :penalty { return Entry { play } }
  batters = batters_for_insert(innings, place, side_size) else fail Refusal.no_batter
  bowler = bowler_at(innings, place) else fail Refusal.no_bowler
  var entry = Entry { batters, bowler, play }

  // Bowling the ball doesn't settle a query about the batters who were chosen for it.
  if innings.choice_at(place) is some(choice) {
    entry.in_spite_of = choice.in_spite_of
    entry.sent_in = choice.sent_in
  } else {
    entry.sent_in = sent_in_for(innings, place)
    crease = crease_at(innings, place)
    if not follows_from(batters, crease) { entry.in_spite_of = crease }
  }

  entry
}

// Changes what happened on one ball, but not who faced or bowled it. Penalty runs that turn out to
// be a ball get the players that an inserted one would, so only that can be refused.
pub fn amend(edit innings: Innings, place: Place, play: Play, side_size: Size) {
  require innings.entry_at(place) is not none

  claim other_balls_are_kept(old innings, innings, place, removed: 0)

  if play.kind is :penalty { choosing.pass_on(edit innings, place) }
  replace_play(edit innings, place, play, side_size)
}

// This is the amendment alone, with nothing passed on, so it can claim more exactly.
fn replace_play(edit innings: Innings, place: Place, play: Play, side_size: Size) {
  require innings.entry_at(place) is not none

  claim if fails {
    innings == old innings
      and play.kind is not :penalty
      and innings.overs[place.over].entries[place.index].play.kind is :penalty
  }

  claim if succeeds {
    was = (old innings).overs[place.over].entries
    now = innings.overs[place.over].entries
    now.size == was.size and every at in 0..was.size {
      if at != place.index {
        now[at] == was[at]
      } else if play.kind is :penalty {
        now[at] == Entry { play }
      } else {
        now[at].play == play
          and (was[at].play.kind is :penalty or now[at] == Entry { ..was[at], play })
      }
    }
  }

  claim other_overs_are_kept(old innings, innings, place.over)
  claim settles_nothing(old innings, innings, place.over) and leaves_room(old innings, innings)
  claim miscount_is_queried(old innings, innings, place.over)
  claim bowlers_are_kept(old innings, innings)

  earlier = innings.overs[place.over].entries[place.index]
  entry = if earlier.play.kind is :penalty or play.kind is :penalty {
    new_entry(innings, place, play, side_size)
  } else {
    Entry { ..earlier, play }
  }

  edit over = innings.overs[place.over]
  over.entries[place.index] = entry
  if earlier.play.kind.is_legal != play.kind.is_legal { over.agreed_balls = none }
  over.bowler = over.bowler else entry.bowler
  close_full_over(edit innings)
}

// Whatever the scorer chose for the ball passes to the next.
pub fn remove(edit innings: Innings, place: Place) {
  require innings.entry_at(place) is not none

  claim other_balls_are_kept(old innings, innings, place, removed: 1)

  choosing.pass_on(edit innings, place)
  remove_entry(edit innings, place)
}

// This is the removal alone, with nothing passed on, so it can claim more exactly.
fn remove_entry(edit innings: Innings, place: Place) {
  require innings.entry_at(place) is not none

  claim {
    was = (old innings).overs[place.over].entries
    innings.overs[place.over].entries == was[..place.index] + was[place.index + 1..]
  }

  claim other_overs_are_kept(old innings, innings, place.over)
  claim settles_nothing(old innings, innings, place.over) and leaves_room(old innings, innings)
  claim miscount_is_queried(old innings, innings, place.over)
  claim bowlers_are_kept(old innings, innings)

  edit over = innings.overs[place.over]
  removed = over.entries.remove(place.index)
  if removed.play.kind.is_legal { over.agreed_balls = none }
}

// Removing the last over reopens the one before it, so that one mustn't be full.
pub fn can_remove_over(innings: Innings, over: Size) -> Bool {
  if over >= innings.overs.size or not innings.overs[over].entries.is_empty() { return false }
  over < innings.overs.size - 1 or (over > 0 and innings.overs[over - 1].balls() < balls_per_over)
}

pub fn remove_over(edit innings: Innings, over: Size) {
  require can_remove_over(innings, over)

  // No ball is lost, and every other over keeps its own.
  claim innings.overs.flat_map(it => it.entries) == (old innings).overs.flat_map(it => it.entries)
  claim {
    rest = (old innings).overs.without(over)
    innings.overs.size == rest.size and every at in 0..rest.size {
      is_reopened = over == rest.size and at == over - 1
      innings.overs[at]
        == if is_reopened { Over { ..rest[at], agreed_balls: none } } else { rest[at] }
    }
  }

  claim innings.openers == (old innings).openers and leaves_room(old innings, innings)

  // Batters who were chosen before this over no longer change ends for it.
  claim if (old innings).choice is some(was) and over + was.overs_back >= (old innings).overs.size {
    innings.choice?.batters == was.batters.swapped()
  } else {
    innings.choice == (old innings).choice
  }

  // Reopening an over takes no over from its bowler.
  claim if over == (old innings).overs.size - 1 { bowlers_are_kept(old innings, innings) }

  if innings.choice is some(choice) and over + choice.overs_back >= innings.overs.size {
    innings.choice = Choice { ..choice.turned(1), overs_back: choice.overs_back - 1 }
  }

  removed = innings.overs.remove(over)
  if over == innings.overs.size {
    innings.overs[over - 1].agreed_balls = none
    innings.later_bowlers.insert(0, removed.bowler else removed.pencilled_in)
  }
}

// Settles a query about a finished over by saying that the umpire miscounted.
pub fn keep_miscount(edit innings: Innings, over: Size) {
  require over < innings.overs.size - 1

  // Every ball stays as it was, and so does whoever is to face the next.
  claim each_ball(old innings, innings, (_, was, now) => now == was)
  claim chosen_batters_are_kept(old innings, innings)

  // It settles this query, and agrees to no other miscount.
  claim doubt_in_record(innings, innings.end_of(over)) is none
  claim other_overs_are_kept(old innings, innings, over)

  innings.overs[over].agreed_balls = innings.overs[over].balls()
}

fn close_full_over(edit innings: Innings) {
  if innings.overs[innings.overs.size - 1].balls() >= balls_per_over {
    innings.overs.push(Over { pencilled_in: take_first(edit innings.later_bowlers) })
  }
}

fn take_first(edit bowlers: List<Player?>) -> Player? {
  if bowlers.is_empty() { none } else { bowlers.remove(0) }
}

// Says who bowled from `place` to the end of its over.
pub fn set_bowler(edit innings: Innings, place: Place, bowler: Player) {
  require innings.has(place)

  claim each_ball(
    old innings,
    innings,
    (at, was, now) => now
      == if at.over == place.over and at.index >= place.index and was.bowler is not none {
        Entry { ..was, bowler }
      } else {
        was
      },
  )
  claim innings.overs[place.over].agreed_balls == (old innings).overs[place.over].agreed_balls
  claim other_overs_are_kept(old innings, innings, place.over)
    and chosen_batters_are_kept(old innings, innings)

  edit over = innings.overs[place.over]
  over.bowler = bowler
  spec before = over.entries
  for index in place.index..over.entries.size {
    invariant over.entries.size == before.size and every at in 0..before.size {
      over.entries[at]
        == if place.index <= at < index and before[at].bowler is not none {
          Entry { ..before[at], bowler }
        } else {
          before[at]
        }
    }

    if over.entries[index].bowler is not none { over.entries[index].bowler = bowler }
  }
}

// A finished over costs the side six balls, so each part that this would finish must have begun.
pub fn can_call_over(innings: Innings, place: Place) -> Bool {
  entries = innings.overs[place.over].entries
  begin_an_over(entries[..place.index])
    and (place.over == innings.overs.size - 1 or begin_an_over(entries[place.index..]))
}

// Says that the umpire called over just before `place`, however many balls had been bowled.
pub fn call_over(edit innings: Innings, place: Place) {
  require innings.has(place), can_call_over(innings, place)

  // One over is cut in two, and no ball is lost or changed.
  claim innings.overs.flat_map(it => it.entries) == (old innings).overs.flat_map(it => it.entries)
  claim {
    was = (old innings).overs
    now = innings.overs
    now.size == was.size + 1
      and now[..place.over] == was[..place.over]
      and now[place.over].entries == was[place.over].entries[..place.index]
      and now[place.over + 1].entries == was[place.over].entries[place.index..]
      and now[place.over + 1].agreed_balls is none
      and now[place.over + 2..] == was[place.over + 1..]
  }

  // The bowler who was down to finish the over finishes the part that has its last ball.
  claim {
    rest = (old innings).overs[place.over].entries[place.index..]
    last_part = if has_bowler(rest) { place.over + 1 } else { place.over }
    keeps_bowler((old innings).overs[place.over], innings.overs[last_part])
  }

  claim if is_next_ball(old innings, place) { bowlers_are_kept(old innings, innings) }
  claim innings.openers == (old innings).openers and leaves_room(old innings, innings)
  claim if is_next_ball(old innings, place) and (old innings).choice is some(was) {
    innings.choice is some(now)
      and now.batters.striker == was.batters.non_striker
      and now.batters.non_striker == was.batters.striker
  } else {
    innings.choice == (old innings).choice
  }

  if place == innings.end() and innings.choice is some(choice) { innings.choice = choice.turned(1) }

  is_in_progress = place.over == innings.overs.size - 1
  edit over = innings.overs[place.over]
  var next = Over { entries: over.entries.split_off(place.index) }
  if next.entries.any(entry => entry.bowler is not none) {
    next.bowler = over.bowler
    over.bowler = over.entries.last_where(it => it.bowler is not none)?.bowler else over.bowler
  } else if is_in_progress {
    next.pencilled_in = take_first(edit innings.later_bowlers)
  }

  over.agreed_balls = over.balls()
  innings.overs.insert(place.over + 1, next)
  proof untouched.splitting_keeps_balls((old innings).overs, innings.overs, place.over)
}
