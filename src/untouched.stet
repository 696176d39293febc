// What a change to an innings has to leave alone, and who is down to bowl each over, for the
// claims. Like laws.stet, it's written apart from the code that it checks.
import ./ball { Player }
import ./continuity { leaver, needs_query }
import ./laws
import ./record { Entry, Innings, Over, Place }

// Any over that has been added is empty.
pub spec fn other_overs_are_kept(was: Innings, now: Innings, changed: Int) -> Bool {
  now.overs.size >= was.overs.size
    and (every at in 0..was.overs.size { at == changed or now.overs[at] == was.overs[at] })
    and (every at in was.overs.size..now.overs.size { now.overs[at].entries.is_empty() })
}

// Says whether `is_fair` holds for each ball, as it was and as it is, with none added, lost or
// moved.
pub spec fn each_ball(
  was: Innings,
  now: Innings,
  is_fair: fn(Place, Entry, Entry) -> Bool,
) -> Bool {
  now.overs.size == was.overs.size and every over in 0..was.overs.size {
    before = was.overs[over].entries
    after = now.overs[over].entries
    after.size == before.size and every index in 0..before.size {
      is_fair(Place { over, index }, before[index], after[index])
    }
  }
}

// They differ at most in who was batting, and so in the end at which a batter was out.
pub spec fn scores_alike(was: Entry, now: Entry) -> Bool {
  now.bowler == was.bowler
    and now.play.kind == was.play.kind
    and now.play.runs == was.play.runs
    and now.play.is_all_run == was.play.is_all_run
    and now.play.wicket?.how == was.play.wicket?.how
    and now.play.wicket?.fielder == was.play.wicket?.fielder
}

// They're the same, except that a batter who left between deliveries may have another partner.
pub spec fn differ_in_partner(was: Entry, now: Entry) -> Bool {
  now == was
    or (was.play.kind is :stoppage and scores_alike(was, now) and leaver(now) == leaver(was))
}

pub spec fn scores_are_kept(was: Innings, now: Innings) -> Bool {
  each_ball(was, now, (_, before, after) => scores_alike(before, after))
}

// No miscount has been agreed to, and no over's next ball has a new bowler.
pub spec fn over_notes_are_kept(was: Innings, now: Innings) -> Bool {
  now.later_bowlers == was.later_bowlers
    and now.overs.size == was.overs.size
    and every at in 0..was.overs.size {
      now.overs[at].bowler == was.overs[at].bowler
        and now.overs[at].pencilled_in == was.overs[at].pencilled_in
        and now.overs[at].agreed_balls == was.overs[at].agreed_balls
    }
}

// The book has the scorer's word for this ball's batters, so `f` has to stop and ask.
pub spec fn is_vouched_for(entry: Entry) -> Bool { entry.in_spite_of is not none }

pub spec fn chosen_batters_are_kept(was: Innings, now: Innings) -> Bool {
  now.openers == was.openers and now.choice == was.choice
}

// They differ at most in the scorer's word on the batters.
pub spec fn is_same_ball(was: Entry, now: Entry) -> Bool {
  now.play == was.play and now.batters == was.batters and now.bowler == was.bowler
}

// Every ball but the one at `changed` has the same runs and players. Those after it in its over
// have moved back by `removed` places.
pub spec fn other_balls_are_kept(was: Innings, now: Innings, changed: Place, removed: Int) -> Bool {
  now.overs.size >= was.overs.size and every over in 0..was.overs.size {
    every index in 0..was.overs[over].entries.size {
      moved = if over == changed.over and index > changed.index { index - removed } else { index }
      Place { over, index } == changed
        or (now.overs[over].entries.get(moved) is some(ball)
          and is_same_ball(was.overs[over].entries[index], ball))
    }
  }
}

// They differ at most in the notes of what the scorer has vouched for.
pub spec fn players_are_kept(was: Innings, now: Innings) -> Bool {
  each_ball(was, now, (_, before, after) => is_same_ball(before, after))
    and over_notes_are_kept(was, now)
    and now.openers == was.openers
    and now.choice?.batters == was.choice?.batters
}

// Whoever was down to finish an over still is.
pub spec fn keeps_bowler(was: Over, now: Over) -> Bool {
  was.bowler is none or now.bowler == was.bowler
}

// Returns who is down to bowl the rest of an over, if anyone is.
pub spec fn down_for(innings: Innings, number: Int) -> Player? {
  over = innings.overs.get(number) else {
    return innings.later_bowlers.get(number - innings.overs.size) else none
  }

  if over.bowler is none and not has_bowler(over.entries) { over.pencilled_in } else { over.bowler }
}

// They aren't all penalty runs.
pub spec fn has_bowler(entries: [Entry]) -> Bool { entries.any(entry => entry.bowler is not none) }

// The bowler bowled the over's last delivery.
pub spec fn has_finished(bowler: Player, over: Over) -> Bool {
  over.entries.last_where(entry => entry.play.kind is not :penalty | :stoppage)?.bowler == bowler
}

// Whoever was down for any over still is.
pub spec fn bowlers_are_kept(was: Innings, now: Innings) -> Bool {
  every number: Size {
    down_for(was, number) is none or down_for(now, number) == down_for(was, number)
  }
}

// So such a change can't add, lose or alter a run or a wicket, in the score or any bowler's
// figures.
pub proof fn figures_are_kept(was: Innings, now: Innings, bowler: Player) {
  require scores_are_kept(was, now)

  claim laws.sum_over(now, entry => laws.runs_scored(entry.play))
    == laws.sum_over(was, entry => laws.runs_scored(entry.play))
  claim laws.count_over(now, entry => laws.is_wicket(entry.play))
    == laws.count_over(was, entry => laws.is_wicket(entry.play))
  claim laws.sum_over(now, entry => laws.runs_against(bowler, entry))
    == laws.sum_over(was, entry => laws.runs_against(bowler, entry))
  claim laws.count_over(now, entry => laws.is_wicket_to(bowler, entry))
    == laws.count_over(was, entry => laws.is_wicket_to(bowler, entry))
}

pub proof fn splitting_keeps_balls(was: [Over], now: [Over], at: Size) {
  require at < was.size, now.size == was.size + 1
  require now[..at] == was[..at], now[at + 2..] == was[at + 1..]
  require now[at].entries + now[at + 1].entries == was[at].entries

  claim now.flat_map(over => over.entries) == was.flat_map(over => over.entries)

  // The two parts stand just where the whole over did.
  prove now == was[..at] + [now[at]] + [now[at + 1]] + was[at + 1..]
}

// The over in progress is never queried, so no change may leave it with six balls or more.
pub spec fn leaves_room(was: Innings, now: Innings) -> Bool {
  laws.balls_in(was.overs[was.overs.size - 1]) >= 6
    or laws.balls_in(now.overs[now.overs.size - 1]) < 6
}

// No miscount is agreed to, and one that was lasts just as long as the count does. The batters and
// the bowler stay as they were chosen.
pub spec fn settles_nothing(was: Innings, now: Innings, over: Size) -> Bool {
  require over < was.overs.size, over < now.overs.size

  is_same_count = laws.balls_in(now.overs[over]) == laws.balls_in(was.overs[over])
  agreed = if is_same_count { was.overs[over].agreed_balls } else { none }
  now.overs[over].agreed_balls == agreed
    and chosen_batters_are_kept(was, now)
    and keeps_bowler(was.overs[over], now.overs[over])
}

// A change that leaves a finished over short or long is queried, whatever was agreed before it.
pub spec fn miscount_is_queried(was: Innings, now: Innings, over: Size) -> Bool {
  require over < was.overs.size, over < now.overs.size

  balls = laws.balls_in(now.overs[over])
  over == now.overs.size - 1
    or balls == 6
    or balls == laws.balls_in(was.overs[over])
    or needs_query(now, Place { over, index: now.overs[over].entries.size })
}
