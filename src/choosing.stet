// Keeping the scorer's choice of batters, where that takes more than the one ball.
import ./record { Choice, Entry, Innings, Place }
import ./untouched { each_ball, over_notes_are_kept }

// Comes just before a ball is removed, or made into penalty runs. If it was the last to be bowled,
// batters who were chosen for it have yet to face, unless the scorer has chosen again since.
pub fn pass_on(edit innings: Innings, place: Place) {
  require innings.entry_at(place) is not none

  // No ball gets other players, and no choice is replaced.
  claim each_ball(
    old innings,
    innings,
    (_, was, now) => now == Entry { ..was, in_spite_of: now.in_spite_of },
  )
  claim over_notes_are_kept(old innings, innings) and innings.openers == (old innings).openers
  claim (old innings).choice is none or innings.choice == (old innings).choice

  gone = innings.overs[place.over].entries[place.index]
  (some(batters), some(in_spite_of)) = (gone.batters, gone.in_spite_of) else return
  later = innings.entries().split_off(innings.entries_before(place).size + 1)
  is_overtaken = later.any(entry => entry.play.kind.is_delivery or entry.in_spite_of is not none)
  if is_overtaken or innings.choice is not none { return }

  // A retirement that names the same batters takes the choice, as it would have at play.
  choice = Choice { batters, in_spite_of }
  next = innings.ball_after(place)
  there = choice.turned(next.over - place.over)
  if innings.entry_at(next)?.batters == there.batters {
    innings.overs[next.over].entries[next.index].in_spite_of = there.in_spite_of
  } else {
    overs_back = innings.end().over - place.over
    innings.choice = Choice { ..choice.turned(overs_back), overs_back }
  }
}
