// What the Laws of Cricket say about crediting a ball, for the claims. It's written apart from the
// code that it checks, and must stay so: it uses none of that code's tables or functions.
import ./ball { Play, Player }
import ./record { Entry, Innings, Over }

pub spec fn counts_in_over(play: Play) -> Bool { play.kind is :hit | :bye | :leg_bye }

pub spec fn balls_in(over: Over) -> Int { over.entries.count(entry => counts_in_over(entry.play)) }

pub spec fn off_the_bat(play: Play) -> Int {
  if play.kind is :hit | :no_ball { play.runs } else { 0 }
}

pub spec fn byes(play: Play) -> Int {
  if play.kind is :bye | :no_ball_bye { play.runs } else { 0 }
}

pub spec fn leg_byes(play: Play) -> Int {
  if play.kind is :leg_bye | :no_ball_leg_bye { play.runs } else { 0 }
}

pub spec fn wides(play: Play) -> Int {
  if play.kind is :wide { 1 + play.runs } else { 0 }
}

pub spec fn no_balls(play: Play) -> Int {
  if play.kind is :no_ball | :no_ball_bye | :no_ball_leg_bye { 1 } else { 0 }
}

pub spec fn runs_scored(play: Play) -> Int {
  play.runs + no_balls(play) + if play.kind is :wide { 1 } else { 0 }
}

pub spec fn runs_to(batter: Player, entry: Entry) -> Int {
  if entry.batters?.striker == batter { off_the_bat(entry.play) } else { 0 }
}

pub spec fn conceded(play: Play) -> Int { off_the_bat(play) + wides(play) + no_balls(play) }

pub spec fn runs_against(bowler: Player, entry: Entry) -> Int {
  if entry.bowler == bowler { conceded(entry.play) } else { 0 }
}

pub spec fn is_wicket_to(bowler: Player, entry: Entry) -> Bool {
  entry.bowler == bowler
    and entry.play.wicket is some(wicket)
    and wicket.how is :bowled | :caught | :lbw | :stumped | :hit_wicket
}

// A batter who retires not out costs the side no wicket.
pub spec fn is_wicket(play: Play) -> Bool {
  play.wicket is some(wicket) and wicket.how is not :retired
}

pub spec fn is_faced_by(batter: Player, entry: Entry) -> Bool {
  entry.batters?.striker == batter and entry.play.kind is not :wide | :penalty | :stoppage
}

pub spec fn is_ball_by(bowler: Player, entry: Entry) -> Bool {
  entry.bowler == bowler and counts_in_over(entry.play)
}

// It has six legal balls, or the number that was agreed, and nobody else bowled in it.
pub spec fn is_whole_over(bowler: Player, over: Over) -> Bool {
  balls = balls_in(over)
  (balls == 6 or (balls > 0 and over.agreed_balls is some(agreed) and agreed == balls))
    and over.entries.all(entry => entry.bowler == bowler or entry.play.kind is :penalty | :stoppage)
}

// The number of entries in the overs before this one.
pub spec fn start_of(overs: [Over], over: Int) -> Int {
  overs.first_items(over).sum(earlier => earlier.entries.size)
}

// Adds up an amount for each ball, straight from the overs.
pub spec fn sum_over(innings: Innings, amount: fn(Entry) -> Int) -> Int {
  innings.overs.sum(over => over.entries.sum(amount))
}

pub spec fn count_over(innings: Innings, test: fn(Entry) -> Bool) -> Int {
  innings.overs.sum(over => over.entries.count(test))
}

pub proof fn sums_by_over(overs: [Over], amount: fn(Entry) -> Int) {
  claim overs.flat_map(over => over.entries).sum(amount)
    == overs.sum(over => over.entries.sum(amount))

  if not overs.is_empty() { sums_by_over(overs[..overs.size - 1], amount) }
}

pub proof fn counts_by_over(overs: [Over], test: fn(Entry) -> Bool) {
  claim overs.flat_map(over => over.entries).count(test)
    == overs.sum(over => over.entries.count(test))

  if not overs.is_empty() { counts_by_over(overs[..overs.size - 1], test) }
}
