// The record of an innings. It holds only what the scorer saw, and every figure is worked out from
// it. Each ball names its own batters and bowler, so correcting one can't silently change another.
import ./ball { End, Play, Player, Wicket }
import ./continuity { is_in, leaver }
import ./laws

pub const balls_per_over = 6

pub data Pair { striker: Player, non_striker: Player }
  where striker != non_striker, "can't have one batter at both ends"

pub fn Pair.at(self, end: End) -> Player {
  if end is :striker { @striker } else { @non_striker }
}

pub fn Pair.has(self, player: Player) -> Bool { @striker == player or @non_striker == player }
pub fn Pair.swapped(self) -> Pair { Pair { striker: @non_striker, non_striker: @striker } }

pub fn Pair.replacing(self, leaving: Player, newcomer: Player) -> Pair {
  require not @has(newcomer)

  if @striker == leaving {
    Pair { ..self, striker: newcomer }
  } else {
    Pair { ..self, non_striker: newcomer }
  }
}

// Where one ball leaves the batters for the next. One of them may have to be replaced.
pub data Crease { batters: Pair, departed: Player? = none }

// Returns which of these batters has just come in. If both have, it's the one at the vacant end.
pub fn Crease.newcomer(self, batters: Pair) -> Player? {
  pair = if @departed == @batters.non_striker { batters.swapped() } else { batters }
  [pair.striker, pair.non_striker].first_where(batter => not @batters.has(batter))
}

// Who is batting for one ball, and the scorer's word on them. An `Entry` has these fields for a
// ball that has been bowled and a `Choice` for the next, since that's how book.json has them.
// `Innings.lineup_at` and `Innings.set_lineup` serve for both.
pub data Lineup {
  batters: Pair,
  // Set if the scorer said that `batters` is right, when the ball before had left them like this.
  // That holds even if they followed from it, as a batter who is sent in for a wicket does.
  in_spite_of: Crease? = none,
  // Who came in, if the scorer chose or kept them. Anyone else has to wait for their turn.
  sent_in: Player? = none,
}

// Penalty runs are the side's alone, so their entry names no players. It may in an old book,
// until old_books.stet has taken them off.
pub data Entry {
  batters: Pair? = none,
  bowler: Player? = none,
  play: Play,
  in_spite_of: Crease? = none,
  sent_in: Player? = none,
}
  where play.kind is :penalty or (batters is not none and bowler is not none),
    "needs its batters and bowler"

// Returns the batter who was dismissed or retired.
pub fn Entry.departed(self) -> Player? { (try @batters).at((try @play.wicket).end) }

// The scorer saw who was run out or retired, so that stays with the batter and not with the end.
fn move_batters(edit entry: Entry, batters: Pair) {
  claim if (old entry).play.wicket?.how is some(:run_out | :retired | :retired_out)
      and leaver(old entry) is some(gone)
      and is_in(gone, batters) {
    leaver(entry) == gone
  }

  if entry.play.wicket is some(wicket) and wicket.how.can_be_either_batter {
    if entry.departed() is some(gone) and batters.has(gone) {
      end: End = if batters.striker == gone { :striker } else { :non_striker }
      entry.play = Play { ..entry.play, wicket: Wicket { ..wicket, end } }
    }
  }

  entry.batters = batters
}

pub data Over {
  entries: List<Entry> = [],
  // Who bowls any ball that's added to the end.
  bowler: Player? = none,
  // The number of balls after which the umpire called over, if the scorer has agreed to a miscount.
  // It lapses when a correction changes the number.
  agreed_balls: Size? = none,
  // Who had this over when the one before it was reopened. `bowler` overrides it.
  pencilled_in: Player? = none,
}

pub fn Over.balls(self) -> Size {
  claim result == laws.balls_in(self)

  @entries.count(entry => entry.play.kind.is_legal)
}

pub fn Over.is_complete(self) -> Bool { @balls() == balls_per_over or @agreed_balls == @balls() }

// The scorer's choice of batters for the next ball, and the crease as it was then. As with an
// entry, a correction can put it in doubt, but never changes it.
pub data Choice {
  batters: Pair,
  in_spite_of: Crease,
  sent_in: Player? = none,
  // If it was made for a ball that has been removed, how many overs back that ball was.
  overs_back: Size = 0,
}

// Returns the same choice after the bowling has changed ends this many times.
pub fn Choice.turned(self, times: Int) -> Choice {
  if times % 2 == 0 { return self }
  in_spite_of = Crease { ..@in_spite_of, batters: @in_spite_of.batters.swapped() }
  Choice { ..self, batters: @batters.swapped(), in_spite_of }
}

// The last over is the one in progress, even if it has no balls yet.
pub data Innings {
  openers: Pair = Pair { striker: 0, non_striker: 1 },
  overs: List<Over> = [Over {}],
  choice: Choice? = none,
  // Who had each of the overs after the one in progress, until an earlier over was reopened.
  later_bowlers: List<Player?> = [],
} where not overs.is_empty(), "needs an over in progress"

// An entry, or the gap after an over's last one.
pub data Place { over: Size, index: Size }
Place is Ordered

pub fn Innings.has(self, place: Place) -> Bool {
  place.over < @overs.size and place.index <= @overs[place.over].entries.size
}

pub fn Innings.entry_at(self, place: Place) -> Entry? {
  (try @overs.get(place.over)).entries.get(place.index)
}

// Returns whether this is the place of a ball, or of the next one, and not of penalty runs or a
// gap.
pub fn Innings.takes_batters(self, place: Place) -> Bool {
  @entry_at(place)?.batters is not none or place == @end()
}

// Returns the batters who are recorded for this ball, or were chosen if it's the next.
pub fn Innings.lineup_at(self, place: Place) -> Lineup? {
  if place == @end() {
    choice = try @choice
    return Lineup {
      batters: choice.batters,
      in_spite_of: choice.in_spite_of,
      sent_in: choice.sent_in,
    }
  }

  entry = try @entry_at(place)
  Lineup { batters: try entry.batters, in_spite_of: entry.in_spite_of, sent_in: entry.sent_in }
}

pub fn Innings.set_lineup(edit self, place: Place, lineup: Lineup) {
  require @takes_batters(place)

  Lineup { batters, in_spite_of, sent_in } = lineup
  if place == @end() {
    // The next ball has batters only on the scorer's word. Other batters make it a new choice.
    overs_back = if @choice is some(was) and was.batters == batters { was.overs_back } else { 0 }
    @choice =
      in_spite_of.map(crease => Choice { batters, in_spite_of: crease, sent_in, overs_back })
    return
  }

  edit entry = @overs[place.over].entries[place.index]
  move_batters(edit entry, batters)
  entry.in_spite_of = in_spite_of
  entry.sent_in = sent_in
}

pub fn Innings.end_of(self, over: Size) -> Place {
  Place { over, index: @overs[over].entries.size }
}

// Returns where the next ball will go.
pub fn Innings.end(self) -> Place { @end_of(@overs.size - 1) }

pub fn Innings.nearest(self, place: Place) -> Place {
  if place.over >= @overs.size { return @end() }
  if @has(place) { place } else { @end_of(place.over) }
}

pub fn Innings.places(self) -> List<Place> {
  claim every place: Place { result.has(place) == continuity.is_place(self, place) }

  var places = List<Place>()
  for over in 0..@overs.size {
    for index in 0..@overs[over].entries.size + 1 {
      invariant every place: Place {
        places.has(place)
          == (continuity.is_place(self, place)
            and (place.over < over or (place.over == over and place.index < index)))
      }

      places.push(Place { over, index })
    }
  }

  places
}

// Returns the place of the first ball after this one, whether or not it has been bowled.
pub fn Innings.ball_after(self, place: Place) -> Place {
  @places().first_where(later => later > place and @takes_batters(later)) else @end()
}

// Returns who is chosen for a ball that's added here: the next, or one in place of a removed one.
pub fn Innings.choice_at(self, place: Place) -> Choice? {
  choice = try @choice
  later = @overs[place.over + 1..]
  is_next = place == @end_of(place.over)
    and later.size <= choice.overs_back
    and later.all(over => over.entries.all(entry => entry.batters is none))
  if is_next { choice.turned(later.size) } else { none }
}

// Returns how many entries come before this place.
pub fn Innings.position_of(self, place: Place) -> Size {
  @overs[..place.over].sum(over => over.entries.size) + place.index
}

pub fn Innings.entry_count(self) -> Size { @position_of(@end()) }

// Returns the place of the first delivery that has at least this many entries before it.
pub fn Innings.first_delivery_from(self, position: Int) -> Place? {
  var to_skip = position
  for number, over in @overs {
    for index in max(to_skip, 0)..over.entries.size {
      if over.entries[index].play.kind.is_delivery { return Place { over: number, index } }
    }

    to_skip -= over.entries.size
  }

  none
}

pub fn Innings.entries_before(self, place: Place) -> List<Entry> {
  @overs[..place.over].flat_map(over => over.entries) + @overs[place.over].entries[..place.index]
}

pub fn Innings.entries(self) -> List<Entry> {
  // It has every ball once, in the order of play, and nothing else.
  claim result.size == laws.start_of(@overs, @overs.size)
  claim every number in 0..@overs.size {
    every index in 0..@overs[number].entries.size {
      result.get(laws.start_of(@overs, number) + index) == @overs[number].entries[index]
    }
  }

  @overs.flat_map(over => over.entries)
}

// An over begins with the bowler's run-up, so a run out backing up counts, as a delivery does.
pub fn begin_an_over(entries: [Entry]) -> Bool {
  entries.any(entry => entry.play.kind.is_delivery or entry.play.wicket?.how == :run_out)
}

pub fn Innings.overs_begun(self) -> Int {
  if begin_an_over(@overs[@overs.size - 1].entries) { @overs.size } else { @overs.size - 1 }
}

// A finished over counts as six balls, however many it really had.
pub fn Innings.balls_on_card(self) -> Int {
  (@overs.size - 1) * balls_per_over + @overs[@overs.size - 1].balls()
}

// Returns how far the innings has got, as in "12.3".
pub fn Innings.overs_text(self) -> Text { overs_text(@balls_on_card()) }

pub fn overs_text(balls: i128) -> Text {
  (overs, rest) = (balls / balls_per_over, balls % balls_per_over)
  if rest == 0 { "{overs}" } else { "{overs}.{rest}" }
}
