// What can happen on one ball, and who is credited with it under the Laws.

// A position on a team sheet.
pub type Player = Size

// The runs that were hit or run. They don't include the one for a wide or a no-ball.
pub type Runs = Int where 0 <= it <= 9

// The last two are things that happen between deliveries. A stoppage is a batter leaving.
pub table Kind    | is_delivery: Bool | is_legal: Bool | is_faced: Bool {
  hit             | true              | true           | true
  bye             | true              | true           | true
  leg_bye         | true              | true           | true
  wide            | true              | false          | false
  no_ball         | true              | false          | true
  no_ball_bye     | true              | false          | true
  no_ball_leg_bye | true              | false          | true
  penalty         | false             | false          | false
  stoppage        | false             | false          | false
}

pub table How | title: Str              | is_bowlers: Bool | can_be_either_batter: Bool {
  bowled      | "bowled"                | true             | false
  caught      | "caught"                | true             | false
  lbw         | "lbw"                   | true             | false
  stumped     | "stumped"               | true             | false
  hit_wicket  | "hit wicket"            | true             | false
  hit_twice   | "hit the ball twice"    | false            | false
  run_out     | "run out"               | false            | true
  obstructing | "obstructing the field" | false            | true
  timed_out   | "timed out"             | false            | true
  retired_out | "retired out"           | false            | true
  retired     | "retired not out"       | false            | true
}

pub type End = striker | non_striker

// A batter's leaving the crease. `end` is where that batter stood as the ball was bowled.
pub data Wicket { how: How, end: End = :striker, fielder: Player? = none }

pub data Play { kind: Kind, runs: Runs = 0, is_all_run: Bool = false, wicket: Wicket? = none }
  where is_possible(kind, runs, wicket), "isn't possible under the Laws"

pub table can_be_out(how: How, kind: Kind, runs: Runs) -> Bool {
  :bowled or :caught or :lbw             | :hit             | 0 => true
  :stumped or :hit_wicket                | :hit or :wide    | 0 => true
  :hit_twice                             | :hit or :no_ball | 0 => true
  :timed_out or :retired_out or :retired | :stoppage        | 0 => true
  :run_out                               | :stoppage        | 0 => true
  _                                      | :stoppage        | _ => false
  _                                      | :penalty         | _ => false
  :run_out or :obstructing               | _                | _ => true
  _                                      | _                | _ => false
}

pub fn is_possible(kind: Kind, runs: Runs, wicket: Wicket?) -> Bool {
  fallen = wicket else return kind is not :stoppage
  can_be_out(fallen.how, kind, runs) and (fallen.end is :striker or fallen.how.can_be_either_batter)
}

// The columns of the scorebook that runs can go in.
pub data Credit {
  batter: Size = 0,
  wides: Size = 0,
  no_balls: Size = 0,
  byes: Size = 0,
  leg_byes: Size = 0,
  penalties: Size = 0,
}

pub fn Credit.against_bowler(self) -> Int { @batter + @wides + @no_balls }
pub fn Credit.extras(self) -> Int { @wides + @no_balls + @byes + @leg_byes + @penalties }
pub fn Credit.total(self) -> Int { @batter + @extras() }

pub fn Play.credit(self) -> Credit {
  match @kind {
    :hit => Credit { batter: @runs }
    :bye => Credit { byes: @runs }
    :leg_bye => Credit { leg_byes: @runs }
    :wide => Credit { wides: 1 + @runs }
    :no_ball => Credit { no_balls: 1, batter: @runs }
    :no_ball_bye => Credit { no_balls: 1, byes: @runs }
    :no_ball_leg_bye => Credit { no_balls: 1, leg_byes: @runs }
    :penalty => Credit { penalties: @runs }
    :stoppage => Credit {}
  }
}

pub fn Play.is_boundary(self, runs: Runs) -> Bool {
  @credit().batter == runs and not @is_all_run and @wicket is none
}

// A batter who retires not out leaves the crease, but no wicket falls.
pub fn Play.is_dismissal(self) -> Bool { @wicket is some(wicket) and wicket.how is not :retired }

pub fn Play.is_bowlers_wicket(self) -> Bool { @wicket is some(wicket) and wicket.how.is_bowlers }

// Returns how the ball is written in an over, such as "4", "2lb" or "wd+W".
pub fn Play.mark(self) -> Text {
  more = if @runs == 0 { "" } else { "+{@runs}" }
  scored: Text = match @kind {
    :hit => if @runs == 0 { "" } else { "{@runs}" }
    :bye => "{@runs}b"
    :leg_bye => "{@runs}lb"
    :wide => "wd{more}"
    :no_ball => "nb{more}"
    :no_ball_bye => "nb+{@runs}b"
    :no_ball_leg_bye => "nb+{@runs}lb"
    :penalty => "{@runs}pen"
    :stoppage => return if @is_dismissal() { "(W)" } else { "(ret)" }
  }

  if @wicket is none {
    return if scored.is_empty() { "•" } else { scored }
  }

  if scored.is_empty() { "W" } else { "{scored}+W" }
}
