// Turns the keys for one ball into a play, and says at each point which keys can come next.
import ./ball { End, How, Kind, Play, Runs, Wicket, can_be_out }

pub type Keypad = ready | runs(Kind) | all_run(Kind) | how_out(Kind, Runs) | who(Kind, Runs, How)

pub type Press = more(Keypad) | done(Play)

table how_key(how: How, kind: Kind) -> Char {
  :run_out                     | :stoppage => 'b'
  :bowled                      | _         => 'b'
  :caught                      | _         => 'c'
  :lbw                         | _         => 'l'
  :stumped                     | _         => 's'
  :hit_wicket                  | _         => 'h'
  :hit_twice or :timed_out     | _         => 't'
  :run_out or :retired         | _         => 'r'
  :obstructing or :retired_out | _         => 'o'
}

// No runs at all can't be byes or a penalty.
table fewest_runs(kind: Kind) -> Runs {
  :hit or :wide or :no_ball or :stoppage => 0
  else                                   => 1
}

fn runs_for(key: Char, kind: Kind) -> Runs? {
  runs = if key == '.' { 0 } else { try key.to_digit(10) }
  if runs < fewest_runs(kind) { none } else { Runs.of(runs) }
}

// Returns none if the key means nothing here.
pub fn Keypad.press(self, key: Char) -> Press? {
  match self {
    :ready => match key {
      'w' => :more(:runs(:wide))
      'n' => :more(:runs(:no_ball))
      'b' => :more(:runs(:bye))
      'l' => :more(:runs(:leg_bye))
      'p' => :more(:runs(:penalty))
      'r' => :more(:how_out(:stoppage, 0))
      else => after_kind(:hit, key)
    }
    :runs(kind) => after_kind(kind, key)
    :all_run(kind) => :done(Play { kind, runs: try runs_for(key, kind), is_all_run: true })
    :how_out(kind, runs) => after_wicket_key(kind, runs, key)
    :who(kind, runs, how) => {
      end: End = match key {
        's' => :striker
        'n' => :non_striker
        else => return none
      }

      :done(Play { kind, runs, wicket: Wicket { how, end } })
    }
  }
}

fn after_kind(kind: Kind, key: Char) -> Press? {
  match key {
    'x' if kind.is_delivery => :more(:how_out(kind, fewest_runs(kind)))
    'a' if kind is :hit | :no_ball => :more(:all_run(kind))
    'b' if kind is :no_ball => :more(:runs(:no_ball_bye))
    'l' if kind is :no_ball => :more(:runs(:no_ball_leg_bye))
    else => :done(Play { kind, runs: try runs_for(key, kind) })
  }
}

fn after_wicket_key(kind: Kind, runs: Runs, key: Char) -> Press? {
  if kind.is_delivery and runs_for(key, kind) is some(completed) {
    return :more(:how_out(kind, completed))
  }

  how = try ways_out(kind, runs).first_where(way => how_key(way, kind) == key)
  if how.can_be_either_batter { return :more(:who(kind, runs, how)) }
  :done(Play { kind, runs, wicket: Wicket { how } })
}

fn ways_out(kind: Kind, runs: Runs) -> List<How> {
  How.all.filter(how => can_be_out(how, kind, runs))
}

// A key, and what it does.
pub data Hint { key: Text, meaning: Text }

pub fn hint(key: Str, meaning: Str) -> Hint { Hint { key, meaning } }

pub fn Keypad.question(self) -> Text {
  match self {
    :ready => "What happened?"
    :runs(:penalty) => "How many penalty runs to the batting side?"
    :runs(:wide) => "Wide, and how many more runs?"
    :runs(:no_ball) => "No-ball, and how many runs off the bat?"
    :runs(:bye | :no_ball_bye) => "How many byes?"
    :runs(:leg_bye | :no_ball_leg_bye) => "How many leg byes?"
    :runs(_) => "How many runs?"
    :all_run(_) => "All run. How many?"
    :how_out(:stoppage, _) => "Why is a batter leaving?"
    :how_out(:hit, 0) => "How out?"
    :how_out(kind, runs) => "How out, after {Play { kind, runs }.mark()}?"
    :who(_, _, how) => "Which batter: {how.title}?"
  }
}

pub fn Keypad.hints(self, striker: Str, non_striker: Str) -> List<Hint> {
  wicket = hint("x", "wicket")
  match self {
    :ready => [
      hint(".", "dot"),
      hint("1-9", "runs"),
      hint("w", "wide"),
      hint("n", "no-ball"),
      hint("b", "bye"),
      hint("l", "leg bye"),
      wicket,
      hint("r", "retire"),
    ]
    :runs(:no_ball) => [
      hint(".", "none"),
      hint("1-9", "runs"),
      hint("b", "byes"),
      hint("l", "leg byes"),
      wicket,
    ]
    :runs(:wide) => [hint(".", "none"), hint("1-9", "runs"), wicket]
    :runs(:penalty) | :all_run(_) => [hint("1-9", "runs")]
    :runs(_) => [hint("1-9", "runs"), wicket]
    :how_out(kind, runs) => {
      var ways = ways_out(kind, runs).map(
        how => hint(
          "{how_key(how, kind)}",
          if how is :run_out and kind is :stoppage { "run out backing up" } else { how.title },
        )
      )
      if kind.is_delivery { ways.push(hint("1-9", "runs completed")) }
      ways
    }
    :who(_, _, _) => [hint("s", striker), hint("n", non_striker)]
  }
}
