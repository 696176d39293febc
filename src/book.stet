// A match, with the history that lets any change be undone. A step in the history holds just the
// overs that changed, so that all of it can be saved after every ball.
import json { Json }
import ./ball { Player }
import ./game { Ending, Game, Side, Terms }
import ./old_books { up_to_date }
import ./record { Choice, Innings, Over, Pair, Place }

// Puts `overs` in place of those from `start` up to `end`.
data InningsPatch {
  openers: Pair,
  choice: Choice?,
  later_bowlers: List<Player?> = [],
  start: Size,
  end: Size,
  overs: List<Over>,
}

fn InningsPatch.between(from: Innings, to: Innings) -> InningsPatch {
  claim result.start <= result.end <= from.overs.size
  claim from.overs[..result.start] + result.overs + from.overs[result.end..] == to.overs
  claim result.openers == to.openers and result.choice == to.choice
  claim result.later_bowlers == to.later_bowlers

  shorter = min(from.overs.size, to.overs.size)
  var start = 0
  while start < shorter and from.overs[start] == to.overs[start] { start += 1 }

  var end = from.overs.size, to_end = to.overs.size
  while end > start and to_end > start and from.overs[end - 1] == to.overs[to_end - 1] {
    end -= 1
    to_end -= 1
  }

  InningsPatch {
    openers: to.openers,
    choice: to.choice,
    later_bowlers: to.later_bowlers,
    start,
    end,
    overs: to.overs[start..to_end],
  }
}

// Returns none if the patch doesn't fit, which takes a damaged file.
fn patched_innings(innings: Innings, changes: InningsPatch?) -> Innings? {
  patch = changes else return innings
  if not patch.start <= patch.end <= innings.overs.size { return none }
  overs = innings.overs[..patch.start] + patch.overs + innings.overs[patch.end..]
  if overs.is_empty() { return none }
  Innings {
    openers: patch.openers,
    overs,
    choice: patch.choice,
    later_bowlers: patch.later_bowlers,
  }
}

// A part that's none stays as it is.
data Patch { terms: Terms?, first: InningsPatch?, second: InningsPatch?, endings: [Ending?; 2] }

fn Patch.between(from: Game, to: Game) -> Patch {
  claim patched(from, result) == some(to)

  Patch {
    terms: if from.terms == to.terms { none } else { to.terms },
    first: changes_between(from.innings[0], to.innings[0]),
    second: changes_between(from.innings[1], to.innings[1]),
    endings: to.endings,
  }
}

fn changes_between(from: Innings, to: Innings) -> InningsPatch? {
  claim patched_innings(from, result) == some(to)

  if from == to { none } else { InningsPatch.between(from, to) }
}

fn patched(game: Game, patch: Patch) -> Game? {
  Game {
    terms: patch.terms else copy game.terms,
    innings: [
      try patched_innings(game.innings[0], patch.first),
      try patched_innings(game.innings[1], patch.second),
    ],
    endings: patch.endings,
  }
}

// What a change was, in the scorer's words, and where it was made if it was a correction.
pub data Label { what: Text, side: Side, place: Place? }

data Step { label: Label, patch: Patch }

pub type Book { pub readonly game: Game, to_undo: List<Step>, to_redo: List<Step> }

pub fn Book.new(game: Game = Game {}) -> Book { Book { game, to_undo: [], to_redo: [] } }

// `steps` is `earlier` with one more step, which turns the match `now` into `was`.
spec fn leads_back(steps: [Step], now: Game, earlier: [Step], was: Game) -> Bool {
  steps.size == earlier.size + 1
    and steps[..earlier.size] == earlier
    and patched(now, steps[earlier.size].patch) == some(was)
}

pub fn Book.change(edit self, game: Game, label: Label) {
  claim @game == game and leads_back(@to_undo, @game, old @to_undo, old @game)

  @to_undo.push(Step { label, patch: Patch.between(game, @game) })
  @to_redo.clear()
  @game = game
}

// Returns none if there's nothing to undo.
pub fn Book.undo(edit self) -> Label? {
  claim (result is none) == (old @to_undo).is_empty()
  claim if result is none {
    self == old self
  } else {
    leads_back(old @to_undo, old @game, @to_undo, @game)
      and leads_back(@to_redo, @game, old @to_redo, old @game)
  }

  take_step(edit @game, edit @to_undo, edit @to_redo)
}

pub fn Book.redo(edit self) -> Label? {
  claim (result is none) == (old @to_redo).is_empty()
  claim if result is none {
    self == old self
  } else {
    leads_back(old @to_redo, old @game, @to_redo, @game)
      and leads_back(@to_undo, @game, old @to_undo, old @game)
  }

  take_step(edit @game, edit @to_redo, edit @to_undo)
}

fn take_step(edit game: Game, edit ahead: List<Step>, edit behind: List<Step>) -> Label? {
  step = try ahead.pop()
  next = patched(game, step.patch) else panic("a step of the history doesn't fit the match")
  behind.push(Step { label: step.label, patch: Patch.between(next, game) })
  game = next
  step.label
}

data Saved {
  game: Game,
  to_undo: List<Step>,
  to_redo: List<Step>,
  // An earlier program didn't note who was sent in.
  has_sent_in: Bool = false,
}

Saved is Json { is_saved = true }

pub fn Book.to_json(self) -> Text {
  json.encode(Saved { game: @game, to_undo: @to_undo, to_redo: @to_redo, has_sent_in: true })
}

pub table Damage | message: LogLine {
  unknown_player | "it names a player who isn't on the team sheet"
  broken_history | "its history doesn't fit the match"
}

// The whole history is tried now, so that an undo can't find damage in the middle of a match.
pub fn Book.from_json(bytes: [u8]) -> Book {
  saved = json.decode_saved<Saved>(bytes)
  if not saved.game.knows_every_player() { fail Damage.unknown_player }
  Book {
    game: up_to_date(saved.game, saved.has_sent_in),
    to_undo: read_steps(saved.game, saved.to_undo, saved.has_sent_in),
    to_redo: read_steps(saved.game, saved.to_redo, saved.has_sent_in),
  }
}

// Returns steps that lead through the same matches, each brought up to date.
fn read_steps(take start: Game, saved: [Step], has_sent_in: Bool) -> List<Step> {
  var from = up_to_date(start, has_sent_in), reached = start, steps = List<Step>()
  for step in reverse saved {
    reached = patched(reached, step.patch) else fail Damage.broken_history
    if not reached.knows_every_player() { fail Damage.unknown_player }
    to = up_to_date(reached, has_sent_in)
    steps.push(Step { label: step.label, patch: Patch.between(from, to) })
    from = to
  }

  steps.reverse()
  steps
}
