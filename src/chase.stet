// Where the chase reached its target.
part of game

// The entry of the chase that reached the target, and how many came before it.
pub data Win { target: i128, play: Play, position: Size }

// Returns what counts of the next ball. A wide or a no-ball scores its run as it's called, so if
// that wins the match, nothing else happens.
pub fn Game.what_counts(self, play: Play) -> Play {
  claim {
    is_level = @endings[0] is not none | some(:abandoned)
      and rain_rules.total(self, 1) + 1 == rain_rules.target(self)
    if is_level and laws.wides(play) + laws.no_balls(play) > 0 {
      laws.runs_scored(result) == 1
        and result.wicket is none
        and laws.no_balls(result) == laws.no_balls(play)
        and laws.wides(result) + laws.no_balls(result) == 1
    } else {
      result == play
    }
  }

  if not play.kind.is_delivery or play.kind.is_legal { return play }
  if @batting_side() == 0 or @total(1) + 1 != @target() { return play }
  Play { kind: if play.kind is :wide { :wide } else { :no_ball } }
}

pub fn Game.win(self) -> Win? {
  target = @target()
  var needed = target
  for position, entry in @innings[1].entries() {
    needed -= entry.play.credit().total()
    if needed <= 0 { return Win { target, play: entry.play, position } }
  }

  none
}

// Returns the entries of the chase from the one that reached the target.
fn Game.from_winning_run(self) -> List<Entry> {
  win = @win() else return []
  @innings[1].entries().split_off(win.position)
}

// Returns the chase as it stood when the scorer last moved the target.
fn Game.earlier_entries(self) -> List<Entry> {
  revised = @terms.revised else return []
  @innings[1].entries().first_items(revised.earlier_entries)
}

// Returns whether moving the target won the match, rather than a ball.
pub fn Game.was_already_there(self) -> Bool {
  @earlier_entries().sum(entry => entry.play.credit().total()) >= @target()
}

// Returns whether the match was over after these first entries of the chase. It wasn't if they only
// reach a target that was moved afterwards, by the scorer or by rain.
pub fn Game.was_won_by(self, entries: [Entry]) -> Bool {
  @endings[1] != :rain
    and entries.size > @earlier_entries().size
    and entries.sum(entry => entry.play.credit().total()) >= @target()
}
