// Where the chase reached its target, and what to make of anything after that.
//
// The terms have two marks that point into the chase by counting its entries: `moved_at`, and the
// win in `played_on`. They're set here, and kept in step with the entries.
part of game

// The entry of the chase that reached the target, and how many came before it.
pub data Win { target: i128, play: Play, position: Size }

// Returns what counts of the next ball. A wide or a no-ball scores its run as it's called, so if
// that wins the match, nothing else happens.
pub fn Game.what_counts(self, play: Play) -> Play {
  claim {
    is_level = @endings[0] is not none | some(:abandoned)
      and rain_rules.total(self, 1) + 1 == rain_rules.target(self)
    if is_level and laws.wides(play) + laws.no_balls(play) > 0 {
      laws.runs_scored(result) == 1
        and result.wicket is none
        and laws.no_balls(result) == laws.no_balls(play)
        and laws.wides(result) + laws.no_balls(result) == 1
    } else {
      result == play
    }
  }

  if not play.kind.is_delivery or play.kind.is_legal { return play }
  if @batting_side() == 0 or @total(1) + 1 != @target() { return play }
  Play { kind: if play.kind is :wide { :wide } else { :no_ball } }
}

// Returns the win, and how many runs were still needed off its entry. Whatever else asks where the
// chase ended goes by this.
fn Game.winning_run(self) -> (Win, i128)? {
  target = @target()
  var needed = target, position = 0
  for over in @innings[1].overs {
    for entry in over.entries {
      runs = entry.play.credit().total()
      if runs >= needed { return (Win { target, play: entry.play, position }, needed) }
      needed -= runs
      position += 1
    }
  }

  none
}

fn Game.win(self) -> Win? { (try @winning_run()).0 }

// Returns the entries of the chase from the one that reached the target.
fn Game.from_winning_run(self) -> List<Entry> {
  win = @win() else return []
  @innings[1].entries().split_off(win.position)
}

// Returns how many of the chase's entries came before the scorer last moved the target.
fn Game.moved_at(self) -> Size { @terms.revised?.moved_at else 0 }

// Returns whether moving the target won the match, rather than a ball.
fn Game.was_already_there(self) -> Bool {
  @moved_at() > 0 and @win() is some(win) and win.position < @moved_at()
}

// Returns whether the match was over by this place in the chase. It wasn't if the runs only reach a
// target that was moved afterwards, by the scorer or by rain.
pub fn Game.was_won_before(self, place: Place) -> Bool {
  position = @innings[1].position_of(place)
  @endings[1] != :rain
    and position > @moved_at()
    and @win() is some(win)
    and win.position < position
}

// What a correction has left after the winning run. It's either a whole ball, or what came after
// the call of a wide or a no-ball that won the match.
pub data Surplus { place: Place, is_whole_ball: Bool }

// Returns the first delivery that play would have refused or cut short, unless they all count.
pub fn Game.first_surplus(self) -> Surplus? {
  if @endings[1] is some(:rain | :abandoned) or @terms.played_on is not none { return none }
  (win, needed) = try @winning_run()
  has_more_than_call =
    not win.play.kind.is_legal and (win.play.runs > 0 or win.play.wicket is not none)
  first_too_late = if needed == 1 and has_more_than_call { win.position } else { win.position + 1 }

  place = try @innings[1].first_delivery_from(max(first_too_late, @moved_at()))
  Surplus { place, is_whole_ball: @innings[1].position_of(place) > win.position }
}

// Lets every ball count, for as long as the target and the winning ball stay as they are.
pub fn Game.play_on(edit self) { @terms.played_on = @win() }

// Comes after every change.
pub fn Game.drop_lapsed_play_on(edit self) {
  if @terms.played_on is some(kept) and @win() != kept { @terms.played_on = none }
}

// Takes new terms. If that moves the target, it marks how far the chase had got.
pub fn Game.revise(edit self, take revised: Revised) {
  was = @target()
  @terms.revised = revised
  if @target() != was {
    revised.moved_at = @innings[1].entry_count()
    @terms.revised = revised
  }
}

// Makes a change to a side's innings. If that adds or removes an entry, which has to be at `place`,
// the marks stay at the same point in the play.
pub fn Game.edit_innings<E>(edit self, side: Side, place: Place, change: fn(edit Innings) fails E) {
  if side == 0 { return change(edit @innings[0]) }
  (position, count) = (@innings[1].position_of(place), @innings[1].entry_count())

  // Once the match was won by moving the target, a ball that's added there can only be one that was
  // missed before it.
  is_missed = position == @moved_at() and @was_already_there()

  change(edit @innings[1])
  added = @innings[1].entry_count() - count
  @shift_marks(position, added, position < @moved_at() or (added > 0 and is_missed))
}

// `added` is 1 if an entry was added at this position, -1 if one was removed, and otherwise 0.
fn Game.shift_marks(edit self, position: Size, added: Int, is_before_move: Bool) {
  claim rain_rules.keeps_record(old self, self) and rain_rules.keeps_overs(old self, self)
  claim rain_rules.typed(self) == rain_rules.typed(old self)

  if is_before_move and edit @terms.revised is some(revised) { revised.moved_at += added }
  if @terms.played_on is some(win) and position <= win.position {
    is_removed = added < 0 and position == win.position
    @terms.played_on = if is_removed { none } else { Win { ..win, position: win.position + added } }
  }
}
