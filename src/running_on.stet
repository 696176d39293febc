// A chase that has more in it after the winning run, which only a correction can bring about.
import ./game { Game }
import ./record { Place }

// It's either the whole ball, or what came after the call of a wide or a no-ball that won the
// match.
pub data Surplus { place: Place, is_whole_ball: Bool }

// Returns the first delivery that play would have refused or cut short, unless they all count.
pub fn first_surplus(game: Game) -> Surplus? {
  if game.endings[1] is some(:rain | :abandoned) or game.terms.played_on is not none { return none }
  earlier_entries = game.terms.revised?.earlier_entries else 0
  var needed = game.target(), seen = 0
  for number, over in game.innings[1].overs {
    for index, entry in over.entries {
      play = entry.play
      has_more_than_call = not play.kind.is_legal and (play.runs > 0 or play.wicket is not none)
      is_surplus = needed <= 0 or (needed == 1 and has_more_than_call)
      if play.kind.is_delivery and is_surplus and seen >= earlier_entries {
        return Surplus { place: Place { over: number, index }, is_whole_ball: needed <= 0 }
      }

      needed -= play.credit().total()
      seen += 1
    }
  }

  none
}

// Lets every ball count, for as long as the target and the winning ball stay as they are.
pub fn keep(edit game: Game) { game.terms.played_on = game.win() }

// Comes after every change.
pub fn drop_lapsed(edit game: Game) {
  if game.terms.played_on is some(kept) and game.win() != kept { game.terms.played_on = none }
}
