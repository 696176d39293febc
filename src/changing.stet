// The changes between balls: of ends, batters, bowler, over and innings.
part of app

// Returns the batters, if the cursor is on a ball or at the next one.
fn App.selected_batters(edit self) -> Pair? {
  has_next_ball = @is_at_play() and @book.game.endings[@side] is none
  if @innings().entry_at(@cursor)?.batters is not none or has_next_ball {
    if @batters() is some(pair) { return pair }
  }

  @warn("Nobody is batting here.")
  none
}

fn App.swap_ends(edit self) {
  pair = @selected_batters() else return
  place = @cursor
  what = "Swapped ends in over {place.over + 1}"
  @edit_innings(what, innings => choosing.set_batters(edit innings, place, pair.swapped()))
}

fn App.ask_for_batter(edit self, end: End) {
  pair = @selected_batters() else return
  @ask(:batter(pair, end))
}

fn App.put_batter(edit self, pair: Pair, end: End, player: Player) {
  place = @cursor
  what = "Put in {@book.game.player_name(@side, player)}"
  @edit_innings(what, innings => choosing.send_in(edit innings, place, pair, end, player))
}

fn App.put_bowler(edit self, from: Place, player: Player) {
  was = Card.of(@book.game, @side)
  what = "Gave over {from.over + 1} to {@book.game.player_name(other(@side), player)}"
  @edit_innings(what, innings => scoring.set_bowler(edit innings, from, player))

  // Even at the point of play, this may correct the balls that the over already has.
  if @innings().entry_at(from) is not none { @before = was }
}

fn App.call_over(edit self) {
  place = @cursor
  is_on_ball = @is_at_play() or @innings().entry_at(place) is not none
  if not (is_on_ball and scoring.can_call_over(@innings(), place)) {
    return @warn("An over already ends here.")
  }

  // allow(slow-guard): it looks through one over.
  @edit_innings("Ended over {place.over + 1}", innings => scoring.call_over(edit innings, place))
}

fn App.begin_ending(edit self) {
  @go_to_play()
  if @book.game.result() is not none { return @warn("The match is over.") }
  if @book.game.finish(@side) is none { @mode = :ending } else { @end_innings(:finished) }
}

fn App.answer_ending(edit self, key: Key) {
  match key {
    :char('d') => @end_innings(:called_off)
    :char('a') => @end_innings(:finished)
    :char('r') => @end_by_rain()
    :char('n') => @end_innings(:abandoned)
    else => @mode = :ending
  }
}

fn App.end_innings(edit self, ending: Ending) {
  var game = copy @book.game
  game.endings[@side] = ending
  if ending is :abandoned { return @commit(game, "Abandoned the match") }
  @commit(game, "Closed {game.team_name(@side)}'s innings")
}
