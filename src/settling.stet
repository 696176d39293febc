// Pointing the scorer at queries, and settling them.
part of app

pub fn App.doubt(self) -> Doubt? { query_at(@book.game, @side, @cursor) }

// Returns the queries about both innings' balls, in the order of play.
pub fn App.queries(self) -> List<(Side, Place)> {
  claim every side: Side {
    every place: Place {
      result.has((side, place)) == is_queried(@book.game, side, place)
    }
  }

  @queries_of(0) + @queries_of(1)
}

fn App.queries_of(self, side: Side) -> List<(Side, Place)> {
  queried_places(@book.game, side).map(place => (side, place))
}

// A query about the target comes after all the others.
fn App.go_to_next_query(edit self) {
  all = @queries()
  later = all.first_where(query => query > (@side, @cursor))
  if later is none and @book.game.is_target_queried() {
    @go_to_play()
    @mode = :at_target
    return
  }

  first = all.first() else return @warn("There's nothing to settle.")
  @go_to_query(later else first)
}

fn App.go_to_query(edit self, query: (Side, Place)) {
  if query.0 != @side { @before = none }
  (@side, @cursor) = query
}

fn App.settle_target(edit self, key: Key) {
  {
    match key {
      :char('k') => {
        typed = @book.game.typed_target() else panic("only a typed target is queried")
        @set_target(typed.runs, "Kept the target at {typed.runs}")
      }
      :char('f') => @take_worked_target()
      :char('g') if @queries().first() is some(first) => @go_to_query(first)
      else => @browse(key)
    }
  } catch refusal {
    @warn(@reason_for(refusal))
  }
}

// A correction can only cast doubt on its own ball and those after it.
fn App.point_at_doubt(edit self) {
  claim every place: Place {
    if place >= old @cursor and is_queried(@book.game, @side, place) {
      is_queried(@book.game, @side, @cursor)
    }
  }

  @cursor = queried_places(@book.game, @side).first_where(place => place >= @cursor) else return
}

fn App.keep(edit self) {
  place = @cursor
  match @doubt() {
    none => @warn("There's no query here.")
    some(:already_out(_)) => @warn("A batter who is out can't bat again.")
    some(:after_the_win(_)) => @keep_surplus()
    some(:wrong_batters | :out_of_turn(_)) => {
      what = "Kept the batters in over {place.over + 1}"
      @edit_innings(what, innings => choosing.keep_batters(edit innings, place))
    }
    some(:miscounted(balls)) => {
      what = "Kept over {place.over + 1} at {balls.with_noun("ball", "balls")}"
      @edit_innings(what, innings => scoring.keep_miscount(edit innings, place.over))
    }
  }
}

fn App.keep_surplus(edit self) {
  var game = copy @book.game
  game.play_on()
  @commit(game, "Kept everything after the winning run")
}

// An over can be reopened only if nothing has been bowled since.
pub fn App.can_reopen_over(self) -> Bool {
  next = @cursor.over + 1
  next == @innings().end().over and scoring.can_remove_over(@innings(), next)
}

fn App.fix(edit self) {
  place = @cursor
  doubt = @doubt() else return @warn("There's no query here.")
  if doubt is :after_the_win(_) {
    return @warn("Amend or remove what came after the winning run, or keep it all.")
  }

  if doubt is :miscounted(_) {
    if not @can_reopen_over() {
      return @warn("Insert or remove a ball, or keep the over as it is.")
    }

    what = "Reopened over {place.over + 1}"

    // allow(slow-guard): it counts the balls of one over.
    return @edit_innings(what, innings => scoring.remove_over(edit innings, place.over + 1))
  }

  if place == @innings().end() {
    side_size = @book.game.side_size(@side)
    what = "Changed the batters for the next ball"
    return @edit_innings(what, innings => choosing.fix_choice(edit innings, side_size))
  }

  var game = copy @book.game
  changed = choosing.follow_on(edit game.innings[@side], place, game.side_size(@side))
  if changed == 0 {
    return @warn("There's nobody left to bat. Amend a wicket, or remove this ball.")
  }

  balls = changed.with_noun("ball", "balls")
  @commit(game, "Changed the batters for {balls} from over {place.over + 1}")
}
