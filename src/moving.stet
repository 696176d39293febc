// Moving the cursor through the overs.
part of app

const overs_per_page = 5

fn App.go_to_play(edit self) {
  @side = @book.game.batting_side()
  @cursor = @innings().end()
  @before = none
}

// A change that was made at the point of play has no place of its own.
fn App.go_to_change(edit self, label: Label) {
  place = label.place else return @go_to_play()
  @side = label.side
  @cursor = @innings().nearest(place)
}

fn App.switch_innings(edit self) {
  if @book.game.batting_side() == 0 { return @warn("The second innings hasn't begun.") }
  @side = other(@side)
  @cursor = @innings().end()
  @before = none
}

// The gap after an over is skipped unless there's a reason to go there.
fn App.is_stop(self, place: Place) -> Bool {
  @innings().entry_at(place) is not none
    or place.index == 0
    or place == @innings().end()
    or query_at(@book.game, @side, place) is not none
}

fn App.step_back(edit self) {
  @cursor =
    @innings().places().last_where(place => place < @cursor and @is_stop(place)) else @cursor
}

fn App.step_on(edit self) {
  @cursor =
    @innings().places().first_where(place => place > @cursor and @is_stop(place)) else @cursor
}

fn App.go_to_over(edit self, over: Int) {
  @cursor = @innings().nearest(Place { over: max(over, 0), index: @cursor.index })
  if not @is_stop(@cursor) { @step_back() }
}

fn App.place_after_cursor(self) -> Place {
  @innings().nearest(Place { ..@cursor, index: @cursor.index + 1 })
}
