// A plain model of who retires at the score, tried on random sessions. It has a file of its own, so
// that it can't use the private functions of retiring.stet.
import ./app { App, with_book }
import ./ball { Player }
import ./book { Book }
import ./game { Game, Side, Terms }
import ./record { Entry, Place }
import ./typing { league_session, type_keys }

fn retires(entry: Entry) -> Bool { entry.play.wicket?.how is some(:retired | :retired_out) }

fn runs_on_card(game: Game, side: Side, batter: Player) -> Int {
  game.figures(side).batting.get(batter)?.runs else 0
}

// Returns whether play had stopped with the ball at this place, which made the score `total`.
fn has_stopped(game: Game, side: Side, place: Place, total: Int) -> Bool {
  innings = game.innings[side]
  number = innings.entries_before(place).size + 1
  is_moved = game.endings[1] == :rain or number <= (game.terms.revised?.moved_at else 0)
  if side == 1 and total >= game.target() and not is_moved { return true }

  next = innings.places()
    .first_where(later => later > place and innings.entry_at(later)?.play.kind.is_delivery == true)
  if next is none and game.endings[side] == :finished { return true }

  over = innings.overs[place.over]
  is_called = next?.over != place.over and (over.balls() >= 6 or over.agreed_balls == over.balls())
  game.overs_given(side) is some(limit) and place.over + (if is_called { 1 } else { 0 }) >= limit
}

// Watches the innings in `now` ball by ball, and returns who should retire, on how many, and after
// which ball.
fn retirements_by_hand(was: Game, now: Game, side: Side, score: Int) -> List<(Player, Int, Place)> {
  innings = now.innings[side]
  var runs = List.filled(now.side_size(side), 0), out = Set<Player>(), total = 0
  var due = List<(Player, Int, Place)>(), later = innings.entries()
  for place in innings.places() {
    entry = innings.entry_at(place) else continue
    _ = later.remove(0)
    total += entry.play.credit().total()
    pair = entry.batters else continue
    if entry.play.is_dismissal() and entry.departed() is some(gone) { out.add(gone) }

    (batter, had) = (pair.striker, runs[pair.striker])
    if entry.play.kind is :hit | :no_ball { runs[batter] += entry.play.runs }
    if not had < score <= runs[batter] or runs_on_card(was, side, batter) >= score { continue }

    in_pavilion = now.side_size(side) - 2 - out.count(player => not pair.has(player))
    needed = if entry.play.wicket is none { 1 } else { 2 }
    next =
      later.first_where(it => it.play.kind.is_delivery or (retires(it) and it.departed() == batter))
    is_gone = out.has(batter) or (next is some(it) and retires(it))
    if not is_gone and in_pavilion >= needed and not has_stopped(now, side, place, total) {
      due.push((batter, runs[batter], place))
    }
  }

  due
}

// Types the keys with "Retire at" as it is and with it blank, and compares the two books.
fn check_retirements(start: App, keys: Str) {
  (was, side) = (start.book.game, start.side)
  score = was.terms.retire_at else panic("a league has a score to retire at")
  var league = copy start
  var blank =
    with_book(start, Book.new(Game { ..was, terms: Terms { ..was.terms, retire_at: none } }))

  type_keys(edit league, keys)
  type_keys(edit blank, keys)

  due = retirements_by_hand(was, blank.book.game, side, score)
  expect league.notice.text.count("has retired") == due.size
  var innings = copy league.book.game.innings[side]
  for (batter, runs, place) in due {
    written = innings.overs[place.over].entries.remove(place.index + 1)
    expect written.play.mark() == "(ret)" and written.departed() == batter
    expect league.notice.text.contains("{was.player_name(side, batter)} has retired on {runs}.")
  }

  expect innings == blank.book.game.innings[side]
  expect not league.queries().is_empty() or league.book.game.result() == blank.book.game.result()
}

test "whatever is typed, the score adds the retirements that are due, and nothing else" (
  seed: u64,
) {
  set_time_limit(120s)
  _ = league_session(seed, (before, after) => {
    if after.mode is :browsing and (after.book != before.book or after.cursor != before.cursor) {
      for keys in ["3", "x4rn", "x4rs", "\r4", "\rn3", "i6", "Ix3rn", "f", "s", "d"] {
        check_retirements(after, keys)
      }
    }
  })
}
