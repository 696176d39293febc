// The keys that change the terms of a match when it rains.
part of app

pub type Setting = overs | target

fn App.reason_for(self, refusal: revising.Refusal) -> Text {
  match refusal {
    :no_limit => "The team sheets have no limit of overs."
    :abandoned => "The match has been abandoned."
    :no_number => "Type a number of overs, from 1 to the team sheets' limit."
    :no_overs => "A side needs at least one over."
    :above_limit(limit) => "That's more than the team sheets' limit of {overs_phrase(limit)}."
    :overs_begun(side, overs) =>
      "{@book.game.team_name(side)} have already begun {overs_phrase(overs)}."
    :no_over_finished => "Rain can't end an innings until an over is finished."
    :no_chase => "A target can only be typed in the chase."
    :target_out_of_range => "A target has to be from 1 to 999."
  }
}

fn overs_phrase(overs: Int) -> Text { overs.with_noun("over", "overs") }

// The scorer may type the number without looking up, and it mustn't be scored as runs.
fn App.ignore_number(edit self, reason: Str, key: Key) {
  match key {
    :char('0'..='9') | :backspace => @mode = :refusing(reason)
    :enter => @warn(reason)
    else => @browse(key)
  }
}

fn App.begin_setting(edit self, setting: Setting) {
  @go_to_play()
  @mode = :setting(setting, "")
  {
    match setting {
      :overs => revising.check_overs_can_change(@book.game)
      :target => revising.check_target_can_change(@book.game)
    }
  } catch refusal {
    @mode = :refusing(@reason_for(refusal))
  }
}

fn App.key_number(edit self, setting: Setting, take digits: Text, key: Key) {
  match key {
    :enter => return @enter_number(setting, digits)
    :char(char) if char.is_digit() => digits.push_char(char)
    :backspace => _ = digits.pop()
    else => {}
  }

  @mode = :setting(setting, digits)
}

fn App.enter_number(edit self, setting: Setting, digits: Str) {
  {
    match setting {
      :overs => @set_overs(digits)
      :target => @type_target(digits)
    }
  } catch refusal {
    // The scorer will type another number, which mustn't be scored as runs.
    @warn(@reason_for(refusal))
    @mode = :setting(setting, "")
  }
}

fn App.set_overs(edit self, digits: Str) {
  var game = copy @book.game
  whom: Text = if game.can_first_side_bat() { "each side" } else { game.team_name(1) }
  overs = digits.to_int() else fail revising.Refusal.no_number
  revising.set_overs(edit game, overs)
  @commit(game, "Gave {whom} {overs_phrase(overs)}")
}

fn App.end_by_rain(edit self) {
  var game = copy @book.game
  revising.end_by_rain(edit game) catch refusal { return @warn(@reason_for(refusal)) }
  @commit(game, "Ended {game.team_name(@side)}'s innings for rain")
}

fn App.type_target(edit self, digits: Str) {
  if digits.is_empty() { return @take_worked_target() }
  runs = parse_target(digits) else fail revising.Refusal.target_out_of_range
  @set_target(runs, "Set the target to {runs}")
}

fn parse_target(digits: Str) -> TypedRuns? { TypedRuns.of(try digits.to_int()) }

fn App.take_worked_target(edit self) { @set_target(none, "Returned to the worked target") }

fn App.set_target(edit self, runs: TypedRuns?, what: Str) {
  var game = copy @book.game
  revising.set_target(edit game, runs)
  @commit(game, what)
}
