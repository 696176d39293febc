// How the target is shown, on the screen and the scorecard.
import ./card { scorecard }
import ./typing { app_after, limited_app, rained_at_20, screen_of, the_21 }

fn limited_screen(keys: Str) -> Text { screen_of(limited_app(keys)) }

test "a chase with a limit shows the rate required and the par" {
  (keys, line) = each(
    ("O3\r", "need 16 to win from 18 balls at 5.33 an over, par 0"),
    ("O3\r6j.....", "need 10 to win from 12 balls at 5.00 an over, par 5"),
    ("4j4.....k.", "need 14 to win from 16 balls at 5.25 an over, par 7"),
    ("4j4.....k.1", "need 13 to win from 15 balls at 5.20 an over, par 7"),
    ("O3\r2j", "need 14 to win from 17 balls at 4.94 an over, par 0"),
    ("O2\r.j..", "need 11 to win from 9 balls at 7.33 an over, par 2"),
    ("O2\r1j..", "need 10 to win from 9 balls at 6.67 an over, par 2"),
    ("O1\r.j....", "need 6 to win from the last ball at 36.00 an over, par 4"),
  )
  expect limited_screen(the_21 + keys).lines()[1].trim() == "Second side {line}"
}

test "a chase with no limit shows neither" {
  expect screen_of(app_after("4jed")).lines()[1].trim() == "Second side need 5 to win"
}

test "a long name doesn't push the par off the screen" {
  expect limited_screen("t↓↓↓→{"Wold ".repeat(9)}⎋" + the_21).contains("at 5.50 an over, par 0")
}

test "the heading gives a revised target" {
  expect limited_screen(the_21 + "O3\r").contains("overs 0 of 3   target 16")
  expect not limited_screen(the_21).contains("target")
}

test "a correction lists a revised target among the changed figures" {
  rained = rained_at_20 + "\t←d"
  expect limited_screen(rained).contains("Changed: Target 17→18; ")
  expect limited_screen(rained + "u").contains("Target 18→17")
}

test "it's listed when the change is made at the point of play too" {
  expect limited_screen(the_21 + "O3\r").contains("Changed: Target 22→16.")
  expect limited_screen(the_21 + "4j4.....k..er←I.").contains("Target 8→9")
  expect limited_screen(the_21.trim_suffix("e") + "O3\rp5").contains("Target 16→20")
}

test "a target that isn't revised, or hasn't moved, isn't listed" {
  keys = each(the_21 + "\t←\r4", the_21 + "O3\r4j←\r6", "O3\r4j←\r6", "4j.....er")
  expect not limited_screen(keys).contains("Target")
}

test "the scorecard gives a revised target, and each side's overs" {
  (keys, line) = each(
    (the_21 + "O3\r", "Target 16, worked out. Overs: First side 4, Second side 3"),
    (rained_at_20, "Target 17, worked out. Overs: First side 2.3, Second side 2"),
    (the_21 + "4j4.....k.er", "Target 8, worked out. Overs: First side 4, Second side 1.2"),
    ("O2\r4j.....4k.....e", ""),
  )
  expect scorecard(limited_app(keys).book.game).lines()[2] == line
}
