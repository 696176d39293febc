// These tests run the real main on a simulated machine.
import server/scenarios {
  HostProcess, becomes_true, power_loss, read_file, run_command, set_disk_fault, start_command,
  wait, write_file,
}

fn screen(scorer: HostProcess) -> Text {
  var pane = tui.Pane.new(80, 24, 0)
  _ = pane.push(scorer.terminal_output().bytes)
  pane.frame(0).text()
}

// Types the keys, and waits for the screen to show the text.
fn press(scorer: HostProcess, keys: Str, expected: Str) {
  scorer.type_text(keys)
  expect becomes_true(2s, () => screen(scorer).contains(expected))
}

fn open_match() -> HostProcess {
  scorer = start_command("wold", has_terminal: true)
  expect becomes_true(2s, () => screen(scorer).contains("First side"))
  press(scorer, "\x1b", "Batting")  // A new match begins at the team sheets.
  scorer
}

fn saved_balls() -> Int {
  saved = read_file("wold/book.json") else return 0
  Book.from_json(saved).game.innings[0].entries().size
}

test "a match is saved with its scorecard, and q quits" with scenarios {
  scenarios.run(main, autostart: false, () => {
    scorer = open_match()
    scorer.type_text("4j6q")
    expect scorer.wait_for_exit(1s) == 0 and saved_balls() == 2
    expect read_file("wold/scorecard.txt") is some(text) and text.contains("First side 10-0")
  })
}

test "README.md's first match runs as shown" with scenarios {
  scenarios.run(main, autostart: false, () => {
    (up, right, left) = ("\x1b[A", "\x1b[C", "\x1b[D")
    scorer = start_command("saturday", has_terminal: true)
    press(scorer, "", "The teams")
    press(scorer, "20\r\r\rUpper Wold\r\rAbbot\rBaker\rCole", "Cole_")
    press(scorer, "{right}{up.repeat(4)}Nether End\r\rOram\rPike\x1b", "Batting")
    press(scorer, "4a1.w.6xcb21b", "15-1   overs 1.1 of 20")
    press(scorer, "{up}{left}\rl4", "Changed: Abbot runs 6→2, fours 1→0; Oram conceded")
    scorer.type_text("\x1bq")
    expect scorer.wait_for_exit(1s) == 0
    expect read_file("saturday/scorecard.txt") == """
      Upper Wold v Nether End
      In progress

      Upper Wold 15-1 (overs 1.1)

      Batting                   R    B  4s  6s
      Abbot    not out          2    3   0   0
      Baker    c Pike b Oram    6    3   0   1
      Cole     not out          2    1   0   0
      Extras   5 (lb 4, wd 1)
      Fall of wickets: 1-12

      Bowling       O   M    R   W  wd  nb
      Oram          1   0   10   1   1   0
      Pike        0.1   0    1   0   0   0

      """
  })
}

test "after a dead battery, the match carries on and can still be undone" with scenarios {
  scenarios.run(main, autostart: false, () => {
    press(open_match(), "4j6", "10-0")
    power_loss()
    scorer = open_match()
    press(scorer, "1", "11-0")
    press(scorer, "uu", "4-0")
    scorer.type_text("\x03")
    expect scorer.wait_for_exit(1s) == 130
  })
}

test "cut overs, a typed target and its query survive a dead battery" with scenarios {
  scenarios.run(main, autostart: false, () => {
    scorer = open_match()
    press(scorer, "t4\r\x1b4j.....4kerT9\rO2\r", "gone from 6 to 12")
    power_loss()
    press(open_match(), "", "Is the target still 9?")
    power_loss()
    press(open_match(), "uu", "need 7 to win from 6 balls")
  })
}

test "a retirement survives a dead battery, and is undone with its ball" with scenarios {
  scenarios.run(main, autostart: false, () => {
    press(open_match(), "t4\r10\r\x1b4j44", "Player 1 has retired on 12.")
    power_loss()
    scorer = open_match()
    expect screen(scorer).contains("retired not out")
    press(scorer, "u", "Next: Player 10 to Player 1,")
    expect saved_balls() == 2
    press(scorer, "2", "Player 1 has retired on 10.")
  })
}

test "whatever fails, a ball that was shown with no warning is in the book" with scenarios {
  scenarios.run(main, autostart: false, () => {
    scorer = open_match()
    press(scorer, "1j", "1-0")

    var shown = 1
    simulate(
      () => for total in 2..=3 {
        scorer.type_text("1")
        wait(300ms)
        text = screen(scorer)
        if text.contains(" {total}-0 ") and not text.contains("NOT SAVED") { shown = total }
      }
    )

    power_loss()
    expect shown <= saved_balls() <= 3
  })
}

test "scoring goes on with a full disk, and is saved once there's room" with scenarios {
  scenarios.run(main, autostart: false, () => {
    scorer = open_match()
    set_disk_fault(:full)
    press(scorer, "4j", "NOT SAVED")
    press(scorer, "q6", "10-0")
    set_disk_fault(:ok)
    expect becomes_true(3s, () => not screen(scorer).contains("NOT SAVED")) and saved_balls() == 2
    scorer.type_text("q")
    expect scorer.wait_for_exit(1s) == 0
  })
}

test "a book that can't be saved is printed at the end" with scenarios {
  scenarios.run(main, autostart: false, () => {
    scorer = open_match()
    set_disk_fault(:full)
    press(scorer, "4j", "NOT SAVED")
    scorer.type_text("\x03")
    expect scorer.wait_for_exit(1s) == 1 and scorer.terminal_output().contains(`"runs":4`)
  })
}

test "a second copy can't open the same match" with scenarios {
  scenarios.run(main, autostart: false, () => {
    first = open_match()
    first.type_text("4j")
    second = start_command("wold", has_terminal: true)
    second.type_text("6j6q")
    expect second.wait_for_exit(1s) == 1 and screen(second).contains("open in another window")
    first.type_text("q")
    expect first.wait_for_exit(1s) == 0 and saved_balls() == 1
  })
}

test "a damaged book is left alone" with scenarios {
  scenarios.run(main, autostart: false, () => {
    write_file("wold/book.json", "shopping list")
    outcome = run_command("wold")
    expect outcome.exit_code == 1 and outcome.stderr.contains("damaged")
    expect read_file("wold/book.json") == "shopping list"
  })
}

test "it says so if there's no terminal" with scenarios {
  scenarios.run(main, autostart: false, () => {
    outcome = run_command("wold")
    expect outcome.exit_code == 1 and outcome.stderr.contains("can't use the terminal")
  })
}

test "SIGTERM puts the terminal back" with scenarios {
  scenarios.run(main, autostart: false, () => {
    scorer = open_match()
    press(scorer, "4j", "4-0")
    scorer.signal(:term)
    expect scorer.wait_for_exit(6s) == 143 and scorer.terminal_output().contains("\x1b[?1049l")
    expect saved_balls() == 1
  })
}
