#!/usr/bin/env python3
"""Scores two innings of 100 overs on the built program, which is killed at tea and restarted.

Rain then changes the target, and it's killed again. Last, a correction retires a batter.
"""
import fcntl
import os
import pty
import select
import struct
import subprocess
import termios
import time

ESC, UP, DOWN, ENTER, TAB = "\x1b", "\x1b[A", "\x1b[B", "\r", "\t"

# Six balls, a wide and a no-ball, for 14 runs, of which 12 count against the bowler.
OVER = "41w..l2n23."


class Scorer:
    def __init__(self):
        self.keyboard, terminal = pty.openpty()
        fcntl.ioctl(terminal, termios.TIOCSWINSZ, struct.pack("4H", 24, 80, 0, 0))
        command = [os.environ["PROGRAM"], "match"]
        self.program = subprocess.Popen(command, stdin=terminal, stdout=terminal)
        os.close(terminal)
        screen = b""
        while b"First" not in screen:
            screen += os.read(self.keyboard, 65536)

    def press(self, keys, expected):
        """Types the keys, and waits until the saved scorecard has the text."""
        os.write(self.keyboard, keys.encode())
        deadline = time.monotonic() + 60
        while expected not in scorecard():
            assert time.monotonic() < deadline, f"no {expected!r} in\n{scorecard()}"
            while select.select([self.keyboard], [], [], 0.002)[0]:
                os.read(self.keyboard, 65536)

    def score_innings(self, side):
        for over in range(1, 101):
            bowler = {1: "j", 2: "k"}.get(over, "")
            self.press(OVER[0] + bowler + OVER[1:], f"{side} side {14 * over}-0 (overs {over})")

    def kill(self):
        self.program.kill()
        self.program.wait()


def scorecard():
    with open("match/scorecard.txt") as file:
        return file.read()


scorer = Scorer()
try:
    scorer.press(ESC, "First side 0-0")
    scorer.score_innings("First")
    scorer.kill()

    # The four that began the sixth over was really leg byes.
    scorer = Scorer()
    scorer.press(UP * 95 + ENTER + "l4", "404 (lb 204, wd 100, nb 100)")
    assert "Player 11      50   0  596" in scorecard(), scorecard()
    scorer.press("ed", "First side 1400-0 dec")
    scorer.score_innings("Second")

    started = time.monotonic()
    scorer.press("1", "Second side won by 10 wickets")
    print(f"the last ball took {time.monotonic() - started:.3f} s")

    # If the match began with a dot, the chase has run on past its winning run.
    scorer.press(TAB + UP * 100 + ENTER + ".", "Provisional: 1 query to settle")
    scorer.press("u", "First side 1400-0 dec")

    # Without its last ball, and with 102 overs a side, the chase is ahead of the rate. The arrow
    # keeps Esc and O apart, since together they're how a terminal begins a function key.
    scorer.press("ut102" + ENTER + ESC + UP + "O101" + ENTER, "Target 1387, worked out")
    scorer.press("uer", "Second side won by 28 runs (revised target)")
    scorer.press("T1000" + ENTER + "999" + ENTER, "Second side won by 402 runs (revised target)")
    scorer.press(TAB + "p5i", "First side's total has gone from 1400 to 1405")
    scorer.kill()

    scorer = Scorer()
    assert "Provisional" in scorecard(), scorecard()
    scorer.press("gf", "Second side won by 23 runs (revised target)")

    # The chase really began with a six, which takes Player 1 past 501 with one ball to go.
    scorer.press("t" + DOWN + "501" + ESC + UP * 100 + ENTER + "6", "1 query to settle")
    scorer.press("f", "Player 1   retired not out  502")
finally:
    scorer.kill()
