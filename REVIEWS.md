# Reviews

Every bug below has since been fixed, except that the bowler is accepted for a stumping. So have the questions about "won by 0 wickets" and a wicket that's taken away. The owner has left the other findings as they are.

## 2027-01-06, at 5143275
Tried on the built program, in a terminal:
- Retiring at the score together with corrections, run outs, chosen batters and the end of an innings. Also the rain keys, the largest limit of overs, odd and long names, and the 200-over match, which took 10 s.
- 400 random sessions, with about 23,000 changes, on screens from 1 by 1 to 200 by 60. Each was reopened, undone to the start and redone. None panicked, every book came back the same, and every batting card added up.
- A book.json that's cut short, empty, doubled or a link, a linked folder, a second window, a folder that's removed or replaced while in use, and a pipe. Only the replaced folder lost anything (see the last question).

Unless it says otherwise, each case starts in a new folder with 4 overs and "Retire at" 10, and the keys follow Esc at the team sheets.

### Bugs
1. **`f` brings a retired batter back out of turn, and gives them another batter's runs.**
   - Input: `4j4.1xb6`, then `←` four times, Enter, `2`. Player 1 retires on 10. Press `f` at each of the two queries.
   - Right: Player 3 has taken over from Player 1, so Player 4 comes in when Player 2 is bowled, and hits the six. Player 1 stays retired on 10. The ticket, README.md and NOTES.md all say that a batter who retired comes back after all the rest, and the scorer chose nobody.
   - Seen: the second `f` brings Player 1 back at that wicket, with eight players yet to bat. Player 1 gets the six, which they hadn't faced before the correction either, and is 16 not out. Player 4 isn't on the card, no query is left, and the scorecard isn't provisional.
   - It also happens with the line blank and an inserted retirement: `4j421xb6`, `←` three times, `irrs`, `ff`.
2. **A batter who never went in stays on the card as not out, and loses their turn.**
   - Input: `4j4x2rn`, so that Player 2 is run out and Player 1 retires. The screen offers Players 3 and 4, but Player 5 walks out in place of Player 3, so press `Se`. Then `.xb`.
   - Right: Player 3 leaves the card at `Se`, as after any other wicket, and comes in when Player 5 is bowled, being next on the team sheet. Only two batters can be in at once.
   - Seen: Player 3 is skipped and Player 6 comes in. The screen and the scorecard have Players 3, 4 and 6 all "not out", with no query. README.md says to choose on the `(ret)` instead, but the screen offers `S/N batter` at play, and accepts it with no warning.
3. **Typing the number again, after `O` or `T` has refused one, scores it as runs.**
   - Input: with 20 overs and the line blank, `4j`, `O`, Enter. The screen says "Type a number of overs, from 1 to the team sheets' limit." Type `15`, Enter.
   - Right: the overs become 15, or the number is ignored, as NOTES.md has it for an outright refusal. It stays 4-0, since the scorer typed just what the screen asked for.
   - Seen: a 1 and a 5 are recorded, making it 10-0 after 0.3 of 20 overs. The message that's left is "Move back to a ball to amend it." `uu` takes them back, if the scorer notices.
   - It also happens with `O25`, Enter, `15`, Enter, and in a chase with `T1000`, Enter, `100`, Enter.

### For the owner to decide
These follow README.md and NOTES.md, or aren't covered by them, but could hurt.
- **Should a batter retire on runs that are still queried?** After `.j44`, amend the dot to `3`. Player 1 retires on 11, though the same screen asks whether Player 2 hit the fours. After `ff`, Player 1 is "retired not out" on 3, Player 3 is in, and nothing is queried.
- **Should a retirement at the score outlive its runs, and pass to someone else?** After `4j44`, amend the last four to `xb`, and press `f`. Player 3 is "retired not out" on 0 without facing, and Player 4 is in. The cure is `d`, which the query doesn't suggest.
- **Should a batter retire when a won chase restarts?** After the ticket's case 6, give the first side five penalty runs. The chase goes on with Player 1 in on 12, and nothing says that a retirement was passed over.
- **Should retired batters come back in the order that they retired?** They come back in the team sheet's order. With four players, `1j661661k66` brings back Player 1, though Player 2 retired first.
- **Should a wide after an over's sixth legal ball be queried?** After `1j....w.`, insert a missed dot before the wide. The over ends with the wide still in it, against that over's bowler, and with no query.
- **Should a result be given while the chase has batted on after being all out?** With two players in the second side and no limit, key `4aed.j6`, and amend the dot to `xb`. It says "won by 0 wickets", though with a query open. Random sessions also reached "won by -1 wickets".
- **Should `en` abandon a match at the interval?** Once the first side's overs are up, `e` starts the chase and `n` begins a no-ball, so it takes a second `e` first.
- **Should a window check that the book is still its own before saving?** Replace an open match's folder with a copy, and a second window can open it. Two balls that were keyed there were lost, with no warning, at the first window's next ball.

## 2027-01-06, a second review, at eab17a0
The code is the same, so the bugs above are still open. Tried on the built program, in a terminal:
- Removing and amending balls whose batters were chosen, penalty runs and retirements between overs, changing the bowler, and keys after an innings or the match has ended.
- 300 random books written by three earlier versions. Each opened, and was the same after undoing and redoing everything. No run or wicket changed. Nine of the oldest version's had other not-out batters or one query fewer, which fits what NOTES.md says of penalty runs and closed innings.
- About 400 random innings with a ball amended and `f` at every query, against the same innings keyed rightly. They differed only where a wicket was taken away (see the second question).
- SIGHUP, SIGTERM and SIGKILL with a ball half keyed, a save that fails and then recovers, and copying what Ctrl-C prints into book.json. No recorded ball was lost.

Unless it says otherwise, each case starts in a new folder with 4 overs and "Retire at" blank, and the keys follow Esc at the team sheets.

### Bugs
1. **Removing the last ball drops the batters who were chosen before it, so the next runs go to the wrong one.**
   - Input: `4jxrs`, and `s` as the screen suggests, to put Player 3 on strike. Key `.` by mistake, remove it with `←`, `d`, and key `4`.
   - Right: the four is Player 3's, or the scorer is asked who faces. Only a dot was removed, and rule 5 in NOTES.md has a correction leave the scorer's choice of batters alone. Taking the ball back with `u`, or amending it to penalty runs, does keep a batter who was sent in.
   - Seen: the swap is undone, and Player 2 gets the four. There's no query, and the list of changes doesn't mention the strike.
   - It also happens to a batter who was sent in: `4jxb`, `Se`, `.`, `←`, `d`, `4`. Player 5 leaves the card, and Player 3, who never went in, is 4 not out. That is in the list of changes, but isn't queried.
2. **`o` between overs can use up an over that was never begun, which can change the winner.**
   - Input: `6j66666ed`, `6j6....`, and `p5` for an offence on that sixth ball. Press `o` as the umpire calls over, and then `er`.
   - Right: `o` says "An over already ends here", as it does without the penalty. The chase is 17-0 after 1 over, and Second side won by 8 runs. NOTES.md says that it takes a delivery, or a run out backing up, to begin an over.
   - Seen: over 2 ends with no ball and no bowler, and counts as six balls. It's "First side won by 1 run (revised target)", with no query. The innings has 2 overs, and its bowlers have 1.
   - It also happens after a keyed retirement. With 2 overs, `4j.....`, `rrsk`, `o` says "The overs are up" after six balls, and the next is refused.
3. **A batter can be stumped by the bowler.** This one is small.
   - Input: `4jxsj`.
   - Right: the bowler isn't offered, or is refused. Only the wicket-keeper can stump, and README.md says that a ball that the Laws rule out can't be keyed.
   - Seen: Player 1 is stumped by Player 10 off Player 10's bowling, with no warning.

### For the owner to decide
- **Should the team sheets refuse a limit below the overs already bowled, as `O` does?** First side make 24 in their 4 overs, and the chase is 12-0 after 1.1, with a par of 7. Change the limit there to 2, instead of using `O`, and key `er`. First side win by 2 runs, though they're behind on run rate. The scorecard gives their overs as both 2 and 4, with no query.
- **When a wicket is taken away, should the later batters move up?** After `4jxb.xb6`, amend the first wicket to a dot, and press `ff`. Player 4 comes in at the only wicket and keeps the six, and Player 3 is skipped, with no query. It's the same after `d` on a retirement. This is close to the first review's bug 1.
- **Should `o` work at play once the match is over?** `6j66666ed`, `6j4.....k`, `er` is a tie. A stray `o` makes the one ball of over 2 a whole maiden over, and First side win by 8 runs. The changed figures are listed, but nothing is asked.
- **Should a ball beyond the limit be queried?** With 1 over, `4j.....`, `i4k` gives "overs 1.1 of 1". The four counts towards the target, with no query. If it was the over's seventh ball, it has gone to the wrong batter.
- **Should a run out after the winning run count?** `4jed4jx1rs` has Player 1 run out and Second side 5-1, but they "won by 10 wickets".
- **Should a new book overwrite a scorecard that's already in the folder?** If book.json is refused as damaged, and the scorer moves it aside and starts again, scorecard.txt becomes 0-0 before any key. It was the only readable copy of the match.
- **Whose name should an over have when its bowler changes before the first ball?** After two overs, `rrs`, `Ce` and six balls, the over's line names Player 10, though Player 5 bowled it all. The bowling figures are right.
