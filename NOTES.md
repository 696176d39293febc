# Notes

## Open questions
- Does swapping the ends with `s` count as choosing who came in? This assumes not, so after a correction `f` may give that batter's balls to whoever was next in turn. `S`, `N` and `k` do count.
- Once `k` has let a chase's later balls count, do their wickets reduce the margin? This assumes not: they're on the card, but the win is still by the wickets in hand at the winning run.

## Rules that must always hold
1. A ball that I've seen recorded is never lost, even if the battery dies.
2. Every run is credited once, to the right batter or kind of extra, and byes and leg byes never count against the bowler.
3. A run out is never the bowler's wicket.
4. Wides and no-balls don't advance the over.
5. Correcting one ball never changes another behind my back. If it casts doubt on who faced a later ball, or leaves an over short or long, I'm shown where, until I settle it. That goes for the batters whom I've chosen for the next ball too, though they haven't faced yet, until I close the innings. Settling a query never adds, loses or alters a run.
6. Any change can be undone, and that puts the book back exactly as it was. Any change survives a dead battery.
7. An over goes to the bowler whom I chose for it, unless I choose again or am asked.
8. Penalty runs change no batter's or bowler's line on the card, and add none. That covers a batter who is on the card only for being next in, with two exceptions. If penalty runs win the match before any ball, openers who were never chosen leave the card, as they never batted. And if penalty runs that are inserted earlier, or given to the first side, change whether a wicket's ball was the winning one, the next batter walks in or doesn't to match.
9. The target always follows from the book as it is now, unless I typed it. Then it never changes behind my back, and I'm shown if its facts do.
10. Changing the overs or the target never adds, loses or alters a ball.
11. Retiring at the score is never a wicket, and costs nobody a run or a ball.
12. With "Retire at" blank, the book retires nobody. Changing that line by itself retires nobody and brings nobody back.
13. A number that I type for the overs or the target is never scored as runs.
14. `o` never costs a side an over that it hadn't begun.
15. The batters whom I chose stand unless I'm asked, and the rest bat in turn.

## Other rules
- Nobody can be chosen for the next ball of a closed innings. One that's over but not closed, such as a chase that's won, keeps its choice, since a correction may restart it.
- One ball can have up to nine runs hit or run, since that's one key. A 4 or a 6 off the bat is a boundary unless it's keyed as all run, or has a wicket.
- A no-ball is a ball faced, and a wide isn't. The columns wd and nb count runs.
- Penalty runs that are amended to a ball get the players that an inserted ball would.
- If the last ball is removed or amended to penalty runs, batters who were chosen or kept for it face the next, and take any query about them along. If that ball had ended an over, they face the one that makes it up, by `f` or `i`, and otherwise change ends with the over. If a retirement after it has the batters otherwise, the retirement stays as it is and the choice is queried.
- The next batter on the team sheet comes in unless another is chosen. One who retired not out comes back after all the rest.
- `S`, `N` and `k` choose or keep whoever came in at that ball, and `s` chooses only the ends. That passes to the next ball if this one is removed, and to one that's inserted before it.
- Only the first batter who is out of turn is queried, and only once the batters of every earlier ball are settled. A player who is added to the side wasn't passed over by anyone who had already come back.
- Any change that takes a batter's runs on the card up to "Retire at" retires that batter: a new, amended or inserted ball, or `f`, `s`, `S` or `N` on an earlier one. It doesn't if the batter was already out, or already retires before the next delivery.
- A batter who comes back still below the score retires on reaching it.
- Once it's written, a retirement at the score is like a keyed one. No correction moves or removes it, even one that takes the runs away, but `d` does.
- A new batter who is replaced before a delivery is taken off whatever has named them only as the partner since: a retirement, a timing out or a run out backing up. That goes for an opener too, and for `S` or `N` on that delivery afterwards. If the replacement is the one who retired, the retirement names the other batter instead.
- A batter who reached the score and didn't retire stays in, even if a later change takes away the reason, such as by restarting the innings.
- For retiring, a ball ended the innings if it completed the last over, or was the last of an innings that was closed as all out or with its overs up. It ended the match if it had the winning run. Nobody retires after such a ball either. A declaration, a draw, rain, abandoning and a moved target aren't a ball's doing.
- A batter who is run out is taken to have crossed on the run that failed. The fielder isn't recorded.
- The bowler of two overs ago carries on unless another is chosen. The program asks if there's none, or if that would be two overs running, but it allows any choice.
- Reopening an over keeps the bowler of the next, however many overs back it goes. The program asks again only if that bowler then bowls the reopened over's last ball. If the reopened over is split, that bowler follows its second part.
- An over can't be reopened once the next has anything in it, even penalty runs. The missing ball can still be inserted.
- An over that the umpire miscounted counts as one over once it's kept, and can be a maiden, provided that it has a legal ball. Until then the bowler has just its balls. An over that two bowlers shared is nobody's maiden.
- Keeping a query holds only for the same facts: an agreed miscount lapses as soon as a correction changes that over's number of legal balls. A batter who is out can't be kept at the crease.
- If the next ball is keyed while its chosen batters are in doubt, it goes to them, and the query moves to that ball. A choice can't keep a side from being all out.
- On a wicket, `f` changes who was bowled, caught and so on, but not who was run out or retired, so long as that batter is still one of the pair.
- "Over 6, ball 3" counts everything that's written in the over, including wides.
- A ball that's keyed while looking back changes nothing until the scorer says where it goes. So its prompt offers "striker" and "non-striker" with no names.
- An inserted ball goes to the batters whom the ball before left there, and to the bowler of the ball after it in that over. The screen names them while it's being keyed.
- The next ball is refused once a side is all out, its overs are up or the target is reached. `i` still inserts one if there's anyone to face it. Penalty runs are never refused.
- Penalty runs after a second innings that was ended as "nobody else can bat" win as they do after all out. After one that was ended as a draw, they win by wickets, and after one that rain ended, by runs.
- A win by wickets counts those in hand at the winning run. But if that run came before `O`, `T` or `f` last moved the target, it counts those in hand when the target moved, and a batter who had walked in stays on the card. Both go by the book as it's been corrected since.
- The query about a chase that runs on doesn't take the cursor from the first innings, where the changed figures are, or from play. `g` goes there. If that ball's batters are in doubt too, they're asked about first.
- `k` on that query lapses for good once the target moves, another ball has the winning run, or the winning ball is amended or removed. Giving that ball to another batter or bowler doesn't count.
- "Result in doubt" never has "(revised target)" after it.
- If `O` or `T` leaves a chase at its target when it's all out, it wins by runs.
- If corrections take every ball out of a first innings that rain ended, the worked target is the first side's total plus one.
- A second innings that's ended early is a draw, unless the scorer says that nobody else can bat, that rain ended it or that the match is abandoned.
- The first side can't still bat once it's all out or its overs are up, even before `e`. So `O` is then for the chase alone, and it takes `u` to give the first side more overs. `T` has to wait for `e`.
- An over is begun by any delivery, even a wide, or by a run out backing up. A batter's retiring or being timed out doesn't begin one. An over is finished if the card counts it, even if it's short.
- `o` says "An over already ends here" if the over hasn't begun by that point, or if it would split a finished over and the rest has nothing that begins one.
- If `O` or `T` is refused outright, a number that's typed straight after it is ignored, so that it isn't scored as runs.
- The team sheets' limit stays fixed even if the overs and the target are put back as they were. Only undoing frees it.
- `O` doesn't restart an innings that was closed, and is refused once the match is abandoned.
- In an abandoned match, a side that has only penalty runs hasn't batted. The scorecard gives those runs in a line, with no card.
- A typed target's query lapses if its facts go back to what they were. `g` reaches it after the queries about balls, and `k` and `f` act on it only there.
- The runs required per over are rounded to the nearest hundredth, with a half going up.
- A book from an earlier program is brought up to date as it's opened, and so is its undo history. Batters who were chosen at penalty runs pass to the ball after them, and a closed innings loses its choice. A new batter counts as sent in if that ball's batters were chosen, swapped or kept, or if they came in out of turn with no query. No ball is trimmed. The earlier program can't open a book that has today's penalty runs, an innings that rain ended or an abandoned match, and it drops any cut overs, typed target, "Retire at" or `k` on a chase that ran on.
- `O` is lost if it comes within 50 ms of Esc, since that's how a terminal begins a function key.
- Names have to be typed. Pasted text is ignored.
- The scorecard says that it's provisional while a query is open.
- If the book can't be saved, scoring goes on under a warning, and saving is tried every second. `q` is refused meanwhile, and Ctrl-C prints the book and exits with 1.
